// What a permit's page has to say, for the claims in roadside.stet. Keep it apart from the code
// that writes the page, so that one slip can't change both.
part of roadside

// The status is the first thing in the page's title, and the first thing in its body.
spec fn opens_with(page: Html, status: Str, class: Str, number: Str) -> Bool {
  (up_to_body(status + ": permit " + number) + banner(status, class)).is_prefix_of(page.text())
}

spec fn banner(status: Str, class: Str) -> [u8] {
  "<header class=\"" + class + "\"><h1>" + status.html_escaped() + "</h1>"
}

spec fn up_to_body(title: [u8]) -> [u8] {
  opaque
  preamble.text() + "<title>" + title.html_escaped() + "</title>" + style.text() + "</head>\n<body>"
}

// Once a permit has ended, its page is that of a permit with no bridges. So it can't show a name, a
// condition or even a count of stretches.
pub proof fn ended_page_ignores_route(number: Str, permit: Permit, now: Moment) {
  require permit.revoked_at is not none or now >= permit.expires_at

  claim permit_page(number, permit, now).text()
    == permit_page(number, Permit { ..permit, route: [] }, now).text()
}
