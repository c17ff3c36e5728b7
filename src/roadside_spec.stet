// What a permit's page has to say, for the claims in roadside.stet. Keep it apart from the code
// that writes the page, so that one slip can't change both.
part of roadside

// The status is the first thing in the page's title, and the first thing in its body.
spec fn opens_with(page: Html, status: Str, class: Str, number: Str) -> Bool {
  (up_to_body(status + ": permit " + number) + banner(status, class)).is_prefix_of(page.text())
}

spec fn banner(status: Str, class: Str) -> [u8] {
  "<header class=\"" + class + "\"><h1>" + status.html_escaped() + "</h1>"
}

spec fn up_to_body(title: [u8]) -> [u8] {
  opaque
  preamble.text() + "<title>" + title.html_escaped() + "</title>" + style.text() + "</head>\n<body>"
}

// Once a permit has ended, its page is that of a permit with no bridges, whatever is asked. So it
// can't show a name, a road, a condition or even a count of stretches.
pub proof fn ended_page_ignores_route(number: Str, permit: Permit, asked: Asked, now: Moment) {
  require permit.revoked_at is not none or now >= permit.expires_at

  claim permit_page(number, permit, asked, now).text()
    == permit_page(number, Permit { ..permit, route: [] }, :whole_route, now).text()
}

// The whole page, so that nothing else on it could be taken for a condition.
spec fn is_in_force_page(page: Html, number: Str, expiry: Str, content: [u8], now: Moment) -> Bool {
  main = "<main>" + content + "</main>"
  body = in_force_header(number, expiry) + "\n" + main + "\n" + in_force_footer(now)
  page.text() == up_to_body("IN FORCE: permit " + number) + body + "</body></html>"
}

spec fn in_force_header(number: Str, expiry: Str) -> [u8] {
  term = "Permit " + number.html_escaped() + " is in force until " + expiry.html_escaped()
  banner("IN FORCE", "in-force") + "<p>" + term + ".</p></header>"
}

spec fn in_force_footer(now: Moment) -> [u8] {
  lane_note = "<p>Lane 1 is the rightmost in the direction of travel.</p>"
  "<footer>" + lane_note + checked_at(now).text() + "</footer>"
}

spec fn stretches_text(merged: [Stretch]) -> [u8] {
  if merged.size == 0 { return "<p>This route crosses no bridges.</p>" }
  first_sections(merged, merged.size)
}

spec fn first_sections(merged: [Stretch], count: Int) -> [u8] {
  if not (1 <= count <= merged.size) { return [] }
  first_sections(merged, count - 1) + section_text(merged[count - 1], count, merged.size)
}

spec fn section_text(stretch: Stretch, position: Int, total: Int) -> [u8] {
  opaque
  Stretch { conditions, bridges } = stretch
  place = "Stretch " + signed_decimal(position) + " of " + signed_decimal(total)
  heading = "<h2>" + place + ": " + extent_text(bridges).html_escaped() + "</h2>"
  rules = conditions_text(conditions.speed_mph, conditions.lanes, conditions.escorts)
  "<section>" + heading + "<dl>\n" + rules + "</dl>" + bridge_list_text(bridges) + "</section>"
}

spec fn extent_text(bridges: [Bridge]) -> [u8] {
  last = bridges.last() else return ""
  if bridges.size == 1 { label_text(last) } else { bridges[0].name + " to " + last.name }
}

// A bridge that's alone in its stretch is only named in the heading.
spec fn bridge_list_text(bridges: [Bridge]) -> [u8] {
  if bridges.size > 1 { "<ul>" + list_items(bridges) + "</ul>" } else { "" }
}

spec fn list_items(bridges: [Bridge]) -> [u8] {
  bridges.flat_map(bridge => "<li>" + label_text(bridge).html_escaped() + "</li>")
}

spec fn label_text(bridge: Bridge) -> [u8] {
  place = bridge.place else return bridge.name
  bridge.name + " (" + place.road + ", milepost " + bridges.miles_text(place.milepost) + ")"
}

spec fn conditions_text(speed_mph: Int, lanes: Lanes, escorts: Int) -> [u8] {
  labeled("Speed limit", signed_decimal(speed_mph) + " mph")
    + labeled("Allowed lanes", stretches.lanes_text(lanes).html_escaped())
    + labeled("Escorts", signed_decimal(escorts))
}

spec fn labeled(label: Str, value: [u8]) -> [u8] {
  "<div><dt>" + label + "</dt><dd>" + value + "</dd></div>\n"
}

// Whichever of a stretch's bridges an officer is on, the page gives that bridge's own conditions.
pub proof fn each_bridge_reads_its_own(merged: [Stretch], route: [Bridge], i: Size, j: Size) {
  require stretches.are_right_for(merged, route), i < merged.size, j < merged[i].bridges.size

  spec shown = merged[i].conditions
  spec bridge = merged[i].bridges[j]
  claim conditions_text(shown.speed_mph, shown.lanes, shown.escorts)
    == conditions_text(bridge.speed_mph, bridge.lanes, bridge.escorts)

  stretches.same_lanes_read_alike(shown.lanes, bridge.lanes)
}
