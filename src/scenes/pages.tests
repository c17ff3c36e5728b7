// A permit's whole page, while it's in force and after it has ended.
import server/scenarios { anonymous, kill, start, wait }
import /src/main { with_server }
import /src/model/forms { form_on }
import /src/model/html { texts_in }
import ./support/callers { admin }
import ./support/reading { form_with, main_words, words_on }
import ./support/requests { page_of, post_permit, revoke }
import ./support/samples { bridge, fast, looping_route, medium, slow }

with scenarios

test "the page lists a permit's stretches in the route's order" {
  with_server(() => {
    page = anonymous().get(post_permit(admin(), "OS-1").text_at("page"))
    expect page.status() == 200 and page.header("cache-control").contains("no-store")
    expect words_on(page).starts_with(
      [
        "IN FORCE | Permit OS-1 is in force until 2027-03-05 17:00 UTC.",
        "Stretch 1 of 3: Mill Creek to Elm Street",
        "Speed limit | 45 mph | Allowed lanes | 1 or 2 | Escorts | 0 | Mill Creek | Elm Street",
        "Stretch 2 of 3: Green River",
        "Speed limit | 10 mph | Allowed lanes | 2 | Escorts | 2",
        "Stretch 3 of 3: Rail Yard",
        "Speed limit | 45 mph | Allowed lanes | 1 or 2 | Escorts | 0",
        "Lane 1 is the rightmost",
      ].join(" | ")
    )
  })
}

test "the page gives each bridge's road and milepost, and a stretch may change roads" {
  with_server(() => {
    expect post_permit(admin(), "OS-9", looping_route).status() == 201
    kill()
    start([])
    page = page_of("OS-9")
    expect form_on(page.body) == form_with()
    expect main_words(page)
      == [
        "(form)",
        "Stretch 1 of 4: Mill to Elm | {fast}",
        "Mill (I-80, milepost 10) | Elm (I-80, milepost 14.5)",
        "Stretch 2 of 4: Green to Oak | {slow}",
        "Green (I-80, milepost 20.25) | Oak (US-6, milepost 88)",
        "Stretch 3 of 4: Ash to Green West | {medium}",
        "Ash (US-6, milepost 80) | Green West (i 80, milepost 20.25)",
        "Stretch 4 of 4: Pine (I-80, milepost 13) | {fast}",
      ].join(" | ")
  })
}

test "a route with no bridges has a page that says so" {
  with_server(() => {
    expect post_permit(admin(), "OS-1", []).status() == 201
    expect page_of("OS-1").contains("This route crosses no bridges.")
  })
}

test "a bridge's name can't add markup to the page" {
  with_server(() => {
    expect post_permit(admin(), "OS-1", [bridge("<h1>REVOKED</h1>")]).status() == 201
    page = page_of("OS-1")
    expect page.body.contains("&lt;h1&gt;REVOKED") and not page.body.contains("<h1>REVOKED")
  })
}

test "an expired permit's page says so first, and lists no stretches" {
  with_server(() => {
    expect post_permit(admin(), "OS-1", expires_at: "2027-03-01T05:00:00-05:00").status() == 201
    wait(59m)
    expect words_on(page_of("OS-1")).starts_with("IN FORCE")
    wait(1m)
    page = page_of("OS-1")
    expect page.contains("<title>EXPIRED: permit OS-1</title>")
    expect words_on(page)
      == [
        "EXPIRED | Permit OS-1 expired at 2027-03-01 10:00 UTC.",
        "It no longer allows travel on any part of its route.",
        "Checked at 2027-03-01 10:00 UTC. Reload to check again.",
      ].join(" | ")
    expect not page.contains("Stretch") and not page.contains("Mill Creek")
  })
}

test "a revoked permit's page says so first, and lists no stretches" {
  with_server(() => {
    office = admin()
    for number in ["OS-1", "OS-2"] { expect post_permit(office, number).status() == 201 }
    wait(5m)
    expect revoke(office, "OS-1").status() == 200
    page = page_of("OS-1")
    expect page.contains("<title>REVOKED: permit OS-1</title>")
    expect words_on(page)
      == [
        "REVOKED | Permit OS-1 was revoked at 2027-03-01 09:05 UTC.",
        "It no longer allows travel on any part of its route.",
        "Checked at 2027-03-01 09:05 UTC. Reload to check again.",
      ].join(" | ")
    expect not page.contains("Stretch") and not page.contains("Mill Creek")
    expect words_on(page_of("OS-2")).starts_with("IN FORCE")
  })
}

test "a page says when it was checked, and is never cached, whatever the permit's standing" {
  with_server(() => {
    office = admin()
    expect post_permit(office, "IN-FORCE").status() == 201
    expect post_permit(office, "EXPIRED", expires_at: "2027-02-01T00:00:00Z").status() == 201
    expect post_permit(office, "REVOKED").status() == 201
    expect revoke(office, "REVOKED").status() == 200

    // The seconds are left out, and not rounded.
    for (pause, time) in [(7m + 45s, "2027-03-01 09:07"), (15h, "2027-03-02 00:07")] {
      wait(pause)
      for number in ["IN-FORCE", "EXPIRED", "REVOKED"] {
        page = page_of(number)
        expect words_on(page).ends_with("| Checked at {time} UTC. Reload to check again.")
        expect page.header("cache-control").contains("no-store")
      }
    }
  })
}

test "an expiry at either end of the calendar is kept, and shown within the years 0 to 9999" {
  with_server(() => {
    office = admin()
    expect post_permit(office, "OS-1", expires_at: "9999-12-31T23:59:59-06:00").status() == 201
    expect post_permit(office, "OS-2", expires_at: "0000-01-01T00:00:00+06:00").status() == 201
    kill()
    start([])
    expect words_on(page_of("OS-1"))
      .starts_with("IN FORCE | Permit OS-1 is in force until 9999-12-31 23:59 UTC.")
    expect words_on(page_of("OS-2"))
      .starts_with("EXPIRED | Permit OS-2 expired at 0000-01-01 00:00 UTC.")
  })
}

// A browser would show stray words in the head above the permit's status.
test "a page's head has no words but its title" {
  with_server(() => {
    expect post_permit(admin(), "OS-1", expires_at: "2027-02-01T00:00:00Z").status() == 201
    body = page_of("OS-1").body
    (before_style, rest) = body.cut_text("<body>").0.cut_text("<style>")
    after_style = rest?.cut_text("</style>").1 else panic("the page has no style")
    expect texts_in(before_style + after_style) == ["EXPIRED: permit OS-1"]
  })
}
