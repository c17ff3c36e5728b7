// Posting a permit, and which permits are refused.
import csv
import json
import tasks
import server/scenarios { Reply, anonymous, kill, start, stored_rows }
import /src/main { with_server }
import /src/model/names { NameRecipe, can_be_read, name_from }
import /src/model/routes { PostedBridge }
import /src/model/sheet { rows_in, rows_matching }
import ./support/callers { admin }
import ./support/reading { post_and_read, sheet_rows, sheet_text, words_on }
import ./support/requests { look_up, page_of, post_json, post_permit, revoke, usual_expiry }
import ./support/samples { bridge, mill, one_stretch_each }

with scenarios

test "a permit survives a crash, and its number can't be used again" {
  with_server(() => {
    office = admin()
    expect post_permit(office, "OS-1").status() == 201
    kill()
    start([])
    again = post_permit(office, "OS-1", [])
    expect again.status() == 409 and again.contains("number_taken")
  })
}

test "when two scripts post the same number, only one succeeds" {
  with_server(() => {
    office = admin()
    statuses =
      simulate(only: [], () => tasks.map_index(2, _ => post_permit(office, "OS-1").status()))
    expect statuses.has(201) and statuses.has(409)
  })
}

test "a stranger can't post a permit" {
  with_server(() => { expect post_permit(anonymous(), "OS-1").status() == 401 })
}

// This runs many times, with a crash, a power loss, a full disk or a failed sync at each write in
// turn.
test "whatever fails, an acknowledged permit is kept and a retry succeeds" {
  with_server(() => {
    office = admin().with_header("idempotency-key", "k")
    reply = simulate(() => post_permit(office, "OS-1"))
    if reply.end is :status(201) { expect page_of("OS-1").contains("Rail Yard") }
    expect post_permit(office, "OS-1").status() == 201
    expect page_of("OS-1").contains("Rail Yard")
  })
}

test "posts and revocations at the same time each change only their own permit" {
  with_server(() => {
    office = admin()
    for number in ["OS-1", "OS-2"] { expect post_permit(office, number).status() == 201 }
    untouched = page_of("OS-2").body
    statuses = simulate(only: [], () => tasks.map_index(3, caller => match caller {
      0 => revoke(office, "OS-1").status()
      else => post_permit(office, "OS-3", [bridge("Creek {caller}")]).status()
    }))

    expect statuses == [200, 201, 409] or statuses == [200, 409, 201]
    accepted = if statuses[1] == 201 { 1 } else { 2 }
    expect words_on(page_of("OS-1")).starts_with("REVOKED")
    expect page_of("OS-2").body == untouched
    expect words_on(page_of("OS-3")).contains("| Stretch 1 of 1: Creek {accepted} |")
  })
}

test "a permit that makes no sense is refused" {
  with_server(() => {
    office = admin()
    for number in ["", "os-1", "OS 1", "OS/1", "..", "9".repeat(41)] {
      expect post_permit(office, number).status() == 400
    }

    for senseless in [
      bridge(" "),
      bridge(speed_mph: 0),
      bridge(lanes: []),
      bridge(lanes: [0]),
      bridge(lanes: [1, 1]),
      bridge(escorts: -1),
    ] {
      expect post_permit(office, "OS-1", [senseless]).status() == 400
    }

    expect post_json(office, "OS-1", "null").status() == 400
    expect post_permit(office, "OS-1", expires_at: "2027-03-05").status() == 400
    expect stored_rows("permits").is_empty()
  })
}

test "a bridge at each limit is accepted, and one just past it is refused" {
  with_server(() => {
    office = admin()
    for index, (field, at_limit, past_limit) in [
      ("speed_mph", bridge(speed_mph: 1), bridge(speed_mph: 0)),
      ("speed_mph", bridge(speed_mph: 200), bridge(speed_mph: 201)),
      ("lanes[0]", bridge(lanes: [1]), bridge(lanes: [0])),
      ("lanes[1]", bridge(lanes: [1, 32]), bridge(lanes: [1, 33])),
      ("escorts", bridge(escorts: 0), bridge(escorts: -1)),
      ("escorts", bridge(escorts: 100), bridge(escorts: 101)),
      ("name", bridge("A"), bridge("")),
      ("name", bridge("A".repeat(200)), bridge("A".repeat(201))),
      ("name", bridge("í".repeat(200)), bridge("í".repeat(201))),
    ] {
      refused = post_permit(office, "OS-{index}", [past_limit])
      expect refused.status() == 400 and refused.text_at("field") == "route[0].{field}"
      expect post_permit(office, "OS-{index}", [at_limit]).status() == 201
    }

    for number in ["9", "9".repeat(40)] { expect post_permit(office, number).status() == 201 }
  })
}

fn expect_refusal(reply: Reply, message: Str) {
  expect reply.status() == 400 and reply.text_at("message") == message
}

test "a post that's over a limit is told what the limit is" {
  with_server(() => {
    office = admin()
    for (over, message) in [
      (bridge("Mill", "I-80", "10", speed_mph: 300), "route[0].speed_mph: must be 1 to 200"),
      (bridge("Mill", "I-80", "10", escorts: 300), "route[0].escorts: must be 0 to 100"),
    ] {
      expect_refusal(post_permit(office, "OS-1", [over]), message)
    }

    too_long = List.filled(5_001, mill)
    expect_refusal(post_permit(office, "OS-1", too_long), "route: can have at most 5,000 bridges")
  })
}

test "no condition is dropped, rounded or guessed" {
  with_server(() => {
    office = admin()
    for malformed in [
      `{"speed_mph":45,"lanes":[1],"escorts":0}`,
      `{"name":"A","lanes":[1],"escorts":0}`,
      `{"name":"A","speed_mph":45,"escorts":0}`,
      `{"name":"A","speed_mph":45,"lanes":[1]}`,
      `{"name":"A","speed_mph":45,"lanes":[1],"escorts":0,"daylight_only":true}`,
      `{"name":"A","speed_mph":5,"speed_mph":45,"lanes":[1],"escorts":0}`,
      `{"name":"A","speed_mph":45.5,"lanes":[1],"escorts":0}`,
      `{"name":"A","speed_mph":45,"lanes":[257],"escorts":0}`,
      `{"name":"A","speed_mph":45,"lanes":[1],"escorts":null}`,
    ] {
      expect post_json(office, "OS-1", "[{malformed}]").status() == 400
    }

    for permit in [
      `{"number":"OS-1","route":[]}`,
      `{"number":"OS-1","expires_at":"2027-03-05T17:00:00Z"}`,
      `{"number":"OS-1","expires_at":"2027-03-05T17:00:00","route":[]}`,
      `{"number":"OS-1","expires_at":"2027-03-05T17:00:00Z","route":[],"daylight_only":true}`,
    ] {
      expect office.post("/permits", permit).status() == 400
    }

    expect stored_rows("permits").is_empty()
  })
}

test "a name that can't be read is refused, and the reply says which it is" {
  with_server(() => {
    office = admin()
    for name in [
      "\u{200b}",
      " \u{3164} ",
      "Mill \u{202e}08-I",
      "\u{2067}Mill",
      "A\u{0}B",
      "A\u{9f}B",
    ] {
      refused = post_permit(office, "OS-2", one_stretch_each(["Elm St", name]))
      expect refused.status() == 400 and refused.text_at("field") == "route[1].name"
      expect words_on(page_of("OS-2")).starts_with("NOT FOUND")
    }
  })
}

test "a name or a road that can't be read is told why" {
  with_server(() => {
    office = admin()
    for (name, road, message) in [
      ("\u{200b}", "I-80", "name: can't be just spaces and invisible marks"),
      ("Mill", " - ", "road: can't be just spaces, hyphens and invisible marks"),
      ("A\u{0}", "I-80", "name: can't have a control character"),
      ("Mill", "A\u{0}", "road: can't have a control character"),
      ("A\u{202e}", "I-80", "name: can't have a mark that forces its direction"),
      ("Mill", "A\u{202e}", "road: can't have a mark that forces its direction"),
    ] {
      expect_refusal(post_permit(office, "OS-1", [bridge(name, road, "10")]), "route[0].{message}")
    }
  })
}

test "a name or a road that's too long or blank is told that, whatever else is wrong with it" {
  with_server(() => {
    office = admin()
    for (name, road, message) in [
      ("\u{0}\u{202e}".repeat(101), "I-80", "name: must be 1 to 200 characters"),
      ("Mill", "\u{0}\u{202e}".repeat(21), "road: can have at most 40 characters"),
      ("\u{85}\u{202e}", "I-80", "name: can't be just spaces and invisible marks"),
      ("Mill", "\u{85}\u{202e}", "road: can't be just spaces, hyphens and invisible marks"),
    ] {
      expect_refusal(post_permit(office, "OS-1", [bridge(name, road, "10")]), "route[0].{message}")
    }
  })
}

test "a name that can be read is shown as it was posted, in any script" {
  with_server(() => {
    office = admin()
    route =
      one_stretch_each(["Mill\u{200b} Creek", "\u{200e}Mill", "A\tB\nC", "Río 橋", "גשר הירדן"])
    shown = post_and_read(office, "OS-2", route)
    expect rows_in(sheet_text(office)) == rows_matching(shown, "OS-2", usual_expiry)
  })
}

type NameRecipes = List<NameRecipe> where it.size <= 4

test "any route is saved as posted if all its names can be read, and else not at all" (
  recipes: NameRecipes,
) {
  with_server(() => {
    office = admin()
    names = recipes.map(recipe => name_from(recipe))
    reply = post_permit(office, "OS-1", one_stretch_each(names))
    if names.find_where(name => not can_be_read(name)) is some(first) {
      expect reply.status() == 400 and reply.text_at("field") == "route[{first}].name"
      expect stored_rows("permits").is_empty()
    } else {
      expect reply.status() == 201
      rows = csv.rows(sheet_text(office), ',')
      expect rows[1..].map(row => copy csv.unescape_formula(row[3])) == names
    }
  })
}

const with_null_place =
  `{"road":null,"milepost":null,"name":"Elm","speed_mph":45,"lanes":[1],"escorts":0}`

const with_quoted_milepost =
  `{"road":"I-80","milepost":"12","name":"Elm","speed_mph":45,"lanes":[1],"escorts":0}`

test "a road or a milepost that's missing or wrong is refused, and the reply says which it is" {
  with_server(() => {
    office = admin()
    for (field, second) in [
      ("road", json.encode(bridge())),
      ("road", with_null_place),
      ("road", json.encode(bridge(milepost: "12"))),
      ("milepost", json.encode(bridge(road: "I-80"))),
      ("road", json.encode(bridge("Elm", "", "12"))),
      ("road", json.encode(bridge("Elm", " - ", "12"))),
      ("road", json.encode(bridge("Elm", "A".repeat(41), "12"))),
      ("road", json.encode(bridge("Elm", "I-\u{202e}08", "12"))),
      ("milepost", json.encode(bridge("Elm", "I-80", "-0.001"))),
      ("milepost", json.encode(bridge("Elm", "I-80", "10000"))),
      ("milepost", json.encode(bridge("Elm", "I-80", "1.2345"))),
      ("milepost", json.encode(bridge("Elm", "I-80", "1e400"))),
      ("milepost", with_quoted_milepost),
    ] {
      refused = post_json(office, "OS-10", "[{json.encode(mill)},{second}]")
      expect refused.status() == 400 and refused.text_at("field") == "route[1].{field}"
      expect words_on(page_of("OS-10")).starts_with("NOT FOUND")
    }

    for (number, second) in [
      ("OS-10", bridge("Elm", "I-80", "0")),
      ("OS-11", bridge("Elm", "I-80", "9999.999")),
      ("OS-12", bridge("Elm", "í".repeat(40), "1.2340")),
    ] {
      expect post_permit(office, number, [mill, second]).status() == 201
    }
  })
}

test "once any bridge has a road or a milepost, the first that's missing is named" {
  with_server(() => {
    office = admin()
    cases: List<(Text, List<PostedBridge>)> = [
      ("route[0].road", [bridge(), mill]),
      ("route[0].road", [bridge(milepost: "12")]),
      ("route[0].milepost", [bridge(road: "I-80")]),
      ("route[2].road", [mill, mill, bridge(), bridge()]),
    ]

    for (field, route) in cases {
      refused = post_permit(office, "OS-1", route)
      expect refused.status() == 400 and refused.text_at("field") == field
    }

    expect stored_rows("permits").is_empty()
    expect post_json(office, "OS-1", "[{with_null_place}]").status() == 201
  })
}

test "a missing milepost is reported after any bad field, and before a number that's taken" {
  with_server(() => {
    office = admin()
    expect post_permit(office, "OS-1", [mill]).status() == 201
    no_milepost = bridge("Mill", "I-80")
    expect_refusal(
      post_permit(office, "OS-1", [no_milepost]),
      "route[0].milepost: is needed, unless no bridge has a road or a milepost",
    )

    refused = post_permit(office, "OS-2", [no_milepost, bridge("Mill", "I-80", "10", speed_mph: 0)])
    expect refused.status() == 400 and refused.text_at("field") == "route[1].speed_mph"
  })
}

test "a posted milepost may have an exponent, and an expiry a fraction of a second" {
  with_server(() => {
    office = admin()
    route = [bridge("Mill", "I-80", "1.45e1")]
    expect post_permit(office, "OS-3", route, "2040-01-01T00:00:59.5-06:00").status() == 201
    words = words_on(page_of("OS-3"))
    expect words.contains("until 2040-01-01 06:00 UTC.")
    expect words.contains("Mill (I-80, milepost 14.5)")
    expect sheet_rows(office)[1..]
      == ["OS-3|2040-01-01T06:00:59.5Z|1|Mill|Mill|1|45|1|0|I-80|14.5|I-80|14.5"]

    // A typed one may not.
    refused = look_up("I-80", "1.45e1", "OS-3")
    expect refused.status() == 400 and refused.contains("Type the milepost in digits")
  })
}
