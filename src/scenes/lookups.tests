// Looking up a road and a milepost on a permit.
import tasks
import server/scenarios { anonymous }
import /src/main { with_server }
import /src/model/forms { Form, form_on }
import /src/model/lookups { looked_up_line, lookup_words }
import /src/model/mileposts { shown_milepost }
import /src/model/roads { as_listed, roads_to_offer }
import /src/model/routes { Milepost, PostedBridge, Road, RouteRecipe, Steps, route_from }
import ./support/callers { admin }
import ./support/reading { expect_answers, form_with, main_words, post_and_read, words_on }
import ./support/requests { ask, look_up, page_of, post_permit, revoke }
import ./support/samples { bridge, fast, looping_route, medium, sample_route, slow }

with scenarios

test "a lookup between two bridges gives each its own stretch, and names no others" {
  with_server(() => {
    expect post_permit(admin(), "OS-9", looping_route).status() == 201
    expect_answers(look_up(each("I-80", "i80"), "12"), "I-80", "12", [
      "Between these bridges",
      "Behind the load: Mill (I-80, milepost 10) | Stretch 1 of 4",
      fast,
      "Ahead of the load: Elm (I-80, milepost 14.5) | Stretch 1 of 4",
      fast,
    ])

    for (typed, shown) in [(" 84 ", "84"), ("084.50", "84.5"), ("81", "81"), ("87.", "87")] {
      expect_answers(look_up("US-6", typed), "US-6", shown, [
        "Between these bridges",
        "Behind the load: Oak (US-6, milepost 88) | Stretch 2 of 4",
        slow,
        "Ahead of the load: Ash (US-6, milepost 80) | Stretch 3 of 4",
        medium,
      ])
    }
  })
}

test "a lookup says how many times the route passes, and gives each in order" {
  with_server(() => {
    expect post_permit(admin(), "OS-9", looping_route).status() == 201
    expect_answers(look_up("I-80", "14.5"), "I-80", "14.5", [
      "The route passes here 2 times.",
      "At this bridge | Elm (I-80, milepost 14.5) | Stretch 1 of 4",
      fast,
      "Between these bridges",
      "Behind the load: Green West (i 80, milepost 20.25) | Stretch 3 of 4",
      medium,
      "Ahead of the load: Pine (I-80, milepost 13) | Stretch 4 of 4",
      fast,
    ])

    expect_answers(look_up("I-80", "20.250"), "I-80", "20.25", [
      "The route passes here 2 times.",
      "At this bridge | Green (I-80, milepost 20.25) | Stretch 2 of 4",
      slow,
      "At this bridge | Green West (i 80, milepost 20.25) | Stretch 3 of 4",
      medium,
    ])
  })
}

test "a lookup with no answer gives the nearest bridges on that road" {
  with_server(() => {
    expect post_permit(admin(), "OS-9", looping_route).status() == 201
    for (milepost, distance) in [("25", "4.75 miles"), ("145", "124.75 miles")] {
      expect_answers(look_up("I-80", milepost), "I-80", milepost, [
        "Nearest bridge on that road, {distance} away",
        "Green (I-80, milepost 20.25) | Stretch 2 of 4",
        slow,
        "Nearest bridge on that road, {distance} away",
        "Green West (i 80, milepost 20.25) | Stretch 3 of 4",
        medium,
      ])
    }

    for (typed, shown, distance) in [
      ("79.9", "79.9", "0.1 miles"),
      ("79", "79", "1 mile"),
      ("0", "0", "80 miles"),
      (".5", "0.5", "79.5 miles"),
    ] {
      expect_answers(look_up("US-6", typed), "US-6", shown, [
        "Nearest bridge on that road, {distance} away",
        "Ash (US-6, milepost 80) | Stretch 3 of 4",
        medium,
      ])
    }
  })
}

test "a road that the permit doesn't list is never repeated" {
  with_server(() => {
    expect post_permit(admin(), "OS-9", looping_route).status() == 201
    for road in [
      "Call 555-0100",
      "I-8",
      "I-800",
      "I - 8 - 0",
      "-",
      `"><h1>REVOKED`,
      "9".repeat(3_000),
    ] {
      answer = "This permit lists no bridge on that road."
      expect_answers(look_up(road, "5"), none, "5", [answer])
      expect look_up(road, "5").body == look_up("Z", "5").body
      expect look_up(road, "abc").body == look_up("Z", "abc").body
    }

    expect not look_up("Call 555-0100", "5").contains("555-0100")
  })
}

test "a lookup's line spells the road as the permit first does, and never as it was typed" {
  with_server(() => {
    expect post_permit(admin(), "OS-9", looping_route).status() == 201

    // The second is how a later bridge spells it.
    for road in ["i80", "i 80", "I - 80 -", "\u{202e}I\u{2011}80"] {
      expect look_up(road, "20.25").body == look_up("I-80", "20.25").body
    }
  })
}

test "US 1-9 and US 19 are different roads" {
  with_server(() => {
    route = [
      bridge("Pulaski", "US 1-9", "50", lanes: [1, 2]),
      bridge("Gulf", "US 19", "10", speed_mph: 20, escorts: 2),
    ]

    expect post_permit(admin(), "OS-19", route).status() == 201
    expect form_on(page_of("OS-19").body) == forms.offering("OS-19", ["US 1-9", "US 19"])

    for road in ["US 19", "us-19", "US 1\u{200b}9"] {
      expect words_on(look_up(road, "20", "OS-19")).contains(
        [
          "| Looked up: US 19, milepost 20 | Nearest bridge on that road, 10 miles away",
          "Gulf (US 19, milepost 10) | Stretch 2 of 2",
          "Speed limit | 20 mph | Allowed lanes | 1 | Escorts | 2 | (form) |",
        ].join(" | ")
      )
    }

    for road in ["US 1-9", "us1 9", "US 1 \u{2013} 9"] {
      expect words_on(look_up(road, "20", "OS-19")).contains(
        [
          "| Looked up: US 1-9, milepost 20 | Nearest bridge on that road, 30 miles away",
          "Pulaski (US 1-9, milepost 50) | Stretch 1 of 2 | {fast} | (form) |",
        ].join(" | ")
      )
    }
  })
}

test "a road can't add markup to a lookup's line" {
  with_server(() => {
    expect post_permit(admin(), "OS-12", [bridge("Elm", "A&B <Loop>", "0")]).status() == 201
    page = look_up("A&B <Loop>", "0", "OS-12")
    expect page.status() == 200
    expect page.body.contains("<main><p>Looked up: A&amp;B &lt;Loop&gt;, milepost 0</p><section>")
    expect form_on(page.body).milepost == :box("0")
  })
}

const unreadable_mileposts: List<Text> = [
  "road=I-80&milepost=abc", "road=I-80&milepost=-1", "road=I-80&milepost=1e1",
  "road=I-80&milepost=12.3456", "road=I-80&milepost=10000", "road=I-80&milepost=", "road=I-80",
  "road=I-80&milepost=%FF", "road=I-80&milepost=12%00", "road=I-80&milepost=%zz",
]

const unreadable_roads: List<Text> = [
  "milepost=12", "road=+&milepost=12", "road=%FF&milepost=12", "road=I-80&road=US-6&milepost=12",
]

const unreadable_queries = unreadable_mileposts + unreadable_roads

const instructions = "Give both a road and a milepost. Type the milepost in digits, from 0 to 9999.999 with at most three decimals, as in 14.5."

test "a lookup that can't be read gets a page that says what to type" {
  with_server(() => {
    expect post_permit(admin(), "OS-9", looping_route).status() == 201
    for query in unreadable_queries {
      page = ask("OS-9", query)
      expect page.status() == 400
      expect main_words(page) == "{instructions} | (form) | Show the whole route"
      expect form_on(page.body)
        == form_with(if unreadable_roads.has(query) { forms.prompt } else { "I-80" })
    }

    for query in ["", "road=&milepost=", "road=+&milepost=+", "road=", "other=%FF&%FF=1"] {
      page = ask("OS-9", query)
      expect page.status() == 200 and page.body == page_of("OS-9").body
    }
  })
}

test "a revoked, expired or unknown permit's page is the same whatever is looked up" {
  with_server(() => {
    office = admin()
    expect post_permit(office, "OS-8", looping_route, "2027-02-01T00:00:00Z").status() == 201
    expect post_permit(office, "OS-9", looping_route).status() == 201
    expect revoke(office, "OS-9").status() == 200
    for (number, status, standing) in [
      ("OS-9", 200, "REVOKED"),
      ("OS-8", 200, "EXPIRED"),
      ("OS-7", 404, "NOT FOUND"),
    ] {
      plain = page_of(number)
      expect words_on(plain).starts_with(standing)
      expect not plain.contains("I-80") and not plain.contains("Mill")
      expect not plain.contains("Looked up")
      for query in unreadable_queries + ["road=I-80&milepost=12"] {
        page = ask(number, query)
        expect page.status() == status and page.body == plain.body
      }
    }
  })
}

test "a permit without roads gives its whole page, and says that it has no mileposts" {
  with_server(() => {
    expect post_permit(admin(), "OS-9", each(sample_route, List<PostedBridge>())).status() == 201
    whole = main_words(page_of("OS-9"))
    page = look_up("I-80", "12")
    line = "Looked up: the road that was typed, milepost 12"
    expect page.status() == 200
      and main_words(page) == "{line} | This permit has no mileposts. | {whole}"

    refused = look_up("I-80", "abc")
    expect refused.status() == 400
    expect main_words(refused)
      == "This permit has no mileposts. | {instructions} | (form) | Show the whole route"
    expect form_on(refused.body)
      == Form { number: :hidden("OS-9"), road: :box(""), milepost: :box("") }
  })
}

test "a lookup during a revocation gives all its answers or none" {
  with_server(() => {
    office = admin()
    expect post_permit(office, "OS-9", looping_route).status() == 201
    before = look_up("I-80", "14.5").body
    replies = simulate(only: [], () => tasks.map_index(3, caller => {
      if caller == 0 { return revoke(office, "OS-9") }

      // `look_up` makes two requests, and the revocation could come between them.
      anonymous().get("/permits/OS-9?road=I-80&milepost=14.5")
    }))

    after = look_up("I-80", "14.5")
    expect replies[0].status() == 200 and words_on(after).starts_with("REVOKED")
    for page in replies[1..] { expect page.body == before or page.body == after.body }
  })
}

fn expect_lookups(route: [PostedBridge], roads: [Str], mileposts: [Str]) {
  shown = post_and_read(admin(), "OS-9", route)
  offered = roads_to_offer(route)
  whole = page_of("OS-9")
  expect main_words(whole).starts_with("(form) | Stretch 1 of ")
  expect form_on(whole.body) == forms.offering("OS-9", offered)
  for road in roads {
    selected = as_listed(route, road) else forms.prompt
    for milepost in mileposts {
      page = look_up(road, milepost)
      line = looked_up_line(route, road, milepost)
      answers = lookup_words(shown, road, milepost).join(" | ")
      expect page.status() == 200
        and main_words(page) == "{line} | {answers} | (form) | Show the whole route"
      expect form_on(page.body)
        == forms.offering("OS-9", offered, selected, shown_milepost(milepost))
    }
  }
}

test "on any route, a lookup agrees with the whole page" (steps: Steps, road: Road) {
  if steps.is_empty() { return }
  with_server(() => {
    route = route_from(RouteRecipe { steps, has_roads: true })

    // 9.5 and 10.025 are halfway between two of the mileposts that a bridge may have.
    mileposts = Milepost.all.map(it => it.text) + ["8", "9.5", "10.025", "10.5", "5000"]
    expect_lookups(route, [road.spelling, steps[0].2.spelling], mileposts)
  })
}

// Generated routes tend to be short, and to change roads often.
test "lookups agree with the whole page on a long route that doubles back" {
  with_server(() => {
    route = List.filled_by(
      120,
      i => bridge(
        "Creek {i}",
        Road.all[i / 10 % Road.all.size].spelling,
        "{(i % 23 - 11).abs() * 2}.5",
        speed_mph: 1 + i / 3 * 5,
        lanes: [1 + i / 7],
        escorts: i / 11,
      ),
    )

    mileposts = List.filled_by(50, i => "{i / 2}.{i % 2 * 5}")
    expect_lookups(route, ["I80", "i-8", "I 8 0"], mileposts.map(it => it[..]))
  })
}
