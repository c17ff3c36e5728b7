// The forms on the front page and on a permit's page.
import server/scenarios { Reply, anonymous }
import /src/main { with_server }
import /src/model/forms { Form, form_on }
import /src/model/roads { as_listed, roads_to_offer }
import /src/model/routes { Road, RouteRecipe, Steps, route_from }
import ./support/callers { admin }
import ./support/reading { expect_answers, form_with, main_words }
import ./support/requests { ask, look_up, page_of, post_permit }
import ./support/samples { bridge, fast, looping_route }

with scenarios

test "the front page's form has an optional road and milepost" {
  with_server(() => {
    expect form_on(anonymous().get("/").body)
      == Form { number: :box(""), road: :box(""), milepost: :box("") }
    expect form_on(page_of("OS-404").body) == Form { number: :box("") }
  })
}

test "a permit's form offers its roads, and keeps what was looked up" {
  with_server(() => {
    expect post_permit(admin(), "OS-9", looping_route).status() == 201
    for (page, form) in [
      (page_of("OS-9"), form_with()),
      (look_up("", ""), form_with()),
      (look_up("i80", "12"), form_with("I-80", "12")),
      (look_up("I-80", "145"), form_with("I-80", "145")),
      (look_up("us 6", "84"), form_with("US-6", "84")),
      (look_up("US-6", "084.50"), form_with("US-6", "84.5")),
      (look_up("US-6", ".5"), form_with("US-6", "0.5")),
      (look_up("us 6", "abc"), form_with("US-6")),
      (ask("OS-9", "road=US-6&milepost=%FF"), form_with("US-6")),
      (look_up("US-7", "84"), form_with(forms.prompt, "84")),
    ] {
      expect form_on(page.body) == form
    }
  })
}

fn send_untouched(page: Reply) -> Reply {
  form = form_on(page.body)
  look_up(form.road.sent(), form.milepost.sent(), form.number.sent())
}

test "a lookup's form gives the same page if it's sent untouched" {
  with_server(() => {
    office = admin()
    expect post_permit(office, "OS-9", looping_route).status() == 201
    expect post_permit(office, "OS-12", [bridge("Elm", "A&B <Loop>", "0")]).status() == 201
    milepost = each("084.50", ".5", "0", "100", "20.250", " 14.5\u{200b}", "9999.999")
    for (number, road) in [("OS-9", "US-6"), ("OS-9", "i80"), ("OS-12", "A&B <Loop>")] {
      page = look_up(road, milepost, number)
      expect page.status() == 200 and send_untouched(page).body == page.body
    }
  })
}

const two_roads = [
  bridge("Mill", "I-80", "10", lanes: [1, 2]),
  bridge("Elm", "I-80", "14.5", lanes: [1, 2]),
  bridge("Oak", "US-6", "88", speed_mph: 10, lanes: [2], escorts: 2),
]

test "after a road that the permit doesn't list, the form asks for one" {
  with_server(() => {
    expect post_permit(admin(), "OS-9", two_roads).status() == 201
    page = look_up("US-50", "12")
    expect page.status() == 200
    expect main_words(page).starts_with(
      "Looked up: the road that was typed, milepost 12 | This permit lists no bridge on that road."
    )
    asking = forms.Field.list(["Choose a road", "I-80", "US-6"], selected: "Choose a road")
    expect form_on(page.body)
      == Form { number: :hidden("OS-9"), road: asking, milepost: :box("12") }

    for refused in [send_untouched(page), look_up("US-50", "abc")] {
      expect refused.status() == 400 and form_on(refused.body).road == asking
    }
  })
}

test "the whole route's form, and a listed road's, offer only the permit's roads" {
  with_server(() => {
    expect post_permit(admin(), "OS-9", two_roads).status() == 201
    expect form_on(page_of("OS-9").body).road == :list(["I-80", "US-6"], selected: none)
    for (page, status) in [(look_up("us6", "88"), 200), (look_up("US-6", "abc"), 400)] {
      expect page.status() == status
      expect form_on(page.body).road == :list(["I-80", "US-6"], selected: "US-6")
    }

    expect_answers(look_up("i80", "12"), "I-80", "12", [
      "Between these bridges",
      "Behind the load: Mill (I-80, milepost 10) | Stretch 1 of 2",
      fast,
      "Ahead of the load: Elm (I-80, milepost 14.5) | Stretch 1 of 2",
      fast,
    ])
  })
}

test "a permit without roads has two empty boxes on its 400 page, and doesn't repeat the road" {
  with_server(() => {
    expect post_permit(admin(), "OS-4", [bridge()]).status() == 201
    page = look_up("US-6", "abc", "OS-4")
    expect page.status() == 400
    expect form_on(page.body)
      == Form { number: :hidden("OS-4"), road: :box(""), milepost: :box("") }
    expect not page.contains("US-6") and not page.contains("Choose a road")
  })
}

// The ways to send a road, each with the road that it asks for if that can be told.
fn road_fields() -> List<(Text, Text?)> {
  var fields = List<(Text, Text?)>()
  for field in ["", "road=+", "road=%FF", "road=I-80&road=I-8"] { fields.push((field, none)) }
  for road in Road.all {
    fields.push(("road={road.spelling.percent_encode()}", road.spelling))
  }

  fields
}

const milepost_fields: List<Text> = [
  "", "milepost=", "milepost=10", "milepost=abc", "milepost=%FF", "milepost=%zz",
  "milepost=9&milepost=10",
]

test "after any lookup, a browser shows the road that was asked for, or else asks for one" (
  steps: Steps,
) {
  if steps.is_empty() { return }
  with_server(() => {
    route = route_from(RouteRecipe { steps, has_roads: true })
    expect post_permit(admin(), "OS-9", route).status() == 201
    offered = roads_to_offer(route)
    for (road_field, asked) in road_fields() {
      listed = if asked is some(road) { as_listed(route, road) } else { none }
      for milepost_field in milepost_fields {
        is_whole_route = road_field is "" | "road=+" and milepost_field is "" | "milepost="
        selected: Text? = if is_whole_route { none } else { listed else forms.prompt }
        page = ask("OS-9", "{road_field}&{milepost_field}")
        expect form_on(page.body).road == forms.offering("OS-9", offered, selected).road
      }
    }
  })
}
