// Compares every page and the sheet with the model, on generated routes and actions.
import csv
import server/scenarios { power_loss, start, wait }
import /src/main { with_server }
import /src/model/pages { expect_route, stretches_on }
import /src/model/routes { PostedBridge, RouteRecipe, Steps, route_from }
import /src/model/sheet { rows_in, rows_matching }
import ./support/callers { admin, new_key }
import ./support/reading { post_and_read, sheet_text, words_on }
import ./support/requests { page_of, post_permit, revoke, usual_expiry }
import ./support/samples { Number, bridge }

with scenarios

type RouteRecipes = List<RouteRecipe> where it.size <= 8

test "any route reads back from its page, and the sheet agrees" (recipes: RouteRecipes) {
  with_server(() => {
    office = admin()
    var rows = List<Text>()
    for index, recipe in recipes {
      number = "OS-{index}"
      shown = post_and_read(office, number, route_from(recipe))
      rows.append(rows_matching(shown, number, usual_expiry))
    }

    expect rows_in(sheet_text(office)) == rows
  })
}

test "roads and mileposts never change a permit's stretches" (steps: Steps) {
  with_server(() => {
    office = admin()
    for (number, has_roads) in [("OS-1", true), ("OS-2", false)] {
      _ = post_and_read(office, number, route_from(RouteRecipe { steps, has_roads }))
    }

    rows = csv.rows(sheet_text(office), ',')[1..].map(row => row[1..9].join("|"))
    expect rows[..rows.size / 2] == rows[rows.size / 2..]
  })
}

// The actions happen on the hour from 09:00, and a permit expires at half past one of these.
type ExpiryHour = Int where 8 <= it <= 12
type Action = post(Number, RouteRecipe, ExpiryHour) | revoke(Number) | next_hour | power_loss
type Actions = List<Action> where it.size <= 14

data ModelPermit { route: List<PostedBridge>, expiry_hour: Int, revoked_hour: Int? = none }

fn ModelPermit.expires_at(self) -> Text { "2027-03-01T{@expiry_hour.zero_pad(2)}:30:00Z" }

fn page_time(hour: Int, minute: Int) -> Text {
  "2027-03-01 {hour.zero_pad(2)}:{minute.zero_pad(2)} UTC"
}

// Checks the page of one number, and returns the rows that the sheet has to have for it.
fn expect_page(number: Str, posted: ModelPermit?, hour: Int) -> List<Text> {
  page = page_of(number)
  expect page.status() == if posted is none { 404 } else { 200 }
  permit = posted else return []
  words = words_on(page)
  expiry = page_time(permit.expiry_hour, 30)
  checked = "Checked at {page_time(hour, 0)}. Reload to check again."
  ended = "It no longer allows travel on any part of its route. | {checked}"
  if permit.revoked_hour is some(revoked) {
    expect words == "REVOKED | Permit {number} was revoked at {page_time(revoked, 0)}. | {ended}"
    return []
  }

  if hour > permit.expiry_hour {
    expect words == "EXPIRED | Permit {number} expired at {expiry}. | {ended}"
    return []
  }

  expect words.starts_with("IN FORCE | Permit {number} is in force until {expiry}. |")
  expect words.ends_with("| Lane 1 is the rightmost in the direction of travel. | {checked}")
  shown = stretches_on(page.body)
  expect_route(shown, permit.route)
  rows_matching(shown, number, permit.expires_at())
}

test "after any action, every page and the sheet agree with a plain model" (actions: Actions) {
  with_server(() => {
    script = new_key(admin()).client
    var permits = Map<Number, ModelPermit>(), hour = 9
    for action in actions {
      match action {
        :post(number, recipe, expiry_hour) => {
          permit = ModelPermit { route: route_from(recipe), expiry_hour }
          reply = post_permit(script, number.printed, permit.route, permit.expires_at())
          expect reply.status() == if permits.has(number) { 409 } else { 201 }
          if not permits.has(number) { permits[number] = permit }
        }
        :revoke(number) => {
          status = revoke(script, number.printed).status()
          expect status == if permits.has(number) { 200 } else { 404 }
          if edit permits.get(number) is some(permit) {
            permit.revoked_hour = permit.revoked_hour else hour
          }
        }
        :next_hour => {
          wait(1h, jumps: 1)
          hour += 1
        }
        :power_loss => {
          power_loss()
          start([])
        }
      }

      var rows = List<Text>()
      for number in Number.all {
        rows.append(expect_page(number.printed, permits.get(number), hour))
      }

      expect rows_in(sheet_text(script)) == rows
    }
  })
}

// Generated routes tend to be short, with small numbers.
test "a long route with every speed, lane and count of escorts reads back until it ends" {
  with_server(() => {
    office = admin()
    route = List.filled_by(
      400,
      i => bridge(
        "Creek {i}",
        speed_mph: i / 2 + 1,
        lanes: [32 - i / 2 % 32, i / 2 % 32 + 1],
        escorts: i / 2 % 101,
      ),
    )

    for number in ["OS-1", "OS-2"] {
      expect post_permit(office, number, route, "2027-03-01T09:30:00Z").status() == 201
    }

    expect revoke(office, "OS-2").status() == 200
    permit = ModelPermit { route, expiry_hour: 9 }
    for hour in [9, 10] {
      rows = expect_page("OS-1", permit, hour)
        + expect_page("OS-2", ModelPermit { ..permit, revoked_hour: 9 }, hour)
      expect rows.size == if hour == 9 { 200 } else { 0 }
      expect rows_in(sheet_text(office)) == rows
      wait(1h, jumps: 1)
    }
  })
}
