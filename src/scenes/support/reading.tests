// Reads the server's pages and its sheet.
import csv
import server/scenarios { Reply, TestClient }
import /src/model/forms { Form, form_on }
import /src/model/html { texts_in }
import /src/model/pages { ShownStretch, expect_route, stretches_on }
import /src/model/routes { PostedBridge }
import ./requests { page_of, post_permit }

// What an officer reads on a page, from top to bottom, with a | between its parts. A form is given
// as "(form)", and `form_on` reads what's in it.
pub fn words_on(page: Reply) -> Text {
  var body = copy (page.body.cut_text("<body>").1 else panic("the page has no body"))
  if body.cut_text("<form") is (before, some(rest)) {
    after = rest.cut_text("</form>").1 else panic("the form isn't closed")
    body = "{before}<p>(form)</p>{after}"
  }

  texts_in(body).join(" | ")
}

pub fn status_on_page(number: Str) -> Text { words_on(page_of(number)).cut_text(" | ").0 }

// Returns the stretches on the route's whole page.
pub fn post_and_read(office: TestClient, number: Str, route: [PostedBridge]) -> List<ShownStretch> {
  expect post_permit(office, number, route).status() == 201
  shown = stretches_on(page_of(number).body)
  expect_route(shown, route)
  shown
}

// The words between the header and the footer of OS-9's page, which has to be in force.
pub fn main_words(page: Reply) -> Text {
  expect page.header("cache-control").contains("no-store")
  words = words_on(page)
  after_header = words.strip_prefix(
    "IN FORCE | Permit OS-9 is in force until 2027-03-05 17:00 UTC. | "
  ) else panic("the page doesn't start with IN FORCE")
  after_header.cut_text(" | Lane 1 is the rightmost").0
}

// OS-9's form, if its roads are those of `looping_route`.
pub fn form_with(selected: Str? = none, milepost: Str = "") -> Form {
  forms.offering("OS-9", ["I-80", "US-6"], selected, milepost)
}

// `road` and `milepost` are as the page has to give them. `road` is none if OS-9 doesn't list it.
pub fn expect_answers(page: Reply, road: Str?, milepost: Str, answers: [Str]) {
  line = "Looked up: {road else "the road that was typed"}, milepost {milepost}"
  expect page.status() == 200
  expect main_words(page) == "{line} | {answers.join(" | ")} | (form) | Show the whole route"
  expect form_on(page.body) == form_with(road else forms.prompt, milepost)
  expect page.body.contains(`<a href="/permits/OS-9">`)
}

pub fn sheet_text(client: TestClient) -> Text {
  reply = client.get("/stretches.csv")
  expect reply.status() == 200 and reply.header("content-type").starts_with("text/csv")
  reply.body
}

// The sheet's rows, with a | between their cells.
pub fn sheet_rows(client: TestClient) -> List<Text> {
  csv.rows(sheet_text(client), ',').map(row => row.join("|"))
}

pub const sheet_header =
  "permit|expires_at|stretch|first_bridge|last_bridge|bridge_count|speed_mph|lanes|escorts"
    + "|first_road|first_milepost|last_road|last_milepost"
