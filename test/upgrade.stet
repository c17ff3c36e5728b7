// Starts the built server on data that was saved by the release at commit 1b596a1. That release
// added an admin for each new ADMIN_NAME, so the data has both admin and office2. It also took
// names that can't be read, and OS-1 has three.
import csv
import web
import ./support/built

const saved = embed "saved_by/1b596a1_before_admin_lockout/"
const old_key = "key_71bb2a73f9ca7f9dc547979c303b51a3"

fn old_page() -> Text { copy built.officer().get("/permits/OS-1").text() }

fn check_old_permit(office: web.Client) {
  page = old_page()
  for part in [
    "<h1>IN FORCE</h1>",
    "<h2>Stretch 1 of 2: \u{200b} to Mill \u{202e}08-I</h2>",
    "<ul><li>\u{200b}</li><li>Mill \u{202e}08-I</li></ul>",
    "<h2>Stretch 2 of 2: A\u{0}B</h2>",
  ] {
    if not page.contains(part) { panic("the old permit's page has changed") }
  }

  // The two pages may have been checked in different minutes.
  lookup = copy built.officer().get("/permits/OS-1?road=I-80&milepost=12").text()
  line = "<p>Looked up: the road that was typed, milepost 12</p>"
  noted = page.replace("<main>", "<main>{line}<p>This permit has no mileposts.</p>")
  if page.contains("<form") or lookup.cut_text("Checked at").0 != noted.cut_text("Checked at").0 {
    panic("the old permit has a form, or a lookup isn't its whole page")
  }

  rows = csv.rows(office.get("/stretches.csv").text(), ',').map(row => row.join("|"))
  if rows[1..] != [
    "OS-1|9999-12-31T23:59:59Z|1|\u{200b}|Mill \u{202e}08-I|2|45|1|0||||",
    "OS-1|9999-12-31T23:59:59Z|2|A\u{0}B|A\u{0}B|1|10|1|0||||",
  ] {
    panic("the old permit's rows have changed")
  }
}

fn main() {
  built.restore_data(saved)
  var server = built.start(admin: "office2")
  clients = [built.session("admin"), built.session("office2"), built.with_token(old_key)]
  if not clients.all(client => built.has_access(client)) {
    panic("an admin or the key was locked out")
  }

  check_old_permit(built.with_token(old_key))

  server = built.kill_and_restart(server, admin: "office3")
  if built.can_log_in("admin")
      or built.can_log_in("office2")
      or clients.any(client => built.has_access(client)) {
    panic("an earlier admin or key still works")
  }

  office = built.office("office3")
  check_old_permit(office)
  _ = office.post("/permits/OS-1/revoke", :empty)
  server = built.kill_and_restart(server, admin: "office3")
  if not old_page().contains("<h1>REVOKED</h1>") { panic("the old permit wasn't revoked") }
  built.stop_cleanly(server)
}
