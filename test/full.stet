// Posts permits to a server that has little memory until it's full. However many it has accepted,
// officers can read their pages, and the office can download the sheet, revoke a permit and
// replace its admin.
import web
import ./support/built
import ./support/permits { Bridge }

const memory_limit: Setting = "128M"
const bridge_count = 100

// No two neighbors match, so each bridge has a row in the sheet.
const route = List.filled_by(bridge_count, i => Bridge {
  name: "I-80 over Mill Creek at mile {i}",
  speed_mph: 20 + i % 2,
  lanes: [1, 2],
  escorts: 0,
})

fn check_sheet(office: web.Client, permit_count: Int) {
  sheet = office.request("/stretches.csv", web.Request { max_body: 1 << 30, timeout: 60s })
  if sheet.text().count("\n") != 1 + permit_count * bridge_count {
    panic("the sheet has the wrong number of rows")
  }
}

fn check_status(number: Str, status: Str) {
  if not built.officer().get("/permits/{number}").text().contains("<h1>{status}</h1>") {
    panic("a page has the wrong status")
  }
}

fn main() {
  var server = built.start(memory_limit), permit_count = 0
  office = built.office()
  loop {
    status = permits.post(office, permits.as_json("OS-{permit_count}", route))
    if status == 507 { break }
    if status != 201 { panic("a permit was refused") }
    permit_count += 1
    if permit_count % 2_500 == 0 { check_sheet(office, permit_count) }
  }

  if permit_count < 2_500 { panic("the server was full too soon") }
  check_sheet(office, permit_count)
  check_status("OS-0", "IN FORCE")
  _ = office.post("/permits/OS-0/revoke", :empty)

  server = built.kill_and_restart(server, memory_limit)
  check_sheet(office, permit_count - 1)
  check_status("OS-0", "REVOKED")
  check_status("OS-{permit_count - 1}", "IN FORCE")

  // An intruder can't keep their place by filling the server.
  server = built.kill_and_restart(server, memory_limit, admin: "office2")
  if built.can_log_in("admin") or built.has_access(office) { panic("the admin wasn't replaced") }
  check_sheet(built.session("office2"), permit_count - 1)
  built.stop_cleanly(server)
}
