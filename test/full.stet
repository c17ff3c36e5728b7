// Stores many permits in a server that has little memory, and downloads their sheet.
import exec
import web
import ./support/built

const memory_limit: Setting = "128M"
const bridge_count = 100

// No two neighbors match, so each bridge has a row in the sheet.
fn post_permit(office: web.Client, number: Str) -> Int {
  route = List.filled_by(bridge_count, i => {
    "\{\"name\":\"I-80 over Mill Creek at mile {i}\",\"speed_mph\":{20 + i % 2},\"lanes\":[1,2],\"escorts\":0}"
  })

  permit = "\{\"number\":\"{number}\",\"expires_at\":\"9999-12-31T23:59:59Z\",\"route\":[{route.join(",")}]}"
  request = web.Request { method: "POST", body: :bytes("application/json", permit) }
  office.send("/permits", request).status() else panic("a post got no reply")
}

fn check_sheet(office: web.Client, permit_count: Int) {
  sheet = office.request("/stretches.csv", web.Request { max_body: 1 << 30, timeout: 60s })
  if sheet.text().count("\n") != 1 + permit_count * bridge_count {
    panic("the sheet has the wrong number of rows")
  }
}

fn main() {
  var server = built.start(memory_limit)
  office = built.office()

  // These take less than half of the memory.
  permit_count = 2_500
  for i in 0..permit_count {
    if post_permit(office, "OS-{i}") != 201 { panic("a permit was refused") }
  }

  check_sheet(office, permit_count)
  if exec.stop(server, :term, 10s) is not :exited(0) { panic("the server didn't stop cleanly") }
}
