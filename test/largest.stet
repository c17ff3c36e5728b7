// Sends the largest permit that the limits allow through each route of the built server.
import csv
import web
import ./support/built

const most_bridges = 5_000
const longest_name = 200
const longest_road = 40

// No two neighbors match, no two bridges share a road, and each character of a name or a road takes
// 12 bytes of JSON.
fn largest_permit(number: Str, bridge_count: Int) -> List<u8> {
  name = `\ud83c\udf09`.repeat(longest_name)
  lanes = List.filled_by(32, i => "{i + 1}").join(",")
  route = List.filled_by(bridge_count, i => {
    road = `\ud83c\udf09`.repeat(longest_road - 1)
      + "\\u{(0xd840 + i / 1_000).hex(4)}\\u{(0xdc00 + i % 1_000).hex(4)}"
    place = "\"road\":\"{road}\",\"milepost\":9999.999"
    "\{\"name\":\"{name}\",{place},\"speed_mph\":{200 - i % 2},\"lanes\":[{lanes}],\"escorts\":100}"
  })

  concat([
    "\{\"number\":\"{number}\",\"expires_at\":\"9999-12-31T23:59:59Z\",\"route\":[{route.join(",")}]}",
  ])
}

fn sheet_size(office: web.Client) -> Int { csv.rows(office.get("/stretches.csv").text(), ',').size }

fn main() {
  var server = built.start()
  (officer, office) = (built.officer(), built.office())

  _ = office.post("/permits", :bytes("application/json", largest_permit("OS-1", most_bridges)))
  too_long = web.Request {
    method: "POST",
    body: :bytes("application/json", largest_permit("OS-2", most_bridges + 1)),
  }

  if office.send("/permits", too_long).status() != 400 {
    panic("a route over the limit wasn't refused")
  }

  // The permit and the key are really on the disk.
  server = built.kill_and_restart(server)
  if officer.get("/permits/OS-1").text().count("<section>") != most_bridges {
    panic("the page lacks some stretches")
  }

  last_road = "🌉".repeat(longest_road - 1) + "\u{213e7}"
  lookup = officer.get("/permits/OS-1?road={last_road}&milepost=9999.999").text()
  if lookup.count("<option") != most_bridges or not lookup.contains("Stretch 5000 of 5000") {
    panic("the lookup lacks some roads, or its answer")
  }

  if sheet_size(office) != 1 + most_bridges { panic("the sheet lacks some stretches") }

  _ = office.post("/permits/OS-1/revoke", :empty)
  server = built.kill_and_restart(server)
  if not officer.get("/permits/OS-1").text().contains("<h1>REVOKED</h1>") {
    panic("the revocation is lost")
  }

  if sheet_size(office) != 1 { panic("the sheet lists a revoked permit") }
  built.stop_cleanly(server)
}
