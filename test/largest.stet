// Sends the largest permit that the limits allow through each route of the built server.
import csv
import web
import ./support/built
import ./support/permits { Bridge, all_lanes, most_bridges }

const longest_name = 200
const longest_road = 40

// Each bridge's road ends in a different character.
fn road_of(index: Int) -> Text {
  last = Char.of(u32(0x20000 + index)) else panic("a road's last character doesn't exist")
  "{"🌉".repeat(longest_road - 1)}{last}"
}

// No two neighbors match, and each character of a name or a road takes 12 bytes of JSON.
fn largest_permit(number: Str, bridge_count: Int) -> Text {
  route = List.filled_by(bridge_count, i => Bridge {
    name: "🌉".repeat(longest_name),
    road: road_of(i),
    milepost: 9999.999,
    speed_mph: 200 - i % 2,
    lanes: all_lanes,
    escorts: 100,
  })

  with_surrogate_pairs(permits.as_json(number, route))
}

// Escapes each character above U+FFFF, as 🌉 is by \ud83c\udf09.
fn with_surrogate_pairs(json: Str) -> Text {
  var escaped = ""
  for c in json.chars {
    offset = Int(c) - 0x10000
    if offset < 0 {
      escaped.push_char(c)
    } else {
      escaped.add("\\u{(0xd800 + offset / 0x400).hex(4)}\\u{(0xdc00 + offset % 0x400).hex(4)}")
    }
  }

  escaped
}

fn sheet_size(office: web.Client) -> Int { csv.rows(office.get("/stretches.csv").text(), ',').size }

fn main() {
  var server = built.start()
  (officer, office) = (built.officer(), built.office())

  if permits.post(office, largest_permit("OS-1", most_bridges)) != 201 {
    panic("the largest permit was refused")
  }

  if permits.post(office, largest_permit("OS-2", most_bridges + 1)) != 400 {
    panic("a route over the limit wasn't refused")
  }

  // The permit and the key are really on the disk.
  server = built.kill_and_restart(server)
  if officer.get("/permits/OS-1").text().count("<section>") != most_bridges {
    panic("the page lacks some stretches")
  }

  last_road = road_of(most_bridges - 1)
  lookup = officer.get("/permits/OS-1?road={last_road}&milepost=9999.999").text()
  if lookup.count("<option") != most_bridges or not lookup.contains("Stretch 5000 of 5000") {
    panic("the lookup lacks some roads, or its answer")
  }

  if sheet_size(office) != 1 + most_bridges { panic("the sheet lacks some stretches") }

  _ = office.post("/permits/OS-1/revoke", :empty)
  server = built.kill_and_restart(server)
  if not officer.get("/permits/OS-1").text().contains("<h1>REVOKED</h1>") {
    panic("the revocation is lost")
  }

  if sheet_size(office) != 1 { panic("the sheet lists a revoked permit") }
  built.stop_cleanly(server)
}
