// Makes the lookups that have the most answers and the longest pages, in the built server.
import web
import ./support/built
import ./support/permits { Bridge, Miles, all_lanes, most_bridges }

// A quote takes more of a page than any other character does.
const name = "\"".repeat(200)
const road = "\"".repeat(40)

// Its mileposts are 1, 3, 1, 3 and so on.
fn shuttling_route() -> List<Bridge> {
  List.filled_by(most_bridges, i => Bridge {
    name,
    road,
    milepost: Miles(1 + i % 2 * 2),
    speed_mph: 200,
    lanes: all_lanes,
    escorts: 100,
  })
}

fn check_lookup(milepost: Int, start: Str, heading: Str, sections: Int, bridges: Int) {
  path: Url = "/permits/OS-1?road={road}&milepost={milepost}"
  page = copy built.officer().request(path, web.Request { max_body: 1 << 30 }).text()
  line = "<p>Looked up: {"&quot;".repeat(road.size)}, milepost {milepost}</p>"
  if not page.contains("<main>{line}{start}<section>")
      or page.count("Looked up") != 1
      or page.count(" value=\"{milepost}\">") != 1
      or page.count("<section>") != sections
      or page.count("<h2>{heading}</h2>") != sections
      or page.count("<h3>") != bridges
      or page.count("<p>Stretch 1 of 1</p>") != bridges {
    panic("a lookup has the wrong answers")
  }
}

fn main() {
  var server = built.start()
  if permits.post(built.office(), permits.as_json("OS-1", shuttling_route())) != 201 {
    panic("the permit was refused")
  }

  server = built.kill_and_restart(server)

  check_lookup(2, "<p>The route passes here 4999 times.</p>", "Between these bridges", 4_999, 9_998)
  check_lookup(3, "<p>The route passes here 2500 times.</p>", "At this bridge", 2_500, 2_500)
  check_lookup(5, "", "Nearest bridge on that road, 2 miles away", 2_500, 2_500)
  built.stop_cleanly(server)
}
