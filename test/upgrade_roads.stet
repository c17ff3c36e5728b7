// Starts the built server on data that was saved by the release at commit 80acdff. That release
// took US 1-9 and US 19 for one road, and OS-19 has a bridge on each.
import ./support/built

const saved = embed "saved_by/80acdff_before_us_1_9/"

fn check_lookup(typed: Str, road: Str, nearest: Str, miles: Int) {
  page = copy built.officer().get("/permits/OS-19?road={typed}&milepost=20").text()
  line = "<p>Looked up: {road}, milepost 20</p>"
  heading = "<h2>Nearest bridge on that road, {miles} miles away</h2>"
  if not page.contains("<main>{line}<section>{heading}<h3>{nearest} ({road}, ")
      or page.count("<section>") != 1
      or page.count("<option") != 2 {
    panic("a lookup on the old permit mixes its roads")
  }
}

fn main() {
  built.restore_data(saved)
  server = built.start()
  for typed in ["US 19", "us-19", "US 1\u{200b}9"] { check_lookup(typed, "US 19", "Gulf", 10) }
  for typed in ["US 1-9", "us1 9", "US 1 \u{2013} 9"] {
    check_lookup(typed, "US 1-9", "Pulaski", 30)
  }

  built.stop_cleanly(server)
}
