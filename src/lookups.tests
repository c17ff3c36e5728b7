import ./bridges { Place }
import ./model/mileposts { in_miles }
import ./model/roads { bare_road }

fn route_through(places: [(Road, Milepost)]) -> List<Bridge> {
  places.map(((road, milepost)) => Bridge {
    name: "Creek",
    speed_mph: 45,
    lanes: Set.of([1]),
    escorts: 0,
    place: Box.of(Place { road, milepost }),
  })
}

fn lookup(road: Str, milepost: Milepost) -> Lookup { Lookup { road: road_key(road), milepost } }

test "mileposts may rise, fall or repeat, and each pass is an answer" {
  route = route_through([("A", 1), ("A", 3), ("A", 2), ("A", 2), ("A", 1), ("A", 3)])
  expect find(route, lookup("A", 2)) == :answers([:between(0), :at(2), :at(3), :between(4)])
  expect find(route, lookup("A", 3)) == :answers([:at(1), :at(5)])
  expect find(route, lookup("A", 2.999)) == :answers([:between(0), :between(1), :between(4)])
}

test "a lookup isn't between two bridges if the route leaves the road between them" {
  route = route_through([("A", 1), ("B", 2), ("A", 3)])
  expect find(route, lookup("A", 2)) == :nearest([0, 2], 1)
  expect find(route, lookup("A", 2.001)) == :nearest([2], 0.999)
  expect find(route, lookup("B", 1)) == :nearest([1], 1)
  expect find(route, lookup("C", 2)) == :unlisted_road
}

expect find([], lookup("A", 0)) == :unlisted_road
expect find(route_through([("A", 0)]), lookup("A", 9999.999)) == :nearest([0], 9999.999)

test "each road is listed once, as it's first spelled" {
  route = route_through([("us 6", 1), ("I-80", 1), ("US-6", 1), ("I-8", 1), ("i80", 1)])
  expect roads_of(route) == ["us 6", "I-80", "I-8"]
}

fn expect_same_just_if_model_says(roads: [Text]) {
  var model_of = Map<RoadKey, Text>(), key_of = Map<Text, RoadKey>()
  for road in roads {
    (key, bare) = (road_key(road), bare_road(road))
    expect model_of.get_or_insert(key, bare) == bare and key_of.get_or_insert(bare, key) == key
  }
}

test "any two characters make the same road just if the model says so" {
  set_time_limit(120s)
  (start, end) = each(("I", "80"), ("US 1", "9"))
  var roads = List<Text>()
  for code in 0..=0x10ffff { roads.push("{start}{Char.of(u32(code)) else continue}{end}") }
  expect_same_just_if_model_says(roads)
}

test "a hyphen only divides a road's number between the digits 0 to 9" {
  for code in 0..=0x10ffff {
    c = Char.of(u32(code)) else continue
    expect (road_key("1-{c}") != road_key("1{c}")) == (c is '0'..='9')
    expect (road_key("{c}-9") != road_key("{c}9")) == (c is '0'..='9')
  }
}

test "any two short spellings make the same road just if the model says so" {
  var roads: List<Text> = [""], longest: List<Text> = [""]
  for _ in 0..6 {
    longest = longest.flat_map(road => "19a- \u{2013}\u{a0}\u{200b}".chars.map(c => "{road}{c}"))
    roads.extend(longest)
  }

  expect_same_just_if_model_says(roads)
}

table Gap  | text: Str {
  hyphen   | "-"
  space    | " "
  dash     | " \u{2013} "
  no_break | "\u{a0}"
  marked   | "\u{200b}-\u{ad}"
}

type Digit = Int where 0 <= it <= 9
type Digits = List<(Digit, Gap, Gap)> where it.size <= 5

// This doesn't use the model, which could share a mistake in the rule.
test "roads with different numbers are never one, and respelling a gap never makes two" (
  digits: Digits,
  lead: Gap,
) {
  road = digits.map(((digit, gap, _)) => "{digit}{gap.text}")
  respelled = digits.map(((digit, _, gap)) => "{digit}{gap.text}")
  expect road_key("US{road.join("")}") == road_key("us{lead.text}{respelled.join("")}")

  for i in 1..digits.size {
    var run_together = copy road
    run_together[i - 1] = "{digits[i - 1].0}"
    expect road_key("US{run_together.join("")}") != road_key("US{road.join("")}")
  }
}

test "a typed milepost is plain digits, and spaces around it are ignored" {
  typed = each("12.5", " 12.5\t", "\u{a0}12.5\u{200b}", "0012.500", "12.5000")
  expect read_typed("i80", typed) == :lookup(lookup("I-80", 12.5))
}

expect read_typed("A", each("0", "0.", ".0")) == :lookup(lookup("A", 0))
expect read_typed("A", "9999.999") == :lookup(lookup("A", 9999.999))
expect read_typed(each("", " ", "\u{a0}"), each("", " ")) == :whole_route
expect read_typed(each("", " "), "12") == :unreadable(none)

test "any other milepost can't be read" {
  for typed in [
    "",
    " ",
    ".",
    "abc",
    "-1",
    "-0",
    "+1",
    "1e1",
    "0x1",
    "1_0",
    "1,5",
    "1 2",
    "1.2.3",
    "12.3456",
    "10000",
    "9999.9991",
    "١٢",
    "9".repeat(30),
  ] {
    expect read_typed("A", typed) == :unreadable(road_key("A"))
  }
}

test "every milepost is shown exactly, and reads back as itself if it's typed" {
  set_time_limit(120s)
  for thousandths in 0..10_000_000 {
    shown = bridges.miles_text(Miles.units(thousandths))
    expect shown == in_miles(thousandths)
    expect read_typed("A", shown) is :lookup(read) and read.milepost.units == thousandths
  }
}
