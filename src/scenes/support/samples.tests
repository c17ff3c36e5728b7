// Bridges and routes to post.
import json
import /src/model/routes { PostedBridge }

// The milepost is sent just as it's written here.
pub fn bridge(
  name: Str = "Mill",
  road: Str? = none,
  milepost: Str? = none,
  speed_mph: Int = 45,
  lanes: [Int] = [1],
  escorts: Int = 0,
) -> PostedBridge {
  number = milepost.map(it => json.Number.of(it) else panic("a milepost isn't a JSON number"))
  PostedBridge { name, road, milepost: number, speed_mph, lanes, escorts }
}

pub const mill = bridge("Mill", "I-80", "10")

// No two neighbors match, so each bridge has a stretch and a row of its own.
pub fn one_stretch_each(names: [Text]) -> List<PostedBridge> {
  List.filled_by(names.size, i => bridge(names[i], speed_mph: 20 + i % 2))
}

// The first two bridges match, though their lanes are listed in different orders.
pub const sample_route: List<PostedBridge> = [
  bridge("Mill Creek", lanes: [1, 2]),
  bridge("Elm Street", lanes: [2, 1]),
  bridge("Green River", speed_mph: 10, lanes: [2], escorts: 2),
  bridge("Rail Yard", lanes: [1, 2]),
]

// It leaves I-80 for US-6, and comes back along I-80 the other way.
pub const looping_route: List<PostedBridge> = [
  bridge("Mill", "I-80", "10", lanes: [1, 2]),
  bridge("Elm", "I-80", "14.5", lanes: [1, 2]),
  bridge("Green", "I-80", "20.25", speed_mph: 10, lanes: [2], escorts: 2),
  bridge("Oak", "US-6", "88", speed_mph: 10, lanes: [2], escorts: 2),
  bridge("Ash", "US-6", "80.00", speed_mph: 30, escorts: 1),
  bridge("Green West", "i 80", "20.25", speed_mph: 30, escorts: 1),
  bridge("Pine", "I-80", "13", lanes: [1, 2]),
]

// These are the conditions in that route, as a page gives them.
pub const fast = "Speed limit | 45 mph | Allowed lanes | 1 or 2 | Escorts | 0"
pub const slow = "Speed limit | 10 mph | Allowed lanes | 2 | Escorts | 2"
pub const medium = "Speed limit | 30 mph | Allowed lanes | 1 | Escorts | 1"

// Some of these start with others, so that a lookup by a prefix would find the wrong permit.
pub table Number | printed: Str {
  first          | "OS-1"
  second         | "OS-10"
  third          | "OS-2"
}
