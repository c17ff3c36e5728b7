// A lookup is the road and the milepost where an officer stands. This finds the bridges at or
// around it.
must only panic explicitly

part lookups_spec

import unicode
import ./bridges { Bridge, Milepost, Miles, Road }
import ./characters

// Two roads are the same just if their keys are. A key isn't Text, so that a page can't show one
// that was typed.
pub type RoadKey { letters: Text }

// Spaces and hyphens only count between two digits, where they tell US 1-9 from US 19.
pub fn road_key(road: Str) -> RoadKey {
  var letters = "", follows_digit = false, follows_gap = false
  for c in road.chars {
    if c.is_space() or characters.is_hyphen(c) {
      follows_gap = true
    } else if not unicode.is_default_ignorable(c) {
      if follows_digit and follows_gap and c.is_digit() { letters.push('-') }
      letters.push_char(c.lower_ascii())
      follows_digit = c.is_digit()
      follows_gap = false
    }
  }

  RoadKey { letters }
}

// Each road once, in route order, as it's first spelled.
pub fn roads_of(route: [Bridge]) -> List<Road> {
  claim result.is_empty() == route.all(bridge => bridge.place is none)

  var seen = Set<RoadKey>(), roads = List<Road>()
  for bridge in route {
    invariant seen.size == roads.size

    place = bridge.place else continue
    if seen.add(road_key(place.road)) { roads.push(place.road) }
  }

  roads
}

// That road as the route first spells it, if it has a bridge there.
pub fn spelling_of(route: [Bridge], road: RoadKey) -> Road? {
  claim (result is none) == route.all(bridge => not is_on(road, bridge))
  claim if route.find_where(bridge => is_on(road, bridge)) is some(i) {
    result == route[i].place?.road
  }

  first = try route.first_where(bridge => milepost_on(road, bridge) is not none)
  first.place?.road
}

pub data Lookup { road: RoadKey, milepost: Milepost }

pub type Asked = whole_route | lookup(Lookup) | unreadable(RoadKey?)

pub fn Asked.road(self) -> RoadKey? {
  match self {
    :whole_route => none
    :lookup(lookup) => lookup.road
    :unreadable(road) => road
  }
}

pub fn read_typed(road: Str, milepost: Str) -> Asked {
  has_road = not road.chars.all(c => characters.is_blank(c))
  number = unicode.trim_where(milepost, c => characters.is_blank(c))
  if not has_road {
    return if number.is_empty() { :whole_route } else { :unreadable(none) }
  }

  // `read_milepost` would also take a sign or an exponent.
  is_plain = number.bytes.all(c => c.is_digit() or c == '.')
  if is_plain and bridges.read_milepost(number) is some(read) {
    :lookup(Lookup { road: road_key(road), milepost: read })
  } else {
    :unreadable(road_key(road))
  }
}

// Each of these has an index in the route. For :between it's that of the bridge behind the load,
// and the next one is ahead.
pub type Answer = at(Size) | between(Size)

pub type Finding = answers(List<Answer>) | nearest(List<Size>, Miles) | unlisted_road

pub fn find(route: [Bridge], lookup: Lookup) -> Finding {
  claim is_right_finding(
    result,
    route.map(bridge => milepost_on(lookup.road, bridge)),
    lookup.milepost,
  )

  mileposts = route.map(bridge => milepost_on(lookup.road, bridge))
  answers = answers_at(lookup.milepost, mileposts)
  if answers.is_empty() { nearest_to(lookup.milepost, mileposts) } else { :answers(answers) }
}

fn milepost_on(road: RoadKey, bridge: Bridge) -> Milepost? {
  claim (result is not none) == (bridge.place is some(place) and road_key(place.road) == road)
  claim result is none or result == bridge.place?.milepost

  place = try bridge.place
  if road_key(place.road) == road { place.milepost } else { none }
}

fn answers_at(here: Milepost, mileposts: [Milepost?]) -> List<Answer> {
  claim are_all_answers(result, mileposts, here)

  var answers = List<Answer>()
  for index, on_road in mileposts {
    milepost = on_road else continue
    if milepost == here {
      answers.push(:at(index))
    } else if mileposts.get(index + 1) is some(some(next))
        and min(milepost, next) < here < max(milepost, next) {
      answers.push(:between(index))
    }
  }

  answers
}

fn nearest_to(here: Milepost, mileposts: [Milepost?]) -> Finding {
  claim match result {
    :answers(_) => false
    :nearest(indexes, distance) =>
      indexes.size > 0 and are_all_nearest(indexes, distance, mileposts, here)
    :unlisted_road => every milepost in mileposts { milepost is none }
  }

  var nearest = List<Size>(), least: Miles = 0
  for index, on_road in mileposts {
    milepost = on_road else continue
    distance = (milepost - here).abs()
    if nearest.is_empty() or distance < least {
      nearest = [index]
      least = distance
    } else if distance == least {
      nearest.push(index)
    }
  }

  if nearest.is_empty() { :unlisted_road } else { :nearest(nearest, least) }
}
