// Groups a route's neighboring bridges into stretches.
must only panic explicitly

import ./bridges { Bridge, Escorts, Lane, Lanes, Route, Speed }

pub data Conditions { speed_mph: Speed, lanes: Lanes, escorts: Escorts }

pub data Stretch { conditions: Conditions, bridges: List<Bridge> } where bridges.size > 0

pub fn Stretch.first_bridge(self) -> read Bridge { @bridges[0] }
pub fn Stretch.last_bridge(self) -> read Bridge { @bridges[@bridges.size - 1] }

// The allowed lanes from right to left, as in "1 or 2". A spreadsheet would take "1, 2" for a
// date.
pub fn Conditions.lane_list(self) -> Text {
  claim result == lanes_text(@lanes)

  in_order = @lanes.keys().sorted()
  spec numbers = in_order.map(lane => Int(lane))
  prove every lane in in_order { range_list(1, 33)[lane - 1] == lane }
  prove every lane in @lanes { in_order.has(lane) }
  prove every number in lane_numbers(@lanes) { numbers.has(number) }
  proof same_members_sorted(numbers, lane_numbers(@lanes), (a, b) => a < b)
  in_order.map(lane => "{lane}").join(" or ")
}

pub spec fn lanes_text(lanes: Lanes) -> [u8] {
  lane_numbers(lanes).map(lane => signed_decimal(lane)).join(" or ")
}

spec fn lane_numbers(lanes: Lanes) -> [Int] {
  range_list(1, 33).filter(number => Lane.of(number) is some(lane) and lanes.has(lane))
}

// The order that lanes were posted in makes no difference to how they read.
pub proof fn same_lanes_read_alike(a: Lanes, b: Lanes) {
  require a.has_all(b), b.has_all(a)

  claim lanes_text(a) == lanes_text(b)

  prove lane_numbers(a) == lane_numbers(b)
}

// Bridges match only if all their conditions are the same (see NOTES.md), so the conditions that a
// stretch's bridges share are also the strictest of each kind.
pub fn merge(route: Route) -> List<Stretch> {
  claim never panics
  claim are_right_for(result, route)

  var stretches = List<Stretch>()
  for done, bridge in route {
    invariant covers_in_order(stretches, route[..done])

    conditions = Conditions {
      speed_mph: bridge.speed_mph,
      lanes: bridge.lanes,
      escorts: bridge.escorts,
    }

    if edit stretches.last() is some(last) and last.conditions == conditions {
      last.bridges.push(bridge)
    } else {
      stretches.push(Stretch { conditions, bridges: [bridge] })
    }
  }

  stretches
}

// A bridge, with the number and the conditions of the stretch that it's in.
pub data Crossing { bridge: Bridge, stretch_number: Int, conditions: Conditions }

// There's one for each bridge of the route, in order.
pub fn crossings(stretches: [Stretch]) -> List<Crossing> {
  claim identical(result.map(it => it.bridge), stretches.flat_map(stretch => stretch.bridges))
  claim result.map(it => it.stretch_number) == stretch_numbers(stretches, stretches.size)
  claim every crossing in result {
    1 <= crossing.stretch_number <= stretches.size
      and identical(crossing.conditions, stretches[crossing.stretch_number - 1].conditions)
      and any bridge in stretches[crossing.stretch_number - 1].bridges {
        identical(bridge, crossing.bridge)
      }
  }

  claim result.size == 0 or result[0].stretch_number == 1
  claim every i in 1..result.size {
    0 <= result[i].stretch_number - result[i - 1].stretch_number <= 1
  }

  var all = List<Crossing>()
  for index, stretch in stretches {
    all.append(stretch.bridges.map(bridge => Crossing {
      bridge,
      stretch_number: index + 1,
      conditions: stretch.conditions,
    }))
  }

  all
}

// A new stretch starts just where a bridge's conditions differ from the last one's, so roads and
// mileposts have no say in it.
pub proof fn only_conditions_divide(stretches: [Stretch], route: [Bridge], i: Size) {
  require are_right_for(stretches, route), 1 <= i < route.size

  spec all = crossings(stretches)
  spec matches = conditions_of(route[i]) == conditions_of(route[i - 1])
  claim all[i].stretch_number == all[i - 1].stretch_number + if matches { 0 } else { 1 }

  prove all[i].conditions == conditions_of(route[i])
  prove all[i - 1].conditions == conditions_of(route[i - 1])
  prove (all[i].conditions == all[i - 1].conditions)
    == (all[i].stretch_number == all[i - 1].stretch_number)
}

spec fn conditions_of(bridge: Bridge) -> Conditions {
  Conditions { speed_mph: bridge.speed_mph, lanes: bridge.lanes, escorts: bridge.escorts }
}

// Each of the first stretches' numbers, once for each of its bridges.
spec fn stretch_numbers(stretches: [Stretch], count: Int) -> [Int] {
  if not (1 <= count <= stretches.size) { return [] }
  stretch_numbers(stretches, count - 1) + stretches[count - 1].bridges.map(_ => count)
}

pub spec fn are_right_for(stretches: [Stretch], route: [Bridge]) -> Bool {
  covers_in_order(stretches, route)
    and neighbors_differ(stretches)
    and every stretch in stretches { is_strict_enough(stretch) and is_fair(stretch) }
}

// Every bridge is in exactly one stretch, and the route's order is kept.
spec fn covers_in_order(stretches: [Stretch], route: [Bridge]) -> Bool {
  identical(stretches.flat_map(stretch => stretch.bridges), route)
}

// A load that obeys the stretch obeys each of its bridges.
spec fn is_strict_enough(stretch: Stretch) -> Bool {
  every bridge in stretch.bridges {
    stretch.conditions.speed_mph <= bridge.speed_mph
      and bridge.lanes.has_all(stretch.conditions.lanes)
      and stretch.conditions.escorts >= bridge.escorts
  }
}

// A load that obeys the bridge that it's on can't be cited for breaking the stretch's conditions.
spec fn is_fair(stretch: Stretch) -> Bool {
  every bridge in stretch.bridges {
    bridge.speed_mph <= stretch.conditions.speed_mph
      and stretch.conditions.lanes.has_all(bridge.lanes)
      and bridge.escorts >= stretch.conditions.escorts
  }
}

spec fn neighbors_differ(stretches: [Stretch]) -> Bool {
  every i in 1..stretches.size { stretches[i - 1].conditions != stretches[i].conditions }
}
