import ./bridges { Lane }

fn bridge(name: Str, speed_mph: Speed, lanes: [Lane], escorts: Escorts) -> Bridge {
  Bridge { name, speed_mph, lanes: Set.of(lanes), escorts }
}

// Writes the stretches' bridges as in "AB C".
fn grouping(route: [Bridge]) -> Text {
  merge(route).map(stretch => stretch.bridges.map(it => copy it.name).join("")).join(" ")
}

expect merge([]).is_empty()

test "matching neighbors merge, whatever order their lanes are in" {
  route = [bridge("A", 45, [1, 2], 1), bridge("B", 45, [2, 1], 1), bridge("C", 45, [1, 2, 2], 1)]
  expect grouping(route) == "ABC"
  expect merge(route)[0].conditions
    == Conditions { speed_mph: 45, lanes: Set.of([1, 2]), escorts: 1 }
}

test "any difference starts a stretch, and only neighbors merge" {
  other = each(
    bridge("B", 44, [1, 2], 1),
    bridge("B", 45, [1], 1),
    bridge("B", 45, [1, 3], 1),
    bridge("B", 45, [1, 2, 3], 1),
    bridge("B", 45, [1, 2], 0),
  )

  expect grouping([bridge("A", 45, [1, 2], 1), other, bridge("C", 45, [1, 2], 1)]) == "A B C"
}

test "a bridge that's crossed twice is listed twice" {
  expect grouping([bridge("A", 45, [1], 0), bridge("A", 45, [1], 0), bridge("A", 5, [1], 0)])
    == "AA A"
}
