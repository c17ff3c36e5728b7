// What a lookup's page has to say, worked out from the stretches on the whole page.
import ./mileposts { in_miles, shown_milepost, thousandths }
import ./pages { ShownConditions, ShownStretch }
import ./roads { as_listed, bare_road }
import ./routes { PostedBridge }

pub fn looked_up_line(route: [PostedBridge], road: Str, milepost: Str) -> Text {
  listed = as_listed(route, road) else "the road that was typed"
  "Looked up: {listed}, milepost {shown_milepost(milepost)}"
}

// The words that a lookup's answers need, to agree with the whole page.
pub fn lookup_words(shown: [ShownStretch], road: Str, milepost: Str) -> List<Text> {
  var described = List<Text>(), offsets = List<Int?>()
  for index, stretch in shown {
    ShownConditions { speed_mph, lanes, escorts } = stretch.conditions
    rules = "Speed limit | {speed_mph} mph | Allowed lanes | {lanes} | Escorts | {escorts}"
    for bridge in stretch.bridges {
      label = "{bridge.name} ({bridge.road}, milepost {bridge.milepost})"
      described.push("{label} | Stretch {index + 1} of {shown.size} | {rules}")
      offset = thousandths(bridge.milepost) - thousandths(milepost)
      offsets.push(if bare_road(bridge.road) == bare_road(road) { offset } else { none })
    }
  }

  var words = List<Text>()
  for i, offset in offsets {
    if i > 0 and (offsets[i - 1], offset) is (some(behind), some(ahead)) and behind * ahead < 0 {
      sides = "Behind the load: {described[i - 1]} | Ahead of the load: {described[i]}"
      words.push("Between these bridges | {sides}")
    }

    if offset == 0 { words.push("At this bridge | {described[i]}") }
  }

  if words.size > 1 { words.insert(0, "The route passes here {words.size} times.") }
  if words.size > 0 { return words }

  least = offsets.filter_map(offset => offset?.abs()).min()
    else return ["This permit lists no bridge on that road."]
  for i, offset in offsets {
    if offset?.abs() == least {
      words.push("Nearest bridge on that road, {miles_away(least)} | {described[i]}")
    }
  }

  words
}

fn miles_away(distance: Int) -> Text {
  if distance == 1_000 { "1 mile away" } else { "{in_miles(distance)} miles away" }
}
