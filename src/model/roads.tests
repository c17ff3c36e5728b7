// Which spellings are the same road, and which roads a route has.
import ./characters { is_hyphen, is_invisible, is_space }
import ./routes { PostedBridge }

// What's left of a road without the differences that don't count.
pub fn bare_road(road: Str) -> Text {
  var spaced = ""
  for c in road.chars {
    if not is_invisible(c) {
      spaced.push_char(if is_space(c) or is_hyphen(c) { ' ' } else { c })
    }
  }

  var bare = ""
  for word in spaced.split(' ').filter(part => not part.is_empty()) {
    if bare.bytes.last() is some('0'..='9') and word[0] is '0'..='9' { bare.add("-") }
    bare.add(word)
  }

  bare.upper_ascii()
}

pub fn roads_to_offer(route: [PostedBridge]) -> List<Text> {
  var roads = List<Text>()
  for bridge in route {
    road = bridge.road else continue
    if roads.all(earlier => bare_road(earlier) != bare_road(road)) { roads.push(road) }
  }

  roads
}

// That road as the route first spells it, if it has a bridge there.
pub fn as_listed(route: [PostedBridge], road: Str) -> Text? {
  roads_to_offer(route).first_where(offered => bare_road(offered) == bare_road(road))
}
