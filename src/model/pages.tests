// Reads the stretches back from a permit's page, and checks them against the posted route.
import ./html { texts_in }
import ./routes { PostedBridge }

pub data ShownConditions { speed_mph: Text, lanes: Text, escorts: Text }
pub data ShownBridge { name: Text, road: Text = "", milepost: Text = "" }
pub data ShownStretch { conditions: ShownConditions, bridges: List<ShownBridge> }

// Reads the stretches on the page of a permit that's in force. It fails the test if they have any
// other words among them, apart from a form above them.
pub fn stretches_on(page: Str) -> List<ShownStretch> {
  after_header = page.cut_text("</header>").1 else panic("the page has no header")
  after_form = after_header.cut_text("</form>").1 else after_header
  if after_form != after_header { expect after_header.trim().starts_with("<main><form") }
  sections = after_form.cut_text("<footer>").0.split_text("<section>").list()
  total = sections.size - 1
  expect texts_in(sections[0]).join("")
    == if total == 0 { "This route crosses no bridges." } else { "" }

  List.filled_by(total, index => {
    texts = texts_in(sections[index + 1])
    [heading, "Speed limit", speed, "Allowed lanes", lanes, "Escorts", escorts, ..] =
      texts else panic("a stretch lacks its conditions")
    extent = heading.strip_prefix("Stretch {index + 1} of {total}: ")
      else panic("a stretch is misnumbered")

    // A bridge that's alone in its stretch is only named in the heading.
    var bridges = texts[7..].map(label => bridge_labeled(label))
    if bridges.is_empty() {
      bridges.push(bridge_labeled(extent))
    } else {
      expect bridges.size > 1 and extent == "{bridges[0].name} to {bridges[bridges.size - 1].name}"
    }

    speed_mph = speed.strip_suffix(" mph") else panic("a speed has no unit")
    ShownStretch { conditions: ShownConditions { speed_mph, lanes, escorts }, bridges }
  })
}

// Reads "Mill", or "Mill (I-80, milepost 10)".
fn bridge_labeled(label: Str) -> ShownBridge {
  (start, some(end)) = label.cut_last_text(", milepost ") else return ShownBridge { name: label }
  (name, some(road)) = start.cut_last_text(" (") else panic("a milepost has no road")
  ShownBridge { name, road, milepost: end.strip_suffix(")") else panic("a place isn't closed") }
}

// Each bridge is shown once, in order and under its own conditions, and no neighbors match.
pub fn expect_route(shown: [ShownStretch], route: [PostedBridge]) {
  expect shown.flat_map(
    stretch => stretch.bridges.map(bridge => (copy bridge, copy stretch.conditions))
  ) == route.map(bridge => (bridge.shown(), conditions_of(bridge)))

  for i in 1..shown.size { expect shown[i - 1].conditions != shown[i].conditions }
}

fn PostedBridge.shown(self) -> ShownBridge {
  ShownBridge { name: @name, road: @road else "", milepost: @milepost?.source else "" }
}

fn conditions_of(bridge: PostedBridge) -> ShownConditions {
  var lanes = List<Text>()
  for lane in 1..=32 {
    if bridge.lanes.has(lane) { lanes.push("{lane}") }
  }

  ShownConditions {
    speed_mph: "{bridge.speed_mph}",
    lanes: lanes.join(" or "),
    escorts: "{bridge.escorts}",
  }
}
