// Generates routes, and reads them back from a page or a sheet. This uses none of the server's own
// code, so that a mistake there can't be repeated here.
import csv
import ./model/roads { as_listed, bare_road }
import ./model/routes { PostedBridge }

data ShownConditions { speed_mph: Text, lanes: Text, escorts: Text }
data ShownBridge { name: Text, road: Text = "", milepost: Text = "" }
pub data ShownStretch { conditions: ShownConditions, bridges: List<ShownBridge> }

fn PostedBridge.shown(self) -> ShownBridge {
  ShownBridge { name: @name, road: @road else "", milepost: @milepost?.source else "" }
}

// Reads "Mill", or "Mill (I-80, milepost 10)".
fn bridge_labeled(label: Str) -> ShownBridge {
  (start, some(end)) = label.cut_last_text(", milepost ") else return ShownBridge { name: label }
  (name, some(road)) = start.cut_last_text(" (") else panic("a milepost has no road")
  ShownBridge { name, road, milepost: end.strip_suffix(")") else panic("a place isn't closed") }
}

// The texts between the tags of some HTML, as a browser shows them.
pub fn texts_in(html: Str) -> List<Text> {
  texts = html.split('<').map(part => copy (part.cut('>').1 else part).trim())
  texts.filter(text => not text.is_empty()).map(text => unescaped(text))
}

pub fn unescaped(text: Str) -> Text {
  text
    .replace("&lt;", "<")
    .replace("&gt;", ">")
    .replace("&quot;", "\"")
    .replace("&#39;", "'")
    .replace("&amp;", "&")
}

// Reads the stretches on the page of a permit that's in force. It fails the test if they have any
// other words among them, apart from a form above them.
pub fn stretches_on(page: Str) -> List<ShownStretch> {
  after_header = page.cut_text("</header>").1 else panic("the page has no header")
  after_form = after_header.cut_text("</form>").1 else after_header
  if after_form != after_header { expect after_header.trim().starts_with("<main><form") }
  sections = after_form.cut_text("<footer>").0.split_text("<section>").list()
  total = sections.size - 1
  expect texts_in(sections[0]).join("")
    == if total == 0 { "This route crosses no bridges." } else { "" }

  List.filled_by(total, index => {
    texts = texts_in(sections[index + 1])
    [heading, "Speed limit", speed, "Allowed lanes", lanes, "Escorts", escorts, ..] =
      texts else panic("a stretch lacks its conditions")
    extent = heading.strip_prefix("Stretch {index + 1} of {total}: ")
      else panic("a stretch is misnumbered")

    // A bridge that's alone in its stretch is only named in the heading.
    var bridges = texts[7..].map(label => bridge_labeled(label))
    if bridges.is_empty() {
      bridges.push(bridge_labeled(extent))
    } else {
      expect bridges.size > 1 and extent == "{bridges[0].name} to {bridges[bridges.size - 1].name}"
    }

    speed_mph = speed.strip_suffix(" mph") else panic("a speed has no unit")
    ShownStretch { conditions: ShownConditions { speed_mph, lanes, escorts }, bridges }
  })
}

// Each bridge is shown once, in order and under its own conditions, and no neighbors match.
pub fn expect_route(shown: [ShownStretch], route: [PostedBridge]) {
  expect shown.flat_map(
    stretch => stretch.bridges.map(bridge => (copy bridge, copy stretch.conditions))
  ) == route.map(bridge => (bridge.shown(), conditions_of(bridge)))

  for i in 1..shown.size { expect shown[i - 1].conditions != shown[i].conditions }
}

fn conditions_of(bridge: PostedBridge) -> ShownConditions {
  var lanes = List<Text>()
  for lane in 1..=32 {
    if bridge.lanes.has(lane) { lanes.push("{lane}") }
  }

  ShownConditions {
    speed_mph: "{bridge.speed_mph}",
    lanes: lanes.join(" or "),
    escorts: "{bridge.escorts}",
  }
}

// The rows that a sheet needs to agree with a page, with a | between their cells.
pub fn rows_matching(shown: [ShownStretch], number: Str, expires_at: Str) -> List<Text> {
  List.filled_by(shown.size, index => {
    ShownStretch { conditions, bridges } = shown[index]
    (first, last) = (bridges[0], bridges[bridges.size - 1])
    extent = "{first.name}|{last.name}|{bridges.size}"
    rules = "{conditions.speed_mph}|{conditions.lanes}|{conditions.escorts}"
    places = "{first.road}|{first.milepost}|{last.road}|{last.milepost}"
    "{number}|{expires_at}|{index + 1}|{extent}|{rules}|{places}"
  })
}

// The rows below a sheet's header, without the marks that keep a spreadsheet from running a cell.
pub fn rows_in(sheet: Str) -> List<Text> {
  csv.rows(sheet, ',')[1..].map(row => row.map(cell => csv.unescape_formula(cell)).join("|"))
}

fn thousandths(milepost: Str) -> Int {
  (whole, decimals) = milepost.cut('.')
  "{whole}{(decimals else "").pad_end(3, '0')}".to_int() else panic("a milepost isn't a number")
}

pub fn in_miles(count: Int) -> Text {
  if count % 1_000 == 0 { return "{count / 1_000}" }
  "{count / 1_000}.{(count % 1_000).zero_pad(3).trim_end_chars("0")}"
}

fn miles_away(distance: Int) -> Text {
  if distance == 1_000 { "1 mile away" } else { "{in_miles(distance)} miles away" }
}

pub fn shown_milepost(typed: Str) -> Text { in_miles(thousandths(typed)) }

// The place that a lookup's page has to say it's for.
pub fn place_looked_up(route: [PostedBridge], road: Str, milepost: Str) -> Text {
  "{as_listed(route, road) else "the road that was typed"}, milepost {shown_milepost(milepost)}"
}

// The words that a lookup's answers need, to agree with the whole page.
pub fn lookup_words(shown: [ShownStretch], road: Str, milepost: Str) -> List<Text> {
  var described = List<Text>(), offsets = List<Int?>()
  for index, stretch in shown {
    ShownConditions { speed_mph, lanes, escorts } = stretch.conditions
    rules = "Speed limit | {speed_mph} mph | Allowed lanes | {lanes} | Escorts | {escorts}"
    for bridge in stretch.bridges {
      label = "{bridge.name} ({bridge.road}, milepost {bridge.milepost})"
      described.push("{label} | Stretch {index + 1} of {shown.size} | {rules}")
      offset = thousandths(bridge.milepost) - thousandths(milepost)
      offsets.push(if bare_road(bridge.road) == bare_road(road) { offset } else { none })
    }
  }

  var words = List<Text>()
  for i, offset in offsets {
    if i > 0 and (offsets[i - 1], offset) is (some(behind), some(ahead)) and behind * ahead < 0 {
      sides = "Behind the load: {described[i - 1]} | Ahead of the load: {described[i]}"
      words.push("Between these bridges | {sides}")
    }

    if offset == 0 { words.push("At this bridge | {described[i]}") }
  }

  if words.size > 1 { words.insert(0, "The route passes here {words.size} times.") }
  if words.size > 0 { return words }

  least = offsets.filter_map(offset => offset?.abs()).min()
    else return ["This permit lists no bridge on that road."]
  for i, offset in offsets {
    if offset?.abs() == least {
      words.push("Nearest bridge on that road, {miles_away(least)} | {described[i]}")
    }
  }

  words
}
