// What a permit's page has to say, for the claims in roadside.stet. Keep it apart from the code
// that writes the page, so that one slip can't change both.
part of roadside

// The status is the first thing in the page's title, and the first thing in its body.
spec fn opens_with(page: Html, status: Str, class: Str, number: Str) -> Bool {
  (up_to_body(status + ": permit " + number) + banner(status, class)).is_prefix_of(page.text())
}

spec fn banner(status: Str, class: Str) -> [u8] {
  "<header class=\"" + class + "\"><h1>" + status.html_escaped() + "</h1>"
}

spec fn up_to_body(title: [u8]) -> [u8] {
  opaque
  preamble.text() + "<title>" + title.html_escaped() + "</title>" + style.text() + "</head>\n<body>"
}

// Once a permit has ended, its page is that of a permit with no bridges, whatever is asked. So it
// can't show a name, a road, a condition or even a count of stretches.
pub proof fn ended_page_ignores_route(number: Str, permit: Permit, asked: Asked, now: Moment) {
  require permit.revoked_at is not none or now >= permit.expires_at

  claim permit_page(number, permit, asked, now).html.text()
    == permit_page(number, Permit { ..permit, route: [] }, :whole_route, now).html.text()
}

// The whole page, so that nothing else on it could be taken for a condition.
spec fn is_in_force_page(page: Html, number: Str, expiry: Str, content: [u8], now: Moment) -> Bool {
  main = "<main>" + content + "</main>"
  body = in_force_header(number, expiry) + "\n" + main + "\n" + in_force_footer(now)
  page.text() == up_to_body("IN FORCE: permit " + number) + body + "</body></html>"
}

spec fn in_force_header(number: Str, expiry: Str) -> [u8] {
  term = "Permit " + number.html_escaped() + " is in force until " + expiry.html_escaped()
  banner("IN FORCE", "in-force") + "<p>" + term + ".</p></header>"
}

spec fn in_force_footer(now: Moment) -> [u8] {
  lane_note = "<p>Lane 1 is the rightmost in the direction of travel.</p>"
  "<footer>" + lane_note + checked_at(now).text() + "</footer>"
}

// The link, the instructions and the form up to its milepost box are only tested.
spec fn main_text(number: Str, route: [Bridge], merged: [Stretch], asked: Asked) -> [u8] {
  has_roads = route.any(bridge => bridge.place is not none)
  form = lookup_form(number, lookups.roads_of(route), asked).text()
  link = whole_route_link(number).text()
  note: [u8] = if has_roads { "" } else { "<p>This permit has no mileposts.</p>" }
  match asked {
    :whole_route => (if has_roads { form } else { "" }) + stretches_text(merged)
    :lookup(lookup) if has_roads => {
      found = finding_text(lookups.find(route, lookup), stretches.crossings(merged), merged.size)
      looked_up_text(route, lookup) + found + form + link
    }
    :lookup(lookup) => looked_up_text(route, lookup) + note + stretches_text(merged)
    :unreadable(_) => note + what_to_type.text() + form + link
  }
}

spec fn looked_up_text(route: [Bridge], lookup: Lookup) -> [u8] {
  opaque
  road: [u8] = match lookups.spelling_of(route, lookup.road) {
    some(spelling) => spelling
    none => "the road that was typed"
  }

  milepost = bridges.miles_text(lookup.milepost)
  "<p>Looked up: " + road.html_escaped() + ", milepost " + milepost.html_escaped() + "</p>"
}

spec fn form_ending(asked: Asked) -> [u8] {
  milepost_box_text(asked) + "\n<button>Look up</button></form>"
}

spec fn milepost_box_text(asked: Asked) -> [u8] {
  start = `<input id="milepost" name="milepost" inputmode="decimal" autocomplete="off"`
  :lookup(lookup) = asked else return start + ">"
  start + " value=\"" + bridges.miles_text(lookup.milepost).html_escaped() + "\">"
}

spec fn stretches_text(merged: [Stretch]) -> [u8] {
  if merged.size == 0 { return "<p>This route crosses no bridges.</p>" }
  first_sections(merged, merged.size)
}

spec fn first_sections(merged: [Stretch], count: Int) -> [u8] {
  if not (1 <= count <= merged.size) { return [] }
  first_sections(merged, count - 1) + section_text(merged[count - 1], count, merged.size)
}

spec fn section_text(stretch: Stretch, position: Int, total: Int) -> [u8] {
  opaque
  Stretch { conditions, bridges } = stretch
  numbering = "Stretch " + signed_decimal(position) + " of " + signed_decimal(total)
  heading = "<h2>" + numbering + ": " + extent_text(bridges).html_escaped() + "</h2>"
  rules = conditions_text(conditions.speed_mph, conditions.lanes, conditions.escorts)
  "<section>" + heading + "<dl>\n" + rules + "</dl>" + bridge_list_text(bridges) + "</section>"
}

spec fn extent_text(bridges: [Bridge]) -> [u8] {
  last = bridges.last() else return ""
  if bridges.size == 1 { label_text(last) } else { bridges[0].name + " to " + last.name }
}

// A bridge that's alone in its stretch is only named in the heading.
spec fn bridge_list_text(bridges: [Bridge]) -> [u8] {
  if bridges.size > 1 { "<ul>" + list_items(bridges) + "</ul>" } else { "" }
}

spec fn list_items(bridges: [Bridge]) -> [u8] {
  bridges.flat_map(bridge => "<li>" + label_text(bridge).html_escaped() + "</li>")
}

spec fn label_text(bridge: Bridge) -> [u8] {
  place = bridge.place else return bridge.name
  bridge.name + " (" + place.road + ", milepost " + bridges.miles_text(place.milepost) + ")"
}

spec fn conditions_text(speed_mph: Int, lanes: Lanes, escorts: Int) -> [u8] {
  labeled("Speed limit", signed_decimal(speed_mph) + " mph")
    + labeled("Allowed lanes", stretches.lanes_text(lanes).html_escaped())
    + labeled("Escorts", signed_decimal(escorts))
}

spec fn labeled(label: Str, value: [u8]) -> [u8] {
  "<div><dt>" + label + "</dt><dd>" + value + "</dd></div>\n"
}

// Whichever of a stretch's bridges an officer is on, the page gives that bridge's own conditions.
pub proof fn each_bridge_reads_its_own(merged: [Stretch], route: [Bridge], i: Size, j: Size) {
  require stretches.are_right_for(merged, route), i < merged.size, j < merged[i].bridges.size

  spec shown = merged[i].conditions
  spec bridge = merged[i].bridges[j]
  claim conditions_text(shown.speed_mph, shown.lanes, shown.escorts)
    == conditions_text(bridge.speed_mph, bridge.lanes, bridge.escorts)

  stretches.same_lanes_read_alike(shown.lanes, bridge.lanes)
}

spec fn finding_text(finding: Finding, crossings: [Crossing], total: Int) -> [u8] {
  match finding {
    :answers(answers) => passes_text(answers.size) + answers_text(answers, crossings, total)
    :nearest(indexes, distance) => nearest_text(indexes, distance, crossings, total)
    :unlisted_road => "<p>This permit lists no bridge on that road.</p>"
  }
}

spec fn passes_text(count: Int) -> [u8] {
  if count > 1 {
    "<p>The route passes here " + signed_decimal(count) + " times.</p>"
  } else {
    ""
  }
}

spec fn answers_text(answers: [Answer], crossings: [Crossing], total: Int) -> [u8] {
  answers.flat_map(answer => answer_text(answer, crossings, total))
}

spec fn answer_text(answer: Answer, crossings: [Crossing], total: Int) -> [u8] {
  opaque
  match answer {
    :at(i) => titled("At this bridge", block_at("", crossings, i, total))
    :between(i) => {
      behind = block_at("Behind the load: ", crossings, i, total)
      titled(
        "Between these bridges",
        behind + block_at("Ahead of the load: ", crossings, i + 1, total),
      )
    }
  }
}

spec fn nearest_text(indexes: [Size], distance: Miles, crossings: [Crossing], total: Int) -> [u8] {
  indexes.flat_map(i => one_nearest_text(i, distance, crossings, total))
}

spec fn one_nearest_text(i: Size, distance: Miles, crossings: [Crossing], total: Int) -> [u8] {
  opaque
  unit: [u8] = if distance == 1 { " mile" } else { " miles" }
  title =
    "Nearest bridge on that road, " + bridges.miles_text(distance).html_escaped() + unit + " away"
  titled(title, block_at("", crossings, i, total))
}

spec fn titled(title: [u8], blocks: [u8]) -> [u8] {
  "<section><h2>" + title + "</h2>" + blocks + "</section>"
}

spec fn block_at(side: Str, crossings: [Crossing], i: Int, total: Int) -> [u8] {
  if 0 <= i < crossings.size { block_text(side, crossings[i], total) } else { [] }
}

spec fn block_text(side: Str, crossing: Crossing, total: Int) -> [u8] {
  opaque
  Crossing { bridge, stretch_number, conditions } = crossing
  heading = "<h3>" + side.html_escaped() + label_text(bridge).html_escaped() + "</h3>"
  stretch = "<p>Stretch " + signed_decimal(stretch_number) + " of " + signed_decimal(total) + "</p>"
  rules = conditions_text(conditions.speed_mph, conditions.lanes, conditions.escorts)
  heading + stretch + "<dl>\n" + rules + "</dl>"
}

// Whichever bridge a lookup shows, it's under its own conditions, and never a blend with another's.
pub proof fn each_crossing_reads_its_own(merged: [Stretch], route: [Bridge], i: Size) {
  require stretches.are_right_for(merged, route), i < route.size

  spec shown = stretches.crossings(merged)[i]
  claim identical(shown.bridge, route[i])
  claim conditions_text(
    shown.conditions.speed_mph, shown.conditions.lanes, shown.conditions.escorts,
  ) == conditions_text(route[i].speed_mph, route[i].lanes, route[i].escorts)

  stretches.same_lanes_read_alike(shown.conditions.lanes, route[i].lanes)
}
