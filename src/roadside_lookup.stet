// What a page says about a lookup. A permit lists only bridges, so none of this may say that a load
// is on or off its route.
part of roadside

const no_mileposts: Html = "<p>This permit has no mileposts.</p>"

const what_to_type: Html = """
  <p>Give both a road and a milepost. Type the milepost in digits, from 0 to 9999.999 with at most three decimals, as in 14.5.</p>
  """

// The road's name comes only from the permit, or a made-up link could put any words on the page.
fn looked_up_line(route: [Bridge], lookup: Lookup) -> Html {
  claim result.text() == looked_up_text(route, lookup)

  road = lookups.spelling_of(route, lookup.road) else "the road that was typed"
  "<p>Looked up: {road}, milepost {bridges.miles_text(lookup.milepost)}</p>"
}

fn lookup_form(number: Str, roads: [Road], asked: Asked) -> Html {
  claim result.text().ends_with(form_ending(asked))

  road_field = if roads.is_empty() { road_box } else { road_list(roads, asked) }
  """
    <form action="/permits"><input type="hidden" name="number" value="{number}">
    <label for="road">Road</label>{road_field}
    <label for="milepost">Milepost</label>{milepost_box(asked)}
    <button>Look up</button></form>
    """
}

// A browser shows the first choice unless another is selected. So after a lookup one always is, or
// an officer who only changed the milepost would get the answers for the route's first road.
fn road_list(roads: [Road], asked: Asked) -> Html {
  chosen = asked.road()
  chosen_at = roads.find_where(road => lookups.road_key(road) == chosen)
  prompt: Html = if chosen_at is none and asked is not :whole_route { choose_a_road } else { "" }
  options = List.filled_by(roads.size, i => road_option(roads[i], i == chosen_at))
  "<select id=\"road\" name=\"road\">{prompt}{options}</select>"
}

const choose_a_road: Html = `<option value="" selected="">Choose a road</option>`

fn road_option(road: Str, is_chosen: Bool) -> Html {
  "<option value=\"{road}\" selected={is_chosen}>{road}</option>"
}

const road_box: Html = `<input id="road" name="road" autocomplete="off" spellcheck="false">`

const empty_milepost_box: Html =
  `<input id="milepost" name="milepost" inputmode="decimal" autocomplete="off">`

fn milepost_box(asked: Asked) -> Html {
  claim result.text() == milepost_box_text(asked)

  :lookup(lookup) = asked else return empty_milepost_box
  milepost = bridges.miles_text(lookup.milepost)
  """
    <input id="milepost" name="milepost" inputmode="decimal" autocomplete="off" value="{milepost}">
    """
}

fn whole_route_link(number: Str) -> Html {
  "<p><a href=\"/permits/{number}\">Show the whole route</a></p>"
}

fn finding_sections(merged: [Stretch], finding: Finding) -> Html {
  claim result.text() == finding_text(finding, stretches.crossings(merged), merged.size)

  crossings = stretches.crossings(merged)
  match finding {
    :answers(answers) => answer_sections(answers, crossings, merged.size)
    :nearest(indexes, distance) => nearest_sections(indexes, distance, crossings, merged.size)
    :unlisted_road => "<p>This permit lists no bridge on that road.</p>"
  }
}

fn answer_sections(answers: [Answer], crossings: [Crossing], total: Int) -> Html {
  claim result.text() == passes_text(answers.size) + answers_text(answers, crossings, total)

  var sections: Html = ""
  if answers.size > 1 {
    sections.add("<p>The route passes here {answers.size} times.</p>")
  }

  for done, answer in answers {
    invariant sections.text()
      == passes_text(answers.size) + answers_text(answers[..done], crossings, total)

    sections.add(answer_section(answer, crossings, total))
  }

  sections
}

fn answer_section(answer: Answer, crossings: [Crossing], total: Int) -> Html {
  claim result.text() == answer_text(answer, crossings, total)

  match answer {
    :at(index) =>
      "<section><h2>At this bridge</h2>{bridge_block("", crossings[index], total)}</section>"
    :between(index) => {
      behind = bridge_block("Behind the load: ", crossings[index], total)
      ahead = bridge_block("Ahead of the load: ", crossings[index + 1], total)
      "<section><h2>Between these bridges</h2>{behind}{ahead}</section>"
    }
  }
}

fn nearest_sections(indexes: [Size], distance: Miles, crossings: [Crossing], total: Int) -> Html {
  claim result.text() == nearest_text(indexes, distance, crossings, total)

  var sections: Html = ""
  for index in indexes {
    sections.add(nearest_section(index, distance, crossings, total))
  }

  sections
}

fn nearest_section(index: Size, distance: Miles, crossings: [Crossing], total: Int) -> Html {
  claim result.text() == one_nearest_text(index, distance, crossings, total)

  unit: Html = if distance == 1 { "mile" } else { "miles" }
  heading: Html = "<h2>Nearest bridge on that road, {bridges.miles_text(distance)} {unit} away</h2>"
  "<section>{heading}{bridge_block("", crossings[index], total)}</section>"
}

fn bridge_block(side: Str, crossing: Crossing, total: Int) -> Html {
  claim result.text() == block_text(side, crossing, total)

  """
    <h3>{side}{label(crossing.bridge)}</h3><p>Stretch {crossing.stretch_number} of {total}</p><dl>
    {condition_rows(crossing.conditions)}</dl>
    """
}
