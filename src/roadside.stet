// The pages that officers read at the roadside. They need no sign-in and no scripts, and each is a
// single request, since the signal may be poor.
part roadside_lookup, roadside_spec

import error
import markup
import time
import server/http { Anyone, Request, Response }
import server/page
import server/verbs { Verbs }
import ./bridges { Bridge, Lanes, Miles, Road }
import ./lookups { Answer, Asked, Finding, Lookup }
import ./permits { Permit }
import ./state { database }
import ./stretches { Conditions, Crossing, Stretch }

const style: Html = embed "style.html"

pub fn add_routes(edit router: http.Router<Text>) {
  claim before http.Router.adds(_, route, _) { not route.writes }

  router.read("GET /", (_: Anyone) => page.html(200, front_page()))
  router.read("GET /permits", show_typed_number)
  router.read("GET /permits/:number", show)
}

data TypedNumber is http.Query { number: Text }
data TypedRoad is http.Query { road: Text = "" }
data TypedMilepost is http.Query { milepost: Text = "" }

fn show_typed_number(
  caller: Anyone,
  request: Request,
  typed: TypedNumber,
  road: http.Later<TypedRoad>,
  milepost: http.Later<TypedMilepost>,
) -> Response {
  show(caller, request, typed.number, road, milepost)
}

// The road and the milepost are read here, so that even one that isn't text can't hide the permit's
// status.
fn show(
  _: Anyone,
  request: Request,
  number: Str,
  road: http.Later<TypedRoad>,
  milepost: http.Later<TypedMilepost>,
) -> Response {
  as_printed = permits.as_printed(number)
  asked = read_asked(road, milepost)
  now = Clock.now()
  response = database.read(request, state => {
    shown = match state.permits.get(as_printed) {
      some(permit) => permit_page(as_printed, permit, asked, now)
      none => missing_page()
    }

    page.html(shown.http_status, shown.html)
  })

  // A stored copy could show a permit as in force after it has ended.
  response.header("cache-control", "no-store")
}

// The fields are read one at a time, so that the form keeps the road whatever the milepost is.
fn read_asked(road: http.Later<TypedRoad>, milepost: http.Later<TypedMilepost>) -> Asked {
  typed_road = road.read() catch error.Error { status: 400, .. } { return :unreadable(none) }
  typed_milepost = milepost.read() catch error.Error { status: 400, .. } {
    return :unreadable(lookups.road_key(typed_road.road))
  }

  lookups.read_typed(typed_road.road, typed_milepost.milepost)
}

data Page { http_status: u16, html: Html }

fn permit_page(number: Str, permit: Permit, asked: Asked, now: Moment) -> Page {
  claim if permit.revoked_at is not none {
    opens_with(result.html, "REVOKED", "not-in-force", number)
  } else if now >= permit.expires_at {
    opens_with(result.html, "EXPIRED", "not-in-force", number)
  } else {
    opens_with(result.html, "IN FORCE", "in-force", number)
  }

  claim if permit.standing(now) is :in_force(merged) {
    is_in_force_page(
      result.html,
      number,
      in_utc(permit.expires_at),
      main_for(number, permit.route, merged, asked).text(),
      now,
    )
  }

  claim result.http_status
    == if permit.standing(now) is :in_force(_) and asked is :unreadable(_) { 400 } else { 200 }

  expiry = in_utc(permit.expires_at)
  match permit.standing(now) {
    :in_force(merged) => Page {
      http_status: if asked is :unreadable(_) { 400 } else { 200 },
      html: in_force_page(number, expiry, main_for(number, permit.route, merged, asked), now),
    }
    :revoked(moment) => ended_page("REVOKED", number, "was revoked at {in_utc(moment)}", now)
    :expired => ended_page("EXPIRED", number, "expired at {expiry}", now)
  }
}

fn main_for(number: Str, route: [Bridge], merged: [Stretch], asked: Asked) -> Html {
  claim result.text() == main_text(number, route, merged, asked)

  roads = lookups.roads_of(route)
  has_roads = not roads.is_empty()
  form = lookup_form(number, roads, asked)
  link = whole_route_link(number)
  match asked {
    :whole_route if has_roads => "{form}{stretch_sections(merged)}"
    :whole_route => stretch_sections(merged)
    :lookup(lookup) if has_roads => {
      found = finding_sections(merged, lookups.find(route, lookup))
      "{looked_up_line(route, lookup)}{found}{form}{link}"
    }
    :lookup(lookup) => "{looked_up_line(route, lookup)}{no_mileposts}{stretch_sections(merged)}"
    :unreadable(_) if has_roads => "{what_to_type}{form}{link}"
    :unreadable(_) => "{no_mileposts}{what_to_type}{form}{link}"
  }
}

fn stretch_sections(merged: [Stretch]) -> Html {
  claim result.text() == stretches_text(merged)

  var sections: Html = ""
  for index, stretch in merged {
    // The sections so far are those of the stretches that are done.
    invariant sections.text() == first_sections(merged, index)

    sections.add(stretch_section(stretch, index + 1, merged.size))
  }

  if merged.is_empty() { sections.add("<p>This route crosses no bridges.</p>") }
  sections
}

fn in_force_page(number: Str, expiry: Str, main: Html, now: Moment) -> Html {
  claim opens_with(result, "IN FORCE", "in-force", number)
  claim is_in_force_page(result, number, expiry, main.text(), now)

  header: Html = """
    <header class="in-force"><h1>IN FORCE</h1><p>Permit {number} is in force until {expiry}.</p></header>
    """

  footer: Html = """
    <footer><p>Lane 1 is the rightmost in the direction of travel.</p>{checked_at(now)}</footer>
    """

  body: Html = "{header}\n<main>{main}</main>\n{footer}"
  prove header.text() == in_force_header(number, expiry)
  document("IN FORCE: permit {number}", body)
}

fn ended_page(status: Str, number: Str, ending: Str, now: Moment) -> Page {
  claim opens_with(result.html, status, "not-in-force", number)

  body: Html = """
    <header class="not-in-force"><h1>{status}</h1><p>Permit {number} {ending}.</p></header>
    <main><p>It no longer allows travel on any part of its route.</p></main>
    <footer>{checked_at(now)}</footer>
    """

  prove banner(status, "not-in-force").is_prefix_of(body.text())
  Page { http_status: 200, html: document("{status}: permit {number}", body) }
}

fn number_form(more_fields: Html) -> Html {
  """
    <form action="/permits"><label for="number">Permit number</label>
    <input id="number" name="number" required autocapitalize="characters" autocomplete="off" spellcheck="false">
    {more_fields}<button>Show conditions</button></form>
    """
}

fn front_page() -> Html {
  lookup_fields: Html = """
    <label for="road">Road (optional)</label>{road_box}
    <label for="milepost">Milepost (optional)</label>{empty_milepost_box}

    """

  document(
    "Permit conditions",
    "<header><h1>Permit conditions</h1></header><main>{number_form(lookup_fields)}</main>",
  )
}

// This doesn't repeat the number, or a made-up link could put any words on the office's page.
fn missing_page() -> Page {
  html = document(
    "NOT FOUND",
    """
      <header><h1>NOT FOUND</h1><p>The permitting office has posted no permit with that number.</p></header>
      <main>{number_form("")}</main>
      """,
  )

  Page { http_status: 404, html }
}

fn stretch_section(stretch: Stretch, position: Int, total: Int) -> Html {
  claim result.text() == section_text(stretch, position, total)

  var extent = label(stretch.first_bridge()), bridge_list: Html = ""
  if stretch.bridges.size > 1 {
    extent = "{stretch.first_bridge().name} to {stretch.last_bridge().name}"
    var items: Html = ""
    for done, bridge in stretch.bridges {
      invariant items.text() == list_items(stretch.bridges[..done])

      items.add("<li>{label(bridge)}</li>")
    }

    bridge_list = "<ul>{items}</ul>"
  }

  prove extent == extent_text(stretch.bridges)
  prove bridge_list.text() == bridge_list_text(stretch.bridges)
  """
    <section><h2>Stretch {position} of {total}: {extent}</h2><dl>
    {condition_rows(stretch.conditions)}</dl>{bridge_list}</section>
    """
}

fn label(bridge: Bridge) -> Text {
  claim result == label_text(bridge)

  place = bridge.place else return bridge.name
  "{bridge.name} ({place.road}, milepost {bridges.miles_text(place.milepost)})"
}

fn condition_rows(conditions: Conditions) -> Html {
  claim result.text() == conditions_text(conditions.speed_mph, conditions.lanes, conditions.escorts)

  """
    <div><dt>Speed limit</dt><dd>{conditions.speed_mph} mph</dd></div>
    <div><dt>Allowed lanes</dt><dd>{conditions.lane_list()}</dd></div>
    <div><dt>Escorts</dt><dd>{conditions.escorts}</dd></div>

    """
}

// A page may be left open, so it says how old it is.
fn checked_at(now: Moment) -> Html { "<p>Checked at {in_utc(now)}. Reload to check again.</p>" }

const preamble: Html = """
  <!doctype html>
  <html lang="en"><head><meta charset="utf-8">
  <meta name="viewport" content="width=device-width, initial-scale=1">
  <meta name="robots" content="noindex">

  """

fn document(title: Str, body: Html) -> Html {
  claim result.text() == up_to_body(title) + body.text() + "</body></html>"

  """
    {preamble}<title>{title}</title>{style}</head>
    <body>{body}</body></html>
    """
}

fn in_utc(moment: Moment) -> Text {
  clock = time.time_of_day(moment)
  "{time.date(moment)} {clock.hour.zero_pad(2)}:{clock.minute.zero_pad(2)} UTC"
}
