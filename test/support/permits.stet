// Writes and posts the scripts' permits.
import json { Json }
import web

pub const most_bridges = 5_000
pub const all_lanes = List.filled_by(32, i => i + 1)

pub type Miles = Decimal(3)

pub data Bridge is Json {
  name: Text,
  road: Text? = none,
  milepost: Miles? = none,
  speed_mph: Int,
  lanes: List<Int>,
  escorts: Int,
}

// The JSON of a permit that stays in force.
pub fn as_json(number: Str, route: [Bridge]) -> Text {
  json.object()
    .put("number", number)
    .put("expires_at", "9999-12-31T23:59:59Z")
    .put("route", route)
    .finish()
}

// Returns the reply's status.
pub fn post(office: web.Client, permit: Str) -> Int {
  request = web.Request { method: "POST", body: :bytes("application/json", permit) }
  office.send("/permits", request).status() else panic("a post got no reply")
}
