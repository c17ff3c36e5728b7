// The requests that the office and an officer make.
import json
import server/scenarios { Reply, TestClient, anonymous }
import /src/model/routes { PostedBridge }
import ./samples { sample_route }

pub const usual_expiry = "2027-03-05T17:00:00Z"

pub fn post_permit(
  client: TestClient,
  number: Str,
  route: [PostedBridge] = sample_route,
  expires_at: Str = usual_expiry,
) -> Reply {
  post_json(client, number, json.encode(route), expires_at)
}

// For a route that `bridge` can't build, such as one with a null or a field that's sent twice.
pub fn post_json(
  client: TestClient,
  number: Str,
  route: Str,
  expires_at: Str = usual_expiry,
) -> Reply {
  permit = json.object().put("number", number).put("expires_at", expires_at).raw("route", route)
  client.post("/permits", permit.finish())
}

pub fn revoke(client: TestClient, number: Str) -> Reply {
  client.post("/permits/{number}/revoke", "")
}

pub fn page_of(number: Str) -> Reply { anonymous().get("/permits/{number}") }

pub fn look_up(road: Str, milepost: Str, number: Str = "os-9") -> Reply {
  ask(number, "road={road.percent_encode()}&milepost={milepost.percent_encode()}")
}

// Sends the query to both of the routes that take one. They have to give the same page.
pub fn ask(number: Str, query: Str) -> Reply {
  page = anonymous().get("/permits?number={number}&{query}")
  other = anonymous().get("/permits/{number}?{query}")
  expect other.status() == page.status() and other.body == page.body
  expect page.header("cache-control").contains("no-store")
  expect other.header("cache-control").contains("no-store")
  page
}
