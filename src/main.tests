// How a test runs the real server, and the two searches that go through all its routes. The other
// tests of the whole server are in scenes/, by subject.
import server/access_test { Customer }
import server/request_search
import server/scenarios { anonymous }
import ./scenes/support/callers { admin, first_password, new_key }
import ./scenes/support/requests { look_up, post_permit, revoke }
import ./scenes/support/samples { looping_route }

with scenarios

// The server has a simulated network, disk and clock, and starts on 2027-03-01, just after 09:00
// UTC.
pub fn with_server(scenario: fn()) {
  scenarios.run(main, settings: ["ADMIN_NAME=admin", "ADMIN_PASSWORD={first_password}"], scenario)
}

// There's only one office, so every "customer" here is the same one, and shares its permits.
fn set_up_office(name: Str) -> Customer {
  office = admin()
  script = new_key(office).client
  number = name.upper_ascii()
  for suffix in 1..=2 {
    expect post_permit(script, "{number}-{suffix}").status() == 201
  }

  expect revoke(script, "{number}-2").status() == 200
  expect anonymous().get("/permits?number={number}-1").status() == 200
  expect post_permit(script, "{number}-3", looping_route).status() == 201
  expect look_up("I-80", "12", "{number}-3").status() == 200

  // The access test tries a field at a time, which only works once a permit has ended.
  for path in ["/permits?number={number}-2&", "/permits/{number}-2?"] {
    for field in ["road", "milepost"] { expect office.get("{path}{field}={name}").status() == 200 }
  }

  Customer { people: [office, script], refused: [(script, "/keys/*"), (script, "/password")] }
}

// This finds each route by itself, including any that are added later.
test "no route accepts a forged credential, and a key can't manage accounts" {
  set_time_limit(5m)
  access_test.run(with_server, set_up_office, [:shared("/*")])
}

// This sends thousands of generated requests, and fails if one breaks a rule in state.stet, causes
// a panic or gets a 500.
test "no sequence of requests breaks a rule" (seed: request_search.Seed) {
  request_search.run(with_server, seed, set_up_office)
}
