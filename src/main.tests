// These tests run the real server on a simulated network, disk and clock. Each starts on
// 2027-03-01, just after 09:00 UTC.
import tasks
import server/scenarios { Reply, TestClient, anonymous, as_user, kill, start, stored_rows }

with scenarios

fn with_server(scenario: fn()) {
  scenarios.run(main, settings: ["ADMIN_NAME=admin", "ADMIN_PASSWORD=a long password"], scenario)
}

fn admin() -> TestClient {
  login = anonymous().post("/login", `{"name":"admin","password":"a long password"}`)
  as_user("admin").with_login(login)
}

// The first two bridges match, though their lanes are listed in different orders.
const sample_route = `
  [
    {"name":"Mill Creek","speed_mph":45,"lanes":[1,2],"escorts":0},
    {"name":"Elm Street","speed_mph":45,"lanes":[2,1],"escorts":0},
    {"name":"Green River","speed_mph":10,"lanes":[2],"escorts":2},
    {"name":"Rail Yard","speed_mph":45,"lanes":[1,2],"escorts":0}
  ]
  `

fn post_permit(
  client: TestClient,
  number: Str,
  route: Str = sample_route,
  expires_at: Str = "2027-03-05T17:00:00Z",
) -> Reply {
  client.post(
    "/permits",
    "\{\"number\":\"{number}\",\"expires_at\":\"{expires_at}\",\"route\":{route}}",
  )
}

test "a permit survives a crash, and its number can't be used again" {
  with_server(() => {
    office = admin()
    expect post_permit(office, "OS-1").status() == 201
    kill()
    start([])
    again = post_permit(office, "OS-1", "[]")
    expect again.status() == 409 and again.contains("number_taken")
  })
}

test "when two scripts post the same number, only one succeeds" {
  with_server(() => {
    office = admin()
    statuses =
      simulate(only: [], () => tasks.map_index(2, _ => post_permit(office, "OS-1").status()))
    expect statuses.has(201) and statuses.has(409)
  })
}

test "a stranger can't post a permit" {
  with_server(() => { expect post_permit(anonymous(), "OS-1").status() == 401 })
}

test "a permit that makes no sense is refused" {
  with_server(() => {
    office = admin()
    for number in ["", "os-1", "OS 1", "OS/1", "..", "9".repeat(41)] {
      expect post_permit(office, number).status() == 400
    }

    for bridge in [
      `{"name":" ","speed_mph":45,"lanes":[1],"escorts":0}`,
      `{"name":"A","speed_mph":0,"lanes":[1],"escorts":0}`,
      `{"name":"A","speed_mph":45,"lanes":[],"escorts":0}`,
      `{"name":"A","speed_mph":45,"lanes":[0],"escorts":0}`,
      `{"name":"A","speed_mph":45,"lanes":[1],"escorts":-1}`,
      `{"name":"A","speed_mph":45,"lanes":[1]}`,
      `{"name":"A","speed_mph":45,"lanes":[1],"escorts":0,"daylight_only":true}`,
    ] {
      expect post_permit(office, "OS-1", "[{bridge}]").status() == 400
    }

    expect post_permit(office, "OS-1", "null").status() == 400
    expect post_permit(office, "OS-1", expires_at: "2027-03-05").status() == 400
    expect stored_rows("permits").is_empty()
  })
}
