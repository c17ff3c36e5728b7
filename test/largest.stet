// Sends the largest permit that the limits allow through each route of the built server, with real
// sockets and files. It starts in an empty folder, with the server's path in PROGRAM and its
// address in URL.
import csv
import exec
import json { Json }
import settings
import web

const most_bridges = 5_000
const longest_name = 200
const password = "a long password"

data Session is Json { token: Text }
data Key is Json { key: Text }

// Starts the server, and waits until it says that it's ready.
fn start() -> exec.Child {
  program = settings.program("PROGRAM") else panic("PROGRAM isn't set")
  options = exec.Start {
    output: :pipe,
    error: :inherit,
    settings: [
      exec.EnvVar { name: "ADMIN_NAME", value: "admin" },
      exec.EnvVar { name: "ADMIN_PASSWORD", value: password },
    ],
    overrides: exec.any_environment(),
  }

  :started(server) = exec.start(program, options) else panic("the server didn't start")
  if Exec.stream(server, :output)?.next() is none { panic("the server didn't start") }
  server
}

// No two neighbors match, and each character of a name takes 12 bytes of JSON.
fn largest_permit(number: Str, bridge_count: Int) -> List<u8> {
  name = `\ud83c\udf09`.repeat(longest_name)
  lanes = List.filled_by(32, i => "{i + 1}").join(",")
  route = List.filled_by(bridge_count, i => {
    "\{\"name\":\"{name}\",\"speed_mph\":{200 - i % 2},\"lanes\":[{lanes}],\"escorts\":100}"
  })

  concat([
    "\{\"number\":\"{number}\",\"expires_at\":\"9999-12-31T23:59:59Z\",\"route\":[{route.join(",")}]}",
  ])
}

fn sheet_size(office: web.Client) -> Int { csv.rows(office.get("/stretches.csv").text(), ',').size }

fn main() {
  url = settings.url("URL") else panic("URL isn't set")
  officer = web.Client { site: web.site(url) }
  var office = copy officer, server = start()
  login = json.object().put("name", "admin").put("password", password).finish()
  office.auth = web.bearer_from_secret(office.post_json<Session>("/login", login).token, url)
  new_key = json.object().put("label", "issuing").put("password", password).finish()
  office.auth = web.bearer_from_secret(office.post_json<Key>("/keys", new_key).key, url)

  _ = office.post("/permits", :bytes("application/json", largest_permit("OS-1", most_bridges)))
  too_long = web.Request {
    method: "POST",
    body: :bytes("application/json", largest_permit("OS-2", most_bridges + 1)),
  }

  if office.send("/permits", too_long).status() != 400 {
    panic("a route over the limit wasn't refused")
  }

  // The permit and the key are really on the disk.
  _ = exec.stop(server, :kill, 0s)
  server = start()
  if officer.get("/permits/OS-1").text().count("<section>") != most_bridges {
    panic("the page lacks some stretches")
  }

  if sheet_size(office) != 1 + most_bridges { panic("the sheet lacks some stretches") }

  _ = office.post("/permits/OS-1/revoke", :empty)
  _ = exec.stop(server, :kill, 0s)
  server = start()
  if not officer.get("/permits/OS-1").text().contains("<h1>REVOKED</h1>") {
    panic("the revocation is lost")
  }

  if sheet_size(office) != 1 { panic("the sheet lists a revoked permit") }
  if exec.stop(server, :term, 10s) is not :exited(0) { panic("the server didn't stop cleanly") }
}
