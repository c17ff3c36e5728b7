// Starts and stops the built server, and signs in to it, with real sockets and files. A script
// begins in an empty folder, with the server's path in PROGRAM and its address in URL.
import exec
import io
import json { Json }
import settings
import web

const password = "a long password"

data Session is Json { token: Text }
data Key is Json { key: Text }

// Gives the server a copy of the files that an earlier release saved.
pub fn restore_data(files: [(Str, [u8])]) {
  io.make_folders("data")
  for (name, contents) in files { io.save("data/{name}", contents) }
}

// Starts the server, and waits until it says that it's ready.
pub fn start(memory_limit: Setting? = none, admin: Setting = "admin") -> exec.Child {
  program = settings.program("PROGRAM") else panic("PROGRAM isn't set")
  var variables: List<exec.EnvVar> = [
    exec.EnvVar { name: "ADMIN_NAME", value: admin },
    exec.EnvVar { name: "ADMIN_PASSWORD", value: password },
  ]

  if memory_limit is some(value) { variables.push(exec.EnvVar { name: "STET_MEMORY", value }) }
  options = exec.Start {
    output: :pipe,
    error: :inherit,
    settings: variables,
    overrides: exec.any_environment(),
  }

  :started(server) = exec.start(program, options) else panic("the server didn't start")
  if Exec.stream(server, :output)?.next() is none { panic("the server didn't start") }
  server
}

// The new server has only what the old one had saved.
pub fn kill_and_restart(
  take server: exec.Child,
  memory_limit: Setting? = none,
  admin: Setting = "admin",
) -> exec.Child {
  _ = exec.stop(server, :kill, 0s)
  start(memory_limit, admin)
}

pub fn stop_cleanly(take server: exec.Child) {
  if exec.stop(server, :term, 10s) is not :exited(0) { panic("the server didn't stop cleanly") }
}

fn address() -> Url { settings.url("URL") else panic("URL isn't set") }

pub fn officer() -> web.Client { web.Client { site: web.site(address()) } }

pub fn with_token(token: Str) -> web.Client {
  var client = officer()
  client.auth = web.bearer_from_secret(token, address())
  client
}

fn login_for(admin: Str) -> Text {
  json.object().put("name", admin).put("password", password).finish()
}

pub fn can_log_in(admin: Str) -> Bool {
  request = web.Request { method: "POST", body: :bytes("application/json", login_for(admin)) }
  is_let_in(officer().send("/login", request))
}

pub fn session(admin: Str) -> web.Client {
  with_token(officer().post_json<Session>("/login", login_for(admin)).token)
}

// A client with a new key.
pub fn office(admin: Str = "admin") -> web.Client {
  new_key = json.object().put("label", "issuing").put("password", password).finish()
  with_token(session(admin).post_json<Key>("/keys", new_key).key)
}

pub fn has_access(client: web.Client) -> Bool {
  is_let_in(client.send("/stretches.csv", web.Request {}))
}

fn is_let_in(reply: web.SendResult) -> Bool {
  match reply.status() {
    some(200) => true
    some(401) => false
    else => panic("a credential got neither 200 nor 401")
  }
}
