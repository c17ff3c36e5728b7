// Starts the built server and signs in to it, with real sockets and files. A script begins in an
// empty folder, with the server's path in PROGRAM and its address in URL.
import exec
import json { Json }
import settings
import web

const password = "a long password"

data Session is Json { token: Text }
data Key is Json { key: Text }

// Starts the server, and waits until it says that it's ready.
pub fn start(memory_limit: Setting? = none) -> exec.Child {
  program = settings.program("PROGRAM") else panic("PROGRAM isn't set")
  var variables: List<exec.EnvVar> = [
    exec.EnvVar { name: "ADMIN_NAME", value: "admin" },
    exec.EnvVar { name: "ADMIN_PASSWORD", value: password },
  ]

  if memory_limit is some(value) { variables.push(exec.EnvVar { name: "STET_MEMORY", value }) }
  options = exec.Start {
    output: :pipe,
    error: :inherit,
    settings: variables,
    overrides: exec.any_environment(),
  }

  :started(server) = exec.start(program, options) else panic("the server didn't start")
  if Exec.stream(server, :output)?.next() is none { panic("the server didn't start") }
  server
}

fn address() -> Url { settings.url("URL") else panic("URL isn't set") }

pub fn officer() -> web.Client { web.Client { site: web.site(address()) } }

// A client with a new key.
pub fn office() -> web.Client {
  var client = officer()
  login = json.object().put("name", "admin").put("password", password).finish()
  client.auth = web.bearer_from_secret(client.post_json<Session>("/login", login).token, address())
  new_key = json.object().put("label", "issuing").put("password", password).finish()
  client.auth = web.bearer_from_secret(client.post_json<Key>("/keys", new_key).key, address())
  client
}
