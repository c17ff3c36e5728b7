// Starts the built server on old_data/, which was saved by the program at commit 1b596a1. That
// program added an admin for each new ADMIN_NAME, so the data has both admin and office2.
import exec
import io
import ./support/built

const old_data = embed "old_data/"
const old_key = "key_71bb2a73f9ca7f9dc547979c303b51a3"

fn main() {
  io.make_folders("data")
  for (name, contents) in old_data { io.save("data/{name}", contents) }

  var server = built.start(admin: "office2")
  clients = [built.session("admin"), built.session("office2"), built.with_token(old_key)]
  if not clients.all(client => built.has_access(client)) {
    panic("an admin or the key was locked out")
  }

  _ = exec.stop(server, :kill, 0s)
  server = built.start(admin: "office3")
  if built.can_log_in("admin")
      or built.can_log_in("office2")
      or clients.any(client => built.has_access(client)) {
    panic("an earlier admin or key still works")
  }

  if not built.has_access(built.office("office3")) { panic("the new admin has no access") }
  if exec.stop(server, :term, 10s) is not :exited(0) { panic("the server didn't stop cleanly") }
}
