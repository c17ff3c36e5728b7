// Starting the server with a new ADMIN_NAME, and with one that isn't new.
import json
import tasks
import server/scenarios {
  TestClient, becomes_true, checkpoint, kill, power_loss, send_sigterm, stored_rows,
}
import /src/main { with_server }
import ./support/callers { Caller, first_password, log_in, new_key, new_session, start_as }
import ./support/reading { words_on }
import ./support/requests { page_of, post_permit, revoke }

with scenarios

// Each way that an admin has to act for the office.
data Access { name: Text, password: Text, session: TestClient, key: Caller }

fn access_as(name: Str, password: Str) -> Access {
  session = new_session(name, password).client
  Access { name, password, key: new_key(session, password), session }
}

const all_work: List<Int> = [200, 200, 200]
const none_works: List<Int> = [401, 401, 401]

// What the password, the session and the key get now.
fn Access.statuses(self) -> List<Int> {
  [
    log_in(@name, @password).status(),
    @session.get("/stretches.csv").status(),
    @key.client.get("/stretches.csv").status(),
  ]
}

test "a new ADMIN_NAME locks out the earlier admin, and their old name doesn't let them back" {
  with_server(() => {
    stolen = access_as("admin", first_password)
    expect post_permit(stolen.key.client, "OS-1").status() == 201

    start_as("office2", "a second password")
    expect revoke(stolen.session, "OS-1").status() == 401
    expect revoke(stolen.key.client, "OS-1").status() == 401
    expect stolen.statuses() == none_works
    expect words_on(page_of("OS-1")).starts_with("IN FORCE")

    session = new_session("office2", "a second password").client
    expect session.get("/keys").int_at("keys.size") == 0
    office = access_as("office2", "a second password")
    expect revoke(office.key.client, "OS-1").status() == 200

    for old_name in ["admin", "ADMIN", " admin "] {
      start_as(old_name, first_password)
      expect stolen.statuses() == none_works and office.statuses() == all_work
    }
  })
}

test "a start that adds no admin locks nobody out" {
  with_server(() => {
    start_as("office2", "a second password")
    office = access_as("office2", "a second password")
    for (name, password) in [
      ("office2", "another password"),
      ("", ""),
      ("office3", ""),
      ("office3", "x"),
      ("office3\u{200b}", "a third password"),
    ] {
      start_as(name, password)
      expect office.statuses() == all_work
    }

    start_as("office3", "a third password")
    expect office.statuses() == none_works
    expect log_in("office3", "a third password").status() == 200
  })
}

// An admin's name is the same in either case.
table AdminName | setting: Str {
  unset         | ""
  admin         | "admin"
  capitalized   | "Admin"
  office2       | "office2"
  office3       | "office3"
}

table AdminPassword | setting: Str        | is_good: Bool {
  first             | "a long password"   | true
  second            | "a second password" | true
  missing           | ""                  | false
  too_short         | "x"                 | false
  too_common        | "password"          | false
}

type Stop = sigterm | kill | power_loss
data Restart { stop: Stop, name: AdminName, password: AdminPassword, changes_password: Bool }
type Restarts = List<Restart> where it.size <= 6

test "after any restarts, only the newest admin has any way in" (restarts: Restarts) {
  with_server(() => {
    var present = access_as("admin", first_password), replaced = List<Access>()
    expect post_permit(present.key.client, "OS-1").status() == 201
    expect post_permit(present.key.client, "OS-2").status() == 201
    expect revoke(present.key.client, "OS-2").status() == 200
    permits = stored_rows("permits")

    for index, restart in restarts {
      match restart.stop {
        :sigterm => send_sigterm()
        :kill => kill()
        :power_loss => power_loss()
      }

      start_as(restart.name.setting, restart.password.setting)
      name = restart.name.setting.lower_ascii()
      is_new = name != "" and name != present.name and replaced.all(earlier => earlier.name != name)
      if is_new and restart.password.is_good {
        replaced.push(present)
        present = access_as(name, restart.password.setting)
      }

      for earlier in replaced { expect earlier.statuses() == none_works }
      expect present.statuses() == all_work
      listed = present.session.get("/keys")
      expect listed.int_at("keys.size") == 1 and listed.text_at("keys.0.id") == present.key.id
      expect stored_rows("permits") == permits

      if restart.changes_password {
        chosen = "chosen password {index}"
        form = json.object().put("password", present.password).put("new_password", chosen)
        present.session =
          present.session.with_login(present.session.post("/password", form.finish()))
        present.password = chosen
      }
    }
  })
}

test "whatever fails, the admins are replaced whole or not at all, and another try finishes it" {
  set_time_limit(120s)
  with_server(() => {
    stolen = access_as("admin", first_password)
    expect post_permit(stolen.key.client, "OS-1").status() == 201
    permits = stored_rows("permits")

    kill()
    since = checkpoint()
    simulate(() => {
      start_as("office2", "a second password")

      // If the disk refuses the change, the server goes on as it was, and has to say so.
      if stolen.key.client.get("/stretches.csv").end is :status(200) {
        expect since.was_logged("WARNING: the admin can't be added")
      }

      // This has no name, so it shows what the first start left.
      start_as("", "")
    })

    is_replaced = log_in("office2", "a second password").status() == 200
    expect stolen.statuses() == if is_replaced { none_works } else { all_work }

    start_as("office2", "a second password")
    power_loss()
    start_as("", "")
    expect stolen.statuses() == none_works
    expect access_as("office2", "a second password").statuses() == all_work
    expect stored_rows("permits") == permits
  })
}

test "an intruder who keeps calling during the restart gets nothing from the new server" {
  with_server(() => {
    stolen = access_as("admin", first_password)
    expect post_permit(stolen.key.client, "OS-1").status() == 201
    kill()
    simulate(only: [], () => {
      _ = tasks.map_index(4, caller => {
        if caller == 0 { return start_as("office2", "a second password") }
        expect becomes_true(10s, () => {
          reply = match caller {
            1 => revoke(stolen.session, "OS-1")
            2 => revoke(stolen.key.client, "OS-1")
            else => log_in()
          }

          :status(status) = reply.end else return false
          expect status == 401
          true
        })
      })
    })

    expect words_on(page_of("OS-1")).starts_with("IN FORCE")
  })
}
