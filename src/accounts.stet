// How the permitting office signs in. Nobody signs up: main adds an admin from its settings, and
// the admin makes API keys for the office's scripts.
import json { Json }
import server/account
import server/api_keys
import server/http { Anyone, NoLimit, Request, Response, SignedIn }
import server/members
import server/saved_state { Draft, Tx }
import server/verbs { Verbs }
import ./state { database }

// Keys belong to the office as a whole, so any admin can revoke one, and its scripts keep working
// when an admin changes their password.
const office_team = "office"

// The routes under these options accept the office's keys as well as an admin's session.
pub const admin_or_key = http.Options { caller_kinds: ["_", "team_key"] }

// If ADMIN_NAME is new to this data, that admin takes the place of all the others, in one change.
// server/members remembers every name that it has added, so a replaced one never comes back.
pub fn set_up_admin() {
  members.add_admin_from_env_with(
    "ADMIN_NAME",
    "ADMIN_PASSWORD",
    database,
    (Draft { tx, .. }, admin) => { end_earlier_access(edit tx, admin) },
  )
}

fn end_earlier_access(edit tx: Tx, admin: members.NewMember) {
  tx.allow_when_full()
  for earlier in tx.members.list().items {
    if earlier.id == admin.id { continue }

    // Whoever sets the server's environment outranks every admin.
    members.remove_account(edit tx, earlier.id, members.allowed_by_app(), database)
    tx.log_after_commit(
      "admin {earlier.name} ({earlier.id}) was replaced by {admin.name} ({admin.id})"
    )
  }

  // Any of the keys may be an intruder's.
  for key in api_keys.list(tx.members, :team(office_team)) { end_key(edit tx, key.id, admin.id) }
}

pub fn add_routes(edit router: http.Router<Text>) {
  claim before http.Router.adds(_, route, _) {
    route.entry is :credential or route.text == "POST /login"
  }

  router.write("POST /logout", log_out)
  router.read("GET /keys", list_keys)
  router.write("DELETE /keys/:id", revoke_key)

  // These hash a password, so they get a longer time limit.
  router.with(members.slow, group => {
    group.write("POST /login", log_in)
    group.write("POST /password", change_password)
    group.write("POST /keys", create_key)
  })
}

// server/members limits wrong guesses itself.
fn log_in(_: Anyone<NoLimit>, request: Request) -> Response {
  members.log_in_by_name(request, database)
}

fn log_out(caller: SignedIn<Text>, request: Request) -> Response {
  members.log_out(request, caller, database)
}

data NewPassword is Json { password: account.Password, new_password: account.Password }

fn change_password(caller: SignedIn<Text>, request: Request, form: NewPassword) -> Response {
  members.new_password(request, caller, form.password, form.new_password, database, (_, member) => {
    member.to_response()
  })
}

data NewKey is Json { label: Text, password: account.Password }

// This needs the password, so that a stolen session can't make a key that outlasts it.
fn create_key(caller: SignedIn<Text>, request: Request, new: NewKey) -> Response {
  api_keys.create(
    request,
    caller,
    new.password,
    new.label,
    database,
    password_grace: 0s,
    (_, _, key) => http.json_of(201, key),
    rights: :team(office_team),
  )
}

data KeyList is Json { keys: List<api_keys.Key> }

fn list_keys(_: SignedIn<Text>) -> KeyList {
  KeyList { keys: api_keys.list(database.members(), :team(office_team)) }
}

fn revoke_key(caller: SignedIn<Text>, request: Request, id: Str) -> Response {
  database.write(request, caller, (_, tx) => {
    tx.allow_when_full()
    end_key(edit tx, id, caller.id)
    http.empty(204)
  })
}

fn end_key(edit tx: Tx, id: Str, admin_id: Str) {
  api_keys.revoke(edit tx, :team(office_team), id)
  tx.log_after_commit("key {id} was revoked by {admin_id}")
}
