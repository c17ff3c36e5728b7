// Signs in to the server, as an admin or with one of the office's keys.
import json
import server/scenarios { Reply, TestClient, anonymous, as_user }

pub const first_password = "a long password"

// An admin's session, or a key. `secret` is the token or the key that the client sends.
pub data Caller { id: Text, name_in_log: Text, secret: Text, client: TestClient }

pub fn log_in(name: Str = "admin", password: Str = first_password) -> Reply {
  anonymous().post("/login", json.object().put("name", name).put("password", password).finish())
}

pub fn new_session(name: Str = "admin", password: Str = first_password) -> Caller {
  login = log_in(name, password)
  id = login.text_at("id")
  client = as_user(name).with_login(login)
  Caller { id, name_in_log: id, secret: login.text_at("token"), client }
}

// For a test that only needs someone to act for the office.
pub fn admin() -> TestClient { new_session().client }

pub fn ask_for_key(client: TestClient, password: Str = first_password) -> Reply {
  client.post("/keys", json.object().put("label", "issuing").put("password", password).finish())
}

pub fn new_key(session: TestClient, password: Str = first_password) -> Caller {
  reply = ask_for_key(session, password)
  (id, secret) = (reply.text_at("id"), reply.text_at("key"))
  client = as_user("script").with_header("authorization", "Bearer {secret}")
  Caller { id, name_in_log: "key:{id}", secret, client }
}

// A setting that's empty counts as not set.
pub fn start_as(name: Str, password: Str) {
  scenarios.start(["ADMIN_NAME={name}", "ADMIN_PASSWORD={password}"])
}
