// An admin's sessions, and the office's keys.
import server/scenarios { anonymous, as_user }
import /src/main { with_server }
import ./support/callers { admin, ask_for_key, new_key }
import ./support/requests { post_permit, revoke }

with scenarios

test "a key posts and revokes permits until it's revoked itself" {
  with_server(() => {
    office = admin()
    key = new_key(office)
    script = key.client
    expect post_permit(script, "OS-1").status() == 201
    expect revoke(script, "OS-1").status() == 200

    listed = office.get("/keys")
    expect listed.text_at("keys.0.id") == key.id
    expect not listed.contains(key.secret)

    expect post_permit(script, "OS-2").status() == 201
    expect office.delete("/keys/{key.id}").status() == 204
    expect post_permit(script, "OS-3").status() == 401
    expect revoke(script, "OS-2").status() == 401
    expect script.get("/stretches.csv").status() == 401
  })
}

test "only an admin manages keys, and making one takes their password" {
  with_server(() => {
    office = admin()
    expect ask_for_key(office, "a wrong password").status() == 403
    key = new_key(office)
    for client in [anonymous(), key.client] {
      expect ask_for_key(client).status() == 401
      expect client.get("/keys").status() == 401
      expect client.delete("/keys/{key.id}").status() == 401
    }
  })
}

test "a new password or a logout ends the admin's session, and not the office's keys" {
  with_server(() => {
    office = admin()
    script = new_key(office).client
    changed =
      office.post("/password", `{"password":"a long password","new_password":"a longer password"}`)
    expect office.get("/keys").status() == 401

    renewed = as_user("admin").with_login(changed)
    expect ask_for_key(renewed, "a longer password").status() == 201
    expect renewed.post("/logout", "").status() == 204
    expect renewed.get("/keys").status() == 401
    expect post_permit(script, "OS-1").status() == 201
  })
}
