// What the log says, and what it must never say.
import tasks
import server/scenarios { Reply, checkpoint, fill_in_path, kill, power_loss, served_routes, start }
import /src/main { with_server }
import ./support/callers { Caller, admin, new_key, new_session, start_as }
import ./support/reading { status_on_page }
import ./support/requests { page_of, post_permit, revoke }
import ./support/samples { Number, bridge, mill }

with scenarios

test "a key that's sent in place of its id isn't logged" {
  with_server(() => {
    office = admin()
    secret = new_key(office).secret
    since = checkpoint()
    expect office.delete("/keys/{secret}").status() == 404
    expect not since.was_logged(secret)
  })
}

// This finds each route by itself, including any that are added later.
test "no credential is logged, whichever route's path it's put in" {
  with_server(() => {
    since = checkpoint()
    session = new_session()
    office = session.client
    secrets: List<Text> = [session.secret, new_key(office).secret]
    for (method, pattern) in served_routes() {
      if not pattern.contains(":") { continue }
      for path in fill_in_path(pattern, secrets) {
        expect office.call(method, path, "").status() == 404
      }
    }

    expect secrets.filter(secret => since.was_logged(secret)).is_empty()
  })
}

// After a backup is restored, the log says which revocations have to be made again.
test "each revocation of a permit or a key is logged" {
  with_server(() => {
    Caller { id, client: office, .. } = new_session()
    key_id = new_key(office).id
    expect post_permit(office, "OS-1").status() == 201
    since = checkpoint()
    expect revoke(office, "OS-1").status() == 200 and revoke(office, "OS-2").status() == 404
    expect office.delete("/keys/{key_id}").status() == 204
    expect since.was_logged("permit OS-1 was revoked by {id}")
      and since.was_logged("key {key_id} was revoked by {id}")
    expect not since.was_logged("OS-2")
  })
}

test "the log names the admin and every key that a new ADMIN_NAME ends" {
  with_server(() => {
    stolen = new_session()

    // That's as many as the office can have.
    keys = List.filled_by(100, _ => new_key(stolen.client))
    since = checkpoint()
    start_as("office2", "a second password")
    new_id = new_session("office2", "a second password").id
    expect since.was_logged("admin admin ({stolen.id}) was replaced by office2 ({new_id})")
    for key in keys {
      expect since.was_logged("key {key.id} was revoked by {new_id}")
      expect not since.was_logged(key.secret)
    }

    expect not since.was_logged("a second password")
  })
}

// The log's lines that say who posted or revoked a permit, each from the word "permit" on.
fn credits_in_log(since: scenarios.Checkpoint) -> List<Text> {
  since.log_lines().filter_map(line => line.cut_text("permit ").1.map(rest => "permit {rest}"))
}

test "the log names the key that posted a permit, but not for a repeat or a refusal" {
  with_server(() => {
    office = admin()
    since = checkpoint()
    key = new_key(office)
    credit = "permit OS-666 was posted by key:{office.get("/keys").text_at("keys.0.id")}"
    script = key.client.with_header("idempotency-key", "k")
    expect post_permit(script, "OS-666", []).status() == 201
    expect credits_in_log(since) == [credit]

    second_key = new_key(office)
    expect post_permit(script, "OS-666", []).status() == 201
    expect post_permit(second_key.client, "OS-666", []).status() == 409
    expect post_permit(key.client, "OS-667", [bridge(speed_mph: 0)]).status() == 400
    expect credits_in_log(since) == [credit]
    expect not since.was_logged(key.secret) and not since.was_logged(second_key.secret)
  })
}

test "a post that reuses another's idempotency-key is refused, and isn't logged" {
  with_server(() => {
    key = new_key(admin())
    script = key.client.with_header("idempotency-key", "k")
    since = checkpoint()
    expect post_permit(script, "OS-1", [mill]).status() == 201
    refused = post_permit(script, "OS-2", [mill])
    expect refused.status() == 409 and refused.text_at("error") == "key_reused"
    expect status_on_page("OS-2") == "NOT FOUND"
    expect credits_in_log(since) == ["permit OS-1 was posted by {key.name_in_log}"]
  })
}

test "the log names an admin in the same way for a post and a revocation" {
  with_server(() => {
    Caller { id, client: office, .. } = new_session()
    since = checkpoint()
    expect post_permit(office, "OS-3").status() == 201 and revoke(office, "OS-3").status() == 200
    expect credits_in_log(since)
      == ["permit OS-3 was posted by {id}", "permit OS-3 was revoked by {id}"]
  })
}

test "the log names the key that revoked a permit, and not one that repeats it" {
  with_server(() => {
    office = admin()
    (first, second) = (new_key(office), new_key(office))
    since = checkpoint()
    expect post_permit(first.client, "OS-2").status() == 201
    revoked = revoke(first.client, "OS-2")
    repeated = revoke(second.client, "OS-2")
    kill()
    start([])
    for reply in [revoked, repeated, revoke(second.client, "OS-2")] {
      expect reply.status() == 200 and reply.text_at("revoked_at") == revoked.text_at("revoked_at")
    }

    id = first.name_in_log
    expect credits_in_log(since)
      == ["permit OS-2 was posted by {id}", "permit OS-2 was revoked by {id}"]
  })
}

// The admin, and then two keys.
fn office_callers() -> List<Caller> {
  session = new_session()
  [session, new_key(session.client), new_key(session.client)]
}

type CallerIndex = Int where 0 <= it <= 2
type Errand = post | post_no_bridges | post_expired | post_invalid | revoke

// Each is sent twice, since requests that were drawn one by one would seldom repeat.
data OfficeRequest {
  senders: [CallerIndex; 2],
  errand: Errand,
  number: Number,
  has_idempotency_key: Bool,
  follows_restart: Bool,
}

type OfficeRequests = List<OfficeRequest> where it.size <= 14

fn OfficeRequest.send(self, caller: Caller) -> Reply {
  number = @number.printed
  key = if @has_idempotency_key { "{@errand.name}-{number}" } else { "" }
  client = caller.client.with_header("idempotency-key", key)
  match @errand {
    :post => post_permit(client, number)
    :post_no_bridges => post_permit(client, number, [])
    :post_expired => post_permit(client, number, expires_at: "2027-02-01T00:00:00Z")
    :post_invalid => post_permit(client, number, [bridge("Mill", "I-80", "10"), bridge("Elm")])
    :revoke => revoke(client, number)
  }
}

test "the log credits each change that an officer can see to the caller who made it, once" (
  requests: OfficeRequests,
) {
  with_server(() => {
    callers = office_callers()
    expect post_permit(callers[0].client, Number.first.printed).status() == 201
    since = checkpoint()
    var credits = List<Text>()
    for request in requests {
      for sender in request.senders {
        if request.follows_restart {
          power_loss()
          start([])
        }

        number = request.number.printed
        before = status_on_page(number)
        _ = request.send(callers[sender])
        if status_on_page(number) != before {
          deed = if before == "NOT FOUND" { "posted" } else { "revoked" }
          credits.push("permit {number} was {deed} by {callers[sender].name_in_log}")
        }

        expect credits_in_log(since) == credits
      }
    }
  })
}

test "whatever fails, only the caller whose permit was saved is credited with posting it" {
  with_server(() => {
    callers = office_callers()
    since = checkpoint()
    replies = simulate(() => tasks.map(callers, caller => {
      post_permit(caller.client, "OS-1", [bridge(caller.name_in_log)])
    }))

    page = page_of("OS-1")
    saved = callers.filter(caller => page.contains(caller.name_in_log))
    credits = credits_in_log(since)

    // A crash can come between the save and its line, but then the post gets no reply.
    if not credits.is_empty() or replies.any(reply => reply.end is :status(201)) {
      expect saved.size == 1 and credits == ["permit OS-1 was posted by {saved[0].name_in_log}"]
    }
  })
}

test "of several revocations at the same time, the log credits just one" {
  with_server(() => {
    callers = office_callers()
    expect post_permit(callers[0].client, "OS-1").status() == 201
    since = checkpoint()
    replies = simulate(only: [], () => tasks.map(callers, caller => revoke(caller.client, "OS-1")))
    revoked_at = replies[0].text_at("revoked_at")
    expect replies.all(reply => reply.status() == 200 and reply.text_at("revoked_at") == revoked_at)
    credits = credits_in_log(since)
    expect callers.any(caller => credits == ["permit OS-1 was revoked by {caller.name_in_log}"])
  })
}

test "whatever fails, a revocation is only credited to the caller who made it" {
  with_server(() => {
    callers = office_callers()
    expect post_permit(callers[0].client, "OS-1").status() == 201
    since = checkpoint()
    first = simulate(() => revoke(callers[1].client, "OS-1"))
    was_saved = status_on_page("OS-1") == "REVOKED"
    expect revoke(callers[2].client, "OS-1").status() == 200

    // As for a post, a line can only be lost along with its reply.
    credits = credits_in_log(since)
    if not credits.is_empty() or not was_saved or first.end is :status(200) {
      expect credits
        == ["permit OS-1 was revoked by {callers[if was_saved { 1 } else { 2 }].name_in_log}"]
    }
  })
}
