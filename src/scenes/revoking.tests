// Revoking a permit.
import tasks
import server/scenarios { anonymous, wait }
import /src/main { with_server }
import ./support/callers { admin }
import ./support/reading { status_on_page, words_on }
import ./support/requests { page_of, post_permit, revoke }
import ./support/samples { mill }

with scenarios

test "only the office can revoke, and only a permit that it has posted" {
  with_server(() => {
    office = admin()
    expect revoke(office, "OS-1").status() == 404
    expect post_permit(office, "OS-1").status() == 201
    expect revoke(anonymous(), "OS-1").status() == 401
    expect words_on(page_of("OS-1")).starts_with("IN FORCE")
  })
}

test "a revocation needs the number as it's printed, though a page doesn't" {
  with_server(() => {
    office = admin()
    expect post_permit(office, "OS-1", [mill]).status() == 201
    expect revoke(office, "os-1").status() == 404
    expect status_on_page("os-1") == "IN FORCE"
  })
}

test "a revocation isn't moved by another, or undone by posting the permit again" {
  with_server(() => {
    office = admin()
    expect post_permit(office, "OS-1").status() == 201
    first = revoke(office, "OS-1")
    wait(1h)
    expect revoke(office, "OS-1").text_at("revoked_at") == first.text_at("revoked_at")
    expect post_permit(office, "OS-1").status() == 409
    expect words_on(page_of("OS-1")).starts_with("REVOKED")
  })
}

test "whatever fails, an acknowledged revocation is kept and a retry succeeds" {
  with_server(() => {
    office = admin()
    expect post_permit(office, "OS-1").status() == 201
    replies = simulate(() => tasks.map_index(2, _ => revoke(office, "OS-1")))
    if replies.any(reply => reply.end is :status(200)) {
      expect words_on(page_of("OS-1")).starts_with("REVOKED")
    }

    revoked_at = revoke(office, "OS-1").text_at("revoked_at")
    for reply in replies {
      if reply.end is :status(200) { expect reply.text_at("revoked_at") == revoked_at }
    }
  })
}
