// These tests break each rule in `State.rules` on purpose. The routes never do, so nothing else
// would notice if a rule were weakened or removed.
import ./bridges { Bridge, Place }

const issued = Permit {
  route: [Bridge { name: "Mill Creek", speed_mph: 30, lanes: Set.of([1]), escorts: 1 }],
  expires_at: Moment.epoch() + 24h,
}

// Returns whether the rules let a change take one permit's row from `was` to `becomes`.
fn is_allowed(was: Permit?, becomes: Permit?, user: Str = "clerk") -> Bool {
  var before = State {}, tx = saved_state.fake_tx(user, Moment.epoch())
  if was is some(permit) { before.permits.insert("OS-1", permit) }
  var after = copy before
  match becomes {
    some(permit) => after.permits.put("OS-1", permit)
    none => after.permits.remove("OS-1")
  }

  saved_state.run_rules(before, after, edit tx)
  tx.broken_rule is none
}

test "a permit is never removed or altered" {
  expect is_allowed(none, issued)
  expect not is_allowed(issued, none)
  expect not is_allowed(issued, Permit { ..issued, route: [] })
  expect not is_allowed(issued, Permit { ..issued, expires_at: issued.expires_at + 1h })

  moved = Bridge { ..issued.route[0], place: Box.of(Place { road: "I-80", milepost: 10 }) }
  expect not is_allowed(issued, Permit { ..issued, route: [moved] })
}

test "a revocation is final" {
  revoked = Permit { ..issued, revoked_at: Moment.epoch() }
  expect is_allowed(issued, revoked)
  expect not is_allowed(revoked, issued)
  expect not is_allowed(revoked, Permit { ..issued, revoked_at: Moment.epoch() + 1h })
}

test "only the office changes a permit" {
  expect not is_allowed(none, issued, user: "")
  expect not is_allowed(issued, Permit { ..issued, revoked_at: Moment.epoch() }, user: "")
  expect is_allowed(none, none, user: "")
}
