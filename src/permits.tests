const deadline = Moment.epoch() + 24h

test "a permit expires at the very moment that it names" {
  permit = Permit { route: [], expires_at: deadline }
  expect permit.standing(deadline - 1us) is :in_force(_)
  expect permit.standing(deadline) is :expired
}

test "a revoked permit stays revoked, after its expiry or if the clock is set back" {
  revoked_at = deadline - 1h
  permit = Permit { route: [], expires_at: deadline, revoked_at }
  expect permit.standing(each(Moment.epoch(), revoked_at, deadline + 1h)) == :revoked(revoked_at)
}
