const deadline = Moment.epoch() + 24h

test "a permit expires at the very moment that it names" {
  permit = Permit { route: [], expires_at: deadline }
  expect permit.standing(deadline - 1us) is :in_force(_)
  expect permit.standing(deadline) is :expired
}
