// The stored data, and the rules that it follows. Rows are kept in memory, and each change is
// synced to a log on disk before its response is sent.
import error
import server/saved_state { Tx }
import server/store
import ./permits { Permit, PermitNumber }
import ./posted { CheckedRoute }

// Other modules can only change a permit by `post` and `revoke`.
pub type State { pub readonly permits: store.Table<Text, Permit> = store.Table() }  // by number
pub State is store.Tables

pub const database = saved_state.Database<State>.new()

pub State is saved_state.Stored {
  keeps_members = true

  // This runs after every change, whichever route made it. If a rule is broken, nothing is saved.
  fn rules(before: State, after: State, edit tx: Tx) {
    // A new table won't compile until it's listed here.
    State { permits } = after

    as_posted = permits.all_changes(before.permits, (_, old_permit, new_permit) => {
      was = old_permit else return true
      new_permit is some(permit)
        and permit.route == was.route
        and permit.expires_at == was.expires_at
    })

    kept_as_posted = tx.keeps_rule("a permit is never removed or altered", as_posted)
    proved require kept_as_posted

    final = permits.all_old_rows(before.permits, permit => permit.revoked_at is none)
    kept_final = tx.keeps_rule("a revocation is final", final)
    proved require kept_final

    // A public route or a job has no user, and everyone who can sign in belongs to the office.
    by_office = tx.user_id != "" or permits.all_changes(before.permits, (_, _, _) => false)
    tx.guard_rule("only the office changes a permit", by_office)
  }
}

pub fn State.post(edit self, number: PermitNumber, route: CheckedRoute, expires_at: Moment) {
  claim fails == ((old @permits).row(number) is not none)
  claim if fails { identical(self, old self) }
  claim if succeeds {
    @permits.row(number) is some(saved)
      and identical(saved, Permit { route: posted.to_route(route), expires_at, revoked_at: none })
  }

  claim every other: Text {
    other == number or identical(@permits.row(other), (old @permits).row(other))
  }

  if @permits.has(number) {
    fail error.conflict("A permit already has this number.", code: "number_taken")
  }

  @permits.insert(number, Permit { route: posted.to_route(route), expires_at })
}

// `revoked_at` is when the permit was first revoked.
pub data Revocation { revoked_at: Moment, is_repeat: Bool }

// Revoking a permit again changes nothing, so a script can safely retry.
pub fn State.revoke(edit self, number: PermitNumber, now: Moment) -> Revocation {
  claim fails == ((old @permits).row(number) is none)
  claim if fails { identical(self, old self) }
  claim if succeeds {
    (old @permits).row(number) is some(was)
      and result.revoked_at == (was.revoked_at else now)
      and result.is_repeat == (was.revoked_at is not none)
      and @permits.row(number) is some(saved)
      and identical(saved, Permit { ..was, revoked_at: result.revoked_at })
  }

  claim every other: Text {
    other == number or identical(@permits.row(other), (old @permits).row(other))
  }

  permit = error.found(@permits.get(number))
  if permit.revoked_at is some(earlier) {
    return Revocation { revoked_at: earlier, is_repeat: true }
  }

  @permits.put(number, Permit { ..permit, revoked_at: now })
  Revocation { revoked_at: now, is_repeat: false }
}
