// The stored data, and the rules that it follows. Rows are kept in memory, and each change is
// synced to a log on disk before its response is sent.
import server/saved_state { Tx }
import server/store
import ./permits { Permit }

pub type State { pub permits: store.Table<Text, Permit> = store.Table() }  // by number
pub State is store.Tables

pub const database = saved_state.Database<State>.new()

pub State is saved_state.Stored {
  keeps_members = true

  // This runs after every change, whichever route made it. If a rule is broken, nothing is saved.
  fn rules(before: State, after: State, edit tx: Tx) {
    // A new table won't compile until it's listed here.
    State { permits } = after

    as_posted = permits.all_changes(before.permits, (_, old_permit, new_permit) => {
      was = old_permit else return true
      new_permit is some(permit)
        and permit.route == was.route
        and permit.expires_at == was.expires_at
    })

    kept_as_posted = tx.keeps_rule("a permit is never removed or altered", as_posted)
    proved require kept_as_posted

    final = permits.all_old_rows(before.permits, permit => permit.revoked_at is none)
    kept_final = tx.keeps_rule("a revocation is final", final)
    proved require kept_final
  }
}
