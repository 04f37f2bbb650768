// The store files an agent's idempotency keys under its machine's id, which a retired machine may
// have had. A write under one of that machine's keys would be taken for a repeat, and lost.
import server/http { SignedIn }
import ./state { database }

const batches_per_change = 25  // about 10,000 keys

// A machine saves nothing before its first report, so until then no key is its own.
pub fn drop_inherited_keys(agent: SignedIn<Text>) {
  var may_have_more = not database.state().reports.has(agent.id)

  // There may be 100,000, which is too many for one change.
  while may_have_more {
    may_have_more = database.change(agent, (state, tx) => {
      id = tx.user_id
      if state.reports.has(id) { return false }
      for _ in 0..batches_per_change {
        if not tx.remove_idempotency_keys(id) { return false }
      }

      true
    })
  }
}
