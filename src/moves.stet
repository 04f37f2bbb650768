// The life of a move, which is one group's place in one wave.
import time { Date }
import server/http
import server/jobs
import server/saved_state { Tx }
import ./gate
import ./state { database, Move, State }

pub fn add_routes(edit router: http.Router<Text>) {
  router.background(
    () => jobs.when_due(database, state => state.moves.times(it => it.check), check)
  )
}

// Nobody has approved the wave with these machines in it, so it needs approving afresh.
pub fn book(edit state: State, edit tx: Tx, date: Date, members: [Text]) {
  (id, revision) = (tx.new_id(), tx.new_id())
  state.moves.insert(id, Move { wave: date })
  for member in members {
    _ = state.machines.update(member, machine => { machine.move = id })
  }

  _ = state.waves.update(date, wave => {
    wave.revision = revision
    wave.approval_a = none
    wave.approval_b = none
  })
}

// Leaves the members in no wave. The wave's approvals stand, since what's left of it was approved.
pub fn release(edit state: State, id: Str) {
  for member in state.members(id) {
    _ = state.machines.update(member, machine => {
      machine.move = none
      machine.progress = :idle
    })
  }

  state.moves.remove(id)
}

// Call this when a member has confirmed a step or has left. It moves the group on if that was all
// that it was waiting for.
pub fn advance(edit state: State, id: Str, now: Moment) {
  var move = state.move(id)
  if not state.is_step_confirmed(id, move.phase) { return }
  match move.phase {
    :booked => move.check_at = now
    :switching => move.phase = :verifying
    :verifying => move.phase = :moved
    :moved => return
  }

  state.moves.put(id, move)
}

// Runs at a move's `check_at`. It's the only way for a group to start switching.
fn check(edit state: State, edit tx: Tx, id: Str) {
  var move = state.move(id)
  weekend = state.wave_of(move).weekend
  move.check_at = none
  if move.phase is :booked {
    if gate.holds(state, id, tx.now).is_clear() {
      move.phase = :switching
      tx.log_after_commit("move {id} is switching")
    } else if state.is_step_confirmed(id, :booked) and not weekend.is_closed(tx.now) {
      // A hold can be lifted by any machine's report, so it's simplest to look again.
      move.check_at = max(weekend.starts, tx.now + 1m)
    }
  }

  state.moves.put(id, move)
}
