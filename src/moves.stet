// The life of a move, which is one group's place in one wave.
import time { Date }
import server/saved_state { Tx }
import ./state { Move, State }

// Nobody has approved the wave with these machines in it, so it needs approving afresh.
pub fn book(edit state: State, edit tx: Tx, date: Date, members: [Text]) {
  (id, revision) = (tx.new_id(), tx.new_id())
  state.moves.insert(id, Move { wave: date })
  for member in members {
    _ = state.machines.update(member, machine => { machine.move = id })
  }

  _ = state.waves.update(date, wave => {
    wave.revision = revision
    wave.approval_a = none
    wave.approval_b = none
  })
}

// Leaves the members in no wave. The wave's approvals stand, since what's left of it was approved.
pub fn release(edit state: State, id: Str) {
  for member in state.members(id) {
    _ = state.machines.update(member, machine => {
      machine.move = none
      machine.progress = :idle
    })
  }

  state.moves.remove(id)
}
