// The life of a move, which is one group's place in one wave.
import error
import time { Date }
import server/http { Request, Response }
import server/jobs
import server/saved_state { Tx }
import server/verbs { Verbs }
import ./access { Admin }
import ./gate
import ./recall
import ./state { confirmed_phase, database, Move, Phase, Problem, State }
import ./terms { is_member, is_out }
import ./ties

pub fn add_routes(edit router: http.Router<Text>) {
  router.write("POST /moves/:id/go-back", order_back)
  router.background(
    () => jobs.when_due(database, state => state.moves.times(it => it.check), check)
  )
}

// Nobody has approved the wave with these machines in it, so it needs approving afresh.
pub fn book(edit state: State, edit tx: Tx, date: Date, members: [Text]) {
  // It puts nobody in a move that has started or been approved, and it starts none.
  claim every it: Text {
    state.machines.row(it)?.move == (old state).machines.row(it)?.move
      or terms.is_undecided(state, it)
  }

  claim every it: Text {
    if terms.is_undecided(old state, it) { terms.is_undecided(state, it) }
  }

  claim every it: Text {
    state.moves.row(it) == (old state).moves.row(it) or state.moves.row(it)?.phase == :booked
  }

  (id, revision) = (tx.new_id(), tx.new_id())
  state.moves.insert(id, Move { wave: date })
  for member in members {
    _ = state.machines.update(member, machine => { machine.move = id })
  }

  _ = state.waves.update(date, wave => {
    wave.revision = revision
    wave.approval_a = none
    wave.approval_b = none
  })
}

// No machine has joined a move, and no move has been added or changed.
pub spec fn has_only_released(before: State, after: State) -> Bool {
  every id: Text {
    (after.machines.row(id)?.move is none
        or after.machines.row(id)?.move == before.machines.row(id)?.move)
      and (after.moves.row(id) is none or after.moves.row(id) == before.moves.row(id))
  }
}

// Leaves the members in no wave. The wave's approvals stand, since what's left of it was approved.
pub fn release(edit state: State, id: Str) {
  claim every it: Text {
    state.machines.row(it)?.move
      == if is_member(old state, it, id) { none } else { (old state).machines.row(it)?.move }
  }

  claim every it: Text {
    state.moves.row(it) == if it == id { none } else { (old state).moves.row(it) }
  }

  unbook(edit state, state.members(id))
  state.moves.remove(id)
}

// Takes some or all of the members out of a move that hasn't started.
pub fn take_out(edit state: State, edit tx: Tx, id: Str, members: [Text]) {
  require not state.move(id).has_started()

  // It puts nobody in a move, and it starts none.
  claim every it: Text {
    state.machines.row(it)?.move is none
      or state.machines.row(it)?.move == (old state).machines.row(it)?.move
  }

  claim every it: Text {
    state.moves.row(it) == (old state).moves.row(it)
      or state.moves.row(it)?.phase is none | some(:booked)
  }

  if members.size == state.member_count(id) { return release(edit state, id) }
  unbook(edit state, members)
  advance(edit state, edit tx, id)
}

fn unbook(edit state: State, machines: [Text]) {
  claim every it: Text {
    state.machines.row(it)?.move
      == if machines.has(it) { none } else { (old state).machines.row(it)?.move }
  }

  for id in machines {
    _ = state.machines.update(id, machine => {
      machine.move = none
      machine.progress = :idle
    })
  }
}

// Call this when a member has confirmed a step or has left. It moves the group on if that was all
// that it was waiting for.
pub fn advance(edit state: State, edit tx: Tx, id: Str) {
  spec was = (old state).moves.row(id)?.phase
  spec is_confirmed = was is some(phase) and terms.have_all_confirmed(old state, id, phase)

  // A group waits for its last member, and no longer. If they're all ready, it's put to the gate,
  // at once unless it already has a look to come.
  claim is_confirmed or state.moves.row(id) == (old state).moves.row(id)
  claim if is_confirmed and was == :booked {
    state.moves.row(id)?.check_at == ((old state).moves.row(id)?.check_at else tx.now)
  }

  claim if is_confirmed and was == :switching { state.moves.row(id)?.phase == :verifying }
  claim if is_confirmed and was == :verifying {
    state.moves.row(id)?.phase
      == if terms.has_torn_tie(old state, id) { :going_back } else { :moved }
  }

  claim if was != :moved and state.moves.row(id)?.phase == :moved {
    not terms.has_torn_tie(state, id)
  }

  var move = state.move(id)
  if not state.is_step_confirmed(id, move.phase) { return }
  match move.phase {
    :booked => move.check_at = move.check_at else tx.now
    :switching => move.phase = :verifying
    :verifying => {
      if ties.has_torn(state, id) { return send_back_torn(edit state, edit tx, [id]) }
      move.phase = :moved
      move.check_at = none
    }
    :moved => return
    :going_back => return release(edit state, id)
  }

  state.moves.put(id, move)
}

// Runs at a move's `check_at`.
fn check(edit state: State, edit tx: Tx, id: Str) {
  match state.move(id).phase {
    :booked => try_to_start(edit state, edit tx, id)
    :switching | :verifying => time_out(edit state, edit tx, id)
    :moved | :going_back => panic("a move has no check in this phase")
  }
}

// This is the only way for a group to start switching.
fn try_to_start(edit state: State, edit tx: Tx, id: Str) {
  // A group starts if it may, and not otherwise.
  spec may_start = gate.may_start(old state, id, (old tx).now)
  claim if may_start { state.moves.row(id)?.phase == :switching }
  claim if may_start { gate.may_start(state, id, tx.now) }
  claim may_start or state.moves.row(id)?.phase == (old state).moves.row(id)?.phase

  // One that's ready but held is looked at again within a minute, or when its weekend begins.
  claim if not may_start {
    state.moves.row(id) is some(move)
      and terms.weekend_of(state, id) is some(weekend)
      and if move.check_at is some(next) {
        next <= tx.now + 1m or next == weekend.starts
      } else {
        tx.now + 2h >= weekend.ends or not terms.have_all_confirmed(old state, id, :booked)
      }
  }

  var move = state.move(id)
  weekend = state.wave_of(move).weekend
  is_waiting = state.is_step_confirmed(id, :booked) and not weekend.is_closed(tx.now)
  if is_waiting and gate.holds(state, id, tx.now).is_clear() {
    move.phase = :switching
    move.check_at = weekend.ends
    tx.log_after_commit("move {id} is switching")
  } else if is_waiting {
    // A hold can be lifted by any machine's report, so it's simplest to look again.
    move.check_at = max(weekend.starts, tx.now + 1m)
  } else {
    move.check_at = none
  }

  state.moves.put(id, move)
}

// A group isn't left half moved when the working week begins.
fn time_out(edit state: State, edit tx: Tx, id: Str) {
  // A group that follows it back may be just as late, which then says more than the tie does.
  wave = state.move(id).wave
  also_late = recall.entangled(state, id)
    .keys()
    .filter(it => it != id and state.is_leaving(it) and state.move(it).wave == wave)
    .map(it => (it, state.move(it).phase))

  blame_late(edit state, id, state.move(id).phase)
  send_back(edit state, edit tx, id)
  for (other, phase) in also_late { blame_late(edit state, other, phase) }
}

fn blame_late(edit state: State, id: Str, phase: Phase) {
  late =
    state.members(id).filter(member => confirmed_phase(state.machine(member).progress) != phase)
  blame(edit state, late, "It was still {phase.name} when the weekend ended.")
}

// Sends back groups that have a torn tie, and says why.
pub fn send_back_torn(edit state: State, edit tx: Tx, torn: [Text]) {
  claim every id in torn { not is_out(state, id) }
  claim has_left_none_behind(old state, state)
  claim has_only_sent_back(old state, state)
  claim every it: Text {
    state.machines.row(it)?.move == (old state).machines.row(it)?.move
  }

  problem = "Its group was tied to a machine that hadn't moved with it."
  for id in torn {
    blame(edit state, state.members(id), problem)
    send_back(edit state, edit tx, id)
  }
}

// No move has changed, except that some which had left are going back.
pub spec fn has_only_sent_back(before: State, after: State) -> Bool {
  every id: Text {
    after.moves.row(id) == before.moves.row(id)
      or (is_out(before, id) and after.moves.row(id)?.phase == :going_back)
  }
}

// No machine stays on the combined network while one that it's tied to is sent back.
pub spec fn has_left_none_behind(before: State, after: State) -> Bool {
  every id: Text, member: Text, other: Text, others_move: Text {
    if is_out(before, id)
        and not is_out(after, id)
        and is_member(after, member, id)
        and terms.are_tied(after, member, other)
        and is_member(after, other, others_move) {
      not is_out(after, others_move)
    }
  }
}

// Tells a group to go back. Any other that has left, and that a later report has tied to it, goes
// back with it and is told why.
pub fn send_back(edit state: State, edit tx: Tx, first: Str) {
  claim if is_out(old state, first) { state.moves.row(first)?.phase == :going_back }
  claim has_left_none_behind(old state, state)
  claim has_only_sent_back(old state, state)

  // Each machine that goes back with it gets a problem that names one of the first group's. Every
  // other machine keeps the problem that it had.
  claim every id: Text {
    if state.machines.row(id)?.move is some(move)
        and move != first
        and is_out(old state, move)
        and not is_out(state, move) {
      is_told_of(state, id, first)
    } else {
      state.machines.row(id)?.problem == (old state).machines.row(id)?.problem
    }
  }

  recalled = recall.entangled(state, first).keys()
  for at, id in recalled {
    invariant every done in recalled[..at] { state.moves.row(done)?.phase == :going_back }
    invariant every it: Text {
      recalled[..at].has(it) or state.moves.row(it) == (old state).moves.row(it)
    }

    state.moves.put(id, Move { ..state.move(id), phase: :going_back, check_at: none })
    tx.log_after_commit("move {id} is going back")
  }

  prove every id: Text {
    recalled.has(id) == (is_out(old state, id) and not is_out(state, id))
  }

  prove has_left_none_behind(old state, state)
  tell_followers(edit state, first, recalled.filter(id => id != first))
}

// Says why these groups went back with the first. It names a machine whose own problem says more,
// if there is one.
fn tell_followers(edit state: State, first: Str, followers: [Text]) {
  claim every it: Text {
    state.machines.row(it)?.move == (old state).machines.row(it)?.move
  }

  claim every it: Text {
    if state.machines.row(it)?.move is some(move) and followers.has(move) {
      is_told_of(state, it, first)
    } else {
      state.machines.row(it)?.problem == (old state).machines.row(it)?.problem
    }
  }

  if followers.is_empty() { return }
  members = state.members(first)
  cause = members.first_where(id => state.machine(id).problem is not none) else members[0]
  problem = "It was sent back because its group is tied to that of {cause}, which went back."
  told = followers.flat_map(id => state.members(id))
  prove is_member(state, cause, first) and problem.contains(cause)
  prove every it: Text {
    told.has(it) == (state.machines.row(it)?.move is some(move) and followers.has(move))
  }

  blame(edit state, told, problem)
}

// The machine's problem names a member of this move.
spec fn is_told_of(state: State, machine: Str, move: Str) -> Bool {
  state.machines.row(machine)?.problem is some(problem)
    and any cause: Text { is_member(state, cause, move) and problem.contains(cause) }
}

fn blame(edit state: State, machines: [Text], problem: Problem) {
  claim every it: Text {
    state.machines.row(it)?.move == (old state).machines.row(it)?.move
  }

  claim every it: Text {
    if state.machines.row(it) is some(row) and machines.has(it) {
      row.problem == problem
    } else {
      state.machines.row(it)?.problem == (old state).machines.row(it)?.problem
    }
  }

  for id in machines {
    _ = state.machines.update(id, machine => { machine.problem = problem })
  }
}

fn order_back(admin: Admin, request: Request, id: Str) -> Response {
  database.write(request, admin.caller, (state, tx) => {
    move = error.found(state.moves.get(id))
    if not state.members(id).any(member => state.machine(member).company == admin.company) {
      fail error.forbidden("That group has none of your company's machines.")
    }

    if not move.has_started() { fail error.conflict(code: "not_started") }
    send_back(edit state, edit tx, id)
    http.empty(204)
  })
}
