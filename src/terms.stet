// The words that the claims are stated in. They read the stored rows directly, and use no index.
import time { Date }
import ./calendar { Weekend }
import ./names { HostKey }
import ./state { Connection, Phase, Report, State, Window }

pub spec fn is_member(state: State, machine: Str, move: Str) -> Bool {
  state.machines.row(machine) is some(row) and row.move == move
}

// `reports` has the report of each member, and no others.
pub spec fn are_reports_of(state: State, move: Str, reports: [Report]) -> Bool {
  (every id: Text {
    if is_member(state, id, move) {
      state.reports.row(id) is some(report) and reports.has(report)
    }
  })
    and every report in reports {
      any id: Text {
        is_member(state, id, move) and state.reports.row(id) == report
      }
    }
}

// Every member has said that it has done this phase's work.
pub spec fn have_all_confirmed(state: State, move: Str, phase: Phase) -> Bool {
  every id: Text {
    if state.machines.row(id) is some(row) and row.move == move {
      match phase {
        :booked => row.progress is :ready(_)
        :switching => row.progress is :switched
        :verifying => row.progress is :verified
        :going_back => row.progress is :went_back
        :moved => false
      }
    }
  }
}

pub spec fn claims(state: State, machine: Str, host: HostKey) -> Bool {
  state.reports.row(machine) is some(report) and any it in report.hosts { it.key() == host }
}

pub spec fn calls(state: State, machine: Str, host: HostKey) -> Bool {
  state.reports.row(machine) is some(report)
    and any it in report.connections { it.to.key() == host }
}

pub spec fn is_user(state: State, machine: Str, host: HostKey) -> Bool {
  claims(state, machine, host) or calls(state, machine, host)
}

pub spec fn has_connection(state: State, machine: Str, connection: Connection) -> Bool {
  state.reports.row(machine) is some(report) and report.connections.has(connection)
}

// The machine calls the name by a connection that can't be bridged.
pub spec fn is_tied_to(state: State, machine: Str, host: HostKey) -> Bool {
  state.reports.row(machine) is some(report)
    and any it in report.connections { not it.bridgeable and it.to.key() == host }
}

pub spec fn are_tied(state: State, one: Str, other: Str) -> Bool {
  any host: HostKey {
    (is_tied_to(state, one, host) and claims(state, other, host))
      or (is_tied_to(state, other, host) and claims(state, one, host))
  }
}

pub spec fn is_claimed(state: State, host: HostKey) -> Bool {
  any machine: Text { claims(state, machine, host) }
}

pub spec fn is_used(state: State, host: HostKey) -> Bool {
  is_marked(state, host) or any machine: Text { is_user(state, machine, host) }
}

pub spec fn is_marked(state: State, host: HostKey) -> Bool { state.marks.row(host) is not none }

// A name that nobody claims is a machine that stays behind, so a tie to it is both loose and torn.
spec fn has_unclaimed_tie(state: State, move: Str) -> Bool {
  any caller: Text, host: HostKey {
    is_member(state, caller, move)
      and is_tied_to(state, caller, host)
      and not is_claimed(state, host)
  }
}

// A loose tie holds a group at home. It has one end in the move, and another outside it.
pub spec fn has_loose_tie(state: State, move: Str) -> Bool {
  has_unclaimed_tie(state, move) or any caller: Text, callee: Text, host: HostKey {
    is_tied_to(state, caller, host)
      and claims(state, callee, host)
      and is_member(state, caller, move) != is_member(state, callee, move)
  }
}

// The machine is switching, verifying or done in this wave.
pub spec fn is_out_in(state: State, machine: Str, wave: Date) -> Bool {
  state.machines.row(machine)?.move is some(id)
    and is_out(state, id)
    and state.moves.row(id)?.wave == wave
}

// The machine is in this move, or is out in the same wave.
pub spec fn goes_with(state: State, machine: Str, move: Str) -> Bool {
  is_member(state, machine, move)
    or (state.moves.row(move) is some(row) and is_out_in(state, machine, row.wave))
}

// A torn tie sends back a group that's leaving. It has one end in the move, and another that
// doesn't go with it.
pub spec fn has_torn_tie(state: State, move: Str) -> Bool {
  has_unclaimed_tie(state, move) or any caller: Text, callee: Text, host: HostKey {
    is_tied_to(state, caller, host)
      and claims(state, callee, host)
      and (is_member(state, caller, move) or is_member(state, callee, move))
      and not (goes_with(state, caller, move) and goes_with(state, callee, move))
  }
}

pub spec fn final_name(state: State, host: HostKey) -> Text {
  (_, old_name) = host
  if state.renames.row(host) is some(name) { name.spelling } else { old_name }
}

// The host has been renamed to this, or it's one company's host of this name and hasn't been.
pub spec fn will_be_called(state: State, host: HostKey, name: Text) -> Bool {
  if state.renames.row(host) is some(to) { return to.spelling == name }
  host == ("a", name) or host == ("b", name)
}

// Both names are in use, and they would be the same on the combined network.
spec fn are_rivals(state: State, host: HostKey, rival: HostKey) -> Bool {
  rival != host
    and is_used(state, host)
    and is_used(state, rival)
    and will_be_called(state, rival, final_name(state, host))
}

// The name has a rival, and at least one of the two is claimed.
pub spec fn is_clashing(state: State, host: HostKey) -> Bool {
  any rival: HostKey {
    are_rivals(state, host, rival) and (is_claimed(state, host) or is_claimed(state, rival))
  }
}

// The name has a rival, and a machine that claims or calls either has already left.
pub spec fn is_ambiguous(state: State, host: HostKey) -> Bool {
  any machine: Text, rival: HostKey {
    are_rivals(state, host, rival)
      and (is_user(state, machine, host) or is_user(state, machine, rival))
      and has_left(state, machine)
  }
}

// No member claims or calls a name that clashes.
pub spec fn is_settled(state: State, move: Str) -> Bool {
  every id: Text, host: HostKey {
    if is_member(state, id, move) and (claims(state, id, host) or calls(state, id, host)) {
      not is_clashing(state, host)
    }
  }
}

// Both companies have approved the move's wave.
pub spec fn is_approved(state: State, move: Str) -> Bool {
  state.moves.row(move) is some(row)
    and state.waves.row(row.wave) is some(wave)
    and wave.approval_a is not none
    and wave.approval_b is not none
}

// The machine is in no move, or in one that hasn't started and that neither company has approved.
pub spec fn is_undecided(state: State, machine: Str) -> Bool {
  id = state.machines.row(machine)?.move else return true
  state.moves.row(id) is some(move)
    and move.phase == :booked
    and state.waves.row(move.wave)?.approval_a is none
    and state.waves.row(move.wave)?.approval_b is none
}

pub spec fn weekend_of(state: State, move: Str) -> Weekend? {
  state.waves.row((try state.moves.row(move)).wave)?.weekend
}

// It's the weekend of the move's wave, and over two hours of it are left.
pub spec fn is_time_to_start(state: State, move: Str, now: Moment) -> Bool {
  weekend_of(state, move) is some(weekend) and weekend.starts <= now and now + 2h < weekend.ends
}

spec fn is_free_day(window: Window, day: Int) -> Bool {
  (if window.not_before is some(first) { first.day_number() <= day } else { true })
    and (if window.not_after is some(last) { day <= last.day_number() } else { true })
    and not (window.avoid is some(dates) and any it in dates { it.day_number() == day })
}

// Both days of the weekend that begins on this date are within the window, and neither is avoided.
pub spec fn is_in_window(window: Window, date: Date) -> Bool {
  is_free_day(window, date.day_number()) and is_free_day(window, date.day_number() + 1)
}

pub spec fn is_allowed(state: State, machine: Str, wave: Date) -> Bool {
  if state.windows.row(machine) is some(window) { is_in_window(window, wave) } else { true }
}

// The machine is in this move, and its window rules out the move's weekend.
pub spec fn is_outside_window(state: State, machine: Str, move: Str) -> Bool {
  is_member(state, machine, move)
    and state.moves.row(move) is some(row)
    and not is_allowed(state, machine, row.wave)
}

// The group has left its old network, and hasn't been sent back.
pub spec fn is_out(state: State, id: Str) -> Bool {
  state.moves.row(id)?.phase is some(:switching | :verifying | :moved)
}

// Its members are being told to switch or verify.
pub spec fn is_leaving(state: State, id: Str) -> Bool {
  state.moves.row(id)?.phase is some(:switching | :verifying)
}

pub spec fn phase_of(state: State, machine: Str) -> Phase? {
  row = try state.machines.row(machine)
  (try state.moves.row(try row.move)).phase
}

pub spec fn has_left(state: State, machine: Str) -> Bool {
  (phase_of(state, machine) else :booked) != :booked
}

// Both are at home, both have moved and been verified, or they're traveling in one group.
pub spec fn are_together(state: State, one: Str, other: Str) -> Bool {
  first = phase_of(state, one) else :booked
  second = phase_of(state, other) else :booked
  (first == :booked and second == :booked)
    or (first == :moved and second == :moved)
    or state.machines.row(one)?.move == state.machines.row(other)?.move
}

// The connection can be bridged, and a machine that it reaches is apart from its caller. A name
// that nobody claims is a machine that stays on its old network, unless it's marked as moved.
pub spec fn depends_on_bridge(state: State, caller: Str, connection: Connection) -> Bool {
  has_connection(state, caller, connection)
    and connection.bridgeable
    and if is_claimed(state, connection.to.key()) {
      any callee: Text {
        claims(state, callee, connection.to.key()) and not are_together(state, caller, callee)
      }
    } else if is_marked(state, connection.to.key()) {
      phase_of(state, caller) != :moved
    } else {
      has_left(state, caller)
    }
}
