// The words that the claims are stated in. They read the stored rows directly, and use no index.
import ./names { HostKey }
import ./state { Connection, Phase, State }

pub spec fn is_member(state: State, machine: Str, move: Str) -> Bool {
  state.machines.row(machine) is some(row) and row.move == move
}

pub spec fn claims(state: State, machine: Str, host: HostKey) -> Bool {
  state.reports.row(machine) is some(report) and any it in report.hosts { it.key() == host }
}

pub spec fn calls(state: State, machine: Str, host: HostKey) -> Bool {
  state.reports.row(machine) is some(report)
    and any it in report.connections { it.to.key() == host }
}

// The machine calls the name by a connection that can't be bridged.
pub spec fn is_tied_to(state: State, machine: Str, host: HostKey) -> Bool {
  state.reports.row(machine) is some(report)
    and any it in report.connections { not it.bridgeable and it.to.key() == host }
}

pub spec fn final_name(state: State, host: HostKey) -> Text {
  if state.renames.row(host) is some(name) { name.spelling } else { host.1 }
}

// The name is claimed, and so is another that would be the same on the combined network.
pub spec fn is_clashing(state: State, host: HostKey) -> Bool {
  (any one: Text { claims(state, one, host) }) and any other: Text, rival: HostKey {
    rival != host
      and claims(state, other, rival)
      and final_name(state, rival) == final_name(state, host)
  }
}

pub spec fn phase_of(state: State, machine: Str) -> Phase? {
  row = try state.machines.row(machine)
  (try state.moves.row(try row.move)).phase
}

// Both are at home, both have moved and been verified, or they're traveling in one group.
pub spec fn are_together(state: State, one: Str, other: Str) -> Bool {
  first = phase_of(state, one) else :booked
  second = phase_of(state, other) else :booked
  (first == :booked and second == :booked)
    or (first == :moved and second == :moved)
    or state.machines.row(one)?.move == state.machines.row(other)?.move
}

// The connection can be bridged, and a machine that it reaches is apart from its caller.
pub spec fn depends_on_bridge(state: State, caller: Str, connection: Connection) -> Bool {
  state.reports.row(caller) is some(report)
    and report.connections.has(connection)
    and connection.bridgeable
    and any callee: Text {
      claims(state, callee, connection.to.key()) and not are_together(state, caller, callee)
    }
}
