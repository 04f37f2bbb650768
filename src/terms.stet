// The words that the claims are stated in. They read the stored rows directly, and use no index.
import ./names { HostKey }
import ./state { State }

pub spec fn is_member(state: State, machine: Str, move: Str) -> Bool {
  state.machines.row(machine) is some(row) and row.move == move
}

pub spec fn claims(state: State, machine: Str, host: HostKey) -> Bool {
  state.reports.row(machine) is some(report) and any it in report.hosts { it.key() == host }
}

pub spec fn calls(state: State, machine: Str, host: HostKey) -> Bool {
  state.reports.row(machine) is some(report)
    and any it in report.connections { it.to.key() == host }
}

// The machine calls the name by a connection that can't be bridged.
pub spec fn is_tied_to(state: State, machine: Str, host: HostKey) -> Bool {
  state.reports.row(machine) is some(report)
    and any it in report.connections { not it.bridgeable and it.to.key() == host }
}

pub spec fn final_name(state: State, host: HostKey) -> Text {
  if state.renames.row(host) is some(name) { name.spelling } else { host.1 }
}

// The name is claimed, and so is another that would be the same on the combined network.
pub spec fn is_clashing(state: State, host: HostKey) -> Bool {
  (any one: Text { claims(state, one, host) }) and any other: Text, rival: HostKey {
    rival != host
      and claims(state, other, rival)
      and final_name(state, rival) == final_name(state, host)
  }
}
