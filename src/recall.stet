// Finds the groups that have to go back together, because reports tied them after they had started.
import ./names { HostKey }
import ./state { State }
import ./terms { claims, is_member, is_out, is_tied_to }

// If the machine's group is out, it's one of these.
pub spec fn is_among(state: State, machine: Str, found: Set<Text>, pending: [Text]) -> Bool {
  if state.machines.row(machine)?.move is some(id) and is_out(state, id) {
    found.has(id) or pending.has(id)
  } else {
    true
  }
}

// The groups that are out, and that a chain of ties through such groups joins to the first.
pub fn entangled(state: State, first: Str) -> Set<Text> {
  claim every id in result { is_out(state, id) }
  claim if is_out(state, first) { result.has(first) }
  claim every id: Text, member: Text, other: Text {
    if result.has(id) and is_member(state, member, id) and terms.are_tied(state, member, other) {
      is_among(state, other, result, [])
    }
  }

  var found = Set<Text>(), pending: List<Text> = [first], seen = Set<HostKey>()
  while pending.pop() is some(id) {
    invariant every it in found { is_out(state, it) and has_names_of(seen, state, it) }
    invariant if is_out(state, first) { found.has(first) or pending.has(first) }
    invariant every host: HostKey, machine: Text {
      if seen.has(host) and is_end_of_tie(state, machine, host) {
        is_among(state, machine, found, pending)
      }
    }

    if state.move(id).phase is :booked | :going_back or not found.add(id) { continue }
    pending.append(tied_moves(state, id, edit seen))
  }

  found
}

spec fn has_names_of(seen: Set<HostKey>, state: State, id: Str) -> Bool {
  every member: Text, host: HostKey {
    if is_member(state, member, id)
        and (claims(state, member, host) or is_tied_to(state, member, host)) {
      seen.has(host)
    }
  }
}

spec fn is_end_of_tie(state: State, machine: Str, host: HostKey) -> Bool {
  (claims(state, machine, host) or is_tied_to(state, machine, host))
    and terms.is_claimed(state, host)
    and any caller: Text { is_tied_to(state, caller, host) }
}

// The moves that share a tie with this one, by any name that isn't `seen` yet.
fn tied_moves(state: State, id: Str, edit seen: Set<HostKey>) -> List<Text> {
  claim seen.has_all(old seen) and has_names_of(seen, state, id)
  claim every host: HostKey, machine: Text, move: Text {
    if seen.has(host)
        and not (old seen).has(host)
        and is_end_of_tie(state, machine, host)
        and is_member(state, machine, move) {
      result.has(move)
    }
  }

  var ends = Set<Text>()
  hosts = tie_names(state, id).keys()
  for at, host in hosts {
    invariant seen.has_all(old seen) and every done in hosts[..at] { seen.has(done) }
    invariant every it: HostKey, machine: Text {
      if seen.has(it) and not (old seen).has(it) and is_end_of_tie(state, machine, it) {
        ends.has(machine)
      }
    }

    if seen.add(host) { ends.extend(ends_of_tie(state, host)) }
  }

  ends.keys().filter_map(machine => state.machine(machine).move)
}

// The names that a move's members claim or are tied to.
fn tie_names(state: State, id: Str) -> Set<HostKey> {
  claim has_names_of(result, state, id)

  var hosts = Set<HostKey>()
  members = state.members(id)
  for at, member in members {
    invariant every done: Text, host: HostKey {
      if members[..at].has(done) and (claims(state, done, host) or is_tied_to(state, done, host)) {
        hosts.has(host)
      }
    }

    report = state.report(member)
    hosts.extend((report.hosts + report.tied_hosts()).map(host => host.key()))
  }

  hosts
}

fn ends_of_tie(state: State, host: HostKey) -> List<Text> {
  claim every machine: Text { result.has(machine) == is_end_of_tie(state, machine, host) }

  callers = state.tied_callers(host)
  if callers.is_empty() or not state.is_claimed(host) { return [] }
  callers + state.claimants(host)
}
