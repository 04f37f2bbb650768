// Finds the ties that lead out of a group. There are two kinds, which terms.stet defines:
// - A loose tie leads to any machine outside the group, and holds it at home.
// - A torn tie leads to one that isn't switching, verifying or done in the group's wave either. It
//   sends back a group that's leaving.
import time { Date }
import ./names { Host, HostKey }
import ./state { Report, State }
import ./terms { are_reports_of, claims, goes_with, is_member, is_tied_to }

// The names by which a group has a loose tie. `reports` are those of its members.
pub fn loose(state: State, members: [Text], reports: [Report]) -> List<Host> {
  leading_out(state, :group(Set.of(members)), reports)
}

// This looks at all of a group's ties, so it's for when the group is about to be declared done.
// `torn_at_machine` and `torn_at_names` look only at those that one change could have torn.
pub fn has_torn(state: State, move_id: Str) -> Bool {
  claim result == terms.has_torn_tie(state, move_id)

  circle = Circle.group_and_wave(Set.of(state.members(move_id)), state.move(move_id).wave)
  not leading_out(state, circle, state.member_reports(move_id)).is_empty()
}

// Some machines, which a tie may stay inside or lead out of.
pub type Circle =
  | machine(Text)
  | group(Set<Text>)
  | group_and_wave(Set<Text>, Date)  // also those that are switching, verifying or done in the wave

pub spec fn Circle.includes(self, state: State, id: Text) -> Bool {
  match self {
    :machine(only) => id == only
    :group(members) => members.has(id)
    :group_and_wave(members, wave) => members.has(id) or terms.is_out_in(state, id, wave)
  }
}

fn Circle.has(self, state: State, id: Text) -> Bool {
  claim result == @includes(state, id)

  match self {
    :machine(only) => id == only
    :group(members) => members.has(id)
    :group_and_wave(members, wave) => members.has(id) or state.is_out_in(id, wave)
  }
}

// Each name that the reports are tied to is claimed, and only within the circle.
spec fn keeps_callees(state: State, circle: Circle, reports: [Report]) -> Bool {
  every report in reports {
    every it in report.connections {
      it.bridgeable
        or (terms.is_claimed(state, it.to.key()) and every id: Text {
          if claims(state, id, it.to.key()) { circle.includes(state, id) }
        })
    }
  }
}

// Only machines of the circle are tied to the names that the reports claim.
spec fn keeps_callers(state: State, circle: Circle, reports: [Report]) -> Bool {
  every report in reports {
    every host in report.hosts {
      every id: Text {
        if is_tied_to(state, id, host.key()) { circle.includes(state, id) }
      }
    }
  }
}

// The names by which the reports' machines are tied to any outside the circle.
fn leading_out(state: State, circle: Circle, reports: [Report]) -> List<Host> {
  claim every move: Text {
    if are_reports_of(state, move, reports)
        and every id: Text { circle.includes(state, id) == is_member(state, id, move) } {
      result.is_empty() == not terms.has_loose_tie(state, move)
    }
  }

  claim every move: Text {
    if are_reports_of(state, move, reports)
        and every id: Text { circle.includes(state, id) == goes_with(state, id, move) } {
      result.is_empty() == not terms.has_torn_tie(state, move)
    }
  }

  Set.of(outward_ties(state, circle, reports) + inward_ties(state, circle, reports)).keys()
}

// The names by which a member is tied to a machine outside the circle. A name that nobody claims
// counts too, since its machine can't be coming along.
fn outward_ties(state: State, circle: Circle, reports: [Report]) -> List<Host> {
  claim result.is_empty() == keeps_callees(state, circle, reports)

  var tied = Set<Host>()
  for at, report in reports {
    invariant every done in reports[..at] {
      every it in done.connections { it.bridgeable or tied.has(it.to) }
    }

    invariant every host in tied {
      any done in reports {
        any it in done.connections { not it.bridgeable and it.to == host }
      }
    }

    tied.extend(report.tied_hosts())
  }

  tied.keys().filter(
    host => not state.is_claimed(host.key()) or has_claimant_outside(state, circle, host.key())
  )
}

// The members' names to which a machine outside the circle is tied.
fn inward_ties(state: State, circle: Circle, reports: [Report]) -> List<Host> {
  claim result.is_empty() == keeps_callers(state, circle, reports)

  var claimed = Set<Host>()
  for at, report in reports {
    invariant every done in reports[..at] {
      every host in done.hosts { claimed.has(host) }
    }

    invariant every host in claimed {
      any done in reports { done.hosts.has(host) }
    }

    claimed.extend(report.hosts)
  }

  claimed.keys().filter(host => has_tied_caller_outside(state, circle, host.key()))
}

// A name may have thousands of machines, so this and the next stop at the first outsider.
pub fn has_claimant_outside(state: State, circle: Circle, host: HostKey) -> Bool {
  claim result == not every id: Text {
    if claims(state, id, host) { circle.includes(state, id) }
  }

  state.reports.all_with_key(it => it.claims, host).any(row => not circle.has(state, row.key()))
}

pub fn has_tied_caller_outside(state: State, circle: Circle, host: HostKey) -> Bool {
  claim result == not every id: Text {
    if is_tied_to(state, id, host) { circle.includes(state, id) }
  }

  state.reports.all_with_key(it => it.ties, host).any(row => not circle.has(state, row.key()))
}

// The groups that are leaving, and have a torn tie with this machine at either end.
pub fn torn_at_machine(state: State, id: Str) -> List<Text> {
  claim every move: Text {
    result.has(move) == (terms.is_leaving(state, move) and is_torn_at_machine(state, id, move))
  }

  claim every move in result { terms.has_torn_tie(state, move) }

  // A machine may be tied to thousands, and most reports come when there's no need to look.
  if not state.is_any_leaving() { return [] }
  all_torn_at_machine(state, id).keys().filter(move => state.is_leaving(move))
}

// One of the machine's ties has an end in this move, and an end that doesn't go with it.
pub spec fn is_torn_at_machine(state: State, id: Str, move: Str) -> Bool {
  (any other: Text {
    terms.are_tied(state, id, other) and is_torn_between(state, move, id, other)
  })
    or (is_member(state, id, move) and any host: HostKey {
      is_tied_to(state, id, host) and not terms.is_claimed(state, host)
    })
}

spec fn is_torn_between(state: State, move: Str, one: Str, other: Str) -> Bool {
  (is_member(state, one, move) and not goes_with(state, other, move))
    or (is_member(state, other, move) and not goes_with(state, one, move))
}

fn all_torn_at_machine(state: State, id: Str) -> Set<Text> {
  claim every move: Text { result.has(move) == is_torn_at_machine(state, id, move) }

  own = state.machine(id).move
  var torn = Set<Text>()
  others = tied_machines(state, id).keys()
  for at, other in others {
    invariant every move: Text {
      torn.has(move) == any it in others[..at] { is_torn_between(state, move, id, it) }
    }

    theirs = state.machine(other).move
    if theirs == own { continue }
    if theirs is some(move) and not state.is_out_in(id, state.move(move).wave) { torn.add(move) }
    if own is some(move) and not state.is_out_in(other, state.move(move).wave) { torn.add(move) }
  }

  if own is some(move) and is_tied_to_unclaimed(state, id) { torn.add(move) }
  torn
}

fn is_tied_to_unclaimed(state: State, id: Str) -> Bool {
  claim result == any host: HostKey {
    is_tied_to(state, id, host) and not terms.is_claimed(state, host)
  }

  state.report(id).connections.any(it => not it.bridgeable and not state.is_claimed(it.to.key()))
}

fn tied_machines(state: State, id: Str) -> Set<Text> {
  claim every other: Text { result.has(other) == terms.are_tied(state, id, other) }

  report = state.report(id)
  called = Set.of(report.tied_hosts().map(host => host.key()))
  claimed = report.hosts.map(host => host.key())
  prove every host: HostKey { called.has(host) == is_tied_to(state, id, host) }
  prove every host: HostKey { claimed.has(host) == claims(state, id, host) }

  var found = Set<Text>()
  for host in called {
    invariant every other: Text {
      found.has(other) == any it: HostKey {
        called.has(it) and not _rest.has(it) and claims(state, other, it)
      }
    }

    found.extend(state.claimants(host))
  }

  spec callees = found
  for at, host in claimed {
    invariant every other: Text {
      found.has(other)
        == (callees.has(other) or any it in claimed[..at] { is_tied_to(state, other, it) })
    }

    found.extend(state.tied_callers(host))
  }

  found
}

// The groups that are leaving, and have a torn tie because nobody claims one of these names.
pub fn torn_at_names(state: State, hosts: [Host]) -> List<Text> {
  claim every move: Text {
    result.has(move)
      == (terms.is_leaving(state, move)
        and any host in hosts { is_torn_at_name(state, host.key(), move) })
  }

  var found = Set<Text>()
  for at, host in hosts {
    invariant every move: Text {
      found.has(move) == any it in hosts[..at] { is_torn_at_name(state, it.key(), move) }
    }

    found.extend(all_torn_at_name(state, host.key()))
  }

  found.keys().filter(move => state.is_leaving(move))
}

pub spec fn is_torn_at_name(state: State, host: HostKey, move: Str) -> Bool {
  not terms.is_claimed(state, host)
    and any id: Text { is_tied_to(state, id, host) and is_member(state, id, move) }
}

fn all_torn_at_name(state: State, host: HostKey) -> List<Text> {
  claim every move: Text { result.has(move) == is_torn_at_name(state, host, move) }

  if state.is_claimed(host) { return [] }
  state.tied_callers(host).filter_map(id => state.machine(id).move)
}
