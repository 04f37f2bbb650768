// Decides whether a group may start switching, carry on and finish. It goes by the reports as they
// are now, and trusts nothing that was worked out when the waves were planned.
import json { Json }
import time { Date }
import ./clashes
import ./instructions
import ./names { Host, HostKey }
import ./state { Report, State }
import ./terms { claims, goes_with, is_member, is_tied_to }

// What keeps a group from switching.
pub data Holds is Json {
  needs_approval: Bool,
  outside_weekend: Bool,
  outside_window: List<Text>,
  not_ready: List<Text>,
  clashes: List<Host>,
  loose_ties: List<Host>,  // Each is a connection that can't be bridged, and leaves the group.
}

pub fn Holds.is_clear(self) -> Bool {
  not @needs_approval
    and not @outside_weekend
    and @outside_window.is_empty()
    and @not_ready.is_empty()
    and @clashes.is_empty()
    and @loose_ties.is_empty()
}

// All that rules 1 to 4 and 9 of NOTES.md ask of a group before it starts.
pub spec fn may_start(state: State, move_id: Str, now: Moment) -> Bool {
  terms.is_whole(state, move_id)
    and (every id: Text {
      if is_member(state, id, move_id) { is_ready(state, id) }
    })
    and terms.is_settled(state, move_id)
    and terms.is_approved(state, move_id)
    and terms.is_time_to_start(state, move_id, now)
    and every id: Text { not terms.is_outside_window(state, id, move_id) }
}

pub fn holds(state: State, move_id: Str, now: Moment) -> Holds {
  // The gate opens for every group that may start, and for no other.
  claim result.is_clear() == may_start(state, move_id, now)

  // Whatever counts as a clash, no member sets off to take the name of a host that's marked as
  // moved.
  claim every id: Text, host: HostKey, other: Host {
    if result.is_clear()
        and is_member(state, id, move_id)
        and claims(state, id, host)
        and terms.is_marked(state, other.key())
        and other.key() != host {
      terms.final_name(state, other.key()) != terms.final_name(state, host)
    }
  }

  // Each kind of hold is shown just when it applies.
  claim result.loose_ties.is_empty() == terms.is_whole(state, move_id)
  claim result.clashes.is_empty() == terms.is_settled(state, move_id)
  claim result.needs_approval == not terms.is_approved(state, move_id)
  claim result.outside_weekend == not terms.is_time_to_start(state, move_id, now)
  claim every id: Text {
    result.not_ready.has(id) == (is_member(state, id, move_id) and not is_ready(state, id))
  }

  claim every id: Text {
    result.outside_window.has(id) == terms.is_outside_window(state, id, move_id)
  }

  wave = state.wave_of(state.move(move_id))
  members = state.members(move_id)
  reports = reports_of(state, move_id)
  Holds {
    needs_approval: not wave.is_approved(),
    outside_weekend: now < wave.weekend.starts or wave.weekend.is_closed(now),
    outside_window: outside_window(state, move_id),
    not_ready: members.filter(id => not is_ready(state, id)),
    clashes: clashing_hosts(state, reports),
    loose_ties: loose_ties(state, Party { members: Set.of(members) }, reports),
  }
}

fn outside_window(state: State, move_id: Str) -> List<Text> {
  claim every id: Text {
    result.has(id) == terms.is_outside_window(state, id, move_id)
  }

  claim result.is_empty() == every id: Text { not terms.is_outside_window(state, id, move_id) }

  wave = state.move(move_id).wave
  state.members(move_id).filter(id => not state.is_allowed(id, wave))
}

// The groups that are leaving, and that one of this machine's ties doesn't let carry on.
pub fn torn_by(state: State, id: Str) -> List<Text> {
  claim every move: Text {
    result.has(move) == (terms.is_leaving(state, move) and tears(state, id, move))
  }

  claim every move in result { not terms.is_accompanied(state, move) }

  // A machine may be tied to thousands, and most reports come when there's no need to look.
  if not state.is_any_leaving() { return [] }
  all_torn_by(state, id).keys().filter(move => state.is_leaving(move))
}

// One of the machine's ties has an end in this move, and an end that doesn't go with it.
pub spec fn tears(state: State, id: Str, move: Str) -> Bool {
  (any other: Text {
    terms.are_tied(state, id, other) and parts(state, move, id, other)
  })
    or (is_member(state, id, move) and any host: HostKey {
      is_tied_to(state, id, host) and not terms.is_claimed(state, host)
    })
}

spec fn parts(state: State, move: Str, one: Str, other: Str) -> Bool {
  (is_member(state, one, move) and not goes_with(state, other, move))
    or (is_member(state, other, move) and not goes_with(state, one, move))
}

fn all_torn_by(state: State, id: Str) -> Set<Text> {
  claim every move: Text { result.has(move) == tears(state, id, move) }

  own = state.machine(id).move
  var torn = Set<Text>()
  others = tied_machines(state, id).keys()
  for at, other in others {
    invariant every move: Text {
      torn.has(move) == any it in others[..at] { parts(state, move, id, it) }
    }

    theirs = state.machine(other).move
    if theirs == own { continue }
    if theirs is some(move) and not state.is_out_in(id, state.move(move).wave) { torn.add(move) }
    if own is some(move) and not state.is_out_in(other, state.move(move).wave) { torn.add(move) }
  }

  if own is some(move) and is_tied_to_unclaimed(state, id) { torn.add(move) }
  torn
}

fn is_tied_to_unclaimed(state: State, id: Str) -> Bool {
  claim result == any host: HostKey {
    is_tied_to(state, id, host) and not terms.is_claimed(state, host)
  }

  state.report(id).connections.any(it => not it.bridgeable and not state.is_claimed(it.to.key()))
}

fn tied_machines(state: State, id: Str) -> Set<Text> {
  claim every other: Text { result.has(other) == terms.are_tied(state, id, other) }

  report = state.report(id)
  called = Set.of(report.tied_hosts().map(host => host.key()))
  claimed = report.hosts.map(host => host.key())
  prove every host: HostKey { called.has(host) == is_tied_to(state, id, host) }
  prove every host: HostKey { claimed.has(host) == claims(state, id, host) }

  var found = Set<Text>()
  for host in called {
    invariant every other: Text {
      found.has(other) == any it: HostKey {
        called.has(it) and not _rest.has(it) and claims(state, other, it)
      }
    }

    found.extend(state.claimants(host))
  }

  spec callees = found
  for at, host in claimed {
    invariant every other: Text {
      found.has(other)
        == (callees.has(other) or any it in claimed[..at] { is_tied_to(state, other, it) })
    }

    found.extend(state.tied_callers(host))
  }

  found
}

// The groups that are leaving, and are tied to one of these names although nobody claims it.
pub fn stranded_by(state: State, hosts: [Host]) -> List<Text> {
  claim every move: Text {
    result.has(move)
      == (terms.is_leaving(state, move) and any host in hosts { strands(state, host.key(), move) })
  }

  var found = Set<Text>()
  for at, host in hosts {
    invariant every move: Text {
      found.has(move) == any it in hosts[..at] { strands(state, it.key(), move) }
    }

    found.extend(moves_stranded_by(state, host.key()))
  }

  found.keys().filter(move => state.is_leaving(move))
}

pub spec fn strands(state: State, host: HostKey, move: Str) -> Bool {
  not terms.is_claimed(state, host)
    and any id: Text { is_tied_to(state, id, host) and is_member(state, id, move) }
}

fn moves_stranded_by(state: State, host: HostKey) -> List<Text> {
  claim every move: Text { result.has(move) == strands(state, host, move) }

  if state.is_claimed(host) { return [] }
  state.tied_callers(host).filter_map(id => state.machine(id).move)
}

// A group's ties are all looked at once more before it's declared done.
pub fn may_finish(state: State, move_id: Str) -> Bool {
  claim result == terms.is_accompanied(state, move_id)

  party = Party { members: Set.of(state.members(move_id)), wave: state.move(move_id).wave }
  loose_ties(state, party, reports_of(state, move_id)).is_empty()
}

fn is_ready(state: State, id: Str) -> Bool {
  // The machine is ready for the setup that it would be given now.
  claim result
    == (state.machines.row(id)?.progress is some(:ready(fingerprint))
      and fingerprint == instructions.setup_of(state, state.report(id)).fingerprint())

  :ready(fingerprint) = state.machine(id).progress else return false
  fingerprint == instructions.setup_of(state, state.report(id)).fingerprint()
}

// `reports` has the report of each member, and no others.
spec fn are_reports_of(state: State, move: Str, reports: [Report]) -> Bool {
  (every id: Text {
    if is_member(state, id, move) {
      state.reports.row(id) is some(report) and reports.has(report)
    }
  })
    and every report in reports {
      any id: Text {
        is_member(state, id, move) and state.reports.row(id) == report
      }
    }
}

fn reports_of(state: State, move_id: Str) -> List<Report> {
  claim are_reports_of(state, move_id, result)

  state.members(move_id).map(id => state.report(id))
}

fn clashing_hosts(state: State, reports: [Report]) -> List<Host> {
  claim every move: Text {
    if are_reports_of(state, move, reports) { result.is_empty() == terms.is_settled(state, move) }
  }

  var named = Set<Host>()
  for at, report in reports {
    invariant every done in reports[..at] {
      (every host in done.hosts { named.has(host) })
        and every it in done.connections { named.has(it.to) }
    }

    invariant every host in named {
      any done in reports {
        done.hosts.has(host) or any it in done.connections { it.to == host }
      }
    }

    named.extend(report.named_hosts())
  }

  prove every move: Text, id: Text, key: HostKey {
    if are_reports_of(state, move, reports)
        and is_member(state, id, move)
        and (claims(state, id, key) or terms.calls(state, id, key)) {
      any host in named { host.key() == key }
    }
  }

  prove every move: Text, host: Host {
    if are_reports_of(state, move, reports) and named.has(host) {
      any id: Text {
        is_member(state, id, move) and terms.is_user(state, id, host.key())
      }
    }
  }

  named.keys().filter(host => clashes.has_clash(state, host.key()))
}

// The machines that a group may be tied to. To start, those are just its members. After that, they
// include all that are out in its `wave`.
data Party { members: Set<Text>, wave: Date? = none }

spec fn Party.includes(self, state: State, id: Text) -> Bool {
  @members.has(id) or (@wave is some(wave) and terms.is_out_in(state, id, wave))
}

fn Party.has(self, state: State, id: Text) -> Bool {
  claim result == @includes(state, id)

  @members.has(id) or (@wave is some(wave) and state.is_out_in(id, wave))
}

// Each name that the reports are tied to is claimed, and only within the party.
spec fn keeps_callees(state: State, party: Party, reports: [Report]) -> Bool {
  every report in reports {
    every it in report.connections {
      it.bridgeable
        or (terms.is_claimed(state, it.to.key()) and every id: Text {
          if claims(state, id, it.to.key()) { party.includes(state, id) }
        })
    }
  }
}

// Only machines of the party are tied to the names that the reports claim.
spec fn keeps_callers(state: State, party: Party, reports: [Report]) -> Bool {
  every report in reports {
    every host in report.hosts {
      every id: Text {
        if is_tied_to(state, id, host.key()) { party.includes(state, id) }
      }
    }
  }
}

fn loose_ties(state: State, party: Party, reports: [Report]) -> List<Host> {
  claim every move: Text {
    if are_reports_of(state, move, reports)
        and every id: Text { party.includes(state, id) == is_member(state, id, move) } {
      result.is_empty() == terms.is_whole(state, move)
    }
  }

  claim every move: Text {
    if are_reports_of(state, move, reports)
        and every id: Text { party.includes(state, id) == goes_with(state, id, move) } {
      result.is_empty() == terms.is_accompanied(state, move)
    }
  }

  Set.of(outward_ties(state, party, reports) + inward_ties(state, party, reports)).keys()
}

// The names by which a member is tied to a machine outside the party. A name that nobody claims
// counts too, since its machine can't be coming along.
fn outward_ties(state: State, party: Party, reports: [Report]) -> List<Host> {
  claim result.is_empty() == keeps_callees(state, party, reports)

  var tied = Set<Host>()
  for at, report in reports {
    invariant every done in reports[..at] {
      every it in done.connections { it.bridgeable or tied.has(it.to) }
    }

    invariant every host in tied {
      any done in reports {
        any it in done.connections { not it.bridgeable and it.to == host }
      }
    }

    tied.extend(report.tied_hosts())
  }

  tied.keys().filter(
    host => not state.is_claimed(host.key()) or has_other_claimant(state, party, host.key())
  )
}

// The members' names to which a machine outside the party is tied.
fn inward_ties(state: State, party: Party, reports: [Report]) -> List<Host> {
  claim result.is_empty() == keeps_callers(state, party, reports)

  var claimed = Set<Host>()
  for at, report in reports {
    invariant every done in reports[..at] {
      every host in done.hosts { claimed.has(host) }
    }

    invariant every host in claimed {
      any done in reports { done.hosts.has(host) }
    }

    claimed.extend(report.hosts)
  }

  claimed.keys().filter(host => has_other_tied_caller(state, party, host.key()))
}

// A name may have thousands of machines, so this and the next stop at the first outsider.
fn has_other_claimant(state: State, party: Party, host: HostKey) -> Bool {
  claim result == not every id: Text {
    if claims(state, id, host) { party.includes(state, id) }
  }

  state.reports.all_with_key(it => it.claims, host).any(row => not party.has(state, row.key()))
}

fn has_other_tied_caller(state: State, party: Party, host: HostKey) -> Bool {
  claim result == not every id: Text {
    if is_tied_to(state, id, host) { party.includes(state, id) }
  }

  state.reports.all_with_key(it => it.ties, host).any(row => not party.has(state, row.key()))
}
