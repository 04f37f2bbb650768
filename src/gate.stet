// Decides whether a group may start switching, and whether it may finish. It goes by the reports as
// they are now, and trusts nothing that was worked out when the waves were planned.
import json { Json }
import ./clashes
import ./instructions
import ./names { Host, HostKey }
import ./state { Report, State }
import ./terms { calls, claims, is_member, is_tied_to }

// What keeps a group from switching.
pub data Holds is Json {
  needs_approval: Bool,
  outside_weekend: Bool,
  not_ready: List<Text>,
  clashes: List<Host>,
  loose_ties: List<Host>,  // Each is a connection that can't be bridged, and leaves the group.
}

pub fn Holds.is_clear(self) -> Bool {
  not @needs_approval
    and not @outside_weekend
    and @not_ready.is_empty()
    and @clashes.is_empty()
    and @loose_ties.is_empty()
}

pub fn holds(state: State, move_id: Str, now: Moment) -> Holds {
  // Nobody leaves behind, or is left behind by, a machine that they can't be bridged to.
  claim if result.is_clear() {
    every caller: Text, callee: Text, host: HostKey {
      if is_tied_to(state, caller, host) and claims(state, callee, host) {
        is_member(state, caller, move_id) == is_member(state, callee, move_id)
      }
    }
  }

  // Every member is ready, for the setup that it would be given now.
  claim if result.is_clear() {
    every id: Text {
      if is_member(state, id, move_id) {
        state.machines.row(id)?.progress is some(:ready(fingerprint))
          and fingerprint == instructions.setup_of(state, state.report(id)).fingerprint()
      }
    }
  }

  // No member claims or calls a name that clashes.
  claim if result.is_clear() {
    every id: Text, host: HostKey {
      if is_member(state, id, move_id) and (claims(state, id, host) or calls(state, id, host)) {
        not terms.is_clashing(state, host)
      }
    }
  }

  // Both companies have approved, and at least two hours of the weekend are left.
  claim if result.is_clear() {
    state.moves.row(move_id) is some(move)
      and state.waves.row(move.wave) is some(booked)
      and booked.approval_a is not none
      and booked.approval_b is not none
      and booked.weekend.starts <= now
      and now + 2h < booked.weekend.ends
  }

  wave = state.wave_of(state.move(move_id))
  members = state.members(move_id)
  reports = members.map(id => state.report(id))
  Holds {
    needs_approval: not wave.is_approved(),
    outside_weekend: now < wave.weekend.starts or wave.weekend.is_closed(now),
    not_ready: members.filter(id => not is_ready(state, id)),
    clashes: clashing_hosts(state, reports),
    loose_ties: loose_ties(state, Set.of(members), reports),
  }
}

// A tie may be reported while the group is under way, after it was let through. So its ties are
// looked at again before it's declared done.
pub fn may_finish(state: State, move_id: Str) -> Bool {
  members = state.members(move_id)
  loose_ties(state, Set.of(members), members.map(id => state.report(id))).is_empty()
}

fn is_ready(state: State, id: Str) -> Bool {
  :ready(fingerprint) = state.machine(id).progress else return false
  fingerprint == instructions.setup_of(state, state.report(id)).fingerprint()
}

fn clashing_hosts(state: State, reports: [Report]) -> List<Host> {
  claim if result.is_empty() {
    every report in reports {
      (every host in report.hosts { not terms.is_clashing(state, host.key()) })
        and every it in report.connections { not terms.is_clashing(state, it.to.key()) }
    }
  }

  var named = Set<Host>()
  for at, report in reports {
    invariant every done in reports[..at] {
      (every host in done.hosts { named.has(host) })
        and every it in done.connections { named.has(it.to) }
    }

    named.extend(report.named_hosts())
  }

  named.keys().filter(host => clashes.has_clash(state, host.key()))
}

fn loose_ties(state: State, members: Set<Text>, reports: [Report]) -> List<Host> {
  Set.of(outward_ties(state, members, reports) + inward_ties(state, members, reports)).keys()
}

// The names by which a member is tied to a machine outside the group. A name that nobody claims
// counts too, since its machine can't be coming along.
fn outward_ties(state: State, members: Set<Text>, reports: [Report]) -> List<Host> {
  claim if result.is_empty() {
    every report in reports {
      every it in report.connections {
        it.bridgeable or every id: Text {
          if claims(state, id, it.to.key()) { members.has(id) }
        }
      }
    }
  }

  var tied = Set<Host>()
  for at, report in reports {
    invariant every done in reports[..at] {
      every it in done.connections { it.bridgeable or tied.has(it.to) }
    }

    tied.extend(report.tied_hosts())
  }

  tied.keys().filter(
    host => not state.is_claimed(host.key()) or has_other_claimant(state, members, host.key())
  )
}

// The members' names to which a machine outside the group is tied.
fn inward_ties(state: State, members: Set<Text>, reports: [Report]) -> List<Host> {
  claim if result.is_empty() {
    every report in reports {
      every host in report.hosts {
        every id: Text {
          if is_tied_to(state, id, host.key()) { members.has(id) }
        }
      }
    }
  }

  var claimed = Set<Host>()
  for at, report in reports {
    invariant every done in reports[..at] {
      every host in done.hosts { claimed.has(host) }
    }

    claimed.extend(report.hosts)
  }

  claimed.keys().filter(host => has_other_tied_caller(state, members, host.key()))
}

// A name may have thousands of machines, so this and the next stop at the first outsider.
fn has_other_claimant(state: State, members: Set<Text>, host: HostKey) -> Bool {
  claim result or every id: Text {
    if claims(state, id, host) { members.has(id) }
  }

  state.reports.all_with_key(it => it.claims, host).any(row => not members.has(row.key()))
}

fn has_other_tied_caller(state: State, members: Set<Text>, host: HostKey) -> Bool {
  claim result or every id: Text {
    if is_tied_to(state, id, host) { members.has(id) }
  }

  state.reports.all_with_key(it => it.ties, host).any(row => not members.has(row.key()))
}
