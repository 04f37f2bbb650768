// Decides whether a group may start switching. It goes by the reports as they are now, and trusts
// nothing that was worked out when the waves were planned.
import json { Json }
import ./clashes
import ./instructions
import ./names { Host }
import ./state { Report, State }

// What keeps a group from switching.
pub data Holds is Json {
  needs_approval: Bool,
  outside_weekend: Bool,
  not_ready: List<Text>,
  clashes: List<Host>,
  loose_ties: List<Host>,  // Each is a connection that can't be bridged, and leaves the group.
}

pub fn Holds.is_clear(self) -> Bool {
  not @needs_approval
    and not @outside_weekend
    and @not_ready.is_empty()
    and @clashes.is_empty()
    and @loose_ties.is_empty()
}

pub fn holds(state: State, move_id: Str, now: Moment) -> Holds {
  wave = state.wave_of(state.move(move_id))
  members = state.members(move_id)
  reports = members.map(id => state.report(id))
  Holds {
    needs_approval: not wave.is_approved(),
    outside_weekend: now < wave.weekend.starts or wave.weekend.is_closed(now),
    not_ready: members.filter(id => not is_ready(state, id)),
    clashes: clashing_hosts(state, reports),
    loose_ties: loose_ties(state, Set.of(members), reports),
  }
}

fn is_ready(state: State, id: Str) -> Bool {
  :ready(fingerprint) = state.machine(id).progress else return false
  fingerprint == instructions.setup_of(state, state.report(id)).fingerprint()
}

fn clashing_hosts(state: State, reports: [Report]) -> List<Host> {
  var named = Set<Host>()
  for report in reports { named.extend(report.named_hosts()) }
  named.keys().filter(host => clashes.has_clash(state, host.key()))
}

// The names by which a member is tied to a machine outside the group. A name that nobody claims
// counts too, since its machine can't be coming along.
fn loose_ties(state: State, members: Set<Text>, reports: [Report]) -> List<Host> {
  var claimed = Set<Host>(), tied = Set<Host>()
  for report in reports {
    claimed.extend(report.hosts)
    tied.extend(report.tied_hosts())
  }

  outward = tied.keys().filter(host => {
    not state.is_claimed(host.key())
      or state.reports
        .all_with_key(it => it.claims, host.key())
        .any(row => not members.has(row.key()))
  })

  inward = claimed.keys().filter(host => {
    state.reports.all_with_key(it => it.ties, host.key()).any(row => not members.has(row.key()))
  })

  Set.of(outward + inward).keys()
}
