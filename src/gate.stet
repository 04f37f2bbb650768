// Decides whether a group may start switching. It goes by the reports as they are now, and trusts
// nothing that was worked out when the waves were planned.
import json { Json }
import ./clashes
import ./instructions
import ./names { Host, HostKey }
import ./state { Report, State }
import ./terms { are_reports_of, claims, is_member }
import ./ties

// What keeps a group from switching.
pub data Holds is Json {
  needs_approval: Bool,
  outside_weekend: Bool,
  outside_window: List<Text>,
  not_ready: List<Text>,
  clashes: List<Host>,
  loose_ties: List<Host>,  // the names by which it's tied to an outsider, or to nobody
}

pub fn Holds.is_clear(self) -> Bool {
  not @needs_approval
    and not @outside_weekend
    and @outside_window.is_empty()
    and @not_ready.is_empty()
    and @clashes.is_empty()
    and @loose_ties.is_empty()
}

// All that rules 1 to 4 and 9 of NOTES.md ask of a group before it starts.
pub spec fn may_start(state: State, move_id: Str, now: Moment) -> Bool {
  not terms.has_loose_tie(state, move_id)
    and (every id: Text {
      if is_member(state, id, move_id) { is_ready(state, id) }
    })
    and terms.is_settled(state, move_id)
    and terms.is_approved(state, move_id)
    and terms.is_time_to_start(state, move_id, now)
    and every id: Text { not terms.is_outside_window(state, id, move_id) }
}

pub fn holds(state: State, move_id: Str, now: Moment) -> Holds {
  // The gate opens for every group that may start, and for no other.
  claim result.is_clear() == may_start(state, move_id, now)

  // Whatever counts as a clash, no member sets off to take the name of a host that's marked as
  // moved.
  claim every id: Text, host: HostKey, other: Host {
    if result.is_clear()
        and is_member(state, id, move_id)
        and claims(state, id, host)
        and terms.is_marked(state, other.key())
        and other.key() != host {
      terms.final_name(state, other.key()) != terms.final_name(state, host)
    }
  }

  // Each kind of hold is shown just when it applies.
  claim result.loose_ties.is_empty() == not terms.has_loose_tie(state, move_id)
  claim result.clashes.is_empty() == terms.is_settled(state, move_id)
  claim result.needs_approval == not terms.is_approved(state, move_id)
  claim result.outside_weekend == not terms.is_time_to_start(state, move_id, now)
  claim every id: Text {
    result.not_ready.has(id) == (is_member(state, id, move_id) and not is_ready(state, id))
  }

  claim every id: Text {
    result.outside_window.has(id) == terms.is_outside_window(state, id, move_id)
  }

  wave = state.wave_of(state.move(move_id))
  members = state.members(move_id)
  reports = state.member_reports(move_id)
  Holds {
    needs_approval: not wave.is_approved(),
    outside_weekend: now < wave.weekend.starts or wave.weekend.is_closed(now),
    outside_window: outside_window(state, move_id),
    not_ready: members.filter(id => not is_ready(state, id)),
    clashes: clashing_hosts(state, reports),
    loose_ties: ties.loose(state, members, reports),
  }
}

fn outside_window(state: State, move_id: Str) -> List<Text> {
  claim every id: Text {
    result.has(id) == terms.is_outside_window(state, id, move_id)
  }

  claim result.is_empty() == every id: Text { not terms.is_outside_window(state, id, move_id) }

  wave = state.move(move_id).wave
  state.members(move_id).filter(id => not state.is_allowed(id, wave))
}

fn is_ready(state: State, id: Str) -> Bool {
  // The machine is ready for the setup that it would be given now.
  claim result
    == (state.machines.row(id)?.progress is some(:ready(fingerprint))
      and fingerprint == instructions.setup_of(state, state.report(id)).fingerprint())

  :ready(fingerprint) = state.machine(id).progress else return false
  fingerprint == instructions.setup_of(state, state.report(id)).fingerprint()
}

fn clashing_hosts(state: State, reports: [Report]) -> List<Host> {
  claim every move: Text {
    if are_reports_of(state, move, reports) { result.is_empty() == terms.is_settled(state, move) }
  }

  var named = Set<Host>()
  for at, report in reports {
    invariant every done in reports[..at] {
      (every host in done.hosts { named.has(host) })
        and every it in done.connections { named.has(it.to) }
    }

    invariant every host in named {
      any done in reports {
        done.hosts.has(host) or any it in done.connections { it.to == host }
      }
    }

    named.extend(report.named_hosts())
  }

  prove every move: Text, id: Text, key: HostKey {
    if are_reports_of(state, move, reports)
        and is_member(state, id, move)
        and (claims(state, id, key) or terms.calls(state, id, key)) {
      any host in named { host.key() == key }
    }
  }

  prove every move: Text, host: Host {
    if are_reports_of(state, move, reports) and named.has(host) {
      any id: Text {
        is_member(state, id, move) and terms.is_user(state, id, host.key())
      }
    }
  }

  named.keys().filter(host => clashes.has_clash(state, host.key()))
}
