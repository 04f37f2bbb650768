// What agents say about their machines.
import error
import json { Json }
import server/http { Request, Response }
import server/saved_state { Tx }
import server/verbs { Verbs }
import ./access { Admin, Agent }
import ./bridges
import ./instructions
import ./machines
import ./moves
import ./names { Company, Host, HostKey, Name }
import ./state { database, Connection, Port, Report, State }
import ./terms
import ./ties

const max_names = 100
const max_connections = 5_000
const max_entries_per_company = 250_000  // names and connections together

pub fn add_routes(edit router: http.Router<Text>) {
  router.with(http.Options { max_body: 2 << 20, cpu: 2s }, large => {
    large.write("PUT /agent/report", receive)
    large.write("POST /machines/:id/forget", forget)
  })
}

// `company` is the one whose network the name is on, and is the caller's own if it's left out.
pub data SentConnection is Json { to: Name, company: Company?, port: Port, bridgeable: Bool }

fn SentConnection.called_from(self, company: Company) -> Connection {
  Connection {
    to: Host { company: @company else company, name: @to },
    port: @port,
    bridgeable: @bridgeable,
  }
}

type Names = List<Name> where 1 <= it.size <= max_names
type SentConnections = List<SentConnection> where it.size <= max_connections
data SentReport is Json { names: Names, connections: SentConnections }

spec fn SentReport.lists(self, company: Company, connection: Connection) -> Bool {
  any it in @connections {
    connection == Connection {
      to: Host { company: it.company else company, name: it.to },
      port: it.port,
      bridgeable: it.bridgeable,
    }
  }
}

fn receive(agent: Agent, request: Request, sent: SentReport) -> Response {
  agent.write(request, (state, tx) => {
    report = next_report(state, tx.user_id, sent)
    if state.reports.get(tx.user_id) != report { save(edit state, edit tx, tx.user_id, report) }
    http.empty(204)
  })
}

// A report replaces the one before, and its order and any repeats in it mean nothing. But an agent
// may miss what's idle, so ties, connections that depend on a bridge and some names are carried
// over.
fn next_report(state: State, id: Str, sent: SentReport) -> Report {
  claim every it: Connection {
    if terms.depends_on_bridge(state, id, it) { result.connections.has(it) }
  }

  // It has the ties that were sent, and those from before that weren't sent as bridgeable.
  claim every it: Connection {
    if not it.bridgeable {
      result.connections.has(it)
        == (sent.lists(result.company, it)
          or (terms.has_connection(state, id, it)
            and not sent.lists(result.company, Connection { ..it, bridgeable: true })))
    }
  }

  // Every other proof goes by the stored reports, so nothing that was sent may be lost here.
  claim every name in sent.names { result.hosts.has(Host { company: result.company, name }) }
  claim every it: Connection {
    if sent.lists(result.company, it) { result.connections.has(it) }
  }

  // Its only other names are from before: all of them if the machine has left, and otherwise those
  // that a tie would lose with it.
  claim every host: Host {
    if not (host.company == result.company and sent.names.has(host.name)) {
      result.hosts.has(host) == must_keep(state, id, result.connections, host)
    }
  }

  company = state.machine(id).company
  var hosts = sent.names.map(name => Host { company, name })
  var connections = sent.connections.map(it => it.called_from(company))
  prove every it: Connection { connections.has(it) == sent.lists(company, it) }
  if state.reports.has(id) {
    connections.append(lasting_ties(state.report(id), Set.of(connections)))
    connections.append(bridges.bridged_connections(state, id))
    hosts.append(lasting_names(state, id, Set.of(hosts), connections))
  }

  hosts.sort_by(host => host.key())
  hosts.dedup()
  connections.sort_by(it => (it.to.key(), it.port, it.bridgeable))
  connections.dedup()
  Report { company, hosts, connections }
}

// The last report's ties, except those that are now sent as bridgeable.
fn lasting_ties(last: Report, sent: Set<Connection>) -> List<Connection> {
  last.connections.filter(
    it => not it.bridgeable and not sent.has(Connection { ..it, bridgeable: true })
  )
}

// `connections` are the machine's own from now on, since it may be tied to itself.
spec fn must_keep(state: State, id: Str, connections: [Connection], host: Host) -> Bool {
  is_shared = any other: Text { other != id and terms.claims(state, other, host.key()) }
  is_tied = (any it in connections { it.to == host and not it.bridgeable })
    or any other: Text { other != id and terms.is_tied_to(state, other, host.key()) }
  state.reports.row(id) is some(last)
    and last.hosts.has(host)
    and (terms.has_left(state, id) or (is_tied and not is_shared))
}

// The last report's names that the machine keeps, although they weren't sent.
fn lasting_names(state: State, id: Str, sent: Set<Host>, connections: [Connection]) -> List<Host> {
  claim every host: Host {
    result.has(host) == (not sent.has(host) and must_keep(state, id, connections, host))
  }

  left_out = state.report(id).hosts.filter(host => not sent.has(host))
  if state.has_left(id) { return left_out }
  left_out.filter(host => {
    not ties.has_claimant_outside(state, :machine(id), host.key())
      and (ties.has_tied_caller_outside(state, :machine(id), host.key())
        or connections.any(it => not it.bridgeable and it.to == host))
  })
}

fn save(edit state: State, edit tx: Tx, id: Str, report: Report) {
  // However the report was made, it leaves no connection without its bridge.
  proved require every it: Connection {
    if terms.depends_on_bridge(state, id, it) { report.connections.has(it) }
  }

  // Nor does it leave a tie without a claimant.
  proved require every host: Host {
    if must_keep(state, id, report.connections, host) { report.hosts.has(host) }
  }

  claim every caller: Text, host: HostKey {
    if terms.claims(old state, id, host) and terms.is_tied_to(state, caller, host) {
      terms.is_claimed(state, host)
    }
  }

  claim if succeeds { state.reports.row(id) == report }

  // No group carries on leaving once it's known to have a torn tie.
  claim if succeeds {
    every move: Text {
      if not terms.has_torn_tie(old state, move) and terms.is_leaving(state, move) {
        not terms.has_torn_tie(state, move)
      }
    }
  }

  check_acceptable(state, id, report)
  set_report(edit state, id, report)

  // Any tie that the report has torn has this machine at one end, so only those need looking at.
  prove every caller: Text, host: HostKey {
    if terms.is_tied_to(state, caller, host) and terms.is_claimed(old state, host) {
      terms.is_claimed(state, host)
    }
  }

  prove every move: Text {
    if terms.has_torn_tie(state, move) and not terms.has_torn_tie(old state, move) {
      ties.is_torn_at_machine(state, id, move)
    }
  }

  moves.send_back_torn(edit state, edit tx, ties.torn_at_machine(state, id))
}

// `report` includes what's kept from the last one, since that counts toward the limits.
fn check_acceptable(state: State, id: Str, report: Report) {
  changes_fixed_names = state.has_left(id) and state.report(id).hosts != report.hosts
  has_too_many_connections = report.connections.size > max_connections

  // The order matters, since an agent is told only one reason. Too many connections outrank fixed
  // names, which outrank the other two limits.
  if changes_fixed_names and not has_too_many_connections {
    fail error.conflict(code: "names_fixed")
  }

  is_over_limit = has_too_many_connections
    or report.hosts.size > max_names
    or company_entries_with(state, id, report) > max_entries_per_company
  if is_over_limit { fail error.conflict(code: "too_many_entries") }
}

// How many names and connections the company would have, with this report in place of the last.
fn company_entries_with(state: State, id: Str, report: Report) -> Int {
  replaced = state.reports.read(id, last => last.entry_count()) else 0
  state.reports.sum_by(it => it.entries, report.company.name) - replaced + report.entry_count()
}

// Drops a connection that's no longer made, even if it's a tie or depends on a bridge.
fn forget(admin: Admin, request: Request, id: Str, sent: SentConnection) -> Response {
  database.write(request, admin.caller, (state, _) => {
    dead = sent.called_from(machines.own_machine(state, admin, id).company)
    var report = error.found(state.reports.get(id))
    _ = report.connections.remove(error.found(report.connections.find(dead)))
    set_report(edit state, id, report)
    http.empty(204)
  })
}

fn set_report(edit state: State, id: Str, report: Report) {
  earlier = state.reports.get(id).map(it => instructions.setup_of(state, it))
  if earlier != instructions.setup_of(state, report) { state.void_readiness([id]) }
  state.reports.put(id, report)
}
