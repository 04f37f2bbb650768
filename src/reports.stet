// What agents say about their machines.
import error
import json { Json }
import server/http { Request, Response }
import server/verbs { Verbs }
import ./access { Agent }
import ./names { Company, Host, Name }
import ./state { database, Connection, Port, Report, State }

const max_names = 100
const max_connections = 5_000
const max_entries_per_company = 250_000  // names and connections together

pub fn add_routes(edit router: http.Router<Text>) {
  router.with(http.Options { max_body: 2 << 20, cpu: 2s }, large => {
    large.write("PUT /agent/report", receive)
  })
}

// `company` is the one whose network the name is on, and is the caller's own if it's left out.
pub data SentConnection is Json { to: Name, company: Company?, port: Port, bridgeable: Bool }

type Names = List<Name> where 1 <= it.size <= max_names
type SentConnections = List<SentConnection> where it.size <= max_connections
data SentReport is Json { names: Names, connections: SentConnections }

fn receive(agent: Agent, request: Request, sent: SentReport) -> Response {
  database.write(request, agent.caller, (state, tx) => {
    company = error.found(state.machines.get(tx.user_id)).company
    save(edit state, tx.user_id, sent.for_machine_of(company))
    http.empty(204)
  })
}

// The order of a report, and any repeats in it, mean nothing.
fn SentReport.for_machine_of(self, company: Company) -> Report {
  var hosts = @names.map(name => Host { company, name })
  var connections = @connections.map(sent => Connection {
    to: Host { company: sent.company else company, name: sent.to },
    port: sent.port,
    bridgeable: sent.bridgeable,
  })

  hosts.sort_by(host => host.key())
  hosts.dedup()
  connections.sort_by(it => (it.to.key(), it.port, it.bridgeable))
  connections.dedup()
  Report { company, hosts, connections }
}

fn save(edit state: State, id: Str, report: Report) {
  if state.reports.get(id) == report { return }
  if state.has_left(id) and state.report(id).hosts != report.hosts {
    fail error.conflict(code: "names_fixed")
  }

  state.reports.put(id, report)
  if state.reports.sum_by(it => it.entries, report.company.name) > max_entries_per_company {
    fail error.conflict(code: "too_many_entries")
  }
}
