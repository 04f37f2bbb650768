// Finds the machines that must travel together.
import graph
import json { Json }
import server/http { Request }
import server/verbs { Verbs }
import ./access { Admin }
import ./names { Host }
import ./state { database, Report }

pub fn add_routes(edit router: http.Router<Text>) { router.read("GET /groups", list) }

// Returns the smallest groups that keep together the ends of each connection that can't be bridged.
// A group is a list of positions in `reports`. Both it and the groups are in rising order.
pub fn find(reports: [Report]) -> List<List<Size>> {
  // A name may have thousands of callers and of claimants, so each is joined to the name's first
  // claimant, and not to all of the others.
  var first_claimant = Map<Host, Size>()
  for at, report in reports {
    for host in report.hosts { _ = first_claimant.get_or_insert(host, at) }
  }

  var sets = graph.UnionFind.new(), tied = Set<Host>()
  for at, report in reports {
    for connection in report.connections {
      if not connection.bridgeable and first_claimant.get(connection.to) is some(first) {
        _ = sets.union(at, first)
        tied.add(connection.to)
      }
    }
  }

  for at, report in reports {
    for host in report.hosts {
      if tied.has(host) { _ = sets.union(at, first_claimant[host]) }
    }
  }

  var groups = Map<Size, List<Size>>()
  for at, label in sets.labels(reports.size) { groups.get_or_insert(label, []).push(at) }
  groups.values()
}

// `unknown_hosts` are names that the members call, and that no machine has claimed.
data Group is Json { machines: List<Text>, unknown_hosts: List<Host> }
data Groups is Json { groups: List<Group> }

fn list(_: Admin, request: Request) -> Groups {
  database.read(request, state => {
    (ids, reports) = (state.reports.all().keys(), state.reports.all().values())
    claimed = Set.of(reports.flat_map(report => report.hosts))
    groups = find(reports).map(group => {
      called = group.flat_map(at => reports[at].connections.map(connection => connection.to))
      Group {
        machines: group.map(at => ids[at]),
        unknown_hosts: Set.of(called.filter(host => not claimed.has(host))).keys(),
      }
    })

    Groups { groups }
  })
}
