// The temporary bridges between moved and unmoved machines. They're worked out from the reports,
// the moves and the marks whenever they're asked for, so there's no stored list to go out of date.
import error
import json { Json }
import time { Date }
import server/http { Request }
import server/verbs { Verbs }
import ./access { Admin }
import ./clashes
import ./names { Company, Host, Name }
import ./state { database, Connection, Port, State }
import ./terms

pub fn add_routes(edit router: http.Router<Text>) {
  router.read("GET /bridges", list)
  router.read("GET /waves/:date/bridges", forecast)
}

// A machine that's under way may be on either network, so it only shares a place with its own move.
type Place = home | under_way(Text) | combined

// A forecast supposes that every group moves as booked, unless its weekend has been missed.
type Outlook = present | during(Date, Moment) | after(Date, Moment)

spec fn is_at(state: State, machine: Str, place: Place) -> Bool {
  phase = terms.phase_of(state, machine) else :booked
  match place {
    :home => phase == :booked
    :under_way(move) =>
      phase != :booked and phase != :moved and terms.is_member(state, machine, move)
    :combined => phase == :moved
  }
}

spec fn are_all_at(state: State, host: Host, place: Place) -> Bool {
  if terms.is_claimed(state, host.key()) {
    every id: Text {
      if terms.claims(state, id, host.key()) { is_at(state, id, place) }
    }
  } else if terms.is_marked(state, host.key()) {
    place is :combined
  } else {
    place is :home
  }
}

fn place_of(state: State, outlook: Outlook, machine: Str) -> Place {
  claim if outlook is :present { is_at(state, machine, result) }

  id = state.machine(machine).move else return :home
  move = state.move(id)
  present: Place = match move.phase {
    :booked => :home
    :switching | :verifying => :under_way(id)
    :going_back => return :under_way(id)
    :moved => return :combined
  }

  (:during(date, now) | :after(date, now)) = outlook else return present
  is_missed = move.phase is :booked and state.wave_of(move).weekend.is_closed(now)
  if is_missed or move.wave > date { return present }
  if move.wave == date and outlook is :during(_, _) { :under_way(id) } else { :combined }
}

// Where all of a name's claimants are, or none if they're in different places. A name that nobody
// claims is taken for a machine without an agent, which is at home until it's marked as moved.
fn common_place(state: State, outlook: Outlook, host: Host) -> Place? {
  claim if outlook is :present {
    every place: Place { (result == some(place)) == are_all_at(state, host, place) }
  }

  places = state.claimants(host.key()).map(id => place_of(state, outlook, id))
  first = places.first() else return if state.marks.has(host.key()) { :combined } else { :home }
  if places.all(place => place == first) { first } else { none }
}

// A name may have thousands of claimants, so each name's place is only worked out once.
type Finder { outlook: Outlook, known: Map<Host, Place?> = Map() }

spec fn Finder.is_right(self, state: State) -> Bool {
  @outlook is :present and every host, known in @known {
    every place: Place { (known == some(place)) == are_all_at(state, host, place) }
  }
}

// The machine's connections that need a bridge.
fn Finder.crossings(edit self, state: State, id: Str) -> List<Connection> {
  claim if (old self).is_right(state) {
    @is_right(state)
      and every it: Connection { result.has(it) == terms.depends_on_bridge(state, id, it) }
  }

  place = place_of(state, @outlook, id)
  var found = List<Connection>()
  connections = state.report(id).connections
  for at, connection in connections {
    invariant if (old self).is_right(state) {
      @is_right(state) and every it: Connection {
        found.has(it)
          == (connections[..at].has(it) and it.bridgeable and not are_all_at(state, it.to, place))
      }
    }

    if not connection.bridgeable { continue }
    if not @known.has(connection.to) {
      @known[connection.to] = common_place(state, @outlook, connection.to)
    }

    if @known[connection.to] != some(place) { found.push(connection) }
  }

  found
}

// The machine's connections that depend on a bridge now.
pub fn bridged_connections(state: State, id: Str) -> List<Connection> {
  claim every it: Connection { result.has(it) == terms.depends_on_bridge(state, id, it) }

  var finder = Finder { outlook: :present }
  finder.crossings(state, id)
}

// Carries one port of one name between the networks. `callers` are the machines that depend on it.
data Bridge is Json {
  company: Company,
  name: Name,
  combined_name: Text,
  port: Port,
  callers: List<Text>,
}

// The machines that depend on each bridge.
fn dependents(state: State, outlook: Outlook) -> Map<(Host, Port), List<Text>> {
  claim if outlook is :present {
    every id: Text, it: Connection {
      if terms.depends_on_bridge(state, id, it) { lists(result, id, it) }
    }
  }

  claim if outlook is :present { are_all_needed(state, result) }

  var finder = Finder { outlook }, callers = Map<(Host, Port), List<Text>>()
  ids = state.reports.all().keys()
  for at, id in ids {
    invariant if outlook is :present {
      finder.is_right(state) and every done in ids[..at] {
        every it: Connection {
          if terms.depends_on_bridge(state, done, it) { lists(callers, done, it) }
        }
      }
    }

    add_caller(edit callers, id, finder.crossings(state, id))
  }

  callers
}

spec fn are_all_needed(state: State, callers: Map<(Host, Port), List<Text>>) -> Bool {
  every end, ids in callers {
    not ids.is_empty() and every id in ids {
      terms.depends_on_bridge(state, id, Connection { to: end.0, port: end.1, bridgeable: true })
    }
  }
}

spec fn lists(callers: Map<(Host, Port), List<Text>>, id: Text, connection: Connection) -> Bool {
  callers.get((connection.to, connection.port)) is some(ids) and ids.has(id)
}

fn add_caller(edit callers: Map<(Host, Port), List<Text>>, id: Text, connections: [Connection]) {
  claim every it in connections { lists(callers, id, it) }
  claim every other: Text, it: Connection {
    if lists(old callers, other, it) { lists(callers, other, it) }
  }

  claim every state: State {
    if are_all_needed(state, old callers)
        and every it in connections { terms.depends_on_bridge(state, id, it) } {
      are_all_needed(state, callers)
    }
  }

  for connection in connections {
    callers.get_or_insert((connection.to, connection.port), []).push(id)
  }
}

fn needed(state: State, outlook: Outlook) -> List<Bridge> {
  // No connection is left without its bridge while its ends are apart.
  claim if outlook is :present {
    every id: Text, it: Connection {
      if terms.depends_on_bridge(state, id, it) {
        any bridge in result {
          bridge.company == it.to.company
            and bridge.name == it.to.name
            and bridge.port == it.port
            and bridge.callers.has(id)
        }
      }
    }
  }

  // And no bridge outlasts the last connection that depends on it.
  claim if outlook is :present {
    every bridge in result {
      not bridge.callers.is_empty() and every id in bridge.callers {
        terms.depends_on_bridge(state, id, Connection {
          to: Host { company: bridge.company, name: bridge.name },
          port: bridge.port,
          bridgeable: true,
        })
      }
    }
  }

  callers = dependents(state, outlook)
  var bridges = callers.map(((host, port), ids) => Bridge {
    company: host.company,
    name: host.name,
    combined_name: clashes.combined_name(state, host.key()),
    port,
    callers: ids,
  })

  bridges.sort_by(bridge => (Int(bridge.company), bridge.name.spelling[..], bridge.port))
  bridges
}

data Bridges is Json { bridges: List<Bridge> }

fn list(_: Admin, request: Request) -> Bridges {
  database.read(request, state => Bridges { bridges: needed(state, :present) })
}

data Forecast is Json { during: List<Bridge>, after: List<Bridge> }

fn forecast(_: Admin, request: Request, date: Date) -> Forecast {
  now = Clock.now()
  database.read(request, state => {
    if now >= error.found(state.waves.get(date)).weekend.ends {
      fail error.conflict(code: "wave_closed")
    }

    Forecast { during: needed(state, :during(date, now)), after: needed(state, :after(date, now)) }
  })
}
