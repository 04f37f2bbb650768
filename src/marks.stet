// The routes by which a company says that a host without an agent has been moved by hand.
import error
import json { Json }
import server/http { Request, Response }
import server/verbs { Verbs }
import ./access { Admin }
import ./names { Host, HostKey, Name }
import ./state { database, Connection, Mark, State }
import ./terms

pub fn add_routes(edit router: http.Router<Text>) {
  router.read("GET /moved-names", list)
  router.write("PUT /moved-names/:name", set)
  router.write("DELETE /moved-names/:name", remove)
}

data MovedName is Json { company: Text, name: Text }
data MovedNames is Json { moved_names: List<MovedName> }

fn list(_: Admin, request: Request) -> MovedNames {
  database.read(request, state => {
    hosts = state.marks.all().keys()
    MovedNames { moved_names: hosts.map(((company, name)) => MovedName { company, name }) }
  })
}

fn set(admin: Admin, request: Request, name: Name) -> Response {
  host = Host { company: admin.company, name }.key()
  database.write(request, admin.caller, (state, _) => {
    if not state.is_used(host) { fail error.not_found() }
    if state.is_claimed(host) { fail error.conflict(code: "name_claimed") }
    set_mark(edit state, host, true)
    http.empty(204)
  })
}

fn remove(admin: Admin, request: Request, name: Name) -> Response {
  host = Host { company: admin.company, name }.key()
  database.write(request, admin.caller, (state, _) => {
    if not state.marks.has(host) { fail error.not_found() }
    set_mark(edit state, host, false)
    http.empty(204)
  })
}

fn set_mark(edit state: State, host: HostKey, is_marked: Bool) {
  claim terms.is_marked(state, host) == is_marked

  // No bridge to another name changes, and nor does one to a name that's claimed.
  claim every id: Text, it: Connection {
    if it.to.key() != host or terms.is_claimed(state, host) {
      terms.depends_on_bridge(state, id, it) == terms.depends_on_bridge(old state, id, it)
    }
  }

  // Marking a name never cuts off a caller that may still be on its old network.
  claim every id: Text, it: Connection {
    if is_marked and terms.depends_on_bridge(old state, id, it) {
      terms.depends_on_bridge(state, id, it) or terms.phase_of(state, id) == :moved
    }
  }

  if is_marked { state.marks.put(host, Mark {}) } else { state.marks.remove(host) }
}
