// The routes by which a company says that a host without an agent has been moved by hand.
import error
import json { Json }
import server/http { Request, Response }
import server/verbs { Verbs }
import ./access { Admin }
import ./names { Host, Name }
import ./state { database, Mark }

pub fn add_routes(edit router: http.Router<Text>) {
  router.read("GET /moved-names", list)
  router.write("PUT /moved-names/:name", set)
  router.write("DELETE /moved-names/:name", remove)
}

data MovedName is Json { company: Text, name: Text }
data MovedNames is Json { moved_names: List<MovedName> }

fn list(_: Admin, request: Request) -> MovedNames {
  database.read(request, state => {
    hosts = state.marks.all().keys()
    MovedNames { moved_names: hosts.map(((company, name)) => MovedName { company, name }) }
  })
}

fn set(admin: Admin, request: Request, name: Name) -> Response {
  host = Host { company: admin.company, name }.key()
  database.write(request, admin.caller, (state, _) => {
    if not state.is_used(host) { fail error.not_found() }
    if state.is_claimed(host) { fail error.conflict(code: "name_claimed") }
    state.marks.put(host, Mark {})
    http.empty(204)
  })
}

fn remove(admin: Admin, request: Request, name: Name) -> Response {
  host = Host { company: admin.company, name }.key()
  database.write(request, admin.caller, (state, _) => {
    if not state.marks.has(host) { fail error.not_found() }
    state.marks.remove(host)
    http.empty(204)
  })
}
