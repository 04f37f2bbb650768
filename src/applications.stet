// The routes by which a company says which of its machines should be planned for one weekend.
import error
import json { Json }
import server/http { Request, Response }
import server/verbs { Verbs }
import ./access { Admin }
import ./machines
import ./names { Company, Label }
import ./state { database, Application, State }

pub fn add_routes(edit router: http.Router<Text>) {
  // One application may list all of a company's machines.
  router.with(http.Options { max_body: 2 << 20, cpu: 2s }, large => {
    large.read("GET /applications", list)
    large.write("PUT /applications/:name", set)
    large.write("DELETE /applications/:name", remove)
  })
}

data Listed is Json { company: Company, name: Label, machines: List<Text> }
data Applications is Json { applications: List<Listed> }

fn list(_: Admin, request: Request) -> Applications {
  database.read(request, state => {
    all = Set.of(state.applications.all().values()).keys().sorted_by(it => it.key())
    Applications {
      applications: all.map(it => {
        Listed { company: it.company, name: it.name, machines: members(state, it) }
      }),
    }
  })
}

fn members(state: State, application: Application) -> List<Text> {
  state.applications.all_with_key(it => it.members, application.key()).keys()
}

type Ids = List<Text> where not it.is_empty(), "can't be empty"
data Sent is Json { machines: Ids }

fn set(admin: Admin, request: Request, name: Label, sent: Sent) -> Response {
  application = Application { company: admin.company, name }
  ids = Set.of(sent.machines)
  database.write(request, admin.caller, (state, _) => {
    for id in ids { _ = machines.own_machine(state, admin, id) }
    for id in members(state, application) { state.applications.remove(id) }
    for id in ids {
      if state.applications.has(id) { fail error.conflict(code: "in_application") }
      state.applications.insert(id, application)
    }

    http.empty(204)
  })
}

fn remove(admin: Admin, request: Request, name: Label) -> Response {
  database.write(request, admin.caller, (state, _) => {
    ids = members(state, Application { company: admin.company, name })
    if ids.is_empty() { fail error.not_found() }
    for id in ids { state.applications.remove(id) }
    http.empty(204)
  })
}
