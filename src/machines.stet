// The routes by which administrators manage their machines.
import codec
import error
import json { Json }
import server/auth
import server/http { Created, Reply, Request, Response }
import server/verbs { Verbs }
import ./access { Admin }
import ./names { Label }
import ./state { database, Machine }

const max_machines_per_company = 5_000

pub fn add_routes(edit router: http.Router<Text>) { router.write("POST /machines", add) }

data NewMachine is Json { label: Label }
data Enrolled is Json { id: Text }

fn add(admin: Admin, request: Request, new: NewMachine) -> Response {
  key = auth.new_token()
  id = names.machine_id(admin.company, new.label)
  database
    .write(request, admin.caller, (state, _) => {
      if state.machines.has(id) { fail error.conflict(code: "label_taken") }
      if state.machines.count_by(it => it.company, admin.company.name) >= max_machines_per_company {
        fail error.conflict(code: "too_many_machines")
      }

      state.machines.insert(id, Machine { company: admin.company, key_hash: codec.hex(key.hash) })
      Created(Enrolled { id }).respond()
    })
    .with_token("key", key)
}
