// The routes by which administrators manage their machines.
import codec
import error
import format
import json { Json }
import time { Date }
import server/auth
import server/http { Created, Reply, Request, Response }
import server/saved_state { Tx }
import server/verbs { Verbs }
import ./access { Admin }
import ./moves
import ./names { Company, HostKey, Label, Name }
import ./reports { SentConnection }
import ./state { database, Machine, State, Window }
import ./terms
import ./ties

const max_machines_per_company = 5_000

pub fn add_routes(edit router: http.Router<Text>) {
  router.write("POST /machines", add)
  router.read("GET /machines", list)
  router.read("GET /machines/:id", show)
  router.write("POST /machines/:id/key", replace_key)
  router.write("DELETE /machines/:id", retire)
}

data NewMachine is Json { label: Label }
data Enrolled is Json { id: Text }

fn add(admin: Admin, request: Request, new: NewMachine) -> Response {
  key = auth.new_token()
  id = names.machine_id(admin.company, new.label)
  response = database.write(request, admin.caller, (state, _) => {
    if state.machines.has(id) { fail error.conflict(code: "label_taken") }
    if state.machines.count_by(it => it.company, admin.company.name) >= max_machines_per_company {
      fail error.conflict(code: "too_many_machines")
    }

    state.machines.insert(id, Machine { company: admin.company, key_hash: codec.hex(key.hash) })
    Created(Enrolled { id }).respond()
  })

  response.with_token("key", key)
}

data Summary is Json { id: Text, company: Company, has_reported: Bool, wave: Date?, problem: Text? }

fn summary(state: State, id: Str, machine: Machine) -> Summary {
  Summary {
    id,
    company: machine.company,
    has_reported: state.reports.has(id),
    wave: machine.move.map(move => state.move(move).wave),
    problem: machine.problem,
  }
}

type PageSize = Int where 1 <= it <= 1_000
data Wanted is http.Query { from: Text = "", limit: PageSize = 200 }
data Page { machines: List<Summary>, next: Text? }
Page is Json { writes_null = true }

fn list(_: Admin, request: Request, wanted: Wanted) -> Page {
  database.read(request, state => {
    page = state.machines.all()
      .page(wanted.from, wanted.limit, (id, machine) => { some(summary(state, id, machine)) })

    Page { machines: page.items, next: page.next }
  })
}

data Details is Json {
  summary: format.Flat<Summary>,
  names: List<Name>,
  connections: List<SentConnection>,
  window: Window?,
}

fn show(_: Admin, request: Request, id: Str) -> Details {
  database.read(request, state => {
    machine = error.found(state.machines.get(id))
    report = state.reports.get(id)
    Details {
      summary: format.Flat(summary(state, id, machine)),
      names: (report?.hosts else []).map(host => host.name),
      connections: (report?.connections else []).map(it => SentConnection {
        to: it.to.name,
        company: it.to.company,
        port: it.port,
        bridgeable: it.bridgeable,
      }),
      window: state.windows.get(id),
    }
  })
}

// Both companies' administrators see every machine, but only its own can change it.
pub fn own_machine(state: State, admin: Admin, id: Str) -> Machine {
  machine = error.found(state.machines.get(id))
  if machine.company != admin.company { fail error.forbidden("That's the other company's.") }
  machine
}

fn replace_key(admin: Admin, request: Request, id: Str) -> Response {
  key = auth.new_token()
  response = database.write(request, admin.caller, (state, _) => {
    machine = own_machine(state, admin, id)
    state.machines.put(id, Machine { ..machine, key_hash: codec.hex(key.hash) })
    http.json_of(200, Enrolled { id })
  })

  response.with_token("key", key)
}

fn retire(admin: Admin, request: Request, id: Str) -> Response {
  database.write(request, admin.caller, (state, tx) => {
    machine = own_machine(state, admin, id)
    if machine.move is some(move) and state.move(move).phase is not (:booked | :moved) {
      fail error.conflict(code: "under_way")
    }

    remove(edit state, edit tx, id)
    http.empty(204)
  })
}

fn remove(edit state: State, edit tx: Tx, id: Str) {
  // No group carries on leaving while it's tied to a name that nobody claims any more.
  claim every move: Text, member: Text, host: HostKey {
    if terms.claims(old state, id, host)
        and terms.is_tied_to(state, member, host)
        and terms.is_member(state, member, move)
        and terms.is_leaving(state, move) {
      terms.is_claimed(state, host)
    }
  }

  (booking, hosts) = (state.machine(id).move, state.reports.get(id)?.hosts else [])
  state.machines.remove(id)
  state.reports.remove(id)
  state.windows.remove(id)
  state.applications.remove(id)
  if booking is some(move) {
    if state.member_count(move) == 0 {
      moves.release(edit state, move)
    } else {
      moves.advance(edit state, edit tx, move)
    }
  }

  moves.send_back_torn(edit state, edit tx, ties.torn_at_names(state, hosts))
}
