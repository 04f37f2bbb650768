// Finds names that would mean two hosts on the combined network. A company settles such a clash by
// renaming its own side, so neither can take a name from the other.
import error
import json { Json }
import server/http { Request, Response }
import server/verbs { Verbs }
import ./access { Admin }
import ./names { Company, Host, HostKey, Name }
import ./state { database, State }
import ./terms

pub fn add_routes(edit router: http.Router<Text>) {
  router.read("GET /clashes", list)
  router.read("GET /renames", list_renames)
  router.write("PUT /renames/:name", rename)
  router.write("DELETE /renames/:name", undo_rename)
}

// How the host's name will be spelled on the combined network.
pub fn combined_name(state: State, host: HostKey) -> Text {
  claim result == terms.final_name(state, host)

  (_, old_name) = host
  if state.renames.get(host) is some(name) { name.spelling } else { old_name }
}

// The hosts other than `host` that will be called `name` on the combined network, and that are in
// use.
fn rivals(state: State, host: HostKey, name: Text) -> List<HostKey> {
  claim every it: HostKey {
    result.has(it)
      == (it != host and terms.is_used(state, it) and terms.will_be_called(state, it, name))
  }

  namesakes(state, host, name).filter(it => state.is_used(it))
}

// The same, whether or not they're in use.
fn namesakes(state: State, host: HostKey, name: Text) -> List<HostKey> {
  claim every it: HostKey {
    result.has(it) == (it != host and terms.will_be_called(state, it, name))
  }

  var found = state.renames.all_with_key(it => it.to, name).keys()
  found.push(("a", name))
  found.push(("b", name))
  found.filter(it => it != host and combined_name(state, it) == name)
}

// Two unclaimed names don't clash, even if they're marked, since both may be one public host.
pub fn has_clash(state: State, host: HostKey) -> Bool {
  claim result == terms.is_clashing(state, host)

  others = namesakes(state, host, combined_name(state, host))
  if state.is_claimed(host) { return others.any(it => state.is_used(it)) }
  others.any(it => state.is_claimed(it)) and state.is_used(host)
}

pub fn is_ambiguous(state: State, host: HostKey) -> Bool {
  claim result == terms.is_ambiguous(state, host)

  state.is_used(host) and rivals(state, host, combined_name(state, host))
    .any(rival => { state.has_user_left(host) or state.has_user_left(rival) })
}

// `name` is the one on the company's old network, which differs from the clash's after a rename.
// `machines` claim it, so there are none if it's only called or marked.
data Claim is Json { company: Text, name: Text, machines: List<Text> }
data Clash is Json { name: Text, claims: List<Claim> }
data Clashes is Json { clashes: List<Clash> }

fn list(_: Admin, request: Request) -> Clashes {
  database.read(request, state => {
    var hosts = Set<Host>()
    for row in state.reports.all() { hosts.extend(row.value().hosts) }

    // Every clash has a side that's claimed. Those that are only called or marked are among its
    // rivals.
    claimed = hosts.map(host => host.key()).filter(host => has_clash(state, host))
    sides = Set.of(claimed + claimed.flat_map(it => rivals(state, it, combined_name(state, it))))

    var by_name = Map<Text, List<Claim>>()
    for host in sides.keys().sorted_by(((company, _)) => company) {
      (company, name) = host
      side = Claim { company, name, machines: state.claimants(host) }
      by_name.get_or_insert(combined_name(state, host), []).push(side)
    }

    Clashes { clashes: by_name.keys().sorted().map(name => Clash { name, claims: by_name[name] }) }
  })
}

pub data Rename is Json { company: Text, name: Text, to: Name }
data Renames is Json { renames: List<Rename> }

fn list_renames(_: Admin, request: Request) -> Renames {
  database.read(request, state => {
    rows = state.renames.all().to_list()
    Renames { renames: rows.map((((company, name), to)) => Rename { company, name, to }) }
  })
}

data NewName is Json { to: Name }

fn rename(admin: Admin, request: Request, name: Name, new: NewName) -> Response {
  host = Host { company: admin.company, name }.key()
  database.write(request, admin.caller, (state, _) => {
    if not state.is_used(host) { fail error.not_found() }
    if new.to == name {
      fail error.bad_request("The new name has to differ from the old one.")
    }

    if state.is_name_fixed(host) { fail error.conflict(code: "names_fixed") }
    if not rivals(state, host, new.to.spelling).is_empty() {
      fail error.conflict(code: "name_taken")
    }

    set_rename(edit state, host, new.to)
    http.empty(204)
  })
}

fn undo_rename(admin: Admin, request: Request, name: Name) -> Response {
  host = Host { company: admin.company, name }.key()
  database.write(request, admin.caller, (state, _) => {
    if not state.renames.has(host) { fail error.not_found() }
    if state.is_name_fixed(host) { fail error.conflict(code: "names_fixed") }
    set_rename(edit state, host, none)
    http.empty(204)
  })
}

fn set_rename(edit state: State, host: HostKey, to: Name?) {
  if state.renames.get(host) == to { return }
  if to is some(name) { state.renames.put(host, name) } else { state.renames.remove(host) }
  state.void_readiness(state.users(host))
  if is_ambiguous(state, host) { fail error.conflict(code: "name_taken") }
}
