// Each test breaks a rule in `State.rules` on purpose, so that it's noticed if the rule is
// weakened.

const ann: Str = "admin:a:ann"
const bo: Str = "admin:b:bo"
const date = Date { year: 2027, month: 3, day: 6 }

fn name(text: Str) -> Name { Name.read(text) else panic("that's a name") }
fn approval() -> Approval { Approval { by: "someone", at: Moment.epoch() } }

// a.db is alone in move "m", in an approved wave with room for two. a.web is in no move.
fn estate(phase: Phase) -> State {
  var state = State {}
  weekend = Weekend { starts: date.start_of_day(), ends: date.start_of_day() + 48h }
  state.waves.put(date, Wave {
    weekend,
    capacity: 2,
    revision: "1",
    approval_a: approval(),
    approval_b: approval(),
  })

  state.moves.put("m", Move { wave: date, phase })
  state.machines.put("a.db", Machine { company: :a, key_hash: "1", move: "m" })
  state.machines.put("a.web", Machine { company: :a, key_hash: "2" })
  state.reports.put("a.db", Report {
    company: :a,
    hosts: [Host { company: :a, name: name("db") }],
    connections: [],
  })

  state
}

fn allows(phase: Phase, user: Str, change: fn(edit State)) -> Bool {
  allows_from(estate(phase), user, change)
}

fn allows_from(before: State, user: Str, change: fn(edit State)) -> Bool {
  var after = copy before, tx = saved_state.fake_tx(user, date.start_of_day())
  change(edit after)
  saved_state.run_rules(before, after, edit tx)
  tx.broken_rule is none
}

fn State.edit_db(edit self, change: fn(edit Machine)) { _ = @machines.update("a.db", change) }
fn State.edit_wave(edit self, change: fn(edit Wave)) { _ = @waves.update(date, change) }
fn State.set_phase(edit self, phase: Phase) { @moves.put("m", Move { wave: date, phase }) }

fn State.tie_db_to_stranger(edit self) {
  tie = Connection { to: Host { company: :b, name: name("db") }, port: 1, bridgeable: false }
  _ = @reports.update("a.db", report => report.connections.push(tie))
}

test "nobody speaks for someone else" {
  user = each(ann, bo, "a.db", "a.web", "")
  expect allows(:booked, user, state => state.edit_db(db => db.key_hash = "3")) == (user == ann)
  expect allows(:booked, user, state => state.machines.remove("a.web")) == (user == ann)
  expect allows(:booked, user, state => state.renames.put(("a", "db"), name("x"))) == (user == ann)
  expect allows(:booked, user, state => state.edit_db(db => db.progress = :ready("x")))
    == (user == "a.db")
  expect allows(:booked, user, state => state.reports.remove("a.db"))
    == (user == ann or user == "a.db")

  forged = Approval { ..approval(), by: user }
  expect allows(:booked, user, state => state.edit_wave(wave => wave.approval_a = forged))
    == (user == ann)
  expect allows(:booked, user, state => state.edit_wave(wave => wave.approval_b = forged))
    == (user == bo)
}

test "only its company changes a machine's window, which goes when the machine does" {
  user = each(ann, bo, "a.web", "")
  expect allows(:booked, user, state => state.windows.put("a.web", Window {})) == (user == ann)

  var before = estate(:booked)
  before.windows.put("a.web", Window {})
  expect allows_from(before, user, state => state.windows.remove("a.web")) == (user == ann)
  expect not allows_from(before, ann, state => state.machines.remove("a.web"))
}

test "only its company changes a machine's application, which it leaves when it's retired" {
  (user, company) = (each(ann, bo, "a.web", ""), each(Company.all))
  shop = Application { company, name: "shop" }
  expect allows(:booked, user, state => state.applications.put("a.web", shop))
    == (user == ann and company == :a)

  var before = estate(:booked)
  before.applications.put("a.web", shop)
  expect allows_from(before, user, state => state.applications.remove("a.web")) == (user == ann)
  expect not allows_from(before, ann, state => state.machines.remove("a.web"))
}

test "only a name's company marks it, or removes its mark" {
  (user, company) = (each(ann, bo, "a.db", ""), each("a", "b"))
  is_own = user == if company == "a" { ann } else { bo }
  expect allows(:booked, user, state => state.marks.put((company, "nas"), Mark {})) == is_own

  var before = estate(:booked)
  before.marks.put((company, "nas"), Mark {})
  expect allows_from(before, user, state => state.marks.remove((company, "nas"))) == is_own
}

test "a change to a mark changes nothing else" {
  (is_marked, other) = (each(true, false), each(0..7))
  is_allowed = allows(:booked, ann, state => {
    if is_marked { state.marks.put(("a", "nas"), Mark {}) }
    match other {
      0 => state.edit_db(db => db.move = none)
      1 => state.reports.remove("a.db")
      2 => state.renames.put(("a", "db"), name("x"))
      3 => state.edit_wave(wave => wave.approval_a = none)
      4 => state.moves.put("m", Move { wave: date, check_at: date.start_of_day() })
      5 => state.windows.put("a.db", Window {})
      else => state.applications.put("a.db", Application { company: :a, name: "shop" })
    }
  })

  expect is_allowed == not is_marked
}

test "nobody takes back what someone else said" {
  user = each(ann, bo, "a.db", "a.web", "")
  expect allows(:booked, user, state => state.edit_wave(wave => wave.approval_a = none))
    == (user == ann)
  expect allows(:booked, user, state => state.edit_wave(wave => wave.approval_b = none))
    == (user == bo)

  var ready = estate(:booked)
  ready.edit_db(db => db.progress = :ready("x"))
  expect allows_from(ready, user, state => state.edit_db(db => db.progress = :idle))
    == (user == "a.db")
}

test "a machine's readiness lapses with its setup, and not with another's" {
  var ready = estate(:booked)
  ready.edit_db(db => db.progress = :ready("x"))
  (renamed, is_cleared) = (each("db", "web"), each(true, false))
  is_allowed = allows_from(ready, ann, state => {
    state.renames.put(("a", renamed), name("x"))
    if is_cleared { state.edit_db(db => db.progress = :idle) }
  })

  expect is_allowed == (is_cleared == (renamed == "db"))
}

test "an agent can't change a wave, or claim a name of the other company's" {
  user = each(ann, bo, "a.db", "")
  expect allows(:booked, user, state => state.edit_wave(wave => wave.capacity = 3))
    == (user == ann or user == bo)

  (company, network) = (each(Company.all), each(Company.all))
  report = Report { company, hosts: [Host { company: network, name: name("x") }], connections: [] }
  expect allows(:booked, "a.db", state => state.reports.put("a.db", report))
    == (company == :a and network == :a)
}

test "an agent may say that a tie can be bridged, but only its company may drop it" {
  var before = estate(:booked)
  before.tie_db_to_stranger()
  (user, port) = (each(ann, "a.db"), each(1, 2))
  is_allowed = allows_from(before, user, state => {
    _ = state.reports.update("a.db", report => {
      report.connections[0] = Connection { ..report.connections[0], port, bridgeable: true }
    })
  })

  expect is_allowed == (user == ann or port == 1)
}

test "a report may drop a name, unless that takes the last claimant from a tie" {
  var before = estate(:booked)
  db = Host { company: :a, name: name("db") }
  (bridgeable, is_shared) = (each(true, false), each(true, false))
  before.reports.put("a.web", Report {
    company: :a,
    hosts: if is_shared { [db] } else { [] },
    connections: [Connection { to: db, port: 1, bridgeable }],
  })

  nameless = Report { company: :a, hosts: [], connections: [] }
  expect allows_from(before, "a.db", state => state.reports.put("a.db", nameless))
    == (bridgeable or is_shared)
}

test "a machine joins only a group that hasn't started, in a wave with room and no approvals" {
  (is_cleared, is_revised, has_room) = (each(true, false), each(true, false), each(true, false))
  phase = each(Phase.all)
  is_allowed = allows(phase, ann, state => {
    _ = state.machines.update("a.web", web => { web.move = "m" })
    state.edit_wave(wave => {
      wave.approval_a = none
      if is_cleared { wave.approval_b = none }
      if is_revised { wave.revision = "2" }
      if not has_room { wave.capacity = 1 }
    })
  })

  expect is_allowed == (is_cleared and is_revised and has_room and phase == :booked)
}

test "a machine is booked only on a weekend that its window allows" {
  var before = estate(:booked)
  before.edit_wave(wave => { (wave.approval_a, wave.approval_b) = (none, none) })
  day = each(7, 8)
  before.windows.put("a.web", Window { avoid: [date.with_day(day)] })
  is_allowed = allows_from(before, ann, state => {
    _ = state.machines.update("a.web", web => { web.move = "m" })
    state.edit_wave(wave => wave.revision = "2")
  })

  expect is_allowed == (day == 8)
}

test "a move or a wave isn't removed from under its machines" {
  expect not allows(:booked, ann, state => state.moves.remove("m"))
  expect not allows(:booked, ann, state => state.waves.remove(date))
}

test "a group takes a step only once its members took the last, but can always go back" {
  expect not allows(
    :booked,
    "",
    state => state.set_phase(each(Phase.switching, :moved, :going_back)),
  )
  expect not allows(:switching, "", state => state.set_phase(:verifying))
  expect allows(:switching, "", state => state.set_phase(:going_back))
  next = each(Phase.verifying, :moved, :booked)
  is_allowed = allows(:switching, "a.db", state => {
    state.edit_db(db => db.progress = :switched)
    state.set_phase(next)
  })

  expect is_allowed == (next == :verifying)
}

test "a machine that has left keeps its move and its names" {
  phase = each(Phase.all)
  is_home = phase == :booked
  expect allows(phase, ann, state => state.edit_db(db => db.move = none)) == is_home
  expect allows(phase, ann, state => state.renames.put(("a", "db"), name("x"))) == is_home
  nameless = Report { company: :a, hosts: [], connections: [] }
  expect allows(phase, "a.db", state => state.reports.put("a.db", nameless)) == is_home
}

test "no rename takes a name that a machine has left with" {
  phase = each(Phase.all)
  var before = estate(phase)
  web = Host { company: :a, name: name("web") }
  before.reports.put("a.web", Report { company: :a, hosts: [web], connections: [] })
  expect allows_from(before, ann, state => state.renames.put(web.key(), name("db")))
    == (phase == :booked)
}

test "a group's next look may be put off, but not brought forward" {
  var before = estate(:booked)
  before.moves.put("m", Move { wave: date, check_at: date.start_of_day() })
  delay = each(-1m, 1m)
  moved = Move { wave: date, check_at: date.start_of_day() + delay }
  expect allows_from(before, "a.db", state => state.moves.put("m", moved)) == (delay == 1m)
}

test "a group that's ready starts only if the gate lets it" {
  fingerprint = instructions.setup_of(estate(:booked), estate(:booked).report("a.db")).fingerprint()
  (is_tied, is_avoided) = (each(true, false), each(true, false))
  var before = estate(:booked)
  if is_avoided { before.windows.put("a.db", Window { avoid: [date] }) }
  is_allowed = allows_from(before, "a.db", state => {
    state.edit_db(db => db.progress = :ready(fingerprint))
    state.set_phase(:switching)
    if is_tied { state.tie_db_to_stranger() }
  })

  expect is_allowed == not (is_tied or is_avoided)
}

test "a group that's verified is done only if no tie leaves its wave" {
  is_tied = each(true, false)
  is_allowed = allows(:verifying, "a.db", state => {
    state.edit_db(db => db.progress = :verified)
    state.set_phase(:moved)
    if is_tied { state.tie_db_to_stranger() }
  })

  expect is_allowed == not is_tied
}
