// The stored data, and the rules that every change to it has to follow.
import error
import json { Json }
import time { Date }
import server/saved_state { Tx }
import server/store
import ./access
import ./calendar { Weekend }
import ./clashes
import ./gate
import ./instructions
import ./names { Company, Host, HostKey, Label, Name }
import ./terms

// The last step of its move that a machine's agent has confirmed. `ready` has the fingerprint of
// the setup that it prepared.
pub type Progress = idle | ready(Text) | switched | verified | went_back

pub const max_problem_size = 1_000

pub type Problem = Text where it.size <= max_problem_size

pub data Machine {
  company: Company,
  key_hash: Text,  // of its agent's key
  move: Text? = none,
  progress: Progress = :idle,
  problem: Problem? = none,  // why it last failed
}

pub data MachineIndexes {
  key: store.Index<Text>,
  company: store.Index<Text>,
  move: store.Index<Text>,
  confirmed: store.Index<(Text, Text)>,  // by move and phase, to count a large group quickly
}

MachineIndexes is store.Indexes<Text, Machine> {
  fn add_keys(edit self, _id: Text, machine: Machine) {
    @key.add_unique(machine.key_hash)
    @company.add(machine.company.name)
    move = machine.move else return
    @move.add(move)
    if confirmed_phase(machine.progress) is some(phase) { @confirmed.add((move, phase.name)) }
  }
}

pub type AvoidedDates = List<Date> where it.size <= 100

// When a machine may move. Both bounds are inclusive.
pub data Window is Json {
  not_before: Date? = none,
  not_after: Date? = none,
  avoid: AvoidedDates? = none,
} where are_in_order(not_before, not_after), "not_before can't be later than not_after"

fn are_in_order(first: Date?, last: Date?) -> Bool {
  (first else return true) <= (last else return true)
}

// Whether the window allows the weekend that begins on this date.
pub fn Window.allows(self, date: Date) -> Bool {
  claim result == terms.is_in_window(self, date)

  day = date.day_number()
  (@not_before?.day_number() else day) <= day
    and day + 1 <= (@not_after?.day_number() else day + 1)
    and not (@avoid else []).any(it => it.day_number() == day or it.day_number() == day + 1)
}

// Each member of an application has a row that names it. So a machine is in at most one, and one
// that has no members doesn't exist.
pub data Application { company: Company, name: Label }

pub fn Application.key(self) -> (Text, Text) { (@company.name, @name) }

pub data ApplicationIndexes { members: store.Index<(Text, Text)> }

ApplicationIndexes is store.Indexes<Text, Application> {
  fn add_keys(edit self, _id: Text, application: Application) { @members.add(application.key()) }
}

pub type Port = Int where 1 <= it <= 65_535

// A connection reaches every machine that claims the name it's to.
pub data Connection { to: Host, port: Port, bridgeable: Bool }

pub data Report { company: Company, hosts: List<Host>, connections: List<Connection> }

// The names that the machine claims or calls. Some may come twice.
pub fn Report.named_hosts(self) -> List<Host> { @hosts + @connections.map(it => it.to) }

// The names that it calls by a connection that can't be bridged.
pub fn Report.tied_hosts(self) -> List<Host> {
  @connections.filter(it => not it.bridgeable).map(it => it.to)
}

pub data ReportIndexes {
  claims: store.Index<HostKey>,
  ties: store.Index<HostKey>,  // what it calls by a connection that can't be bridged
  calls: store.Index<HostKey>,
  entries: store.Index<Text>,  // adds up each company's names and connections
}

ReportIndexes is store.Indexes<Text, Report> {
  fn add_keys(edit self, _id: Text, report: Report) {
    claim every key: HostKey {
      @claims.has(key) == ((old @claims).has(key) or any it in report.hosts { it.key() == key })
    }

    claim every key: HostKey {
      @ties.has(key)
        == ((old @ties).has(key)
          or any it in report.connections { not it.bridgeable and it.to.key() == key })
    }

    claim every key: HostKey {
      @calls.has(key)
        == ((old @calls).has(key) or any it in report.connections { it.to.key() == key })
    }

    for host in report.hosts { @claims.add(host.key()) }
    for connection in report.connections {
      @calls.add(connection.to.key())
      if not connection.bridgeable { @ties.add(connection.to.key()) }
    }

    @entries.add_amount(report.company.name, report.hosts.size + report.connections.size)
  }
}

pub data RenameIndexes { to: store.Index<Text> }

RenameIndexes is store.Indexes<HostKey, Name> {
  fn add_keys(edit self, _host: HostKey, name: Name) { @to.add(name.spelling) }
}

// Says that a name has been moved to the combined network by hand.
pub data Mark {}

pub type Capacity = Int where 1 <= it <= 10_000

pub data Approval is Json { by: Text, at: Moment }

pub data Wave {
  weekend: Weekend,
  capacity: Capacity,  // in machines
  revision: Text,      // An approval quotes this, so that nobody approves a list they haven't seen.
  approval_a: Approval? = none,
  approval_b: Approval? = none,
}

pub fn Wave.is_approved(self) -> Bool { @approval_a is not none and @approval_b is not none }

pub fn Wave.set_approval(edit self, company: Company, approval: Approval?) {
  match company {
    :a => @approval_a = approval
    :b => @approval_b = approval
  }
}

pub type Phase = booked | switching | verifying | moved | going_back
pub Phase is Json

table may_follow(was: Phase, now: Phase) -> Bool {
  :booked                            | :switching  => true
  :switching                         | :verifying  => true
  :verifying                         | :moved      => true
  :switching or :verifying or :moved | :going_back => true
  _                                  | _           => false
}

// Whether the change takes a group off its old network, or has its members told to switch.
table is_start(was: Phase?, now: Phase?) -> Bool {
  _               | none or :booked => false
  none or :booked | _               => true
  :switching      | :switching      => false
  _               | :switching      => true
  _               | _               => false
}

// The phase whose work a member has done.
pub table confirmed_phase(progress: Progress) -> Phase? {
  :idle      => none
  :ready(_)  => :booked
  :switched  => :switching
  :verified  => :verifying
  :went_back => :going_back
}

// One group's place in one wave. Its members are the machines that refer to it.
pub data Move { wave: Date, phase: Phase = :booked, check_at: Moment? = none }

pub fn Move.has_started(self) -> Bool { @phase != :booked }

pub data MoveIndexes { wave: store.Index<Date>, phase: store.Index<Text>, check: store.Due }

MoveIndexes is store.Indexes<Text, Move> {
  fn add_keys(edit self, _id: Text, move: Move) {
    @wave.add(move.wave)
    @phase.add(move.phase.name)
    @check.add(move.check_at)
  }
}

// A machine, its report, its window and its application are all kept under the machine's id.
pub type State {
  pub machines: store.Table<Text, Machine, store.InMemory, MachineIndexes> = store.Table(),
  pub reports: store.Table<Text, Report, store.InMemory, ReportIndexes> = store.Table(),
  pub renames: store.Table<HostKey, Name, store.InMemory, RenameIndexes> = store.Table(),
  pub waves: store.Table<Date, Wave> = store.Table(),  // by the weekend's first day
  pub moves: store.Table<Text, Move, store.InMemory, MoveIndexes> = store.Table(),
  pub windows: store.Table<Text, Window> = store.Table(),
  pub applications: store.Table<Text, Application, store.InMemory, ApplicationIndexes> =
    store.Table(),
  pub marks: store.Table<HostKey, Mark> = store.Table(),
}

pub State is store.Tables

pub const database = saved_state.Database<State>.new()

// These are for ids that were read from other rows.
pub fn State.machine(self, id: Str) -> Machine { @machines.get(id) else panic("no such machine") }
pub fn State.report(self, id: Str) -> Report { @reports.get(id) else panic("no such report") }
pub fn State.move(self, id: Str) -> Move { @moves.get(id) else panic("no such move") }
pub fn State.wave_of(self, move: Move) -> Wave { @waves.get(move.wave) else panic("no such wave") }

pub fn State.members(self, move: Str) -> List<Text> {
  claim every id: Text { result.has(id) == terms.is_member(self, id, move) }

  @machines.all_with_key(it => it.move, move).keys()
}

pub fn State.member_count(self, move: Str) -> Int { @machines.count_by(it => it.move, move) }

pub fn State.moves_in(self, wave: Date) -> List<Text> {
  @moves.all_with_key(it => it.wave, wave).keys()
}

pub fn State.is_leaving(self, move: Str) -> Bool {
  claim result == terms.is_leaving(self, move)

  @moves.get(move)?.phase is some(:switching | :verifying)
}

pub fn State.is_any_leaving(self) -> Bool {
  claim result == any id: Text { terms.is_leaving(self, id) }

  @moves.count_by(it => it.phase, Phase.switching.name) > 0
    or @moves.count_by(it => it.phase, Phase.verifying.name) > 0
}

pub fn State.is_step_confirmed(self, move: Str, phase: Phase) -> Bool {
  claim result == terms.have_all_confirmed(self, move, phase)

  confirmed_count = @machines.count_by(it => it.confirmed, (move, phase.name))
  member_count = @member_count(move)
  if member_count >= 1 << 50 {
    panic("a move is too small to reach the limit of `count_by`")
  }

  // Those that have confirmed are among the members, so if there are as many, they're the same.
  spec confirmed = @machines.rows_with(it => it.confirmed, (move, phase.name)).keys()
  spec members = @machines.rows_with(it => it.move, move).keys()
  prove every id: Text { members.has(id) == terms.is_member(self, id, move) }
  proof pigeonhole(confirmed, id => id, members)
  prove if terms.have_all_confirmed(self, move, phase) { members.size <= confirmed.size }

  confirmed_count == member_count
}

// Call this for the machines whose setup changes. They may begin on the new one, so they aren't
// ready even if the old one comes back.
pub fn State.void_readiness(edit self, ids: [Text]) {
  claim every it: Text { @machines.row(it)?.move == (old @machines).row(it)?.move }

  for id in ids {
    machine = @machine(id)
    if machine.progress is :ready(_) { @machines.put(id, Machine { ..machine, progress: :idle }) }
  }
}

// Whether the machine has been told to leave its old network.
pub fn State.has_left(self, machine: Str) -> Bool {
  claim result == terms.has_left(self, machine)

  @machine(machine).move is some(id) and @move(id).has_started()
}

// Whether the machine is switching, verifying or done in this wave.
pub fn State.is_out_in(self, machine: Str, wave: Date) -> Bool {
  claim result == terms.is_out_in(self, machine, wave)

  move = @move(@machine(machine).move else return false)
  move.phase is :switching | :verifying | :moved and move.wave == wave
}

// A name can't change once a machine has taken it to the combined network, or it could clash there.
pub fn State.is_name_fixed(self, host: HostKey) -> Bool {
  claim result == any id: Text { terms.claims(self, id, host) and terms.has_left(self, id) }

  @claimants(host).any(id => @has_left(id))
}

pub fn State.has_user_left(self, host: HostKey) -> Bool {
  claim result == any id: Text { terms.is_user(self, id, host) and terms.has_left(self, id) }

  @users(host).any(id => @has_left(id))
}

pub fn State.is_allowed(self, machine: Str, wave: Date) -> Bool {
  claim result == terms.is_allowed(self, machine, wave)

  (@windows.get(machine) else return true).allows(wave)
}

// How many machines the wave has.
pub fn State.load(self, wave: Date) -> Int { @moves_in(wave).sum(id => @member_count(id)) }

pub fn State.claimants(self, host: HostKey) -> List<Text> {
  claim every id: Text { result.has(id) == terms.claims(self, id, host) }

  @reports.all_with_key(it => it.claims, host).keys()
}

// The machines that claim or call this name. Some may come twice.
pub fn State.users(self, host: HostKey) -> List<Text> {
  claim every id: Text { result.has(id) == terms.is_user(self, id, host) }

  @claimants(host) + @reports.all_with_key(it => it.calls, host).keys()
}

// The machines that call this name by a connection that can't be bridged.
pub fn State.tied_callers(self, host: HostKey) -> List<Text> {
  claim every id: Text { result.has(id) == terms.is_tied_to(self, id, host) }

  @reports.all_with_key(it => it.ties, host).keys()
}

fn State.has_tie(self, host: HostKey) -> Bool {
  claim result == any id: Text { terms.is_tied_to(self, id, host) }

  @reports.count_by(it => it.ties, host) > 0
}

pub fn State.is_claimed(self, host: HostKey) -> Bool {
  claim result == terms.is_claimed(self, host)

  @reports.count_by(it => it.claims, host) > 0
}

pub fn State.is_used(self, host: HostKey) -> Bool {
  claim result == terms.is_used(self, host)

  @is_claimed(host) or @reports.count_by(it => it.calls, host) > 0 or @marks.has(host)
}

// The machines to which a change gives a different setup.
fn new_setups(before: State, after: State) -> Set<Text> {
  var found = Set<Text>()
  _ = after.renames.all_changes(before.renames, (host, _, _) => {
    found.extend(after.users(host))
    true
  })

  _ = after.reports.all_changes(before.reports, (id, was, now) => {
    earlier = was.map(report => instructions.setup_of(before, report))
    if earlier != now.map(report => instructions.setup_of(after, report)) { found.add(id) }
    true
  })

  found
}

pub State is saved_state.Stored {
  fn rules(before: State, after: State, edit tx: Tx) {
    State { machines, reports, renames, waves, moves, windows, applications, marks } = after
    by = access.company_of_admin(tx.user_id)

    only_own_machines = machines.all_changes(before.machines, (_, was, now) => {
      was?.key_hash == now?.key_hash and was?.company == now?.company
        or (was?.company else by) == by and (now?.company else by) == by
    })

    tx.guard_rule("only its company enrolls, rekeys or retires a machine", only_own_machines)

    only_own_windows = windows.all_changes(before.windows, (id, _, _) => {
      by is not none and before.machines.get(id)?.company == by
    })

    tx.guard_rule("only its company changes a machine's window", only_own_windows)

    only_own_applications = applications.all_changes(before.applications, (id, _, now) => {
      by is not none and before.machines.get(id)?.company == by and (now?.company else by) == by
    })

    tx.guard_rule("only its company changes a machine's application", only_own_applications)

    leaves_nothing = machines.all_changes(before.machines, (id, _, now) => {
      now is not none or not (windows.has(id) or applications.has(id))
    })

    tx.guard_rule("a retired machine leaves no window or application", leaves_nothing)

    outdated = new_setups(before, after)
    prepares_again = outdated.all(id => machines.get(id)?.progress is not some(:ready(_)))
    tx.guard_rule("a machine whose setup changes is no longer ready", prepares_again)

    only_own_progress = machines.all_changes(before.machines, (id, was, now) => {
      machine = now else return true
      if was is some(earlier) and earlier.move == machine.move {
        has_lapsed =
          outdated.has(id) and earlier.progress is :ready(_) and machine.progress is :idle
        machine.progress == earlier.progress or id == tx.user_id or has_lapsed
      } else {
        machine.progress is :idle
      }
    })

    tx.guard_rule("only its agent answers for a machine, and for one move", only_own_progress)

    only_own_reports = reports.all_changes(before.reports, (id, was, _) => {
      id == tx.user_id or (was is not none and was?.company == by)
    })

    tx.guard_rule("only its agent or its company changes a report", only_own_reports)

    ties_stay = by is not none or reports.all_changes(before.reports, (_, was, now) => {
      listed = Set.of((now?.connections else []).map(it => (it.to, it.port)))
      (was?.connections else []).all(it => it.bridgeable or listed.has((it.to, it.port)))
    })

    tx.guard_rule("an agent doesn't end a tie by leaving it out", ties_stay)

    claimants_stay = reports.all_changes(before.reports, (_, was, now) => {
      earlier = was else return true
      now is none
        or earlier.hosts.all(host => after.is_claimed(host.key()) or not after.has_tie(host.key()))
    })

    keeps_claimants =
      tx.keeps_rule("a report never takes the last claimant from a tie", claimants_stay)
    proved require keeps_claimants

    only_own_claims = reports.all_changes(before.reports, (id, _, now) => {
      report = now else return true
      machines.get(id)?.company == report.company
        and report.hosts.all(host => host.company == report.company)
    })

    tx.guard_rule("a machine claims names only on its company's network", only_own_claims)

    only_own_names =
      renames.all_changes(before.renames, ((company, _), _, _) => by?.name == company)
    tx.guard_rule("a company renames only its own names", only_own_names)

    only_own_marks = marks.all_changes(before.marks, ((company, _), _, _) => by?.name == company)
    tx.guard_rule("only a name's company marks it, or removes its mark", only_own_marks)

    // Bookings, approvals, readiness and instructions all come from the other tables.
    only_marks = marks.all_changes(before.marks, (_, _, _) => false)
      or (machines.all_changes(before.machines, (_, _, _) => false)
        and reports.all_changes(before.reports, (_, _, _) => false)
        and renames.all_changes(before.renames, (_, _, _) => false)
        and waves.all_changes(before.waves, (_, _, _) => false)
        and moves.all_changes(before.moves, (_, _, _) => false)
        and windows.all_changes(before.windows, (_, _, _) => false)
        and applications.all_changes(before.applications, (_, _, _) => false))

    marks_alone = tx.keeps_rule("a change to a mark changes nothing else", only_marks)
    proved require marks_alone

    only_own_approvals = waves.all_changes(before.waves, (_, was, now) => {
      // An approval lapses when the wave is revised or removed.
      is_revised = now?.revision != was?.revision
      by is not none
        and (by == :a
          or now?.approval_a == was?.approval_a
          or (is_revised and now?.approval_a is none))
        and (by == :b
          or now?.approval_b == was?.approval_b
          or (is_revised and now?.approval_b is none))
    })

    tx.guard_rule(
      "only administrators change a wave, and each approves for one company",
      only_own_approvals,
    )

    // So whoever is in a group that has started went through the gate with it, and whoever is in an
    // approved wave was there when it was approved.
    joins_unapproved = machines.all_new_values(
      before.machines,
      machine => machine.move,
      booking => {
        id = booking else return true
        move = moves.get(id) else return false
        wave = waves.get(move.wave)
        not move.has_started() and wave?.approval_a is none and wave?.approval_b is none
      },
    )

    joins_in_time = tx.keeps_rule(
      "a machine joins only a group that's unapproved and hasn't started",
      joins_unapproved,
    )
    proved require joins_in_time

    joins_revised = machines.all_new_values(
      before.machines,
      machine => machine.move,
      booking => {
        id = booking else return true
        move = moves.get(id) else return false
        waves.get(move.wave) is some(wave)
          and wave.revision != before.waves.get(move.wave)?.revision
      },
    )

    tx.guard_rule("a wave that gains a machine gets a new revision", joins_revised)

    joins_in_window = machines.all_changes(before.machines, (id, was, now) => {
      booking = now?.move else return true
      was?.move == booking or (moves.get(booking) is some(move) and after.is_allowed(id, move.wave))
    })

    tx.guard_rule("a machine is booked only on a weekend that its window allows", joins_in_window)

    keeps_its_wave = moves.all_changes(before.moves, (id, was, now) => {
      move = now else return after.member_count(id) == 0
      waves.has(move.wave) and (was is none or was?.wave == move.wave)
    })

    tx.guard_rule("a move stays in its wave for as long as it has members", keeps_its_wave)

    // By the last two rules, a wave's row changes whenever the wave gains a machine.
    has_room = waves.all_changes(before.waves, (date, _, now) => {
      after.load(date) <= (now?.capacity else 0)
    })

    tx.guard_rule("a wave has room for its machines", has_room)

    in_order = moves.all_changes(before.moves, (id, was, now) => match (was?.phase, now?.phase) {
      (some(from), some(to)) => from == to
        or (may_follow(from, to) and (to is :going_back or after.is_step_confirmed(id, from)))
      (none, phase) => phase == :booked
      (some(_), none) => true
    })

    tx.guard_rule("a group takes each step only once all its members took the last", in_order)

    // The gate reads all of a group's reports, and other writers wait for it.
    waits_its_turn = moves.all_changes(before.moves, (_, was, now) => {
      (now?.check_at else return true) >= (was?.check_at else return true)
    })

    tx.guard_rule("a group's next look is never brought forward", waits_its_turn)

    passed_gate = moves.all_changes(before.moves, (id, was, now) => {
      not is_start(was?.phase, now?.phase) or gate.holds(after, id, tx.now).is_clear()
    })

    starts_by_gate = tx.keeps_rule("a group starts only when nothing holds it", passed_gate)
    proved require starts_by_gate

    finished_together = moves.all_changes(before.moves, (id, was, now) => {
      now?.phase != :moved or was?.phase == :moved or gate.may_finish(after, id)
    })

    ends_together =
      tx.keeps_rule("a group is done only if no tie leaves its wave", finished_together)
    proved require ends_together

    // The last member to go back is released in the change that its agent makes.
    comes_back = machines.all_changes(before.machines, (id, was, now) => {
      move = was?.move else return true
      now is none or now?.move == move or match before.move(move).phase {
        :booked => true
        :going_back => was?.progress == :went_back or id == tx.user_id
        :switching | :verifying | :moved => false
      }
    })

    tx.guard_rule("a machine that has left is in its move until it has gone back", comes_back)

    names_stay = reports.all_changes(before.reports, (id, was, now) => {
      now is none or was?.hosts == now?.hosts or not after.has_left(id)
    })

    renames_stay =
      renames.all_changes(before.renames, (host, _, _) => not after.is_name_fixed(host))
    keeps_names =
      tx.keeps_rule("a machine that has left keeps its names", names_stay and renames_stay)
    proved require keeps_names

    // The gate can't hold a machine that has left, so no rename may put its names in doubt.
    names_differ =
      renames.all_changes(before.renames, (host, _, _) => not clashes.is_ambiguous(after, host))
    stays_settled =
      tx.keeps_rule("renames keep the combined network's names distinct", names_differ)
    proved require stays_settled
  }

  // An agent's key may be replaced while one of its requests is waiting to save.
  fn check_caller(self, user: saved_state.AppUser, _now: Moment) {
    hash = user.key_hash else return
    if @machines.find(it => it.key, hash) is none { fail error.new(401, code: "key_revoked") }
  }
}
