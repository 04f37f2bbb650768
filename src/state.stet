// The stored data, and the questions that are asked of it. Its rules are in rules.stet.
part rules

import error
import json { Json }
import time { Date }
import server/saved_state { Tx }
import server/store
import ./access
import ./calendar { Weekend }
import ./clashes
import ./gate
import ./instructions
import ./names { Company, Host, HostKey, Label, Name }
import ./terms
import ./ties

// The last step of its move that a machine's agent has confirmed. `ready` has the fingerprint of
// the setup that it prepared.
pub type Progress = idle | ready(Text) | switched | verified | went_back

pub const max_problem_size = 1_000

pub type Problem = Text where it.size <= max_problem_size

pub data Machine {
  company: Company,
  key_hash: Text,  // of its agent's key
  move: Text? = none,
  progress: Progress = :idle,
  problem: Problem? = none,  // why it last failed
}

pub data MachineIndexes {
  key: store.Index<Text>,
  company: store.Index<Text>,
  move: store.Index<Text>,
  confirmed: store.Index<(Text, Text)>,  // by move and phase, to count a large group quickly
}

MachineIndexes is store.Indexes<Text, Machine> {
  fn add_keys(edit self, _id: Text, machine: Machine) {
    @key.add_unique(machine.key_hash)
    @company.add(machine.company.name)
    move = machine.move else return
    @move.add(move)
    if confirmed_phase(machine.progress) is some(phase) { @confirmed.add((move, phase.name)) }
  }
}

pub type AvoidedDates = List<Date> where it.size <= 100

// When a machine may move. Both bounds are inclusive.
pub data Window is Json {
  not_before: Date? = none,
  not_after: Date? = none,
  avoid: AvoidedDates? = none,
} where are_in_order(not_before, not_after), "not_before can't be later than not_after"

fn are_in_order(first: Date?, last: Date?) -> Bool {
  (first else return true) <= (last else return true)
}

// Whether the window allows the weekend that begins on this date.
pub fn Window.allows(self, date: Date) -> Bool {
  claim result == terms.is_in_window(self, date)

  day = date.day_number()
  (@not_before?.day_number() else day) <= day
    and day + 1 <= (@not_after?.day_number() else day + 1)
    and not (@avoid else []).any(it => it.day_number() == day or it.day_number() == day + 1)
}

// Each member of an application has a row that names it. So a machine is in at most one, and one
// that has no members doesn't exist.
pub data Application { company: Company, name: Label }

pub fn Application.key(self) -> (Text, Text) { (@company.name, @name) }

pub data ApplicationIndexes { members: store.Index<(Text, Text)> }

ApplicationIndexes is store.Indexes<Text, Application> {
  fn add_keys(edit self, _id: Text, application: Application) { @members.add(application.key()) }
}

pub type Port = Int where 1 <= it <= 65_535

// A connection reaches every machine that claims the name it's to.
pub data Connection { to: Host, port: Port, bridgeable: Bool }

pub data Report { company: Company, hosts: List<Host>, connections: List<Connection> }

// What it adds to its company's total in the index `entries`.
pub fn Report.entry_count(self) -> Int { @hosts.size + @connections.size }

// The names that the machine claims or calls. Some may come twice.
pub fn Report.named_hosts(self) -> List<Host> { @hosts + @connections.map(it => it.to) }

// The names that it calls by a connection that can't be bridged.
pub fn Report.tied_hosts(self) -> List<Host> {
  @connections.filter(it => not it.bridgeable).map(it => it.to)
}

pub data ReportIndexes {
  claims: store.Index<HostKey>,
  ties: store.Index<HostKey>,  // what it calls by a connection that can't be bridged
  calls: store.Index<HostKey>,
  entries: store.Index<Text>,  // adds up each company's names and connections
}

ReportIndexes is store.Indexes<Text, Report> {
  fn add_keys(edit self, _id: Text, report: Report) {
    claim every key: HostKey {
      @claims.has(key) == ((old @claims).has(key) or any it in report.hosts { it.key() == key })
    }

    claim every key: HostKey {
      @ties.has(key)
        == ((old @ties).has(key)
          or any it in report.connections { not it.bridgeable and it.to.key() == key })
    }

    claim every key: HostKey {
      @calls.has(key)
        == ((old @calls).has(key) or any it in report.connections { it.to.key() == key })
    }

    for host in report.hosts { @claims.add(host.key()) }
    for connection in report.connections {
      @calls.add(connection.to.key())
      if not connection.bridgeable { @ties.add(connection.to.key()) }
    }

    @entries.add_amount(report.company.name, report.hosts.size + report.connections.size)
  }
}

pub data RenameIndexes { to: store.Index<Text> }

RenameIndexes is store.Indexes<HostKey, Name> {
  fn add_keys(edit self, _host: HostKey, name: Name) { @to.add(name.spelling) }
}

// Says that a name has been moved to the combined network by hand.
pub data Mark {}

pub type Capacity = Int where 1 <= it <= 10_000

pub data Approval is Json { by: Text, at: Moment }

pub data Wave {
  weekend: Weekend,
  capacity: Capacity,  // in machines
  revision: Text,      // An approval quotes this, so that nobody approves a list they haven't seen.
  approval_a: Approval? = none,
  approval_b: Approval? = none,
}

pub fn Wave.is_approved(self) -> Bool { @approval_a is not none and @approval_b is not none }

pub fn Wave.set_approval(edit self, company: Company, approval: Approval?) {
  match company {
    :a => @approval_a = approval
    :b => @approval_b = approval
  }
}

pub type Phase = booked | switching | verifying | moved | going_back
pub Phase is Json

// The phase whose work a member has done.
pub table confirmed_phase(progress: Progress) -> Phase? {
  :idle      => none
  :ready(_)  => :booked
  :switched  => :switching
  :verified  => :verifying
  :went_back => :going_back
}

// One group's place in one wave. Its members are the machines that refer to it.
pub data Move { wave: Date, phase: Phase = :booked, check_at: Moment? = none }

pub fn Move.has_started(self) -> Bool { @phase != :booked }

pub data MoveIndexes { wave: store.Index<Date>, phase: store.Index<Text>, check: store.Due }

MoveIndexes is store.Indexes<Text, Move> {
  fn add_keys(edit self, _id: Text, move: Move) {
    @wave.add(move.wave)
    @phase.add(move.phase.name)
    @check.add(move.check_at)
  }
}

// A machine, its report, its window and its application are all kept under the machine's id.
pub type State {
  pub machines: store.Table<Text, Machine, store.InMemory, MachineIndexes> = store.Table(),
  pub reports: store.Table<Text, Report, store.InMemory, ReportIndexes> = store.Table(),
  pub renames: store.Table<HostKey, Name, store.InMemory, RenameIndexes> = store.Table(),
  pub waves: store.Table<Date, Wave> = store.Table(),  // by the weekend's first day
  pub moves: store.Table<Text, Move, store.InMemory, MoveIndexes> = store.Table(),
  pub windows: store.Table<Text, Window> = store.Table(),
  pub applications: store.Table<Text, Application, store.InMemory, ApplicationIndexes> =
    store.Table(),
  pub marks: store.Table<HostKey, Mark> = store.Table(),
}

pub State is store.Tables

pub const database = saved_state.Database<State>.new()

// These are for ids that were read from other rows.
pub fn State.machine(self, id: Str) -> Machine { @machines.get(id) else panic("no such machine") }
pub fn State.report(self, id: Str) -> Report { @reports.get(id) else panic("no such report") }
pub fn State.move(self, id: Str) -> Move { @moves.get(id) else panic("no such move") }
pub fn State.wave_of(self, move: Move) -> Wave { @waves.get(move.wave) else panic("no such wave") }

pub fn State.members(self, move: Str) -> List<Text> {
  claim every id: Text { result.has(id) == terms.is_member(self, id, move) }

  @machines.all_with_key(it => it.move, move).keys()
}

pub fn State.member_reports(self, move: Str) -> List<Report> {
  claim terms.are_reports_of(self, move, result)

  @members(move).map(id => @report(id))
}

pub fn State.member_count(self, move: Str) -> Int { @machines.count_by(it => it.move, move) }

pub fn State.moves_in(self, wave: Date) -> List<Text> {
  @moves.all_with_key(it => it.wave, wave).keys()
}

pub fn State.is_leaving(self, move: Str) -> Bool {
  claim result == terms.is_leaving(self, move)

  @moves.get(move)?.phase is some(:switching | :verifying)
}

pub fn State.is_any_leaving(self) -> Bool {
  claim result == any id: Text { terms.is_leaving(self, id) }

  @moves.count_by(it => it.phase, Phase.switching.name) > 0
    or @moves.count_by(it => it.phase, Phase.verifying.name) > 0
}

pub fn State.is_step_confirmed(self, move: Str, phase: Phase) -> Bool {
  claim result == terms.have_all_confirmed(self, move, phase)

  confirmed_count = @machines.count_by(it => it.confirmed, (move, phase.name))
  member_count = @member_count(move)
  if member_count >= 1 << 50 {
    panic("a move is too small to reach the limit of `count_by`")
  }

  // Those that have confirmed are among the members, so if there are as many, they're the same.
  spec confirmed = @machines.rows_with(it => it.confirmed, (move, phase.name)).keys()
  spec members = @machines.rows_with(it => it.move, move).keys()
  prove every id: Text { members.has(id) == terms.is_member(self, id, move) }
  proof pigeonhole(confirmed, id => id, members)
  prove if terms.have_all_confirmed(self, move, phase) { members.size <= confirmed.size }

  confirmed_count == member_count
}

// Call this for the machines whose setup changes. They may begin on the new one, so they aren't
// ready even if the old one comes back.
pub fn State.void_readiness(edit self, ids: [Text]) {
  claim every it: Text { @machines.row(it)?.move == (old @machines).row(it)?.move }

  for id in ids {
    machine = @machine(id)
    if machine.progress is :ready(_) { @machines.put(id, Machine { ..machine, progress: :idle }) }
  }
}

// Whether the machine has been told to leave its old network.
pub fn State.has_left(self, machine: Str) -> Bool {
  claim result == terms.has_left(self, machine)

  @machine(machine).move is some(id) and @move(id).has_started()
}

// Whether the machine is switching, verifying or done in this wave.
pub fn State.is_out_in(self, machine: Str, wave: Date) -> Bool {
  claim result == terms.is_out_in(self, machine, wave)

  move = @move(@machine(machine).move else return false)
  move.phase is :switching | :verifying | :moved and move.wave == wave
}

// A name can't change once a machine has taken it to the combined network, or it could clash there.
pub fn State.is_name_fixed(self, host: HostKey) -> Bool {
  claim result == any id: Text { terms.claims(self, id, host) and terms.has_left(self, id) }

  @claimants(host).any(id => @has_left(id))
}

pub fn State.has_user_left(self, host: HostKey) -> Bool {
  claim result == any id: Text { terms.is_user(self, id, host) and terms.has_left(self, id) }

  @users(host).any(id => @has_left(id))
}

pub fn State.is_allowed(self, machine: Str, wave: Date) -> Bool {
  claim result == terms.is_allowed(self, machine, wave)

  (@windows.get(machine) else return true).allows(wave)
}

// How many machines the wave has.
pub fn State.load(self, wave: Date) -> Int { @moves_in(wave).sum(id => @member_count(id)) }

pub fn State.claimants(self, host: HostKey) -> List<Text> {
  claim every id: Text { result.has(id) == terms.claims(self, id, host) }

  @reports.all_with_key(it => it.claims, host).keys()
}

// The machines that claim or call this name. Some may come twice.
pub fn State.users(self, host: HostKey) -> List<Text> {
  claim every id: Text { result.has(id) == terms.is_user(self, id, host) }

  @claimants(host) + @reports.all_with_key(it => it.calls, host).keys()
}

// The machines that call this name by a connection that can't be bridged.
pub fn State.tied_callers(self, host: HostKey) -> List<Text> {
  claim every id: Text { result.has(id) == terms.is_tied_to(self, id, host) }

  @reports.all_with_key(it => it.ties, host).keys()
}

fn State.has_tie(self, host: HostKey) -> Bool {
  claim result == any id: Text { terms.is_tied_to(self, id, host) }

  @reports.count_by(it => it.ties, host) > 0
}

pub fn State.is_claimed(self, host: HostKey) -> Bool {
  claim result == terms.is_claimed(self, host)

  @reports.count_by(it => it.claims, host) > 0
}

pub fn State.is_used(self, host: HostKey) -> Bool {
  claim result == terms.is_used(self, host)

  @is_claimed(host) or @reports.count_by(it => it.calls, host) > 0 or @marks.has(host)
}
