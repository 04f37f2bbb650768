// Plans generated estates over several waves, and judges each plan by the rules in NOTES.md. It
// works out the sets and their choices for itself, and calls none of the planner's helpers.
import random { Rng }
import time { Date }
import server/saved_state
import ./calendar { Weekend }
import ./names { Host, Name }
import ./plan
import ./state { Application, Approval, Connection, Machine, Report, State, Wave, Window }

const machine_count = 10
const week_count = 4

type Who = Int where 0 <= it < machine_count
type Week = Int where 0 <= it < week_count

data Facts { tie: Who?, shop: Int?, avoids: List<Week> }

// Ties and applications are rare enough that there are usually several sets.
fn draw_facts(edit rng: Rng) -> Facts {
  Facts {
    tie: if rng.chance(0.2) { Who(rng.below(machine_count)) } else { none },
    shop: if rng.chance(0.25) { rng.below(3) } else { none },
    avoids: if rng.chance(0.5) { rng.sample(weeks(), Size(rng.between(1, 3))) } else { [] },
  }
}

fn id_of(who: Who) -> Text { "a.{who}" }

fn host_of(who: Int) -> Host {
  Host { company: :a, name: Name.read("m{who}") else panic("a name") }
}

fn date_of(week: Int, day: Int = 0) -> Date {
  Date { year: 2027, month: 3, day: 6 }.plus_days(7 * week + day) else panic("soon")
}

fn everyone() -> List<Who> { List.filled_by(machine_count, who => Who(who)) }
fn weeks() -> List<Week> { List.filled_by(week_count, week => Week(week)) }

type Estate {
  state: State = State {},
  facts: Map<Who, Facts> = Map(),
  now: Moment = Moment.epoch(),
}

fn Estate.describe(edit self, who: Who, facts: Facts) {
  id = id_of(who)
  @facts[who] = facts
  if not @state.machines.has(id) {
    @state.machines.put(id, Machine { company: :a, key_hash: id })
  }

  var connections = List<Connection>()
  if facts.tie is some(other) {
    connections.push(Connection { to: host_of(other), port: 1, bridgeable: false })
  }

  @state.reports.put(id, Report { company: :a, hosts: [host_of(who)], connections })
  @state.applications.remove(id)
  if facts.shop is some(shop) {
    @state.applications.put(id, Application { company: :a, name: "shop{shop}" })
  }

  @state.windows.put(id, Window { avoid: facts.avoids.map(week => date_of(week, who % 2)) })
}

fn Estate.change(edit self, edit rng: Rng) {
  (who, week) = (Who(rng.below(machine_count)), Week(rng.below(week_count)))
  approval = Approval { by: "someone", at: Moment.epoch() }
  match rng.below(9) {
    0 | 1 => @describe(who, draw_facts(edit rng))
    2 => @describe(who, Facts { ..@facts[who], avoids: weeks().filter(it => it != week) })
    3 => @describe(who, Facts { ..@facts[who], avoids: [@week_of(who) else week] })
    4 => _ = @state.waves.update(date_of(week), wave => { wave.capacity += 1 })
    5 => _ = @state.waves.update(date_of(week), wave => {
      (wave.approval_a, wave.approval_b) = (approval, approval)
    })
    6 => _ = @state.waves.update(date_of(week), wave => { wave.approval_b = none })
    // One tie ends and another begins, so a move may come to have several groups.
    7 => if rng.choice(everyone().filter(it => @facts[it].tie is not none)) is some(caller) {
      @describe(caller, Facts { ..@facts[caller], tie: who })
    }
    _ => if @move_of(who) is some(move) {
      _ = @state.moves.update(move, it => { it.phase = :moved })
    }
  }
}

fn Estate.wave(self, week: Week) -> Wave { @state.waves.get(date_of(week)) else panic("a wave") }
fn Estate.move_of(self, who: Who) -> Text? { @state.machine(id_of(who)).move }

fn Estate.week_of(self, who: Who) -> Week? {
  date = @state.move(try @move_of(who)).wave
  weeks().first_where(week => date_of(week) == date)
}

fn Estate.allows(self, who: Who, week: Week) -> Bool { not @facts[who].avoids.has(week) }

fn closure(who: Who, among: [Who], joins: fn(Who, Who) -> Bool) -> List<Who> {
  var found: List<Who> = [who]
  for _ in among {
    found = among.filter(other => found.any(it => it == other or joins(it, other)))
  }

  found
}

fn Estate.are_tied(self, one: Who, other: Who) -> Bool {
  @facts[one].tie == other or @facts[other].tie == one
}

fn Estate.group_of(self, who: Who) -> List<Who> {
  closure(who, everyone(), (one, other) => @are_tied(one, other))
}

// Only its own group's ties and windows can cost a machine its place in an approved wave.
fn Estate.is_left_alone(self, who: Who) -> Bool {
  week = @week_of(who) else return false
  @state.has_left(id_of(who))
    or (@wave(week).is_approved()
      and @group_of(who).all(it => @move_of(it) == @move_of(who) and @allows(it, week)))
}

// `booked` is the choice that had all of it before the plan.
data Expected { machines: List<Who>, choices: List<Week>, booked: Week? }

fn Estate.sets(self, alone: [Who]) -> List<Expected> {
  free = everyone().filter(who => not @group_of(who).any(it => alone.has(it)))
  free.filter_map(who => {
    machines = closure(who, free, (one, other) => {
      @are_tied(one, other) or (@facts[one].shop is some(shop) and @facts[other].shop == shop)
    })

    choices = weeks().filter(week => {
      not @wave(week).is_approved() and machines.all(it => @allows(it, week))
    })

    booked = choices.first_where(week => machines.all(it => @week_of(it) == week))
    if machines[0] == who { Expected { machines, choices, booked } } else { none }
  })
}

// The room that a wave has, apart from these machines.
fn Estate.room_beside(self, week: Week, machines: [Who]) -> Int {
  @wave(week).capacity - machines.count(who => @week_of(who) == week)
}

// Returns the waves that changed, and each entry of `left_out` as its ids and its reason.
fn Estate.plan(edit self, is_fresh: Bool) -> (List<Date>, Set<Text>) {
  before = copy @state
  @now += 1s  // Two fake changes at one moment may be given the same ids.
  var tx = saved_state.fake_tx("admin:a:ann", @now)
  outcome = plan.draft_plan(before, tx.now, is_fresh).carry_out(edit @state, edit tx)
  saved_state.run_rules(before, @state, edit tx)
  expect tx.broken_rule is none
  (outcome.changed_waves, Set.of(outcome.left_out.map(it => "{it.machines} {it.reason.name}")))
}

fn Estate.check_plan(edit self, is_fresh: Bool) {
  before = copy self
  alone = everyone().filter(who => @is_left_alone(who))
  sets = @sets(alone)
  (changed, left_out) = @plan(is_fresh)

  for who in alone { expect @move_of(who) == before.move_of(who) }
  for week in weeks() {
    expect @room_beside(week, everyone()) >= 0
    if before.wave(week).is_approved() or not changed.has(date_of(week)) {
      expect @wave(week) == before.wave(week)
    }

    is_same = everyone().all(who => {
      @move_of(who) == before.move_of(who) or not [@week_of(who), before.week_of(who)].has(week)
    })

    expect changed.has(date_of(week)) == not is_same
  }

  var reasons = Set<Text>()
  for who in everyone() {
    if alone.has(who) or sets.any(set => set.machines.has(who)) { continue }
    expect @move_of(who) is none
    reasons.add("{@group_of(who).filter(it => not alone.has(it)).map(id_of)} tied_to_moved_machine")
  }

  for set in sets {
    @check_set(set, sets, alone, is_fresh)
    if @week_of(set.machines[0]) is not none { continue }
    has_no_weekend = set.choices.is_empty() and weeks().any(it => not @wave(it).is_approved())
    reasons.add("{set.machines.map(id_of)} {if has_no_weekend { "no_weekend" } else { "no_room" }}")
  }

  expect left_out == reasons

  moves = everyone().map(who => @move_of(who))
  (changed_again, left_out_again) = @plan(false)
  expect changed_again.is_empty() and left_out_again == left_out
  expect everyone().map(who => @move_of(who)) == moves
}

fn Estate.check_set(self, set: Expected, sets: [Expected], alone: [Who], is_fresh: Bool) {
  week = @week_of(set.machines[0])
  for who in set.machines {
    expect @week_of(who) == week and @group_of(who).all(it => @move_of(it) == @move_of(who))
  }

  // It's left out only if no choice would hold it, even without the sets that have more.
  ahead = sets.filter(it => it.choices.size <= set.choices.size)
  if week is some(chosen) {
    expect set.choices.has(chosen)
  } else {
    rivals = alone + ahead.flat_map(it => it.machines)
    for choice in set.choices { expect @room_beside(choice, rivals) < set.machines.size }
  }

  // It's displaced only if it doesn't fit beside the sets that have fewer choices, and its equals
  // that were there too.
  if set.booked is some(booked) and week != booked and not is_fresh {
    rivals = ahead.filter(it => it.choices.size < set.choices.size or it.booked == booked)
    expect @room_beside(booked, alone + rivals.flat_map(it => it.machines)) < set.machines.size
  }
}

test "in any run of changes and plans, each plan follows the rules" (seed: Int) {
  set_time_limit(120s)
  var rng = random.new(seed), estate = Estate {}
  for who in everyone() { estate.describe(who, draw_facts(edit rng)) }
  for week in weeks() {
    starts = date_of(week).start_of_day()
    weekend = Weekend { starts, ends: starts + 48h }
    capacity = Size(rng.between(1, 4))
    estate.state.waves.put(date_of(week), Wave { weekend, capacity, revision: "first" })
  }

  for _ in 0..8 {
    for _ in 0..2 { estate.change(edit rng) }
    estate.check_plan(rng.chance(0.2))
  }
}
