// Plays generated migrations, and watches them as the agents and the network's engineers would.
// The model is written from the rules in NOTES.md, and calls none of the server's code.
import json { Json }
import time
import server/scenarios { TestClient, kill, start, wait }
import ./scene { ann, bo, enroll, with_server }

with scenarios

type Who = a1 | a2 | a3 | b1 | b2
type Side = a | b

// Each machine has a name of its own, and may also claim "db".
type Target = machine(Who) | db(Side)
data Call { to: Target, is_tie: Bool }
type Calls = List<Call> where it.size <= 2
data Facts { claims_db: Bool, calls: Calls }

type Action =
  | report(Who, Facts)
  | plan
  | approve(Side)
  | withdraw(Side)
  | rename_db(Side)
  | undo_rename(Side)
  | obey(Who)
  | all_obey
  | fail_step(Who)
  | recall(Who)
  | next_wave
  | crash

type Actions = List<Action> where it.size <= 14

// `place` is "home", "combined" or the id of the move that the machine is under way in.
// `prepared` is the setup that it last said it was ready for.
data Seen {
  claims_db: Bool = false,
  calls: List<Call> = [],
  place: Text = "home",
  prepared: Text? = none,
}

type World {
  agents: List<TestClient>,
  seen: List<Seen>,
  week: Int = 0,
  approvals: Set<Side> = Set(),
  renamed: Set<Side> = Set(),
}

fn Who.side(self) -> Side {
  if @name.starts_with("a") { :a } else { :b }
}

fn Who.id(self) -> Text { "{@side().name}.{@name}" }

fn Side.admin(self) -> TestClient {
  if self is :a { ann() } else { bo() }
}

fn Target.path(self) -> Text {
  match self {
    :machine(who) => "{who.side().name}/{who.name}"
    :db(side) => "{side.name}/db"
  }
}

fn World.date(self) -> Text {
  "{(time.Date.parse(scene.saturday) else panic("a date")).plus_days(7 * @week) else panic("soon")}"
}

fn World.of(self, who: Who) -> Seen { @seen[Int(who)] }

fn World.reached(self, target: Target) -> List<Who> {
  match target {
    :machine(who) => [who]
    :db(side) => Who.all.filter(who => who.side() == side and @of(who).claims_db)
  }
}

fn World.is_tied(self, from: Who, to: Who) -> Bool {
  @of(from).calls.any(call => call.is_tie and @reached(call.to).has(to))
}

fn World.needs_bridge(self, from: Who, call: Call) -> Bool {
  places = @reached(call.to).map(who => @of(who).place)
  here = @of(from).place
  not call.is_tie and if places.is_empty() { here != "home" } else { places.any(it => it != here) }
}

data Told is Json { action: Text, id: Text = "", names: List<Text>, renames: json.RawJson }

fn World.told(self, who: Who) -> Told {
  json.try_decode<Told>(@agents[Int(who)].get("/agent/instruction").body)
    else panic("an instruction")
}

fn Told.setup(self) -> Text { "{@names} {json.encode(@renames)}" }

fn World.report(edit self, who: Who, facts: Facts) {
  calls = facts.calls.map(call => call.to.path() + if call.is_tie { "!" } else { "" })
  names = if facts.claims_db { "{who.name} db" } else { "{who.name}" }
  status = scene.report(@agents[Int(who)], names, calls.join(" ")).status()
  was = @of(who)
  is_refused = was.place != "home" and was.claims_db != facts.claims_db
  expect status == if is_refused { 409 } else { 204 }
  if is_refused { return }
  bridged = was.calls.filter(call => @needs_bridge(who, call))
  @seen[Int(who)] = Seen { ..was, claims_db: facts.claims_db, calls: facts.calls + bridged }
}

fn World.answer(edit self, who: Who, ok: Bool) {
  told = @told(who)
  if told.id == "" or (ok and told.action == "wait") { return }
  expect scene.send_result(@agents[Int(who)], told.id, ok).status() == 204
  @seen[Int(who)].prepared = if ok and told.action == "prepare" { told.setup() } else { none }
}

fn World.plan(edit self) {
  booked_before = scene.booked(@date())
  _ = scene.plan()
  booked = scene.booked(@date())
  expect booked.sum(group => group.words().count()) <= 4
  if booked.any(group => not booked_before.has(group)) {
    expect @approvals.size < 2
    @approvals = Set()
  }
}

fn World.approve(edit self, side: Side) {
  expect scene.approve(side.admin(), @date()).status() == 200
  @approvals.add(side)
}

fn World.open_wave(edit self) {
  @approvals = Set()
  scene.offer(@date(), 4)
  @plan()
  for side in Side.all { @approve(side) }
  scene.open_weekend(@date())
}

fn World.set_rename(edit self, side: Side, is_renamed: Bool) {
  reply = if is_renamed {
    side.admin().put("/renames/db", json.object().put("to", "db-{side.name}").finish())
  } else {
    side.admin().delete("/renames/db")
  }

  if reply.status() != 204 { return }
  expect @reached(:db(side)).all(who => @of(who).place == "home")
  if is_renamed { @renamed.add(side) } else { _ = @renamed.swap_remove(side) }
}

fn World.recall(self, who: Who) {
  date = ann().get("/machines/{who.id()}").text_at("wave")
  at = scene.booked(date).find_where(group => group.words().has(who.id())) else panic("it's booked")
  expect scene.recall(who.side().admin(), date, at).status() == 204
  for other in Who.all {
    if @of(other).place != "home"
        and (other == who or @is_tied(who, other) or @is_tied(other, who)) {
      expect @told(other).id.ends_with("go_back")
    }
  }
}

fn World.act(edit self, action: Action) {
  match action {
    :report(who, facts) => @report(who, facts)
    :plan => @plan()
    :approve(side) => @approve(side)
    :withdraw(side) => {
      _ = side.admin().delete("/waves/{@date()}/approval")
      _ = @approvals.swap_remove(side)
    }
    :rename_db(side) => @set_rename(side, true)
    :undo_rename(side) => @set_rename(side, false)
    :obey(who) => @answer(who, true)
    :all_obey => for who in Who.all { @act(:obey(who)) }
    :fail_step(who) => @answer(who, false)
    :recall(who) => if @of(who).place != "home" { @recall(who) }
    :next_wave => {
      @week += 1
      scene.move_to("{@date()}T00:00:00Z")
      @open_wave()
    }
    :crash => {
      kill()
      start([])
    }
  }

  // A held group is looked at once a minute.
  scenarios.move_clock(1m)
  wait(3s)
  @observe()
}

fn World.observe(edit self) {
  var leavers = List<Who>()
  for who in Who.all {
    told = @told(who)
    (move, step) = told.id.cut('.')
    is_home = (step else "prepare").starts_with("prepare")
    place: Text = if told.action == "done" { "combined" } else if is_home { "home" } else { move }
    if told.action == "prepare" { expect @approvals.size == 2 }
    if @of(who).place == "home" and place != "home" {
      expect told.action == "switch" and @approvals.size == 2
      expect @of(who).prepared == told.setup()
      leavers.push(who)
    }

    @seen[Int(who)].place = place
  }

  for who in leavers { @check_leaver(who) }
  @check_names()
  @check_bridges()
}

fn World.check_leaver(self, who: Who) {
  for other in Who.all {
    if @is_tied(who, other) or @is_tied(other, who) { expect @of(other).place == @of(who).place }
  }

  me = @of(who)
  expect me.calls.all(call => not call.is_tie or not @reached(call.to).is_empty())
  if me.claims_db or me.calls.any(call => call.to is :db(_)) {
    expect not @renamed.is_empty() or Side.all.any(side => @reached(:db(side)).is_empty())
  }
}

// The two companies never use one name on the combined network.
fn World.check_names(self) {
  gone = Who.all.filter(who => @of(who).place != "home")
  of_a = gone.filter(who => who.side() is :a).flat_map(who => @told(who).names)
  of_b = gone.filter(who => who.side() is :b).flat_map(who => @told(who).names)
  expect not of_a.any(name => of_b.has(name))
}

data Listed is Json { company: Text, name: Text, callers: List<Text> }

fn World.check_bridges(self) {
  listed =
    json.try_decode<List<Listed>>(ann().get("/bridges").json_at("bridges")) else panic("a list")
  carried = listed.flat_map(it => it.callers.map(id => "{id} {it.company}/{it.name}"))
  needed = Who.all.flat_map(who => {
    @of(who).calls
      .filter(call => @needs_bridge(who, call))
      .map(call => "{who.id()} {call.to.path()}")
  })

  expect Set.of(carried) == Set.of(needed)
}

// It begins with the first wave's agents ready, since few random runs would get that far.
test "no run of actions breaks a rule that the agents could see" (
  estate: [Facts; 5],
  early: Action,
  actions: Actions,
) {
  set_time_limit(5m)
  with_server(() => {
    var world = World {
      agents: Who.all.map(who => enroll(who.id())),
      seen: Who.all.map(_ => Seen {}),
    }

    for who in Who.all { world.report(who, estate[Int(who)]) }
    world.open_wave()
    for action in [early, :all_obey] { world.act(action) }
    for action in actions { world.act(action) }
    for _ in 0..2 { world.act(:all_obey) }
  })
}
