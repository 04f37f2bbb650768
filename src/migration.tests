// Plays generated migrations, and watches them as the agents and the network's engineers would.
// The model is written from the rules in NOTES.md, and calls none of the server's code. It takes
// the server's word for which groups a plan books, and works out what each agent must then be told.
import json { Json }
import time
import server/scenarios { TestClient, kill, start, wait }
import ./scene { ann, bo, enroll, with_server }

with scenarios

type Who = a1 | a2 | a3 | b1 | b2
type Side = a | b

// Each machine has a name of its own, and may also claim "db". Nobody claims "san".
type Target = machine(Who) | db(Side) | san
data Call { to: Target, is_tie: Bool }
type Calls = List<Call> where it.size <= 2
data Facts { claims_db: Bool, calls: Calls }

type Slot = Int where 0 <= it <= 1
type Room = Int where 1 <= it <= 5

// A retired machine is enrolled again if it has something to report.
type Action =
  | report(Who, Facts)
  | add_tie(Who, Target)
  | forget(Who, Slot)
  | retire(Who)
  | avoid_weekend(Who)
  | clear_window(Who)
  | join_shop(Who)
  | remove_shop(Side)
  | plan
  | plan_afresh
  | offer(Room)
  | remove_wave
  | approve(Side)
  | withdraw(Side)
  | rename_db(Side)
  | undo_rename(Side)
  | mark(Target)
  | unmark(Target)
  | obey(Who)
  | all_obey
  | fail_step(Who)
  | recall(Who)
  | next_wave
  | crash

type Actions = List<Action> where it.size <= 14

table Stage  | action: Str {
  home       | "prepare"
  switching  | "switch"
  verifying  | "verify"
  combined   | "done"
  going_back | "go_back"
}

// `prepared` is the setup that it said it was ready for, until it's given another. `has_confirmed`
// is for any later stage. `last_told` is what it was really told at the last look.
data Seen {
  is_enrolled: Bool = true,
  claims_db: Bool = false,
  calls: List<Call> = [],
  avoided_week: Int? = none,
  is_in_shop: Bool = false,  // its company's one application
  move: Text? = none,
  week: Int = 0,  // of its move
  stage: Stage = :home,
  prepared: Text? = none,
  has_confirmed: Bool = false,
  last_told: Text = "wait",
  set_off_by: List<Who> = [],  // if it has followed other groups back since the last look
}

// A machine that's under way may be on either network, and is only sure to be with its own move.
fn Seen.place(self) -> Text {
  if @stage is :home | :combined { @stage.name } else { @move else panic("it's in a move") }
}

type World {
  agents: List<TestClient>,
  seen: List<Seen>,
  week: Int = 0,
  capacity: Room? = none,  // of this week's wave, if there is one
  approvals: Set<Side> = Set(),
  renamed: Set<Side> = Set(),
  marked: Set<Target> = Set(),
}

fn Who.side(self) -> Side {
  if @name.starts_with("a") { :a } else { :b }
}

fn Who.id(self) -> Text { "{@side().name}.{@name}" }

fn Side.admin(self) -> TestClient {
  if self is :a { ann() } else { bo() }
}

fn Target.path(self) -> Text {
  match self {
    :machine(who) => "{who.side().name}/{who.name}"
    :db(side) => "{side.name}/db"
    :san => "a/san"
  }
}

fn Target.admin(self) -> TestClient { scene.owner_of(@path().replace("/", ".")) }

fn World.date(self) -> Text {
  "{(time.Date.parse(scene.saturday) else panic("a date")).plus_days(7 * @week) else panic("soon")}"
}

fn World.of(self, who: Who) -> Seen { @seen[Int(who)] }

fn World.reached(self, target: Target) -> List<Who> {
  match target {
    :machine(who) => if @of(who).is_enrolled { [who] } else { [] }
    :db(side) => Who.all.filter(who => who.side() == side and @of(who).claims_db)
    :san => []
  }
}

fn World.is_tied(self, from: Who, to: Who) -> Bool {
  @of(from).calls.any(call => call.is_tie and @reached(call.to).has(to))
}

fn World.tied_with(self, who: Who) -> List<Who> {
  Who.all.filter(other => @is_tied(who, other) or @is_tied(other, who))
}

fn World.group_of(self, who: Who) -> List<Who> {
  Who.all.filter(other => @of(who).move is not none and @of(other).move == @of(who).move)
}

fn World.keeps_ties_among(self, group: [Who], allowed: [Who]) -> Bool {
  group.all(who => {
    @tied_with(who).all(other => allowed.has(other))
      and @of(who).calls.all(call => not call.is_tie or not @reached(call.to).is_empty())
  })
}

fn World.leaving(self) -> List<Who> {
  Who.all.filter(who => @of(who).stage is :switching | :verifying)
}

// Whether a group that has started must go back: one of its ties is to a name that nobody claims,
// or to a machine that isn't switching, verifying or done in the same wave.
fn World.has_torn_tie(self, who: Who) -> Bool {
  gone = Who.all.filter(other => @of(other).stage is :switching | :verifying | :combined)
  not @keeps_ties_among(@group_of(who), gone.filter(other => @of(other).week == @of(who).week))
}

fn World.send_back_torn(edit self) { @send_back(@leaving().filter(who => @has_torn_tie(who))) }

// The machines that claim or call this company's "db".
fn World.db_users(self, side: Side) -> List<Who> {
  @reached(:db(side)) + Who.all.filter(who => @of(who).calls.any(call => call.to == :db(side)))
}

fn World.is_used(self, target: Target) -> Bool {
  @marked.has(target)
    or not @reached(target).is_empty()
    or @seen.any(it => it.calls.any(call => call.to == target))
}

fn World.has_clash(self) -> Bool {
  @renamed.is_empty()
    and Side.all.all(side => @is_used(:db(side)))
    and Side.all.any(side => not @reached(:db(side)).is_empty())
}

fn World.meets_clash(self, who: Who) -> Bool {
  @has_clash() and Side.all.any(side => @db_users(side).has(who))
}

fn World.needs_bridge(self, from: Who, call: Call) -> Bool {
  var places = @reached(call.to).map(who => @of(who).place())
  if places.is_empty() {
    places.push(if @marked.has(call.to) { "combined" } else { "home" })
  }

  not call.is_tie and places.any(it => it != @of(from).place())
}

data Renamed is Json { company: Text, name: Text, to: Text }
data Told is Json { action: Text, id: Text = "", names: List<Text>, renames: List<Renamed> }

// The name by which the machine will call the target on the combined network.
fn Told.name_for(self, target: Target) -> Text {
  path = target.path()
  @renames.first_where(it => "{it.company}/{it.name}" == path)?.to else path[2..]
}

fn World.told(self, who: Who) -> Told {
  reply = @agents[Int(who)].get("/agent/instruction")
  if not @of(who).is_enrolled {
    expect reply.status() == 401
    return Told { action: "wait", names: [], renames: [] }
  }

  json.try_decode<Told>(reply.body) else panic("an instruction")
}

fn Told.setup(self) -> Text { "{@names} {json.encode(@renames)}" }

fn World.report(edit self, who: Who, facts: Facts) {
  if not @of(who).is_enrolled {
    @agents[Int(who)] = enroll(who.id())
    @seen[Int(who)] = Seen {}
  }

  calls = facts.calls.map(call => call.to.path() + if call.is_tie { "!" } else { "" })
  names = if facts.claims_db { "{who.name} db" } else { "{who.name}" }
  status = scene.report(@agents[Int(who)], names, calls.join(" ")).status()
  was = @of(who)
  is_refused = was.stage != :home and facts.claims_db and not was.claims_db
  expect status == if is_refused { 409 } else { 204 }
  if is_refused { return }
  kept = was.calls.filter(call => {
    if call.is_tie {
      not facts.calls.has(Call { to: call.to, is_tie: false })
    } else {
      @needs_bridge(who, call)
    }
  })

  @seen[Int(who)] = Seen { ..was, claims_db: facts.claims_db, calls: facts.calls + kept }
  db = Target.db(who.side())
  is_needed =
    @reached(db).is_empty() and @seen.any(it => it.calls.has(Call { to: db, is_tie: true }))
  if was.claims_db and (was.stage != :home or is_needed) { @seen[Int(who)].claims_db = true }
  @send_back_torn()
}

fn World.forget(edit self, who: Who, slot: Slot) {
  call = @of(who).calls.get(slot) else Call { to: :san, is_tie: false }
  (company, name) = call.to.path().cut('/')
  body = json.object()
    .put("to", name else panic("a path has a name"))
    .put("company", company)
    .put("port", 443)
    .put("bridgeable", not call.is_tie)
  status = who.side().admin().post("/machines/{who.id()}/forget", body.finish()).status()
  expect status == if @of(who).calls.has(call) { 204 } else { 404 }
  @seen[Int(who)].calls.retain(it => it != call)
}

fn World.retire(edit self, who: Who) {
  status = who.side().admin().delete("/machines/{who.id()}").status()
  is_under_way = @of(who).stage is not (:home | :combined)
  expect status == if not @of(who).is_enrolled { 404 } else if is_under_way { 409 } else { 204 }
  if not is_under_way { @seen[Int(who)] = Seen { is_enrolled: false } }
  @send_back_torn()
}

fn World.set_window(edit self, who: Who, avoids: Bool) {
  (admin, path) = (who.side().admin(), "/machines/{who.id()}/window")
  reply = if avoids { admin.put(path, scene.avoiding(@date())) } else { admin.delete(path) }
  expect reply.status() == if @of(who).is_enrolled { 204 } else { 404 }
  @seen[Int(who)].avoided_week = if avoids { @week } else { none }
}

fn World.is_allowed(self, group: [Who]) -> Bool { group.all(who => @of(who).avoided_week != @week) }

fn World.shop(self, side: Side) -> List<Who> {
  Who.all.filter(who => who.side() == side and @of(who).is_in_shop)
}

fn World.join_shop(edit self, who: Who) {
  ids = (@shop(who.side()) + [who]).map(it => it.id()).join(" ")
  status = scene.put_application(who.side().admin(), "shop", ids).status()
  expect status == if @of(who).is_enrolled { 204 } else { 404 }
  @seen[Int(who)].is_in_shop = @of(who).is_enrolled
}

fn World.remove_shop(edit self, side: Side) {
  members = @shop(side)
  status = side.admin().delete("/applications/shop").status()
  expect status == if members.is_empty() { 404 } else { 204 }
  for who in members { @seen[Int(who)].is_in_shop = false }
}

fn World.set_stage(edit self, group: [Who], stage: Stage) {
  for who in group {
    @seen[Int(who)] = Seen { ..@of(who), stage, has_confirmed: false }
  }
}

fn World.set_move(edit self, who: Who, move: Text?) {
  if move != @of(who).move {
    @seen[Int(who)] = Seen { ..@of(who), move, week: @week, prepared: none }
  }
}

// Sends back these machines' groups, and any that have to follow them.
fn World.send_back(edit self, firsts: [Who]) {
  causes = firsts.flat_map(who => @group_of(who))
  others = Who.all.filter(who => @of(who).stage != :going_back and not causes.has(who))
  for who in firsts { @turn_back(who) }
  for who in others {
    if @of(who).stage is :going_back { @seen[Int(who)].set_off_by = causes }
  }
}

fn World.turn_back(edit self, who: Who) {
  if @of(who).stage is :home | :going_back { return }
  group = @group_of(who)
  @set_stage(group, :going_back)
  for tie in Who.all.flat_map(caller => @of(caller).calls.filter(call => call.is_tie)) {
    if @reached(tie.to).is_empty() { continue }
    ends = @reached(tie.to) + Who.all.filter(caller => @of(caller).calls.has(tie))
    if ends.any(end => group.has(end)) {
      for end in ends { @turn_back(end) }
    }
  }
}

fn World.answer(edit self, who: Who, ok: Bool) {
  told = @told(who)
  if told.id == "" or (ok and told.action == "wait") { return }
  expect scene.send_result(@agents[Int(who)], told.id, ok).status() == 204
  stage = @of(who).stage
  if stage is :home {
    @seen[Int(who)].prepared = if ok { told.setup() } else { none }
    return
  }

  @seen[Int(who)].has_confirmed = ok
  if not ok { return @send_back([who]) }
  group = @group_of(who)
  if not group.all(member => @of(member).has_confirmed) { return }
  match stage {
    :switching => @set_stage(group, :verifying)
    :verifying => @set_stage(group, :combined)
    :going_back => {
      @set_stage(group, :home)
      for member in group { @set_move(member, none) }
    }
    :home | :combined => panic("there's no step to confirm")
  }
}

data Booked is Json { id: Text, machines: List<Text> }

fn World.bookings(self) -> List<Booked> {
  wave = ann().get("/waves/{@date()}")
  if @capacity is none {
    expect wave.status() == 404
    return []
  }

  expect wave.int_at("capacity") == @capacity
  json.try_decode<List<Booked>>(wave.json_at("moves")) else panic("moves")
}

// The machines in this week's wave.
fn World.travelers(self) -> List<Who> {
  Who.all.filter(who => @of(who).move is not none and @of(who).week == @week)
}

// The machines that a chain of ties joins to this one.
fn World.chain_of(self, who: Who) -> List<Who> {
  var chain: List<Who> = [who]
  for _ in Who.all {
    for other in chain.flat_map(it => @tied_with(it)) { chain.push_unique(other) }
  }

  chain
}

// Those of the free machines that ties and applications join to this one.
fn World.set_of(self, who: Who, free: [Who]) -> List<Who> {
  var set: List<Who> = [who]
  for _ in Who.all {
    sharers = set.filter(it => @of(it).is_in_shop).flat_map(it => @shop(it.side()))
    for other in sharers + set.flat_map(it => @tied_with(it)) {
      if free.has(other) { set.push_unique(other) }
    }
  }

  set
}

fn World.plan(edit self, is_fresh: Bool = false) {
  booked_before = @bookings()
  was_approved = @approvals.size == 2
  _ = if is_fresh { scene.plan_afresh() } else { scene.plan() }
  booked = @bookings()
  expect scene.plan().json_at("changed_waves") == "[]" and @bookings() == booked
  has_gained = booked.any(group => {
    earlier = booked_before.first_where(it => it.id == group.id)?.machines else []
    group.machines.any(id => not earlier.has(id))
  })

  if has_gained {
    expect not was_approved
    @approvals = Set()
  }

  at_home = Who.all.filter(who => @of(who).is_enrolled and @of(who).stage is :home)
  for who in at_home {
    @set_move(who, booked.first_where(group => group.machines.has(who.id()))?.id)
  }

  // No group is split or booked against a window. In an open wave no set is split either, and none
  // is left out if it's allowed there and there's room for it.
  room = (@capacity else 0) - @travelers().size
  free = at_home.filter(who => @chain_of(who).all(other => at_home.has(other)))
  for who in at_home {
    set = @set_of(who, free)
    if @of(who).move is not none {
      expect @chain_of(who).all(other => @of(other).move == @of(who).move) and @is_allowed([who])
      expect was_approved or set.all(other => @travelers().has(other))
    } else if not was_approved and free.has(who) {
      expect set.size > room or not @is_allowed(set)
    }
  }
}

fn World.offer(edit self, capacity: Room) {
  reply = bo().put("/waves/{@date()}", json.object().put("capacity", capacity).finish())
  has_room = @travelers().size <= capacity
  expect reply.status() == if has_room { 200 } else { 409 }
  if has_room { @capacity = capacity }
}

fn World.remove_wave(edit self) {
  has_started = @travelers().any(who => @of(who).stage != :home)
  status = ann().delete("/waves/{@date()}").status()
  expect status == if @capacity is none { 404 } else if has_started { 409 } else { 204 }
  if has_started { return }
  for who in @travelers() { @set_move(who, none) }
  (@capacity, @approvals) = (none, Set())
}

fn World.approve(edit self, side: Side) {
  if @capacity is none { return }
  expect scene.approve(side.admin(), @date()).status() == 200
  @approvals.add(side)
}

fn World.open_wave(edit self) {
  @approvals = Set()
  @offer(4)
  @plan()
  for side in Side.all { @approve(side) }
  scene.open_weekend(@date())
}

// One rename is all that tells the two companies' "db" apart, for a machine that has left.
fn World.is_rename_relied_on(self) -> Bool {
  @renamed.size == 1
    and Side.all.all(side => @is_used(:db(side)))
    and Side.all.any(side => @db_users(side).any(who => @of(who).stage != :home))
}

fn World.set_rename(edit self, side: Side, is_renamed: Bool) {
  reply = if is_renamed {
    side.admin().put("/renames/db", json.object().put("to", "db-{side.name}").finish())
  } else {
    side.admin().delete("/renames/db")
  }

  exists = if is_renamed { @is_used(:db(side)) } else { @renamed.has(side) }
  is_fixed = @reached(:db(side)).any(who => @of(who).stage != :home)
  is_refused = is_fixed or (not is_renamed and @is_rename_relied_on())
  expect reply.status() == if not exists { 404 } else if is_refused { 409 } else { 204 }
  if not exists or is_refused { return }
  if is_renamed { @renamed.add(side) } else { _ = @renamed.swap_remove(side) }
}

fn World.mark(edit self, target: Target) {
  status = scene.mark(target.admin(), target.path()[2..]).status()
  expect status
    == if not @reached(target).is_empty() { 409 } else if @is_used(target) { 204 } else { 404 }
  if status == 204 { @marked.add(target) }
}

fn World.unmark(edit self, target: Target) {
  status = scene.unmark(target.admin(), target.path()[2..]).status()
  expect status == if @marked.has(target) { 204 } else { 404 }
  _ = @marked.swap_remove(target)
}

fn World.recall(edit self, who: Who) {
  move = @of(who).move else return
  status = who.side().admin().post("/moves/{move}/go-back", "").status()
  expect status == if @of(who).stage is :home { 409 } else { 204 }
  @send_back([who])
}

fn World.act(edit self, action: Action) {
  match action {
    :report(who, facts) => @report(who, facts)
    :add_tie(who, to) => {
      kept = @of(who).calls.first_items(1)
      @report(who, Facts {
        claims_db: @of(who).claims_db,
        calls: kept + [Call { to, is_tie: true }],
      })
    }
    :forget(who, slot) => @forget(who, slot)
    :retire(who) => @retire(who)
    :avoid_weekend(who) => @set_window(who, true)
    :clear_window(who) => @set_window(who, false)
    :join_shop(who) => @join_shop(who)
    :remove_shop(side) => @remove_shop(side)
    :plan => @plan()
    :plan_afresh => @plan(is_fresh: true)
    :offer(capacity) => @offer(capacity)
    :remove_wave => @remove_wave()
    :approve(side) => @approve(side)
    :withdraw(side) => {
      _ = side.admin().delete("/waves/{@date()}/approval")
      _ = @approvals.swap_remove(side)
    }
    :rename_db(side) => @set_rename(side, true)
    :undo_rename(side) => @set_rename(side, false)
    :mark(target) => @mark(target)
    :unmark(target) => @unmark(target)
    :obey(who) => @answer(who, true)
    :all_obey => for who in Who.all { @act(:obey(who)) }
    :fail_step(who) => @answer(who, false)
    :recall(who) => @recall(who)
    :next_wave => {
      @send_back(@leaving())
      @week += 1
      scene.move_to("{@date()}T00:00:00Z")
      @open_wave()
    }
    :crash => {
      kill()
      start([])
    }
  }

  // A held group is looked at once a minute.
  scenarios.move_clock(1m)
  wait(3s)
  @observe()
}

fn World.observe(edit self) {
  told = Who.all.map(who => @told(who))
  ready = Who.all.filter(who => @of(who).prepared == told[Int(who)].setup())
  for who in Who.all {
    if not ready.has(who) { @seen[Int(who)].prepared = none }
    group = @group_of(who)
    may_start = @approvals.size == 2
      and @is_allowed(group)
      and @keeps_ties_among(group, group)
      and group.all(member => ready.has(member) and not @meets_clash(member))
    if @of(who).stage is :home and may_start { @set_stage(group, :switching) }
  }

  for who in Who.all {
    me = @of(who)
    must_wait = if me.stage is :home {
      me.move is none or @approvals.size < 2 or ready.has(who)
    } else {
      me.has_confirmed
    }

    expect (who, told[Int(who)].action[..])
      == (who, if must_wait { "wait" } else { me.stage.action })
  }

  @check_ties(told)
  @check_calls(told)
  for who in Who.all { @seen[Int(who)].last_told = told[Int(who)].action }
  @check_names(told)
  @check_problems()
  @check_clashes()
  @check_bridges()
  @check_wave()
  expect scene.marked() == @marked.map(target => target.path()).sorted()
}

// Whatever the model expects, a machine never starts without one that it's tied to, or goes on
// without one in its wave.
fn World.check_ties(self, told: [Told]) {
  for who in Who.all {
    action = told[Int(who)].action
    if action == "switch" or action == "verify" { expect not @has_torn_tie(who) }
    if action == @of(who).last_told or (action != "switch" and action != "done") { continue }
    expect @of(who).calls.all(call => not call.is_tie or not @reached(call.to).is_empty())
    if action == "done" {
      expect not @has_torn_tie(who)
    } else {
      for other in @tied_with(who) {
        expect told[Int(other)].action == action and @of(other).last_told != action
      }
    }
  }
}

// Whatever the model expects, no machine sets off to call a stranger, or to be called in another's
// place.
fn World.check_calls(self, told: [Told]) {
  starting =
    Who.all.filter(who => told[Int(who)].action == "switch" and @of(who).last_told != "switch")
  for caller in Who.all {
    for call in @of(caller).calls {
      name = told[Int(caller)].name_for(call.to)
      for callee in Who.all.filter(who => told[Int(who)].names.has(name)) {
        if starting.has(caller) or starting.has(callee) { expect @reached(call.to).has(callee) }
      }
    }
  }
}

// A machine has a second name just while it claims "db", and the two companies never use one name
// on the combined network.
fn World.check_names(self, told: [Told]) {
  expect told.map(it => it.names.size == 2) == @seen.map(it => it.claims_db)
  gone = Who.all.filter(who => @of(who).stage != :home)
  of_a = gone.filter(who => who.side() is :a).flat_map(who => told[Int(who)].names)
  of_b = gone.filter(who => who.side() is :b).flat_map(who => told[Int(who)].names)
  expect not of_a.any(name => of_b.has(name))
}

fn World.check_problems(edit self) {
  for who in Who.all {
    causes = replace(edit @seen[Int(who)].set_off_by, [])
    if causes.is_empty() { continue }
    problem = ann().get("/machines/{who.id()}").text_at("problem")
    expect problem.contains("tied") and causes.any(cause => problem.contains(cause.id()))
  }
}

data ClashSide is Json { company: Side, machines: List<Text> }
data Clash is Json { claims: List<ClashSide> }

fn World.check_clashes(self) {
  listed =
    json.try_decode<List<Clash>>(ann().get("/clashes").json_at("clashes")) else panic("a list")
  claims = Side.all.map(side => {
    ClashSide { company: side, machines: @reached(:db(side)).map(who => who.id()) }
  })

  expect listed == if @has_clash() { [Clash { claims }] } else { [] }
}

fn World.check_wave(self) {
  listed = @bookings().flat_map(group => group.machines)
  expect listed.sorted() == @travelers().map(who => who.id()) and listed.size <= (@capacity else 0)
}

data Listed is Json { company: Text, name: Text, callers: List<Text> }

fn World.check_bridges(self) {
  listed =
    json.try_decode<List<Listed>>(ann().get("/bridges").json_at("bridges")) else panic("a list")
  carried = listed.flat_map(it => it.callers.map(id => "{id} {it.company}/{it.name}"))
  needed = Who.all.flat_map(who => {
    @of(who).calls
      .filter(call => @needs_bridge(who, call))
      .map(call => "{who.id()} {call.to.path()}")
  })

  expect Set.of(carried) == Set.of(needed)
}

// It begins with the first wave's agents ready, since few random runs would get that far.
fn play(estate: [Facts; 5], early: Action, actions: [Action]) -> List<Stage> {
  var world = World {
    agents: Who.all.map(who => enroll(who.id())),
    seen: Who.all.map(_ => Seen {}),
  }

  for who in Who.all { world.report(who, estate[Int(who)]) }
  world.open_wave()
  for action in [early, :all_obey] { world.act(action) }
  for action in actions { world.act(action) }
  for _ in 0..2 { world.act(:all_obey) }
  world.seen.map(it => it.stage)
}

test "in any run of actions, each agent is told just what the rules say" (
  estate: [Facts; 5],
  early: Action,
  actions: Actions,
) {
  set_time_limit(5m)
  with_server(() => { _ = play(estate, early, actions) })
}

// Nothing is connected, so the first four machines are switching when the actions begin.
fn ends_of(actions: [Action], early: Action = :plan) -> List<Stage> {
  play([Facts { claims_db: false, calls: [] }; 5], early, actions)
}

// A generated list is often short, and a generated estate is often held at the gate.
test "the same holds in a long run, whose first groups are under way" (actions: [Action; 16]) {
  set_time_limit(5m)
  with_server(() => { _ = ends_of(actions) })
}

test "the model expects a quiet wave to finish" {
  with_server(() => {
    expect ends_of([]) == [:combined, :combined, :combined, :combined, :home]
  })
}

test "the model sends back a group that's tied to one that's going back" {
  with_server(() => {
    ends = ends_of([:all_obey, :fail_step(:a2), :add_tie(:a1, :machine(:a2))])
    expect ends == [:home, :home, :combined, :combined, :home]
  })
}

test "the model follows a late tie, however far its ends have got and whatever comes next" {
  with_server(() => {
    var actions = List<Action>()
    for who in [Who.a1, :a2] { actions.grow_by(each(0..=2), :obey(who)) }
    actions.push(:add_tie(:a1, :machine(:a2)))
    actions.push(each(Action.all_obey, :fail_step(:a1), :recall(:a2), :retire(:a1), :retire(:a2)))
    _ = ends_of(actions)
  })
}

test "the model holds a group that's tied to a retired machine, unless the tie is forgotten" {
  with_server(() => {
    var actions: List<Action> = [:retire(:b2)]
    is_forgotten = each(true, false)
    if is_forgotten { actions.push(:forget(:a1, 0)) }
    ends = ends_of(actions, early: :add_tie(:a1, :machine(:b2)))
    expect ends[0] == if is_forgotten { :combined } else { :home }
  })
}

test "the model follows a wave that's removed, offered again and enlarged" {
  with_server(() => {
    actions: List<Action> = [
      :offer(2),
      :plan,
      :offer(1),
      :offer(5),
      :plan,
      :approve(:a),
      :approve(:b),
      :all_obey,
    ]
    expect ends_of(actions, early: :remove_wave).all(stage => stage is :combined)
  })
}

test "the model holds a group by its window, and plans an application as one" {
  with_server(() => {
    next = each(Action.clear_window(:a1), :join_shop(:a1), :plan, :remove_shop(:a))
    actions: List<Action> = [:join_shop(:a2), next, :avoid_weekend(:a2), :withdraw(:a), :plan]
    ends = ends_of(actions, early: :avoid_weekend(:a1))
    expect ends[0] == if next is :clear_window(_) { :combined } else { :home }
    expect ends[1] == :combined
  })
}

// Most generated estates have "db" claimed on both sides.
test "the model holds a machine whose name clashes, however each company uses that name" {
  with_server(() => {
    var estate = [Facts { claims_db: false, calls: [] }; 5]
    for who in [Who.a1, :b1] {
      call = Call { to: if each(true, false) { :db(who.side()) } else { :san }, is_tie: false }
      estate[Int(who)] = Facts { claims_db: each(true, false), calls: [call] }
    }

    _ = play(estate, :plan, [:rename_db(:a), :all_obey, :undo_rename(:a)])
  })
}

// Few generated runs leave out a name that has a tie.
test "the model follows a name that's left out, whoever else claims or calls it" {
  with_server(() => {
    quiet = Facts { claims_db: false, calls: [] }
    var estate = [quiet; 5]
    estate[Int(Who.a1)].claims_db = true
    estate[Int(Who.a2)].claims_db = each(true, false)
    estate[Int(each(Who.a1, :b1))].calls = [Call { to: :db(:a), is_tie: each(true, false) }]
    early = each(Action.plan, :report(:a1, quiet))
    _ = play(estate, early, [:report(:a1, quiet), :recall(:a2), :all_obey, :report(:a2, quiet)])
  })
}

// Few generated runs mark a name that's called and not claimed.
test "the model follows a mark, however far its caller has got and whatever comes next" {
  with_server(() => {
    var estate = [Facts { claims_db: false, calls: [] }; 5]
    estate[Int(Who.a1)].calls = [Target.db(:b), :san].map(to => Call { to, is_tie: false })
    var actions = List.filled(each(0..=2), Action.all_obey)
    actions.push(:mark(:db(:b)))
    actions.push(
      each(
        Action.report(:a1, Facts { claims_db: false, calls: [] }),
        :report(:b2, Facts { claims_db: true, calls: [] }),
        :add_tie(:a2, :db(:b)),
        :recall(:a1),
      )
    )

    _ = play(estate, :plan, actions + [Action.all_obey, :retire(:b2), :unmark(:db(:b))])
  })
}

test "the model keeps a marked name in use after its last caller has gone" {
  with_server(() => {
    var estate = [Facts { claims_db: false, calls: [] }; 5]
    estate[Int(Who.b1)].calls = [Call { to: :db(:b), is_tie: false }]
    estate[Int(Who.a1)].claims_db = true
    next = each(Action.mark(:db(:b)), :unmark(:db(:b)), :rename_db(:a), :rename_db(:b))
    actions: List<Action> = [:retire(:b1), next, :all_obey, :undo_rename(:a), :undo_rename(:b)]
    ends = play(estate, :mark(:db(:b)), actions)
    expect ends[0] == if next is :mark(_) { :home } else { :combined }
  })
}
