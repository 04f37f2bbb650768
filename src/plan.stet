// Fills the waves with the groups as they now are.
import error
import graph
import json { Json }
import time { Date }
import server/http { Request, Response }
import server/saved_state { Tx }
import server/verbs { Verbs }
import ./access { Admin }
import ./groups
import ./moves
import ./names { Host }
import ./packing
import ./state { database, Application, Report, State, Window }
import ./terms
import ./windows

pub fn add_routes(edit router: http.Router<Text>) { router.write("POST /plan", replan) }

data Asked is http.Query { fresh: Bool = false }

pub type Reason = no_room | no_weekend | tied_to_moved_machine
pub data LeftOut is Json { machines: List<Text>, reason: Reason }
pub data Outcome is Json { changed_waves: List<Date>, left_out: List<LeftOut> }

// Drafting goes through every report, which is too long to make other writers wait. A report that
// arrives meanwhile is like one that arrives just afterward: the gate sees it.
fn replan(admin: Admin, request: Request, asked: Asked) -> Response {
  now = Clock.now()
  draft = database.read(request, state => draft_plan(state, now, asked.fresh))
  database.write(request, admin.caller, (state, tx) => {
    if not draft.still_fits(state, tx.now) { fail error.conflict(code: "try_again") }
    http.json_of(200, draft.carry_out(edit state, edit tx))
  })
}

// All that a plan goes by, apart from the reports.
data Frame {
  kept: Set<Text>,            // the machines that are left alone
  dates: List<Date>,          // of the waves that are open
  rooms: List<Size>,          // what the kept machines leave of each
  bookings: Map<Text, Size>,  // by machine, its wave's position among those
  applications: Map<Text, Application>,
  windows: Map<Text, Window>,
}

pub type Draft {
  unfit: Map<Text, Text>,
  frame: Frame,
  wanted: Map<List<Text>, Date>,  // the wave for each group that's placed
  left_out: List<LeftOut>,
}

fn Draft.still_fits(self, state: State, now: Moment) -> Bool {
  frame_of(state, @unfit, now) == @frame
    and @wanted.all((members, _) => members.all(id => state.reports.has(id)))
}

pub fn Draft.carry_out(self, edit state: State, edit tx: Tx) -> Outcome {
  changed_waves = rebook(edit state, edit tx, @frame.kept, copy @wanted)
  Outcome { changed_waves, left_out: @left_out }
}

data Group { machines: List<Text>, links: List<Size> }

pub fn draft_plan(state: State, now: Moment, is_fresh: Bool) -> Draft {
  found = current_groups(state)
  unfit = unfit_bookings(state, found)
  frame = frame_of(state, unfit, now)

  var free = List<Group>(), left_out = List<LeftOut>()
  for group in take found {
    loose = group.machines.filter(id => not frame.kept.has(id))
    if loose.size == group.machines.size {
      free.push(group)
    } else if not loose.is_empty() {
      left_out.push(LeftOut { machines: loose, reason: :tied_to_moved_machine })
    }
  }

  sets = sets_of(frame, free)
  needs = sets.map(set => needs_of(frame, set, is_fresh))
  var wanted = Map<List<Text>, Date>()
  for at, chosen in packing.fill(needs, frame.rooms) {
    for set in chosen {
      for group in sets[set] { wanted[group.machines] = frame.dates[at] }
    }
  }

  for at, set in sets {
    if wanted.has(set[0].machines) { continue }
    has_no_weekend = not frame.dates.is_empty() and needs[at].choice_count() == 0
    reason: Reason = if has_no_weekend { :no_weekend } else { :no_room }
    left_out.push(LeftOut { machines: machines_of(set).sorted(), reason })
  }

  Draft { unfit, frame, wanted, left_out }
}

fn current_groups(state: State) -> List<Group> {
  (ids, reports) = (state.reports.all().keys(), state.reports.all().values())
  var numbers = Map<Host, Size>(), found = List<Group>()
  for group in groups.find(reports) {
    var links = Set<Size>()
    for at in group {
      for host in reports[at].named_hosts() { links.add(numbers.get_or_insert(host, numbers.size)) }
    }

    found.push(Group { machines: group.map(at => ids[at]), links: links.keys() })
  }

  found
}

// Groups that share an application, directly or through each other, are one set.
fn sets_of(frame: Frame, free: [Group]) -> List<List<Group>> {
  var joined = graph.UnionFind.new(), first_group = Map<Application, Size>()
  for at, group in free {
    for application in group.machines.filter_map(id => frame.applications.get(id)) {
      _ = joined.union(at, first_group.get_or_insert(application, at))
    }
  }

  var sets = Map<Size, List<Group>>()
  for at, label in joined.labels(free.size) { sets.get_or_insert(label, []).push(free[at]) }
  sets.values()
}

fn machines_of(set: [Group]) -> List<Text> { set.flat_map(group => group.machines) }

fn needs_of(frame: Frame, set: [Group], is_fresh: Bool) -> packing.GroupSet {
  machines = machines_of(set)
  is_choice = windows.allowed_by_all(machines.filter_map(id => frame.windows.get(id)), frame.dates)
  booked = frame.bookings.get(machines[0])
  may_stay = not is_fresh
    and booked is some(wave)
    and is_choice[wave]
    and machines.all(id => frame.bookings.get(id) == wave)
  packing.GroupSet {
    size: machines.size,
    links: Set.of(set.flat_map(group => group.links)).keys(),
    is_choice,
    booked: if may_stay { booked } else { none },
  }
}

// By machine, the move that it can't go with, because its group isn't all in it, or the weekend
// isn't allowed for that group. A move has several groups if a tie has ended since it was booked.
fn unfit_bookings(state: State, found: [Group]) -> Map<Text, Text> {
  machines = machines_of(found.filter(group => not is_fit(state, group)))
  Map.of_pairs(machines.filter_map(id => (copy id, try state.machine(id).move)))
}

fn is_fit(state: State, group: Group) -> Bool {
  move = state.machine(group.machines[0]).move else return false
  date = state.move(move).wave
  group.machines.all(id => state.machine(id).move == move and state.is_allowed(id, date))
}

// A group that has started stays as it is. So does one that both companies have approved, unless
// it's unfit or its weekend was missed.
fn frame_of(state: State, unfit: Map<Text, Text>, now: Moment) -> Frame {
  var frame = Frame {
    kept: Set(),
    dates: [],
    rooms: [],
    bookings: Map(),
    applications: state.applications.all().to_map(),
    windows: state.windows.all().to_map(),
  }

  for (date, wave) in state.waves.all().to_list() {
    is_closed = wave.weekend.is_closed(now)
    booked = state.moves_in(date).flat_map(id => state.members(id))
    kept = booked.filter(id => {
      state.has_left(id)
        or (wave.is_approved() and not is_closed and unfit.get(id) != state.machine(id).move)
    })

    if not wave.is_approved() and not is_closed {
      for id in booked { frame.bookings[id] = frame.dates.size }
      frame.dates.push(date)
      frame.rooms.push(wave.capacity - kept.size)
    }

    frame.kept.extend(kept)
  }

  frame
}

// Each machine whose move has changed still awaits both approvals.
spec fn has_only_drafted(before: State, after: State) -> Bool {
  every id: Text {
    after.machines.row(id)?.move == before.machines.row(id)?.move or terms.is_undecided(after, id)
  }
}

// Books the machines that aren't kept as they're wanted, and returns the waves that changed. A
// move that comes out the same is left alone, so that planning again doesn't undo an approval.
fn rebook(
  edit state: State,
  edit tx: Tx,
  kept: Set<Text>,
  take wanted: Map<List<Text>, Date>,
) -> List<Date> {
  // A plan never starts a group, or moves one on.
  claim every id: Text {
    state.moves.row(id) == (old state).moves.row(id)
      or state.moves.row(id)?.phase is none | some(:booked)
  }

  claim has_only_drafted(old state, state)

  var changed = Set<Date>()
  for (id, move) in state.moves.all().to_list() {
    members = state.members(id)
    loose = members.filter(member => not kept.has(member))
    if loose.is_empty() { continue }
    if wanted.get(members) == move.wave {
      _ = wanted.swap_remove(members)
    } else {
      // allow(slow-guard): its `require` only looks up one row
      moves.take_out(edit state, edit tx, id, loose)
      changed.add(move.wave)
    }
  }

  for members, date in wanted {
    moves.book(edit state, edit tx, date, members)
    changed.add(date)
  }

  changed.keys().sorted()
}
