// Fills the waves with the groups as they now are. `is_left_alone` says which bookings a plan
// mustn't touch. Every other machine is free, and may be booked in any open wave, or in none.
import error
import graph
import json { Json }
import time { Date }
import server/http { Request, Response }
import server/saved_state { Tx }
import server/verbs { Verbs }
import ./access { Admin }
import ./groups
import ./moves
import ./names { Host }
import ./packing
import ./state { database, Application, Report, State, Wave, Window }
import ./terms
import ./windows

pub fn add_routes(edit router: http.Router<Text>) { router.write("POST /plan", replan) }

data Asked is http.Query { fresh: Bool = false }

pub type Reason = no_room | no_weekend | tied_to_moved_machine
pub data LeftOut is Json { machines: List<Text>, reason: Reason }
pub data Outcome is Json { changed_waves: List<Date>, left_out: List<LeftOut> }

// Drafting goes through every report, which is too long to make other writers wait. A report that
// arrives meanwhile is like one that arrives just afterward: the gate sees it.
fn replan(admin: Admin, request: Request, asked: Asked) -> Response {
  now = Clock.now()
  draft = database.read(request, state => draft_plan(state, now, asked.fresh))
  database.write(request, admin.caller, (state, tx) => {
    if not draft.still_fits(state, tx.now) { fail error.conflict(code: "try_again") }
    http.json_of(200, draft.carry_out(edit state, edit tx))
  })
}

// One machine's place in one move.
data Booking { machine: Text, move: Text }

// A group that has started stays as it is. So does one that both companies have approved, unless
// its weekend was missed or it's unfit.
fn is_left_alone(
  state: State,
  booking: Booking,
  wave: Wave,
  unfit: Set<Booking>,
  now: Moment,
) -> Bool {
  state.move(booking.move).has_started()
    or (wave.is_approved() and not wave.weekend.is_closed(now) and not unfit.has(booking))
}

// A group's bookings are unfit unless all of it is in one move, on a weekend that's allowed for
// it. Each group is judged by itself, since a move has several if a tie has ended.
//
// These are bookings and not just machines, because a draft is saved later than it's made. If
// another plan books a machine anew in between, and that wave is approved, the new booking isn't
// among them. So it's left alone, and the draft no longer fits.
fn unfit_bookings(state: State, found: [Group]) -> Set<Booking> {
  machines = machines_of(found.filter(group => not is_fit(state, group)))
  Set.of(machines.filter_map(id => Booking { machine: id, move: try state.machine(id).move }))
}

fn is_fit(state: State, group: Group) -> Bool {
  move = state.machine(group.machines[0]).move else return false
  date = state.move(move).wave
  group.machines.all(id => state.machine(id).move == move and state.is_allowed(id, date))
}

// All that a plan goes by, apart from the reports.
data Frame {
  left_alone: Set<Text>,       // the machines that aren't free
  dates: List<Date>,           // of the waves that are open
  rooms: List<Size>,           // how many free machines each can take
  booked_in: Map<Text, Size>,  // by machine, its wave's position among those
  applications: Map<Text, Application>,
  windows: Map<Text, Window>,
}

fn frame_of(state: State, unfit: Set<Booking>, now: Moment) -> Frame {
  var frame = Frame {
    left_alone: Set(),
    dates: [],
    rooms: [],
    booked_in: Map(),
    applications: state.applications.all().to_map(),
    windows: state.windows.all().to_map(),
  }

  for (date, wave) in state.waves.all().to_list() {
    bookings = state.moves_in(date).flat_map(move => {
      state.members(move).map(machine => Booking { machine, move })
    })

    left_alone: List<Text> = bookings.filter_map(booking => {
      if is_left_alone(state, booking, wave, unfit, now) { booking.machine } else { none }
    })

    if not wave.is_approved() and not wave.weekend.is_closed(now) {
      for booking in bookings { frame.booked_in[booking.machine] = frame.dates.size }
      frame.dates.push(date)
      frame.rooms.push(wave.capacity - left_alone.size)
    }

    frame.left_alone.extend(left_alone)
  }

  frame
}

pub type Draft {
  unfit: Set<Booking>,  // by the reports as they were when it was made
  frame: Frame,
  wanted: Map<List<Text>, Date>,  // the wave for each group that's placed
  left_out: List<LeftOut>,
}

fn Draft.still_fits(self, state: State, now: Moment) -> Bool {
  frame_of(state, @unfit, now) == @frame
    and @wanted.all((members, _) => members.all(id => state.reports.has(id)))
}

pub fn Draft.carry_out(self, edit state: State, edit tx: Tx) -> Outcome {
  changed_waves = rebook(edit state, edit tx, @frame.left_alone, copy @wanted)
  Outcome { changed_waves, left_out: @left_out }
}

data Group { machines: List<Text>, links: List<Size> }

pub fn draft_plan(state: State, now: Moment, is_fresh: Bool) -> Draft {
  found = current_groups(state)
  unfit = unfit_bookings(state, found)
  frame = frame_of(state, unfit, now)
  (free, tied_to_moved) = sort_out(frame, found)
  sets = sets_of(frame, free)
  needs = sets.map(set => needs_of(frame, set, is_fresh))
  wanted = pack(frame, sets, needs)
  left_out = tied_to_moved + unplaced(frame, sets, needs, wanted)
  Draft { unfit, frame, wanted, left_out }
}

fn current_groups(state: State) -> List<Group> {
  (ids, reports) = (state.reports.all().keys(), state.reports.all().values())
  var numbers = Map<Host, Size>(), found = List<Group>()
  for group in groups.find(reports) {
    var links = Set<Size>()
    for at in group {
      for host in reports[at].named_hosts() { links.add(numbers.get_or_insert(host, numbers.size)) }
    }

    found.push(Group { machines: group.map(at => ids[at]), links: links.keys() })
  }

  found
}

// Returns the groups that are wholly free, and an entry for each that's only partly so. Its free
// machines are tied to one that has left, so no wave can take them.
fn sort_out(frame: Frame, take found: List<Group>) -> (List<Group>, List<LeftOut>) {
  var free_groups = List<Group>(), left_out = List<LeftOut>()
  for group in take found {
    free = group.machines.filter(id => not frame.left_alone.has(id))
    if free.size == group.machines.size {
      free_groups.push(group)
    } else if not free.is_empty() {
      left_out.push(LeftOut { machines: free, reason: :tied_to_moved_machine })
    }
  }

  (free_groups, left_out)
}

// Groups that share an application, directly or through each other, are one set.
fn sets_of(frame: Frame, free: [Group]) -> List<List<Group>> {
  var joined = graph.UnionFind.new(), first_group = Map<Application, Size>()
  for at, group in free {
    for application in group.machines.filter_map(id => frame.applications.get(id)) {
      _ = joined.union(at, first_group.get_or_insert(application, at))
    }
  }

  var sets = Map<Size, List<Group>>()
  for at, label in joined.labels(free.size) { sets.get_or_insert(label, []).push(free[at]) }
  sets.values()
}

fn machines_of(set: [Group]) -> List<Text> { set.flat_map(group => group.machines) }

fn needs_of(frame: Frame, set: [Group], is_fresh: Bool) -> packing.GroupSet {
  machines = machines_of(set)
  is_choice = windows.allowed_by_all(machines.filter_map(id => frame.windows.get(id)), frame.dates)
  booked = frame.booked_in.get(machines[0])
  may_stay = not is_fresh
    and booked is some(wave)
    and is_choice[wave]
    and machines.all(id => frame.booked_in.get(id) == wave)
  packing.GroupSet {
    size: machines.size,
    links: Set.of(set.flat_map(group => group.links)).keys(),
    is_choice,
    booked: if may_stay { booked } else { none },
  }
}

// Returns the wave for each group whose set finds room.
fn pack(frame: Frame, sets: [List<Group>], needs: [packing.GroupSet]) -> Map<List<Text>, Date> {
  var wanted = Map<List<Text>, Date>()
  for at, chosen in packing.fill(needs, frame.rooms) {
    for set in chosen {
      for group in sets[set] { wanted[group.machines] = frame.dates[at] }
    }
  }

  wanted
}

// The sets that got no wave, each with the reason.
fn unplaced(
  frame: Frame,
  sets: [List<Group>],
  needs: [packing.GroupSet],
  wanted: Map<List<Text>, Date>,
) -> List<LeftOut> {
  var left_out = List<LeftOut>()
  for at, set in sets {
    if wanted.has(set[0].machines) { continue }
    has_no_weekend = not frame.dates.is_empty() and needs[at].choice_count() == 0
    reason: Reason = if has_no_weekend { :no_weekend } else { :no_room }
    left_out.push(LeftOut { machines: machines_of(set).sorted(), reason })
  }

  left_out
}

// Each machine whose move has changed still awaits both approvals.
spec fn has_only_drafted(before: State, after: State) -> Bool {
  every id: Text {
    after.machines.row(id)?.move == before.machines.row(id)?.move or terms.is_undecided(after, id)
  }
}

// Books the free machines as they're wanted, and returns the waves that changed. A move that comes
// out the same isn't booked again, so that planning again doesn't undo an approval.
fn rebook(
  edit state: State,
  edit tx: Tx,
  left_alone: Set<Text>,
  take wanted: Map<List<Text>, Date>,
) -> List<Date> {
  // A plan never starts a group, or moves one on.
  claim every id: Text {
    state.moves.row(id) == (old state).moves.row(id)
      or state.moves.row(id)?.phase is none | some(:booked)
  }

  claim has_only_drafted(old state, state)

  var changed = Set<Date>()
  for (id, move) in state.moves.all().to_list() {
    members = state.members(id)
    free = members.filter(member => not left_alone.has(member))
    if free.is_empty() { continue }
    if wanted.get(members) == move.wave {
      _ = wanted.swap_remove(members)
    } else {
      // allow(slow-guard): its `require` only looks up one row
      moves.take_out(edit state, edit tx, id, free)
      changed.add(move.wave)
    }
  }

  for members, date in wanted {
    moves.book(edit state, edit tx, date, members)
    changed.add(date)
  }

  changed.keys().sorted()
}
