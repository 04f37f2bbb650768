// Fills the waves with the groups as they now are.
import json { Json }
import time { Date }
import server/http { Request, Response }
import server/saved_state { Tx }
import server/verbs { Verbs }
import ./access { Admin }
import ./groups
import ./moves
import ./names { Host }
import ./packing
import ./state { database, Report, State }

pub fn add_routes(edit router: http.Router<Text>) { router.write("POST /plan", replan) }

type Reason = no_room | tied_to_moved_machine
data LeftOut is Json { machines: List<Text>, reason: Reason }
data Outcome is Json { changed_waves: List<Date>, left_out: List<LeftOut> }

fn replan(admin: Admin, request: Request) -> Response {
  database.write(request, admin.caller, (state, tx) => {
    http.json_of(200, fill_waves(edit state, edit tx))
  })
}

data Group { machines: List<Text>, links: List<Size> }

fn fill_waves(edit state: State, edit tx: Tx) -> Outcome {
  found = current_groups(state)
  kept = moves_to_keep(state, found, tx.now)
  free = found.filter(group => not group.machines.any(id => is_kept(state, kept, id)))

  var dates = List<Date>(), rooms = List<Size>()
  for (date, wave) in state.waves.all().to_list() {
    if wave.is_approved() or wave.weekend.is_closed(tx.now) { continue }
    staying = state.moves_in(date).filter(id => kept.has(id)).sum(id => state.member_count(id))
    dates.push(date)
    rooms.push(wave.capacity - staying)
  }

  sizes = free.map(group => packing.Group { size: group.machines.size, links: group.links })
  var wanted = Map<List<Text>, Date>()
  for at, chosen in packing.fill(sizes, rooms) {
    for group in chosen { wanted[free[group].machines] = dates[at] }
  }

  var left_out = free
    .filter(group => not wanted.has(group.machines))
    .map(group => LeftOut { machines: group.machines, reason: :no_room })

  for group in found {
    stragglers = group.machines.filter(id => not is_kept(state, kept, id))
    if 0 < stragglers.size < group.machines.size {
      left_out.push(LeftOut { machines: stragglers, reason: :tied_to_moved_machine })
    }
  }

  Outcome { changed_waves: rebook(edit state, edit tx, kept, wanted), left_out }
}

fn current_groups(state: State) -> List<Group> {
  (ids, reports) = (state.reports.all().keys(), state.reports.all().values())
  var numbers = Map<Host, Size>(), found = List<Group>()
  for group in groups.find(reports) {
    var links = Set<Size>()
    for at in group {
      for host in reports[at].named_hosts() { links.add(numbers.get_or_insert(host, numbers.size)) }
    }

    found.push(Group { machines: group.map(at => ids[at]), links: links.keys() })
  }

  found
}

// A move that has started stays as it is. So does one that both companies have approved, unless its
// weekend was missed or a later report has tied one of its machines to an outsider.
fn moves_to_keep(state: State, found: [Group], now: Moment) -> Set<Text> {
  var torn = Set<Text>()
  for group in found {
    bookings = group.machines.map(id => state.machine(id).move)
    if bookings.any(id => id != bookings[0]) { torn.extend(bookings.filter_map(id => id)) }
  }

  var kept = Set<Text>()
  for (id, move) in state.moves.all().to_list() {
    wave = state.wave_of(move)
    is_agreed = wave.is_approved() and not wave.weekend.is_closed(now) and not torn.has(id)
    if move.has_started() or is_agreed { kept.add(id) }
  }

  kept
}

fn is_kept(state: State, kept: Set<Text>, machine: Str) -> Bool {
  state.machine(machine).move is some(id) and kept.has(id)
}

// Replaces the moves that aren't kept with the wanted ones, and returns the waves that changed. A
// move that comes out the same is left alone, so that planning again doesn't undo an approval.
fn rebook(
  edit state: State,
  edit tx: Tx,
  kept: Set<Text>,
  take wanted: Map<List<Text>, Date>,
) -> List<Date> {
  var changed = Set<Date>()
  for (id, move) in state.moves.all().to_list() {
    if kept.has(id) { continue }
    members = state.members(id)
    if wanted.get(members) == move.wave {
      _ = wanted.swap_remove(members)
    } else {
      moves.release(edit state, id)
      changed.add(move.wave)
    }
  }

  for members, date in wanted {
    moves.book(edit state, edit tx, date, members)
    changed.add(date)
  }

  changed.keys().sorted()
}
