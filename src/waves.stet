// The routes by which administrators offer weekends for waves, and approve those waves.
import error
import format
import json { Json }
import settings
import time { Date }
import server/http { Request, Response }
import server/verbs { Verbs }
import ./access { Admin }
import ./calendar { Calendar }
import ./gate { Holds }
import ./moves
import ./state { database, Approval, Capacity, Phase, State, Wave }

const max_waves = 1_000

pub fn add_routes(edit router: http.Router<Text>) {
  router.read("GET /waves", list)
  router.read("GET /waves/:date", show)
  router.write("PUT /waves/:date", offer)
  router.write("DELETE /waves/:date", remove)
  router.write("PUT /waves/:date/approval", approve)
  router.write("DELETE /waves/:date/approval", withdraw_approval)
}

data Approvals is Json { a: Approval?, b: Approval? }

data Summary is Json {
  date: Date,
  starts: Moment,
  ends: Moment,
  capacity: Capacity,
  machine_count: Int,
  revision: Text,
  approvals: Approvals,
}

fn summary(state: State, date: Date, wave: Wave) -> Summary {
  Summary {
    date,
    starts: wave.weekend.starts,
    ends: wave.weekend.ends,
    capacity: wave.capacity,
    machine_count: state.load(date),
    revision: wave.revision,
    approvals: Approvals { a: wave.approval_a, b: wave.approval_b },
  }
}

data Waves is Json { waves: List<Summary> }

fn list(_: Admin, request: Request) -> Waves {
  database.read(request, state => {
    Waves { waves: state.waves.all().map(row => summary(state, row.key(), row.value())) }
  })
}

data MoveView is Json { id: Text, machines: List<Text>, phase: Phase, holds: Holds? }

fn move_view(state: State, id: Str, now: Moment) -> MoveView {
  move = state.move(id)
  MoveView {
    id,
    machines: state.members(id),
    phase: move.phase,
    holds: if move.has_started() { none } else { gate.holds(state, id, now) },
  }
}

data Details is Json { summary: format.Flat<Summary>, moves: List<MoveView> }

fn show(_: Admin, request: Request, date: Date) -> Details {
  now = Clock.now()
  database.read(request, state => {
    wave = error.found(state.waves.get(date))
    views = state.moves_in(date).map(id => move_view(state, id, now))
    Details {
      summary: format.Flat(summary(state, date, wave)),
      moves: views.sorted_by(view => view.machines),
    }
  })
}

data Offer is Json { capacity: Capacity }

// Adds a wave, or changes its capacity.
fn offer(admin: Admin, request: Request, date: Date, offered: Offer) -> Response {
  weekend = settings.Given<Calendar>.get().weekend(date)
  database.write(request, admin.caller, (state, tx) => {
    var wave = state.waves.get(date) else {
      if state.waves.size() >= max_waves { fail error.conflict(code: "too_many_waves") }
      Wave {
        weekend: weekend else fail error.bad_request("No weekend begins on that date."),
        capacity: offered.capacity,
        revision: tx.new_id(),
      }
    }

    if wave.weekend.is_closed(tx.now) { fail error.conflict(code: "wave_closed") }
    if state.load(date) > offered.capacity { fail error.conflict(code: "wave_too_full") }
    wave.capacity = offered.capacity
    state.waves.put(date, wave)
    http.json_of(200, summary(state, date, wave))
  })
}

fn remove(admin: Admin, request: Request, date: Date) -> Response {
  database.write(request, admin.caller, (state, _) => {
    if not state.waves.has(date) { fail error.not_found() }
    spec before = state
    for id in state.moves_in(date) {
      invariant moves.has_only_released(before, state)

      if state.move(id).has_started() { fail error.conflict(code: "wave_started") }
      moves.release(edit state, id)
    }

    state.waves.remove(date)
    http.empty(204)
  })
}

data Seen is Json { revision: Text }

fn approve(admin: Admin, request: Request, date: Date, seen: Seen) -> Response {
  database.write(request, admin.caller, (state, tx) => {
    var wave = error.found(state.waves.get(date))
    if wave.weekend.is_closed(tx.now) { fail error.conflict(code: "wave_closed") }
    if wave.revision != seen.revision { fail error.conflict(code: "wave_changed") }
    wave.set_approval(admin.company, Approval { by: tx.user_id, at: tx.now })
    state.waves.put(date, wave)
    http.json_of(200, summary(state, date, wave))
  })
}

fn withdraw_approval(admin: Admin, request: Request, date: Date) -> Response {
  database.write(request, admin.caller, (state, _) => {
    var wave = error.found(state.waves.get(date))
    wave.set_approval(admin.company, none)
    state.waves.put(date, wave)
    http.json_of(200, summary(state, date, wave))
  })
}
