// The routes by which administrators offer weekends for waves, and approve those waves.
import error
import json { Json }
import settings
import time { Date }
import server/http { Request, Response }
import server/verbs { Verbs }
import ./access { Admin }
import ./calendar { Calendar }
import ./state { database, Approval, Capacity, State, Wave }

const max_waves = 1_000

pub fn add_routes(edit router: http.Router<Text>) {
  router.read("GET /waves", list)
  router.read("GET /waves/:date", show)
  router.write("PUT /waves/:date", offer)
  router.write("DELETE /waves/:date", remove)
  router.write("PUT /waves/:date/approval", approve)
  router.write("DELETE /waves/:date/approval", withdraw_approval)
}

data Approvals is Json { a: Approval?, b: Approval? }

data Summary is Json {
  date: Date,
  starts: Moment,
  ends: Moment,
  capacity: Capacity,
  revision: Text,
  approvals: Approvals,
}

fn summary(date: Date, wave: Wave) -> Summary {
  Summary {
    date,
    starts: wave.weekend.starts,
    ends: wave.weekend.ends,
    capacity: wave.capacity,
    revision: wave.revision,
    approvals: Approvals { a: wave.approval_a, b: wave.approval_b },
  }
}

data Waves is Json { waves: List<Summary> }

fn list(_: Admin, request: Request) -> Waves {
  database.read(request, state => {
    Waves { waves: state.waves.all().map(row => summary(row.key(), row.value())) }
  })
}

fn show(_: Admin, request: Request, date: Date) -> Summary {
  database.read(request, state => summary(date, error.found(state.waves.get(date))))
}

data Offer is Json { capacity: Capacity }

// Adds a wave, or changes its capacity.
fn offer(admin: Admin, request: Request, date: Date, offered: Offer) -> Response {
  weekend = settings.Given<Calendar>.get().weekend(date)
  database.write(request, admin.caller, (state, tx) => {
    var wave = state.waves.get(date) else {
      if state.waves.size() >= max_waves { fail error.conflict(code: "too_many_waves") }
      Wave {
        weekend: weekend else fail error.bad_request("No weekend begins on that date."),
        capacity: offered.capacity,
        revision: tx.new_id(),
      }
    }

    if wave.weekend.is_closed(tx.now) { fail error.conflict(code: "wave_closed") }
    wave.capacity = offered.capacity
    state.waves.put(date, wave)
    http.json_of(200, summary(date, wave))
  })
}

fn remove(admin: Admin, request: Request, date: Date) -> Response {
  database.write(request, admin.caller, (state, _) => {
    if not state.waves.has(date) { fail error.not_found() }
    state.waves.remove(date)
    http.empty(204)
  })
}

data Seen is Json { revision: Text }

fn approve(admin: Admin, request: Request, date: Date, seen: Seen) -> Response {
  database.write(request, admin.caller, (state, tx) => {
    var wave = error.found(state.waves.get(date))
    if wave.weekend.is_closed(tx.now) { fail error.conflict(code: "wave_closed") }
    if wave.revision != seen.revision { fail error.conflict(code: "wave_changed") }
    wave.set_approval(admin.company, Approval { by: tx.user_id, at: tx.now })
    state.waves.put(date, wave)
    http.json_of(200, summary(date, wave))
  })
}

fn withdraw_approval(admin: Admin, request: Request, date: Date) -> Response {
  database.write(request, admin.caller, (state, _) => {
    var wave = error.found(state.waves.get(date))
    wave.set_approval(admin.company, none)
    state.waves.put(date, wave)
    http.json_of(200, summary(date, wave))
  })
}
