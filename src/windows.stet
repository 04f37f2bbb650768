// A window is how a company says on which weekends one of its machines may move.
import time { Date }
import server/http { Request, Response }
import server/verbs { Verbs }
import ./access { Admin }
import ./machines
import ./state { database, Window }
import ./terms

pub fn add_routes(edit router: http.Router<Text>) {
  // allow(mass-assignment): the whole window is the administrator's to set
  router.write("PUT /machines/:id/window", set)
  router.write("DELETE /machines/:id/window", clear)
}

fn set(admin: Admin, request: Request, id: Str, window: Window) -> Response {
  database.write(request, admin.caller, (state, _) => {
    _ = machines.own_machine(state, admin, id)
    state.windows.put(id, window)
    http.empty(204)
  })
}

fn clear(admin: Admin, request: Request, id: Str) -> Response {
  database.write(request, admin.caller, (state, _) => {
    _ = machines.own_machine(state, admin, id)
    state.windows.remove(id)
    http.empty(204)
  })
}

// For each date, whether all of the windows allow its weekend. A plan may ask about 10,000 windows
// and 1,000 dates, which is too many to put to `Window.allows` a pair at a time.
pub fn allowed_by_all(windows: [Window], dates: [Date]) -> List<Bool> {
  claim result.size == dates.size
  claim every at, date in dates {
    result[at] == every window in windows { terms.is_in_window(window, date) }
  }

  (first, last, avoided) = (first_day(windows), last_day(windows), avoided_days(windows))
  dates.map(date => {
    day = Int(date.day_number())
    (first else day) <= day
      and day + 1 <= (last else day + 1)
      and not (avoided.has(day) or avoided.has(day + 1))
  })
}

fn first_day(windows: [Window]) -> Int? {
  claim every window in windows {
    if window.not_before is some(date) { result is some(day) and date.day_number() <= day }
  }

  claim if result is some(day) {
    any window in windows { window.not_before?.day_number() == day }
  }

  windows.filter_map(it => it.not_before).map(date => Int(date.day_number())).max()
}

fn last_day(windows: [Window]) -> Int? {
  claim every window in windows {
    if window.not_after is some(date) { result is some(day) and day <= date.day_number() }
  }

  claim if result is some(day) {
    any window in windows { window.not_after?.day_number() == day }
  }

  windows.filter_map(it => it.not_after).map(date => Int(date.day_number())).min()
}

fn avoided_days(windows: [Window]) -> Set<Int> {
  claim every day: Int {
    result.has(day) == any window in windows {
      window.avoid is some(dates) and any it in dates { it.day_number() == day }
    }
  }

  Set.of(windows.flat_map(it => (it.avoid else []).map(date => Int(date.day_number()))))
}
