// A window is how a company says on which weekends one of its machines may move.
import time { Date }
import server/http { Request, Response }
import server/verbs { Verbs }
import ./access { Admin }
import ./machines
import ./state { database, Window }
import ./terms

pub fn add_routes(edit router: http.Router<Text>) {
  // allow(mass-assignment): the whole window is the administrator's to set
  router.write("PUT /machines/:id/window", set)
  router.write("DELETE /machines/:id/window", clear)
}

fn set(admin: Admin, request: Request, id: Str, window: Window) -> Response {
  database.write(request, admin.caller, (state, _) => {
    _ = machines.own_machine(state, admin, id)
    state.windows.put(id, window)
    http.empty(204)
  })
}

fn clear(admin: Admin, request: Request, id: Str) -> Response {
  database.write(request, admin.caller, (state, _) => {
    _ = machines.own_machine(state, admin, id)
    state.windows.remove(id)
    http.empty(204)
  })
}

// For each date, whether all of the windows allow its weekend. A plan may ask about 10,000 windows
// and 1,000 dates, which is too many to put to `Window.allows` a pair at a time.
pub fn allowed_by_all(windows: [Window], dates: [Date]) -> List<Bool> {
  claim result.size == dates.size
  claim every at, date in dates {
    result[at] == every window in windows { terms.is_in_window(window, date) }
  }

  first = windows.filter_map(it => it.not_before?.day_number()).max()
  last = windows.filter_map(it => it.not_after?.day_number()).min()
  avoided = Set.of(windows.flat_map(it => (it.avoid else []).map(date => Int(date.day_number()))))
  dates.map(date => {
    day = Int(date.day_number())
    (first else day) <= day
      and day + 1 <= (last else day + 1)
      and not (avoided.has(day) or avoided.has(day + 1))
  })
}
