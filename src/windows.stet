// The routes by which a company says on which weekends one of its machines may move.
import server/http { Request, Response }
import server/verbs { Verbs }
import ./access { Admin }
import ./machines
import ./state { database, Window }

pub fn add_routes(edit router: http.Router<Text>) {
  // allow(mass-assignment): the whole window is the administrator's to set
  router.write("PUT /machines/:id/window", set)
  router.write("DELETE /machines/:id/window", clear)
}

fn set(admin: Admin, request: Request, id: Str, window: Window) -> Response {
  database.write(request, admin.caller, (state, _) => {
    _ = machines.own_machine(state, admin, id)
    state.windows.put(id, window)
    http.empty(204)
  })
}

fn clear(admin: Admin, request: Request, id: Str) -> Response {
  database.write(request, admin.caller, (state, _) => {
    _ = machines.own_machine(state, admin, id)
    state.windows.remove(id)
    http.empty(204)
  })
}
