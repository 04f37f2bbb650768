// What holds across the routes: who may call them, and what survives a failure.
import json
import server/access_test { Customer }
import server/request_search
import server/scenarios { anonymous, kill, power_loss, start, wait }
import ./scene {
  add_machine, add_tied_pair, ann, approve_wave, bo, confirm, enroll, instruction_id, open_weekend,
  saturday, start_switch, told, with_server,
}

with scenarios

const admin_routes: [Str] = [
  "POST /machines",
  "GET /machines",
  "GET /machines/a.db",
  "DELETE /machines/a.db",
  "POST /machines/a.db/key",
  "POST /machines/a.db/forget",
  "PUT /machines/a.db/window",
  "DELETE /machines/a.db/window",
  "GET /applications",
  "PUT /applications/shop",
  "DELETE /applications/shop",
  "GET /groups",
  "GET /clashes",
  "GET /renames",
  "PUT /renames/db",
  "DELETE /renames/db",
  "GET /waves",
  "GET /waves/2027-03-06",
  "PUT /waves/2027-03-06",
  "DELETE /waves/2027-03-06",
  "PUT /waves/2027-03-06/approval",
  "DELETE /waves/2027-03-06/approval",
  "GET /waves/2027-03-06/bridges",
  "POST /plan",
  "POST /moves/1/go-back",
  "GET /bridges",
  "GET /moved-names",
  "PUT /moved-names/nas",
  "DELETE /moved-names/nas",
]

const agent_routes: [Str] = ["PUT /agent/report", "GET /agent/instruction", "POST /agent/result"]

test "each route is for administrators or for agents, and none is for strangers" {
  with_server(() => {
    db = enroll("a.db")
    for route in admin_routes + agent_routes {
      (method, rest) = route.cut(' ')
      path = rest else panic("a route has a path")
      outsider = if agent_routes.has(route) { ann() } else { copy db }
      expect anonymous().call(method, path, "").status() == 401
      expect outsider.call(method, path, "").status() == 403
    }
  })
}

test "one token can't approve for both companies" {
  shared = [
    "COMPANY_A_ADMINS=ann:token-of-both-0123456789", "COMPANY_B_ADMINS=bo:token-of-both-0123456789",
  ]
  scenarios.run(main, autostart: false, settings: shared, () => {
    expect scenarios.start_command("").wait_for_exit(5s) == 2
  })
}

test "whatever fails as the last member gets ready, the group switches together" {
  with_server(() => {
    (app, db) = add_tied_pair()
    approve_wave(saturday)
    open_weekend(saturday)
    confirm(app, "prepare")
    id = instruction_id(db)

    answered = simulate(() => {
      reply = scene.send_result(db, id, true)
      wait(1s)
      reply
    })

    // An agent does what it's told, however often that is.
    if told(db) == "prepare" {
      expect answered.end is not :status(204)
      confirm(db, "prepare")
    }

    wait(2m)
    expect [app, db].map(told) == ["switch", "switch"]
    power_loss()
    start([])
    expect [app, db].map(told) == ["switch", "switch"]
  })
}

test "whatever fails as a member gives up, the group goes back together" {
  with_server(() => {
    (app, db) = add_tied_pair()
    start_switch(saturday, [app, db])
    id = instruction_id(db)

    answered = simulate(() => scene.send_result(db, id, false))
    expect told(app) == told(db)
    if answered.end is :status(204) { expect told(app) == "go_back" }
  })
}

// Leaves a clash, a mark, a group that's switching and one that's preparing, for the search to
// start from.
fn set_up_merger(name: Str) -> Customer {
  label = name.lower_ascii()
  app = add_machine("a.{label}-app", "{label}-db {label}-nas")
  db = add_machine("a.{label}-db")
  other = add_machine("b.{label}-db", "a/{label}-app!")
  _ = bo().put("/renames/{label}-db", json.object().put("to", "{label}-sql").finish())
  _ = scene.mark(ann(), "{label}-nas")
  _ = scene.unmark(ann(), "{label}-nas")
  _ = scene.mark(ann(), "{label}-nas")
  _ = ann().delete("/waves/{saturday}/approval")
  start_switch(saturday, [db])
  confirm(db, "switch")
  confirm(app, "prepare")
  Customer { people: [ann(), bo(), app, db, other] }
}

test "no sequence of requests breaks a rule or gets a 500" (seed: request_search.Seed) {
  request_search.run(with_server, seed, set_up_merger)
}
