import tasks
import server/scenarios { TestClient, kill, start, wait }
import ./state { Machine }
import ./scene {
  add_machine, add_machines, add_tied_pair, ann, approve_wave, bo, booked, confirm, confirm_all,
  enroll, instruction_id, move_all, next_saturday, offer, open_weekend, plan, problem_of, refusal,
  report, saturday, start_switch, told, with_server,
}

with scenarios

fn phase() -> Text { ann().get("/waves/{saturday}").text_at("moves.0.phase") }

test "a group switches when its weekend begins, and takes each step together" {
  with_server(() => {
    (app, db) = add_tied_pair()
    approve_wave(saturday)
    confirm_all([app, db], "prepare")
    wait(5m)
    expect told(app) == "wait" and phase() == "booked"
    kill()
    start([])

    open_weekend(saturday)
    confirm(app, "switch")
    expect told(app) == "wait" and phase() == "switching"
    confirm(db, "switch")
    confirm(db, "verify")
    expect told(db) == "wait" and phase() == "verifying"
    confirm(app, "verify")
    expect [app, db].map(told) == ["done", "done"] and phase() == "moved"
  })
}

test "a group waits for its last member to be ready, or to be retired" {
  with_server(() => {
    (app, db) = add_tied_pair()
    start_switch(saturday, [db])
    expect told(db) == "wait"
    if each(true, false) { confirm(app, "prepare") } else { _ = ann().delete("/machines/a.app") }
    wait(1s)
    expect told(db) == "switch"
  })
}

test "a member can take back that it's ready while an approval is withdrawn" {
  with_server(() => {
    (app, db) = add_tied_pair()
    approve_wave(saturday)
    id = instruction_id(db)
    confirm_all([app, db], "prepare")
    _ = bo().delete("/waves/{saturday}/approval")
    taken_back = scene.send_result(db, id, false)

    scene.approve_both(saturday)
    open_weekend(saturday)
    expect [app, db].map(told) == ["wait", "prepare"] and taken_back.status() == 204
  })
}

test "a ready group switches within a minute of its clash being settled" {
  with_server(() => {
    (app, db) = add_tied_pair()
    approve_wave(saturday)
    _ = add_machine("b.db")
    confirm_all([app, db], "prepare")
    open_weekend(saturday)
    wait(5m)
    expect told(db) == "wait"
    expect scene.send_result(db, instruction_id(db), true).status() == 204
    _ = bo().put("/renames/db", `{"to":"db-b"}`)
    wait(61s)
    expect told(db) == "switch"
  })
}

test "another answer doesn't put a held group to the gate before its next look" {
  now = Moment.epoch()
  var state = State {}, tx = saved_state.fake_tx("a.db", now)
  state.moves.put("m", Move { wave: time.date(now), check_at: now + 1m })
  state.machines.put("a.db", Machine {
    company: :a,
    key_hash: "k",
    move: "m",
    progress: :ready("x"),
  })

  advance(edit state, edit tx, "m")
  expect state.move("m").check_at == now + 1m
}

test "once a group has started, its names, members and wave are fixed" {
  with_server(() => {
    (app, db) = add_tied_pair()
    start_switch(saturday, [app, db])
    expect refusal(report(db, "sql", "")) == "409 names_fixed"
    expect report(db, "DB", "dns").status() == 204
    expect refusal(ann().put("/renames/db", `{"to":"sql"}`)) == "409 names_fixed"
    expect refusal(ann().delete("/machines/a.db")) == "409 under_way"
    expect refusal(ann().delete("/waves/{saturday}")) == "409 wave_started"

    _ = bo().delete("/waves/{saturday}/approval")
    _ = plan()
    expect booked(saturday) == ["a.app a.db"] and told(db) == "switch"
  })
}

test "a machine that's tied to one that has left gets no wave" {
  with_server(() => {
    (app, db) = add_tied_pair()
    start_switch(saturday, [app, db])
    _ = add_machine("a.backup", "db!")
    offer(next_saturday, 9)
    expect plan().json_at("left_out")
      == `[{"machines":["a.backup"],"reason":"tied_to_moved_machine"}]`
    expect booked(next_saturday).is_empty()
  })
}

test "members that confirm at the same time move their group on" {
  with_server(() => {
    (app, db) = add_tied_pair()
    start_switch(saturday, [app, db])
    simulate(only: [], () => { _ = tasks.map([app, db], agent => confirm(agent, "switch")) })
    expect phase() == "verifying"
  })
}

test "if one member fails, all go back, and the group can then be planned again" {
  with_server(() => {
    (app, db) = add_tied_pair()
    start_switch(saturday, [app, db])
    confirm(app, "switch")
    if each(true, false) { confirm(db, "switch") }
    outdated = instruction_id(app)
    scene.fail_step(db)
    expect refusal(scene.send_result(app, outdated, true)) == "409 stale_instruction"

    scene.fail_step(app)
    confirm(app, "go_back")
    expect told(app) == "wait" and phase() == "going_back"
    confirm(db, "go_back")
    expect booked(saturday).is_empty()
    expect problem_of("a.db") == "no route"

    _ = ann().delete("/waves/{saturday}/approval")
    approve_wave(saturday)
    expect [app, db].map(told) == ["prepare", "prepare"]
  })
}

test "a group that isn't verified when the weekend ends goes back, and one that is stays" {
  with_server(() => {
    (app, db) = add_tied_pair()
    start_switch(saturday, [app, db])
    confirm_all([app, db], "switch")
    confirm(app, "verify")
    is_in_time = each(true, false)
    scene.move_to("2027-03-07T23:59:00Z")
    wait(5s)
    if is_in_time { confirm(db, "verify") }
    wait(1m)
    expect [app, db].all(agent => told(agent) == if is_in_time { "done" } else { "go_back" })
    expect ann().get("/machines/a.db").contains("still verifying") == not is_in_time
  })
}

test "an administrator can send back a group that has left, if it has one of their machines" {
  with_server(() => {
    (app, db) = add_tied_pair()
    approve_wave(saturday)
    expect refusal(scene.recall(ann(), saturday, 0)) == "409 not_started"
    confirm_all([app, db], "prepare")
    open_weekend(saturday)
    scene.finish_switch([app, db])
    expect scene.recall(bo(), saturday, 0).status() == 403
    expect scene.recall(ann(), saturday, 0).status() == 204
    expect [app, db].map(told) == ["go_back", "go_back"]
  })
}

test "groups that were tied together after they moved go back together" {
  with_server(() => {
    agents = add_machines("a.app a.db a.mail a.san")
    move_all(saturday, agents)

    _ = report(agents[0], "app", "db! mail")
    _ = report(agents[1], "db", "san!")
    _ = scene.recall(ann(), saturday, each(0, 1, 3))
    expect agents.map(told) == ["go_back", "go_back", "done", "go_back"]
  })
}

test "a group that's tied to an unmoved machine while it's under way goes back" {
  with_server(() => {
    (app, db) = add_tied_pair()
    start_switch(saturday, [app, db])
    backup = enroll("a.backup")
    if each(true, false) {
      _ = report(backup, "backup", "db!")
    } else {
      _ = report(backup, "backup", "")
      _ = report(db, "db", "backup!")
    }

    expect [app, db].map(told) == ["go_back", "go_back"]
    expect problem_of("a.app").contains("hadn't moved")
  })
}

test "a machine isn't told to switch once it's known to be tied to one that stays at home" {
  with_server(() => {
    app = add_machine("a.app")
    start_switch(saturday, [app])
    _ = add_machine("a.db")
    _ = report(app, "app", "db!")
    expect told(app) == "go_back"

    // A connection that the switch has cut may well be missing from the next report.
    _ = report(app, "app", "")
    expect told(app) == "go_back"
  })
}

test "a group under way may be tied to another of its wave, unless that one is going back" {
  with_server(() => {
    (app, db) = (add_machine("a.app"), add_machine("a.db"))
    start_switch(saturday, [app, db])
    confirm(app, "switch")
    other_phase = each(Phase.switching, :verifying, :moved, :going_back)
    if other_phase != :switching { confirm(db, "switch") }
    if other_phase == :moved { confirm(db, "verify") }
    if other_phase == :going_back { scene.fail_step(db) }

    before = [app, db].map(told)
    _ = if each(true, false) { report(app, "app", "db!") } else { report(db, "db", "app!") }
    expect [app, db].map(told)
      == if other_phase == :going_back { ["go_back", "go_back"] } else { before }
  })
}

// Two groups of one wave. a.db is done, and a.app is verifying when it reports a tie to it.
fn tied_late() -> (TestClient, TestClient) {
  (app, db) = (add_machine("a.app"), add_machine("a.db"))
  start_switch(saturday, [app, db])
  scene.finish_switch([db])
  confirm(app, "switch")
  expect report(app, "app", "db!").status() == 204
  (app, db)
}

test "groups of one wave that are tied late both finish, and then go back together" {
  with_server(() => {
    (app, db) = tied_late()
    confirm(app, "verify")
    expect [app, db].map(told) == ["done", "done"]
    expect scene.recall(ann(), saturday, 1).status() == 204
    expect [app, db].map(told) == ["go_back", "go_back"]
    expect problem_of("a.app")
      == "It was sent back because its group is tied to that of a.db, which went back."
    expect not ann().get("/machines/a.db").contains("problem")
  })
}

test "a group doesn't wait for one that it's tied to late, but goes back if that one fails" {
  with_server(() => {
    (app, db) = (add_machine("a.app"), add_machine("a.db"))
    start_switch(saturday, [app, db])
    confirm(app, "switch")
    _ = report(app, "app", "db!")
    confirm(app, "verify")
    expect [app, db].map(told) == ["done", "switch"]
    scene.fail_step(db)
    expect [app, db].map(told) == ["go_back", "go_back"]
    expect problem_of("a.db") == "no route" and problem_of("a.app").contains("a.db")
  })
}

test "groups that are tied late go back together if either is late at the weekend's end" {
  with_server(() => {
    (app, db) = (add_machine("a.app"), add_machine("a.db"))
    start_switch(saturday, [app, db])
    _ = report(app, "app", "db!")
    (is_app_done, is_db_done) = each((true, false), (false, true), (false, false))
    if is_app_done { scene.finish_switch([app]) }
    if is_db_done { scene.finish_switch([db]) }
    scene.move_to("2027-03-08T00:00:00Z")
    wait(5s)
    expect [app, db].map(told) == ["go_back", "go_back"]
    expect problem_of("a.app").contains(if is_app_done { "a.db" } else { "still switching" })
    expect problem_of("a.db").contains(if is_db_done { "a.app" } else { "still switching" })
  })
}

test "if one group verifies as another that it's tied to fails, both go back" {
  with_server(() => {
    (app, db) = (add_machine("a.app"), add_machine("a.db"))
    start_switch(saturday, [app, db])
    confirm(app, "switch")
    id = instruction_id(app)
    simulate(only: [], () => {
      _ = tasks.all(
        () => [report(app, "app", "db!"), scene.send_result(app, id, true)],
        () => scene.fail_step(db),
      )
    })

    expect [app, db].map(told) == ["go_back", "go_back"]
  })
}

test "a late tie sends a group back unless every machine that it reaches has left in its wave" {
  with_server(() => {
    app = add_machine("a.app")
    (first, second) = (add_machine("b.db1", names: "db"), add_machine("b.db2", names: "db"))
    started = each(0..=2)
    start_switch(saturday, [app, first, second][..=started])
    confirm(app, "switch")
    _ = report(app, "app", "b/db!")
    expect [app, first, second].map(told) == match started {
      0 => ["go_back", "prepare", "prepare"]
      1 => ["go_back", "go_back", "prepare"]
      else => ["verify", "switch", "switch"]
    }
  })
}

test "a group doesn't start while it's tied to another of its wave, even one that's done" {
  with_server(() => {
    (app, db) = (add_machine("a.app"), add_machine("a.db"))
    move_all(saturday, [db])
    _ = report(app, "app", "db!")
    confirm(app, "prepare")
    wait(2m)
    expect [app, db].map(told) == ["wait", "done"]
  })
}

test "a group under way goes back if the machine that it's tied to is retired" {
  with_server(() => {
    (app, _) = tied_late()
    expect told(app) == "verify"
    expect ann().delete("/machines/a.db").status() == 204
    expect told(app) == "go_back"
    expect problem_of("a.app").contains("hadn't moved")
  })
}

test "a group under way goes back if it's tied to a name that nobody claims" {
  with_server(() => {
    app = add_machine("a.app")
    start_switch(saturday, [app])
    confirm(app, "switch")
    _ = report(app, "app", "san!")
    expect told(app) == "go_back"
    expect problem_of("a.app").contains("hadn't moved")
  })
}

test "a group under way goes back if an outsider claims a name that it's tied to" {
  with_server(() => {
    (app, db) = add_tied_pair()
    start_switch(saturday, [app, db])
    replica = add_machine("a.replica", names: "app")
    expect told(app) == "switch"
    _ = report(replica, "db", "")
    expect [app, db].map(told) == ["go_back", "go_back"]
  })
}

test "a group doesn't finish in a later wave than a machine that it's tied to" {
  with_server(() => {
    db = add_machine("b.db")
    move_all(saturday, [db])

    app = add_machine("a.app")
    start_switch(next_saturday, [app])
    if each(true, false) { confirm(app, "switch") }
    _ = report(app, "app", "b/db!")
    expect [app, db].map(told) == ["go_back", "go_back"]
    expect problem_of("a.app").contains("hadn't moved") and problem_of("b.db").contains("a.app")
  })
}

test "a late tie within a group, or a late connection that can be bridged, doesn't send it back" {
  with_server(() => {
    (app, db) = add_tied_pair()
    start_switch(saturday, [app, db])
    _ = report(db, "db", "app! san")
    scene.finish_switch([app, db])
    expect [app, db].map(told) == ["done", "done"]
  })
}

test "groups that share a tied name go back together, even if its caller is at home" {
  with_server(() => {
    (first, second) = (add_machine("a.db1", names: "db"), add_machine("a.db2", names: "db"))
    move_all(saturday, [first, second])
    _ = add_machine("b.app", "a/db!")
    expect told(second) == "done"
    _ = scene.recall(ann(), saturday, 0)
    expect told(second) == "go_back"
  })
}

test "each machine down a chain of ties is told which machine set it off" {
  with_server(() => {
    (app, db) = add_tied_pair()
    (mail, san, web) = (add_machine("a.mail", "san!"), add_machine("a.san"), add_machine("a.web"))
    agents = [app, db, mail, san, web]
    start_switch(saturday, agents)
    scene.finish_switch([mail, san, web])
    _ = report(mail, "mail", "app!")
    _ = report(web, "web", "san!")

    scene.fail_step(db)
    confirm_all(agents, "go_back")
    expect ["a.mail", "a.san", "a.web"].all(id => problem_of(id).contains("a.db"))
  })
}
