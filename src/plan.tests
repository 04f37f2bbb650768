import tasks
import server/scenarios { day, move_clock }
import ./calendar
import ./state { Approval, Machine, Move }
import ./scene {
  add_machine, add_machines, add_tied_pair, ann, approve, bo, booked, confirm_all, enroll, move_all,
  next_saturday, offer, plan, put_application, refusal, report, saturday, set_window, sunday,
  with_server,
}

with scenarios

test "a group is never split to fit, and one that fits nowhere is left out" {
  with_server(() => {
    _ = add_tied_pair()
    _ = add_machine("b.web")
    offer(saturday, 1)
    expect plan().json_at("left_out") == `[{"machines":["a.app","a.db"],"reason":"no_room"}]`

    offer(next_saturday, 2)
    expect plan().json_at("changed_waves") == `["2027-03-13"]`
    expect booked(saturday) == ["b.web"] and booked(next_saturday) == ["a.app a.db"]
    expect bo().get("/machines/a.db").text_at("wave") == next_saturday
    expect refusal(ann().put("/waves/{next_saturday}", `{"capacity":1}`)) == "409 wave_too_full"
  })
}

test "an approval lasts until the wave gains a machine" {
  with_server(() => {
    _ = add_tied_pair()
    offer(saturday, 9)
    _ = plan()
    seen = json.object().put("revision", approve(ann(), saturday).text_at("revision")).finish()
    expect plan().json_at("changed_waves") == "[]"
    expect ann().get("/waves/{saturday}").text_at("approvals.a.by") == "admin:a:ann"

    _ = add_machine("b.web")
    _ = plan()
    expect ann().get("/waves/{saturday}").json_at("approvals") == "\{}"
    expect refusal(bo().put("/waves/{saturday}/approval", seen)) == "409 wave_changed"
  })
}

test "an approved wave gains nothing, and loses a group that's been tied to an outsider" {
  with_server(() => {
    _ = add_tied_pair()
    _ = add_machine("b.web")
    offer(saturday, 9)
    offer(next_saturday, 9)
    _ = plan()
    scene.approve_both(saturday)

    _ = add_machine("a.backup", "db!")
    _ = plan()
    expect booked(saturday) == ["b.web"] and booked(next_saturday) == ["a.app a.backup a.db"]
    expect ann().get("/waves/{saturday}").text_at("approvals.b.by") == "admin:b:bo"
  })
}

test "a group stays in an approved wave when another of its move is tied to an outsider" {
  with_server(() => {
    scene.open_weekend(saturday)
    (app, db) = add_tied_pair()
    scene.approve_wave(next_saturday)
    confirm_all([app, db], "prepare")
    before = ann().get("/waves/{next_saturday}")

    _ = report(app, "app", "db")
    _ = add_machine("a.new", "app!")
    expect plan().json_at("left_out") == `[{"machines":["a.app","a.new"],"reason":"no_room"}]`
    wave = ann().get("/waves/{next_saturday}")
    expect booked(next_saturday) == ["a.db"]
    for field in ["revision", "approvals"] { expect wave.json_at(field) == before.json_at(field) }
    expect wave.json_at("moves.0.holds.not_ready") == "[]" and scene.told(db) == "wait"

    expect plan().json_at("changed_waves") == "[]"
    expect ann().get("/waves/{next_saturday}").body == wave.body
    scene.open_weekend(next_saturday)
    expect [db, app].map(scene.told) == ["switch", "wait"]
  })
}

test "the groups of a missed or removed wave go to the next one" {
  with_server(() => {
    _ = add_tied_pair()
    offer(saturday, 2)
    offer(next_saturday, 2)
    _ = plan()
    scene.approve_both(saturday)
    if each(true, false) { move_clock(day * 7) } else { _ = bo().delete("/waves/{saturday}") }
    _ = plan()
    expect booked(next_saturday) == ["a.app a.db"]
  })
}

test "a retired machine leaves its wave" {
  with_server(() => {
    _ = add_tied_pair()
    offer(saturday, 2)
    _ = plan()
    _ = ann().delete("/machines/a.app")
    expect booked(saturday) == ["a.db"]
    _ = ann().delete("/machines/a.db")
    expect booked(saturday).is_empty()
  })
}

test "a draft doesn't fit once its waves or its machines have changed" {
  now = Moment.epoch()
  date = time.date(now)
  weekend = calendar.Weekend { starts: now, ends: now + 48h }
  var state = State {}
  state.waves.insert(date, Wave { weekend, capacity: 2, revision: "r" })
  state.machines.insert("a.db", Machine { company: :a, key_hash: "k" })
  state.reports.insert("a.db", Report { company: :a, hosts: [], connections: [] })
  draft = draft_plan(state, now, false)
  expect draft.still_fits(state, now) and not draft.still_fits(state, now + 46h)

  match each(0..7) {
    0 => state.reports.remove("a.db")
    1 => state.waves.remove(date)
    2 => state.applications.put("a.db", Application { company: :a, name: "shop" })
    3 => state.windows.put("a.db", Window { avoid: [date] })
    4 => {
      state.moves.insert("m", Move { wave: date })
      _ = state.machines.update("a.db", db => { db.move = "m" })
    }
    5 => {
      (later, approval) = (time.date(now + 7 * day), Approval { by: "someone", at: now })
      approved = Wave {
        weekend,
        capacity: 2,
        revision: "r",
        approval_a: approval,
        approval_b: approval,
      }

      state.waves.insert(later, approved)
      state.moves.insert("m", Move { wave: later })
      _ = state.machines.update("a.db", db => { db.move = "m" })
    }
    else => _ = state.waves.update(date, wave => { wave.capacity = 1 })
  }

  expect not draft.still_fits(state, now)
}

test "if a plan races the second approval, nothing joins an approved wave" {
  with_server(() => {
    _ = add_tied_pair()
    offer(saturday, 9)
    _ = plan()
    seen = json.object().put("revision", approve(ann(), saturday).text_at("revision")).finish()
    _ = add_machine("b.web")
    (planned, approved) = simulate(
      only: [],
      () => tasks.all(
        () => ann().post("/plan", ""),
        () => bo().put("/waves/{saturday}/approval", seen),
      ),
    )

    if approved.status() == 200 {
      expect planned.status() == 200 or refusal(planned) == "409 try_again"
      expect booked(saturday) == ["a.app a.db"]
    } else {
      expect refusal(approved) == "409 wave_changed" and booked(saturday) == ["a.app a.db", "b.web"]
    }
  })
}

test "an application's groups are booked in one wave, or left out together" {
  with_server(() => {
    _ = add_machine("a.web", "api")
    _ = add_machine("a.api", "db!")
    _ = add_machines("a.db")
    _ = put_application(ann(), "shop", "a.web a.api")
    offer(saturday, 2)
    offer(next_saturday, 2)
    expect plan().json_at("left_out")
      == `[{"machines":["a.api","a.db","a.web"],"reason":"no_room"}]`

    offer(next_saturday, 3)
    _ = plan()
    expect booked(saturday).is_empty() and booked(next_saturday) == ["a.api a.db", "a.web"]

    _ = ann().delete("/applications/shop")
    expect plan().json_at("changed_waves") == "[]"
    _ = scene.plan_afresh()
    expect booked(saturday) == ["a.api a.db"] and booked(next_saturday) == ["a.web"]
  })
}

test "a tie joins two applications into one set, which doesn't wait for a machine to report" {
  with_server(() => {
    _ = add_machine("a.app", "b/db!")
    _ = add_machines("a.web b.db b.mail")
    _ = enroll("a.quiet")
    _ = put_application(ann(), "shop", "a.app a.quiet a.web")
    _ = put_application(bo(), "shop", "b.db b.mail")
    offer(saturday, 3)
    offer(next_saturday, 4)
    expect plan().json_at("left_out") == "[]"
    expect booked(next_saturday) == ["a.app b.db", "a.web", "b.mail"]
  })
}

test "an application's groups start, go back and get bridges separately" {
  with_server(() => {
    (web, api) = (add_machine("a.web", "api"), add_machine("a.api"))
    _ = put_application(ann(), "shop", "a.web a.api")
    scene.approve_wave(saturday)
    offer(next_saturday, 5)
    scene.confirm(web, "prepare")
    scene.open_weekend(saturday)
    scene.finish_switch([web])
    expect scene.told(web) == "done" and ann().get("/bridges").text_at("bridges.0.name") == "api"

    scene.confirm(api, "prepare")
    scenarios.wait(5s)
    expect scene.told(api) == "switch"
    scene.fail_step(api)
    scene.confirm(api, "go_back")
    expect scene.told(web) == "done"
    _ = plan()
    expect booked(saturday) == ["a.web"] and booked(next_saturday) == ["a.api"]
  })
}

test "a group that's tied to a moved machine doesn't hold back the rest of its application" {
  with_server(() => {
    db = add_machine("a.db")
    move_all(saturday, [db])

    _ = add_machine("a.app", "db!")
    _ = add_machines("a.web")
    _ = put_application(ann(), "shop", "a.app a.web")
    offer(next_saturday, 5)
    expect plan().json_at("left_out") == `[{"machines":["a.app"],"reason":"tied_to_moved_machine"}]`
    expect booked(next_saturday) == ["a.web"]
  })
}

test "a set stays where it's booked, unless the plan is a fresh one" {
  with_server(() => {
    _ = add_machines("a.m a.n")
    offer(next_saturday, 2)
    offer("2027-03-20", 2)
    _ = plan()
    _ = approve(ann(), next_saturday)
    wave = ann().get("/waves/{next_saturday}").body

    offer(saturday, 5)
    _ = add_machines("a.new")
    expect plan().json_at("changed_waves") == `["2027-03-06"]` and booked(saturday) == ["a.new"]
    expect ann().get("/waves/{next_saturday}").body == wave
    expect ann().post("/plan?fresh=false", "").json_at("changed_waves") == "[]"
    expect ann().post("/plan?fresh=maybe", "").status() == 400

    _ = scene.plan_afresh()
    expect booked(saturday) == ["a.m", "a.n", "a.new"]
    expect plan().json_at("changed_waves") == "[]"
  })
}

test "a set that's booked in two waves is placed again as a whole" {
  with_server(() => {
    _ = add_machines("a.api a.db a.web")
    offer(saturday, 2)
    offer(next_saturday, 2)
    _ = plan()
    _ = put_application(ann(), "shop", "a.api a.web")
    _ = plan()
    expect booked(saturday) == ["a.db"] and booked(next_saturday) == ["a.api", "a.web"]
  })
}

test "if a plan races a fresh one, it doesn't put back the bookings that it read" {
  with_server(() => {
    _ = add_machines("a.web")
    offer(next_saturday, 1)
    _ = plan()
    offer(saturday, 1)
    (usual, _) =
      simulate(only: [], () => tasks.all(() => bo().post("/plan", ""), () => scene.plan_afresh()))
    expect usual.status() == 200 or refusal(usual) == "409 try_again"
    expect booked(saturday) == ["a.web"]
  })
}

test "a machine is booked on a weekend that its window allows" {
  with_server(() => {
    _ = add_machines("a.pay a.web")
    offer(saturday, 2)
    offer(next_saturday, 2)
    set_window("a.pay", scene.avoiding(sunday))
    _ = plan()
    expect booked(saturday) == ["a.web"] and booked(next_saturday) == ["a.pay"]
  })
}

test "a set that no open wave suits is left out for want of a weekend" {
  with_server(() => {
    _ = add_machine("a.app", "b/db!")
    _ = add_machines("b.db")
    set_window("a.app", `{"not_after":"2027-03-07"}`)
    set_window("b.db", `{"not_before":"2027-03-13"}`)
    expect plan().text_at("left_out.0.reason") == "no_room"

    offer(saturday, 5)
    offer(next_saturday, 5)
    both = `[{"machines":["a.app","b.db"],"reason":"no_weekend"}]`
    expect plan().json_at("left_out") == both

    _ = bo().delete("/machines/b.db/window")
    expect plan().json_at("left_out") == "[]" and booked(saturday) == ["a.app b.db"]

    set_window("a.app", `{"not_after":"2027-03-06"}`)
    planned = plan()
    expect planned.json_at("left_out") == both and booked(saturday).is_empty()
    expect planned.json_at("changed_waves") == `["2027-03-06"]`
  })
}

test "a set takes the room of one with more choices, unless that one's wave is approved" {
  with_server(() => {
    _ = add_machines("a.web")
    offer(saturday, 1)
    offer(next_saturday, 1)
    _ = plan()
    is_approved = each(false, true)
    if is_approved { scene.approve_both(saturday) }

    _ = add_machines("a.pay")
    set_window("a.pay", `{"not_after":"2027-03-07"}`)
    left_out = plan().json_at("left_out")
    if is_approved {
      expect booked(saturday) == ["a.web"]
      expect left_out == `[{"machines":["a.pay"],"reason":"no_weekend"}]`
    } else {
      expect booked(saturday) == ["a.pay"] and booked(next_saturday) == ["a.web"]
    }

    expect plan().json_at("changed_waves") == "[]"
  })
}
