import tasks
import server/scenarios { day, move_clock }
import ./calendar
import ./state { Machine, Wave }
import ./scene {
  ann, approve, bo, booked, enroll, next_saturday, offer, plan, refusal, report, saturday,
  with_server,
}

with scenarios

fn add_pair() {
  _ = report(enroll("a.app"), "app", "db!")
  _ = report(enroll("a.db"), "db", "")
}

test "a group is never split to fit, and one that fits nowhere is left out" {
  with_server(() => {
    add_pair()
    _ = report(enroll("b.web"), "web", "")
    offer(saturday, 1)
    expect plan().json_at("left_out") == `[{"machines":["a.app","a.db"],"reason":"no_room"}]`

    offer(next_saturday, 2)
    expect plan().json_at("changed_waves") == `["2027-03-13"]`
    expect booked(saturday) == ["b.web"] and booked(next_saturday) == ["a.app a.db"]
    expect bo().get("/machines/a.db").text_at("wave") == next_saturday
    expect refusal(ann().put("/waves/{next_saturday}", `{"capacity":1}`)) == "409 wave_too_full"
  })
}

test "an approval lasts until the wave gains a machine" {
  with_server(() => {
    add_pair()
    offer(saturday, 9)
    _ = plan()
    seen = json.object().put("revision", approve(ann(), saturday).text_at("revision")).finish()
    expect plan().json_at("changed_waves") == "[]"
    expect ann().get("/waves/{saturday}").text_at("approvals.a.by") == "admin:a:ann"

    _ = report(enroll("b.web"), "web", "")
    _ = plan()
    expect ann().get("/waves/{saturday}").json_at("approvals") == "\{}"
    expect refusal(bo().put("/waves/{saturday}/approval", seen)) == "409 wave_changed"
  })
}

test "an approved wave gains nothing, and loses a group that's been tied to an outsider" {
  with_server(() => {
    add_pair()
    _ = report(enroll("b.web"), "web", "")
    offer(saturday, 9)
    offer(next_saturday, 9)
    _ = plan()
    scene.approve_both(saturday)

    _ = report(enroll("a.backup"), "backup", "db!")
    _ = plan()
    expect booked(saturday) == ["b.web"] and booked(next_saturday) == ["a.app a.backup a.db"]
    expect ann().get("/waves/{saturday}").text_at("approvals.b.by") == "admin:b:bo"
  })
}

test "the groups of a missed or removed wave go to the next one" {
  with_server(() => {
    add_pair()
    offer(saturday, 2)
    offer(next_saturday, 2)
    _ = plan()
    scene.approve_both(saturday)
    if each(true, false) { move_clock(day * 7) } else { _ = bo().delete("/waves/{saturday}") }
    _ = plan()
    expect booked(next_saturday) == ["a.app a.db"]
  })
}

test "a retired machine leaves its wave" {
  with_server(() => {
    add_pair()
    offer(saturday, 2)
    _ = plan()
    _ = ann().delete("/machines/a.app")
    expect booked(saturday) == ["a.db"]
    _ = ann().delete("/machines/a.db")
    expect booked(saturday).is_empty()
  })
}

test "a draft doesn't fit once its waves or its machines have changed" {
  now = Moment.epoch()
  date = time.date(now)
  weekend = calendar.Weekend { starts: now, ends: now + 48h }
  var state = State {}
  state.waves.insert(date, Wave { weekend, capacity: 2, revision: "r" })
  state.machines.insert("a.db", Machine { company: :a, key_hash: "k" })
  state.reports.insert("a.db", Report { company: :a, hosts: [], connections: [] })
  draft = draft_plan(state, now)
  expect draft.still_fits(state, now) and not draft.still_fits(state, now + 46h)

  match each(0..3) {
    0 => state.reports.remove("a.db")
    1 => state.waves.remove(date)
    else => _ = state.waves.update(date, wave => { wave.capacity = 1 })
  }

  expect not draft.still_fits(state, now)
}

test "if a plan races the second approval, nothing joins an approved wave" {
  with_server(() => {
    add_pair()
    offer(saturday, 9)
    _ = plan()
    seen = json.object().put("revision", approve(ann(), saturday).text_at("revision")).finish()
    _ = report(enroll("b.web"), "web", "")
    (planned, approved) = simulate(
      only: [],
      () => tasks.all(
        () => ann().post("/plan", ""),
        () => bo().put("/waves/{saturday}/approval", seen),
      ),
    )

    if approved.status() == 200 {
      expect planned.status() == 200 or refusal(planned) == "409 try_again"
      expect booked(saturday) == ["a.app a.db"]
    } else {
      expect refusal(approved) == "409 wave_changed" and booked(saturday) == ["a.app a.db", "b.web"]
    }
  })
}
