import json
import tasks
import server/scenarios { TestClient, kill, start, wait }
import ./scene {
  add_machine, ann, avoiding, bo, confirm, confirm_all, enroll, report, saturday, set_window,
  sunday, told, with_server,
}

with scenarios

const path: Str = "/machines/a.pay/window"

fn shown() -> Text { bo().get("/machines/a.pay").json_at("window") }
fn has_window() -> Bool { bo().get("/machines/a.pay").contains("window") }

test "a window is shown as it was sent, until it's replaced or cleared" {
  with_server(() => {
    _ = enroll("a.pay")
    expect not has_window()
    for window in [
      `{"not_before":"2027-03-01","not_after":"2027-04-01","avoid":["2027-03-31","2027-03-07"]}`,
      `{"not_before":"2027-03-06","not_after":"2027-03-06"}`,
      `{"avoid":[]}`,
      `{}`,
    ] {
      set_window("a.pay", window)
      expect shown() == window
    }

    for _ in 0..2 {
      expect ann().delete(path).status() == 204 and not has_window()
    }
  })
}

test "a change that's refused leaves the window as it was, and so does a restart" {
  with_server(() => {
    _ = enroll("a.pay")
    window = avoiding(sunday)
    set_window("a.pay", window)
    expect bo().put(path, window).status() == 403 and bo().delete(path).status() == 403
    expect ann().put(path, `{"not_before":"2027-03-08","not_after":"2027-03-07"}`).status() == 400
    expect ann().put(path, `{"avoid":["2027-02-29"]}`).status() == 400
    expect ann().put("/machines/a.nobody/window", window).status() == 404
    expect ann().delete("/machines/a.nobody/window").status() == 404
    kill()
    start([])
    expect shown() == window
  })
}

test "a window avoids up to 100 dates" {
  with_server(() => {
    _ = enroll("a.pay")
    for (count, status) in [(100, 204), (101, 400)] {
      window = json.object().put("avoid", List.filled(count, saturday)).finish()
      expect ann().put(path, window).status() == status
    }
  })
}

test "a retired machine's window goes with it" {
  with_server(() => {
    _ = enroll("a.pay")
    set_window("a.pay", avoiding(sunday))
    expect ann().delete("/machines/a.pay").status() == 204
    _ = enroll("a.pay")
    expect not has_window()
  })
}

// Leaves a.pay held by its window in an approved wave, where a.web has finished. Returns its agent.
fn hold_payroll() -> TestClient {
  (pay, web) = (add_machine("a.pay"), add_machine("a.web"))
  scene.approve_wave(saturday)
  scene.offer(scene.next_saturday, 5)
  scene.open_weekend(saturday)
  set_window("a.pay", avoiding(saturday))
  confirm_all([pay, web], "prepare")
  wait(5s)
  expect told(web) == "switch" and told(pay) == "wait"
  expect ann().get("/waves/{saturday}").json_at("moves.0.holds.outside_window") == `["a.pay"]`

  set_window("a.web", avoiding(saturday))
  wait(2m)
  scene.finish_switch([web])
  expect told(web) == "done" and told(pay) == "wait"
  pay
}

test "a window holds a group that's ready until it's cleared, but not one that has started" {
  with_server(() => {
    pay = hold_payroll()
    expect ann().delete(path).status() == 204
    wait(1m)
    expect told(pay) == "switch"
  })
}

test "a window goes by the weekend's dates in the service's time zone" {
  with_server(() => {
    kill()
    start(["TIME_ZONE={each("Asia/Tokyo", "America/Los_Angeles")}"])
    pay = add_machine("a.pay")
    set_window("a.pay", `{"not_before":"2027-03-06","not_after":"2027-03-07"}`)
    scene.approve_wave(saturday)
    confirm(pay, "prepare")
    scene.open_weekend(sunday)
    expect told(pay) == "switch"
  })
}

test "if a window races the last answer, the group has started by then or never does" {
  with_server(() => {
    pay = add_machine("a.pay")
    scene.approve_wave(saturday)
    scene.open_weekend(saturday)
    (_, phase) = simulate(
      only: [],
      () => tasks.all(
        () => confirm(pay, "prepare"),
        () => {
          set_window("a.pay", avoiding(sunday))
          ann().get("/waves/{saturday}").text_at("moves.0.phase")
        },
      ),
    )

    wait(2m)
    expect told(pay) == if phase == "switching" { "switch" } else { "wait" }
  })
}

test "a plan takes a group out of an approved wave that its window rules out" {
  with_server(() => {
    pay = hold_payroll()
    before = ann().get("/waves/{saturday}")
    expect scene.plan().json_at("changed_waves") == `["2027-03-06","2027-03-13"]`
    expect scene.booked(saturday) == ["a.web"] and scene.booked(scene.next_saturday) == ["a.pay"]
    after = ann().get("/waves/{saturday}")
    for field in ["approvals", "revision"] { expect after.json_at(field) == before.json_at(field) }
    expect told(pay) == "wait" and scene.plan().json_at("changed_waves") == "[]"
  })
}

test "a window takes its machine's whole group out of an approved wave, and no other" {
  with_server(() => {
    (pay, web) = (add_machine("a.pay"), add_machine("a.web", "pay!"))
    scene.approve_wave(saturday)
    scene.offer(scene.next_saturday, 5)
    scene.open_weekend(saturday)
    confirm(web, "prepare")
    set_window("a.pay", avoiding(sunday))

    has_tie_ended = each(true, false)
    if has_tie_ended { _ = report(web, "web", "pay") }
    _ = scene.plan()
    wait(5s)
    if has_tie_ended {
      expect scene.booked(scene.next_saturday) == ["a.pay"] and told(web) == "switch"
    } else {
      expect scene.booked(scene.next_saturday) == ["a.pay a.web"] and told(web) == "wait"
    }
  })
}
