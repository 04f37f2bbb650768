import tasks
import server/scenarios { TestClient, kill, start, wait }
import ./scene {
  ann, approve_wave, bo, booked, confirm, enroll, next_saturday, offer, open_weekend, plan, refusal,
  report, saturday, told, with_server,
}

with scenarios

fn phase() -> Text { ann().get("/waves/{saturday}").text_at("moves.0.phase") }

// Two machines that are tied together, in an approved wave.
fn approved_pair() -> (TestClient, TestClient) {
  (app, db) = (enroll("a.app"), enroll("a.db"))
  _ = report(app, "app", "db!")
  _ = report(db, "db", "")
  approve_wave(saturday)
  (app, db)
}

fn switching_pair() -> (TestClient, TestClient) {
  (app, db) = approved_pair()
  for agent in [app, db] { confirm(agent, "prepare") }
  open_weekend(saturday)
  (app, db)
}

test "a group switches when its weekend begins, and takes each step together" {
  with_server(() => {
    (app, db) = approved_pair()
    for agent in [app, db] { confirm(agent, "prepare") }
    wait(5m)
    expect told(app) == "wait" and phase() == "booked"
    kill()
    start([])

    open_weekend(saturday)
    confirm(app, "switch")
    expect told(app) == "wait" and phase() == "switching"
    confirm(db, "switch")
    confirm(db, "verify")
    expect told(db) == "wait" and phase() == "verifying"
    confirm(app, "verify")
    expect [app, db].map(told) == ["done", "done"] and phase() == "moved"
  })
}

test "a group waits for its last member to be ready, or to be retired" {
  with_server(() => {
    (app, db) = approved_pair()
    confirm(db, "prepare")
    open_weekend(saturday)
    expect told(db) == "wait"
    if each(true, false) { confirm(app, "prepare") } else { _ = ann().delete("/machines/a.app") }
    wait(1s)
    expect told(db) == "switch"
  })
}

test "a ready group switches within a minute of its clash being settled" {
  with_server(() => {
    (app, db) = approved_pair()
    _ = report(enroll("b.db"), "db", "")
    for agent in [app, db] { confirm(agent, "prepare") }
    open_weekend(saturday)
    wait(5m)
    expect told(db) == "wait"
    _ = bo().put("/renames/db", `{"to":"db-b"}`)
    wait(61s)
    expect told(db) == "switch"
  })
}

test "once a group has started, its names, members and wave are fixed" {
  with_server(() => {
    (_, db) = switching_pair()
    expect refusal(report(db, "sql", "")) == "409 names_fixed"
    expect report(db, "DB", "dns").status() == 204
    expect refusal(ann().put("/renames/db", `{"to":"sql"}`)) == "409 names_fixed"
    expect refusal(ann().delete("/machines/a.db")) == "409 under_way"
    expect refusal(ann().delete("/waves/{saturday}")) == "409 wave_started"

    _ = bo().delete("/waves/{saturday}/approval")
    _ = plan()
    expect booked(saturday) == ["a.app a.db"] and told(db) == "switch"
  })
}

test "a machine that's tied to one that has left gets no wave" {
  with_server(() => {
    _ = switching_pair()
    _ = report(enroll("a.backup"), "backup", "db!")
    offer(next_saturday, 9)
    expect plan().json_at("left_out")
      == `[{"machines":["a.backup"],"reason":"tied_to_moved_machine"}]`
    expect booked(next_saturday).is_empty()
  })
}

test "members that confirm at the same time move their group on" {
  with_server(() => {
    (app, db) = switching_pair()
    simulate(only: [], () => { _ = tasks.map([app, db], agent => confirm(agent, "switch")) })
    expect phase() == "verifying"
  })
}
