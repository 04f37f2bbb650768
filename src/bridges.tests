import server/scenarios { TestClient }
import ./scene {
  ann, approve_wave, bo, confirm, enroll, finish_switch, next_saturday, open_weekend, report,
  saturday, with_server,
}

with scenarios

// Each bridge as "name:port caller caller".
fn listed(path: Str = "/bridges", field: Str = "bridges") -> List<Text> {
  bridges = json.try_decode<List<Bridge>>(bo().get(path).json_at(field)) else panic("bridges")
  bridges.map(bridge => "{bridge.name}:{bridge.port} {bridge.callers.join(" ")}")
}

// Enrolls a machine whose name is its label.
fn machine(label: Str, calls: Str = "") -> TestClient {
  agent = enroll("a.{label}")
  expect report(agent, label, calls).status() == 204
  agent
}

// Starts these machines switching. The wave's others aren't ready, so they stay at home.
fn start_switch(date: Str, agents: [TestClient]) {
  approve_wave(date)
  for agent in agents { confirm(agent, "prepare") }
  open_weekend(date)
}

test "a bridge stays until the last connection over it has moved and been verified" {
  with_server(() => {
    (db, web, app) = (machine("db"), machine("web", "db:5432"), machine("app", "db:5432 db:22"))
    approve_wave(saturday)
    expect listed().is_empty()
    start_switch(saturday, [db])
    expect listed() == ["db:22 a.app", "db:5432 a.app a.web"]
    finish_switch([db])

    scene.move_to("2027-03-09T09:00:00Z")
    start_switch(next_saturday, [app, web])
    finish_switch([app])
    confirm(web, "switch")
    expect listed() == ["db:5432 a.web"]
    confirm(web, "verify")
    expect listed().is_empty()

    _ = scene.recall(ann(), next_saturday, 1)
    expect listed() == ["db:5432 a.web"]
  })
}

test "a group needs no bridge within itself, but does to a machine without an agent" {
  with_server(() => {
    (db, app) = (machine("db"), machine("app", "db! db:22 tape"))
    start_switch(saturday, [app, db])
    expect listed() == ["tape:443 a.app"]
    finish_switch([app, db])
    expect listed() == ["tape:443 a.app"]
  })
}

test "a shared name needs a bridge until all of its claimants have moved" {
  with_server(() => {
    (db, app, replica) = (machine("db"), machine("app", "db"), enroll("a.replica"))
    _ = report(replica, "db", "")
    start_switch(saturday, [app, db])
    finish_switch([app, db])
    expect listed() == ["db:443 a.app"]
  })
}

test "a report can't drop a connection that's bridged, but its administrator can" {
  with_server(() => {
    (db, app) = (machine("db"), machine("app", "db mail"))
    start_switch(saturday, [db])
    finish_switch([db])
    _ = report(app, "app", each("", "db!"))
    expect listed() == ["db:443 a.app"] and not ann().get("/machines/a.app").contains("mail")

    dead = `{"to":"db","port":443,"bridgeable":true}`
    expect bo().post("/machines/a.app/forget", dead).status() == 403
    expect ann().post("/machines/a.app/forget", dead).status() == 204
    expect listed().is_empty()
    expect ann().post("/machines/a.app/forget", dead).status() == 404
  })
}

test "a wave's bridges are known before it's approved" {
  with_server(() => {
    _ = [machine("app", "db"), machine("db"), machine("web", "app")]
    _ = ann().put("/renames/app", `{"to":"shop"}`)
    scene.offer(saturday, 2)
    scene.offer(next_saturday, 2)
    _ = scene.plan()
    expect scene.booked(saturday) == ["a.app", "a.web"]

    (first, second) = ("/waves/{saturday}/bridges", "/waves/{next_saturday}/bridges")
    expect listed(first, "during") == ["app:443 a.web", "db:443 a.app"]
    expect ann().get(first).text_at("during.0.combined_name") == "shop"
    expect listed(first, "after") == ["db:443 a.app"]
    expect listed(second, "during") == ["db:443 a.app"] and listed(second, "after").is_empty()

    scene.move_to("2027-03-09T09:00:00Z")
    expect scene.refusal(ann().get(first)) == "409 wave_closed"
    expect listed(second, "after") == ["db:443 a.app"]
  })
}
