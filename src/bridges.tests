import server/scenarios { TestClient, kill, start }
import ./scene {
  add_machine, ann, approve_wave, bo, confirm, fail_step, finish_switch, mark, marked, move_all,
  next_saturday, open_weekend, refusal, report, saturday, start_switch, told, unmark, with_server,
}

with scenarios

// Each bridge as "name:port caller caller".
fn listed(path: Str = "/bridges", field: Str = "bridges") -> List<Text> {
  bridges = json.try_decode<List<Bridge>>(bo().get(path).json_at(field)) else panic("bridges")
  bridges.map(bridge => "{bridge.name}:{bridge.port} {bridge.callers.join(" ")}")
}

test "a bridge stays until the last connection over it has moved and been verified" {
  with_server(() => {
    (db, web, app) =
      (add_machine("a.db"), add_machine("a.web", "db:5432"), add_machine("a.app", "db:5432 db:22"))
    approve_wave(saturday)
    expect listed().is_empty()
    start_switch(saturday, [db])
    expect listed() == ["db:22 a.app", "db:5432 a.app a.web"]
    finish_switch([db])

    scene.move_to("2027-03-09T09:00:00Z")
    start_switch(next_saturday, [app, web])
    finish_switch([app])
    confirm(web, "switch")
    expect listed() == ["db:5432 a.web"]
    confirm(web, "verify")
    expect listed().is_empty()

    _ = scene.recall(ann(), next_saturday, 1)
    expect listed() == ["db:5432 a.web"]
  })
}

test "a group needs no bridge within itself, but does to a machine without an agent" {
  with_server(() => {
    (db, app) = (add_machine("a.db"), add_machine("a.app", "db! db:22 tape"))
    start_switch(saturday, [app, db])
    expect listed() == ["tape:443 a.app"]
    finish_switch([app, db])
    expect listed() == ["tape:443 a.app"]
  })
}

test "a shared name needs a bridge until all of its claimants have moved" {
  with_server(() => {
    (db, app) = (add_machine("a.db"), add_machine("a.app", "db"))
    _ = add_machine("a.replica", names: "db")
    move_all(saturday, [app, db])
    expect listed() == ["db:443 a.app"]
  })
}

test "a report can't drop a connection that's bridged, but its administrator can" {
  with_server(() => {
    (db, app) = (add_machine("a.db"), add_machine("a.app", "db mail"))
    move_all(saturday, [db])
    _ = report(app, "app", each("", "db!"))
    expect listed() == ["db:443 a.app"] and not ann().get("/machines/a.app").contains("mail")

    dead = `{"to":"db","port":443,"bridgeable":true}`
    expect bo().post("/machines/a.app/forget", dead).status() == 403
    expect ann().post("/machines/a.app/forget", dead).status() == 204
    expect listed().is_empty()
    expect ann().post("/machines/a.app/forget", dead).status() == 404
  })
}

test "a wave's bridges are known before it's approved" {
  with_server(() => {
    _ = [add_machine("a.app", "db"), add_machine("a.db"), add_machine("a.web", "app")]
    _ = ann().put("/renames/app", `{"to":"shop"}`)
    scene.offer(saturday, 2)
    scene.offer(next_saturday, 2)
    _ = scene.plan()
    expect scene.booked(saturday) == ["a.app", "a.web"]

    (first, second) = ("/waves/{saturday}/bridges", "/waves/{next_saturday}/bridges")
    expect listed(first, "during") == ["app:443 a.web", "db:443 a.app"]
    expect ann().get(first).text_at("during.0.combined_name") == "shop"
    expect listed(first, "after") == ["db:443 a.app"]
    expect listed(second, "during") == ["db:443 a.app"] and listed(second, "after").is_empty()

    scene.move_to("2027-03-09T09:00:00Z")
    expect refusal(ann().get(first)) == "409 wave_closed"
    expect listed(second, "after") == ["db:443 a.app"]
  })
}

test "a forecast counts on a group that's under way, but not on one that's going back or is back" {
  with_server(() => {
    open_weekend(saturday)
    web = add_machine("a.web", "db")
    _ = add_machine("a.db")
    start_switch(saturday, [web])
    confirm(web, "switch")
    path = "/waves/{saturday}/bridges"
    expect listed() == ["db:443 a.web"] and listed(path, "after").is_empty()

    expect told(web) == "verify"
    fail_step(web)
    expect listed() == ["db:443 a.web"] and listed(path, "after") == ["db:443 a.web"]
    confirm(web, "go_back")
    expect listed().is_empty() and listed(path, "after") == ["db:443 a.web"]
  })
}

// The bridges that are listed now, and during and after the first wave.
fn outlooks() -> [List<Text>; 3] {
  path = "/waves/{saturday}/bridges"
  [listed(), listed(path, "during"), listed(path, "after")]
}

test "a mark takes a name's bridges off the list and the forecasts, until it's removed" {
  with_server(() => {
    move_all(saturday, [add_machine("a.web", "nas:445 nas:2049 ldap:636")])
    all: List<Text> = ["ldap:636 a.web", "nas:445 a.web", "nas:2049 a.web"]
    expect listed() == all
    for _ in 0..2 { expect mark(ann(), "NAS.").status() == 204 }
    if each(false, true) {
      kill()
      start([])
    }

    expect outlooks().all(it => it == ["ldap:636 a.web"])
    expect ann().get("/moved-names").body == `{"moved_names":[{"company":"a","name":"nas"}]}`
    expect unmark(ann(), "nas").status() == 204
    expect outlooks().all(it => it == all)
    expect unmark(ann(), "nas").status() == 404
  })
}

test "a mark covers both companies' callers, but only its own company's name" {
  with_server(() => {
    web = add_machine("a.web", "nas:2049")
    (bi, crm) = (add_machine("b.bi", "a/nas:2049"), add_machine("b.crm", "nas:2049"))
    move_all(saturday, [web, bi, crm])
    expect mark(ann(), "nas").status() == 204
    expect listed() == ["nas:2049 b.crm"]
    expect ann().get("/bridges").text_at("bridges.0.company") == "b"
    expect unmark(bo(), "nas").status() == 404 and marked() == ["a/nas"]
  })
}

test "a mark that's refused leaves the bridge listed" {
  with_server(() => {
    web = add_machine("a.web", "nas")
    move_all(saturday, [web])
    expect refusal(mark(ann(), "web")) == "409 name_claimed"
    expect mark(ann(), "printer").status() == 404 and mark(bo(), "nas").status() == 404
    for reply in [mark(web, "nas"), unmark(web, "nas"), web.get("/moved-names")] {
      expect reply.status() == 403
    }

    expect marked().is_empty() and listed() == ["nas:443 a.web"]
  })
}

test "a renamed host is marked by its old name, which changes no instruction or approval" {
  with_server(() => {
    web = add_machine("a.web", "nas")
    expect ann().put("/renames/nas", `{"to":"nas-a"}`).status() == 204
    move_all(saturday, [web])
    wave = ann().get("/waves/{saturday}").body
    expect mark(ann(), "nas-a").status() == 404
    expect mark(ann(), "nas").status() == 204 and listed().is_empty()

    instruction = web.get("/agent/instruction")
    expect instruction.text_at("action") == "done"
    expect instruction.json_at("renames") == `[{"company":"a","name":"nas","to":"nas-a"}]`
    expect ann().get("/waves/{saturday}").body == wave
  })
}

test "once its caller is done, a report can drop a connection to a marked name" {
  with_server(() => {
    web = add_machine("a.web", "nas ldap")
    move_all(saturday, [web])
    _ = mark(ann(), "nas")
    expect report(web, "web", "").status() == 204
    expect ann().get("/machines/a.web").json_at("connections")
      == `[{"to":"ldap","company":"a","port":443,"bridgeable":true}]`
    expect marked() == ["a/nas"]
    _ = unmark(ann(), "nas")
    expect listed() == ["ldap:443 a.web"]
  })
}

test "a mark is ignored while a machine claims its name" {
  with_server(() => {
    move_all(saturday, [add_machine("a.web", "nas")])
    _ = mark(ann(), "nas")
    _ = add_machine("a.nas")
    expect listed() == ["nas:443 a.web"] and marked() == ["a/nas"]
    expect refusal(mark(ann(), "nas")) == "409 name_claimed"
    expect ann().delete("/machines/a.nas").status() == 204
    expect listed().is_empty()
  })
}

test "a marked name keeps its bridge until its last caller is done, and if one goes back" {
  with_server(() => {
    web = add_machine("a.web", "nas")
    move_all(saturday, [web])
    app = add_machine("a.app", "nas")
    expect listed() == ["nas:443 a.web"]
    _ = mark(ann(), "nas")
    _ = report(app, "app", "")
    expect outlooks().all(it => it == ["nas:443 a.app"])

    scene.move_to("2027-03-09T09:00:00Z")
    start_switch(next_saturday, [app])
    path = "/waves/{next_saturday}/bridges"
    expect listed(path, "during") == ["nas:443 a.app"] and listed(path, "after").is_empty()
    for action in ["switch", "verify"] {
      expect listed() == ["nas:443 a.app"]
      confirm(app, action)
    }

    expect listed().is_empty()
    _ = scene.recall(ann(), saturday, 0)
    expect listed() == ["nas:443 a.web"]
    confirm(web, "go_back")
    expect listed() == ["nas:443 a.web"]
  })
}
