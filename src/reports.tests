import tasks
import server/scenarios { kill, start }
import ./scene {
  add_machine, ann, bo, confirm_all, enroll, groups, move_all, names_of, open_weekend, refusal,
  report, saturday, with_server,
}

with scenarios

test "a report is kept in one spelling and order, without repeats" {
  with_server(() => {
    expect report(enroll("a.web"), "WWW. web www", "db! b/SSO db!").status() == 204
    shown = bo().get("/machines/a.web")
    expect shown.json_at("names") == `["web","www"]`
    expect shown.int_at("connections.size") == 2
    expect shown.json_at("connections.0")
      == `{"to":"db","company":"a","port":443,"bridgeable":false}`
    expect shown.json_at("connections.1")
      == `{"to":"sso","company":"b","port":443,"bridgeable":true}`
  })
}

test "a report replaces the one before" {
  with_server(() => {
    web = add_machine("a.web", "db")
    _ = report(web, "www", "")
    shown = ann().get("/machines/a.web")
    expect shown.json_at("names") == `["www"]` and shown.json_at("connections") == "[]"
  })
}

test "a report needs a name, and has to say whether each connection can be bridged" {
  with_server(() => {
    web = enroll("a.web")
    for body in [
      `{"names":[],"connections":[]}`,
      `{"names":["a b"],"connections":[]}`,
      `{"names":["web"]}`,
      `{"names":["web"],"connections":[{"to":"db","port":1}]}`,
      `{"names":["web"],"connections":[{"to":"db","port":0,"bridgeable":true}]}`,
      `{"names":["web"],"connections":[{"to":"db","port":65536,"bridgeable":true}]}`,
    ] {
      expect web.put("/agent/report", body).status() == 400
    }

    expect refusal(report(ann(), "web", "")) == "403 forbidden"
  })
}

// The connections that are shown for a.app, written as `report` takes them.
fn calls_of_app() -> Text {
  shown = ann().get("/machines/a.app").json_at("connections")
  calls = json.try_decode<List<SentConnection>>(shown) else panic("connections")
  calls.map(it => "{it.to}:{it.port}" + if it.bridgeable { "" } else { "!" }).join(" ")
}

test "a tie that a report leaves out stays until it's forgotten, and returns if it's reported" {
  with_server(() => {
    app = add_machine("a.app", "db:5432!")
    _ = add_machine("a.db")
    _ = report(app, "app", "")
    kill()
    start([])
    expect groups().size == 1 and calls_of_app() == "db:5432!"
    scene.offer(saturday, 1)
    expect scene.plan().json_at("left_out") == `[{"machines":["a.app","a.db"],"reason":"no_room"}]`

    tie = `{"to":"db","port":5432,"bridgeable":false}`
    expect ann().post("/machines/a.app/forget", tie).status() == 204
    expect groups().size == 2
    _ = report(app, "app", "db:5432!")
    expect groups().size == 1
  })
}

test "an agent ends a tie by reporting its company, name and port as bridgeable only" {
  with_server(() => {
    app = add_machine("a.app", "db:5432!")
    _ = add_machine("a.db")
    _ = report(app, "app", "db:5433")
    expect groups().size == 1 and calls_of_app() == "db:5432! db:5433"
    _ = report(app, "app", each("b/db:5432", "sql:5432", "db:5432 db:5432!"))
    expect groups().size == 1
    _ = report(app, "app", each("db:5432", "a/DB.:5432"))
    expect groups().size == 2 and calls_of_app() == "db:5432"
  })
}

test "a bridged connection that's carried over doesn't end a tie on the same port" {
  with_server(() => {
    (app, db) = (add_machine("a.app", "db"), add_machine("a.db"))
    move_all(saturday, [db])
    for calls in ["db!", ""] { _ = report(app, "app", calls) }
    expect calls_of_app() == "db:443! db:443"
  })
}

test "a tie outlasts the machine that it's to, but not its caller" {
  with_server(() => {
    app = add_machine("a.app", "db!")
    _ = add_machine("a.db")
    _ = ann().delete("/machines/a.db")
    _ = report(app, "app", "")
    expect calls_of_app() == "db:443!"
    _ = ann().delete("/machines/a.app")
    _ = add_machine("a.app")
    expect calls_of_app() == ""
  })
}

test "the ties that are kept count toward a report's limit" {
  with_server(() => {
    app = enroll("a.app")
    _ = report(app, "app", List.filled_by(max_connections - 1, at => "db:{at + 1}!").join(" "))
    expect refusal(report(app, "app", "mail web")) == "409 too_many_entries"
    expect report(app, "app", "mail db:1!").status() == 204
  })
}

test "a machine that leaves out a tied name moves with its caller, and keeps its names after" {
  with_server(() => {
    open_weekend(saturday)
    (db, web) = (add_machine("a.db", names: "db sql"), add_machine("a.web", "sql!"))
    expect report(db, "db", "").status() == 204
    if each(false, true) {
      kill()
      start([])
    }

    expect names_of("a.db") == `["db","sql"]` and groups() == ["a.db a.web"]

    scene.approve_wave(saturday)
    scene.confirm(db, "prepare")
    scenarios.wait(2m)
    expect [db, web].map(scene.told) == ["wait", "prepare"]
    scene.confirm(web, "prepare")
    scenarios.wait(5s)
    expect db.get("/agent/instruction").json_at("names") == `["db","sql"]`
    scene.finish_switch([db, web])

    _ = report(web, "web", "sql")
    expect report(db, "db", "ldap").status() == 204 and names_of("a.db") == `["db","sql"]`
    expect ann().get("/machines/a.db").text_at("connections.0.to") == "ldap"
    expect refusal(report(db, "db www", "")) == "409 names_fixed"
  })
}

test "a name that's left out goes if it has no tie, or has another claimant" {
  with_server(() => {
    db = add_machine("a.db", names: "db sql old")
    _ = add_machine("a.web", "sql! old")
    _ = report(db, "db", "")
    expect names_of("a.db") == `["db","sql"]`

    _ = add_machine("a.db2", names: "db2 sql")
    expect groups() == ["a.db a.db2 a.web"]
    _ = report(db, "db", "")
    expect names_of("a.db") == `["db"]` and groups() == ["a.db", "a.db2 a.web"]
  })
}

test "a name is kept for as long as any tie to it is, even its machine's own" {
  with_server(() => {
    db = add_machine("a.db", names: "db sql")
    (caller, name) = if each(true, false) { (copy db, "db") } else { (enroll("b.web"), "web") }
    _ = report(caller, name, "a/sql!")
    expect report(db, "db", "").status() == 204 and names_of("a.db") == `["db","sql"]`
    _ = report(caller, name, "a/sql")
    expect report(db, "db", "").status() == 204 and names_of("a.db") == `["db"]`
  })
}

test "the names that are kept count toward a report's limit, and leave its machine ready" {
  with_server(() => {
    (db, web) = (add_machine("a.db", names: "sql"), add_machine("a.web", "sql!"))
    others = List.filled_by(max_names - 1, at => "db{at}").join(" ")
    expect refusal(report(db, "{others} extra", "")) == "409 too_many_entries"
    expect report(db, "{others} sql", "").status() == 204

    scene.approve_wave(saturday)
    confirm_all([db, web], "prepare")
    expect report(db, others, "").status() == 204
    open_weekend(saturday)
    expect scene.told(db) == "switch"
    expect refusal(report(db, "{others} extra", "")) == "409 names_fixed"
  })
}

test "too many connections are refused ahead of a fixed name, and neither refusal stores anything" {
  with_server(() => {
    open_weekend(saturday)
    web = add_machine("a.web", List.filled_by(5_000, at => "nas:{at + 1}").join(" "))
    move_all(saturday, [web])
    before = ann().get("/machines/a.web").body

    expect refusal(report(web, "web www", "ldap")) == "409 too_many_entries"
    expect refusal(report(web, "web www", "")) == "409 names_fixed"
    expect report(web, "web", "").status() == 204
    expect ann().get("/machines/a.web").body == before
  })
}

test "if both of a tied name's claimants leave it out at once, one keeps it" {
  with_server(() => {
    (db, db2) = (add_machine("a.db", names: "db sql"), add_machine("a.db2", names: "db2 sql"))
    _ = add_machine("a.web", "sql!")
    (first, second) =
      simulate(only: [], () => tasks.all(() => report(db, "db", ""), () => report(db2, "db2", "")))
    expect first.status() == 204 and second.status() == 204
    expect ["a.db", "a.db2"].count(id => names_of(id).contains("sql")) == 1
  })
}
