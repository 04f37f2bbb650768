import server/scenarios { wait }
import ./scene {
  add_machine, ann, bo, confirm, move_all, open_weekend, refusal, report, saturday, start_switch,
  told, with_server,
}

with scenarios

fn clashing_names() -> List<Text> {
  listed = ann().get("/clashes")
  List.filled_by(listed.int_at("clashes.size"), at => listed.text_at("clashes.{at}.name"))
}

test "a name clashes if both companies claim it, however they spell it" {
  with_server(() => {
    _ = add_machine("a.db1", names: "db pool")
    _ = add_machine("a.db2", names: "db pool")
    _ = add_machine("b.sql", names: "DB.")
    expect clashing_names() == ["db"]

    listed = bo().get("/clashes")
    expect listed.json_at("clashes.0.claims.0")
      == `{"company":"a","name":"db","machines":["a.db1","a.db2"]}`
    expect listed.json_at("clashes.0.claims.1")
      == `{"company":"b","name":"db","machines":["b.sql"]}`
  })
}

test "a company settles a clash by renaming its own side, and can undo that" {
  with_server(() => {
    _ = add_machine("a.db")
    _ = add_machine("b.db")
    expect bo().put("/renames/DB", `{"to":"db-b"}`).status() == 204
    expect clashing_names().is_empty()
    expect ann().get("/renames").json_at("renames") == `[{"company":"b","name":"db","to":"db-b"}]`

    expect ann().delete("/renames/db").status() == 404
    expect bo().delete("/renames/db").status() == 204
    expect clashing_names() == ["db"]
  })
}

test "a rename can't take a name that's in use" {
  with_server(() => {
    _ = add_machine("a.db", names: "db mail")
    _ = add_machine("b.db", names: "db web")
    expect ann().put("/renames/db", `{"to":"sql"}`).status() == 204
    for taken in ["mail", "web", "SQL"] {
      body = json.object().put("to", taken).finish()
      expect refusal(bo().put("/renames/db", body)) == "409 name_taken"
    }

    expect bo().put("/renames/db", `{"to":"db"}`).status() == 400
    expect bo().put("/renames/mail", `{"to":"post"}`).status() == 404
  })
}

test "a new name clashes with a later claim by either company" {
  with_server(() => {
    _ = add_machine("b.db")
    _ = bo().put("/renames/db", `{"to":"sql"}`)
    _ = add_machine(each("a.late", "b.late"), names: "sql")
    expect clashing_names() == ["sql"]
  })
}

test "a rename can't take the name of a machine without an agent" {
  with_server(() => {
    _ = add_machine(each("a.app", "b.app"), "ldap", names: "app")
    _ = add_machine("b.dir")
    renamed = bo().put("/renames/dir", `{"to":"ldap"}`)
    expect renamed.status() == 409 and renamed.text_at("error") == "name_taken"
  })
}

test "a settled clash isn't reopened once a machine has left that claims or calls either name" {
  with_server(() => {
    (db, app, web) = (add_machine("a.db"), add_machine("a.app", "db"), add_machine("b.web", "db"))
    _ = add_machine("b.db")
    _ = bo().put("/renames/db", `{"to":"db-b"}`)
    leaver = [db, app, web][each(0..3)]
    start_switch(saturday, [leaver])

    undone = bo().delete("/renames/db")
    expect web.get("/agent/instruction").contains("db-b") and refusal(undone) == "409 name_taken"
    expect bo().put("/renames/db", `{"to":"sql"}`).status() == 204
  })
}

// a.app calls an appliance that has no agent, and company b has a server of that name.
test "a name that's only called clashes with a claimed one, and holds both sides" {
  with_server(() => {
    (app, ldap) = (add_machine("a.app", "ldap:636"), add_machine("b.ldap"))
    start_switch(saturday, [app, ldap])
    expect clashing_names() == ["ldap"] and [app, ldap].map(told) == ["wait", "wait"]
    expect ann().get("/clashes").json_at("clashes.0.claims")
      == `[{"company":"a","name":"ldap","machines":[]},`
        + `{"company":"b","name":"ldap","machines":["b.ldap"]}]`

    expect bo().put("/renames/ldap", `{"to":"ldap-b"}`).status() == 204
    expect clashing_names().is_empty()
    wait(1m)
    expect [app, ldap].map(told) == ["switch", "prepare"]
    expect ann().get("/bridges").json_at("bridges")
      == `[{"company":"a","name":"ldap","combined_name":"ldap","port":636,"callers":["a.app"]}]`
  })
}

test "a company can rename a name that's only called, for its callers and its bridges" {
  with_server(() => {
    (app, ldap) = (add_machine("a.app"), add_machine("b.ldap"))
    move_all(saturday, [ldap])

    _ = report(app, "app", "ldap:636")
    confirm(app, "prepare")
    wait(2m)
    expect told(app) == "wait"
    expect refusal(bo().put("/renames/ldap", `{"to":"ldap-b"}`)) == "409 names_fixed"
    expect refusal(ann().put("/renames/ldap", `{"to":"app"}`)) == "409 name_taken"
    expect ann().put("/renames/ldap", `{"to":"ldap-a"}`).status() == 204
    expect app.get("/agent/instruction").json_at("renames")
      == `[{"company":"a","name":"ldap","to":"ldap-a"}]`

    confirm(app, "prepare")
    wait(1m)
    expect told(app) == "switch"
    expect ann().get("/bridges").json_at("bridges")
      == `[{"company":"a","name":"ldap","combined_name":"ldap-a","port":636,"callers":["a.app"]}]`
    expect refusal(ann().delete("/renames/ldap")) == "409 name_taken"
  })
}

test "two names that are only called don't clash, and one that isn't in use can't be renamed" {
  with_server(() => {
    shop = add_machine("a.shop", "time.example.com")
    mail = add_machine("b.mail", "time.example.com")
    expect clashing_names().is_empty()
    move_all(saturday, [shop, mail])
    expect [shop, mail].map(told) == ["done", "done"]
    expect ann().put("/renames/printer", `{"to":"printer-a"}`).status() == 404
  })
}

test "a new name clashes with a later call of it on either company's network" {
  with_server(() => {
    _ = add_machine("b.db")
    _ = bo().put("/renames/db", `{"to":"sql"}`)
    (caller, owner) = (each("a.late", "b.late"), each("a", "b"))
    _ = add_machine(caller, "{owner}/sql", names: "late")
    expect clashing_names() == ["sql"]
    expect (if owner == "a" { ann() } else { bo() }).put("/renames/sql", `{"to":"x"}`).status()
      == 204
    expect clashing_names().is_empty()
  })
}

test "a rename outlasts its name's last claimant, and applies to the next one" {
  with_server(() => {
    open_weekend(saturday)
    _ = add_machine("a.db")
    _ = ann().put("/renames/db", `{"to":"sql"}`)
    _ = ann().delete("/machines/a.db")
    _ = add_machine("b.sql")
    expect ann().get("/renames").json_at("renames") == `[{"company":"a","name":"db","to":"sql"}]`
    expect clashing_names().is_empty()

    db2 = add_machine("a.db2", names: "db")
    expect db2.get("/agent/instruction").json_at("names") == `["sql"]`
    expect ann().get("/clashes").json_at("clashes")
      == `[{"name":"sql","claims":[{"company":"a","name":"db","machines":["a.db2"]},`
        + `{"company":"b","name":"sql","machines":["b.sql"]}]}]`
  })
}
