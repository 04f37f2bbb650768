import server/scenarios
import ./scene { ann, bo, enroll, refusal, report, with_server }

with scenarios

fn clashing_names() -> List<Text> {
  listed = ann().get("/clashes")
  List.filled_by(listed.int_at("clashes.size"), at => listed.text_at("clashes.{at}.name"))
}

test "a name clashes if both companies claim it, however they spell it" {
  with_server(() => {
    _ = report(enroll("a.db1"), "db pool", "")
    _ = report(enroll("a.db2"), "db pool", "")
    _ = report(enroll("b.sql"), "DB.", "")
    expect clashing_names() == ["db"]

    listed = bo().get("/clashes")
    expect listed.json_at("clashes.0.claims.0")
      == `{"company":"a","name":"db","machines":["a.db1","a.db2"]}`
    expect listed.json_at("clashes.0.claims.1")
      == `{"company":"b","name":"db","machines":["b.sql"]}`
  })
}

test "a company settles a clash by renaming its own side, and can undo that" {
  with_server(() => {
    _ = report(enroll("a.db"), "db", "")
    _ = report(enroll("b.db"), "db", "")
    expect bo().put("/renames/DB", `{"to":"db-b"}`).status() == 204
    expect clashing_names().is_empty()
    expect ann().get("/renames").json_at("renames") == `[{"company":"b","name":"db","to":"db-b"}]`

    expect ann().delete("/renames/db").status() == 404
    expect bo().delete("/renames/db").status() == 204
    expect clashing_names() == ["db"]
  })
}

test "a rename can't take a name that's in use" {
  with_server(() => {
    _ = report(enroll("a.db"), "db mail", "")
    _ = report(enroll("b.db"), "db web", "")
    expect ann().put("/renames/db", `{"to":"sql"}`).status() == 204
    for taken in ["mail", "web", "SQL"] {
      body = json.object().put("to", taken).finish()
      expect refusal(bo().put("/renames/db", body)) == "409 name_taken"
    }

    expect bo().put("/renames/db", `{"to":"db"}`).status() == 400
    expect bo().put("/renames/mail", `{"to":"post"}`).status() == 404
  })
}

test "a new name clashes with a later claim by either company" {
  with_server(() => {
    _ = report(enroll("b.db"), "db", "")
    _ = bo().put("/renames/db", `{"to":"sql"}`)
    _ = report(enroll(each("a.late", "b.late")), "sql", "")
    expect clashing_names() == ["sql"]
  })
}
