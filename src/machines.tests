import server/scenarios { anonymous, count_writes_containing, kill, start }
import ./scene { ann, bo, enroll, refusal, with_key, with_server }

with scenarios

test "each company enrolls a label once, and that outlasts a crash" {
  with_server(() => {
    enrolled = ann().post("/machines", `{"label":"db"}`)
    expect enrolled.status() == 201 and enrolled.text_at("id") == "a.db"
    expect count_writes_containing(enrolled.text_at("key")) == 0
    kill()
    start([])
    expect refusal(ann().post("/machines", `{"label":"db"}`)) == "409 label_taken"
    expect bo().post("/machines", `{"label":"db"}`).text_at("id") == "b.db"
  })
}

test "a label has to fit in a path" {
  with_server(() => {
    for label in ["", "a/b", "a:b", "DB", "x".repeat(101)] {
      expect ann().post("/machines", json.object().put("label", label).finish()).status() == 400
    }
  })
}

test "only an administrator enrolls a machine" {
  with_server(() => {
    expect anonymous().post("/machines", `{"label":"web"}`).status() == 401
    expect with_key("eve", "a-guess").post("/machines", `{"label":"web"}`).status() == 401
    expect enroll("a.db").post("/machines", `{"label":"web"}`).status() == 403
  })
}
