import tasks
import server/scenarios { TestClient, anonymous, count_writes_containing, kill, start }
import ./scene {
  add_machine, ann, bo, enroll, names_of, open_weekend, refusal, report, saturday, with_key,
  with_server,
}

with scenarios

test "each company enrolls a label once, and that outlasts a crash" {
  with_server(() => {
    enrolled = ann().post("/machines", `{"label":"db"}`)
    expect enrolled.status() == 201 and enrolled.text_at("id") == "a.db"
    expect count_writes_containing(enrolled.text_at("key")) == 0
    kill()
    start([])
    expect refusal(ann().post("/machines", `{"label":"db"}`)) == "409 label_taken"
    expect bo().post("/machines", `{"label":"db"}`).text_at("id") == "b.db"
  })
}

test "a label has to fit in a path" {
  with_server(() => {
    for label in ["", "a/b", "a:b", "DB", "x".repeat(101)] {
      expect ann().post("/machines", json.object().put("label", label).finish()).status() == 400
    }
  })
}

test "only an administrator enrolls a machine" {
  with_server(() => {
    expect anonymous().post("/machines", `{"label":"web"}`).status() == 401
    expect with_key("eve", "a-guess").post("/machines", `{"label":"web"}`).status() == 401
    expect enroll("a.db").post("/machines", `{"label":"web"}`).status() == 403
  })
}

test "machines are listed in pages, with whether they've reported" {
  with_server(() => {
    _ = enroll("b.db")
    _ = add_machine("a.web")
    first = bo().get("/machines?limit=1")
    expect first.text_at("machines.0.id") == "a.web"
    expect first.json_at("machines.0.has_reported") == "true"
    second = bo().get("/machines?limit=1&from={first.text_at("next")}")
    expect second.text_at("machines.0.id") == "b.db"
    expect second.json_at("machines.0.has_reported") == "false"
  })
}

test "a new key ends the old one, and only the machine's company can issue it" {
  with_server(() => {
    db = enroll("a.db")
    expect bo().post("/machines/a.db/key", "").status() == 403
    renewed = with_key("a.db", ann().post("/machines/a.db/key", "").text_at("key"))
    expect report(db, "db", "").status() == 401
    expect report(renewed, "db", "").status() == 204
  })
}

test "a retired machine leaves nothing for the next one with its label" {
  with_server(() => {
    db = enroll("a.db").with_header("idempotency-key", "first")
    _ = report(db, "db", "")
    expect bo().delete("/machines/a.db").status() == 403
    expect ann().delete("/machines/a.db").status() == 204
    expect ann().get("/machines/a.db").status() == 404

    successor = enroll("a.db").with_header("idempotency-key", "first")
    expect names_of("a.db") == "[]"
    expect report(db, "db", "").status() == 401
    expect report(successor, "sql", "").status() == 204
  })
}

fn keyed(agent: TestClient, number: Int) -> TestClient {
  agent.with_header("idempotency-key", "report-{number}")
}

fn port_of_web() -> Int { ann().get("/machines/a.web").int_at("connections.1.port") }

test "a rebuilt machine's reports are stored, though they reuse 300 of the old one's keys" {
  with_server(() => {
    _ = add_machine("a.db")
    retired = enroll("a.web")
    for number in 1..=300 { _ = report(keyed(retired, number), "web", "db!") }
    expect ann().delete("/machines/a.web").status() == 204

    web = enroll("a.web")
    expect report(keyed(web, 1), "web", "db!").status() == 204
    expect ann().get("/machines/a.web").json_at("has_reported") == "true"
    expect scene.groups() == ["a.db a.web"]
    expect refusal(report(keyed(web, 1), "web", "")) == "409 key_reused"

    kill()
    start([])
    for number in 2..=300 {
      expect report(keyed(web, number), "web", "ldap:{number}").status() == 204
      expect port_of_web() == number
    }
  })
}

type WriteCount = Int where 1 <= it <= 450

// One machine's time under the id a.web. Its agent numbers its keys from 1.
data Life { writes: WriteCount, has_other_ports: Bool, answers_first: Bool, follows_crash: Bool }

test "each write counts once for the machine that sent it, whoever had its id before" (
  lives: [Life; 3],
) {
  set_time_limit(5m)
  with_server(() => {
    for life in lives {
      web = enroll("a.web")
      if life.follows_crash {
        kill()
        start([])
      }

      if life.answers_first {
        answered = scene.send_result(keyed(web, life.writes), "old", true)
        expect refusal(answered) == "409 stale_instruction"
      }

      shift = if life.has_other_ports { 1_000 } else { 0 }
      for number in 1..=life.writes {
        expect report(keyed(web, number), "web", "db! ldap:{number + shift}").status() == 204
        expect port_of_web() == number + shift
      }

      expect report(keyed(web, 1), "web", "db! ldap:{1 + shift}").status() == 204
      expect port_of_web() == life.writes + shift
      expect ann().delete("/machines/a.web").status() == 204
    }
  })
}

test "if a rebuilt machine's first reports race, it keeps their keys, and others keep theirs" {
  with_server(() => {
    (retired, neighbor) = (enroll("a.web"), enroll("a.web2"))
    for number in 1..=2 { _ = report(keyed(retired, number), "old", "") }
    _ = report(keyed(neighbor, 1), "web2", "")
    _ = ann().delete("/machines/a.web")
    web = enroll("a.web")
    (first, second) = (keyed(web, 1), keyed(web, 2))
    _ = simulate(
      only: [],
      () => tasks.all(() => report(first, "web", "db:1!"), () => report(second, "web", "db:2!")),
    )

    expect ann().get("/machines/a.web").int_at("connections.size") == 2
    for agent in [first, second, keyed(neighbor, 1)] {
      expect refusal(report(agent, "other", "")) == "409 key_reused"
    }
  })
}

test "an enrollment isn't repeated, and a machine's idempotency keys outlast its bearer key" {
  with_server(() => {
    open_weekend(saturday)
    admin = ann().with_header("idempotency-key", "enroll-1")
    web = with_key("a.web", admin.post("/machines", `{"label":"web"}`).text_at("key"))
    expect refusal(admin.post("/machines", `{"label":"web"}`)) == "409 already_done"
    expect report(keyed(web, 1), "web", "").status() == 204

    renewed = with_key("a.web", ann().post("/machines/a.web/key", "").text_at("key"))
    expect refusal(report(keyed(renewed, 1), "www", "")) == "409 key_reused"
    expect report(keyed(renewed, 1), "web", "").status() == 204
    expect names_of("a.web") == `["web"]`
  })
}
