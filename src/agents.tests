import server/scenarios { day, move_clock }
import ./scene {
  add_machine, add_tied_pair, ann, approve, approve_wave, bo, confirm, confirm_all, enroll,
  instruction_id, next_saturday, offer, open_weekend, plan, problem_of, refusal, report, saturday,
  send_result, start_switch, told, with_server,
}

with scenarios

test "an agent is told to prepare only while both companies approve its wave" {
  with_server(() => {
    db = enroll("a.db")
    expect told(db) == "wait"
    _ = report(db, "db", "")
    offer(saturday, 1)
    _ = plan()
    _ = approve(ann(), saturday)
    expect told(db) == "wait"
    _ = approve(bo(), saturday)
    expect told(db) == "prepare"

    id = instruction_id(db)
    if each(true, false) {
      _ = bo().delete("/waves/{saturday}/approval")
    } else {
      move_clock(day * 7)
    }

    expect told(db) == "wait"
    expect refusal(send_result(db, id, true)) == "409 stale_instruction"
  })
}

test "an agent can take back that it's ready, and its problem is shown" {
  with_server(() => {
    db = add_machine("a.db")
    approve_wave(saturday)
    confirm(db, "prepare")
    expect told(db) == "wait"

    expect send_result(db, instruction_id(db), false).status() == 204
    expect told(db) == "prepare"
    expect bo().get("/machines/a.db").text_at("problem") == "no route"
  })
}

test "a machine's problem goes once it's ready, whatever that answer's own problem says" {
  with_server(() => {
    open_weekend(saturday)
    web = add_machine("a.web")
    approve_wave(next_saturday)
    expect told(web) == "prepare"
    expect send_result(web, instruction_id(web), false, "disk full").status() == 204
    expect ann().get("/machines").text_at("machines.0.problem") == "disk full"

    expect send_result(web, instruction_id(web), true, "slow disk").status() == 204
    expect not ann().get("/machines").contains("problem") and told(web) == "wait"
  })
}

test "a rename makes the name's claimants and callers prepare again" {
  with_server(() => {
    (db, web, mail) = (add_machine("b.db"), add_machine("b.web", "db"), add_machine("b.mail"))
    approve_wave(saturday)
    outdated = instruction_id(db)
    confirm_all([db, web, mail], "prepare")

    _ = bo().put("/renames/db", `{"to":"db-b"}`)
    _ = report(mail, "mail", "web")  // This changes nothing that it has to set up.
    expect [db, web, mail].map(told) == ["prepare", "prepare", "wait"]
    expect refusal(send_result(db, outdated, true)) == "409 stale_instruction"
    expect db.get("/agent/instruction").json_at("names") == `["db-b"]`
    expect web.get("/agent/instruction").json_at("renames")
      == `[{"company":"b","name":"db","to":"db-b"}]`
  })
}

test "an agent prepares again even if its setup is changed back" {
  with_server(() => {
    (db, web) = (add_machine("b.db"), add_machine("b.web", "db"))
    approve_wave(saturday)
    confirm_all([db, web], "prepare")

    _ = bo().put("/renames/db", `{"to":"db-b"}`)
    begun = instruction_id(db)
    _ = bo().delete("/renames/db")
    expect refusal(send_result(db, begun, each(true, false))) == "409 stale_instruction"

    open_weekend(saturday)
    expect [db, web].map(told) == ["prepare", "prepare"]
  })
}

test "an agent prepares again even if its own report restores its setup" {
  with_server(() => {
    _ = add_machine("b.db")
    web = add_machine("b.web", "db")
    _ = bo().put("/renames/db", `{"to":"db-b"}`)
    approve_wave(saturday)
    confirm(web, "prepare")
    expect bo().put("/renames/db", `{"to":"db-b"}`).status() == 204 and told(web) == "wait"

    changed = if each(true, false) {
      report(web, "www", "db")
    } else {
      bo().post("/machines/b.web/forget", `{"to":"db","port":443,"bridgeable":true}`)
    }

    expect changed.status() == 204 and report(web, "web", "db").status() == 204
    expect told(web) == "prepare"
  })
}

test "an agent's report or result that's sent twice without a key counts once" {
  with_server(() => {
    (db, app) = (add_machine("a.db"), add_machine("a.app", "db! mail"))
    approve_wave(saturday)
    open_weekend(saturday)
    shown = ["/waves/{saturday}", "/machines/a.app", "/machines/a.db", "/bridges"]
    failing = each(0..=4)  // The step that fails, if any.
    for step in 0..4 {
      for agent in [app, db] {
        instruction = agent.get("/agent/instruction")
        if not instruction.contains(`"id"`) { return }  // It's done, or back at home.
        (id, ok) = (instruction.text_at("id"), step != failing)
        expect report(app, "app", "").status() == 204 and send_result(agent, id, ok).status() == 204
        scenarios.wait(1s)
        before = shown.map(path => ann().get(path).body)

        again = send_result(agent, id, ok)
        is_current = agent.get("/agent/instruction").contains(id)
        expect if is_current {
          again.status() == 204
        } else {
          refusal(again) == "409 stale_instruction"
        }

        expect shown.map(path => ann().get(path).body) == before

        expect report(app, "app", "").status() == 204
        expect shown.map(path => ann().get(path).body) == before
      }
    }
  })
}

test "a failure to switch counts, though its problem is long or null" {
  with_server(() => {
    (app, db) = add_tied_pair()
    start_switch(saturday, [app, db])
    confirm(db, "switch")
    id = instruction_id(app)
    expect send_result(app, id, false, "x".repeat(65_536)).status() == 413 and told(app) == "switch"

    is_null = each(false, true)
    long = "x" + "é".repeat(5_000)
    expect send_result(app, id, false, if is_null { none } else { long }).status() == 204
    expect [app, db].map(told) == ["go_back", "go_back"]
    expect problem_of("a.app") == if is_null { "failed" } else { "x" + "é".repeat(499) }
  })
}

type Step = prepare | switch | verify | go_back

// The padding brings the rest of a problem up to the limit.
type Padding = Int where 990 <= it <= 1_001
type SentProblem = null | plain(Text) | padded(Padding, Char, Text)

test "an answer counts at every step whatever its problem, of which as much is kept as fits" (
  step: Step,
  ok: Bool,
  problem: SentProblem,
) {
  set_time_limit(120s)
  sent: Text? = match problem {
    :null => none
    :plain(text) => text
    :padded(size, char, rest) => "x".repeat(size) + "{char}".repeat(10) + rest
  }

  with_server(() => {
    open_weekend(saturday)
    (app, db) = add_tied_pair()
    approve_wave(saturday)
    for earlier in Step.all[..Int(step)] {
      confirm_all([app, db], earlier.name)
      scenarios.wait(5s)
    }

    if step is :go_back { _ = scene.recall(ann(), saturday, 0) }
    expect send_result(app, instruction_id(app), ok, sent).status() == 204
    expect told(app) == if ok { "wait" } else if step is :prepare { "prepare" } else { "go_back" }
    if ok { return }

    (whole, kept) = (sent else "failed", problem_of("a.app"))
    expect whole.starts_with(kept) and kept.size <= 1_000
    if whole[kept.size..].char_list().first() is some(next) {
      expect kept.size + next.utf8_size() > 1_000
    }
  })
}
