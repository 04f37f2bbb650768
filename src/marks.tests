import tasks
import server/scenarios { TestClient, kill, power_loss, start }
import ./scene {
  add_machine, ann, bo, confirm_all, enroll, mark, marked, move_all, refusal, report, saturday,
  unmark, with_server,
}

with scenarios

test "marks are kept in one spelling, and listed by company and then by name" {
  with_server(() => {
    _ = add_machine("a.web", "tape nas-2 nas b/ldap b/nas")
    for name in ["nas", "ldap"] { expect mark(bo(), name).status() == 204 }
    for name in ["tape", "NAS.", "nas-2", "nas"] { expect mark(ann(), name).status() == 204 }
    expect marked() == ["a/nas", "a/nas-2", "a/tape", "b/ldap", "b/nas"]

    expect unmark(ann(), "Nas.").status() == 204
    expect unmark(ann(), each("nas", "ldap", "no..name")).status() == 404
    kill()
    start([])
    expect marked() == ["a/nas-2", "a/tape", "b/ldap", "b/nas"]
  })
}

test "a name keeps its mark when it's claimed or no longer called, and only a claim bars marking" {
  with_server(() => {
    web = add_machine("a.web", "nas")
    _ = mark(ann(), "nas")
    is_claimed = each(true, false)
    _ = if is_claimed { report(web, "web nas", "") } else { ann().delete("/machines/a.web") }
    again = mark(ann(), "nas")
    expect if is_claimed { refusal(again) == "409 name_claimed" } else { again.status() == 204 }
    expect marked() == ["a/nas"]
    expect unmark(ann(), "nas").status() == 204 and marked().is_empty()
  })
}

test "a name can be marked though the other company claims its own of that spelling" {
  with_server(() => {
    _ = add_machine("b.nas", "a/nas")
    expect refusal(mark(bo(), "nas")) == "409 name_claimed"
    expect mark(ann(), "nas").status() == 204 and marked() == ["a/nas"]
  })
}

test "if a mark races a claim to its name, it's kept just when it was accepted" {
  with_server(() => {
    nas = enroll("a.nas")
    _ = add_machine("a.web", "nas")
    (marking, claiming) =
      simulate(only: [], () => tasks.all(() => mark(ann(), "nas"), () => report(nas, "nas", "")))

    power_loss()
    start([])
    expect claiming.status() == 204
    if marking.status() == 204 {
      expect marked() == ["a/nas"]
    } else {
      expect refusal(marking) == "409 name_claimed" and marked().is_empty()
    }
  })
}

test "a mark leaves a ready group as it was, and a tie to the name still holds it" {
  with_server(() => {
    (web, app) = (add_machine("a.web", "nas"), add_machine("a.app", "nas!"))
    scene.approve_wave(saturday)
    confirm_all([web, app], "prepare")
    shown = views([web, app])
    for is_marked in [true, false, true] {
      reply = if is_marked { mark(ann(), "nas") } else { unmark(ann(), "nas") }
      expect reply.status() == 204 and views([web, app]) == shown
    }

    expect scene.plan().json_at("changed_waves") == "[]"
    scene.open_weekend(saturday)
    expect [web, app].map(scene.told) == ["switch", "wait"]
  })
}

// What the administrators and these agents are shown, apart from the bridges and the marks.
fn views(agents: [TestClient]) -> List<Text> {
  ["/machines", "/groups", "/clashes", "/renames", "/waves/{saturday}"].map(
    it => ann().get(it).body
  ) + agents.map(agent => agent.get("/agent/instruction").body)
}

test "a marked name that nobody calls still clashes, until it's renamed or its mark is removed" {
  with_server(() => {
    web = add_machine("a.web", "nas")
    move_all(saturday, [web])
    nas = add_machine("b.nas")
    _ = mark(ann(), "nas")
    _ = report(web, "web", "")
    expect ann().get("/clashes").json_at("clashes")
      == `[{"name":"nas","claims":[{"company":"a","name":"nas","machines":[]},`
        + `{"company":"b","name":"nas","machines":["b.nas"]}]}]`

    _ = ann().delete("/waves/{saturday}/approval")
    scene.approve_wave(saturday)
    scene.confirm(nas, "prepare")
    scenarios.wait(2m)
    expect scene.told(nas) == "wait"
    expect ann().get("/waves/{saturday}").json_at("moves.1.holds.clashes")
      == `[{"company":"b","name":"nas"}]`

    is_renamed = each(true, false)
    settled = if is_renamed {
      ann().put("/renames/nas", `{"to":"nas-a"}`)
    } else {
      unmark(ann(), "nas")
    }

    expect settled.status() == 204 and ann().get("/clashes").json_at("clashes") == "[]"
    scenarios.wait(1m)
    expect scene.told(nas) == "switch"
    if is_renamed {
      expect refusal(ann().delete("/renames/nas")) == "409 name_taken"
    }
  })
}

test "a marked name that nobody calls can be marked again, and can't be taken by a rename" {
  with_server(() => {
    web = add_machine("a.web", "nas")
    move_all(saturday, [web])
    _ = mark(ann(), "nas")
    _ = report(web, "web", "")
    _ = add_machine("b.files")
    expect mark(ann(), "nas").status() == 204
    expect refusal(bo().put("/renames/files", `{"to":"nas"}`)) == "409 name_taken"
    expect unmark(ann(), "nas").status() == 204 and mark(ann(), "nas").status() == 404
    expect bo().put("/renames/files", `{"to":"nas"}`).status() == 204
  })
}

test "two marked names don't clash" {
  with_server(() => {
    _ = add_machine("a.web", "nas b/nas")
    for admin in [ann(), bo()] { expect mark(admin, "nas").status() == 204 }
    if each(true, false) { _ = ann().delete("/machines/a.web") }
    expect ann().get("/clashes").json_at("clashes") == "[]"
  })
}
