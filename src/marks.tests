import tasks
import server/scenarios { TestClient, kill, power_loss, start }
import ./scene { ann, bo, enroll, mark, marked, refusal, report, saturday, unmark, with_server }

with scenarios

test "marks are kept in one spelling, and listed by company and then by name" {
  with_server(() => {
    _ = report(enroll("a.web"), "web", "tape nas-2 nas b/ldap b/nas")
    for name in ["nas", "ldap"] { expect mark(bo(), name).status() == 204 }
    for name in ["tape", "NAS.", "nas-2", "nas"] { expect mark(ann(), name).status() == 204 }
    expect marked() == ["a/nas", "a/nas-2", "a/tape", "b/ldap", "b/nas"]

    expect unmark(ann(), "Nas.").status() == 204
    expect unmark(ann(), each("nas", "ldap", "no..name")).status() == 404
    kill()
    start([])
    expect marked() == ["a/nas-2", "a/tape", "b/ldap", "b/nas"]
  })
}

test "a name that's claimed or out of use can't be marked again, but keeps its mark" {
  with_server(() => {
    web = enroll("a.web")
    _ = report(web, "web", "nas")
    _ = mark(ann(), "nas")
    is_claimed = each(true, false)
    _ = if is_claimed { report(web, "web nas", "") } else { ann().delete("/machines/a.web") }
    expect refusal(mark(ann(), "nas"))
      == if is_claimed { "409 name_claimed" } else { "404 not_found" }
    expect marked() == ["a/nas"]
    expect unmark(ann(), "nas").status() == 204 and marked().is_empty()
  })
}

test "a name can be marked though the other company claims its own of that spelling" {
  with_server(() => {
    _ = report(enroll("b.nas"), "nas", "a/nas")
    expect refusal(mark(bo(), "nas")) == "409 name_claimed"
    expect mark(ann(), "nas").status() == 204 and marked() == ["a/nas"]
  })
}

test "if a mark races a claim to its name, it's kept just when it was accepted" {
  with_server(() => {
    nas = enroll("a.nas")
    _ = report(enroll("a.web"), "web", "nas")
    (marking, claiming) =
      simulate(only: [], () => tasks.all(() => mark(ann(), "nas"), () => report(nas, "nas", "")))

    power_loss()
    start([])
    expect claiming.status() == 204
    if marking.status() == 204 {
      expect marked() == ["a/nas"]
    } else {
      expect refusal(marking) == "409 name_claimed" and marked().is_empty()
    }
  })
}

test "a mark leaves a ready group as it was, and a tie to the name still holds it" {
  with_server(() => {
    (web, app) = (enroll("a.web"), enroll("a.app"))
    _ = report(web, "web", "nas")
    _ = report(app, "app", "nas!")
    scene.approve_wave(saturday)
    for agent in [web, app] { scene.confirm(agent, "prepare") }
    shown = views([web, app])
    for is_marked in [true, false, true] {
      reply = if is_marked { mark(ann(), "nas") } else { unmark(ann(), "nas") }
      expect reply.status() == 204 and views([web, app]) == shown
    }

    expect scene.plan().json_at("changed_waves") == "[]"
    scene.open_weekend(saturday)
    expect [web, app].map(scene.told) == ["switch", "wait"]
  })
}

// What the administrators and these agents are shown, apart from the bridges and the marks.
fn views(agents: [TestClient]) -> List<Text> {
  ["/machines", "/groups", "/clashes", "/renames", "/waves/{saturday}"].map(
    it => ann().get(it).body
  ) + agents.map(agent => agent.get("/agent/instruction").body)
}
