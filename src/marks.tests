import tasks
import server/scenarios { kill, power_loss, start }
import ./scene { ann, bo, enroll, mark, marked, refusal, report, unmark, with_server }

with scenarios

test "marks are kept in one spelling, and listed by company and then by name" {
  with_server(() => {
    _ = report(enroll("a.web"), "web", "tape nas-2 nas b/ldap b/nas")
    for name in ["nas", "ldap"] { expect mark(bo(), name).status() == 204 }
    for name in ["tape", "NAS.", "nas-2", "nas"] { expect mark(ann(), name).status() == 204 }
    expect marked() == ["a/nas", "a/nas-2", "a/tape", "b/ldap", "b/nas"]

    expect unmark(ann(), "Nas.").status() == 204
    expect unmark(ann(), each("nas", "ldap", "no..name")).status() == 404
    kill()
    start([])
    expect marked() == ["a/nas-2", "a/tape", "b/ldap", "b/nas"]
  })
}

test "a name that's claimed or out of use can't be marked again, but keeps its mark" {
  with_server(() => {
    web = enroll("a.web")
    _ = report(web, "web", "nas")
    _ = mark(ann(), "nas")
    is_claimed = each(true, false)
    _ = report(web, if is_claimed { "web nas" } else { "web" }, "")
    expect refusal(mark(ann(), "nas"))
      == if is_claimed { "409 name_claimed" } else { "404 not_found" }
    expect marked() == ["a/nas"]
    expect unmark(ann(), "nas").status() == 204 and marked().is_empty()
  })
}

test "a name can be marked though the other company claims its own of that spelling" {
  with_server(() => {
    _ = report(enroll("b.nas"), "nas", "a/nas")
    expect refusal(mark(bo(), "nas")) == "409 name_claimed"
    expect mark(ann(), "nas").status() == 204 and marked() == ["a/nas"]
  })
}

test "if a mark races a claim to its name, it's kept just when it was accepted" {
  with_server(() => {
    nas = enroll("a.nas")
    _ = report(enroll("a.web"), "web", "nas")
    (marking, claiming) =
      simulate(only: [], () => tasks.all(() => mark(ann(), "nas"), () => report(nas, "nas", "")))

    power_loss()
    start([])
    expect claiming.status() == 204
    if marking.status() == 204 {
      expect marked() == ["a/nas"]
    } else {
      expect refusal(marking) == "409 name_claimed" and marked().is_empty()
    }
  })
}
