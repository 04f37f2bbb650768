import tasks
import server/scenarios { kill, start }
import ./scene { add_machine, ann, bo, enroll, put_application, refusal, saturday, with_server }

with scenarios

fn listed() -> List<Text> {
  all = json.try_decode<Applications>(bo().get("/applications").body) else panic("a list")
  all.applications.map(it => "{it.company.name}/{it.name}: {it.machines.join(" ")}")
}

test "an application is made, replaced and removed by its own company" {
  with_server(() => {
    for id in ["a.api", "a.db", "a.web"] { _ = enroll(id) }
    expect put_application(ann(), "shop", "a.web a.api a.web").status() == 204
    expect ann().get("/applications").json_at("applications")
      == `[{"company":"a","name":"shop","machines":["a.api","a.web"]}]`

    expect put_application(ann(), "shop", "a.web a.db").status() == 204
    expect put_application(ann(), "till", "a.api").status() == 204
    kill()
    start([])
    expect bo().delete("/applications/shop").status() == 404
    expect listed() == ["a/shop: a.db a.web", "a/till: a.api"]

    expect ann().delete("/applications/shop").status() == 204
    expect ann().delete("/machines/a.db").status() == 204
    expect listed() == ["a/till: a.api"]
  })
}

test "an application has a label's name, and machines that are its company's and in no other" {
  with_server(() => {
    for id in ["a.api", "a.web", "b.db"] { _ = enroll(id) }
    expect put_application(ann(), "shop", "a.web").status() == 204
    expect put_application(ann(), "shop", "a.web b.db").status() == 403
    expect put_application(ann(), "shop", "a.web a.nobody").status() == 404
    expect refusal(put_application(ann(), "till", "a.web")) == "409 in_application"
    expect refusal(put_application(ann(), "till", "a.api a.web")) == "409 in_application"
    expect put_application(ann(), "shop", "").status() == 400
    expect put_application(ann(), "Till", "a.api").status() == 404
    expect listed() == ["a/shop: a.web"]

    expect put_application(bo(), "shop", "b.db").status() == 204
    expect put_application(ann(), "till", "b.db").status() == 403
    expect listed() == ["a/shop: a.web", "b/shop: b.db"]
  })
}

test "a retired machine leaves its application, which goes with its last one" {
  with_server(() => {
    for id in ["a.api", "a.web", "b.db"] { _ = enroll(id) }
    _ = put_application(ann(), "shop", "a.api a.web")
    _ = put_application(bo(), "shop", "b.db")
    scene.set_window("a.web", scene.avoiding(saturday))
    _ = ann().delete("/machines/a.api")
    expect listed() == ["a/shop: a.web", "b/shop: b.db"]

    _ = ann().delete("/machines/a.web")
    _ = enroll("a.web")
    expect listed() == ["b/shop: b.db"] and not ann().get("/machines/a.web").contains("window")
  })
}

test "a window or an application changes no booking, approval or readiness" {
  with_server(() => {
    (_, web) = (add_machine("a.api"), add_machine("a.web"))
    scene.approve_wave(saturday)
    scene.confirm(web, "prepare")
    wave = ann().get("/waves/{saturday}").body

    _ = put_application(ann(), "shop", "a.api a.web")
    scene.set_window("a.web", scene.avoiding(saturday))
    _ = ann().delete("/machines/a.web/window")
    expect ann().get("/waves/{saturday}").body == wave
    _ = ann().delete("/applications/shop")
    expect ann().get("/waves/{saturday}").body == wave
  })
}

test "if two applications race for a machine, one gets it" {
  with_server(() => {
    for id in ["a.api", "a.db", "a.web"] { _ = enroll(id) }
    (shop, till) = simulate(
      only: [],
      () => tasks.all(
        () => put_application(ann(), "shop", "a.api a.web"),
        () => put_application(scene.admin("al"), "till", "a.db a.web"),
      ),
    )

    if shop.status() == 204 {
      expect refusal(till) == "409 in_application" and listed() == ["a/shop: a.api a.web"]
    } else {
      expect refusal(shop) == "409 in_application" and listed() == ["a/till: a.db a.web"]
    }
  })
}
