import server/scenarios { move_clock }
import ./scene {
  add_machine, add_tied_pair, ann, approve_wave, bo, confirm, open_weekend, report, saturday, told,
  with_server,
}

with scenarios

// One of the holds on the wave's first group.
fn hold(name: Str) -> Text {
  ann().get("/waves/{saturday}").json_at("moves.0.holds.{name}")
}

const db_of_a: Str = `[{"company":"a","name":"db"}]`

test "a group is held for approval, and for each member that isn't ready" {
  with_server(() => {
    (app, db) = add_tied_pair()
    approve_wave(saturday)
    expect hold("needs_approval") == "false" and hold("not_ready") == `["a.app","a.db"]`
    confirm(app, "prepare")
    expect hold("not_ready") == `["a.db"]` and hold("loose_ties") == "[]"

    _ = report(app, "app www", "db!")
    _ = bo().delete("/waves/{saturday}/approval")
    expect hold("needs_approval") == "true" and hold("not_ready") == `["a.app","a.db"]`
  })
}

test "a group is held before its weekend, and in the last two hours" {
  with_server(() => {
    _ = add_machine("a.db")
    approve_wave(saturday)
    scene.move_to("2027-03-05T23:59:00Z")
    expect hold("outside_weekend") == "true"
    move_clock(1m)
    expect hold("outside_weekend") == "false"
    scene.move_to("2027-03-07T21:59:00Z")
    expect hold("outside_weekend") == "false"
    move_clock(1m)
    expect hold("outside_weekend") == "true"
  })
}

test "a group is held for each member whose window leaves out either day of the weekend" {
  with_server(() => {
    _ = add_machine("a.app", "b/db!")
    _ = add_machine("b.db")
    approve_wave(saturday)
    for (window, is_allowed) in [
      (`{"not_before":"2027-03-06","not_after":"2027-03-07"}`, true),
      (`{"not_before":"0000-01-01","not_after":"9999-12-31"}`, true),
      (`{"avoid":["2027-03-08","2027-03-05"]}`, true),
      (`{"not_before":"2027-03-07"}`, false),
      (`{"not_after":"2027-03-06"}`, false),
      (`{"avoid":["2027-03-06"]}`, false),
      (`{"avoid":["2028-01-01","2027-03-07","2026-01-01"]}`, false),
    ] {
      scene.set_window("b.db", window)
      expect hold("outside_window") == if is_allowed { "[]" } else { `["b.db"]` }
    }

    scene.set_window("a.app", scene.avoiding(saturday))
    expect hold("outside_window") == `["a.app","b.db"]` and hold("needs_approval") == "false"
  })
}

test "a group is held by a clash over a name that it claims or calls" {
  with_server(() => {
    _ = add_machine("b.db")
    if each(true, false) {
      _ = add_machine("a.app", names: "db")
    } else {
      _ = (add_machine("a.app", "db"), add_machine("a.db"))
    }

    approve_wave(saturday)
    expect hold("clashes") == db_of_a
    _ = bo().put("/renames/db", `{"to":"db-b"}`)
    expect hold("clashes") == "[]"
  })
}

test "a group is held by a later tie to or from an outsider, or to an unknown machine" {
  with_server(() => {
    (first, second) = (add_machine("a.1", names: "one"), add_machine("a.2", names: "two"))
    approve_wave(saturday)
    (first_says, second_says) = each(
      (("app", "db!"), ("db", "")),
      (("db", ""), ("app", "db!")),
      (("app", "db!"), ("two", "")),
      (("db", "db!"), ("db", "")),
    )

    _ = report(first, first_says.0, first_says.1)
    _ = report(second, second_says.0, second_says.1)
    expect hold("loose_ties") == db_of_a
  })
}

test "loose ties are listed with the group's own first, and each goes as soon as it's mended" {
  with_server(() => {
    open_weekend(saturday)
    app = add_machine("a.app")
    approve_wave(saturday)
    _ = report(app, "app", "san!")
    _ = add_machine("b.bi", "a/app!")
    expect hold("loose_ties") == `[{"company":"a","name":"san"},{"company":"a","name":"app"}]`

    _ = bo().delete("/machines/b.bi")
    expect hold("loose_ties") == `[{"company":"a","name":"san"}]`
    _ = report(app, "app san", "san!")
    expect hold("loose_ties") == "[]"

    confirm(app, "prepare")
    scenarios.wait(5s)
    expect told(app) == "switch"
  })
}
