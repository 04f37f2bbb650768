import server/scenarios { day, kill, move_clock, start }
import ./scene { admin, ann, bo, next_saturday, open_weekend, refusal, saturday, with_server }

with scenarios

const path = "/waves/{saturday}"

test "a wave is offered for a weekend that's still to come" {
  with_server(() => {
    offered = ann().put(path, `{"capacity":3}`)
    expect offered.text_at("starts").starts_with("2027-03-06T00:00:00")
    expect offered.text_at("ends").starts_with("2027-03-08T00:00:00")
    expect bo().put(path, `{"capacity":5}`).int_at("capacity") == 5
    expect ann().get("/waves").int_at("waves.size") == 1

    expect ann().put(path, `{"capacity":0}`).status() == 400
    expect ann().put("/waves/2027-03-10", `{"capacity":3}`).status() == 400
    expect refusal(ann().put("/waves/2027-02-27", `{"capacity":3}`)) == "409 wave_closed"

    expect bo().delete(path).status() == 204
    expect ann().get(path).status() == 404
  })
}

test "the weekend is the one in the settings" {
  with_server(() => {
    kill()
    start(["TIME_ZONE=Asia/Riyadh", "WEEKEND_STARTS=friday"])
    expect ann().put(path, `{"capacity":3}`).status() == 400
    offered = ann().put("/waves/2027-03-05", `{"capacity":3}`)
    expect offered.text_at("starts").starts_with("2027-03-04T21:00:00")
  })
}

test "a wave keeps its times when the time zone changes, until it's removed" {
  with_server(() => {
    open_weekend(saturday)
    scene.offer(next_saturday, 5)
    kill()
    start(["TIME_ZONE=Asia/Tokyo"])
    resized = ann().put("/waves/{next_saturday}", `{"capacity":6}`)
    expect resized.int_at("capacity") == 6
    expect resized.text_at("starts") == "2027-03-13T00:00:00.000Z"

    expect ann().delete("/waves/{next_saturday}").status() == 204
    offered = ann().put("/waves/{next_saturday}", `{"capacity":6}`)
    expect offered.text_at("starts") == "2027-03-12T15:00:00.000Z"
  })
}

fn saturday_in(weeks: Int) -> Text {
  "{(Date.parse(saturday) else panic("a date")).plus_days(7 * weeks) else panic("soon")}"
}

test "there may be 1,000 waves, which can still be resized or removed" {
  with_server(() => {
    open_weekend(saturday)
    for weeks in 0..1_000 { scene.offer(saturday_in(weeks), 1) }
    one_more = "/waves/{saturday_in(1_000)}"
    expect refusal(ann().put(one_more, `{"capacity":1}`)) == "409 too_many_waves"
    expect ann().put("/waves/{next_saturday}", `{"capacity":2}`).status() == 200

    expect ann().delete("/waves/{next_saturday}").status() == 204
    expect ann().put(one_more, `{"capacity":1}`).status() == 200
  })
}

test "an administrator gives and withdraws only their own company's approval" {
  with_server(() => {
    scene.offer(saturday, 3)
    _ = scene.approve(ann(), saturday)
    twice = scene.approve(admin("al"), saturday)
    expect twice.text_at("approvals.a.by") == "admin:a:al" and not twice.contains(`"b"`)
    expect scene.approve(bo(), saturday).text_at("approvals.b.by") == "admin:b:bo"

    withdrawn = ann().delete("{path}/approval")
    expect withdrawn.text_at("approvals.b.by") == "admin:b:bo" and not withdrawn.contains(`"a"`)
  })
}

test "an approval is for the wave that was read, while it's open" {
  with_server(() => {
    scene.offer(saturday, 3)
    seen = json.object().put("revision", ann().get(path).text_at("revision")).finish()
    _ = bo().delete(path)
    scene.offer(saturday, 3)
    expect refusal(ann().put("{path}/approval", seen)) == "409 wave_changed"

    move_clock(day * 7)
    expect refusal(scene.approve(ann(), saturday)) == "409 wave_closed"
  })
}
