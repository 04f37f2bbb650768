import json
import server/scenarios { kill, start }
import ./scene { ann, bo, enroll, saturday, set_window, sunday, with_server }

with scenarios

const path: Str = "/machines/a.pay/window"

fn shown() -> Text { bo().get("/machines/a.pay").json_at("window") }
fn has_window() -> Bool { bo().get("/machines/a.pay").contains("window") }

test "a window is shown as it was sent, until it's replaced or cleared" {
  with_server(() => {
    _ = enroll("a.pay")
    expect not has_window()
    for window in [
      `{"not_before":"2027-03-01","not_after":"2027-04-01","avoid":["2027-03-31","2027-03-07"]}`,
      `{"not_before":"2027-03-06","not_after":"2027-03-06"}`,
      `{"avoid":[]}`,
      `{}`,
    ] {
      set_window("a.pay", window)
      expect shown() == window
    }

    for _ in 0..2 {
      expect ann().delete(path).status() == 204 and not has_window()
    }
  })
}

test "a change that's refused leaves the window as it was, and so does a restart" {
  with_server(() => {
    _ = enroll("a.pay")
    window = scene.avoiding(sunday)
    set_window("a.pay", window)
    expect bo().put(path, window).status() == 403 and bo().delete(path).status() == 403
    expect ann().put(path, `{"not_before":"2027-03-08","not_after":"2027-03-07"}`).status() == 400
    expect ann().put(path, `{"avoid":["2027-02-29"]}`).status() == 400
    expect ann().put("/machines/a.nobody/window", window).status() == 404
    expect ann().delete("/machines/a.nobody/window").status() == 404
    kill()
    start([])
    expect shown() == window
  })
}

test "a window avoids up to 100 dates" {
  with_server(() => {
    _ = enroll("a.pay")
    for (count, status) in [(100, 204), (101, 400)] {
      window = json.object().put("avoid", List.filled(count, saturday)).finish()
      expect ann().put(path, window).status() == status
    }
  })
}

test "a retired machine's window goes with it" {
  with_server(() => {
    _ = enroll("a.pay")
    set_window("a.pay", scene.avoiding(sunday))
    expect ann().delete("/machines/a.pay").status() == 204
    _ = enroll("a.pay")
    expect not has_window()
  })
}
