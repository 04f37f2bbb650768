import server/scenarios
import ./scene { ann, bo, enroll, refusal, report, with_server }

with scenarios

test "a report is kept in one spelling and order, without repeats" {
  with_server(() => {
    expect report(enroll("a.web"), "WWW. web www", "db! b/SSO db!").status() == 204
    shown = bo().get("/machines/a.web")
    expect shown.json_at("names") == `["web","www"]`
    expect shown.int_at("connections.size") == 2
    expect shown.json_at("connections.0")
      == `{"to":"db","company":"a","port":443,"bridgeable":false}`
    expect shown.json_at("connections.1")
      == `{"to":"sso","company":"b","port":443,"bridgeable":true}`
  })
}

test "a report replaces the one before" {
  with_server(() => {
    web = enroll("a.web")
    _ = report(web, "web", "db")
    _ = report(web, "www", "")
    shown = ann().get("/machines/a.web")
    expect shown.json_at("names") == `["www"]` and shown.json_at("connections") == "[]"
  })
}

test "a report needs a name, and has to say whether each connection can be bridged" {
  with_server(() => {
    web = enroll("a.web")
    for body in [
      `{"names":[],"connections":[]}`,
      `{"names":["a b"],"connections":[]}`,
      `{"names":["web"]}`,
      `{"names":["web"],"connections":[{"to":"db","port":1}]}`,
      `{"names":["web"],"connections":[{"to":"db","port":0,"bridgeable":true}]}`,
      `{"names":["web"],"connections":[{"to":"db","port":65536,"bridgeable":true}]}`,
    ] {
      expect web.put("/agent/report", body).status() == 400
    }

    expect refusal(report(ann(), "web", "")) == "403 forbidden"
  })
}
