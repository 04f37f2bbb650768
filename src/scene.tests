// Helpers for the tests that run the real server on a simulated network, disk and clock.
import json
import time
import server/scenarios { Reply, TestClient, as_user }
import ./main

const admin_settings: [Str] = [
  "COMPANY_A_ADMINS=ann:token-of-ann-0123456789,al:token-of-al-0123456789",
  "COMPANY_B_ADMINS=bo:token-of-bo-0123456789",
]

pub fn with_server(scene: fn()) { scenarios.run(main.main, settings: admin_settings, scene) }

pub fn with_key(name: Str, key: Str) -> TestClient {
  as_user(name).with_header("authorization", "Bearer {key}")
}

pub fn admin(name: Str) -> TestClient { with_key(name, "token-of-{name}-0123456789") }

// Ann runs company a, and Bo runs company b.
pub fn ann() -> TestClient { admin("ann") }
pub fn bo() -> TestClient { admin("bo") }

pub fn owner_of(id: Str) -> TestClient {
  if id.starts_with("a.") { ann() } else { bo() }
}

// Enrolls a machine with an id such as "a.db", and returns its agent.
pub fn enroll(id: Str) -> TestClient {
  body = json.object().put("label", id[2..]).finish()
  with_key(id, owner_of(id).post("/machines", body).text_at("key"))
}

// The status and the error's code, as in "409 label_taken".
pub fn refusal(reply: Reply) -> Text { "{reply.status()} {reply.text_at("error")}" }

data Call is json.Json { to: Text, company: Text?, port: Int, bridgeable: Bool }

// Reads a connection such as "db", "b/db" or "db:22". One that can't be bridged ends in "!".
fn call_of(word: Str) -> Call {
  (host, port) = word.trim_suffix("!").cut(':')
  (first, second) = host.cut('/')
  Call {
    to: second else first,
    company: if second is none { none } else { first },
    port: (port else "443").to_int() else panic("a port is a number"),
    bridgeable: not word.ends_with("!"),
  }
}

// Sends a report, whose names and connections are separated by spaces.
pub fn report(agent: TestClient, names: Str, calls: Str) -> Reply {
  body =
    json.object().put("names", names.words().list()).put("connections", calls.words().map(call_of))
  agent.put("/agent/report", body.finish())
}

// Enrolls a machine and sends its first report. It claims its label, unless it's given `names`.
pub fn add_machine(id: Str, calls: Str = "", names: Str? = none) -> TestClient {
  agent = enroll(id)
  expect report(agent, names else id[2..], calls).status() == 204
  agent
}

// Adds machines that call nothing, so that each is a group. The ids are separated by spaces.
pub fn add_machines(ids: Str) -> List<TestClient> { ids.words().map(id => add_machine(id)) }

// Adds a.app and a.db, which it's tied to.
pub fn add_tied_pair() -> (TestClient, TestClient) {
  (add_machine("a.app", "db!"), add_machine("a.db"))
}

pub fn names_of(id: Str) -> Text { ann().get("/machines/{id}").json_at("names") }
pub fn problem_of(id: Str) -> Text { ann().get("/machines/{id}").text_at("problem") }

// A scene starts on the Monday before this day, just after 09:00.
pub const saturday: Str = "2027-03-06"
pub const sunday: Str = "2027-03-07"
pub const next_saturday: Str = "2027-03-13"

pub fn set_window(id: Str, window: Str) {
  expect owner_of(id).put("/machines/{id}/window", window).status() == 204
}

pub fn avoiding(date: Str) -> Text { json.object().put("avoid", [date]).finish() }

// The ids are separated by spaces.
pub fn put_application(by: TestClient, name: Str, ids: Str) -> Reply {
  by.put("/applications/{name}", json.object().put("machines", ids.words().list()).finish())
}

pub fn mark(by: TestClient, name: Str) -> Reply { by.put("/moved-names/{name}", "") }
pub fn unmark(by: TestClient, name: Str) -> Reply { by.delete("/moved-names/{name}") }

// Each mark as "company/name".
pub fn marked() -> List<Text> {
  all = bo().get("/moved-names")
  List.filled_by(all.int_at("moved_names.size"), at => {
    all.text_at("moved_names.{at}.company") + "/" + all.text_at("moved_names.{at}.name")
  })
}

pub fn offer(date: Str, capacity: Int) {
  expect ann().put("/waves/{date}", json.object().put("capacity", capacity).finish()).status()
    == 200
}

// Approves the wave as it now is.
pub fn approve(by: TestClient, date: Str) -> Reply {
  revision = by.get("/waves/{date}").text_at("revision")
  by.put("/waves/{date}/approval", json.object().put("revision", revision).finish())
}

pub fn approve_both(date: Str) {
  expect approve(ann(), date).status() == 200 and approve(bo(), date).status() == 200
}

pub fn plan() -> Reply {
  planned = ann().post("/plan", "")
  expect planned.status() == 200
  planned
}

pub fn plan_afresh() -> Reply {
  planned = ann().post("/plan?fresh=true", "")
  expect planned.status() == 200
  planned
}

// The entries of one of the reply's lists, each as its machines' ids with spaces between them.
fn machines_in(reply: Reply, list: Str) -> List<Text> {
  List.filled_by(reply.int_at("{list}.size"), at => {
    (json.try_decode<List<Text>>(reply.json_at("{list}.{at}.machines")) else panic("ids")).join(" ")
  })
}

pub fn groups() -> List<Text> { machines_in(ann().get("/groups"), "groups") }
pub fn booked(date: Str) -> List<Text> { machines_in(ann().get("/waves/{date}"), "moves") }

// Plans every machine that's waiting into one wave, which both companies approve.
pub fn approve_wave(date: Str) {
  offer(date, 50)
  _ = plan()
  approve_both(date)
}

pub fn told(agent: TestClient) -> Text { agent.get("/agent/instruction").text_at("action") }

pub fn instruction_id(agent: TestClient) -> Text { agent.get("/agent/instruction").text_at("id") }

// A `problem` that's none is sent as null.
pub fn send_result(agent: TestClient, id: Str, ok: Bool, problem: Str? = "no route") -> Reply {
  body = json.object().put("instruction", id).put("ok", ok).put("problem", problem)
  agent.post("/agent/result", body.finish())
}

// Expects that the agent is told to take this step, and has it say that it has.
pub fn confirm(agent: TestClient, action: Str) {
  instruction = agent.get("/agent/instruction")
  expect instruction.text_at("action") == action
  expect send_result(agent, instruction.text_at("id"), true).status() == 204
}

pub fn confirm_all(agents: [TestClient], action: Str) {
  for agent in agents { confirm(agent, action) }
}

// Has the agent say that its step failed.
pub fn fail_step(agent: TestClient) {
  expect send_result(agent, instruction_id(agent), false).status() == 204
}

fn time_until(when: Str) -> Duration {
  (time.parse(when) else panic("that's a time")) - Moment.from_ms(scenarios.checkpoint().at)
}

// Sets the server's clock to a time in RFC 3339.
pub fn move_to(when: Str) { scenarios.move_clock(time_until(when)) }

// Goes to the start of the weekend, unless it has begun, and gives the server a moment to notice.
pub fn open_weekend(date: Str) {
  scenarios.move_clock(max(time_until("{date}T00:00:00Z"), 0s))
  scenarios.wait(5s)
}

// Has the wave approved, and starts these machines switching. Its others aren't ready, so they stay
// at home.
pub fn start_switch(date: Str, agents: [TestClient]) {
  approve_wave(date)
  confirm_all(agents, "prepare")
  open_weekend(date)
}

// Takes machines that are switching to the combined network.
pub fn finish_switch(agents: [TestClient]) {
  for action in ["switch", "verify"] { confirm_all(agents, action) }
}

// Takes machines that are at home all the way there.
pub fn move_all(date: Str, agents: [TestClient]) {
  start_switch(date, agents)
  finish_switch(agents)
}

// Sends back the wave's group at this position.
pub fn recall(by: TestClient, date: Str, at: Int) -> Reply {
  by.post("/moves/{by.get("/waves/{date}").text_at("moves.{at}.id")}/go-back", "")
}
