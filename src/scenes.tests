// Helpers for the tests that run the real server on a simulated network, disk and clock.
import json
import server/scenarios { Reply, TestClient, anonymous, as_user }
import ./job { Job, Outcome }
import ./main

pub fn with_server(scene: fn()) {
  scenarios.run(main.main, settings: ["ADMIN_NAME=root", "ADMIN_PASSWORD=root password"], scene)
}

pub fn login_of(name: Str) -> Text {
  json.object().put("name", name).put("password", "{name} password").finish()
}

pub fn signed_in(name: Str) -> TestClient {
  as_user(name).with_login(anonymous().post("/login", login_of(name)))
}

pub fn new_researcher(admin: TestClient, name: Str) -> TestClient {
  expect admin.post("/researchers", login_of(name)).status() == 201
  signed_in(name)
}

// The client of the node whose key is in this reply.
pub fn key_holder(reply: Reply) -> TestClient {
  as_user(reply.text_at("name")).with_header("authorization", "Bearer {reply.text_at("key")}")
}

pub fn new_node(admin: TestClient, name: Str) -> TestClient {
  key_holder(admin.post("/nodes", json.object().put("name", name).finish()))
}

// A job of Ann's that ran for a second, and finished this long ago.
pub fn finished(id: Str, pipeline: Str, outcome: Outcome, ago: Duration) -> Job {
  finished_at = Clock.now() - ago
  Job { id, pipeline, researcher: "ann", outcome, started_at: finished_at - 1s, finished_at }
}

// The JSON of one from a node whose clock is two hours ahead.
pub fn future_job(id: Str = "early", outcome: Outcome = :succeeded) -> Text {
  json.encode(finished(id, "rnaseq", outcome, ago: -2h))
}

// An idle node's report, with these JSON texts as its jobs.
pub fn report_of(entries: [Text]) -> json.Writer {
  json.object().put("running_jobs", 0).raw_list("jobs", entries)
}

pub fn at_temperature(degrees: Int, entries: [Text] = []) -> Text {
  report_of(entries).object("readings", json.object().put("temperature_c", degrees)).finish()
}

pub fn send_entries(node: TestClient, entries: [Text]) -> Reply {
  node.post("/check-ins", report_of(entries).finish())
}

pub fn send_jobs(node: TestClient, jobs: [Job]) -> Reply {
  node.post("/check-ins", json.object().put("running_jobs", 0).put("jobs", jobs).finish())
}

pub const idle = `{"running_jobs":0}`
pub const overheating = `{"running_jobs":0,"readings":{"temperature_c":97.5}}`

pub fn instruction(node: TestClient, report: Str) -> Text {
  node.post("/check-ins", report).text_at("instruction")
}

// An idle node's report, with the result of the test that has this id.
pub fn test_result(id: Str, passed: Bool, entries: [Text] = []) -> Text {
  report_of(entries).object("test", json.object().put("id", id).put("passed", passed)).finish()
}

// The same for the test that the node is now asked to take.
pub fn test_report(node: TestClient, passed: Bool, entries: [Text] = []) -> Text {
  test_result(node.post("/check-ins", idle).text_at("test_id"), passed, entries)
}

pub fn take_test(node: TestClient, passed: Bool) -> Text {
  instruction(node, test_report(node, passed))
}

// A power cut between these times from now.
pub fn power_cut(from: Duration, until: Duration) -> Text {
  now = Clock.now()
  json.object().put("from", now + from).put("until", now + until).finish()
}
