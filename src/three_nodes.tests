// Helpers for the scenes that have three nodes and one researcher.
import json
import server/scenarios { Reply, TestClient, kill, start }
import ./blame { Cause }
import ./job { Job, Outcome }
import ./scenes { new_node, new_researcher, send_jobs, signed_in, with_server }

// A server with the nodes a, b and c. Its jobs' times count from `zero`, three hours ago.
pub data Center {
  zero: Moment,
  admin: TestClient,
  ann: TestClient,
  a: TestClient,
  b: TestClient,
  c: TestClient,
}

pub fn with_new_center(scene: fn(Center)) {
  with_server(() => {
    admin = signed_in("root")
    (a, b, c) = (new_node(admin, "a"), new_node(admin, "b"), new_node(admin, "c"))
    scene(Center { zero: Clock.now() - 3h, admin, ann: new_researcher(admin, "ann"), a, b, c })
  })
}

// The pipelines p, q and r have each just succeeded on b and c.
pub fn with_center(scene: fn(Center)) {
  with_new_center(center => {
    center.succeed_on([center.b, center.c], -30m, until: 0m)
    scene(center)
  })
}

pub fn Center.ran(self, pipeline: Str, outcome: Outcome, from: Duration, until: Duration) -> Job {
  (started_at, finished_at) = (@zero + from, @zero + until)
  Job { id: "{pipeline} at {from}", pipeline, researcher: "ann", outcome, started_at, finished_at }
}

pub fn Center.quick(self, pipeline: Str, from: Duration) -> Job {
  @ran(pipeline, :failed, from, from + 1s)
}

// Jobs of p with the ids `from` to `through`, which all run between the same two times.
pub fn Center.numbered(
  self,
  from: Int,
  through: Int,
  outcome: Outcome,
  start: Duration = 1m,
  end: Duration = 3m,
) -> List<Job> {
  List.filled_by(through - from + 1, i => Job {
    ..@ran("p", outcome, start, end),
    id: "{from + i}",
  })
}

pub const pipelines: List<Str> = ["p", "q", "r"]

pub fn Center.eight(self) -> List<Job> {
  List.filled_by(8, i => @quick(pipelines[i % 3], 1m * (i + 1)))
}

pub fn Center.succeed_on(self, nodes: [TestClient], from: Duration, until: Duration) {
  for node in nodes {
    _ = send_jobs(node, pipelines.map(it => @ran(it, :succeeded, from, until)))
  }
}

// The pipeline p succeeds on b and c.
pub fn Center.succeed_elsewhere(self, from: Duration, until: Duration) {
  for node in [@b, @c] { _ = send_jobs(node, [@ran("p", :succeeded, from, until)]) }
}

pub fn Center.set(self, field: Str, value: Int) -> Int {
  @admin.patch("/policy", json.object().put(field, value).finish()).status()
}

pub fn Center.begin_maintenance(self, name: Str) {
  expect @admin.post("/nodes/{name}/maintenance", "").status() == 204
}

pub fn Center.end_maintenance(self, name: Str) {
  expect @admin.delete("/nodes/{name}/maintenance").status() == 204
}

pub fn Center.quarantine(self, name: Str) {
  expect @admin.post("/nodes/{name}/quarantine", "").status() == 204
}

// The answer's instruction, and its pace if it has one.
pub fn orders(answer: Reply) -> Text {
  if not answer.contains("pace_minutes") { return answer.text_at("instruction") }
  "{answer.text_at("instruction")} every {answer.int_at("pace_minutes")}"
}

pub fn told(node: TestClient, jobs: [Job]) -> Text { orders(send_jobs(node, jobs)) }

// What both views show of a.
pub fn Center.view(self) -> Text {
  shown = @admin.get("/nodes/a").json_at("node")
  expect @admin.get("/nodes").json_at("nodes.0") == shown
  shown
}

// It's none only if the field is left out.
pub fn Center.shows(self, field: Str) -> Text? {
  shown = @view()
  if shown.contains(json.quote(field)) { json.parse(shown).at(field).text() } else { none }
}

// Whether this field of a's has the time of its latest check-in.
pub fn Center.dates_from_latest_check_in(self, field: Str) -> Bool {
  @shows(field) is some(time) and @shows("checked_in_at") == time
}

pub fn Center.slowed(self) -> Int { @admin.get("/nodes").int_at("slowed") }

// The cause of each of Ann's failures and whether to run it again, latest first.
pub fn Center.advice(self) -> List<(Cause, Bool)> {
  page = @ann.get("/failures?limit=200")
  List.filled_by(page.int_at("failures.size"), i => {
    cause = Cause.from_name(page.text_at("failures.{i}.cause")) else panic("an unknown cause")
    (cause, page.json_at("failures.{i}.rerun") == "true")
  })
}

pub fn times(count: Size, cause: Cause, rerun: Bool) -> List<(Cause, Bool)> {
  List.filled(count, (cause, rerun))
}

pub fn restart() {
  kill()
  start([])
}
