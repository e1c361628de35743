import random { Rng }
import tasks
import server/scenarios { day, power_loss, Reply, start, TestClient, wait }
import ./cluster { at, Cluster, entries_of }
import ./intake { Rejection }
import ./job { Job, Outcome }
import ./scenes {
  at_temperature, finished, idle, instruction, new_node, new_researcher, overheating, power_cut,
  report_of, send_entries, send_jobs, signed_in, take_test, test_report, test_result, with_server,
}
import ./three_nodes { restart, times, told, with_new_center }

test "a job that's reported again counts once, even after a power loss" with scenarios {
  with_server(() => {
    node = new_node(signed_in("root"), "n1")
    first = finished("1", "rnaseq", :failed, ago: 2m)
    expect send_jobs(node, [first, first]).int_at("new_jobs") == 1

    power_loss()
    start([])
    expect send_jobs(node, [first]).int_at("new_jobs") == 0
    second_attempt = finished("1", "rnaseq", :failed, ago: 1m)
    expect send_jobs(node, [first, second_attempt]).int_at("new_jobs") == 1
  })
}

test "a job with impossible times is rejected, and the others are kept" with scenarios {
  with_server(() => {
    good = finished("good", "rnaseq", :succeeded, ago: -50s)
    reply = send_jobs(new_node(signed_in("root"), "n1"), [
      Job { ..good, id: "backward", started_at: good.finished_at + 1s },
      finished("early", "rnaseq", :succeeded, ago: -70s),
      finished("late", "rnaseq", :succeeded, ago: day * 15),
      good,
    ])

    expect reply.int_at("new_jobs") == 1 and reply.int_at("rejected_jobs.size") == 3
    expect reply.json_at("rejected_jobs.0") == `{"id":"backward","reason":"finished_before_start"}`
    expect reply.json_at("rejected_jobs.1") == `{"id":"early","reason":"in_the_future"}`
    expect reply.json_at("rejected_jobs.2") == `{"id":"late","reason":"too_old"}`
  })
}

test "a node's jobs beyond its quota are rejected, and other nodes' aren't" {
  var cluster = Cluster(["a", "b"])
  jobs = List.filled_by(3, _ => cluster.next_job("rnaseq", :failed))
  for name in ["a", "b"] {
    (added, rejected) =
      record_jobs(edit cluster.state, name, entries_of(jobs + jobs[..1]), at(60), quota: 2)
    expect added == jobs[..2] and rejected == [Rejection { id: jobs[2].id, reason: :over_quota }]
  }
}

test "only a node checks in, and its key does nothing else" with scenarios {
  with_server(() => {
    admin = signed_in("root")
    expect send_jobs(admin, []).status() == 401
    expect send_jobs(new_researcher(admin, "ann"), []).status() == 401
    expect new_node(admin, "n1").post("/nodes", `{"name":"n2"}`).status() == 401
  })
}

test "a hot node drains, passes three tests in a row, and serves its probation" with scenarios {
  with_server(() => {
    node = new_node(signed_in("root"), "n1")
    expect instruction(node, idle) == "work"
    expect instruction(node, overheating) == "drain"
    expect instruction(node, `{"running_jobs":2}`) == "drain"
    for passed in [true, true, false, true, true] {
      expect take_test(node, passed) == "run_diagnostics"
    }

    expect take_test(node, passed: true) == "work_on_probation"

    // Jobs from before its return, and repeats, don't shorten the probation.
    wait(1m)
    earlier = List.filled_by(5, i => finished("old-{i}", "rnaseq", :succeeded, ago: 1h))
    later = List.filled_by(5, i => finished("new-{i}", "rnaseq", :succeeded, ago: 1s))
    for jobs in [earlier[..], later[..4], later[..4]] {
      expect send_jobs(node, jobs).text_at("instruction") == "work_on_probation"
    }

    expect send_jobs(node, later).text_at("instruction") == "work"
  })
}

test "a clean test that's reported again counts once" with scenarios {
  with_server(() => {
    node = new_node(signed_in("root"), "n1")
    expect instruction(node, overheating) == "drain"
    report = test_report(node, passed: true)
    for _ in 0..5 { expect instruction(node, report) == "run_diagnostics" }
    expect take_test(node, passed: true) == "run_diagnostics"
    expect take_test(node, passed: true) == "work_on_probation"
  })
}

fn report_test(node: TestClient, id: Str, passed: Bool) -> Reply {
  node.post("/check-ins", test_result(id, passed))
}

test "a node that missed an answer, and fails the test that it had passed, starts again"
    with scenarios {
  with_new_center(center => {
    expect instruction(center.a, at_temperature(95)) == "drain"
    first = send_jobs(center.a, []).text_at("test_id")
    missed = report_test(center.a, first, passed: true).text_at("test_id")
    expect center.view().contains(`"clean_tests":1`)
    if each(false, true) { restart() }

    next = report_test(center.a, first, passed: false).text_at("test_id")
    expect center.view().contains(`"clean_tests":0`) and next != first and next != missed

    _ = report_test(center.a, next, passed: true)
    _ = report_test(center.a, first, passed: false)
    expect center.view().contains(`"clean_tests":1`)
    expect take_test(center.a, passed: true) == "run_diagnostics"
    expect take_test(center.a, passed: true) == "work_on_probation"
  })
}

test "of four suspects that check in at once, two are drained" with scenarios {
  with_server(() => {
    admin = signed_in("root")
    nodes = List.filled_by(4, i => new_node(admin, "n{i}"))
    ahead = each(0, 2, 4)
    reports = List.filled_by(4, i => if i < ahead {
      report_of([future_job()]).finish()
    } else {
      overheating
    })

    told = simulate(only: [], () => tasks.map_index(4, i => instruction(nodes[i], reports[i])))
    expect told.count(it => it == "drain") == 2 and told.count(it => it == "work") == 2
  })
}

test "a node on probation frees its place, and needs one to be drained again" with scenarios {
  with_server(() => {
    admin = signed_in("root")
    (a, b, c) = (new_node(admin, "a"), new_node(admin, "b"), new_node(admin, "c"))
    expect instruction(a, overheating) == "drain" and instruction(b, overheating) == "drain"
    expect instruction(c, overheating) == "work"

    for _ in 0..3 { _ = take_test(a, passed: true) }
    expect instruction(c, overheating) == "drain"
    expect instruction(a, overheating) == "work_on_probation"

    for _ in 0..3 { _ = take_test(b, passed: true) }
    expect instruction(a, overheating) == "drain"
  })
}

// The job's JSON, with this JSON text as one of its fields, or without the field if that's none.
fn with_field(good: Job, name: Str, value: Str?) -> Text {
  var members = json.Parts.of(json.encode(good)), entry = json.object()
  while members.next_member() is some((other, kept)) {
    if other != name { entry = entry.raw(other, kept) }
  }

  if value is some(text) { entry = entry.raw(name, text) }
  entry.finish()
}

test "a failing node is drained though one of its jobs is malformed" with scenarios {
  with_new_center(center => {
    center.succeed_elsewhere(10m, until: 20m)
    failures = List.filled_by(5, i => json.encode(center.quick("p", 1m * (i + 1))))
    of_bob = with_field(
      Job { ..center.ran("p", :failed, 6m, 7m), id: "x" },
      "researcher",
      `"bob@uct.ac.za"`,
    )
    reply = send_entries(center.a, failures + [of_bob])
    expect reply.status() == 200 and reply.text_at("instruction") == "drain"
    expect reply.int_at("new_jobs") == 5 and reply.int_at("rejected_jobs.size") == 1
    expect reply.json_at("rejected_jobs.0").starts_with(`{"id":"x","reason":"malformed","index":5,`)
    expect reply.text_at("rejected_jobs.0.message").contains("researcher")
    expect center.advice() == times(5, :node, rerun: true)
  })
}

test "malformed jobs are listed in the order sent, and can be sent again once mended"
    with scenarios {
  with_server(() => {
    node = new_node(signed_in("root"), "a")
    good = finished("good", "rnaseq", :succeeded, ago: 3h)
    entries: List<Text> = [
      "7",
      with_field(Job { ..good, id: "1" }, "outcome", `"cancelled"`),
      with_field(good, "id", json.quote("x".repeat(201))),
      with_field(Job { ..good, id: "3" }, "exit_code", "0"),
      json.encode(finished("4", "rnaseq", :failed, ago: day * 15)),
      json.encode(good),
    ]

    reply = send_entries(node, entries)
    expect reply.status() == 200 and reply.text_at("instruction") == "work"
    expect reply.int_at("new_jobs") == 1 and reply.int_at("rejected_jobs.size") == 5
    for i, (begins, word) in [
      (`{"reason":"malformed","index":0,`, "object"),
      (`{"id":"1","reason":"malformed","index":1,`, "outcome"),
      (`{"reason":"malformed","index":2,`, "id"),
      (`{"id":"3","reason":"malformed","index":3,`, "exit_code"),
    ] {
      expect reply.json_at("rejected_jobs.{i}").starts_with(begins)
      expect reply.text_at("rejected_jobs.{i}.message").contains(word)
    }

    expect reply.json_at("rejected_jobs.4") == `{"id":"4","reason":"too_old"}`
    mended = entries.map(entry => entry.replace("cancelled", "failed"))
    expect send_entries(node, mended).int_at("new_jobs") == 1
  })
}

test "a check-in with over 1,000 entries or a bad field of its own is refused whole"
    with scenarios {
  with_server(() => {
    admin = signed_in("root")
    node = new_node(admin, "a")
    before = admin.get("/nodes/a").body
    good = List.filled_by(1_000, i => json.encode(finished("{i}", "rnaseq", :succeeded, ago: 3h)))
    expect send_entries(node, good + ["7"]).status() == 400
    negative = json.object().put("running_jobs", -1).raw_list("jobs", good[..1]).finish()
    expect node.post("/check-ins", negative).status() == 400
    expect admin.get("/nodes/a").body == before
  })
}

test "a malformed entry doesn't excuse a mistake in the rest of the body" with scenarios {
  with_server(() => {
    node = new_node(signed_in("root"), "a")
    for entry in ["7", `{"id":"1","id":"2"}`, "[".repeat(11_000) + "]".repeat(11_000)] {
      for rest in [
        `"readings":{}`,
        `"running_jobs":0,"running_jobs":0`,
        `"running_jobs":0,"uptime":7`,
        `"running_jobs":0,"uptime":{"a":1,"a":2}`,
        `"running_jobs":0,"\ud83d":7`,
        `"running_jobs":0,"readings":{"temperature_c":"NaN"}`,
        `"running_jobs":0,"test":{"id":"\ud83d","passed":true}`,
        `"running_jobs":0,`,
      ] {
        expect node.post("/check-ins", "\{\"jobs\":[{entry}],{rest}}").status() == 400
      }
    }
  })
}

// An entry that isn't a job, with the id that it should be listed under, and what its message
// names.
data Spoiled { entry: Text, id: Text?, named: Text }

fn spoil(edit rng: Rng, good: Job) -> Spoiled {
  fields = ["id", "pipeline", "researcher", "outcome", "started_at", "finished_at"]
  field = fields[rng.below(fields.size)]

  // No field can be any of these.
  values: List<Text> = [
    "7",
    "1e999",
    "null",
    "true",
    "[]",
    `""`,
    `"\ud83d"`,
    `[{"a":1,"a":2}]`,
    json.quote("x".repeat(201)),
    "[".repeat(11_000) + "]".repeat(11_000),
  ]

  value = values[rng.below(values.size)]
  id: Text? = if field == "id" { none } else { good.id }
  match rng.below(6) {
    0 => Spoiled { entry: value, id: none, named: "jobs" }
    1 => Spoiled { entry: with_field(good, "exit_code", value), id: good.id, named: "exit_code" }
    2 => Spoiled { entry: with_field(good, field, none), id, named: field }
    3 => {
      encoded = json.encode(good)
      twice = "\{\"{field}\":{json.parse(encoded).at(field).json()},{encoded[1..]}"
      Spoiled { entry: twice, id, named: field }
    }
    else => Spoiled { entry: with_field(good, field, value), id, named: field }
  }
}

// It may be a repeat, or have times that are rejected.
fn draw_job(edit rng: Rng, now: Moment) -> Job {
  finished_at = now
    - if rng.chance(0.1) { [day * 15, -2h][rng.below(2)] } else { 1m * rng.below(4) }
  Job {
    id: "{rng.below(9)}",
    pipeline: "rnaseq",
    researcher: "ann",
    outcome: if rng.chance(0.8) { :failed } else { :succeeded },
    started_at: finished_at + if rng.chance(0.1) { 1s } else { 0s },
    finished_at,
  }
}

test "each malformed entry is listed, and the rest counts as if it hadn't been sent" (seed: u64)
    with scenarios {
  with_server(() => {
    var rng = random.new(seed)
    (admin, now) = (signed_in("root"), Clock.now())
    for name in ["b", "c"] {
      passed = ["rnaseq", "sarek"].map(it => finished(it, it, :succeeded, ago: -10s))
      _ = send_jobs(new_node(admin, name), passed)
    }

    // The twin sends the same jobs, of a pipeline of its own, and none of the malformed entries.
    (node, twin) = (new_node(admin, "a"), new_node(admin, "twin"))
    for _ in 0..3 {
      var entries = List<Text>(), jobs = List<Job>(), spoiled = List<(Int, Spoiled)>()
      for index in 0..rng.below(12) {
        drawn = draw_job(edit rng, now)
        if rng.chance(0.4) {
          bad = spoil(edit rng, drawn)
          entries.push(bad.entry)
          spoiled.push((index, bad))
        } else {
          entries.push(json.encode(drawn))
          jobs.push(Job { ..drawn, pipeline: "sarek" })
        }
      }

      reply = send_entries(node, entries)
      expect reply.status() == 200
      var others = List<Text>(), listed = 0
      for i in 0..reply.int_at("rejected_jobs.size") {
        rejection = json.parse(reply.json_at("rejected_jobs.{i}"))
        if rejection.at("reason").text() != "malformed" {
          others.push(rejection.json())
          continue
        }

        (index, bad) = spoiled[listed]
        expect rejection.at("index").int() == index and rejection.at("id").opt_text() == bad.id
        expect rejection.at("message").text().contains(bad.named)
        listed += 1
      }

      expected = send_jobs(twin, jobs)
      expect listed == spoiled.size and json.raw_list(others) == expected.json_at("rejected_jobs")
      for field in ["instruction", "new_jobs"] {
        expect reply.json_at(field) == expected.json_at(field)
      }
    }

    expect admin.get("/nodes/a").json_at("pipelines")
      == admin.get("/nodes/twin").json_at("pipelines").replace("sarek", "rnaseq")
  })
}

fn future_job(id: Str = "early", outcome: Outcome = :succeeded) -> Text {
  json.encode(finished(id, "rnaseq", outcome, ago: -2h))
}

test "a node whose clock is ahead is drained, however its jobs ended" with scenarios {
  with_server(() => {
    outcome = each(Outcome.all)
    jobs = List.filled_by(200, i => future_job("{i}", outcome))
    reply = send_entries(new_node(signed_in("root"), "a"), jobs)
    expect reply.int_at("rejected_jobs.size") == 200 and reply.text_at("instruction") == "drain"
  })
}

test "wrong clocks count toward the permitted number, and are let off in a power cut"
    with scenarios {
  with_server(() => {
    admin = signed_in("root")
    is_cut = each(false, true)
    if is_cut {
      expect admin.post("/power-cuts", power_cut(-3h, until: 2h)).status() == 201
    }

    nodes = ["a", "b", "c"].map(name => new_node(admin, name))
    told = nodes.map(node => send_entries(node, [future_job()]).text_at("instruction"))
    list = admin.get("/nodes")
    if is_cut {
      expect told == ["work", "work", "work"] and not list.contains("reason")
    } else {
      expect told == ["drain", "drain", "work"] and list.int_at("quarantined_automatically") == 2
      for i in 0..3 { expect list.text_at("nodes.{i}.reason") == "wrong_clock" }
    }

    expect instruction(nodes[2], idle) == "work" and not admin.get("/nodes/c").contains("reason")
  })
}

test "bad readings come before a wrong clock, and that before failed jobs" with scenarios {
  with_new_center(center => {
    center.succeed_elsewhere(10m, until: 20m)
    (failed, degrees, reason) =
      each((0, 105, "bad_readings"), (5, 105, "bad_readings"), (5, 40, "wrong_clock"))
    failures = center.numbered(1, failed, :failed, 1m, 2m).map(it => json.encode(it))
    expect instruction(center.a, at_temperature(degrees, failures + ["7", future_job()])) == "drain"
    expect center.shows("reason") == reason
  })
}

fn pass_with(node: TestClient, entries: [Text]) -> Reply {
  node.post("/check-ins", test_report(node, passed: true, entries))
}

test "a wrong clock ends a run of clean tests, and a malformed job doesn't" with scenarios {
  with_server(() => {
    admin = signed_in("root")
    node = new_node(admin, "a")
    expect send_entries(node, [future_job()]).text_at("instruction") == "drain"
    _ = pass_with(node, [])
    third = pass_with(node, []).text_at("test_id")
    reply = pass_with(node, [future_job()])
    expect reply.text_at("instruction") == "run_diagnostics" and reply.text_at("test_id") != third
    expect admin.get("/nodes/a").int_at("node.clean_tests") == 0
    for expected in ["run_diagnostics", "run_diagnostics", "work_on_probation"] {
      expect pass_with(node, ["7"]).text_at("instruction") == expected
    }
  })
}

test "a failure under the id of its last pass counts for nothing once a node is on probation"
    with scenarios {
  with_new_center(center => {
    expect instruction(center.a, at_temperature(95)) == "drain"
    for _ in 0..2 { _ = take_test(center.a, passed: true) }
    third = send_jobs(center.a, []).text_at("test_id")
    for passed in [true, false] {
      expect report_test(center.a, third, passed).text_at("instruction") == "work_on_probation"
    }

    expect center.shows("status") == "on_probation" and center.shows("reason") is none
  })
}

test "requiring fewer clean tests frees a node only at its next pass" with scenarios {
  with_new_center(center => {
    expect instruction(center.a, at_temperature(95)) == "drain"
    for _ in 0..2 { _ = take_test(center.a, passed: true) }
    third = send_jobs(center.a, []).text_at("test_id")
    expect center.set("required_clean_tests", 1) == 200

    answer = send_jobs(center.a, [])
    expect answer.text_at("instruction") == "run_diagnostics" and answer.text_at("test_id") == third
    expect center.view().contains(`"clean_tests":2`)
    expect report_test(center.a, third, passed: true).text_at("instruction") == "work_on_probation"
  })
}

test "a suspect keeps its first reason until it's quarantined for another" with scenarios {
  with_new_center(center => {
    expect center.set("max_quarantined", 0) == 200
    expect told(center.a, [center.ran("p", :succeeded, 299m, 300m)]) == "work"
    expect center.shows("reason") == "wrong_clock"
    expect instruction(center.a, at_temperature(95)) == "work"
    expect center.shows("reason") == "wrong_clock"

    expect center.set("max_quarantined", 1) == 200
    expect instruction(center.a, at_temperature(95)) == "drain"
    expect center.shows("reason") == "bad_readings"
  })
}
