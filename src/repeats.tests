import random
import tasks
import server/scenarios { day, move_clock, Reply, TestClient, wait }
import ./cluster { at }
import ./scenes {
  at_temperature, finished, idle, instruction, overheating, report_of, send_entries, send_jobs,
  signed_in, test_result,
}
import ./three_nodes { pipelines, restart, told, with_center, with_new_center }

test "each node's latest 1,000 receipts are kept" {
  var state = State {}
  digests = List.filled_by(1_002, i => digest_of("{i}", "body"))
  keep(edit state, "b", digests[0], Receipt { at: at(0), answer: "" })
  for i, digest in digests {
    keep(edit state, "a", digest, Receipt { at: at(i + 1), answer: "" })
  }

  for i, digest in digests { expect state.receipts.has(("a", digest)) == (i >= 2) }
  expect state.receipts.has(("b", digests[0]))
}

fn with_key(node: TestClient, key: Int) -> TestClient {
  node.with_header("idempotency-key", "0f8fad5b-d9cb-469f-a165-{key.zero_pad(12)}")
}

test "a node that repeats a check-in after it's quarantined is told to drain" with scenarios {
  with_new_center(center => {
    expect instruction(with_key(center.a, 1), idle) == "work"
    center.quarantine("a")
    for _ in 0..2 {
      expect instruction(with_key(center.a, 1), idle) == "drain"
      expect center.shows("status") == "draining"
      restart()
    }
  })
}

test "a node that repeats a check-in after it's slowed is given the pace" with scenarios {
  with_center(center => {
    expect told(with_key(center.a, 1), []) == "work"
    expect told(center.a, center.eight()) == "work every 10"
    expect told(with_key(center.a, 1), []) == "work every 10"
    expect center.set("pace_minutes", 0) == 200
    expect told(with_key(center.a, 1), []) == "work"
  })
}

test "a check-in that repeats an idempotency key is told to drain during a maintenance"
    with scenarios {
  with_new_center(center => {
    retrying = with_key(center.a, 1)
    jobs = [center.quick("p", 1m)]
    first = send_jobs(retrying, jobs)
    expect first.text_at("instruction") == "work" and send_jobs(retrying, jobs).body == first.body

    center.begin_maintenance("a")
    expect send_jobs(retrying, jobs).body
      == `{"instruction":"drain","new_jobs":1,"rejected_jobs":[]}`
    center.end_maintenance("a")
    expect told(retrying, jobs) == "work"
  })
}

test "a check-in from a maintenance isn't judged when it's repeated afterward" with scenarios {
  with_new_center(center => {
    center.begin_maintenance("a")
    report = at_temperature(95, [json.encode(center.ran("p", :succeeded, 1m, 2m))])
    expect with_key(center.a, 1).post("/check-ins", report).body
      == `{"instruction":"drain","new_jobs":1,"rejected_jobs":[]}`

    center.end_maintenance("a")
    expect with_key(center.a, 1).post("/check-ins", report).body
      == `{"instruction":"work","new_jobs":1,"rejected_jobs":[]}`
    expect center.shows("status") == "in_service" and center.shows("reason") is none

    // Without its key, it can't be told from a new one.
    expect instruction(center.a, report) == "drain"
  })
}

test "a key can't be used for another check-in until a day has passed" with scenarios {
  with_new_center(center => {
    expect instruction(with_key(center.a, 1), idle) == "work"
    expect with_key(center.a, 1).post("/check-ins", overheating).status() == 409
    expect instruction(with_key(center.b, 1), overheating) == "drain"
    move_clock(day * 2)
    expect instruction(with_key(center.a, 1), overheating) == "drain"
  })
}

test "a key can't be used for another check-in during a maintenance either" with scenarios {
  with_new_center(center => {
    center.begin_maintenance("a")
    expect told(with_key(center.a, 1), []) == "drain"

    jobs = [center.ran("p", :succeeded, 1m, 2m)]
    refusal = send_jobs(with_key(center.a, 1), jobs)
    expect refusal.status() == 409 and refusal.text_at("error") == "key_reused"
    expect send_jobs(with_key(center.a, 2), jobs).body
      == `{"instruction":"drain","new_jobs":1,"rejected_jobs":[]}`
  })
}

test "the longest list of rejections is given to a repeat too" with scenarios {
  with_new_center(center => {
    entry = json.object().put("id", "\u{1}".repeat(165)).finish()
    first = send_entries(with_key(center.a, 1), List.filled(1_000, entry))
    expect first.body.size > 1 << 20
    expect send_entries(with_key(center.a, 1), List.filled(1_000, entry)).body == first.body
  })
}

test "whatever fails, a check-in that's sent twice at once counts once, and then fits a quarantine"
    with scenarios {
  set_time_limit(5m)
  with_new_center(center => {
    (node, jobs) = (with_key(center.a, 1), [center.quick("p", 1m)])
    replies = simulate(() => tasks.map_index(3, i => if i == 0 {
      center.admin.post("/nodes/a/quarantine", "")
    } else {
      send_jobs(node, jobs)
    }))

    for reply in replies[1..] {
      if reply.end is :status(200) { expect reply.int_at("new_jobs") == 1 }
    }

    again = send_jobs(node, jobs)
    expect again.int_at("new_jobs") == 1
    expect (again.text_at("instruction") == "work") == (center.shows("status") == "in_service")
    expect again.text_at("instruction") != "work" or replies[0].end is not :status(204)
  })
}

type Step = begin | end | quarantine | days_pass | overheat | pass_test | fail_quickly | repeat

data Sent { key: Int, report: Text, answer: Reply }

table instruction_of(status: Str) -> Str {
  "in_service"   => "work"
  "on_probation" => "work_on_probation"
  "testing"      => "run_diagnostics"
  else           => "drain"
}

test "whatever has happened since, a repeat changes nothing and is told what fits now" (seed: u64)
    with scenarios {
  with_center(opened => {
    var center = copy opened, rng = random.new(seed), sent = List<Sent>(), test_id: Text = "unasked"
    expect center.set("required_clean_tests", 2) == 200
      and center.set("window_minutes", 1_440) == 200
    steps: List<Step> = Step.all + [:end, :pass_test, :pass_test, :pass_test, :repeat, :repeat]
    for key in 0..40 {
      wait(1s)
      step = if key == 0 { Step.fail_quickly } else { steps[rng.below(steps.size)] }
      match step {
        :begin => center.begin_maintenance("a")
        :end => center.end_maintenance("a")
        :quarantine => center.quarantine("a")
        :days_pass => {
          move_clock(day * 2)
          center.admin = signed_in("root")
        }
        :overheat | :pass_test | :fail_quickly => {
          jobs = List.filled_by(4, i => finished("{key}-{i}", pipelines[i % 3], :failed, ago: 0s))
          report = match step {
            :overheat => at_temperature(95)
            :pass_test => test_result(test_id, passed: true)
            else => report_of(jobs.map(it => json.encode(it)) + ["7"]).finish()
          }

          answer = with_key(center.a, key).post("/check-ins", report)
          test_id = json.parse(answer.body).at("test_id").opt_text() else test_id
          sent.push(Sent { key, report, answer })
        }
        :repeat => {
          (first, before) = (sent[rng.below(sent.size)], center.admin.get("/nodes/a"))
          again = with_key(center.a, first.key).post("/check-ins", first.report)
          expect center.admin.get("/nodes/a").body == before.body
          for field in ["new_jobs", "rejected_jobs"] {
            expect again.json_at(field) == first.answer.json_at(field)
          }

          status = before.text_at("node.status")
          expect again.text_at("instruction") == instruction_of(status)
          expect again.contains("pace_minutes") == before.contains("slowed_since")
          expect json.parse(again.body).at("test_id").opt_text()
            == if status == "testing" { some(test_id) } else { none }
        }
      }
    }
  })
}
