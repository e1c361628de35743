import json
import random
import tasks
import server/scenarios { anonymous, TestClient, wait }
import ./scenes {
  at_temperature, finished, idle, instruction, send_jobs, take_test, test_report, test_result,
}
import ./three_nodes { Center, restart, times, told, with_center, with_new_center }

fn Center.held(self) -> Int { @admin.get("/nodes").int_at("quarantined_automatically") }

// Reports this many new successes.
fn succeed(node: TestClient, count: Size) -> Text {
  wait(1m)
  told(node, List.filled_by(count, i => finished("{i}", "p", :succeeded, ago: 1s)))
}

test "a node stays out until its maintenance ends, and then comes straight back" with scenarios {
  with_new_center(center => {
    before = Clock.now()
    center.begin_maintenance("a")
    began = center.shows("maintenance_since")
    expect before - 1ms
      <= json.parse(center.view()).at("maintenance_since").decode<Moment>()
      <= Clock.now()

    for report in [`{"running_jobs":3}`, idle, idle, idle, idle, idle] {
      wait(1m)
      expect center.a.post("/check-ins", report).body
        == `{"instruction":"drain","new_jobs":0,"rejected_jobs":[]}`
    }

    expect center.shows("status") == "in_maintenance" and center.shows("reason") is none
    shown = center.view()
    center.begin_maintenance("a")
    restart()
    expect center.view() == shown and center.shows("maintenance_since") == began
    expect told(center.a, []) == "drain" and told(center.b, []) == "work"

    for _ in 0..2 {
      center.end_maintenance("a")
      expect center.shows("status") == "in_service"
      expect not center.view().contains("maintenance_since")
      expect told(center.a, []) == "work"
      restart()
    }
  })
}

test "nodes in maintenance take no place in quarantine" with scenarios {
  with_new_center(center => {
    expect center.set("max_quarantined", 1) == 200
    for name in ["a", "b"] { center.begin_maintenance(name) }
    expect center.held() == 0
    expect instruction(center.c, at_temperature(95)) == "drain"
    expect center.admin.get("/nodes/c").text_at("node.reason") == "bad_readings"
    expect center.held() == 1
  })
}

test "no reading or clock makes a node in maintenance a suspect" with scenarios {
  with_new_center(center => {
    center.begin_maintenance("a")
    early = json.encode(finished("early", "p", :succeeded, ago: -2h))
    answer = center.a.post("/check-ins", at_temperature(95, [early]))
    expect answer.text_at("instruction") == "drain"
    expect answer.text_at("rejected_jobs.0.reason") == "in_the_future"
    expect center.view().contains(`"readings":{"temperature_c":95}`)
    expect center.dates_from_latest_check_in("rejected_at") and center.shows("reason") is none

    center.end_maintenance("a")
    expect instruction(center.a, idle) == "work"
  })
}

test "jobs get their causes during a maintenance, and are judged after it" with scenarios {
  with_new_center(center => {
    center.succeed_elsewhere(10m, until: 20m)
    center.begin_maintenance("a")
    failures = List.filled_by(5, i => center.quick("p", 1m * (i + 1)))
    expect told(center.a, failures[..4]) == "drain"
    expect center.advice() == times(4, :job, rerun: false)
    expect told(center.a, failures[4..]) == "drain"
    expect center.advice() == times(5, :node, rerun: true)
    expect center.shows("reason") is none and center.held() == 0

    center.end_maintenance("a")
    expect told(center.a, []) == "drain" and center.shows("reason") == "failed_jobs"
  })
}

test "a maintenance ends a slowing at once, and it begins afresh afterward" with scenarios {
  with_center(center => {
    expect told(center.a, center.eight()) == "work every 10"
    center.begin_maintenance("a")
    expect center.slowed() == 0 and center.shows("slowed_since") is none
    expect told(center.a, []) == "drain" and center.slowed() == 0
    expect center.advice() == times(8, :undecided, rerun: true)

    center.end_maintenance("a")
    wait(1m)
    expect told(center.a, []) == "work every 10"
    expect center.dates_from_latest_check_in("slowed_since")
  })
}

test "a probation goes on from the successes that it had when the maintenance began"
    with scenarios {
  with_new_center(center => {
    expect instruction(center.a, at_temperature(95)) == "drain"
    for _ in 0..3 { _ = take_test(center.a, passed: true) }
    expect succeed(center.a, 2) == "work_on_probation"

    center.begin_maintenance("a")
    expect succeed(center.a, each(0, 5)) == "drain"
    restart()
    center.end_maintenance("a")
    expect center.shows("status") == "on_probation"
    expect center.view().contains(`"probation_successes":2`)
    expect told(center.a, []) == "work_on_probation"
    expect succeed(center.a, 2) == "work_on_probation" and succeed(center.a, 1) == "work"
  })
}

test "a suspect stays one until it's judged after its maintenance" with scenarios {
  with_new_center(center => {
    expect center.set("max_quarantined", 0) == 200
    expect instruction(center.a, at_temperature(95)) == "work"
    expect center.shows("reason") == "bad_readings"

    center.begin_maintenance("a")
    expect instruction(center.a, at_temperature(40)) == "drain"
    expect center.shows("reason") == "bad_readings"

    center.end_maintenance("a")
    expect instruction(center.a, at_temperature(40)) == "work" and center.shows("reason") is none
  })
}

test "only an administrator begins or ends a maintenance, and only of a known node" with scenarios {
  with_new_center(center => {
    if each(false, true) { center.begin_maintenance("a") }
    before = center.view()
    for method in ["POST", "DELETE"] {
      for (caller, status) in [(center.ann, 403), (center.a, 401), (anonymous(), 401)] {
        expect caller.call(method, "/nodes/a/maintenance", "").status() == status
        expect center.view() == before
      }

      expect center.admin.call(method, "/nodes/zz/maintenance", "").status() == 404
    }
  })
}

fn expect_three_tests(node: TestClient) {
  for next in ["run_diagnostics", "run_diagnostics", "work_on_probation"] {
    expect take_test(node, passed: true) == next
  }
}

test "a quarantined node takes all of its tests after its maintenance" with scenarios {
  with_new_center(center => {
    expect instruction(center.a, at_temperature(95)) == "drain"
    for _ in 0..each(0, 2) { _ = take_test(center.a, passed: true) }
    under_way = test_report(center.a, passed: true)

    center.begin_maintenance("a")
    answer = center.a.post("/check-ins", under_way)
    expect answer.text_at("instruction") == "drain" and not answer.contains("test_id")
    restart()
    expect center.shows("status") == "in_maintenance" and center.shows("reason") == "bad_readings"
    expect center.held() == 0

    center.end_maintenance("a")
    expect center.shows("status") == "draining" and center.shows("reason") == "bad_readings"
    expect center.held() == 1
    expect instruction(center.a, under_way) == "run_diagnostics"
    expect_three_tests(center.a)
  })
}

test "a quarantined node whose place has gone comes back quarantined by hand" with scenarios {
  with_new_center(center => {
    expect center.set("max_quarantined", 1) == 200
    expect instruction(center.a, at_temperature(95)) == "drain"
    center.begin_maintenance("a")
    is_taken = each(true, false)
    if is_taken {
      expect instruction(center.b, at_temperature(95)) == "drain"
    } else {
      expect center.set("max_quarantined", 0) == 200
    }

    center.end_maintenance("a")
    expect center.shows("status") == "draining" and center.shows("reason") == "administrator"
    expect center.held() == if is_taken { 1 } else { 0 }
    expect_three_tests(center.a)
  })
}

test "a quarantine by hand waits for the maintenance to end" with scenarios {
  with_new_center(center => {
    center.begin_maintenance("a")
    center.quarantine("a")
    for _ in 0..2 { expect told(center.a, []) == "drain" }
    expect center.shows("status") == "in_maintenance" and center.shows("reason") == "administrator"

    center.end_maintenance("a")
    expect center.held() == 0
    expect_three_tests(center.a)
  })
}

test "ending a maintenance that hasn't begun leaves a node's tests and place alone" with scenarios {
  with_new_center(center => {
    expect center.set("max_quarantined", 1) == 200
    expect instruction(center.a, at_temperature(95)) == "drain"
    _ = take_test(center.a, passed: true)
    before = center.view()
    center.end_maintenance("a")
    expect center.view() == before and center.held() == 1
  })
}

type Step = begin | end | quarantine | overheat | pass_test | fail_test

// What a node's own answers and its administrator's calls say of it. It has at least `owed` clean
// tests to come.
data Seen { is_out: Bool = false, owed: Int = 0, test_id: Text = "unasked" }

test "no order of steps gets a node work too soon, or overfills quarantine" (seed: u64)
    with scenarios {
  with_new_center(center => {
    expect center.set("max_quarantined", 1) == 200 and center.set("required_clean_tests", 2) == 200
    var rng = random.new(seed), nodes = [Seen {}, Seen {}]
    steps: List<Step> = Step.all + [:end, :pass_test, :pass_test, :pass_test, :pass_test]
    for _ in 0..40 {
      (at, step) = (rng.below(2), steps[rng.below(steps.size)])
      client = if at == 0 { center.a } else { center.b }
      edit seen = nodes[at]
      match step {
        :begin => center.begin_maintenance(client.name)
        :end => center.end_maintenance(client.name)
        :quarantine => {
          center.quarantine(client.name)
          seen.owed = 2
        }
        :overheat | :pass_test | :fail_test => {
          report = if step == :overheat {
            at_temperature(95)
          } else {
            test_result(seen.test_id, passed: step == :pass_test)
          }

          answer = json.parse(client.post("/check-ins", report).body)
          order = answer.at("instruction").text()
          if seen.is_out {
            expect order == "drain"
            continue
          }

          seen.owed = if order == "drain" or (seen.owed > 0 and step != :pass_test) {
            2
          } else {
            max(seen.owed - 1, 0)
          }

          if seen.owed > 0 { expect order is "drain" | "run_diagnostics" }
          seen.test_id = answer.at("test_id").opt_text() else seen.test_id
        }
      }

      if step is :begin | :end { seen.is_out = step == :begin }
      views = json.parse(center.admin.get("/nodes").json_at("nodes"))
      expect views.root().items().list().count(it => {
        it.at("status").text() is "draining" | "testing"
          and it.at("reason").text() != "administrator"
      }) <= 1
    }
  })
}

test "whatever fails, a maintenance that was acknowledged keeps its node out" with scenarios {
  set_time_limit(5m)
  with_new_center(center => {
    replies = simulate(() => tasks.map_index(3, i => if i == 0 {
      center.admin.post("/nodes/a/maintenance", "")
    } else {
      send_jobs(center.a, [center.quick("p", 1m * i)])
    }))

    is_out = center.shows("status") == "in_maintenance"
    expect is_out or replies[0].end is not :status(204)
    expect told(center.a, []) == if is_out { "drain" } else { "work" }
  })
}

test "a node that comes back and a suspect that checks in don't both get the last place"
    with scenarios {
  with_new_center(center => {
    expect center.set("max_quarantined", 1) == 200
    expect instruction(center.a, at_temperature(95)) == "drain"
    center.begin_maintenance("a")
    replies = simulate(only: [], () => tasks.map_index(2, i => if i == 0 {
      center.admin.delete("/nodes/a/maintenance")
    } else {
      center.b.post("/check-ins", at_temperature(95))
    }))

    expect replies[0].status() == 204 and center.held() == 1
    expect center.shows("status") == "draining"
    expect (replies[1].text_at("instruction") == "drain")
      == (center.shows("reason") == "administrator")
  })
}
