import json
import server/scenarios
import ./check_ins { CheckIn }
import ./cluster { Cluster, out_of_disk }
import ./scenes { instruction, send_jobs, take_test, test_report }
import ./three_nodes { Center, restart, times, told, with_new_center }

test "a spell runs from the first of the failures to the end of the quarantine" {
  var cluster = Cluster(["a", "b", "c"])
  _ = cluster.run("a", "rnaseq", :failed)  // at second 10, and long before the trouble
  _ = cluster.run("a", "rnaseq", :succeeded, times: 9)
  _ = cluster.run("a", "rnaseq", :failed, times: 300)  // from second 110
  _ = cluster.run("a", "rnaseq", :succeeded)
  _ = cluster.run("a", "rnaseq", :failed, times: 10)
  for name in ["b", "c"] { _ = cluster.run(name, "rnaseq", :succeeded) }
  expect cluster.ask("a") == :drain
  cluster.repair("a")

  expect not cluster.was_sick("a", 109) and cluster.was_sick("a", 110)
  expect cluster.was_sick("a", cluster.second) and not cluster.was_sick("a", cluster.second + 1)
  expect not cluster.was_sick("b", 110)
}

test "a suspect that there's no room for has a spell, from its previous check-in" {
  var cluster = Cluster(["a"])
  cluster.state.policy.max_quarantined = 0
  for (second, is_full) in [(100, false), (200, true), (300, false), (400, false), (500, true)] {
    cluster.second = second
    expect cluster.send(
      "a",
      if is_full { out_of_disk } else { CheckIn { running_jobs: 0 } },
    ).instruction == :work
  }

  expect [100, 300, 400, 9_000].all(second => cluster.was_sick("a", second))
  expect not cluster.was_sick("a", each(99, 301, 399))
}

const four_pipelines: List<Str> = ["p", "q", "r", "s"]

// The pipelines p, q, r and s have each succeeded on b and c, from minute 40 to 50.
fn with_four_pipelines(scene: fn(Center)) {
  with_new_center(center => {
    for node in [center.b, center.c] {
      _ = send_jobs(node, four_pipelines.map(it => center.ran(it, :succeeded, 40m, 50m)))
    }

    scene(center)
  })
}

// Too few of these are of any one pipeline to make a row, and they're too slow to make a burst.
fn Center.sixteen(self) -> List<Job> {
  List.filled_by(16, i => @ran(four_pipelines[i % 4], :failed, 1m + 2m * i, 3m + 2m * i))
}

fn Center.successes(self) -> List<Job> {
  List.filled_by(25, i => @ran("p", :succeeded, 34m + 12s * i, 34m + 12s * (i + 1)))
}

fn Center.overheat(self, jobs: [Job] = []) -> Text {
  readings = json.object().put("temperature_c", 95)
  report = json.object().put("running_jobs", 1).put("jobs", jobs).object("readings", readings)
  instruction(@a, report.finish())
}

type Finding = by_reading | by_hand | without_room | by_later_eight

test "failures that are reported after their node is found sick deserve another run"
    with scenarios {
  with_four_pipelines(center => {
    finding = each(Finding.all)
    match finding {
      :by_reading => expect center.overheat() == "drain"
      :by_hand => center.quarantine("a")
      :without_room =>
        expect center.set("max_quarantined", 0) == 200 and center.overheat() == "work"
      :by_later_eight => expect told(center.a, center.sixteen()[8..]) == "drain"
    }

    _ = send_jobs(center.a, center.sixteen()[..if finding == :by_later_eight { 8 } else { 16 }])
    expect center.advice() == times(16, :node, rerun: true)
    restart()
    expect center.advice() == times(16, :node, rerun: true)
    if finding == :without_room { return }

    for _ in 0..2 { _ = take_test(center.a, passed: true) }
    expect take_test(center.a, passed: true) == "work_on_probation"
    expect center.advice() == times(16, :node, rerun: true)
  })
}

test "late failures aren't a sick node's if it's known to have worked well since" with scenarios {
  with_four_pipelines(center => {
    if each(true, false) {
      expect told(center.a, center.successes()) == "work" and center.overheat() == "drain"
      _ = send_jobs(center.a, center.sixteen())
    } else {
      expect center.overheat(center.successes() + center.sixteen()) == "drain"
    }

    expect center.advice() == times(16, :job, rerun: false)
  })
}

test "late successes don't make a node sick from any later" with scenarios {
  with_four_pipelines(center => {
    expect center.overheat() == "drain"
    for jobs in [center.sixteen(), center.successes()] { _ = send_jobs(center.a, jobs) }
    expect center.advice() == times(16, :node, rerun: true)
  })
}

test "late failures that are sent during a maintenance count from the first check-in afterward"
    with scenarios {
  with_four_pipelines(center => {
    expect center.overheat() == "drain"
    center.begin_maintenance("a")
    _ = send_jobs(center.a, center.sixteen())
    if each(false, true) { restart() }
    center.end_maintenance("a")
    expect center.advice() == times(16, :job, rerun: false)
    _ = send_jobs(center.a, [])
    expect center.advice() == times(16, :node, rerun: true)
  })
}

test "late failures count if they come with the last clean test, but not after it" with scenarios {
  with_four_pipelines(center => {
    expect center.set("required_clean_tests", 1) == 200 and center.overheat() == "drain"
    is_in_time = each(true, false)
    entries = center.sixteen().filter(_ => is_in_time).map(it => json.encode(it))
    expect instruction(center.a, test_report(center.a, passed: true, entries))
      == "work_on_probation"
    expect told(center.a, center.sixteen()) == "work_on_probation"
    expect center.advice() == times(16, if is_in_time { :node } else { :job }, rerun: is_in_time)
  })
}
