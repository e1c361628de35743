import json
import random
import tasks
import server/scenarios { wait }
import ./check_ins { CheckIn }
import ./cluster { at, Cluster, entries_of, job_between }
import ./job { Outcome }
import ./scenes { finished, new_node, send_jobs, take_test, test_report }
import ./three_nodes { orders, pipelines, restart, times, told, with_center }

test "a node is slowed by its eighth quick failure of three pipelines" with scenarios {
  with_center(center => {
    expect told(center.a, center.eight()[..7]) == "work"
    expect center.advice() == times(7, :undecided, rerun: false)

    expect told(center.a, center.eight()[7..]) == "work every 10"
    expect center.dates_from_latest_check_in("slowed_since")
    began = center.shows("slowed_since")
    if each(false, true) {
      restart()
      wait(1m)
      expect told(center.a, []) == "work every 10"
    }

    expect center.shows("slowed_since") == began and center.slowed() == 1
    expect not center.admin.get("/nodes/a").contains("reason")
    expect center.admin.get("/nodes").int_at("quarantined_automatically") == 0
    expect center.advice() == times(8, :undecided, rerun: true)
  })
}

test "only a success that began after the burst ends the slowing" with scenarios {
  with_center(center => {
    is_on = each(true, false)
    if not is_on { expect center.set("pace_minutes", 0) == 200 }
    slowed = if is_on { "work every 10" } else { "work" }
    expect told(center.a, center.eight()) == slowed
    expect told(center.a, [center.ran("p", :succeeded, -20m, 9m)]) == slowed
    expect told(center.a, [center.ran("p", :succeeded, 11m, 40m)]) == "work"
    expect center.shows("slowed_since") is none

    restart()
    center.succeed_on([center.b, center.c], 12m, until: 30m)
    expect center.advice() == times(8, if is_on { :node } else { :job }, rerun: is_on)
  })
}

test "it takes five warnings without the worst pipeline, among the last 200 jobs" with scenarios {
  with_center(center => {
    of_p = List.filled_by(100, i => center.quick("p", 1m + 5s * i))
    of_q = List.filled_by(4, i => center.quick("q", 11m + 1m * i))
    expect told(center.a, of_p + of_q) == "work"
    expect told(center.a, [center.quick("q", 15m)]) == "work every 10"

    more = List.filled_by(196, i => center.quick("p", 16m + 4s * i))
    expect told(center.a, more[..195]) == "work every 10"
    expect told(center.a, more[195..]) == "work"
  })
}

test "a node is no longer slowed once as many others fail as pass" with scenarios {
  with_center(center => {
    expect told(center.a, center.eight()) == "work every 10"
    expect told(center.b, center.eight()) == "work"
    expect told(center.a, []) == "work"
    expect center.advice() == times(16, :pipeline, rerun: false)
  })
}

test "two sick nodes of four are both slowed" with scenarios {
  with_center(center => {
    center.succeed_on([new_node(center.admin, "d")], -30m, until: 0m)
    for node in [center.a, center.b, center.a] {
      expect told(node, center.eight()) == "work every 10"
    }

    expect center.slowed() == 2
  })
}

test "a suspect is slowed until there's room to drain it" with scenarios {
  with_center(center => {
    expect center.set("max_quarantined", 0) == 200
    expect told(center.a, List.filled_by(5, i => center.quick("p", 1m * (i + 1)))) == "work"
    center.succeed_elsewhere(10m, until: 20m)
    expect told(center.a, []) == "work every 10"
    expect center.admin.get("/nodes/a").text_at("node.reason") == "failed_jobs"

    expect center.set("max_quarantined", 1) == 200
    expect told(center.a, []) == "drain"
    expect center.shows("slowed_since") is none
  })
}

test "a failure that lasted over a minute isn't in the burst" with scenarios {
  with_center(center => {
    last = center.ran("q", :failed, 8m, 9m + each(1us, 1s))
    expect told(center.a, center.eight()[..7] + [last]) == "work"
    expect center.set("quick_seconds", 61) == 200
    expect told(center.a, []) == "work every 10"
  })
}

test "a power cut that's declared late takes a failure out of the burst" with scenarios {
  with_center(center => {
    expect told(center.a, center.eight()[..7] + [center.ran("q", :failed, 8m, 9m)])
      == "work every 10"
    cut = json.object().put("from", center.zero + 7.5m).put("until", center.zero + 9m)
    expect center.admin.post("/power-cuts", cut.finish()).status() == 201
    expect told(center.a, []) == "work"
    expect center.advice() == times(1, :power_cut, rerun: true) + times(7, :undecided, rerun: true)
  })
}

test "quarantine ends a slowing, and on probation two warnings are enough" with scenarios {
  with_center(center => {
    expect center.set("window_minutes", 1_440) == 200
    expect told(center.a, center.eight()) == "work every 10"
    center.quarantine("a")
    expect center.slowed() == 0 and center.shows("slowed_since") is none
    expect told(center.a, []) == "run_diagnostics"
    for _ in 0..2 { _ = take_test(center.a, passed: true) }
    expect orders(center.a.post("/check-ins", test_report(center.a, passed: true)))
      == "work_on_probation"

    wait(1m)
    failures = pipelines.map(it => finished(it, it, :failed, ago: 1s))
    expect told(center.a, failures[..2]) == "work_on_probation"
    expect told(center.a, failures[2..]) == "work_on_probation every 10"
    expect center.dates_from_latest_check_in("slowed_since")
  })
}

test "the policy sets the pace, and 0 turns slowing off" with scenarios {
  with_center(center => {
    for pace in [-1, 61] { expect center.set("pace_minutes", pace) == 400 }
    for seconds in [0, 3_601] { expect center.set("quick_seconds", seconds) == 400 }
    expect told(center.a, center.eight()) == "work every 10"
    expect center.dates_from_latest_check_in("slowed_since")
    began = center.shows("slowed_since")

    wait(1m)
    expect center.set("pace_minutes", 60) == 200
    expect told(center.a, []) == "work every 60" and center.shows("slowed_since") == began

    expect center.set("pace_minutes", 0) == 200
    expect told(center.a, []) == "work" and center.slowed() == 0
    expect center.advice() == times(8, :undecided, rerun: true)
  })
}

test "each check-in of a slowed node adds its whole burst to the reruns, and nothing else"
    with scenarios {
  with_center(center => {
    expect told(center.a, center.eight()) == "work every 10"
    later = [center.quick("rare", 9m), center.ran("p", :failed, 10m, 12m)]
    expect told(center.a, later) == "work every 10"
    expect center.advice() == times(1, :undecided, rerun: false) + times(9, :undecided, rerun: true)
  })
}

test "whatever fails, nodes that check in at once keep the slowing that they were told of"
    with scenarios {
  set_time_limit(5m)
  with_center(center => {
    center.succeed_on([new_node(center.admin, "d")], -30m, until: 0m)
    sick = [center.a, center.b]
    replies = simulate(() => tasks.map_index(2, i => send_jobs(sick[i], center.eight())))
    for i, reply in replies {
      if reply.end is not :status(200) { continue }
      expect orders(reply) == "work every 10"
      expect center.admin.get("/nodes/{sick[i].name}").contains("slowed_since")
    }

    // Two of the three others pass, so all that was saved was saved with its slowing.
    expect center.advice() == times(8 * center.slowed(), :undecided, rerun: true)
  })
}

// These jobs run between two seconds of a `Cluster`, and are of p and q in turn.
fn batch(count: Size, outcome: Outcome, from: Int, until: Int) -> List<Job> {
  List.filled_by(
    count,
    i => job_between("{outcome} at {from}, {i}", pipelines[i % 2], outcome, from, until),
  )
}

// A cluster in which p and q have succeeded on b, and a has then reported these jobs.
fn cluster_after(jobs: [Job]) -> Cluster {
  var cluster = Cluster(["a", "b"])
  cluster.second = 1_000
  cluster.cut_power(500, until: 600)
  for (name, sent) in [("b", batch(2, :succeeded, 0, 10)), ("a", copy jobs)] {
    _ = cluster.send(name, CheckIn { running_jobs: 0, jobs: entries_of(sent) })
  }

  cluster
}

fn is_slowed_by(jobs: [Job]) -> Bool {
  var cluster = cluster_after(jobs)
  cluster.is_slowed("a")
}

test "a burst lasts fourteen days" {
  var cluster = cluster_after(batch(10, :failed, 100, 110))
  cluster.second = 110 + 14 * 86_400
  expect cluster.is_slowed("a")
  cluster.second += 1
  expect not cluster.is_slowed("a")
}

test "a success among the last 200 jobs clears the failures that began no later" {
  failures = batch(10, :failed, 100, 110)
  expect is_slowed_by(batch(1, :succeeded, 99, 105) + failures)

  cleared = batch(1, :succeeded, 100, 105) + failures
  expect not is_slowed_by(cleared + batch(189, :failed, 200, 300))
  expect is_slowed_by(cleared + batch(190, :failed, 200, 300))
}

test "lost jobs take places among the last 200, but don't hide a success" {
  failures = batch(10, :failed, 100, 110)
  expect is_slowed_by(failures + batch(190, :failed, 500, 501))
  expect not is_slowed_by(failures + batch(191, :failed, 500, 501))
  expect not is_slowed_by(batch(1, :succeeded, 100, 105) + failures + batch(190, :failed, 500, 501))
}

test "jobs that were lost to a power cut never help to slow a node" (seed: u64) {
  var rng = random.new(seed), spared = List<Job>(), lost = List<Job>()
  for _ in 0..rng.between(1, 6) {
    outcome: Outcome = if rng.chance(0.7) { :failed } else { :succeeded }
    from = rng.between(100, 130)
    spared += batch(rng.between(1, 10), outcome, from, from + rng.below(70))
  }

  for _ in 0..rng.between(1, 2) {
    lost += batch(rng.between(85, 100), :failed, rng.between(400, 510), rng.between(510, 610))
  }

  expect is_slowed_by(spared) or not is_slowed_by(spared + lost)
}

test "a busy node that failed too doesn't hide a success since on another" {
  var cluster = Cluster(["a", "b", "c", "d", "e"])
  cluster.second = 5_000
  cluster.state.policy.max_quarantined = 0
  (began, is_since) = each((99, false), (300, true), (3_710, true), (3_711, false))
  failures = batch(10, :failed, 100, 110)
  for (name, jobs) in [
    ("b", failures + batch(100, :succeeded, 200, 210)),
    ("c", batch(2, :succeeded, 0, 10)),
    ("d", batch(2, :succeeded, 0, 10)),
    ("e", batch(2, :succeeded, began, 4_000)),
    ("a", copy failures),
  ] {
    _ = cluster.send(name, CheckIn { running_jobs: 0, jobs: entries_of(jobs) })
  }

  // Five warnings remain without either pipeline, so at this margin they have to count.
  cluster.state.policy.failure_margin = 6
  expect cluster.is_slowed("a") == is_since
}
