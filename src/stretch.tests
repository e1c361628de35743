import server/scenarios
import ./blame { Cause }
import ./cluster { at, Cluster, six_nodes }
import ./scenes { idle, instruction, power_cut, send_jobs }
import ./state { Spell }
import ./three_nodes { Center, with_new_center }

// Node a fails five jobs at minute 8. On each of the others, the runs that finish nearest to those
// are successes, and no job that succeeded began between minutes -200 and 20.
fn failing_on_a(others: [Str]) -> Cluster {
  var cluster = Cluster(six_nodes)
  for _ in 0..5 { cluster.has_run("a", :failed, 8, until: 8) }
  for name in others {
    cluster.has_run(name, :succeeded, -200, until: 7)
    cluster.has_run(name, :succeeded, 20, until: 30)
  }

  cluster
}

test "a failure in the same stretch shields a node if any of its run was within the window" {
  (from, until, is_within) = each(
    (-53, -53, false),
    (-52, -52, true),
    (-150, -52, true),
    (-150, 150, true),
    (19, 150, true),
    (20, 150, false),  // These two began along with a success, so they're outside the stretch.
    (-200, 1, false),
    (-1_000_000_000, 1, false),
  )

  var cluster = failing_on_a(["b", "c"])
  for name in ["b", "c"] {
    cluster.has_run(name, :failed, from, until)
    cluster.has_run(name, :failed, -100, until: -99)
  }

  expect (cluster.ask("a") == :work) == is_within
  expect cluster.causes("a") == List.filled(5, if is_within { Cause.pipeline } else { Cause.node })
}

test "a node that began no job during a bad release doesn't outvote those that did" {
  var cluster = failing_on_a(["b", "c", "d"])
  for name in ["b", "c"] { cluster.has_run(name, :failed, 1, until: 1) }
  expect cluster.all_work() and cluster.causes("a") == List.filled(5, Cause.pipeline)
}

test "a power cut or a spell later in a stretch doesn't hide the failures before it" {
  var cluster = failing_on_a(["b", "c"])
  is_cut = each(true, false)
  if is_cut { cluster.cut_power(3 * 60, until: 6 * 60) }
  for name in ["b", "c"] {
    for minute in 2..=6 { cluster.has_run(name, :failed, minute, until: minute) }
    if not is_cut {
      cluster.state.spells.put((name, at(3 * 60)), Spell { reason: :bad_readings })
    }
  }

  expect cluster.ask("a") == :work and cluster.causes("a") == List.filled(5, Cause.pipeline)
}

test "any number of jobs that a power cut killed don't hide a failure from before it" {
  var cluster = failing_on_a(["b", "c"])
  cluster.cut_power(6 * 60, until: 6 * 60 + 30)
  (killed, at_once) = (each(1, 32, 33, 34, 100), each(1, 100))
  for name in ["b", "c"] {
    for i in 0..killed { cluster.has_run(name, :failed, 5 - i / at_once, until: 6) }
    cluster.has_run(name, :failed, 5 - (killed - 1) / at_once, until: 5)
  }

  expect cluster.ask("a") == :work and cluster.causes("a") == List.filled(5, Cause.pipeline)
}

test "a bad release is put down to its pipeline if one healthy node failed it too" {
  var cluster = failing_on_a(["b", "c", "d"])
  sick = each(2, 3)
  for i, name in ["b", "c", "d"] {
    cluster.has_run(name, :failed, 1, until: 1)
    if i < sick {
      cluster.state.spells.put((name, at(0)), Spell { reason: :bad_readings })
    }
  }

  expect cluster.ask("a") == :work
  expect cluster.causes("a")
    == List.filled(5, if sick == 2 { Cause.pipeline } else { Cause.undecided })
}

test "a bad release doesn't excuse what a node failed while the pipeline was working" {
  var cluster = failing_on_a(["b", "c"])
  for _ in 0..5 { cluster.has_run("a", :failed, -10, until: -10) }
  for name in ["b", "c"] {
    cluster.has_run(name, :succeeded, -5, until: -4)
    cluster.has_run(name, :failed, 1, until: 1)
  }

  expect cluster.ask("a") == :drain
  expect cluster.causes("a") == List.filled(5, Cause.node) + List.filled(5, Cause.pipeline)
}

// Five jobs that begin a minute apart, and each fail after ten seconds.
fn Center.five_failures(self, from: Duration) -> List<Job> {
  List.filled_by(5, i => @ran("p", :failed, from + 1m * i, until: from + 1m * i + 10s))
}

// b and c make each of these reports. Then a fails from minute 8 to 12, and b succeeds afterward.
fn Center.fail_on_a_after(self, reports: [List<Job>]) {
  for jobs in reports {
    for node in [@b, @c] { _ = send_jobs(node, jobs) }
  }

  _ = send_jobs(@a, @five_failures(from: 8m))
  _ = send_jobs(@b, [@ran("p", :succeeded, 20m, until: 50m)])
}

fn Center.instructions(self) -> List<Text> { [@a, @b, @c].map(node => instruction(node, idle)) }

// How many of Ann's failures have each node, cause and advice.
fn Center.advice_by_node(self) -> Map<Text, Int> {
  page = @ann.get("/failures")
  var counts = Map<Text, Int>()
  for i in 0..page.int_at("failures.size") {
    (node, cause) = (page.text_at("failures.{i}.node"), page.text_at("failures.{i}.cause"))
    counts.increment("{node} {cause} {page.json_at("failures.{i}.rerun")}")
  }

  counts
}

fn advice(on_a: Str, on_others: Str, each_other: Int = 5) -> Map<Text, Int> {
  Map.of_pairs([("a {on_a}", 5), ("b {on_others}", each_other), ("c {on_others}", each_other)])
}

test "jobs from before a bad release don't hide its failures by ending well" with scenarios {
  until = each(7m, 9m + 30s)
  with_new_center(center => {
    center.fail_on_a_after([
      center.five_failures(from: 1m),
      [center.ran("p", :succeeded, -30m, until)],
    ])
    expect center.instructions() == ["work", "work", "work"]
    expect center.advice_by_node() == advice("pipeline false", "pipeline false")
  })
}

test "jobs from after a bad release don't hide its slow failures" with scenarios {
  with_new_center(center => {
    _ = send_jobs(center.a, center.five_failures(from: 1m))
    jobs = [center.ran("p", :failed, 6m, until: 45m), center.ran("p", :succeeded, 20m, until: 40m)]
    for node in [center.b, center.c] { _ = send_jobs(node, jobs) }
    expect center.instructions() == ["work", "work", "work"]
    expect center.advice_by_node() == advice("pipeline false", "pipeline false", each_other: 1)
  })
}

test "a node that fails alone is drained, whatever else was running" with scenarios {
  with_new_center(center => {
    center.fail_on_a_after([[center.ran("p", :succeeded, -30m, until: 7m)]])
    expect center.instructions() == ["drain", "work", "work"]
    expect center.advice_by_node() == Map.of_pairs([("a node true", 5)])
  })
}

test "a node that fails after a bad release was mended is drained" with scenarios {
  with_new_center(center => {
    center.fail_on_a_after([
      center.five_failures(from: 1m),
      [center.ran("p", :succeeded, -30m, until: 7m)],
      [center.ran("p", :succeeded, 6m, until: 7m + 30s)],
    ])
    expect center.instructions() == ["drain", "work", "work"]
    expect center.advice_by_node() == advice("node true", "pipeline false")
  })
}

test "a power cut isn't mistaken for a bad release" with scenarios {
  with_new_center(center => {
    expect center.admin.post("/power-cuts", power_cut(30s - 3h, until: 6m - 3h)).status() == 201
    center.fail_on_a_after([
      center.five_failures(from: 1m),
      [center.ran("p", :succeeded, -30m, until: 7m)],
    ])
    expect center.instructions() == ["drain", "work", "work"]
    expect center.advice_by_node() == advice("node true", "power_cut true")
  })
}
