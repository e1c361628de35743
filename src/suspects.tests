import ./answers { Instruction }
import ./check_ins { CheckIn }
import ./cluster { at, Cluster, cluster_of_size, entries_of, six_nodes }

test "a node is drained at its fifth failure of pipelines that work elsewhere" {
  var cluster = Cluster(six_nodes)
  expect cluster.run("a", "rnaseq", :succeeded, times: 500) == :work
  for pipeline in ["rnaseq", "sarek"] {
    expect cluster.run("a", pipeline, :failed, times: 2) == :work
    cluster.succeed_on(["b", "c"], pipeline)
  }

  expect cluster.ask("a") == :work
  expect cluster.run("a", "sarek", :failed) == :work
  cluster.succeed_on(["b"], "sarek")
  expect cluster.ask("a") == :drain
}

test "a flood of newer failures doesn't hide those that count" {
  var cluster = Cluster(six_nodes)
  _ = cluster.run("a", "rnaseq", :failed, times: 5)
  cluster.succeed_on(["b", "c"], "rnaseq")
  expect cluster.run("a", each("rnaseq", "broken"), :failed, times: 900) == :drain
}

test "a broken pipeline doesn't add to the failures that count" {
  var cluster = Cluster(six_nodes)
  _ = cluster.run("a", "rnaseq", :failed, times: 4)
  cluster.succeed_on(["b", "c"], "rnaseq")
  for name in six_nodes { _ = cluster.run(name, "broken", :failed, times: 10) }
  cluster.succeed_on(["b", "c", "d"], "broken")
  expect cluster.all_work()
}

test "a node on probation has a fresh start, and two failures send it back" {
  var cluster = Cluster(six_nodes)
  _ = cluster.run("a", "rnaseq", :failed, times: 5)
  cluster.succeed_on(["b", "c"], "rnaseq")
  expect cluster.ask("a") == :drain
  cluster.repair("a")

  for expected in [Instruction.work_on_probation, :drain] {
    _ = cluster.run("a", "rnaseq", :failed)
    cluster.succeed_on(["b"], "rnaseq")
    expect cluster.ask("a") == expected
  }
}

test "failures in a power cut don't count against a node" {
  var cluster = Cluster(six_nodes)
  _ = cluster.run("a", "rnaseq", :failed, times: 5)
  cluster.succeed_on(["b", "c"], "rnaseq")

  // The last job ran from second 40 to second 50.
  from = each(45, 50, 51)
  cluster.cut_power(from, until: from + 2)
  expect (cluster.ask("a") == :drain) == (from > 50)
}

test "a few quick successes don't hide a node that fails most of its jobs" {
  var cluster = Cluster(six_nodes)
  quick = each("fastqc", "rnaseq")

  // For four hours it fails nine jobs in ten, each of which takes two hours on the others.
  for _ in 0..144 {
    _ = cluster.run("a", "rnaseq", :failed, times: 9)
    _ = cluster.run("a", quick, :succeeded)
  }

  for name in ["b", "c"] {
    for minute in 0..=120 by 10 {
      cluster.has_run(name, :succeeded, minute, until: minute + 120)
    }
  }

  expect cluster.ask("a") == :drain
}

test "a node that has recovered is a suspect until its successes catch up" {
  var cluster = Cluster(six_nodes)
  times = each(95, 96)
  _ = cluster.run("a", "rnaseq", :failed, times: 100)
  _ = cluster.run("a", "sarek", :succeeded, times)
  cluster.succeed_on(["b", "c"], "rnaseq")
  expect (cluster.ask("a") == :drain) == (times == 95)
}

test "the count back stops behind forty failures that don't count" {
  var cluster = Cluster(six_nodes)
  times = each(39, 40)
  _ = cluster.run("a", "rnaseq", :failed, times: 5)
  _ = cluster.run("a", "rare", :failed, times)
  cluster.succeed_on(["b"], "rare")
  cluster.succeed_on(["b", "c"], "rnaseq")
  expect (cluster.ask("a") == :drain) == (times == 39)
}

test "a node that mostly fails is drained in a cluster of any size" {
  var cluster = cluster_of_size(each(3, 100, 101, 1_000)), jobs = List<Job>()
  for name in ["b", "c"] { cluster.has_run(name, :succeeded, 60, until: 120) }
  for minute in 0..=118 by 2 {
    for i in 0..10 {
      quick = cluster.next_job("rnaseq", if i < 9 { :failed } else { :succeeded })
      second = 60 * minute + i
      jobs.push(Job { ..quick, started_at: at(second), finished_at: at(second + 1) })
    }
  }

  expect cluster.send("a", CheckIn { running_jobs: 0, jobs: entries_of(jobs) }).instruction
    == :drain
}

test "a node is judged by as many jobs as its cluster's size allows" {
  (nodes, judged) = each((3, 2_000), (101, 1_980), (400, 500), (1_000, 200))
  var cluster = cluster_of_size(nodes)

  // Counting back, it takes twice its successes and five more jobs to reach the margin.
  times = (judged - 5) / 2 + each(0, 1)
  for _ in 0..(times + 5) { cluster.has_run("a", :failed, 1, until: 1) }
  for _ in 0..times { cluster.has_run("a", :succeeded, 2, until: 2) }
  for name in ["b", "c"] { cluster.has_run(name, :succeeded, 10, until: 20) }
  expect (cluster.ask("a") == :drain) == (2 * times + 5 <= judged)
}
