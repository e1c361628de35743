import ./blame { Cause }
import ./check_ins { CheckIn }
import ./cluster { at, Cluster, cluster_of_size, six_nodes }
import ./job { Outcome }

test "two sick nodes don't cover for each other" {
  var cluster = Cluster(six_nodes)
  for name in ["a", "b"] { _ = cluster.run(name, "rnaseq", :failed, times: 50) }
  cluster.succeed_on(["c", "d", "e"], "rnaseq")
  expect cluster.ask("a") == :drain and cluster.ask("b") == :drain
}

// Every ten minutes for five hours, each node that's still working runs a job, which fails if the
// node is sick. Returns how many nodes were drained, none of which may be healthy.
fn drained_in_five_hours(nodes: Size, is_sick: fn(Int) -> Bool) -> Int {
  many = List.filled_by(nodes, i => "n{i.zero_pad(2)}")
  var cluster = Cluster(many.map(name => name[..])), drained = Set<Int>()
  for minute in 0..300 by 10 {
    for i, name in many {
      if drained.has(i) { continue }
      cluster.second = 60 * minute + i
      if cluster.run(name, "rnaseq", if is_sick(i) { :failed } else { :succeeded }) == :work {
        continue
      }

      expect is_sick(i)
      drained.add(i)
    }
  }

  drained.size
}

test "sick nodes are drained only while more than two thirds of the others are healthy" {
  set_time_limit(120s)
  (nodes, most_sick) =
    each((2, 0), (3, 1), (4, 1), (5, 2), (7, 2), (8, 3), (10, 3), (11, 4), (16, 5))
  for sick in 1..=nodes {
    expect drained_in_five_hours(nodes, i => i < sick)
      == if sick <= most_sick { min(sick, 2) } else { 0 }
  }
}

test "sick nodes that make up half of a node's sample cover for it" {
  many = List.filled_by(65, i => "n{i.zero_pad(2)}")
  var cluster = Cluster(many.map(name => name[..]))
  _ = cluster.run("n64", "rnaseq", :failed, times: 5)

  // Every second one of the others is in its sample.
  sick = each(15, 16)
  for i, name in many[..64] {
    _ = cluster.run(name, "rnaseq", if i % 2 == 0 and i < 2 * sick { :failed } else { :succeeded })
  }

  expect (cluster.ask("n64") == :drain) == (sick == 15)
}

test "of two sick nodes among four, one is drained once the other has stopped taking jobs" {
  var cluster = Cluster(["a", "b", "c", "d"])
  for name in ["a", "b"] { _ = cluster.run(name, "rnaseq", :failed, times: 5) }
  cluster.succeed_on(["c", "d"], "rnaseq")
  expect cluster.ask("a") == :work and cluster.causes("a") == List.filled(5, Cause.undecided)

  cluster.second += 3_600
  _ = cluster.run("a", "rnaseq", :failed, times: 5)
  cluster.succeed_on(["c", "d"], "rnaseq")
  expect cluster.ask("a") == :drain
}

test "a sick rack in a large cluster isn't mistaken for a broken pipeline" {
  many = List.filled_by(100, i => "n{i.zero_pad(2)}")
  var cluster = Cluster(many.map(name => name[..]))
  sick = each(20, 90)
  for name in many[..sick] { _ = cluster.run(name, "rnaseq", :failed) }
  _ = cluster.run("n00", "rnaseq", :failed, times: 4)
  for name in many[sick..] { _ = cluster.run(name, "rnaseq", :succeeded) }
  expect (cluster.ask("n00") == :drain) == (sick == 20)
  expect cluster.causes("n00")
    == List.filled(5, if sick == 20 { Cause.node } else { Cause.pipeline })
}

test "a pipeline that breaks everywhere counts against no node, before or after it's mended" {
  var cluster = Cluster(six_nodes)
  cluster.succeed_on(six_nodes, "rnaseq")
  for name in six_nodes {
    expect cluster.run(name, "rnaseq", :failed, times: 10) == :work
  }

  for name in six_nodes {
    cluster.succeed_on([name], "rnaseq")
    expect cluster.all_work()
  }
}

test "jobs that were already running when a pipeline broke don't show that it works" {
  var cluster = Cluster(six_nodes)
  cluster.second = 100
  _ = cluster.run("a", "rnaseq", :failed, times: 20)
  for name in six_nodes[1..] {
    long_job = Job { ..cluster.next_job("rnaseq", :succeeded), started_at: at(0) }
    _ = cluster.send(name, CheckIn { running_jobs: 0, jobs: [:job(long_job)] })
  }

  expect cluster.all_work()

  // The next job that begins shows whether it does.
  outcome = each(Outcome.succeeded, :failed)
  _ = cluster.run("b", "rnaseq", outcome)
  expect (cluster.ask("a") == :drain) == (outcome == :succeeded)
}

test "only runs within the window are compared with a failure" {
  var cluster = Cluster(six_nodes)
  gap = each(3_500, 3_700)
  _ = cluster.run("a", "rnaseq", :failed, times: 5)
  cluster.second += gap
  cluster.succeed_on(["b", "c"], "rnaseq")
  expect (cluster.ask("a") == :drain) == (gap < 3_600)

  cluster.succeed_on(["e"], "sarek")
  cluster.second += gap
  _ = cluster.run("d", "sarek", :failed, times: 5)
  cluster.succeed_on(["f"], "sarek")
  expect (cluster.ask("d") == :drain) == (gap < 3_600)
}

test "other nodes' failures in a power cut don't cover for a node that stays broken" {
  var cluster = Cluster(six_nodes)
  for name in six_nodes { _ = cluster.run(name, "rnaseq", :failed) }
  cluster.cut_power(0, until: cluster.second - 1)
  _ = cluster.run("a", "rnaseq", :failed, times: 5)
  cluster.succeed_on(["b", "c"], "rnaseq")
  expect cluster.ask("a") == :drain
}

type Host = a | b | c | d | e | f
type Step = good(Host) | broken(Host, u8) | pause(u16)
type Steps = List<Step> where it.size <= 40

test "however a broken pipeline's jobs fall, no node is drained" (steps: Steps) {
  var cluster = Cluster(six_nodes)
  if each(false, true) { cluster.succeed_on(six_nodes, "broken") }
  for step in steps {
    match step {
      :good(host) => cluster.succeed_on([host.name], "good")
      :broken(host, times) =>
        expect cluster.run(host.name, "broken", :failed, Int(times % 16)) == :work
      :pause(seconds) => cluster.second += seconds
    }
  }

  expect cluster.all_work()
}

test "an earlier failure doesn't shield a node once a job begun after it has succeeded" {
  var cluster = Cluster(six_nodes)
  until = each(7, 10, 40, 60)
  for minute in 8..=12 { cluster.has_run("a", :failed, minute, until: minute) }
  for name in ["b", "c"] {
    cluster.has_run(name, :failed, 5, until: 5)
    cluster.has_run(name, :succeeded, 6, until)
  }

  cluster.has_run("b", :succeeded, 20, until: 50)
  expect cluster.ask("a") == :drain and cluster.causes("a") == List.filled(5, Cause.node)
}

test "an outage that kills every running job counts against no node" {
  var cluster = Cluster(six_nodes)
  for _ in 0..5 { cluster.has_run("a", :failed, 8, until: 11) }
  for name in ["b", "c"] {
    cluster.has_run(name, :failed, 1, until: 10)
    cluster.has_run(name, :succeeded, 2, until: 3)
    cluster.has_run(name, :succeeded, 20, until: 30)
  }

  expect cluster.all_work() and cluster.causes("a") == List.filled(5, Cause.pipeline)
}

test "a job that was lost to a power cut doesn't hide the success after it" {
  var cluster = Cluster(six_nodes)
  cluster.cut_power(10 * 60, until: 15 * 60)
  for _ in 0..5 { cluster.has_run("a", :failed, 8, until: 8) }
  lost_at = each(10, 16)
  for name in ["b", "c"] {
    cluster.has_run(name, :failed, 0, until: lost_at)
    cluster.has_run(name, :succeeded, 20, until: 30)
  }

  expect cluster.ask("a") == :drain and cluster.causes("a") == List.filled(5, Cause.node)
}

test "a job that was lost to a power cut doesn't hide the failure before it" {
  var cluster = Cluster(six_nodes)
  cluster.cut_power(10 * 60, until: 15 * 60)
  cluster.has_run("a", :succeeded, 16, until: 17)
  for _ in 0..5 { cluster.has_run("a", :failed, 18, until: 18) }
  lost_at = each(10, 16)
  for name in ["b", "c"] {
    cluster.has_run(name, :failed, 8, until: 8)
    cluster.has_run(name, :failed, 9, until: lost_at)
    cluster.has_run(name, :succeeded, 20, until: 30)
  }

  expect cluster.ask("a") == :work and cluster.causes("a") == List.filled(5, Cause.pipeline)
}

test "a long job keeps its vote when one from after the window ends first" {
  var cluster = Cluster(six_nodes)
  for _ in 0..5 { cluster.has_run("a", :failed, 8, until: 8) }
  for name in ["b", "c"] {
    cluster.has_run(name, :succeeded, 10, until: 300)
    cluster.has_run(name, :succeeded, 200, until: 210)
  }

  expect cluster.ask("a") == :drain and cluster.causes("a") == List.filled(5, Cause.node)
}

test "a success that was overtaken is the run just after, if it ends before a failure that was too" {
  var cluster = cluster_of_size(3)
  cluster.has_run("a", :failed, 0, until: 1)
  cluster.has_run("c", :succeeded, 10, until: 20)
  cluster.has_run("b", :succeeded, 50, until: 100)
  cluster.has_run("b", :failed, 55, until: 110)
  cluster.has_run("b", :succeeded, 70, until: 75)
  expect cluster.causes("a") == [Cause.job]
}
