import ./check_ins { CheckIn }
import ./cluster { Cluster, six_nodes }
import ./health { Readings }

test "all that a sick node ruined deserves another run, unless its pipeline is broken" {
  var cluster = Cluster(six_nodes)
  _ = cluster.run("a", "rare", :failed)
  for name in ["a", "b"] { _ = cluster.run(name, "broken", :failed) }
  _ = cluster.run("a", "rnaseq", :failed, times: 100)
  cluster.succeed_on(["b", "c"], "rnaseq")
  expect cluster.ask("a") == :drain
  cluster.repair("a")
  expect cluster.causes("a") == [Cause.node, :pipeline] + List.filled(100, Cause.node)
}

test "a pipeline that only sick nodes ran isn't called faulty" {
  var cluster = Cluster(six_nodes)
  for name in ["a", "b"] {
    _ = cluster.run(name, "rare", :failed)
    _ = cluster.run(name, "rnaseq", :failed, times: 5)
  }

  cluster.succeed_on(["c", "d", "e"], "rnaseq")
  expect cluster.ask("a") == :drain and cluster.ask("b") == :drain
  expect cluster.causes("a") == List.filled(6, Cause.node)
}

test "bad readings don't make the nodes answer for a pipeline that broke hours before" {
  var cluster = Cluster(six_nodes)
  cluster.succeed_on(six_nodes, "broken")
  for name in six_nodes[..each(6, 5)] { _ = cluster.run(name, "broken", :failed, times: 30) }
  cluster.second += 7_200
  _ = cluster.run("a", "rnaseq", :failed)
  for name in six_nodes { _ = cluster.run(name, "rnaseq", :succeeded, times: 10) }
  for name in six_nodes {
    _ = cluster.send(name, CheckIn { running_jobs: 0, readings: Readings { temperature_c: 99.0 } })
  }

  expect cluster.causes("a") == List.filled(30, Cause.pipeline) + [Cause.job]
}

test "bad readings do show a sick rack's failures for what they were" {
  var cluster = Cluster(six_nodes)
  for name in six_nodes[..5] { _ = cluster.run(name, "rnaseq", :failed, times: 5) }
  cluster.succeed_on(["f"], "rnaseq")
  expect cluster.all_work() and cluster.causes("a") == List.filled(5, Cause.pipeline)
  for name in six_nodes[..5] {
    _ = cluster.send(name, CheckIn { running_jobs: 0, readings: Readings { temperature_c: 99.0 } })
  }

  expect cluster.causes("a") == List.filled(5, Cause.node)
}

test "failures in a power cut don't count against a pipeline" {
  var cluster = Cluster(six_nodes)
  for name in six_nodes { _ = cluster.run(name, "rnaseq", :failed) }
  expect cluster.causes("f") == [:pipeline]
  cluster.cut_power(0, until: 49)
  expect cluster.causes("a") == [:power_cut] and cluster.causes("f") == [:undecided]
}
