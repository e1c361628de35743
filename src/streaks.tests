import server/scenarios
import ./blame { Cause }
import ./cluster { Cluster, six_nodes }
import ./three_nodes { Center, times, told, with_new_center }

test "a few failures are put down to their jobs, and a streak to a node that has recovered" {
  var cluster = Cluster(six_nodes)
  times = each(4, 5)
  _ = cluster.run("a", "rnaseq", :failed, times)
  _ = cluster.run("a", "sarek", :succeeded, times: 50)
  expect cluster.causes("a") == List.filled(times, Cause.undecided)

  cluster.succeed_on(["b", "c"], "rnaseq")
  expect cluster.all_work()
  expect cluster.causes("a") == List.filled(times, if times == 5 { Cause.node } else { Cause.job })
}

test "a bad release doesn't make up a node's streak" {
  var cluster = Cluster(six_nodes)
  met_by = each(4, 6)
  cluster.succeed_on(six_nodes, "rnaseq")
  for name in six_nodes[..met_by] { _ = cluster.run(name, "rnaseq", :failed, times: 4) }
  cluster.second += 7_200
  _ = cluster.run("a", "rnaseq", :failed)
  cluster.succeed_on(["b", "c"], "rnaseq")
  expect cluster.causes("a") == List.filled(4, Cause.pipeline) + [Cause.job]
}

test "jobs that were lost to a power cut neither make up a node's streak nor end one" {
  var cluster = Cluster(six_nodes)
  times = each(1, 2, 3)
  _ = cluster.run("a", "rnaseq", :failed, times: 2)
  _ = cluster.run("a", "rnaseq", :failed, times: 30)
  cluster.cut_power(21, until: cluster.second - 1)
  _ = cluster.run("a", "rnaseq", :failed, times)
  _ = cluster.run("a", "sarek", :succeeded, times: 50)
  cluster.succeed_on(["b", "c"], "rnaseq")

  cause: Cause = if times == 3 { :node } else { :job }
  expect cluster.causes("a")
    == List.filled(2, cause) + List.filled(30, Cause.power_cut) + List.filled(times, cause)
}

// Node a reports these, and thirty successes since. Then p succeeds on b and c.
fn Center.recover_from(self, jobs: List<Job>) {
  expect told(@a, jobs + @numbered(200, 229, :succeeded, 4m, 10m)) == "work"
  @succeed_elsewhere(15m, until: 25m)
  expect told(@a, []) == "work"
}

test "a row of failures isn't ended by an earlier success that ended along with them"
    with scenarios {
  with_new_center(center => {
    center.recover_from(center.numbered(100, 100, :succeeded) + center.numbered(101, 130, :failed))
    expect center.advice() == times(30, :node, rerun: true)
  })
}

test "a lone failure isn't part of a row that ended along with it" with scenarios {
  with_new_center(center => {
    center.recover_from(
      center.numbered(101, 105, :failed)
        + center.numbered(106, 106, :succeeded)
        + center.numbered(107, 107, :failed)
    )
    expect center.advice() == times(1, :job, rerun: false) + times(5, :node, rerun: true)
  })
}

test "ids are ordered as text, so the success 100 doesn't come between the failures 99 and 101"
    with scenarios {
  with_new_center(center => {
    center.recover_from(
      center.numbered(95, 99, :failed)
        + center.numbered(100, 100, :succeeded)
        + center.numbered(101, 101, :failed)
    )
    expect center.advice() == times(6, :node, rerun: true)
  })
}
