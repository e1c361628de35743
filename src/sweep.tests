import server/scenarios { day, move_clock, wait }
import ./cluster { at, Cluster }
import ./scenes { finished, new_node, new_researcher, send_jobs, signed_in, with_server }

const one_day = 86_400

test "a sweep removes old jobs a batch at a time, and spells once they've long been over" {
  var cluster = Cluster(["a", "b", "c"])
  _ = cluster.run("a", "rnaseq", :failed, times: 5)
  for name in ["b", "c"] { _ = cluster.run(name, "rnaseq", :succeeded) }
  expect cluster.ask("a") == :drain

  sweep(edit cluster.state, at(15 * one_day), max_rows: 100)
  expect cluster.state.runs.size() == 7
  sweep(edit cluster.state, at(16 * one_day), max_rows: 6)
  expect cluster.state.runs.size() == 1
  sweep(edit cluster.state, at(16 * one_day), max_rows: 6)
  expect cluster.state.runs.size() == 0 and cluster.state.spells.size() == 1

  cluster.repair("a")
  sweep(edit cluster.state, at(16 * one_day), max_rows: 6)
  expect cluster.state.spells.size() == 0
}

test "a slowed node's failures are forgotten along with their jobs" {
  var cluster = Cluster(["a", "b"])
  for pipeline in ["rnaseq", "sarek"] {
    _ = cluster.run("b", pipeline, :succeeded)
    _ = cluster.run("a", pipeline, :failed, times: 5)
  }

  sweep(edit cluster.state, at(15 * one_day), max_rows: 100)
  expect cluster.state.slowed_failures.size() == 10
  sweep(edit cluster.state, at(16 * one_day), max_rows: 100)
  expect cluster.state.slowed_failures.size() == 0
}

test "a pipeline that once failed everywhere doesn't count as its runs age" {
  var cluster = Cluster(["a", "b", "c"])
  for name in ["b", "c", "a"] { _ = cluster.run(name, "rnaseq", :failed, times: 5) }
  for name in ["b", "c"] { _ = cluster.run(name, "rnaseq", :succeeded) }
  for days in [14, 15] {
    for second in 0..200 by 5 {
      cluster.second = days * one_day + second
      sweep(edit cluster.state, at(cluster.second), max_rows: 100)
      expect cluster.ask("a") == :work
    }
  }
}

test "a failure is listed for fourteen days, and is later removed" with scenarios {
  with_server(() => {
    admin = signed_in("root")
    ann = new_researcher(admin, "ann")
    node = new_node(admin, "a")
    failure = finished("1", "rnaseq", :failed, ago: day * 14 - 1h)
    _ = send_jobs(node, [failure])
    expect ann.get("/failures").int_at("failures.size") == 1
    move_clock(2h)
    expect ann.get("/failures").int_at("failures.size") == 0

    // With the clock put back, the job is taken as new.
    move_clock(day)
    wait(2m)
    move_clock(-day - 2h)
    expect send_jobs(node, [failure]).int_at("new_jobs") == 1
  })
}
