import ./check_ins { CheckIn }
import ./cluster { at, Cluster }
import ./health { Readings }
import ./job { Outcome }

const out_of_disk = CheckIn { running_jobs: 0, readings: Readings { free_disk_mb: 0 } }

fn Cluster.was_sick(self, name: Str, second: Int) -> Bool { was_sick(@state, name, at(second)) }

test "a spell runs from the first of the failures to the end of the quarantine" {
  var site = Cluster(["a", "b", "c"])
  _ = site.run("a", "rnaseq", :failed)  // at second 10, and long before the trouble
  _ = site.run("a", "rnaseq", :succeeded, times: 9)
  _ = site.run("a", "rnaseq", :failed, times: 300)  // from second 110
  _ = site.run("a", "rnaseq", :succeeded)
  _ = site.run("a", "rnaseq", :failed, times: 10)
  for name in ["b", "c"] { _ = site.run(name, "rnaseq", :succeeded) }
  expect site.ask("a") == :drain
  site.repair("a")

  expect not site.was_sick("a", 109) and site.was_sick("a", 110)
  expect site.was_sick("a", site.second) and not site.was_sick("a", site.second + 1)
  expect not site.was_sick("b", 110)
}

test "a suspect that there's no room for has a spell, from its previous check-in" {
  var site = Cluster(["a"])
  site.state.policy.max_quarantined = 0
  for (second, is_full) in [(100, false), (200, true), (300, false), (400, false), (500, true)] {
    site.second = second
    expect site.send(
      "a",
      if is_full { out_of_disk } else { CheckIn { running_jobs: 0 } },
    ).instruction == :work
  }

  expect [100, 300, 400, 9_000].all(second => site.was_sick("a", second))
  expect not site.was_sick("a", each(99, 301, 399))
}

test "jobs that were lost to a power cut don't take a spell back to it" {
  var site = Cluster(["a"])
  site.cut_power(0, until: 299)
  _ = site.run("a", "rnaseq", :failed, times: 30)
  _ = site.run("a", "rnaseq", :succeeded, times: 10)  // until second 400
  site.second = 460
  expect site.send("a", out_of_disk).instruction == :drain
  expect not site.was_sick("a", 399) and site.was_sick("a", 400)
}

test "a spell goes back to a failure unless any of its run was in a power cut" {
  var site = Cluster(["a"])
  (from, until, is_lost) =
    each((90, 99, false), (90, 100, true), (110, 120, true), (111, 120, false))
  for (start, end) in [(0, 10), (from, until), (900, 999)] { site.cut_power(start, end) }
  site.second = 100
  _ = site.run("a", "rnaseq", :failed)  // until second 110
  site.second = 200
  expect site.ask("a") == :work and site.send("a", out_of_disk).instruction == :drain
  expect site.was_sick("a", 110) != is_lost
}

test "a flood of failures takes a spell back unless its pipeline was failing everywhere" {
  var site = Cluster(["a", "b"])
  site.state.policy.window_minutes = 1_440
  (times, elsewhere) = (each(1, 900), each(Outcome.failed, :succeeded))
  _ = site.run("b", "rnaseq", elsewhere)
  for _ in 0..3 { _ = site.run("a", "rnaseq", :failed, times) }  // from second 20
  site.second += 10
  expect site.ask("a") == :work and site.send("a", out_of_disk).instruction == :drain
  expect site.was_sick("a", 20) == (elsewhere == :succeeded)
}
