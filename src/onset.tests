import random { Rng }
import ./check_ins { CheckIn }
import ./cluster { at, Cluster, entries_of, job_between, out_of_disk }
import ./job { Outcome }
import ./spells

test "jobs that were lost to a power cut don't take a spell back to it" {
  var cluster = Cluster(["a"])
  cluster.cut_power(0, until: 299)
  _ = cluster.run("a", "rnaseq", :failed, times: 30)
  _ = cluster.run("a", "rnaseq", :succeeded, times: 10)  // until second 400
  cluster.second = 460
  expect cluster.send("a", out_of_disk).instruction == :drain
  expect not cluster.was_sick("a", 399) and cluster.was_sick("a", 400)
}

test "a spell goes back to a failure unless any of its run was in a power cut" {
  var cluster = Cluster(["a"])
  (from, until, is_lost) =
    each((90, 99, false), (90, 100, true), (110, 120, true), (111, 120, false))
  for (start, end) in [(0, 10), (from, until), (900, 999)] { cluster.cut_power(start, end) }
  cluster.second = 100
  _ = cluster.run("a", "rnaseq", :failed)  // until second 110
  cluster.second = 200
  expect cluster.ask("a") == :work and cluster.send("a", out_of_disk).instruction == :drain
  expect cluster.was_sick("a", 110) != is_lost
}

test "a flood of failures takes a spell back unless its pipeline was failing everywhere" {
  var cluster = Cluster(["a", "b"])
  cluster.state.policy.window_minutes = 1_440
  (times, elsewhere) = (each(1, 900), each(Outcome.failed, :succeeded))
  _ = cluster.run("b", "rnaseq", elsewhere)
  for _ in 0..3 { _ = cluster.run("a", "rnaseq", :failed, times) }  // from second 20
  cluster.second += 10
  expect cluster.ask("a") == :work and cluster.send("a", out_of_disk).instruction == :drain
  expect cluster.was_sick("a", 20) == (elsewhere == :succeeded)
}

// Up to 9,000 jobs in the order that they ended, by second 9,000. They come in runs that mostly
// fail or mostly succeed, and many end together.
fn draw_backlog(edit rng: Rng) -> List<Job> {
  var jobs = List<Job>()
  (at_once, longest) = ([1, 7, 400][rng.below(3)], [10, 1_500, 1_500][rng.below(3)])
  for _ in 0..6 {
    pipeline = if rng.chance(0.2) { "broken" } else { "rnaseq" }
    (share, most) = if rng.chance(0.75) { (0.9, longest) } else { (0.1, 40) }
    for _ in 0..rng.between(most / 2, most) {
      failed = pipeline == "broken" or rng.chance(share)
      (id, second) = (jobs.size.zero_pad(4), jobs.size / at_once)
      outcome: Outcome = if failed { :failed } else { :succeeded }
      jobs.push(job_between(id, pipeline, outcome, second, second))
    }
  }

  jobs
}

// When a is sick from, if it runs out of disk now.
fn Cluster.fall_sick(edit self) -> Moment {
  expect @send("a", out_of_disk).instruction == :drain
  spells.sick_since(@state, "a", at(@second)) else panic("a node that's drained is sick")
}

test "in whatever order a backlog comes, a node is sick from as early as if it had come in time" (
  seed: u64,
) {
  set_time_limit(120s)
  var rng = random.new(seed), in_time = Cluster(["a", "b"])
  jobs = draw_backlog(edit rng)
  in_time.second = 9_000
  in_time.state.policy.window_minutes = [1, 1_440][rng.below(2)]
  in_time.store("b", [in_time.next_job("rnaseq", :succeeded), in_time.next_job("broken", :failed)])
  cut = rng.below(3_000)
  in_time.cut_power(cut, until: cut + 50)

  // Latest first, earliest first, or shuffled. The successes may all come together, at any point.
  (direction, blur) = ([-1, -1, 0, 1][rng.below(4)], [1, 200][rng.below(2)])
  together: Int? = if rng.chance(0.5) { rng.below(jobs.size) } else { none }
  places = List.filled_by(jobs.size, i => {
    place = if jobs[i].outcome is :succeeded { together else i } else { i }
    direction * place + rng.below(if direction == 0 { jobs.size } else { blur })
  })

  sent = List.filled_by(jobs.size, i => i).sorted_by(i => places[i]).map(i => jobs[i])
  known = rng.below(30)
  in_time.store("a", sent[..known])
  var late = copy in_time
  var earliest = late.fall_sick()
  for batch in sent[known..].chunks(jobs.size / 9 + 1) {
    late.second += 60
    _ = late.send("a", CheckIn { running_jobs: 1, jobs: entries_of(batch) })

    in_time.store("a", batch)
    var twin = copy in_time
    earliest = min(earliest, twin.fall_sick())
    expect spells.sick_since(late.state, "a", at(late.second)) == earliest
  }
}

// Sends jobs of a's that all ended at this second, and returns when it's then sick from.
fn Cluster.report(edit self, count: Size, outcome: Outcome, second: Int) -> Moment? {
  jobs = List.filled_by(count, i => job_between("{outcome} {i}", "rnaseq", outcome, second, second))
  _ = @send("a", CheckIn { running_jobs: 1, jobs: entries_of(jobs) })
  spells.sick_since(@state, "a", at(@second))
}

test "successes that ended along with a flood of failures still stop a spell from going back" {
  var cluster = Cluster(["a"])
  cluster.second = 1_000
  successes = each(19, 20)
  cluster.store("a", List.filled_by(4_000, i => Job {
    ..cluster.next_job("rnaseq", if i < successes { :succeeded } else { :failed }),
    id: i.zero_pad(4),
    started_at: at(500),
    finished_at: at(500),
  }))

  expect cluster.fall_sick() == at(500)
  expect cluster.report(30, :failed, 100) == at(if successes == 20 { 500 } else { 100 })
}

test "a spell is dated only by the jobs that had ended when it was found, on the node's own clock" {
  var cluster = Cluster(["a"])
  cluster.second = 1_000
  is_known = each(true, false)
  if is_known { _ = cluster.report(20, :succeeded, 1_030) }
  _ = cluster.fall_sick()
  _ = cluster.report(20, :succeeded, 1_030)
  expect cluster.report(5, :failed, 100) == at(if is_known { 1_000 } else { 100 })
}

test "late failures don't take a spell back into the one before" {
  var cluster = Cluster(["a"])
  cluster.state.policy.max_quarantined = 0
  for (second, is_full) in [(100, true), (200, false), (300, false), (400, true)] {
    cluster.second = second
    _ = cluster.send("a", if is_full { out_of_disk } else { CheckIn { running_jobs: 0 } })
  }

  expect cluster.report(5, :failed, 50) == at(200)
  expect cluster.was_sick("a", 100) and not cluster.was_sick("a", 99)
}
