// Each of these tests lays out one situation on a timeline, draws the details, and says what must
// come of it. They know nothing of votes or of the model, so they can't share their mistakes.
import random { Rng }
import ./blame { Cause }
import ./causes
import ./check_ins { CheckIn }
import ./cluster { at, Cluster, job_between }
import ./health { Readings }
import ./histories { pick }
import ./job { Job, Outcome }
import ./policy { Policy }
import ./spells
import ./state { Spell }

const window = 1m
const margin = 2

data Timeline { rng: Rng, nodes: List<Text>, runs: List<(Text, Job)> = [] }

fn Timeline.new(seed: u64) -> Timeline {
  var rng = random.new(seed)
  nodes = List.filled_by([3, 3, 4, 5, 8, 40][rng.below(6)], i => "n{i}")
  Timeline { rng, nodes }
}

// Adds a job that begins in these seconds, and takes no longer than one of `lengths`.
fn Timeline.add(
  edit self,
  node: Str,
  outcome: Outcome,
  from: Int,
  through: Int,
  lengths: [Int] = [1, 20, 200],
  pipeline: Str = "rnaseq",
) -> Job {
  start = @rng.between(from, through)
  longest = lengths[@rng.below(lengths.size)]
  job = job_between("{@runs.size}", pipeline, outcome, start, start + @rng.between(0, longest))
  @runs.push((node, job))
  job
}

// A cluster that has stored the whole history, and has judged nobody by it yet.
fn Timeline.cluster(self) -> Cluster {
  var cluster = Cluster(@nodes.map(name => name[..]))
  cluster.second = 1_000
  cluster.state.policy = Policy {
    max_quarantined: @nodes.size,
    failure_margin: margin,
    min_peers: 1,
    window_minutes: 1,
  }

  for (node, job) in @runs { cluster.store(node, [job]) }
  cluster
}

fn is_lost(run: Job, cut: Int) -> Bool {
  run.outcome == :failed and run.started_at <= at(cut + 3) and run.finished_at >= at(cut)
}

test "a stretch in which every job failed counts against no node, whatever else ran" (seed: u64) {
  for round in 0..10 {
    var timeline = Timeline(seed +% u64(round))
    end = 200 + [0, 20, 20, 150][timeline.rng.below(4)]
    for node in copy timeline.nodes {
      for _ in 0..timeline.rng.between(1, 4) { _ = timeline.add(node, :failed, 200, end) }

      // Only the other nodes fail outside the stretch, so n0 has nothing else against it.
      for (from, through) in [(100, 199), (195, 199), (end + 1, end + 5), (end + 1, end + 100)] {
        outcome: Outcome = if node != "n0" and timeline.rng.chance(0.1) {
          :failed
        } else {
          :succeeded
        }

        if timeline.rng.chance(0.7) { _ = timeline.add(node, outcome, from, through) }
      }
    }

    var cluster = timeline.cluster()
    cut = timeline.rng.between(150, 500)
    cluster.cut_power(cut, until: cut + 3)
    sick = timeline.nodes[1..].filter(_ => timeline.rng.chance(0.4))
    for node in sick {
      cluster.state.spells.put((node, at(0)), Spell { reason: :bad_readings })
    }

    // The window may be taken from either end of a slow failure.
    is_from_start = timeline.rng.chance(0.5)
    var may_count = 0
    for (node, failure) in timeline.runs {
      if node != "n0" or failure.outcome == :succeeded or is_lost(failure, cut) { continue }
      from = (if is_from_start { failure.started_at } else { failure.finished_at }) - window
      near = timeline.runs.filter(((other, run)) => {
        other != node
          and run.finished_at >= from
          and run.started_at <= failure.finished_at + window
          and not is_lost(run, cut)
      })

      hit = near.filter(((_, run)) => at(200) <= run.started_at <= at(end)).map(it => it.0)
      if not near.all(((other, _)) => hit.has(other)) {
        may_count += 1
      } else if hit.any(other => not sick.has(other)) {
        expect causes.cause_of(cluster.state, node, failure) == Cause.pipeline
      }
    }

    if timeline.rng.chance(0.5) {
      _ = cluster.state.nodes.update("n0", node => { node.standing = :on_probation(successes: 0) })
    }

    if may_count < margin { expect cluster.ask("n0") != :drain }
  }
}

test "a sick node is drained if the others have succeeded since they last failed" (seed: u64) {
  for round in 0..10 {
    var timeline = Timeline(seed +% u64(round))
    for node in timeline.nodes[1..].map(name => copy name) {
      var last_failed = 190
      for _ in 0..timeline.rng.between(0, 3) {
        failure = timeline.add(node, :failed, 100, 199, lengths: [0, 20])
        last_failed = max(last_failed, (failure.finished_at - at(0)).seconds())
      }

      _ = timeline.add(node, :succeeded, 100, 220)
      _ = timeline.add(node, :succeeded, last_failed + 1, 220)
    }

    // Node n0 may also have met the others' trouble, in a job that ends at any time.
    if timeline.rng.chance(0.5) { _ = timeline.add("n0", :failed, 150, 199, lengths: [100]) }
    for _ in 0..margin { _ = timeline.add("n0", :failed, 221, 230, lengths: [0, 20]) }
    _ = timeline.add("n1", :succeeded, 251, 260)

    var cluster = timeline.cluster()
    cluster.state.policy.window_minutes = 5
    expect cluster.ask("n0") == :drain
  }
}

// The cluster once these nodes have overheated, some time after the last job.
fn Timeline.overheated(self, hot: [Text]) -> Cluster {
  var cluster = @cluster()
  for node in hot { _ = cluster.ask(node) }
  cluster.second += 10
  for node in hot {
    _ = cluster.send(node, CheckIn { running_jobs: 0, readings: Readings { temperature_c: 99.0 } })
  }

  cluster
}

test "no failure is put down to a node because a pipeline once failed everywhere" (seed: u64) {
  for round in 0..5 {
    var timeline = Timeline(seed +% u64(round))
    for node in copy timeline.nodes {
      for from in [0, 700] {
        for _ in 0..timeline.rng.between(0, 4) {
          failed = node == "n0" and timeline.rng.chance(0.4)
          _ = timeline.add(node, if failed { :failed } else { :succeeded }, from, from + 60, [20])
        }
      }
    }

    share = [0.0, 0.5, 1.0][timeline.rng.below(3)]
    hot = timeline.nodes.filter(_ => timeline.rng.chance(share))
    pipeline = if timeline.rng.chance(0.5) { "rnaseq" } else { "sarek" }

    // One node may have run the pipeline just before it broke, and not while it was broken.
    spared = if timeline.nodes.size > 3 and timeline.rng.chance(0.5) { "n3" } else { "" }
    if spared != "" {
      _ = timeline.add(spared, :succeeded, 380, 399, lengths: [20], pipeline)
    }

    without = timeline.overheated(hot)
    for node in timeline.nodes.filter(name => name != spared) {
      for _ in 0..timeline.rng.between(1, 6) {
        _ = timeline.add(node, :failed, 400, 430, lengths: [20], pipeline)
      }
    }

    cluster = timeline.overheated(hot)
    for (node, run) in timeline.runs {
      if run.outcome == :failed and causes.cause_of(cluster.state, node, run) == :node {
        expect causes.cause_of(without.state, node, run) == Cause.node
      }

      if spells.was_sick(cluster.state, node, run.finished_at) {
        expect spells.was_sick(without.state, node, run.finished_at)
      }
    }
  }
}

test "a node that mostly fails is drained, however long the others' jobs take" (seed: u64) {
  var timeline = Timeline(seed)
  length = [0, 30, 150, 400][timeline.rng.below(4)]
  for node in timeline.nodes[1..].map(name => copy name) {
    for start in 0..=(950 - length) by 50 {
      timeline.runs.push(
        (node, job_between("{start}", "rnaseq", :succeeded, start, start + length))
      )
    }
  }

  share = [0.0, 0.05, 0.2][timeline.rng.below(3)]
  pipeline = if timeline.rng.chance(0.5) { "rnaseq" } else { "fastqc" }
  for second in 0..950 {
    if timeline.rng.chance(share) {
      _ = timeline.add("n0", :succeeded, second, second, lengths: [0], pipeline)
    } else {
      _ = timeline.add("n0", :failed, second, second, lengths: [0])
    }
  }

  var cluster = timeline.cluster()
  expect cluster.ask("n0") == :drain
}

test "jobs that began after a failure's window don't change its cause" (seed: u64) {
  for round in 0..10 {
    var timeline = Timeline(seed +% u64(round))
    failure = timeline.add("n0", :failed, 100, 100, lengths: [0])
    others = timeline.nodes[1..].map(name => copy name)
    for node in others {
      outcome: Outcome = if timeline.rng.chance(0.2) { :failed } else { :succeeded }
      _ = timeline.add(node, outcome, 50, 160, lengths: [20, 500])
    }

    cause = causes.cause_of(timeline.cluster().state, "n0", failure)
    for node in others {
      for _ in 0..timeline.rng.between(0, 3) {
        outcome: Outcome = if timeline.rng.chance(0.5) { :failed } else { :succeeded }
        _ = timeline.add(node, outcome, 161, 300)
      }
    }

    expect causes.cause_of(timeline.cluster().state, "n0", failure) == cause
  }
}

test "of a node's runs that were overtaken, the first to end is its run just after" (seed: u64) {
  var timeline = Timeline { rng: random.new(seed), nodes: ["n0", "n1", "n2"] }
  failure = timeline.add("n0", :failed, 100, 100, lengths: [0])
  _ = timeline.add("n1", :succeeded, 101, 101, lengths: [0])

  // These begin within the window, and end in any order after one that began beyond it.
  _ = timeline.add("n2", each(Outcome.all), 161, 170, lengths: [20])
  ends = timeline.rng.sample(List.filled_by(700, i => 200 + i), timeline.rng.between(2, 5))
  good_end = pick(edit timeline.rng, ends)
  for end in ends {
    outcome: Outcome = if end == good_end { :succeeded } else { :failed }
    started_at = at(timeline.rng.between(102, 160))
    timeline.runs.push(("n2", Job { ..failure, outcome, started_at, finished_at: at(end) }))
  }

  expect causes.cause_of(timeline.cluster().state, "n0", failure)
    == if ends.min() == good_end { Cause.job } else { Cause.pipeline }
}

test "jobs that end together get the causes that they would if they ended in the order of their ids" (
  seed: u64,
) {
  var rng = random.new(seed), tied = Timeline { rng: random.new(seed), nodes: ["n0", "n1"] }
  for pipeline in ["rnaseq", "sarek"] { _ = tied.add("n1", :succeeded, 110, 110, [0], pipeline) }
  var apart = copy tied
  last_second = 100 + rng.below(4)
  for _ in 0..30 {
    outcome: Outcome = if rng.chance(0.7) { :failed } else { :succeeded }
    pipeline = if rng.chance(0.8) { "rnaseq" } else { "sarek" }
    _ = tied.add("n0", outcome, 100, last_second, [0], pipeline)
  }

  jobs = tied.runs[2..].map(it => it.1).sorted_by(it => it.id[..])
  moved =
    List.filled_by(jobs.size, i => Job { ..jobs[i], finished_at: jobs[i].finished_at + 1ms * i })
  for job in moved { apart.runs.push(("n0", job)) }

  var together = tied.cluster().state, in_order = apart.cluster().state
  together.policy.failure_margin = rng.between(2, 6)
  in_order.policy = together.policy
  for i, job in jobs {
    if job.outcome == :succeeded { continue }
    expect causes.cause_of(together, "n0", job) == causes.cause_of(in_order, "n0", moved[i])
  }
}
