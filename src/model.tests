// Generated histories, with overlapping jobs and power cuts, set against a plain model of the rules
// in README.md. The model has no indexes or shortcuts, and calls none of the real code.
import random { Rng }
import ./blame { Cause }
import ./check_ins { CheckIn }
import ./cluster { at, Cluster }
import ./evidence
import ./job { Job, Outcome }
import ./policy { Policy }
import ./state { row_of, Spell }

type Host = a | b | c | d
type Pipeline = rnaseq | sarek
type Second = Int where 0 <= it <= 150
type Length = Int where 0 <= it <= 40
data Drawn { host: Host, pipeline: Pipeline, start: Second, length: Length, is_unusual: Bool }
type History = List<Drawn> where it.size <= 30
data Ran { host: Host, job: Job }

const window = 1m
const margin = 2

fn ran(number: Int, drawn: Drawn, outcome: Outcome) -> Ran {
  job = Job {
    id: number.zero_pad(2),
    pipeline: drawn.pipeline.name,
    researcher: "ann",
    outcome,
    started_at: at(drawn.start),
    finished_at: at(drawn.start + drawn.length),
  }

  Ran { host: drawn.host, job }
}

fn new_site() -> Cluster {
  var site = Cluster(["a", "b", "c", "d"])
  site.second = 200
  site.state.policy.window_minutes = 1
  site.state.policy.failure_margin = margin
  site.state.policy.min_peers = 1
  site
}

fn Cluster.is_drained_by(edit self, host: Host, jobs: [Job]) -> Bool {
  @send(host.name, CheckIn { running_jobs: 1, jobs }).instruction == :drain
}

data Model { runs: List<Ran>, cut: (Moment, Moment)? }

fn Model.jobs_on(self, host: Host) -> List<Job> {
  @runs.filter(it => it.host == host).map(it => it.job).sorted_by(it => it.finished_at)
}

fn Model.is_lost(self, run: Job) -> Bool {
  @cut is some((from, until))
    and run.outcome == :failed
    and run.started_at <= until
    and run.finished_at >= from
}

// Whether every job of the pipeline failed, of those that began from the one job to the other.
fn Model.share_stretch(self, one: Job, other: Job) -> Bool {
  (from, through) = (min(one.started_at, other.started_at), max(one.started_at, other.started_at))
  @runs.all(it => {
    it.job.pipeline != one.pipeline
      or it.job.outcome == :failed
      or not (from <= it.job.started_at <= through)
  })
}

// Returns how many other nodes passed and failed, and whether one that passed did so afterward.
fn Model.votes(self, failure: Job, counts_stretch: Bool) -> (Int, Int, Bool) {
  var passed = 0, failed = 0, has_passed_since = false
  time = failure.finished_at
  for host in [Host.b, :c, :d] {
    runs = @jobs_on(host).filter(it => it.pipeline == failure.pipeline)
    onward = runs.filter(it => it.finished_at >= time)
    in_flight = onward.find_where(
      it => it.outcome == :failed or it.started_at >= failure.started_at
    ) else onward.size

    previous = runs
      .filter(it => it.finished_at < time)
      .last_items(1)
      .filter(it => it.finished_at >= time - window and not @is_lost(it))
      .map(it => {
        since = runs
          .filter(run => run.outcome == :succeeded and it.started_at < run.started_at < time)
          .sorted_by(run => run.started_at)
          .last_items(1)
          .filter(run => run.finished_at >= it.finished_at)

        since.first() else it
      })

    next = onward[in_flight..].first_items(1)
      .filter(it => it.started_at <= time + window and not @is_lost(it))

    in_stretch = runs
      .filter(it => counts_stretch and @share_stretch(failure, it) and not @is_lost(it))
      .filter(
        it => it.finished_at >= failure.started_at - window and it.started_at <= time + window
      )

    seen = previous + onward[..in_flight] + next + in_stretch
    if seen.any(it => it.outcome == :failed) {
      failed += 1
    } else if not seen.is_empty() {
      passed += 1
      if not next.is_empty() { has_passed_since = true }
    }
  }

  (passed, failed, has_passed_since)
}

test "a node is drained when the model says so" (own: History, others: History, cut: Second?) {
  // Node a mostly fails and the others mostly succeed, so that both answers come up.
  var runs = List<Ran>()
  for drawn in own {
    outcome: Outcome = if drawn.is_unusual and drawn.length % 2 == 1 { :succeeded } else { :failed }
    runs.push(ran(runs.size, Drawn { ..drawn, host: :a }, outcome))
  }

  for drawn in others.filter(it => it.host != :a) {
    outcome: Outcome = if drawn.is_unusual and drawn.length % 4 == 1 { :failed } else { :succeeded }
    runs.push(ran(runs.size, drawn, outcome))
  }

  model = Model { runs, cut: cut.map(second => (at(second), at(second + 10))) }
  var lead = 0, is_suspect = false, has_seen_broken_pipeline = false
  for run in model.jobs_on(:a).reversed().filter(it => not model.is_lost(it)) {
    if run.outcome == :succeeded {
      lead -= 1
      continue
    }

    (passed, failed, has_passed_since) = model.votes(run, counts_stretch: true)
    if has_passed_since and passed * 3 > (passed + failed) * 2 { lead += 1 }
    if lead >= margin { is_suspect = true }
    (near_passed, near_failed, _) = model.votes(run, counts_stretch: false)
    if not is_suspect and near_failed >= max(near_passed, 1) { has_seen_broken_pipeline = true }
  }

  var site = new_site()
  if cut is some(second) { site.cut_power(second, until: second + 10) }
  for host in [Host.b, :c, :d] { _ = site.is_drained_by(host, model.jobs_on(host)) }
  is_drained = site.is_drained_by(:a, model.jobs_on(:a))

  // The service may also excuse what came just before a failure of a broken pipeline.
  expect is_drained == is_suspect or (has_seen_broken_pipeline and not is_drained)
}

test "a pipeline that breaks drains no node, in whatever order its jobs are reported" (
  history: History,
  broke_at: Second,
  kills_running_jobs: Bool,
) {
  var site = new_site()
  for number, drawn in history {
    is_hit = drawn.start + (if kills_running_jobs { drawn.length } else { 0 }) >= broke_at
    run = ran(number, drawn, if is_hit { :failed } else { :succeeded })
    expect not site.is_drained_by(run.host, [run.job])
    expect Host.all.all(host => not site.is_drained_by(host, []))
  }
}

// The tests below say what must never happen, and know nothing of votes. They draw from a seed,
// since they need busier histories than generated lists give.
data Timeline { rng: Rng, nodes: List<Text>, runs: List<(Text, Job)> = [] }

fn Timeline.new(seed: u64) -> Timeline {
  var rng = random.new(seed)
  nodes = List.filled_by([3, 3, 4, 5, 8, 40][rng.below(6)], i => "n{i}")
  Timeline { rng, nodes }
}

// Adds a job that begins in these seconds, and takes no longer than one of `lengths`.
fn Timeline.add(
  edit self,
  node: Str,
  outcome: Outcome,
  from: Int,
  through: Int,
  lengths: [Int] = [1, 20, 200],
) -> Job {
  start = @rng.between(from, through)
  longest = lengths[@rng.below(lengths.size)]
  job = Job {
    id: "{@runs.size}",
    pipeline: "rnaseq",
    researcher: "ann",
    outcome,
    started_at: at(start),
    finished_at: at(start + @rng.between(0, longest)),
  }

  @runs.push((node, job))
  job
}

// A cluster that has stored the whole history, and has judged nobody by it yet.
fn Timeline.site(self) -> Cluster {
  var site = Cluster(@nodes.map(name => name[..]))
  site.second = 1_000
  site.state.policy = Policy { ..new_site().state.policy, max_quarantined: @nodes.size }
  for (node, job) in @runs {
    (key, run) = row_of(node, job)
    site.state.runs.insert(key, run)
  }

  site
}

test "a stretch in which every job failed counts against no node, whatever else ran" (seed: u64) {
  for round in 0..10 {
    var timeline = Timeline(seed +% u64(round))
    end = 200 + [0, 20, 20, 150][timeline.rng.below(4)]
    for node in copy timeline.nodes {
      for _ in 0..timeline.rng.between(1, 4) { _ = timeline.add(node, :failed, 200, end) }

      // Only the other nodes fail outside the stretch, so n0 has nothing else against it.
      for (from, through) in [(100, 199), (195, 199), (end + 1, end + 5), (end + 1, end + 100)] {
        outcome: Outcome = if node != "n0" and timeline.rng.chance(0.1) {
          :failed
        } else {
          :succeeded
        }

        if timeline.rng.chance(0.7) { _ = timeline.add(node, outcome, from, through) }
      }
    }

    var site = timeline.site()
    cut = timeline.rng.between(150, 500)
    site.cut_power(cut, until: cut + 3)
    lost = Model { runs: [], cut: (at(cut), at(cut + 3)) }
    sick = timeline.nodes[1..].filter(_ => timeline.rng.chance(0.4))
    for node in sick {
      site.state.spells.put((node, at(0)), Spell { reason: :bad_readings })
    }

    // The window may be taken from either end of a slow failure.
    is_from_start = timeline.rng.chance(0.5)
    var may_count = 0
    for (node, failure) in timeline.runs {
      if node != "n0" or failure.outcome == :succeeded or lost.is_lost(failure) { continue }
      from = (if is_from_start { failure.started_at } else { failure.finished_at }) - window
      near = timeline.runs.filter(((other, run)) => {
        other != node
          and run.finished_at >= from
          and run.started_at <= failure.finished_at + window
          and not lost.is_lost(run)
      })

      hit = near.filter(((_, run)) => at(200) <= run.started_at <= at(end)).map(it => it.0)
      if not near.all(((other, _)) => hit.has(other)) {
        may_count += 1
      } else if hit.any(other => not sick.has(other)) {
        expect evidence.cause_of(site.state, node, failure) == Cause.pipeline
      }
    }

    if timeline.rng.chance(0.5) {
      _ = site.state.nodes.update("n0", node => { node.standing = :on_probation(successes: 0) })
    }

    if may_count < margin { expect site.ask("n0") != :drain }
  }
}

test "a sick node is drained if the others have succeeded since they last failed" (seed: u64) {
  for round in 0..10 {
    var timeline = Timeline(seed +% u64(round))
    for node in timeline.nodes[1..].map(name => copy name) {
      var last_failed = 190
      for _ in 0..timeline.rng.between(0, 3) {
        failure = timeline.add(node, :failed, 100, 199, lengths: [0, 20])
        last_failed = max(last_failed, (failure.finished_at - at(0)).seconds())
      }

      _ = timeline.add(node, :succeeded, 100, 220)
      _ = timeline.add(node, :succeeded, last_failed + 1, 220)
    }

    // Node n0 may also have met the others' trouble, in a job that ends at any time.
    if timeline.rng.chance(0.5) { _ = timeline.add("n0", :failed, 150, 199, lengths: [100]) }
    for _ in 0..margin { _ = timeline.add("n0", :failed, 221, 230, lengths: [0, 20]) }
    _ = timeline.add("n1", :succeeded, 251, 260)

    var site = timeline.site()
    site.state.policy.window_minutes = 5
    expect site.ask("n0") == :drain
  }
}
