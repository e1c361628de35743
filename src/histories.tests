// Generated histories, with overlapping jobs and power cuts. The first tests set the service
// against the plain model in model.tests, and the rest say what must never happen.
import json
import random { Rng }
import ./answers { Answer }
import ./blame { Cause }
import ./causes
import ./check_ins { CheckIn }
import ./cluster { at, Cluster, entries_of, job_between }
import ./health { Readings }
import ./job { Entry, Job, Malformed, Outcome }
import ./maintenance
import ./model { Model, Ran, Report, Stray }
import ./policy { Policy }
import ./spells
import ./standing { TestResult }
import ./state { key_of, Spell }
import ./voting

type Host = a | b | c | d
type Pipeline = rnaseq | sarek
type Second = Int where 0 <= it <= 150
type Length = Int where 0 <= it <= 40
data Drawn { host: Host, pipeline: Pipeline, start: Second, length: Length, is_unusual: Bool }
type History = List<Drawn> where it.size <= 30

const window = 1m
const margin = 2

fn ran(id: Int, drawn: Drawn, failed: Bool) -> Ran {
  (start, end) = (drawn.start, drawn.start + drawn.length)
  Ran { id, node: Int(drawn.host), pipeline: Int(drawn.pipeline), failed, start, end }
}

fn name_of(node: Int) -> Text { "n{node.zero_pad(2)}" }

fn job_of(run: Ran) -> Job {
  outcome: Outcome = if run.failed { :failed } else { :succeeded }
  job_between(run.id.zero_pad(4), "pipeline-{run.pipeline}", outcome, run.start, run.end)
}

fn new_cluster() -> Cluster {
  var cluster = Cluster(["a", "b", "c", "d"])
  cluster.second = 200
  cluster.state.policy.window_minutes = 1
  cluster.state.policy.failure_margin = margin
  cluster.state.policy.min_peers = 1
  cluster
}

fn Cluster.is_drained_by(edit self, host: Host, jobs: [Job]) -> Bool {
  @send(host.name, CheckIn { running_jobs: 1, jobs: entries_of(jobs) }).instruction == :drain
}

// The service's cluster, holding what the model holds. It has judged nobody by it yet.
fn cluster_of(model: Model) -> Cluster {
  names = List.filled_by(model.nodes.size, name_of)
  var cluster = Cluster(names.map(name => name[..]))
  cluster.second = 1_000
  cluster.state.policy = model.policy
  for (from, until) in model.cuts { cluster.cut_power(from, until) }
  for run in model.runs { cluster.store(name_of(run.node), [job_of(run)]) }
  cluster
}

test "a node is drained just when the model says so" (own: History, others: History, cut: Second?) {
  var model = Model(new_cluster().state.policy, Host.all.size)
  if cut is some(second) { model.cuts.push((second, second + 10)) }

  // Node a mostly fails and the others mostly succeed, so that both answers come up.
  for drawn in own {
    failed = not (drawn.is_unusual and drawn.length % 2 == 1)
    model.runs.push(ran(model.runs.size, Drawn { ..drawn, host: :a }, failed))
  }

  for drawn in others.filter(it => it.host != :a) {
    model.runs.push(ran(model.runs.size, drawn, failed: drawn.is_unusual and drawn.length % 4 == 1))
  }

  var cluster = cluster_of(model)
  expect (cluster.ask(name_of(0)) == :drain) == model.has_failed_too_often(0)
}

fn pick(edit rng: Rng, choices: [Int]) -> Int { choices[rng.below(choices.size)] }

// The sizes of cluster include those at which a sample begins to be asked.
fn draw_model(edit rng: Rng) -> Model {
  policy = Policy {
    max_quarantined: 50,
    required_clean_tests: pick(edit rng, [1, 1, 2, 3]),
    probation_jobs: pick(edit rng, [1, 2, 5]),
    failure_margin: pick(edit rng, [2, 2, 3, 5]),
    min_peers: pick(edit rng, [1, 1, 2, 3]),
    window_minutes: pick(edit rng, [1, 1, 2, 10]),
  }

  Model(policy, pick(edit rng, [1, 2, 3, 3, 4, 4, 5, 7, 10, 33, 34, 45]))
}

// A history with sick nodes, a bad release, bad inputs and power cuts. Its times are often
// multiples of ten or thirty seconds, so that they tie, and fall on the edges of windows.
fn draw_history(edit rng: Rng) -> Model {
  var model = draw_model(edit rng)
  tick = pick(edit rng, [1, 10, 30])
  for from in 0..300 by 100 {
    start = from + rng.below(50).round_up(tick)
    if rng.chance(0.25) { model.cuts.push((start, start + pick(edit rng, [1, 30]))) }
  }

  (sick_in_ten, bad_inputs_in_ten) = (pick(edit rng, [0, 1, 3]), pick(edit rng, [0, 0, 1, 4]))
  released_at = rng.below(300)
  mended_at = released_at + pick(edit rng, [0, 30, 100])
  for node in 0..model.nodes.size {
    is_sick = node == 0 or rng.below(10) < sick_in_ten
    for _ in 0..pick(edit rng, if node == 0 { [4, 10, 20, 70] } else { [0, 2, 4, 8] }) {
      (pipeline, start) = (pick(edit rng, [0, 0, 0, 1]), rng.below(300).round_up(tick))
      end = start + rng.below(pick(edit rng, [1, 20, 20, 200])).round_up(tick)
      failed = (is_sick and rng.chance(0.7))
        or (pipeline == 0 and released_at <= start < mended_at)
        or rng.below(10) < bad_inputs_in_ten

      model.runs.push(Ran { id: model.runs.size, node, pipeline, failed, start, end })
    }
  }

  model
}

test "in a cluster of any size, the nodes that are drained are those that the model drains" (
  seed: u64,
) {
  var rng = random.new(seed)
  for _ in 0..5 {
    model = draw_history(edit rng)
    var cluster = cluster_of(model)
    for node in 0..min(model.nodes.size, 5) {
      expect (cluster.ask(name_of(node)) == :drain) == model.has_failed_too_often(node)
    }
  }
}

fn draw_report(edit rng: Rng, finished: [Ran]) -> Report {
  Report {
    // A job may be reported late, or again.
    jobs: finished.filter(_ => rng.chance(0.7)),
    strays: Stray.all.filter(_ => rng.chance(0.04)),
    is_idle: rng.chance(0.8),
    is_hot: rng.chance(0.06),
    passed: if rng.chance(0.9) { rng.chance(0.85) } else { none },
  }
}

// An administrator may first begin or end the node's maintenance, and then it may check in.
data Turn { node: Int, maintenance: Bool? = none, report: Report? = none }
data Round { now: Int, turns: List<Turn> }

// Every thirty seconds, each node has a turn to report the history so far. `upkeep` is the chance
// that a turn begins or ends a maintenance.
fn draw_rounds(edit rng: Rng, history: Model, upkeep: F64) -> List<Round> {
  var rounds = List<Round>()
  for now in 30..=540 by 30 {
    var turns = List.filled_by(history.nodes.size, node => Turn { node })
    for edit turn in turns {
      if rng.chance(upkeep) { turn.maintenance = rng.chance(0.3) }
      if rng.chance(if turn.node < 5 { 0.9 } else { 0.3 }) {
        turn.report = draw_report(edit rng, history.jobs_on(turn.node).filter(it => it.end <= now))
      }
    }

    rounds.push(Round { now, turns })
  }

  rounds
}

fn entry_of(stray: Stray, now: Int) -> Entry {
  (start, end) = match stray {
    :from_the_future => (now, now + 61)
    :too_old => (-15 * 86_400, now - 14 * 86_400 - 1)
    :backward => (now + 62, now + 61)
    :malformed =>
      return :malformed(Malformed { sent: json.encode_raw(7), field: "", complaint: "" })
  }

  :job(job_of(Ran { id: 0, node: 0, pipeline: 0, failed: now % 60 == 0, start, end }))
}

fn check_in_of(report: Report, test_id: Text?, now: Int) -> CheckIn {
  CheckIn {
    running_jobs: if report.is_idle { 0 } else { 1 },
    jobs: entries_of(report.jobs.map(job_of)) + report.strays.map(it => entry_of(it, now)),
    readings: Readings { temperature_c: if report.is_hot { 91.0 } else { 90.0 } },
    test: report.passed.map(passed => TestResult { id: test_id else "unasked", passed }),
  }
}

// Begins or ends a maintenance, whether or not the node is in one.
fn Cluster.set_maintenance(edit self, node: Int, is_on: Bool) {
  name = name_of(node)
  if is_on {
    maintenance.begin(edit @state, name, at(@second))
  } else {
    maintenance.end(edit @state, name)
  }
}

test "as a history is reported, nodes and researchers are told what the model says" (seed: u64) {
  var rng = random.new(seed)
  history = draw_history(edit rng)
  policy = Policy { ..history.policy, max_quarantined: pick(edit rng, [0, 1, 2, 50]) }
  var model = Model(policy, history.nodes.size)
  var cluster = cluster_of(model), test_ids = List<Text?>.filled(model.nodes.size, none)
  var passed_ids = copy test_ids
  upkeep = [0.0, 0.15, 0.5][rng.below(3)]
  for Round { now, turns } in draw_rounds(edit rng, history, upkeep) {
    cluster.second = now
    for (from, until) in history.cuts {
      if model.cuts.has((from, until)) or rng.chance(0.7) { continue }
      model.cuts.push((from, until))
      cluster.cut_power(from, until)
    }

    for turn in turns {
      node = turn.node
      if turn.maintenance is some(is_on) {
        cluster.set_maintenance(node, is_on)
        if is_on { model.begin_maintenance(node) } else { model.end_maintenance(node) }
      }

      expect cluster.state.held_automatically() == model.places_taken()
      var report = turn.report else continue
      var sent = check_in_of(report, test_ids[node], now)
      if report.passed is none and passed_ids[node] is some(id) {
        (report.fails_latest_pass, sent.test) = (true, TestResult { id, passed: false })
      }

      if report.passed == true { passed_ids[node] = test_ids[node] }

      // If the check-in is sent again, its test isn't a new one.
      for news in [report, Report { ..report, passed: none }].first_items(pick(edit rng, [
        1, 1, 2,
      ])) {
        answer = cluster.send(name_of(node), sent)
        expect answer.new_jobs == model.check_in(node, news, now)
        expect answer.instruction == model.nodes[node].instruction()
        slowed_since = model.nodes[node].slowed_since
        expect answer.pace_minutes == slowed_since.map(_ => policy.pace_minutes)
        expect cluster.state.nodes.get(name_of(node))?.slowed_since == slowed_since.map(at)
        test_ids[node] = answer.test_id
      }

      for second in 0..now by 5 {
        expect spells.was_sick(cluster.state, name_of(node), at(second))
          == model.was_sick(node, second)
      }
    }

    for failure in rng.sample(model.runs.filter(it => it.failed), 2) {
      (name, job) = (name_of(failure.node), job_of(failure))
      expect causes.cause_of(cluster.state, name, job) == model.cause(failure)
      expect cluster.state.slowed_failures.has(key_of(name, job))
        == model.nodes[failure.node].in_bursts.has(failure)
    }
  }
}

// A history of three pipelines, in which some nodes break for good.
fn draw_breakdown(edit rng: Rng) -> Model {
  var model = draw_history(edit rng)
  model.policy.max_quarantined = 0
  model.policy.quick_seconds = pick(edit rng, [1, 10, 30, 3_600])
  (broke_at, broken_in_ten) = (rng.below(200), pick(edit rng, [0, 2, 3, 5]))
  is_broken = List.filled_by(model.nodes.size, node => node == 0 or rng.below(10) < broken_in_ten)
  share_moved = [0.0, 0.5, 1.0][rng.below(3)]
  for edit run in model.runs {
    if rng.chance(share_moved) { run.pipeline = rng.below(3) }
    if is_broken[run.node] and run.start >= broke_at { run.failed = true }
  }

  model
}

test "in a cluster of any size, the nodes that are slowed are those that the model slows" (
  seed: u64,
) {
  var rng = random.new(seed)
  for _ in 0..3 {
    model = draw_breakdown(edit rng)
    var cluster = cluster_of(model)
    for node in 0..min(model.nodes.size, 5) {
      expect cluster.is_slowed(name_of(node)) == model.is_slowed(node)
    }
  }
}

test "a poll's shortcuts change the outcome of no vote" (seed: u64) {
  var rng = random.new(seed)
  model = draw_breakdown(edit rng)
  state = cluster_of(model).state
  for burst in model.jobs_on(0).filter(it => it.failed).chunks(pick(edit rng, [1, 1, 5, 70])) {
    var poll = voting.Poll(state, name_of(0), burst.map(job_of))
    for run in reverse burst {
      question = voting.Question.all[rng.below(2)]
      votes = poll.votes(state, job_of(run), question)
      expect blame.works_elsewhere(votes, model.policy.min_peers) == model.counts(run)
      if question == :warns { expect blame.warns(votes) == model.is_warning(run) }
    }
  }
}

test "slowing changes no instruction, status or spell" (seed: u64) {
  var rng = random.new(seed)
  history = draw_breakdown(edit rng)
  policy = Policy { ..history.policy, max_quarantined: pick(edit rng, [0, 1, 50]) }
  var cluster = cluster_of(Model { ..history, policy, runs: [] })
  var unslowed =
    cluster_of(Model { ..history, policy: Policy { ..policy, pace_minutes: 0 }, runs: [] })
  var test_ids = List<Text?>.filled(history.nodes.size, none)
  upkeep = [0.0, 0.15][rng.below(2)]
  for Round { now, turns } in draw_rounds(edit rng, history, upkeep) {
    (cluster.second, unslowed.second) = (now, now)
    for turn in turns {
      node = turn.node
      if turn.maintenance is some(is_on) {
        cluster.set_maintenance(node, is_on)
        unslowed.set_maintenance(node, is_on)
      }

      report = turn.report else continue
      (name, sent) = (name_of(node), check_in_of(report, test_ids[node], now))
      answer = cluster.send(name, sent)
      expect unslowed.send(name, sent) == Answer { ..answer, pace_minutes: none }
      expect unslowed.state.nodes.get(name)?.standing == cluster.state.nodes.get(name)?.standing
      test_ids[node] = answer.test_id
    }

    expect unslowed.state.spells.all().to_list() == cluster.state.spells.all().to_list()
  }
}

test "a pipeline that breaks slows no node, whichever reports first" (seed: u64) {
  var rng = random.new(seed)
  history = draw_breakdown(edit rng)
  (broke_at, kills_running_jobs) = (rng.below(300), rng.chance(0.5))
  var cluster = cluster_of(Model { ..history, runs: [] })
  for run in rng.sample(history.runs, history.runs.size) {
    failed =
      run.pipeline == 0 and (if kills_running_jobs { run.end } else { run.start }) >= broke_at
    sent = CheckIn { running_jobs: 1, jobs: entries_of([job_of(Ran { ..run, failed })]) }
    expect cluster.send(name_of(run.node), sent).pace_minutes is none
  }
}

test "a pipeline that breaks drains no node, in whatever order its jobs are reported" (
  history: History,
  broke_at: Second,
  kills_running_jobs: Bool,
) {
  var cluster = new_cluster()
  for number, drawn in history {
    is_hit = drawn.start + (if kills_running_jobs { drawn.length } else { 0 }) >= broke_at
    expect not cluster.is_drained_by(drawn.host, [job_of(ran(number, drawn, failed: is_hit))])
    expect Host.all.all(host => not cluster.is_drained_by(host, []))
  }
}

// The tests below say what must never happen, and know nothing of votes. They draw from a seed,
// since they need busier histories than generated lists give.
data Timeline { rng: Rng, nodes: List<Text>, runs: List<(Text, Job)> = [] }

fn Timeline.new(seed: u64) -> Timeline {
  var rng = random.new(seed)
  nodes = List.filled_by([3, 3, 4, 5, 8, 40][rng.below(6)], i => "n{i}")
  Timeline { rng, nodes }
}

// Adds a job that begins in these seconds, and takes no longer than one of `lengths`.
fn Timeline.add(
  edit self,
  node: Str,
  outcome: Outcome,
  from: Int,
  through: Int,
  lengths: [Int] = [1, 20, 200],
  pipeline: Str = "rnaseq",
) -> Job {
  start = @rng.between(from, through)
  longest = lengths[@rng.below(lengths.size)]
  job = job_between("{@runs.size}", pipeline, outcome, start, start + @rng.between(0, longest))
  @runs.push((node, job))
  job
}

// A cluster that has stored the whole history, and has judged nobody by it yet.
fn Timeline.cluster(self) -> Cluster {
  var cluster = Cluster(@nodes.map(name => name[..]))
  cluster.second = 1_000
  cluster.state.policy = Policy { ..new_cluster().state.policy, max_quarantined: @nodes.size }
  for (node, job) in @runs { cluster.store(node, [job]) }
  cluster
}

fn is_lost(run: Job, cut: Int) -> Bool {
  run.outcome == :failed and run.started_at <= at(cut + 3) and run.finished_at >= at(cut)
}

test "a stretch in which every job failed counts against no node, whatever else ran" (seed: u64) {
  for round in 0..10 {
    var timeline = Timeline(seed +% u64(round))
    end = 200 + [0, 20, 20, 150][timeline.rng.below(4)]
    for node in copy timeline.nodes {
      for _ in 0..timeline.rng.between(1, 4) { _ = timeline.add(node, :failed, 200, end) }

      // Only the other nodes fail outside the stretch, so n0 has nothing else against it.
      for (from, through) in [(100, 199), (195, 199), (end + 1, end + 5), (end + 1, end + 100)] {
        outcome: Outcome = if node != "n0" and timeline.rng.chance(0.1) {
          :failed
        } else {
          :succeeded
        }

        if timeline.rng.chance(0.7) { _ = timeline.add(node, outcome, from, through) }
      }
    }

    var cluster = timeline.cluster()
    cut = timeline.rng.between(150, 500)
    cluster.cut_power(cut, until: cut + 3)
    sick = timeline.nodes[1..].filter(_ => timeline.rng.chance(0.4))
    for node in sick {
      cluster.state.spells.put((node, at(0)), Spell { reason: :bad_readings })
    }

    // The window may be taken from either end of a slow failure.
    is_from_start = timeline.rng.chance(0.5)
    var may_count = 0
    for (node, failure) in timeline.runs {
      if node != "n0" or failure.outcome == :succeeded or is_lost(failure, cut) { continue }
      from = (if is_from_start { failure.started_at } else { failure.finished_at }) - window
      near = timeline.runs.filter(((other, run)) => {
        other != node
          and run.finished_at >= from
          and run.started_at <= failure.finished_at + window
          and not is_lost(run, cut)
      })

      hit = near.filter(((_, run)) => at(200) <= run.started_at <= at(end)).map(it => it.0)
      if not near.all(((other, _)) => hit.has(other)) {
        may_count += 1
      } else if hit.any(other => not sick.has(other)) {
        expect causes.cause_of(cluster.state, node, failure) == Cause.pipeline
      }
    }

    if timeline.rng.chance(0.5) {
      _ = cluster.state.nodes.update("n0", node => { node.standing = :on_probation(successes: 0) })
    }

    if may_count < margin { expect cluster.ask("n0") != :drain }
  }
}

test "a sick node is drained if the others have succeeded since they last failed" (seed: u64) {
  for round in 0..10 {
    var timeline = Timeline(seed +% u64(round))
    for node in timeline.nodes[1..].map(name => copy name) {
      var last_failed = 190
      for _ in 0..timeline.rng.between(0, 3) {
        failure = timeline.add(node, :failed, 100, 199, lengths: [0, 20])
        last_failed = max(last_failed, (failure.finished_at - at(0)).seconds())
      }

      _ = timeline.add(node, :succeeded, 100, 220)
      _ = timeline.add(node, :succeeded, last_failed + 1, 220)
    }

    // Node n0 may also have met the others' trouble, in a job that ends at any time.
    if timeline.rng.chance(0.5) { _ = timeline.add("n0", :failed, 150, 199, lengths: [100]) }
    for _ in 0..margin { _ = timeline.add("n0", :failed, 221, 230, lengths: [0, 20]) }
    _ = timeline.add("n1", :succeeded, 251, 260)

    var cluster = timeline.cluster()
    cluster.state.policy.window_minutes = 5
    expect cluster.ask("n0") == :drain
  }
}

// The cluster once these nodes have overheated, some time after the last job.
fn Timeline.overheated(self, hot: [Text]) -> Cluster {
  var cluster = @cluster()
  for node in hot { _ = cluster.ask(node) }
  cluster.second += 10
  for node in hot {
    _ = cluster.send(node, CheckIn { running_jobs: 0, readings: Readings { temperature_c: 99.0 } })
  }

  cluster
}

test "no failure is put down to a node because a pipeline once failed everywhere" (seed: u64) {
  for round in 0..5 {
    var timeline = Timeline(seed +% u64(round))
    for node in copy timeline.nodes {
      for from in [0, 700] {
        for _ in 0..timeline.rng.between(0, 4) {
          failed = node == "n0" and timeline.rng.chance(0.4)
          _ = timeline.add(node, if failed { :failed } else { :succeeded }, from, from + 60, [20])
        }
      }
    }

    share = [0.0, 0.5, 1.0][timeline.rng.below(3)]
    hot = timeline.nodes.filter(_ => timeline.rng.chance(share))
    pipeline = if timeline.rng.chance(0.5) { "rnaseq" } else { "sarek" }

    // One node may have run the pipeline just before it broke, and not while it was broken.
    spared = if timeline.nodes.size > 3 and timeline.rng.chance(0.5) { "n3" } else { "" }
    if spared != "" {
      _ = timeline.add(spared, :succeeded, 380, 399, lengths: [20], pipeline)
    }

    without = timeline.overheated(hot)
    for node in timeline.nodes.filter(name => name != spared) {
      for _ in 0..timeline.rng.between(1, 6) {
        _ = timeline.add(node, :failed, 400, 430, lengths: [20], pipeline)
      }
    }

    cluster = timeline.overheated(hot)
    for (node, run) in timeline.runs {
      if run.outcome == :failed and causes.cause_of(cluster.state, node, run) == :node {
        expect causes.cause_of(without.state, node, run) == Cause.node
      }

      if spells.was_sick(cluster.state, node, run.finished_at) {
        expect spells.was_sick(without.state, node, run.finished_at)
      }
    }
  }
}

test "the jobs that a power cut killed change nothing that anyone else is told" (seed: u64) {
  var rng = random.new(seed)
  for _ in 0..5 {
    var history = draw_history(edit rng)
    from = rng.below(300)
    until = from + pick(edit rng, [1, 10, 30])
    history.cuts = [(from, until)]

    // Nothing ends well while the power is off.
    for edit run in history.runs {
      if from <= run.end <= until { run.failed = true }
    }

    spared = history.runs.filter(it => not it.failed or it.end < from or it.start > until)
    var cluster = cluster_of(history), without = cluster_of(Model { ..history, runs: spared })
    for node in 0..min(history.nodes.size, 5) {
      expect cluster.ask(name_of(node)) == without.ask(name_of(node))
    }

    for failure in rng.sample(spared.filter(it => it.failed), 10) {
      (node, job) = (name_of(failure.node), job_of(failure))
      expect causes.cause_of(cluster.state, node, job) == causes.cause_of(without.state, node, job)
    }
  }
}

test "a node that mostly fails is drained, however long the others' jobs take" (seed: u64) {
  var timeline = Timeline(seed)
  length = [0, 30, 150, 400][timeline.rng.below(4)]
  for node in timeline.nodes[1..].map(name => copy name) {
    for start in 0..=(950 - length) by 50 {
      timeline.runs.push(
        (node, job_between("{start}", "rnaseq", :succeeded, start, start + length))
      )
    }
  }

  share = [0.0, 0.05, 0.2][timeline.rng.below(3)]
  pipeline = if timeline.rng.chance(0.5) { "rnaseq" } else { "fastqc" }
  for second in 0..950 {
    if timeline.rng.chance(share) {
      _ = timeline.add("n0", :succeeded, second, second, lengths: [0], pipeline)
    } else {
      _ = timeline.add("n0", :failed, second, second, lengths: [0])
    }
  }

  var cluster = timeline.cluster()
  expect cluster.ask("n0") == :drain
}

test "jobs that began after a failure's window don't change its cause" (seed: u64) {
  for round in 0..10 {
    var timeline = Timeline(seed +% u64(round))
    failure = timeline.add("n0", :failed, 100, 100, lengths: [0])
    others = timeline.nodes[1..].map(name => copy name)
    for node in others {
      outcome: Outcome = if timeline.rng.chance(0.2) { :failed } else { :succeeded }
      _ = timeline.add(node, outcome, 50, 160, lengths: [20, 500])
    }

    cause = causes.cause_of(timeline.cluster().state, "n0", failure)
    for node in others {
      for _ in 0..timeline.rng.between(0, 3) {
        outcome: Outcome = if timeline.rng.chance(0.5) { :failed } else { :succeeded }
        _ = timeline.add(node, outcome, 161, 300)
      }
    }

    expect causes.cause_of(timeline.cluster().state, "n0", failure) == cause
  }
}

test "of a node's runs that were overtaken, the first to end is its run just after" (seed: u64) {
  var timeline = Timeline { rng: random.new(seed), nodes: ["n0", "n1", "n2"] }
  failure = timeline.add("n0", :failed, 100, 100, lengths: [0])
  _ = timeline.add("n1", :succeeded, 101, 101, lengths: [0])

  // These begin within the window, and end in any order after one that began beyond it.
  _ = timeline.add("n2", each(Outcome.all), 161, 170, lengths: [20])
  ends = timeline.rng.sample(List.filled_by(700, i => 200 + i), timeline.rng.between(2, 5))
  good_end = pick(edit timeline.rng, ends)
  for end in ends {
    outcome: Outcome = if end == good_end { :succeeded } else { :failed }
    started_at = at(timeline.rng.between(102, 160))
    timeline.runs.push(("n2", Job { ..failure, outcome, started_at, finished_at: at(end) }))
  }

  expect causes.cause_of(timeline.cluster().state, "n0", failure)
    == if ends.min() == good_end { Cause.job } else { Cause.pipeline }
}

test "jobs that end together get the causes that they would if they ended in the order of their ids" (
  seed: u64,
) {
  var rng = random.new(seed), tied = Timeline { rng: random.new(seed), nodes: ["n0", "n1"] }
  for pipeline in ["rnaseq", "sarek"] { _ = tied.add("n1", :succeeded, 110, 110, [0], pipeline) }
  var apart = copy tied
  last_second = 100 + rng.below(4)
  for _ in 0..30 {
    outcome: Outcome = if rng.chance(0.7) { :failed } else { :succeeded }
    pipeline = if rng.chance(0.8) { "rnaseq" } else { "sarek" }
    _ = tied.add("n0", outcome, 100, last_second, [0], pipeline)
  }

  jobs = tied.runs[2..].map(it => it.1).sorted_by(it => it.id[..])
  moved =
    List.filled_by(jobs.size, i => Job { ..jobs[i], finished_at: jobs[i].finished_at + 1ms * i })
  for job in moved { apart.runs.push(("n0", job)) }

  var together = tied.cluster().state, in_order = apart.cluster().state
  together.policy.failure_margin = rng.between(2, 6)
  in_order.policy = together.policy
  for i, job in jobs {
    if job.outcome == :succeeded { continue }
    expect causes.cause_of(together, "n0", job) == causes.cause_of(in_order, "n0", moved[i])
  }
}
