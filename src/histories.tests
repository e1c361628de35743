// Generated histories, with overlapping jobs and power cuts. The first tests set the service
// against the plain model in model.tests, and the rest say what must never happen.
import json
import random { Rng }
import ./answers { Answer }
import ./blame
import ./causes
import ./check_ins { CheckIn }
import ./cluster { at, Cluster, entries_of, job_between }
import ./health { Readings }
import ./job { Entry, Job, Malformed, Outcome }
import ./maintenance
import ./model { Model, Ran, Report, Stray }
import ./policy { Policy }
import ./spells
import ./standing { TestResult }
import ./state { key_of }
import ./voting

pub fn name_of(node: Int) -> Text { "n{node.zero_pad(2)}" }

pub fn job_of(run: Ran) -> Job {
  outcome: Outcome = if run.failed { :failed } else { :succeeded }
  job_between(run.id.zero_pad(4), "pipeline-{run.pipeline}", outcome, run.start, run.end)
}

// The service's cluster, holding what the model holds. It has judged nobody by it yet.
pub fn cluster_of(model: Model) -> Cluster {
  names = List.filled_by(model.nodes.size, name_of)
  var cluster = Cluster(names.map(name => name[..]))
  cluster.second = 1_000
  cluster.state.policy = model.policy
  for (from, until) in model.cuts { cluster.cut_power(from, until) }
  for run in model.runs { cluster.store(name_of(run.node), [job_of(run)]) }
  cluster
}

pub fn pick(edit rng: Rng, choices: [Int]) -> Int { choices[rng.below(choices.size)] }

// The sizes of cluster include those at which a sample begins to be asked.
fn draw_model(edit rng: Rng) -> Model {
  policy = Policy {
    max_quarantined: 50,
    required_clean_tests: pick(edit rng, [1, 1, 2, 3]),
    probation_jobs: pick(edit rng, [1, 2, 5]),
    failure_margin: pick(edit rng, [2, 2, 3, 5]),
    min_peers: pick(edit rng, [1, 1, 2, 3]),
    window_minutes: pick(edit rng, [1, 1, 2, 10]),
  }

  Model(policy, pick(edit rng, [1, 2, 3, 3, 4, 4, 5, 7, 10, 33, 34, 45]))
}

// A history with sick nodes, a bad release, bad inputs and power cuts. Its times are often
// multiples of ten or thirty seconds, so that they tie, and fall on the edges of windows.
fn draw_history(edit rng: Rng) -> Model {
  var model = draw_model(edit rng)
  tick = pick(edit rng, [1, 10, 30])
  for from in 0..300 by 100 {
    start = from + rng.below(50).round_up(tick)
    if rng.chance(0.25) { model.cuts.push((start, start + pick(edit rng, [1, 30]))) }
  }

  (sick_in_ten, bad_inputs_in_ten) = (pick(edit rng, [0, 1, 3]), pick(edit rng, [0, 0, 1, 4]))
  released_at = rng.below(300)
  mended_at = released_at + pick(edit rng, [0, 30, 100])
  for node in 0..model.nodes.size {
    is_sick = node == 0 or rng.below(10) < sick_in_ten
    for _ in 0..pick(edit rng, if node == 0 { [4, 10, 20, 70] } else { [0, 2, 4, 8] }) {
      (pipeline, start) = (pick(edit rng, [0, 0, 0, 1]), rng.below(300).round_up(tick))
      end = start + rng.below(pick(edit rng, [1, 20, 20, 200])).round_up(tick)
      failed = (is_sick and rng.chance(0.7))
        or (pipeline == 0 and released_at <= start < mended_at)
        or rng.below(10) < bad_inputs_in_ten

      model.runs.push(Ran { id: model.runs.size, node, pipeline, failed, start, end })
    }
  }

  model
}

test "in a cluster of any size, the nodes that are drained are those that the model drains" (
  seed: u64,
) {
  var rng = random.new(seed)
  for _ in 0..5 {
    model = draw_history(edit rng)
    var cluster = cluster_of(model)
    for node in 0..min(model.nodes.size, 5) {
      expect (cluster.ask(name_of(node)) == :drain) == model.has_failed_too_often(node)
    }
  }
}

fn draw_report(edit rng: Rng, finished: [Ran]) -> Report {
  Report {
    // A job may be reported late, or again.
    jobs: finished.filter(_ => rng.chance(0.7)),
    strays: Stray.all.filter(_ => rng.chance(0.04)),
    is_idle: rng.chance(0.8),
    is_hot: rng.chance(0.06),
    passed: if rng.chance(0.9) { rng.chance(0.85) } else { none },
  }
}

// An administrator may first begin or end the node's maintenance, and then it may check in.
data Turn { node: Int, maintenance: Bool? = none, report: Report? = none }
data Round { now: Int, turns: List<Turn> }

// Every thirty seconds, each node has a turn to report the history so far. `upkeep` is the chance
// that a turn begins or ends a maintenance.
fn draw_rounds(edit rng: Rng, history: Model, upkeep: F64) -> List<Round> {
  var rounds = List<Round>()
  for now in 30..=540 by 30 {
    var turns = List.filled_by(history.nodes.size, node => Turn { node })
    for edit turn in turns {
      if rng.chance(upkeep) { turn.maintenance = rng.chance(0.3) }
      if rng.chance(if turn.node < 5 { 0.9 } else { 0.3 }) {
        turn.report = draw_report(edit rng, history.jobs_on(turn.node).filter(it => it.end <= now))
      }
    }

    rounds.push(Round { now, turns })
  }

  rounds
}

fn entry_of(stray: Stray, now: Int) -> Entry {
  (start, end) = match stray {
    :from_the_future => (now, now + 61)
    :too_old => (-15 * 86_400, now - 14 * 86_400 - 1)
    :backward => (now + 62, now + 61)
    :malformed =>
      return :malformed(Malformed { sent: json.encode_raw(7), field: "", complaint: "" })
  }

  :job(job_of(Ran { id: 0, node: 0, pipeline: 0, failed: now % 60 == 0, start, end }))
}

fn check_in_of(report: Report, test_id: Text?, now: Int) -> CheckIn {
  CheckIn {
    running_jobs: if report.is_idle { 0 } else { 1 },
    jobs: entries_of(report.jobs.map(job_of)) + report.strays.map(it => entry_of(it, now)),
    readings: Readings { temperature_c: if report.is_hot { 91.0 } else { 90.0 } },
    test: report.passed.map(passed => TestResult { id: test_id else "unasked", passed }),
  }
}

// Begins or ends a maintenance, whether or not the node is in one.
fn Cluster.set_maintenance(edit self, node: Int, is_on: Bool) {
  name = name_of(node)
  if is_on {
    maintenance.begin(edit @state, name, at(@second))
  } else {
    maintenance.end(edit @state, name)
  }
}

test "as a history is reported, nodes and researchers are told what the model says" (seed: u64) {
  var rng = random.new(seed)
  history = draw_history(edit rng)
  policy = Policy { ..history.policy, max_quarantined: pick(edit rng, [0, 1, 2, 50]) }
  var model = Model(policy, history.nodes.size)
  var cluster = cluster_of(model), test_ids = List<Text?>.filled(model.nodes.size, none)
  var passed_ids = copy test_ids
  upkeep = [0.0, 0.15, 0.5][rng.below(3)]
  for Round { now, turns } in draw_rounds(edit rng, history, upkeep) {
    cluster.second = now
    for (from, until) in history.cuts {
      if model.cuts.has((from, until)) or rng.chance(0.7) { continue }
      model.cuts.push((from, until))
      cluster.cut_power(from, until)
    }

    for turn in turns {
      node = turn.node
      if turn.maintenance is some(is_on) {
        cluster.set_maintenance(node, is_on)
        if is_on { model.begin_maintenance(node) } else { model.end_maintenance(node) }
      }

      expect cluster.state.held_automatically() == model.places_taken()
      var report = turn.report else continue
      var sent = check_in_of(report, test_ids[node], now)
      if report.passed is none and passed_ids[node] is some(id) {
        (report.fails_latest_pass, sent.test) = (true, TestResult { id, passed: false })
      }

      if report.passed == true { passed_ids[node] = test_ids[node] }

      // If the check-in is sent again, its test isn't a new one.
      for news in [report, Report { ..report, passed: none }].first_items(pick(edit rng, [
        1, 1, 2,
      ])) {
        answer = cluster.send(name_of(node), sent)
        expect answer.new_jobs == model.check_in(node, news, now)
        expect answer.instruction == model.nodes[node].instruction()
        slowed_since = model.nodes[node].slowed_since
        expect answer.pace_minutes == slowed_since.map(_ => policy.pace_minutes)
        expect cluster.state.nodes.get(name_of(node))?.slowed_since == slowed_since.map(at)
        test_ids[node] = answer.test_id
      }

      for second in 0..now by 5 {
        expect spells.was_sick(cluster.state, name_of(node), at(second))
          == model.was_sick(node, second)
      }
    }

    for failure in rng.sample(model.runs.filter(it => it.failed), 2) {
      (name, job) = (name_of(failure.node), job_of(failure))
      expect causes.cause_of(cluster.state, name, job) == model.cause(failure)
      expect cluster.state.slowed_failures.has(key_of(name, job))
        == model.nodes[failure.node].in_bursts.has(failure)
    }
  }
}

// A history of three pipelines, in which some nodes break for good.
fn draw_breakdown(edit rng: Rng) -> Model {
  var model = draw_history(edit rng)
  model.policy.max_quarantined = 0
  model.policy.quick_seconds = pick(edit rng, [1, 10, 30, 3_600])
  (broke_at, broken_in_ten) = (rng.below(200), pick(edit rng, [0, 2, 3, 5]))
  is_broken = List.filled_by(model.nodes.size, node => node == 0 or rng.below(10) < broken_in_ten)
  share_moved = [0.0, 0.5, 1.0][rng.below(3)]
  for edit run in model.runs {
    if rng.chance(share_moved) { run.pipeline = rng.below(3) }
    if is_broken[run.node] and run.start >= broke_at { run.failed = true }
  }

  model
}

test "in a cluster of any size, the nodes that are slowed are those that the model slows" (
  seed: u64,
) {
  var rng = random.new(seed)
  for _ in 0..3 {
    model = draw_breakdown(edit rng)
    var cluster = cluster_of(model)
    for node in 0..min(model.nodes.size, 5) {
      expect cluster.is_slowed(name_of(node)) == model.is_slowed(node)
    }
  }
}

test "a poll's shortcuts change the outcome of no vote" (seed: u64) {
  var rng = random.new(seed)
  model = draw_breakdown(edit rng)
  state = cluster_of(model).state
  for burst in model.jobs_on(0).filter(it => it.failed).chunks(pick(edit rng, [1, 1, 5, 70])) {
    var poll = voting.Poll(state, name_of(0), burst.map(job_of))
    for run in reverse burst {
      question = voting.Question.all[rng.below(2)]
      votes = poll.votes(state, job_of(run), question)
      expect blame.works_elsewhere(votes, model.policy.min_peers) == model.counts(run)
      if question == :warns { expect blame.warns(votes) == model.is_warning(run) }
    }
  }
}

test "slowing changes no instruction, status or spell" (seed: u64) {
  var rng = random.new(seed)
  history = draw_breakdown(edit rng)
  policy = Policy { ..history.policy, max_quarantined: pick(edit rng, [0, 1, 50]) }
  var cluster = cluster_of(Model { ..history, policy, runs: [] })
  var unslowed =
    cluster_of(Model { ..history, policy: Policy { ..policy, pace_minutes: 0 }, runs: [] })
  var test_ids = List<Text?>.filled(history.nodes.size, none)
  upkeep = [0.0, 0.15][rng.below(2)]
  for Round { now, turns } in draw_rounds(edit rng, history, upkeep) {
    (cluster.second, unslowed.second) = (now, now)
    for turn in turns {
      node = turn.node
      if turn.maintenance is some(is_on) {
        cluster.set_maintenance(node, is_on)
        unslowed.set_maintenance(node, is_on)
      }

      report = turn.report else continue
      (name, sent) = (name_of(node), check_in_of(report, test_ids[node], now))
      answer = cluster.send(name, sent)
      expect unslowed.send(name, sent) == Answer { ..answer, pace_minutes: none }
      expect unslowed.state.nodes.get(name)?.standing == cluster.state.nodes.get(name)?.standing
      test_ids[node] = answer.test_id
    }

    expect unslowed.state.spells.all().to_list() == cluster.state.spells.all().to_list()
  }
}

test "a pipeline that breaks slows no node, whichever reports first" (seed: u64) {
  var rng = random.new(seed)
  history = draw_breakdown(edit rng)
  (broke_at, kills_running_jobs) = (rng.below(300), rng.chance(0.5))
  var cluster = cluster_of(Model { ..history, runs: [] })
  for run in rng.sample(history.runs, history.runs.size) {
    failed =
      run.pipeline == 0 and (if kills_running_jobs { run.end } else { run.start }) >= broke_at
    sent = CheckIn { running_jobs: 1, jobs: entries_of([job_of(Ran { ..run, failed })]) }
    expect cluster.send(name_of(run.node), sent).pace_minutes is none
  }
}

test "the jobs that a power cut killed change nothing that anyone else is told" (seed: u64) {
  var rng = random.new(seed)
  for _ in 0..5 {
    var history = draw_history(edit rng)
    from = rng.below(300)
    until = from + pick(edit rng, [1, 10, 30])
    history.cuts = [(from, until)]

    // Nothing ends well while the power is off.
    for edit run in history.runs {
      if from <= run.end <= until { run.failed = true }
    }

    spared = history.runs.filter(it => not it.failed or it.end < from or it.start > until)
    var cluster = cluster_of(history), without = cluster_of(Model { ..history, runs: spared })
    for node in 0..min(history.nodes.size, 5) {
      expect cluster.ask(name_of(node)) == without.ask(name_of(node))
    }

    for failure in rng.sample(spared.filter(it => it.failed), 10) {
      (node, job) = (name_of(failure.node), job_of(failure))
      expect causes.cause_of(cluster.state, node, job) == causes.cause_of(without.state, node, job)
    }
  }
}
