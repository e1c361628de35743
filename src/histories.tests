// Helpers that draw a history of overlapping jobs and power cuts, held in a `Model`, and that store
// or report it in a `Cluster`.
import json
import random { Rng }
import ./check_ins { CheckIn }
import ./cluster { Cluster, entries_of, job_between }
import ./health { Readings }
import ./job { Entry, Job, Malformed, Outcome }
import ./model { Model, Ran, Report, Stray }
import ./policy { Policy }
import ./standing { TestResult }

pub fn name_of(node: Int) -> Text { "n{node.zero_pad(2)}" }

pub fn job_of(run: Ran) -> Job {
  outcome: Outcome = if run.failed { :failed } else { :succeeded }
  job_between(run.id.zero_pad(4), "pipeline-{run.pipeline}", outcome, run.start, run.end)
}

// The service's cluster, holding what the model holds. It has judged nobody by it yet.
pub fn cluster_of(model: Model) -> Cluster {
  names = List.filled_by(model.nodes.size, name_of)
  var cluster = Cluster(names.map(name => name[..]))
  cluster.second = 1_000
  cluster.state.policy = model.policy
  for (from, until) in model.cuts { cluster.cut_power(from, until) }
  for run in model.runs { cluster.store(name_of(run.node), [job_of(run)]) }
  cluster
}

pub fn pick(edit rng: Rng, choices: [Int]) -> Int { choices[rng.below(choices.size)] }

// The sizes of cluster include those at which a sample begins to be asked.
fn draw_model(edit rng: Rng) -> Model {
  policy = Policy {
    max_quarantined: 50,
    required_clean_tests: pick(edit rng, [1, 1, 2, 3]),
    probation_jobs: pick(edit rng, [1, 2, 5]),
    failure_margin: pick(edit rng, [2, 2, 3, 5]),
    min_peers: pick(edit rng, [1, 1, 2, 3]),
    window_minutes: pick(edit rng, [1, 1, 2, 10]),
  }

  Model(policy, pick(edit rng, [1, 2, 3, 3, 4, 4, 5, 7, 10, 33, 34, 45]))
}

// A history with sick nodes, a bad release, bad inputs and power cuts. Its times are often
// multiples of ten or thirty seconds, so that they tie, and fall on the edges of windows.
pub fn draw_history(edit rng: Rng) -> Model {
  var model = draw_model(edit rng)
  tick = pick(edit rng, [1, 10, 30])
  for from in 0..300 by 100 {
    start = from + rng.below(50).round_up(tick)
    if rng.chance(0.25) { model.cuts.push((start, start + pick(edit rng, [1, 30]))) }
  }

  (sick_in_ten, bad_inputs_in_ten) = (pick(edit rng, [0, 1, 3]), pick(edit rng, [0, 0, 1, 4]))
  released_at = rng.below(300)
  mended_at = released_at + pick(edit rng, [0, 30, 100])
  for node in 0..model.nodes.size {
    is_sick = node == 0 or rng.below(10) < sick_in_ten
    for _ in 0..pick(edit rng, if node == 0 { [4, 10, 20, 70] } else { [0, 2, 4, 8] }) {
      (pipeline, start) = (pick(edit rng, [0, 0, 0, 1]), rng.below(300).round_up(tick))
      end = start + rng.below(pick(edit rng, [1, 20, 20, 200])).round_up(tick)
      failed = (is_sick and rng.chance(0.7))
        or (pipeline == 0 and released_at <= start < mended_at)
        or rng.below(10) < bad_inputs_in_ten

      model.runs.push(Ran { id: model.runs.size, node, pipeline, failed, start, end })
    }
  }

  model
}

// A history of three pipelines, in which some nodes break for good.
pub fn draw_breakdown(edit rng: Rng) -> Model {
  var model = draw_history(edit rng)
  model.policy.max_quarantined = 0
  model.policy.quick_seconds = pick(edit rng, [1, 10, 30, 3_600])
  (broke_at, broken_in_ten) = (rng.below(200), pick(edit rng, [0, 2, 3, 5]))
  is_broken = List.filled_by(model.nodes.size, node => node == 0 or rng.below(10) < broken_in_ten)
  share_moved = [0.0, 0.5, 1.0][rng.below(3)]
  for edit run in model.runs {
    if rng.chance(share_moved) { run.pipeline = rng.below(3) }
    if is_broken[run.node] and run.start >= broke_at { run.failed = true }
  }

  model
}

fn draw_report(edit rng: Rng, finished: [Ran]) -> Report {
  Report {
    // A job may be reported late, or again.
    jobs: finished.filter(_ => rng.chance(0.7)),
    strays: Stray.all.filter(_ => rng.chance(0.04)),
    is_idle: rng.chance(0.8),
    is_hot: rng.chance(0.06),
    passed: if rng.chance(0.9) { rng.chance(0.85) } else { none },
  }
}

// An administrator may first begin or end the node's maintenance, and then it may check in.
pub data Turn { node: Int, maintenance: Bool? = none, report: Report? = none }
pub data Round { now: Int, turns: List<Turn> }

// Every thirty seconds, each node has a turn to report the history so far. `upkeep` is the chance
// that a turn begins or ends a maintenance.
pub fn draw_rounds(edit rng: Rng, history: Model, upkeep: F64) -> List<Round> {
  var rounds = List<Round>()
  for now in 30..=540 by 30 {
    var turns = List.filled_by(history.nodes.size, node => Turn { node })
    for edit turn in turns {
      if rng.chance(upkeep) { turn.maintenance = rng.chance(0.3) }
      if rng.chance(if turn.node < 5 { 0.9 } else { 0.3 }) {
        turn.report = draw_report(edit rng, history.jobs_on(turn.node).filter(it => it.end <= now))
      }
    }

    rounds.push(Round { now, turns })
  }

  rounds
}

fn entry_of(stray: Stray, now: Int) -> Entry {
  (start, end) = match stray {
    :from_the_future => (now, now + 61)
    :too_old => (-15 * 86_400, now - 14 * 86_400 - 1)
    :backward => (now + 62, now + 61)
    :malformed =>
      return :malformed(Malformed { sent: json.encode_raw(7), field: "", complaint: "" })
  }

  :job(job_of(Ran { id: 0, node: 0, pipeline: 0, failed: now % 60 == 0, start, end }))
}

pub fn check_in_of(report: Report, test_id: Text?, now: Int) -> CheckIn {
  CheckIn {
    running_jobs: if report.is_idle { 0 } else { 1 },
    jobs: entries_of(report.jobs.map(job_of)) + report.strays.map(it => entry_of(it, now)),
    readings: Readings { temperature_c: if report.is_hot { 91.0 } else { 90.0 } },
    test: report.passed.map(passed => TestResult { id: test_id else "unasked", passed }),
  }
}
