// What must never happen, on drawn histories. These tests don't ask the model what's right, so they
// can catch a mistake that it shares with the service.
import random
import ./answers { Answer }
import ./causes
import ./check_ins { CheckIn }
import ./cluster { entries_of }
import ./histories {
  check_in_of, cluster_of, draw_breakdown, draw_history, draw_rounds, job_of, name_of, pick, Round,
}
import ./model { Model, Ran }
import ./policy { Policy }

test "slowing changes no instruction, status or spell" (seed: u64) {
  var rng = random.new(seed)
  history = draw_breakdown(edit rng)
  policy = Policy { ..history.policy, max_quarantined: pick(edit rng, [0, 1, 50]) }
  var cluster = cluster_of(Model { ..history, policy, runs: [] })
  var unslowed =
    cluster_of(Model { ..history, policy: Policy { ..policy, pace_minutes: 0 }, runs: [] })
  var test_ids = List<Text?>.filled(history.nodes.size, none)
  upkeep = [0.0, 0.15][rng.below(2)]
  for Round { now, turns } in draw_rounds(edit rng, history, upkeep) {
    (cluster.second, unslowed.second) = (now, now)
    for turn in turns {
      node = turn.node
      if turn.maintenance is some(is_on) {
        cluster.set_maintenance(name_of(node), is_on)
        unslowed.set_maintenance(name_of(node), is_on)
      }

      report = turn.report else continue
      (name, sent) = (name_of(node), check_in_of(report, test_ids[node], now))
      answer = cluster.send(name, sent)
      expect unslowed.send(name, sent) == Answer { ..answer, pace_minutes: none }
      expect unslowed.state.nodes.get(name)?.standing == cluster.state.nodes.get(name)?.standing
      test_ids[node] = answer.test_id
    }

    expect unslowed.state.spells.all().to_list() == cluster.state.spells.all().to_list()
  }
}

test "a pipeline that breaks slows no node, whichever reports first" (seed: u64) {
  var rng = random.new(seed)
  history = draw_breakdown(edit rng)
  (broke_at, kills_running_jobs) = (rng.below(300), rng.chance(0.5))
  var cluster = cluster_of(Model { ..history, runs: [] })
  for run in rng.sample(history.runs, history.runs.size) {
    failed =
      run.pipeline == 0 and (if kills_running_jobs { run.end } else { run.start }) >= broke_at
    sent = CheckIn { running_jobs: 1, jobs: entries_of([job_of(Ran { ..run, failed })]) }
    expect cluster.send(name_of(run.node), sent).pace_minutes is none
  }
}

test "the jobs that a power cut killed change nothing that anyone else is told" (seed: u64) {
  var rng = random.new(seed)
  for _ in 0..5 {
    var history = draw_history(edit rng)
    from = rng.below(300)
    until = from + pick(edit rng, [1, 10, 30])
    history.cuts = [(from, until)]

    // Nothing ends well while the power is off.
    for edit run in history.runs {
      if from <= run.end <= until { run.failed = true }
    }

    spared = history.runs.filter(it => not it.failed or it.end < from or it.start > until)
    var cluster = cluster_of(history), without = cluster_of(Model { ..history, runs: spared })
    for node in 0..min(history.nodes.size, 5) {
      expect cluster.ask(name_of(node)) == without.ask(name_of(node))
    }

    for failure in rng.sample(spared.filter(it => it.failed), 10) {
      (node, job) = (name_of(failure.node), job_of(failure))
      expect causes.cause_of(cluster.state, node, job) == causes.cause_of(without.state, node, job)
    }
  }
}
