// On drawn histories, the service has to give exactly the answers of the plain model in
// model.tests.
import random
import ./blame
import ./causes
import ./cluster { at }
import ./histories {
  check_in_of, cluster_of, draw_breakdown, draw_history, draw_rounds, job_of, name_of, pick, Round,
}
import ./model { Model, Report }
import ./policy { Policy }
import ./spells
import ./standing { TestResult }
import ./state { key_of }
import ./voting

test "in a cluster of any size, the nodes that are drained are those that the model drains" (
  seed: u64,
) {
  var rng = random.new(seed)
  for _ in 0..5 {
    model = draw_history(edit rng)
    var cluster = cluster_of(model)
    for node in 0..min(model.nodes.size, 5) {
      expect (cluster.ask(name_of(node)) == :drain) == model.has_failed_too_often(node)
    }
  }
}

test "in a cluster of any size, the nodes that are slowed are those that the model slows" (
  seed: u64,
) {
  var rng = random.new(seed)
  for _ in 0..3 {
    model = draw_breakdown(edit rng)
    var cluster = cluster_of(model)
    for node in 0..min(model.nodes.size, 5) {
      expect cluster.is_slowed(name_of(node)) == model.is_slowed(node)
    }
  }
}

test "a poll's shortcuts change the outcome of no vote" (seed: u64) {
  var rng = random.new(seed)
  model = draw_breakdown(edit rng)
  state = cluster_of(model).state
  for burst in model.jobs_on(0).filter(it => it.failed).chunks(pick(edit rng, [1, 1, 5, 70])) {
    var poll = voting.Poll(state, name_of(0), burst.map(job_of))
    for run in reverse burst {
      question = voting.Question.all[rng.below(2)]
      votes = poll.votes(state, job_of(run), question)
      expect blame.works_elsewhere(votes, model.policy.min_peers) == model.counts(run)
      if question == :warns { expect blame.warns(votes) == model.is_warning(run) }
    }
  }
}

test "as a history is reported, nodes and researchers are told what the model says" (seed: u64) {
  var rng = random.new(seed)
  history = draw_history(edit rng)
  policy = Policy { ..history.policy, max_quarantined: pick(edit rng, [0, 1, 2, 50]) }
  var model = Model(policy, history.nodes.size)
  var cluster = cluster_of(model), test_ids = List<Text?>.filled(model.nodes.size, none)
  var passed_ids = copy test_ids
  upkeep = [0.0, 0.15, 0.5][rng.below(3)]
  for Round { now, turns } in draw_rounds(edit rng, history, upkeep) {
    cluster.second = now
    for (from, until) in history.cuts {
      if model.cuts.has((from, until)) or rng.chance(0.7) { continue }
      model.cuts.push((from, until))
      cluster.cut_power(from, until)
    }

    for turn in turns {
      node = turn.node
      if turn.maintenance is some(is_on) {
        cluster.set_maintenance(name_of(node), is_on)
        if is_on { model.begin_maintenance(node) } else { model.end_maintenance(node) }
      }

      expect cluster.state.held_automatically() == model.places_taken()
      var report = turn.report else continue
      var sent = check_in_of(report, test_ids[node], now)
      if report.passed is none and passed_ids[node] is some(id) {
        (report.fails_latest_pass, sent.test) = (true, TestResult { id, passed: false })
      }

      if report.passed == true { passed_ids[node] = test_ids[node] }

      // If the check-in is sent again, its test isn't a new one.
      for news in [report, Report { ..report, passed: none }].first_items(pick(edit rng, [
        1, 1, 2,
      ])) {
        answer = cluster.send(name_of(node), sent)
        expect answer.new_jobs == model.check_in(node, news, now)
        expect answer.instruction == model.nodes[node].instruction()
        slowed_since = model.nodes[node].slowed_since
        expect answer.pace_minutes == slowed_since.map(_ => policy.pace_minutes)
        expect cluster.state.nodes.get(name_of(node))?.slowed_since == slowed_since.map(at)
        test_ids[node] = answer.test_id
      }

      for second in 0..now by 5 {
        expect spells.was_sick(cluster.state, name_of(node), at(second))
          == model.was_sick(node, second)
      }
    }

    for failure in rng.sample(model.runs.filter(it => it.failed), 2) {
      (name, job) = (name_of(failure.node), job_of(failure))
      expect causes.cause_of(cluster.state, name, job) == model.cause(failure)
      expect cluster.state.slowed_failures.has(key_of(name, job))
        == model.nodes[failure.node].in_bursts.has(failure)
    }
  }
}
