// Slows a node that fails jobs quickly. That takes less evidence than draining it does, so nothing
// that drains a node or holds it to be sick may depend on this.
import ./blame
import ./job { Job }
import ./record
import ./state { job_of, key_of, Node, RunKey, State }
import ./suspects
import ./voting

// A burst is found among this many of a node's latest jobs.
const latest_jobs = 200

// The node's quick failures that began after all of its latest successes did, latest first.
fn burst_of(state: State, name: Str, node: Node, now: Moment) -> List<Job> {
  claim record.are_stored(state, name, result)
  claim if state.is_valid() {
    every run in result { record.failed_quickly(state, run) }
  }

  quick = 1s * state.policy.quick_seconds
  var burst = List<Job>(), good_start: Moment? = none, seen = 0, lost = 0
  for row in state.runs.all().under(name).from((name, now - job.max_age)).reversed() {
    invariant record.are_stored(state, name, burst)
    invariant every kept in burst { not _rest.rows_left().has((name, kept.finished_at, kept.id)) }
    invariant if state.is_valid() {
      every kept in burst { record.failed_quickly(state, kept) }
    }

    run = job_of(row.key(), row.value())
    if seen - lost == latest_jobs or not node.is_since_return(run.finished_at) { break }

    // The rest began too early to matter, so a healthy node's search is short.
    if not is_after(run.finished_at, good_start) { break }

    // Lost jobs mustn't help to slow a node, so a success that they pushed out still clears.
    is_pushed_out = seen >= latest_jobs
    if is_pushed_out and burst.all(it => it.started_at > run.finished_at) { break }

    seen += 1
    if run.outcome is :succeeded {
      if is_after(run.started_at, good_start) { good_start = run.started_at }
    } else if state.was_lost_to_power_cut(run) {
      lost += 1
    } else if run.finished_at - run.started_at <= quick and not is_pushed_out {
      burst.push(run)
    }
  }

  burst.filter(it => is_after(it.started_at, good_start))
}

fn is_after(time: Moment, other: Moment?) -> Bool { not (other is some(it) and time <= it) }

// Whether at least `margin` of the failures remain, whichever one pipeline is left out.
fn are_spread(failures: [Job], margin: Int) -> Bool {
  claim if result { record.outlast_any_pipeline(failures, margin) }

  failures.size >= margin
    and failures.all(one => failures.count(it => it.pipeline != one.pipeline) >= margin)
}

// Whether the burst has enough warnings, or enough failures that count against the node.
fn is_alarming(state: State, name: Str, burst: [Job], margin: Int) -> Bool {
  require margin >= 1
  claim if result
      and state.is_valid()
      and record.are_stored(state, name, burst)
      and every run in burst { record.failed_quickly(state, run) } {
    record.outlast_any_pipeline(burst, margin)
      or burst.count(run => record.may_count(state, name, run)) >= margin
  }

  if burst.size < margin { return false }

  may_spread = are_spread(burst, margin)
  var poll = voting.Poll(state, name, burst)
  var warnings = List<Job>(), counted = 0
  for at, failure in burst {
    // Warnings are only gathered from a burst that's spread over pipelines itself.
    invariant may_spread or warnings.is_empty()
    invariant poll.name == name
    invariant if state.is_valid()
        and record.are_stored(state, name, burst)
        and every run in burst { record.failed_quickly(state, run) } {
      counted <= burst[..at].count(run => record.may_count(state, name, run))
    }

    // Votes are costly, and one pipeline's warnings beyond the margin make no difference.
    needs_warning = may_spread and warnings.count(it => it.pipeline == failure.pipeline) < margin
    votes = poll.votes(state, failure, if needs_warning { :warns } else { :counts })
    if needs_warning and blame.warns(votes) { warnings.push(failure) }
    if blame.works_elsewhere(votes, state.policy.min_peers) { counted += 1 }
    if counted >= margin or are_spread(warnings, margin) { return true }
  }

  false
}

// Whether slowing is on, the node is working, and its burst is found to meet either condition.
pub spec fn is_due(state: State, name: Str, node: Node, now: Moment) -> Bool {
  margin = if node.standing is :on_probation(_) { 2 } else { state.policy.failure_margin }
  state.policy.pace_minutes > 0
    and node.standing is :in_service | :on_probation(_)
    and node.maintenance_since is none
    and is_alarming(state, name, burst_of(state, name, node, now), margin)
}

// Returns whether a check-in leaves the node slowed, and if so remembers its burst for the
// researchers. `node` has its new standing.
pub fn decide(edit state: State, name: Str, node: Node, now: Moment) -> Bool {
  claim result == is_due(old state, name, node, now)
  claim if result and (old state).is_valid() {
    record.may_slow(
      state,
      name,
      if node.standing is :on_probation(_) { 2 } else { state.policy.failure_margin },
    )
  }

  // All that it changes is to remember a slowed node's burst.
  claim identical(state, State { ..old state, slowed_failures: state.slowed_failures })
  claim every key: RunKey {
    (state.slowed_failures.row(key) is not none)
      == ((old state).slowed_failures.row(key) is not none
        or (result and burst_of(old state, name, node, now).any(run => key_of(name, run) == key)))
  }

  if state.policy.pace_minutes == 0 or not node.is_working() { return false }

  burst = burst_of(state, name, node, now)
  if not is_alarming(state, name, burst, suspects.margin_for(state, node)) { return false }

  for failure in burst {
    key = key_of(name, failure)
    if not state.slowed_failures.has(key) { state.slowed_failures.insert(key, ()) }
  }

  true
}
