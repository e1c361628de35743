// Finds, among the stored jobs, how the other nodes vote on a failure. ./blame counts the votes.
// None is saved, so a job or a power cut that's reported late is taken into account.
part poll

import server/store
import ./blame { Peer }
import ./job { Job }
import ./policy { Policy }
import ./record
import ./spells
import ./state { job_of, Run, RunKey, State }
import ./stretch { Stretch }

// A node's run just before or after a failure is looked for among this many of its runs.
const runs_searched = 1_000

const sample_size = 32
const min_votes_in_sample = 4

// Whose failures are compared. Those that were lost to a power cut never are.
pub type Witnesses = all_nodes | healthy_nodes

// Whether this run of the node `name` is neither for nor against its pipeline.
fn is_set_aside(state: State, name: Str, run: Job, witnesses: Witnesses) -> Bool {
  witnesses is :healthy_nodes
    and run.outcome is :failed
    and spells.was_sick(state, name, run.finished_at)
}

// Whether the node began a job after its `failed` one and before `time`, which has since succeeded.
// One that ended first shows nothing, since an outage may then have killed all that was running.
fn has_succeeded_since(state: State, name: Str, failed: Job, time: Moment) -> Bool {
  latest = state.last_begun(:succeeded, failed.pipeline, name, time, most: 1)
  latest.map(((key, run)) => job_of(key, run)).any(run => {
    run.started_at > failed.started_at and run.finished_at >= failed.finished_at
  })
}

// Whether all that the vote says is borne out by the stored jobs of the node `name`.
spec fn is_borne_out(state: State, name: Str, failure: Job, vote: Peer) -> Bool {
  (vote.after != some(:succeeded) or record.succeeded_since(state, failure, name))
    and (not vote.failed_too() or record.failed_nearby(state, failure, name))
}

// Whether it also leaves out no failure in the stretch.
pub spec fn is_fair(state: State, name: Str, failure: Job, vote: Peer) -> Bool {
  is_borne_out(state, name, failure, vote)
    and not (vote.passed() and record.failed_in_stretch(state, failure, name))
}

// What the claims below take for granted, and is true of any failure that's stored.
pub spec fn can_weigh(state: State, failure: Job) -> Bool {
  state.is_valid() and failure.started_at <= failure.finished_at
}

fn is_in_window(run: Job, time: Moment, limits: Policy) -> Bool {
  run.finished_at >= time - limits.window() and run.started_at < limits.past_window(time)
}

// Whether `run` is a stored job of the pipeline on the node `name`, which no power cut accounts
// for.
spec fn is_comparable(state: State, name: Str, pipeline: Str, run: Job) -> Bool {
  record.is_stored(state, name, run)
    and run.pipeline == pipeline
    and (run.outcome is :succeeded or not state.has_cut_during(run.started_at, run.finished_at))
}

// The node's last run of the pipeline to end before `time` and within the failure's window, apart
// from those that were lost to power cuts.
fn run_before(state: State, name: Str, failure: Job, time: Moment) -> Job? {
  claim if state.is_valid() and result is some(run) {
    is_comparable(state, name, failure.pipeline, run)
  }

  pipeline = failure.pipeline
  earlier = state.runs_of(pipeline, name).before((pipeline, name, time)).reversed()
  for row in earlier.limit(runs_searched) {
    run = job_of(row.key(), row.value())
    prove state.run_at(row.key(), run.outcome, pipeline, name) == some(row.value())
    if run.finished_at < failure.finished_at - state.policy.window() { break }
    if not state.was_lost_to_power_cut(run) { return run }

    // A node can fail thousands of jobs in one cut.
    if state.power_cut_at(run.finished_at) is some(cut) {
      // allow(may-not-terminate): each call starts beyond one more cut.
      return run_before(state, name, failure, cut.from)
    }
  }

  none
}

// A job that began before the failed one may have begun before the pipeline broke, so if it ends
// well, it isn't the run after. It only shows that the node was running the pipeline.
data Onward { next: Job?, had_older_success: Bool }

fn Onward.after(take self, had_older_success: Bool) -> Onward {
  Onward { ..self, had_older_success: had_older_success or @had_older_success }
}

// The node's first run of the pipeline to end at `time` or later, of those that began within the
// failure's window and weren't lost to power cuts.
fn run_after(state: State, name: Str, failure: Job, time: Moment) -> Onward {
  claim if state.is_valid() and result.next is some(run) {
    is_comparable(state, name, failure.pipeline, run)
      and (run.outcome is :failed or run.started_at >= failure.started_at)
  }

  (pipeline, past_window) = (failure.pipeline, state.policy.past_window(failure.finished_at))
  var had_older_success = false
  for row in state.runs_of(pipeline, name).from((pipeline, name, time)).limit(runs_searched) {
    run = job_of(row.key(), row.value())
    prove state.runs.row(row.key()) == some(row.value())
    prove row.value().pipeline == pipeline
    prove row.key().0 == name
    prove state.run_at(row.key(), run.outcome, pipeline, name) == some(row.value())
    if run.outcome is :succeeded and run.started_at < failure.started_at {
      had_older_success = true
    } else if not state.was_lost_to_power_cut(run) {
      if run.started_at < past_window { return Onward { next: run, had_older_success } }
      return still_running(state, name, failure, past_window).after(had_older_success)
    } else if state.power_cut_at(run.finished_at) is some(cut) {
      // allow(may-not-terminate): each call starts beyond one more cut.
      return run_after(state, name, failure, cut.until + 1us).after(had_older_success)
    }
  }

  Onward { next: none, had_older_success }
}

// The same among the runs that were under way at `time`, which any number of later ones may have
// overtaken. Of those that ended well, only the last to begin is looked at.
fn still_running(state: State, name: Str, failure: Job, time: Moment) -> Onward {
  claim if state.is_valid() and result.next is some(run) {
    is_comparable(state, name, failure.pipeline, run)
      and (run.outcome is :failed or run.started_at >= failure.started_at)
  }

  var found = Onward { next: none, had_older_success: false }
  rows = state.last_begun(:succeeded, failure.pipeline, name, time, most: 1)
    + state.failures_spanning(failure.pipeline, name, time)
  for (key, row) in rows {
    run = job_of(key, row)
    if run.finished_at < failure.finished_at or state.was_lost_to_power_cut(run) { continue }
    if run.outcome is :succeeded and run.started_at < failure.started_at {
      found.had_older_success = true
    } else if not (found.next is some(next) and next.finished_at < run.finished_at) {
      found.next = run
    }
  }

  found
}

// How the node `name` did in its runs of the same pipeline just before `failure`, and just after.
fn nearest_runs(state: State, name: Str, failure: Job, witnesses: Witnesses) -> Peer {
  claim if can_weigh(state, failure) { is_borne_out(state, name, failure, result) }

  // The searches keep to the window too, but a proof can't follow their ranges.
  time = failure.finished_at
  var found = Peer {}
  onward = run_after(state, name, failure, time)
  if onward.next is some(run)
      and is_in_window(run, time, state.policy)
      and not is_set_aside(state, name, run, witnesses) {
    found.after = run.outcome
    if run.outcome is :failed { return found }  // The run before can't change this vote.
  }

  if run_before(state, name, failure, time) is some(run)
      and is_in_window(run, time, state.policy)
      and not is_set_aside(state, name, run, witnesses) {
    is_past = run.outcome is :failed and has_succeeded_since(state, name, run, time)
    found.before = if is_past { :succeeded } else { run.outcome }
  }

  if onward.had_older_success { found.before = found.before else :succeeded }
  found
}

// How the node `name` did with the same pipeline around the time of `failure`.
fn peer(state: State, name: Str, failure: Job, around: Stretch, witnesses: Witnesses) -> Peer {
  claim if can_weigh(state, failure) and around.is_around(state, failure) {
    is_fair(state, name, failure, result)
  }

  nearest = nearest_runs(state, name, failure, witnesses)
  if nearest.failed_too() { return nearest }
  match around.failures_on(state, name) {
    :no_failures => nearest

    // Its failures are set aside, but it didn't pass either.
    :only_while_sick if witnesses is :healthy_nodes => Peer {}
    :only_while_sick | :while_healthy => Peer { ..nearest, failed_in_stretch: true }
  }
}

pub fn other_nodes(state: State, name: Str) -> List<Text> {
  state.nodes.all().keys().filter(other => other != name)
}

// The most of a node's jobs that one search may put to the vote. Other writes wait for it, and each
// vote may ask every node.
pub fn most_compared(state: State) -> Int {
  // With too few, a node's own successes would crowd out its failures.
  claim if state.nodes.size() <= 1_000 { result >= 200 }

  200_000 / max(state.nodes.size(), 100)
}

// An evenly spread sample of `nodes`, or all of them if they're few.
fn sample_of(nodes: [Text]) -> List<Text> {
  claim every node in result { nodes.has(node) }

  size = min(nodes.size, sample_size)
  List.filled_by(size, i => nodes[i * nodes.size / size])
}

// A sample can show that the pipeline was failing, but it takes all of the nodes to show that it
// was working. If `is_rough`, it's also enough to show that the pipeline wasn't failing.
fn settles_vote(sample: [Peer], is_rough: Bool = false) -> Bool {
  if blame.fails_elsewhere(sample) {
    sample.count(it => it.failed_too()) >= min_votes_in_sample
  } else {
    is_rough and sample.count(it => it.passed()) >= min_votes_in_sample
  }
}

// How each of `nodes` did. After an outage, every node has failures to ask about, and asking all
// the others each time would swamp the server. So a sample is asked first.
pub fn peers(
  state: State,
  nodes: [Text],
  failure: Job,
  witnesses: Witnesses,
  is_rough: Bool = false,
) -> List<Peer> {
  claim if can_weigh(state, failure) {
    every vote in result {
      any node in nodes { is_fair(state, node, failure, vote) }
    }
  }

  around = Stretch(state, failure)
  if nodes.size > sample_size {
    sample = sample_of(nodes).map(other => peer(state, other, failure, around, witnesses))
    if settles_vote(sample, is_rough) { return sample }
  }

  nodes.map(other => peer(state, other, failure, around, witnesses))
}

// Whether the pipeline was failing on the healthy ones among `nodes`, and none has passed it since.
pub fn failed_everywhere(state: State, nodes: [Text], failure: Job) -> Bool {
  // For a sick node's failures, the first node that's asked usually settles it.
  around = Stretch(state, failure)
  for other in sample_of(nodes) {
    if peer(state, other, failure, around, :healthy_nodes).passed_since() { return false }
  }

  votes = peers(state, nodes, failure, :healthy_nodes, is_rough: true)
  blame.fails_elsewhere(votes) and not votes.any(it => it.passed_since())
}
