// Finds, among the stored jobs, the facts that ./blame decides by. Nothing that's worked out here
// is saved, so a job or a power cut that's reported late is taken into account.
part poll

import server/store
import ./blame { Cause, Circumstances, Mark, Peer }
import ./job { Job, Outcome }
import ./record
import ./spells
import ./state { job_of, key_of, Node, Run, RunKey, RunsBy, State }
import ./stretch { Stretch }

// The jobs that a node is judged by are looked for among this many of its latest, since other
// writes wait for the search.
const jobs_searched = 10_000

// A node is let off once its failures that don't count are this far ahead of those that do. It's
// twice the largest `Policy.failure_margin`.
const max_excused = 40

const probation_margin = 2

// For a route that puts failures to the vote. That takes seconds among 1,000 crowded nodes, and a
// request that was stopped would only be sent again.
pub const max_cpu = 20s

// The most of a node's jobs that are looked through for one that began after a failure, or for one
// that wasn't lost to a power cut.
const max_jobs_at_once = 1_000

const sample_size = 32
const min_votes_in_sample = 4

// Whose failures are compared. Those that were lost to a power cut never are.
type Witnesses = all_nodes | healthy_nodes

// Whether this run of the node `name` is neither for nor against its pipeline.
fn is_set_aside(state: State, name: Str, run: Job, witnesses: Witnesses) -> Bool {
  witnesses is :healthy_nodes
    and run.outcome is :failed
    and spells.was_sick(state, name, run.finished_at)
}

// Whether the node began a job after its `failed` one and before `time`, which has since succeeded.
// One that ended first shows nothing, since an outage may then have killed all that was running.
fn has_succeeded_since(state: State, name: Str, failed: Job, time: Moment) -> Bool {
  latest = state.last_begun(:succeeded, failed.pipeline, name, time, most: 1)
  latest.map(((key, run)) => job_of(key, run)).any(run => {
    run.started_at > failed.started_at and run.finished_at >= failed.finished_at
  })
}

// Whether all that the vote says is borne out by the stored jobs of the node `name`.
spec fn is_borne_out(state: State, name: Str, failure: Job, vote: Peer) -> Bool {
  (vote.after != some(:succeeded) or record.succeeded_since(state, failure, name))
    and (not vote.failed_too() or record.failed_nearby(state, failure, name))
}

// Whether it also leaves out no failure in the stretch.
spec fn is_fair(state: State, name: Str, failure: Job, vote: Peer) -> Bool {
  is_borne_out(state, name, failure, vote)
    and not (vote.passed() and record.failed_in_stretch(state, failure, name))
}

// What the claims below take for granted, and is true of any failure that's stored.
spec fn can_weigh(state: State, failure: Job) -> Bool {
  state.is_valid() and failure.started_at <= failure.finished_at
}

// The times are to the microsecond, so this includes both ends.
fn is_in_window(run: Job, time: Moment, window: Duration) -> Bool {
  run.finished_at >= time - window and run.started_at < time + window + 1us
}

// Whether `run` is a stored job of the pipeline on the node `name`, which no power cut accounts
// for.
spec fn is_comparable(state: State, name: Str, pipeline: Str, run: Job) -> Bool {
  record.is_stored(state, name, run)
    and run.pipeline == pipeline
    and (run.outcome is :succeeded or not state.has_cut_during(run.started_at, run.finished_at))
}

// The node's last run of the pipeline to end before `time` and within the failure's window, apart
// from those that were lost to power cuts.
fn run_before(state: State, name: Str, failure: Job, time: Moment) -> Job? {
  claim if state.is_valid() and result is some(run) {
    is_comparable(state, name, failure.pipeline, run)
  }

  pipeline = failure.pipeline
  earlier = state.runs_of(pipeline, name).before((pipeline, name, time)).reversed()
  for row in earlier.limit(max_jobs_at_once) {
    run = job_of(row.key(), row.value())
    prove state.run_at(row.key(), run.outcome, pipeline, name) == some(row.value())
    if run.finished_at < failure.finished_at - state.policy.window() { break }
    if not state.was_lost_to_power_cut(run) { return run }

    // A node can fail thousands of jobs in one cut.
    if state.power_cut_at(run.finished_at) is some(cut) {
      // allow(may-not-terminate): each call starts beyond one more cut.
      return run_before(state, name, failure, cut.from)
    }
  }

  none
}

// A job that began before the failed one may have begun before the pipeline broke, so if it ends
// well, it isn't the run after. It only shows that the node was running the pipeline.
data Onward { next: Job?, had_older_success: Bool }

fn Onward.after(take self, had_older_success: Bool) -> Onward {
  Onward { ..self, had_older_success: had_older_success or @had_older_success }
}

// The node's first run of the pipeline to end at `time` or later, of those that began within the
// failure's window and weren't lost to power cuts.
fn run_after(state: State, name: Str, failure: Job, time: Moment) -> Onward {
  claim if state.is_valid() and result.next is some(run) {
    is_comparable(state, name, failure.pipeline, run)
      and (run.outcome is :failed or run.started_at >= failure.started_at)
  }

  (pipeline, past_window) = (failure.pipeline, failure.finished_at + state.policy.window() + 1us)
  var had_older_success = false
  for row in state.runs_of(pipeline, name).from((pipeline, name, time)).limit(max_jobs_at_once) {
    run = job_of(row.key(), row.value())
    prove state.runs.row(row.key()) == some(row.value())
    prove row.value().pipeline == pipeline
    prove row.key().0 == name
    prove state.run_at(row.key(), run.outcome, pipeline, name) == some(row.value())
    if run.outcome is :succeeded and run.started_at < failure.started_at {
      had_older_success = true
    } else if not state.was_lost_to_power_cut(run) {
      if run.started_at < past_window { return Onward { next: run, had_older_success } }
      return still_running(state, name, failure, past_window).after(had_older_success)
    } else if state.power_cut_at(run.finished_at) is some(cut) {
      // allow(may-not-terminate): each call starts beyond one more cut.
      return run_after(state, name, failure, cut.until + 1us).after(had_older_success)
    }
  }

  Onward { next: none, had_older_success }
}

// The same among the runs that were under way at `time`, which any number of later ones may have
// overtaken. Of those that ended well, only the last to begin is looked at.
fn still_running(state: State, name: Str, failure: Job, time: Moment) -> Onward {
  claim if state.is_valid() and result.next is some(run) {
    is_comparable(state, name, failure.pipeline, run)
      and (run.outcome is :failed or run.started_at >= failure.started_at)
  }

  var found = Onward { next: none, had_older_success: false }
  rows = state.last_begun(:succeeded, failure.pipeline, name, time, most: 1)
    + state.failures_spanning(failure.pipeline, name, time)
  for (key, row) in rows {
    run = job_of(key, row)
    if run.finished_at < failure.finished_at or state.was_lost_to_power_cut(run) { continue }
    if run.outcome is :succeeded and run.started_at < failure.started_at {
      found.had_older_success = true
    } else if not (found.next is some(next) and next.finished_at < run.finished_at) {
      found.next = run
    }
  }

  found
}

// How the node `name` did in its runs of the same pipeline just before `failure`, and just after.
fn nearest_runs(state: State, name: Str, failure: Job, witnesses: Witnesses) -> Peer {
  claim if can_weigh(state, failure) { is_borne_out(state, name, failure, result) }

  // The searches keep to the window too, but a proof can't follow their ranges.
  (time, window) = (failure.finished_at, state.policy.window())
  var found = Peer {}
  onward = run_after(state, name, failure, time)
  if onward.next is some(run)
      and is_in_window(run, time, window)
      and not is_set_aside(state, name, run, witnesses) {
    found.after = run.outcome
    if run.outcome is :failed { return found }  // The run before can't change this vote.
  }

  if run_before(state, name, failure, time) is some(run)
      and is_in_window(run, time, window)
      and not is_set_aside(state, name, run, witnesses) {
    is_past = run.outcome is :failed and has_succeeded_since(state, name, run, time)
    found.before = if is_past { :succeeded } else { run.outcome }
  }

  if onward.had_older_success { found.before = found.before else :succeeded }
  found
}

// How the node `name` did with the same pipeline around the time of `failure`.
fn peer(state: State, name: Str, failure: Job, around: Stretch, witnesses: Witnesses) -> Peer {
  claim if can_weigh(state, failure) and around.is_around(state, failure) {
    is_fair(state, name, failure, result)
  }

  nearest = nearest_runs(state, name, failure, witnesses)
  if nearest.failed_too() { return nearest }
  match around.failures_on(state, name) {
    :no_failures => nearest

    // Its failures are set aside, but it didn't pass either.
    :only_while_sick if witnesses is :healthy_nodes => Peer {}
    :only_while_sick | :while_healthy => Peer { ..nearest, failed_in_stretch: true }
  }
}

pub fn other_nodes(state: State, name: Str) -> List<Text> {
  state.nodes.all().keys().filter(other => other != name)
}

// The most of a node's jobs that one search may put to the vote. Other writes wait for it, and each
// vote may ask every node.
pub fn most_compared(state: State) -> Int {
  // With too few, a node's own successes would crowd out its failures.
  claim if state.nodes.size() <= 1_000 { result >= 200 }

  200_000 / max(state.nodes.size(), 100)
}

// An evenly spread sample of `nodes`, or all of them if they're few.
fn sample_of(nodes: [Text]) -> List<Text> {
  claim every node in result { nodes.has(node) }

  size = min(nodes.size, sample_size)
  List.filled_by(size, i => nodes[i * nodes.size / size])
}

// How each of `nodes` did. After an outage, every node has failures to ask about, and asking all
// the others each time would swamp the server. So a sample is asked first. It can show that the
// pipeline was failing, but it takes all of the nodes to show that it was working. If `is_rough`,
// the sample can also show that it wasn't failing.
fn peers(
  state: State,
  nodes: [Text],
  failure: Job,
  witnesses: Witnesses,
  is_rough: Bool = false,
) -> List<Peer> {
  claim if can_weigh(state, failure) {
    every vote in result {
      any node in nodes { is_fair(state, node, failure, vote) }
    }
  }

  around = Stretch(state, failure)
  if nodes.size > sample_size {
    sample = sample_of(nodes).map(other => peer(state, other, failure, around, witnesses))
    is_enough = if blame.fails_elsewhere(sample) {
      sample.count(it => it.failed_too()) >= min_votes_in_sample
    } else {
      is_rough and sample.count(it => it.passed()) >= min_votes_in_sample
    }

    if is_enough { return sample }
  }

  nodes.map(other => peer(state, other, failure, around, witnesses))
}

// Whether the pipeline was failing on the healthy ones among `nodes`, and none has passed it since.
pub fn failed_everywhere(state: State, nodes: [Text], failure: Job) -> Bool {
  // For a sick node's failures, the first node that's asked usually settles it.
  around = Stretch(state, failure)
  for other in sample_of(nodes) {
    if peer(state, other, failure, around, :healthy_nodes).passed_since() { return false }
  }

  votes = peers(state, nodes, failure, :healthy_nodes, is_rough: true)
  blame.fails_elsewhere(votes) and not votes.any(it => it.passed_since())
}

// The node's latest jobs since it returned, latest first, without those lost to power cuts. It also
// leaves out a failure whose pipeline hasn't succeeded elsewhere since. That one can't count yet,
// and a node that fails jobs quickly always has enough of them to crowd out those that do. The list
// ends where the failures could last reach `margin` if they all counted, so for most nodes it's
// empty.
fn jobs_to_judge(state: State, name: Str, node: Node, now: Moment, margin: Int) -> List<Job> {
  claim record.are_stored(state, name, result)
  claim if state.is_valid() {
    every run in result {
      run.outcome is :succeeded or not state.has_cut_during(run.started_at, run.finished_at)
    }
  }

  most = most_compared(state)
  var found = List<Job>(), good_starts = Map<Text, Moment?>(), lead = 0, needed = 0
  for row in state.runs.all()
      .under(name)
      .from((name, now - job.max_age))
      .reversed()
      .limit(jobs_searched) {
    invariant record.are_stored(state, name, found)
    invariant every earlier in found {
      not _rest.rows_left().has((name, earlier.finished_at, earlier.id))
    }

    // Without this, the claim about power cuts takes a long search.
    invariant if state.is_valid() {
      every kept in found {
        kept.outcome is :succeeded or not state.has_cut_during(kept.started_at, kept.finished_at)
      }
    }

    run = job_of(row.key(), row.value())
    if found.size == most or not node.is_since_return(run.finished_at) { break }
    if run.outcome is :failed {
      good_start =
        good_starts.get_or_insert_by(run.pipeline, () => last_good_start(state, run.pipeline, name))
      if not (good_start is some(time) and time >= run.started_at) { continue }
      if state.was_lost_to_power_cut(run) { continue }
    }

    lead += if run.outcome is :failed { 1 } else { -1 }
    found.push(run)
    if lead >= margin { needed = found.size }
  }

  found.truncate(needed)
  found
}

// The latest time that a run of the pipeline began and went on to succeed, on any node but `name`.
fn last_good_start(state: State, pipeline: Str, name: Str) -> Moment? {
  for row in state.runs.all_by(it => it.successes).under(pipeline).reversed().limit(jobs_searched) {
    if row.key().0 != name { return row.value().started_at }
  }

  none
}

// Marks the jobs one by one, until they show that the node is a suspect.
fn show_suspect(state: State, name: Str, latest_first: [Job], margin: Int) -> Bool {
  require margin >= 1
  claim if result and every run in latest_first { can_weigh(state, run) } {
    latest_first.count(
      run => run.outcome is :failed and not record.fails_everywhere(state, name, run)
    ) >= margin
  }

  nodes = other_nodes(state, name)

  // Once the nearest runs show a pipeline failing elsewhere, its failures in the window before are
  // excused too. A stretch excuses only its own, since the pipeline was working before it.
  var excused_from = Map<Text, Moment>(), marks = List<Mark>(), excused_lead = 0
  for at, run in latest_first {
    invariant if every each in latest_first { can_weigh(state, each) } {
      marks.count(mark => mark == :against) <= latest_first[..at].count(
        each => each.outcome is :failed and not record.fails_everywhere(state, name, each)
      )
    }

    if run.outcome is :succeeded {
      marks.push(:success)
    } else if excused_from.get(run.pipeline) is some(time) and run.finished_at >= time {
      marks.push(:excused)
      excused_lead += 1
    } else {
      others = peers(state, nodes, run, :all_nodes)
      if blame.fails_elsewhere(others.map(it => Peer { ..it, failed_in_stretch: false })) {
        excused_from[run.pipeline] = run.finished_at - state.policy.window()
      }

      counts = blame.works_elsewhere(others, state.policy.min_peers)
      prove if counts and can_weigh(state, run) { not record.fails_everywhere(state, name, run) }
      marks.push(if counts { :against } else { :excused })
      excused_lead += if counts { -1 } else { 1 }
      if blame.is_suspect(marks, margin) { return true }
    }

    if excused_lead == max_excused { break }
  }

  false
}

// How many failures it takes to drain or slow the node.
pub fn margin_for(state: State, node: Node) -> Int {
  if node.standing is :on_probation(_) { probation_margin } else { state.policy.failure_margin }
}

// Whether the node's failed jobs make it a suspect.
pub fn has_failed_too_often(state: State, name: Str, node: Node, now: Moment) -> Bool {
  // Jobs lost to a power cut, and a pipeline that fails everywhere, never make up the margin.
  claim if result and state.is_valid() {
    record.has_against(
      state,
      name,
      if node.standing is :on_probation(_) { 2 } else { state.policy.failure_margin },
    )
  }

  margin = margin_for(state, node)
  jobs = jobs_to_judge(state, name, node, now, margin)
  not jobs.is_empty() and show_suspect(state, name, jobs, margin)
}

// Whether the failure is one of at least `Policy.failure_margin` in a row, of its pipeline on its
// node. Those that were lost to a power cut neither add to the row nor end it, and one that was
// failing on the other `nodes` too ends it. Jobs that ended together go in the order of their ids.
fn is_in_streak(state: State, name: Str, nodes: [Text], failure: Job) -> Bool {
  (pipeline, time, key) = (failure.pipeline, failure.finished_at, key_of(name, failure))
  var onward = Streak { needed: state.policy.failure_margin }
  onward.follow(state, nodes, state.runs_ended_at(pipeline, name, time).from(key))
  onward.follow(state, nodes, state.runs_of(pipeline, name).after((pipeline, name, time)))

  var back = Streak { needed: onward.needed }
  back.follow(state, nodes, state.runs_ended_at(pipeline, name, time).before(key).reversed())
  back.follow(state, nodes, state.runs_of(pipeline, name).before((pipeline, name, time)).reversed())
  back.needed == 0
}

// Follows a row of failures one way, until it ends or has the `needed` number more.
type Streak { needed: Int, jobs_left: Int = max_jobs_at_once, has_ended: Bool = false }

fn Streak.follow<Key: store.SavedKey>(
  edit self,
  state: State,
  nodes: [Text],
  take runs: RunsBy<Key>,
) {
  for row in runs.limit(@jobs_left) {
    if @has_ended or @needed == 0 { return }
    @jobs_left -= 1
    run = job_of(row.key(), row.value())
    if state.was_lost_to_power_cut(run) { continue }
    @has_ended = run.outcome is :succeeded
      or blame.fails_elsewhere(peers(state, nodes, run, :healthy_nodes, is_rough: true))
    if not @has_ended { @needed -= 1 }
  }
}

// Why a job failed on the node `name`, as far as is known now.
pub fn cause_of(state: State, name: Str, failure: Job) -> Cause {
  spec is_known =
    state.is_valid() and failure.outcome is :failed and record.is_stored(state, name, failure)
  claim if is_known {
    (result == :power_cut) == state.has_cut_during(failure.started_at, failure.finished_at)
  }

  // A pipeline is blamed only for a failure near this one, on another node and outside any cut.
  claim if is_known and result == :pipeline {
    any other: Text {
      other != name and record.failed_nearby(state, failure, other)
    }
  }

  // One that fails everywhere isn't put down to the job, nor to a node that wasn't sick.
  claim if is_known and record.fails_everywhere(state, name, failure) {
    result != :job and (result != :node or spells.was_sick(state, name, failure.finished_at))
  }

  claim if state.slowed_failures.row((name, failure.finished_at, failure.id)) is not none {
    result != :job
  }

  // Sick nodes can take most of a pipeline's jobs, and their failures say nothing about it.
  nodes = other_nodes(state, name)
  others = peers(state, nodes, failure, :healthy_nodes)
  node_was_sick = spells.was_sick(state, name, failure.finished_at)
  works_elsewhere = blame.works_elsewhere(others, state.policy.min_peers)

  blame.cause(Circumstances {
    in_power_cut: state.was_lost_to_power_cut(failure),
    node_was_sick,
    // It takes more votes, so it's looked for only where it can decide.
    is_in_streak: works_elsewhere
      and not node_was_sick
      and is_in_streak(state, name, nodes, failure),
    was_in_burst: state.slowed_failures.has(key_of(name, failure)),
    fails_elsewhere: blame.fails_elsewhere(others),
    works_elsewhere,
  })
}
