// Finds when a node fell sick, which is some time before it's found out. Its job records may lag,
// so the search can be made again.
import server/store
import ./job { Job }
import ./state { job_of, Node, PowerCut, State }
import ./voting

// The search ends once it has passed this many more successes than failures.
const successes_before_spell = 20

const jobs_between_waypoints = 1_000

// How the search stands once it has counted back through the jobs that ended at `reached` or later.
pub data Count {
  reached: Moment,
  behind: Int = 0,               // how far the failures' lead has fallen from its best
  failing_from: Moment? = none,  // where it was at its best
}

// What a job says about its node. A failure is `excused` if its pipeline was failing everywhere.
type Sign = success | own_failure | excused | lost_to_power_cut

// The rule for "mostly failing". Counts in one more job, going back in time, and returns whether
// the node was mostly failing from then. That's wherever its own failures' lead reaches a new best.
fn Count.add(edit self, sign: Sign, finished_at: Moment, window: Duration) -> Bool {
  @reached = finished_at
  match sign {
    :success => @behind += 1
    :own_failure if @behind > 0 => @behind -= 1
    :own_failure => {
      @failing_from = finished_at
      return true
    }

    // If the node's own failures came straight after it, it may have run only on sick nodes.
    :excused => return @behind == 0 and @failing_from is some(time) and finished_at >= time - window
    :lost_to_power_cut => {}
  }

  false
}

fn Count.has_ended(self) -> Bool { @behind == successes_before_spell }

// The power cuts, walked back along with the jobs, since a million lookups would run out of CPU
// time.
type Cuts {
  current: PowerCut?,
  earlier: store.Iter<Text, PowerCut, store.InMemory, store.ByIndex<Moment>>,
}

fn Cuts.new(state: State) -> Cuts {
  var earlier = state.power_cuts.all_by(it => it.by_end).reversed()
  current: PowerCut? = earlier.next()?.value()
  Cuts { current, earlier }
}

// Moves back to `run`, which ended no later than the last one, and returns its sign before any
// vote.
fn Cuts.move_to(edit self, run: Job) -> Sign {
  while @current is some(cut) and cut.from > run.finished_at { @current = @earlier.next()?.value() }
  if run.outcome is :succeeded { return :success }
  if @current is some(cut) and cut.until >= run.started_at { return :lost_to_power_cut }
  :own_failure
}

// Picks out the failures of one node whose pipelines were failing everywhere. `leads` says how far
// those have outnumbered the rest, for each pipeline.
pub data Inquiry { votes_left: Int = 0, leads: Map<Text, Int> = Map() }

// Once the votes have run out, a failure goes the way that most of its pipeline's did.
fn Inquiry.excuses(edit self, state: State, others: [Text], failure: Job) -> Bool {
  if @votes_left == 0 { return (@leads.get(failure.pipeline) else 0) > 0 }

  @votes_left -= 1
  is_excused = voting.failed_everywhere(state, others, failure)
  @leads.get_or_insert(failure.pipeline, 0) += if is_excused { 1 } else { -1 }
  is_excused
}

pub data Onset {
  found_at: Moment,                 // Only the jobs that had ended by then are searched.
  has_late_failures: Bool = false,  // Some of those have been reported since the last search.
  // Where a long search can be taken up again, so that each part of a backlog doesn't repeat it.
  // They're left only once the votes have run out, so the one `inquiry` is right for them all.
  waypoints: List<Count> = [],
  inquiry: Inquiry = Inquiry {},
}

// For a node that's found sick now. If its clock runs ahead, some of its jobs seem to end later.
pub fn Onset.new(state: State, name: Str, now: Moment) -> Onset {
  last_end = state.runs.all().under(name).reversed().limit(1).keys().first()?.1
  Onset { found_at: max(now, last_end else now) }
}

// Takes note of the new jobs that are late, and returns whether there were any.
pub fn Onset.note(edit self, state: State, added: [Job]) -> Bool {
  late = added.filter(it => it.finished_at <= @found_at)
  last_end = late.map(it => it.finished_at).max() else return false
  @waypoints.retain(it => it.reached > last_end)

  // No other job can make the node sick from any earlier.
  if late.any(it => it.outcome is :failed and not state.was_lost_to_power_cut(it)) {
    @has_late_failures = true
  }

  true
}

// Brings the search up to date with the stored jobs, and returns when the node fell sick. That's
// `latest`, unless it was mostly failing before then, and it's never before `earliest`.
pub fn Onset.catch_up(
  edit self,
  state: State,
  name: Str,
  node: Node,
  latest: Moment,
  earliest: Moment?,
) -> Moment {
  @has_late_failures = false
  began = if may_have_begun_before(state, name, node, latest) {
    @advance_count(state, name, node, latest, far_enough: earliest)
  } else {
    latest
  }

  max(began, earliest else began)
}

// Spares most parts of a backlog the full search. That can't go back beyond `time` unless a count
// from `time` itself would, with no failure excused.
fn may_have_begun_before(state: State, name: Str, node: Node, time: Moment) -> Bool {
  var count = Count { reached: time }, cuts = Cuts(state)
  for row in state.runs.all().under(name).before((name, time)).reversed() {
    run = job_of(row.key(), row.value())
    if count.has_ended() or not node.is_since_return(run.finished_at) { break }
    if count.add(cuts.move_to(run), run.finished_at, state.policy.window()) { return true }
  }

  false
}

// Counts back from the last waypoint, or afresh if there's none, and leaves more as it goes.
// Returns when the node began mostly failing, if that's before `latest`.
fn Onset.advance_count(
  edit self,
  state: State,
  name: Str,
  node: Node,
  latest: Moment,
  far_enough: Moment?,
) -> Moment {
  if @waypoints.is_empty() {
    @inquiry = Inquiry { votes_left: voting.most_compared(state) }
  }

  others = voting.other_nodes(state, name)
  var count = copy @waypoints.last() else Count { reached: @found_at + 1us }
  var cuts = Cuts(state), began = latest, since_waypoint = 0
  for row in state.runs.all().under(name).before((name, count.reached)).reversed() {
    run = job_of(row.key(), row.value())
    if count.has_ended() or not node.is_since_return(run.finished_at) { break }
    if far_enough is some(time) and began <= time { break }
    @leave_waypoint_if_due(count, run, edit since_waypoint)

    var sign = cuts.move_to(run)
    if sign is :own_failure and @inquiry.excuses(state, others, run) { sign = :excused }
    if count.add(sign, run.finished_at, state.policy.window()) {
      began = min(began, run.finished_at)
    }
  }

  began
}

// Called before the `next` job is counted. A waypoint can't stand among jobs that ended together,
// since a search that took it up would skip the rest of them.
fn Onset.leave_waypoint_if_due(edit self, count: Count, next: Job, edit jobs_since: Int) {
  if jobs_since >= jobs_between_waypoints
      and next.finished_at < count.reached
      and @inquiry.votes_left == 0 {
    @waypoints.push(count)
    jobs_since = 0
  }

  jobs_since += 1
}
