// Finds when a node fell sick, which is some time before it's found out. Its job records may lag,
// so the search can be made again.
import ./job { Job }
import ./state { job_of, Node, State }
import ./voting

// The search ends once it has passed this many more successes than failures.
const successes_before_spell = 20

const jobs_between_waypoints = 1_000

// How the search stands once it has counted back through the jobs that ended at `reached` or later.
pub data Count {
  reached: Moment,
  behind: Int = 0,               // how far the failures' lead has fallen from its best
  failing_from: Moment? = none,  // where it was at its best
}

pub data Onset {
  found_at: Moment,                 // Only the jobs that had ended by then are searched.
  has_late_failures: Bool = false,  // Some of those have been reported since the last search.
  // Where a long search can be taken up again, so that each part of a backlog doesn't repeat it.
  // They're left only once the votes have run out, so the one `inquiry` is right for them all.
  waypoints: List<Count> = [],
  inquiry: Inquiry = Inquiry {},
}

// For a node that's found sick now. If its clock runs ahead, some of its jobs seem to end later.
pub fn Onset.new(state: State, name: Str, now: Moment) -> Onset {
  last_end = state.runs.all().under(name).reversed().limit(1).keys().first()?.1
  Onset { found_at: max(now, last_end else now) }
}

// Takes note of the new jobs that are late, and returns whether there were any.
pub fn Onset.note(edit self, state: State, added: [Job]) -> Bool {
  late = added.filter(it => it.finished_at <= @found_at)
  last_end = late.map(it => it.finished_at).max() else return false
  @waypoints.retain(it => it.reached > last_end)

  // No other job can make the node sick from any earlier.
  if late.any(it => it.outcome is :failed and not state.was_lost_to_power_cut(it)) {
    @has_late_failures = true
  }

  true
}

// Picks out the failures of one node whose pipelines were failing everywhere. `leads` says how far
// those have outnumbered the rest, for each pipeline.
pub data Inquiry { votes_left: Int = 0, leads: Map<Text, Int> = Map() }

// Once the votes have run out, a failure goes the way that most of its pipeline's did.
fn Inquiry.excuses(edit self, state: State, others: [Text], failure: Job) -> Bool {
  if @votes_left == 0 { return (@leads.get(failure.pipeline) else 0) > 0 }

  @votes_left -= 1
  is_excused = voting.failed_everywhere(state, others, failure)
  @leads.get_or_insert(failure.pipeline, 0) += if is_excused { 1 } else { -1 }
  is_excused
}

// Goes back from `latest` if the node was mostly failing its jobs by then, apart from those that
// were lost to power cuts or whose pipelines were failing everywhere. It stops at `earliest`.
pub fn Onset.find(
  edit self,
  state: State,
  name: Str,
  node: Node,
  latest: Moment,
  earliest: Moment?,
) -> Moment {
  @has_late_failures = false

  // Most parts of a backlog needn't be searched. They can't move the date if a search from the date
  // itself wouldn't, even one that excuses nothing.
  var trial = Onset { found_at: @found_at, waypoints: [Count { reached: latest }] }
  var began = latest
  if trial.search(state, name, node, latest, far_enough: latest - 1us) < latest {
    if @waypoints.is_empty() {
      @inquiry = Inquiry { votes_left: voting.most_compared(state) }
    }

    began = @search(state, name, node, latest, far_enough: earliest)
  }

  max(began, earliest else began)
}

fn Onset.search(
  edit self,
  state: State,
  name: Str,
  node: Node,
  latest: Moment,
  far_enough: Moment?,
) -> Moment {
  others = voting.other_nodes(state, name)
  var count = @waypoints.last() else Count { reached: @found_at + 1us }
  var began = latest, since_waypoint = 0

  // The cuts are walked along with the jobs, since a million lookups would run out of CPU time.
  var cuts = state.power_cuts.all_by(it => it.by_end).reversed()
  var cut = cuts.next()?.value()
  for row in state.runs.all().under(name).before((name, count.reached)).reversed() {
    run = job_of(row.key(), row.value())
    if not node.is_since_return(run.finished_at) { break }
    if far_enough is some(time) and began <= time { break }
    if since_waypoint >= jobs_between_waypoints
        and run.finished_at < count.reached
        and @inquiry.votes_left == 0 {
      @waypoints.push(count)
      since_waypoint = 0
    }

    since_waypoint += 1
    count.reached = run.finished_at
    while cut is some(later) and later.from > run.finished_at { cut = cuts.next()?.value() }
    if run.outcome is :succeeded {
      count.behind += 1
      if count.behind == successes_before_spell { break }
    } else if cut is some(last) and last.until >= run.started_at {
      continue
    } else if @inquiry.excuses(state, others, run) {
      // If the node's own failures came straight after it, it may have run only on sick nodes.
      is_near = count.failing_from is some(time) and run.finished_at >= time - state.policy.window()
      if is_near and count.behind == 0 { began = min(began, run.finished_at) }
    } else if count.behind > 0 {
      count.behind -= 1
    } else {
      count.failing_from = run.finished_at
      began = min(began, run.finished_at)
    }
  }

  began
}
