// Finds when a node fell sick, which is some time before it's found out. Its job records may lag,
// so the search can be made again.
import ./evidence
import ./job { Job }
import ./state { job_of, Node, State }

// The search ends once it has passed this many more successes than failures.
const successes_before_spell = 20

pub data Onset {
  found_at: Moment,                 // Only the jobs that had ended by then are searched.
  has_late_failures: Bool = false,  // Some of those have been reported since the last search.
}

// For a node that's found sick now. If its clock runs ahead, some of its jobs seem to end later.
pub fn Onset.new(state: State, name: Str, now: Moment) -> Onset {
  last_end = state.runs.all().under(name).reversed().limit(1).keys().first()?.1
  Onset { found_at: max(now, last_end else now) }
}

// Of these jobs, which were reported late, only a failure can make the node sick from any earlier.
pub fn Onset.note(edit self, state: State, late: [Job]) {
  if late.any(it => it.outcome is :failed and not state.was_lost_to_power_cut(it)) {
    @has_late_failures = true
  }
}

// Picks out the failures of one node whose pipelines were failing everywhere. `leads` says how far
// those have outnumbered the rest, for each pipeline.
type Inquiry { others: List<Text>, votes_left: Int, leads: Map<Text, Int> = Map() }

// Once the votes have run out, a failure goes the way that most of its pipeline's did.
fn Inquiry.excuses(edit self, state: State, failure: Job) -> Bool {
  if @votes_left == 0 { return (@leads.get(failure.pipeline) else 0) > 0 }

  @votes_left -= 1
  is_excused = evidence.failed_everywhere(state, @others, failure)
  @leads.get_or_insert(failure.pipeline, 0) += if is_excused { 1 } else { -1 }
  is_excused
}

// Goes back from `latest` if the node was mostly failing its jobs by then, apart from those that
// were lost to power cuts or whose pipelines were failing everywhere. It stops at `earliest`.
pub fn Onset.find(
  edit self,
  state: State,
  name: Str,
  node: Node,
  latest: Moment,
  earliest: Moment?,
) -> Moment {
  @has_late_failures = false
  var began = latest, lead = 0, best_lead = 0, failing_from: Moment? = none
  var inquiry = Inquiry {
    others: evidence.other_nodes(state, name),
    votes_left: evidence.most_compared(state),
  }

  // The cuts are walked along with the jobs, since a million lookups would run out of CPU time.
  var cuts = state.power_cuts.all_by(it => it.by_end).reversed()
  var cut = cuts.next()?.value()
  for row in state.runs.all().under(name).through((name, @found_at)).reversed() {
    run = job_of(row.key(), row.value())
    if not node.is_since_return(run.finished_at) { break }
    while cut is some(later) and later.from > run.finished_at { cut = cuts.next()?.value() }
    if run.outcome is :failed and cut is some(last) and last.until >= run.started_at { continue }

    if run.outcome is :failed and inquiry.excuses(state, run) {
      // If the node's own failures came straight after it, it may have run only on sick nodes.
      is_near = failing_from is some(time) and run.finished_at >= time - state.policy.window()
      if is_near and lead == best_lead { began = min(began, run.finished_at) }
      continue
    }

    lead += if run.outcome is :failed { 1 } else { -1 }
    if lead <= best_lead - successes_before_spell { break }
    if lead > best_lead {
      best_lead = lead
      failing_from = run.finished_at
      began = min(began, run.finished_at)
    }
  }

  max(began, earliest else began)
}
