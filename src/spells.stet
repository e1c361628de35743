// Keeps the times when each node was sick, which tell researchers what to run again. A spell lasts
// while the node is quarantined, or would be if there were room.
import ./evidence
import ./job { Job }
import ./standing { Reason }
import ./state { job_of, Node, Spell, State }

// The search for a spell's start ends once it has passed this many more successes than failures.
const successes_before_spell = 20

fn last_spell(state: State, name: Str) -> ((Text, Moment), Spell)? {
  state.spells.all().under(name).reversed().limit(1).to_list().first()
}

// Why the node's spell began, if it's in one.
pub fn current_reason(state: State, name: Str) -> Reason? {
  (_, spell) = try last_spell(state, name)
  if spell.until is none { spell.reason } else { none }
}

// Starts, continues or ends the node's spell. `reason` is why it's now held to be sick, if it is.
pub fn update(edit state: State, name: Str, node: Node, reason: Reason?, now: Moment) {
  claim every key: (Text, Moment) {
    key.0 == name or state.spells.row(key) == (old state).spells.row(key)
  }

  last = last_spell(state, name)
  if last is some((key, spell)) and spell.until is none {
    if reason is none {
      state.spells.put(key, Spell { ..spell, until: max(now, key.1) })
    }

    return
  }

  why = reason else return
  var from = trouble_began(state, name, node, now)
  if last?.1.until is some(ended) { from = max(from, ended) }  // Spells never overlap.
  state.spells.put((name, from), Spell { reason: why })
}

// Picks out the failures of one node whose pipelines were failing everywhere. `leads` says how far
// those have outnumbered the rest, for each pipeline.
type Inquiry { others: List<Text>, votes_left: Int, leads: Map<Text, Int> = Map() }

// Once the votes have run out, a failure goes the way that most of its pipeline's did.
fn Inquiry.excuses(edit self, state: State, failure: Job) -> Bool {
  if @votes_left == 0 { return (@leads.get(failure.pipeline) else 0) > 0 }

  @votes_left -= 1
  is_excused = evidence.failed_everywhere(state, @others, failure)
  @leads.get_or_insert(failure.pipeline, 0) += if is_excused { 1 } else { -1 }
  is_excused
}

// A node is found out some time after it falls sick. This goes back to its previous check-in, and
// further if it was mostly failing its jobs by then, apart from those that were lost to power cuts
// or whose pipelines were failing everywhere.
fn trouble_began(state: State, name: Str, node: Node, now: Moment) -> Moment {
  var began = node.checked_in_at else now, lead = 0, best_lead = 0, failing_from: Moment? = none
  var inquiry = Inquiry {
    others: evidence.other_nodes(state, name),
    votes_left: evidence.most_compared(state),
  }

  // The cuts are walked along with the jobs, since a million lookups would run out of CPU time.
  var cuts = state.power_cuts.all_by(it => it.by_end).reversed()
  var cut = cuts.next()?.value()
  for row in state.runs.all().under(name).reversed() {
    run = job_of(row.key(), row.value())
    if not node.is_since_return(run.finished_at) { break }
    while cut is some(later) and later.from > run.finished_at { cut = cuts.next()?.value() }
    if run.outcome is :failed and cut is some(latest) and latest.until >= run.started_at {
      continue
    }

    if run.outcome is :failed and inquiry.excuses(state, run) {
      // If the node's own failures came straight after it, it may have run only on sick nodes.
      is_near = failing_from is some(time) and run.finished_at >= time - state.policy.window()
      if is_near and lead == best_lead { began = min(began, run.finished_at) }
      continue
    }

    lead += if run.outcome is :failed { 1 } else { -1 }
    if lead <= best_lead - successes_before_spell { break }
    if lead > best_lead {
      best_lead = lead
      failing_from = run.finished_at
      began = min(began, run.finished_at)
    }
  }

  began
}

// If the node was sick at `time`, when that spell began.
pub fn sick_since(state: State, name: Str, time: Moment) -> Moment? {
  latest = state.spells.all().under(name).through((name, time)).reversed().limit(1).to_list()
  ((_, from), spell) = try latest.first()
  if time <= (spell.until else time) { from } else { none }
}

pub fn was_sick(state: State, name: Str, time: Moment) -> Bool {
  sick_since(state, name, time) is not none
}
