// Finds whether a node's failed jobs make it a suspect, by putting each of them to the vote.
import ./blame { Mark }
import ./job { Job }
import ./record
import ./state { job_of, Node, State }
import ./voting { can_weigh }

// The jobs that a node is judged by are looked for among this many of its latest, since other
// writes wait for the search.
const jobs_searched = 10_000

// A node is let off once its failures that don't count are this far ahead of those that do. It's
// twice the largest `Policy.failure_margin`.
const max_excused = 40

const probation_margin = 2

// The node's latest jobs since it returned, latest first, without those lost to power cuts. It also
// leaves out a failure whose pipeline hasn't succeeded elsewhere since. That one can't count yet,
// and a node that fails jobs quickly always has enough of them to crowd out those that do. The list
// ends where the failures could last reach `margin` if they all counted, so for most nodes it's
// empty.
fn jobs_to_judge(state: State, name: Str, node: Node, now: Moment, margin: Int) -> List<Job> {
  claim record.are_stored(state, name, result)
  claim if state.is_valid() {
    every run in result {
      run.outcome is :succeeded or not state.has_cut_during(run.started_at, run.finished_at)
    }
  }

  most = voting.most_compared(state)
  var found = List<Job>(), good_starts = Map<Text, Moment?>(), lead = 0, needed = 0
  for row in state.runs.all()
      .under(name)
      .from((name, now - job.max_age))
      .reversed()
      .limit(jobs_searched) {
    invariant record.are_stored(state, name, found)
    invariant every earlier in found {
      not _rest.rows_left().has((name, earlier.finished_at, earlier.id))
    }

    // Without this, the claim about power cuts takes a long search.
    invariant if state.is_valid() {
      every kept in found {
        kept.outcome is :succeeded or not state.has_cut_during(kept.started_at, kept.finished_at)
      }
    }

    run = job_of(row.key(), row.value())
    if found.size == most or not node.is_since_return(run.finished_at) { break }
    if run.outcome is :failed {
      good_start =
        good_starts.get_or_insert_by(run.pipeline, () => last_good_start(state, run.pipeline, name))
      if not (good_start is some(time) and time >= run.started_at) { continue }
      if state.was_lost_to_power_cut(run) { continue }
    }

    lead += if run.outcome is :failed { 1 } else { -1 }
    found.push(run)
    if lead >= margin { needed = found.size }
  }

  found.truncate(needed)
  found
}

// The latest time that a run of the pipeline began and went on to succeed, on any node but `name`.
fn last_good_start(state: State, pipeline: Str, name: Str) -> Moment? {
  for row in state.runs.all_by(it => it.successes).under(pipeline).reversed().limit(jobs_searched) {
    if row.key().0 != name { return row.value().started_at }
  }

  none
}

// Whether the failures that count ever outnumber the successes by `margin`. Votes are costly, so
// the jobs are marked one by one, and only until that's settled.
fn failures_reach_margin(state: State, name: Str, latest_first: [Job], margin: Int) -> Bool {
  require margin >= 1
  claim if result and every run in latest_first { can_weigh(state, run) } {
    latest_first.count(
      run => run.outcome is :failed and not record.fails_everywhere(state, name, run)
    ) >= margin
  }

  nodes = voting.other_nodes(state, name)

  // Once the nearest runs show a pipeline failing elsewhere, its failures in the window before are
  // excused too. A stretch excuses only its own, since the pipeline was working before it.
  var excused_from = Map<Text, Moment>(), marks = List<Mark>(), excused_lead = 0
  for at, run in latest_first {
    invariant if every each in latest_first { can_weigh(state, each) } {
      marks.count(mark => mark == :against) <= latest_first[..at].count(
        each => each.outcome is :failed and not record.fails_everywhere(state, name, each)
      )
    }

    if run.outcome is :succeeded {
      marks.push(:success)
    } else if excused_from.get(run.pipeline) is some(time) and run.finished_at >= time {
      marks.push(:excused)
      excused_lead += 1
    } else {
      others = voting.peers(state, nodes, run, :all_nodes)
      if blame.fails_elsewhere(others.map(it => it.by_nearest_runs())) {
        excused_from[run.pipeline] = run.finished_at - state.policy.window()
      }

      counts = blame.works_elsewhere(others, state.policy.min_peers)
      prove if counts and can_weigh(state, run) { not record.fails_everywhere(state, name, run) }
      marks.push(if counts { :against } else { :excused })
      excused_lead += if counts { -1 } else { 1 }
      if blame.is_suspect(marks, margin) { return true }
    }

    if excused_lead == max_excused { break }
  }

  false
}

// How many failures it takes to drain or slow the node.
pub fn margin_for(state: State, node: Node) -> Int {
  if node.standing is :on_probation(_) { probation_margin } else { state.policy.failure_margin }
}

// Whether the node's failed jobs make it a suspect.
pub fn has_failed_too_often(state: State, name: Str, node: Node, now: Moment) -> Bool {
  // Jobs lost to a power cut, and a pipeline that fails everywhere, never make up the margin.
  claim if result and state.is_valid() {
    record.has_against(
      state,
      name,
      if node.standing is :on_probation(_) { 2 } else { state.policy.failure_margin },
    )
  }

  margin = margin_for(state, node)
  jobs = jobs_to_judge(state, name, node, now, margin)
  not jobs.is_empty() and failures_reach_margin(state, name, jobs, margin)
}
