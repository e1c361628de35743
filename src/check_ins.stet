// One check-in from start to end, and the claims about all that it does.
import json { Json }
import ./answers { Answer, answer_for }
import ./health { Readings }
import ./intake { accounts_for, adds_only, is_ahead, jobs_per_node, record_jobs }
import ./job { Entry }
import ./judging
import ./record
import ./slowing
import ./spells
import ./standing { TestResult }
import ./state { RunKey, State }
import ./suspects

type Entries = List<Entry> where it.size <= 1_000, "must have at most 1,000 jobs"

pub data CheckIn is Json {
  running_jobs: Size,
  jobs: Entries = [],
  readings: Readings = Readings {},
  test: TestResult? = none,
}

// Saves a node's report, and decides what the node does next.
pub fn check_in(
  edit state: State,
  name: Str,
  report: CheckIn,
  now: Moment,
  new_test_id: Str,
) -> Answer {
  // The rules in ./state are about what's saved, so the node has to be told just that.
  claim state.nodes.row(name) is some(saved)
    and (result.instruction is :work)
      == (saved.standing is :in_service and saved.maintenance_since is none)
    and (result.instruction is :drain | :run_diagnostics)
      == (saved.standing.is_quarantined() or saved.maintenance_since is not none)

  // No check-in begins or ends a maintenance.
  claim state.nodes.row(name)?.maintenance_since == (old state).nodes.row(name)?.maintenance_since

  // During one, the node is only ever told to drain, and nothing that it reports is judged.
  claim if (old state).nodes.row(name) is some(was) and was.maintenance_since is not none {
    result.instruction is :drain
      and result.pace_minutes is none
      and result.test_id is none
      and state.nodes.row(name) is some(saved)
      and saved.standing == was.standing
      and saved.returned_at == was.returned_at
      and identical(state.spells, (old state).spells)
  }

  // A quarantine that begins here counts toward the limit.
  claim if (old state).nodes.row(name) is some(was) and state.nodes.row(name) is some(saved) {
    if saved.standing.is_quarantined() and not was.standing.is_quarantined() {
      saved.standing.is_held_automatically() and saved.maintenance_since is none
    }
  }

  // A working node is drained just when it's a suspect and there's room.
  claim if (old state).is_valid()
      and (old state).nodes.row(name) is some(was)
      and not was.standing.is_quarantined()
      and was.maintenance_since is none {
    (result.instruction is :drain)
      == ((old state).held_automatically() < state.policy.max_quarantined
        and (is_unwell_outside_cut(old state, name, report, now)
          or suspects.has_failed_too_often(
            with_jobs(old state, name, report.jobs, now),
            name,
            was,
            now,
          )))
  }

  // It's never drained for jobs lost to a power cut, or for a pipeline that fails everywhere.
  claim if (old state).is_valid()
      and (old state).nodes.row(name) is some(was)
      and not was.standing.is_quarantined()
      and was.maintenance_since is none
      and result.instruction is :drain {
    is_unwell_outside_cut(old state, name, report, now)
      or record.has_against(
        state,
        name,
        if was.standing is :on_probation(_) { 2 } else { state.policy.failure_margin },
      )
  }

  // It's given the policy's pace just when it's saved as slowed, which dates from the first time.
  claim (old state).nodes.row(name) is some(was)
    and state.nodes.row(name) is some(saved)
    and match result.pace_minutes {
      some(pace) => pace == state.policy.pace_minutes
        and pace > 0
        and saved.slowed_since == some(was.slowed_since else now)
      none => saved.slowed_since is none
    }

  // A node whose burst is found to call for it is slowed in this very answer, by its new standing.
  claim before slowing.decide(_, _, _, _) { record_jobs returned _ }
  claim state.nodes.row(name) is some(saved)
    and any slowing.decide(_, asked, judged, _) returned is_slowed {
      asked == name
        and judged.standing == saved.standing
        and judged.returned_at == saved.returned_at
        and judged.maintenance_since == saved.maintenance_since
        and is_slowed == (result.pace_minutes is not none)
    }

  // It's never slowed for jobs lost to a power cut, or for one pipeline that fails everywhere.
  claim if (old state).is_valid() and result.pace_minutes is not none {
    record.may_slow(
      state,
      name,
      if result.instruction is :work_on_probation { 2 } else { state.policy.failure_margin },
    )
  }

  // A node changes only its own standing, spells and jobs.
  claim state.policy == (old state).policy and identical(state.power_cuts, (old state).power_cuts)
  claim state.nodes.differs_only_at((old state).nodes, name)
  claim state.onsets.differs_only_at((old state).onsets, name)
  claim every key: (Text, Moment) {
    key.0 == name or state.spells.row(key) == (old state).spells.row(key)
  }

  claim every key: RunKey {
    key.0 == name or state.slowed_failures.row(key) == (old state).slowed_failures.row(key)
  }

  // Every entry is stored, or else the node is told that it wasn't.
  claim accounts_for(state, name, report.jobs, result.rejected_jobs, now, quota: 1_000_000)

  // Administrators are told too.
  claim (old state).nodes.row(name) is some(was)
    and state.nodes.row(name) is some(saved)
    and saved.rejected_at
      == if result.rejected_jobs.is_empty() { was.rejected_at } else { some(now) }

  // None that's stored is lost, and only new ones are counted.
  claim adds_only(old state, state, name, report.jobs)
  claim result.new_jobs == state.runs.size() - (old state).runs.size()

  // So a job that's sent again doesn't shorten a probation.
  claim if (old state).nodes.row(name)?.standing is some(:on_probation(earlier)) {
    match state.nodes.row(name)?.standing {
      some(:on_probation(successes)) => successes <= earlier + result.new_jobs
      some(:in_service) => state.policy.probation_jobs <= earlier + result.new_jobs
      else => true
    }
  }

  // A pass counts only under the id that the node was given, and it's then given the new one.
  claim if (old state).nodes.row(name) is some(was) and state.nodes.row(name) is some(saved) {
    if saved.standing.clean_tests() > was.standing.clean_tests()
        or (was.standing.is_quarantined() and not saved.standing.is_quarantined()) {
      was.standing is :testing(asked)
        and report.test is some(test)
        and test.id == asked.test_id
        and test.passed
        and not is_unwell(old state, name, report, now)
        and (saved.standing is :on_probation(_)
          or (saved.standing is :testing(next) and next.test_id == new_test_id))
    }
  }

  // A failed test, a bad reading or a wrong clock ends the run. So does beginning a maintenance.
  claim if (old state).nodes.row(name) is some(was)
      and was.standing is :testing(asked)
      and was.maintenance_since is none {
    if is_unwell(old state, name, report, now)
        or (report.test is some(test) and asked.is_failed_by(test)) {
      state.nodes.row(name)?.standing is some(:testing(next)) and next.clean_tests == 0
    }
  }

  claim state.nodes.row(name) is some(saved) and match saved.standing {
    :testing(testing) if saved.maintenance_since is none =>
      result.test_id is some(id) and id == testing.test_id
    else => result.test_id is none
  }

  var node = state.nodes.get(name) else panic("a node that has a key is registered")
  (added, rejected_jobs) = record_jobs(edit state, name, report.jobs, now, quota: jobs_per_node)
  verdict = judging.verdict(state, name, node, report, added, rejected_jobs, now, new_test_id)
  spells.after_check_in(edit state, name, node, added, verdict.sickness(), now)

  if node.standing.is_quarantined() and not verdict.standing.is_quarantined() {
    node.returned_at = now
  }

  node.standing = verdict.standing
  is_slowed = slowing.decide(edit state, name, node, now)
  node.slowed_since = if is_slowed { node.slowed_since else now } else { none }
  node.checked_in_at = now
  if not rejected_jobs.is_empty() { node.rejected_at = now }
  node.readings = report.readings
  state.nodes.put(name, node)
  answer_for(node, state.policy, added.size, rejected_jobs)
}

spec fn is_unwell(state: State, name: Str, report: CheckIn, now: Moment) -> Bool {
  not report.readings.are_good(state.policy) or is_ahead(state, name, report.jobs, now)
}

spec fn is_unwell_outside_cut(state: State, name: Str, report: CheckIn, now: Moment) -> Bool {
  is_unwell(state, name, report, now) and not state.has_cut_during(now, now)
}

// The state that a node is judged in, for the claims above.
fn with_jobs(state: State, name: Str, entries: [Entry], now: Moment) -> State {
  var after = copy state
  _ = record_jobs(edit after, name, entries, now, quota: jobs_per_node)
  after
}
