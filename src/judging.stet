// Judges a node by its check-in: its readings, its clock, its failed jobs and its test.
import ./check_ins { CheckIn }
import ./intake { Rejection }
import ./job { Job }
import ./standing { Findings, Reason, Standing }
import ./state { Node, State }
import ./suspects

pub data Verdict { standing: Standing, suspicion: Reason? }

// Why the node is held to be sick, if it is.
pub fn Verdict.sickness(self) -> Reason? { @standing.quarantine_reason() else @suspicion }

// `state` already has the jobs that were `added`. This is inline so that the claims of `check_in`
// see into it, and needn't be repeated here.
pub inline fn verdict(
  state: State,
  name: Str,
  node: Node,
  report: CheckIn,
  added: [Job],
  rejected: [Rejection],
  now: Moment,
  new_test_id: Str,
) -> Verdict {
  if node.is_in_maintenance() { return Verdict { standing: node.standing, suspicion: none } }

  has_good_readings = report.readings.are_good(state.policy)
  looks_well = has_good_readings and not rejected.any(it => it.reason == :in_the_future)
  suspicion: Reason? = if node.standing.is_quarantined() {
    none  // Only its tests matter now.
  } else if not looks_well and not state.had_power_cut(now, now) {
    // In a power cut, it may be the cooling or the time server that has failed.
    if has_good_readings { :wrong_clock } else { :bad_readings }
  } else if suspects.has_failed_too_often(state, name, node, now) {
    :failed_jobs
  } else {
    none
  }

  found = Findings {
    suspicion,
    is_idle: report.running_jobs == 0,
    looks_well,
    test: report.test,
    new_successes: added.count(
      it => it.outcome is :succeeded and node.is_since_return(it.started_at)
    ),
  }

  standing = node.standing.after(found, state.policy, state.has_room(), new_test_id)
  Verdict { standing, suspicion }
}
