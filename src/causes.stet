// Finds why a job failed. A cause isn't saved, so it can change as more is reported.
import ./blame { Cause, Circumstances }
import ./job { Job }
import ./record
import ./spells
import ./state { key_of, State }
import ./streaks
import ./voting

// Why a job failed on the node `name`, as far as is known now.
pub fn cause_of(state: State, name: Str, failure: Job) -> Cause {
  spec is_known =
    state.is_valid() and failure.outcome is :failed and record.is_stored(state, name, failure)
  claim if is_known {
    (result == :power_cut) == state.has_cut_during(failure.started_at, failure.finished_at)
  }

  // A pipeline is blamed only for a failure near this one, on another node and outside any cut.
  claim if is_known and result == :pipeline {
    any other: Text {
      other != name and record.failed_nearby(state, failure, other)
    }
  }

  // One that fails everywhere isn't put down to the job, nor to a node that wasn't sick.
  claim if is_known and record.fails_everywhere(state, name, failure) {
    result != :job and (result != :node or spells.was_sick(state, name, failure.finished_at))
  }

  claim if state.slowed_failures.row((name, failure.finished_at, failure.id)) is not none {
    result != :job
  }

  // Sick nodes can take most of a pipeline's jobs, and their failures say nothing about it.
  nodes = voting.other_nodes(state, name)
  others = voting.peers(state, nodes, failure, :healthy_nodes)
  node_was_sick = spells.was_sick(state, name, failure.finished_at)
  works_elsewhere = blame.works_elsewhere(others, state.policy.min_peers)

  blame.cause(Circumstances {
    in_power_cut: state.was_lost_to_power_cut(failure),
    node_was_sick,
    // It takes more votes, so it's looked for only where it can decide.
    is_in_streak: works_elsewhere
      and not node_was_sick
      and streaks.is_in_streak(state, name, nodes, failure),
    was_in_burst: state.slowed_failures.has(key_of(name, failure)),
    fails_elsewhere: blame.fails_elsewhere(others),
    works_elsewhere,
  })
}
