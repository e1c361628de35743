// Finds a node's rows of failures, which show that it was at fault even if it was never found sick.
import server/store
import ./blame
import ./job { Job }
import ./state { job_of, key_of, RunsBy, State }
import ./voting

// A row is followed through at most this many jobs each way, counting those lost to power cuts.
const jobs_followed = 1_000

// Whether the failure is one of at least `Policy.failure_margin` in a row, of its pipeline on its
// node. Those that were lost to a power cut neither add to the row nor end it, and one that was
// failing on the other `nodes` too ends it. Jobs that ended together go in the order of their ids.
pub fn is_in_streak(state: State, name: Str, nodes: [Text], failure: Job) -> Bool {
  (pipeline, time, key) = (failure.pipeline, failure.finished_at, key_of(name, failure))
  var onward = Streak { needed: state.policy.failure_margin }
  onward.follow(state, nodes, state.runs_ended_at(pipeline, name, time).from(key))
  onward.follow(state, nodes, state.runs_of(pipeline, name).after((pipeline, name, time)))

  var back = Streak { needed: onward.needed }
  back.follow(state, nodes, state.runs_ended_at(pipeline, name, time).before(key).reversed())
  back.follow(state, nodes, state.runs_of(pipeline, name).before((pipeline, name, time)).reversed())
  back.needed == 0
}

// Follows a row of failures one way, until it ends or has the `needed` number more.
type Streak { needed: Int, jobs_left: Int = jobs_followed, has_ended: Bool = false }

fn Streak.follow<Key: store.SavedKey>(
  edit self,
  state: State,
  nodes: [Text],
  take runs: RunsBy<Key>,
) {
  for row in runs.limit(@jobs_left) {
    if @has_ended or @needed == 0 { return }
    @jobs_left -= 1
    run = job_of(row.key(), row.value())
    if state.was_lost_to_power_cut(run) { continue }
    @has_ended = run.outcome is :succeeded
      or blame.fails_elsewhere(voting.peers(state, nodes, run, :healthy_nodes, is_rough: true))
    if not @has_ended { @needed -= 1 }
  }
}
