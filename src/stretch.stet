// The stretch of time around a failure in which every job of its pipeline that began has failed, on
// any node. It goes by when jobs began, since that decides which release they ran.
import ./job { Job }
import ./spells
import ./state { job_of, State }

// It covers the jobs that began after `opens` and before `closes`, as far as they're within the
// window: they began before `closes`, and finished no earlier than `window_from`.
pub type Stretch { pipeline: Text, opens: Moment?, closes: Moment, window_from: Moment }

// The stretch is empty if a job that succeeded began at the same moment as the failed one.
pub fn Stretch.new(state: State, failure: Job) -> Stretch {
  (pipeline, began, window) = (failure.pipeline, failure.started_at, state.policy.window())
  earlier = state.runs.all_by(it => it.successes).under(pipeline).through((pipeline, began))
  later = state.runs.all_by(it => it.successes).under(pipeline).from((pipeline, began))
  past_window = failure.finished_at + window + 1us
  Stretch {
    pipeline,
    opens: earlier.reversed().limit(1).values().first()?.started_at,
    closes: min(later.limit(1).values().first()?.started_at else past_window, past_window),
    window_from: began - window,
  }
}

pub type Failures = no_failures | only_while_sick | while_healthy

// Whether the node `name` failed a job in the stretch, apart from those lost to power cuts. A node
// can fail thousands in a cut or a spell, so the search jumps over each of those.
pub fn Stretch.failures_on(self, state: State, name: Str) -> Failures {
  var found = Failures.no_failures, is_any_left: Bool? = none
  var latest_first = state.begun_before(:failed, @pipeline, name, @closes)
  while latest_first.next() is some(row) {
    run = job_of(row.key(), row.value())
    if @opens is some(time) and run.started_at <= time { break }
    if run.finished_at < @window_from {
      // A job that began before this one is in the window only if it was running as that opened.
      is_any_left = is_any_left else was_failing_at(state, @pipeline, name, @window_from)
      if is_any_left == some(false) { break }
    } else if state.power_cut_from(run.started_at, run.finished_at) is some(from) {
      if from <= run.started_at {
        latest_first = state.begun_before(:failed, @pipeline, name, from)
      }
    } else if spells.sick_since(state, name, run.started_at) is some(from) {
      found = :only_while_sick
      latest_first = state.begun_before(:failed, @pipeline, name, from)
    } else if spells.was_sick(state, name, run.finished_at) {
      found = :only_while_sick
    } else {
      return :while_healthy
    }
  }

  found
}

// Whether a job that began on the node before `time` failed then or later. Counting visits no rows.
fn was_failing_at(state: State, pipeline: Str, name: Str, time: Moment) -> Bool {
  ended =
    state.runs.all_by(it => it.failed_ends).under((pipeline, name)).before((pipeline, name, time))
  state.begun_before(:failed, pipeline, name, time).count() > ended.count()
}
