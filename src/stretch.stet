// The stretch of time around a failure in which every job of its pipeline that began has failed, on
// any node. It goes by when jobs began, since that decides which release they ran.
import ./job { Job }
import ./spells
import ./state { job_of, State }

// Only its part within the failure's window matters. That's the jobs that began after `opens` and
// before `closes`, and finished no earlier than `window_from`.
pub type Stretch { pipeline: Text, opens: Moment?, closes: Moment, window_from: Moment }

// The stretch is empty if a job that succeeded began at the same moment as the failed one.
pub fn Stretch.new(state: State, failure: Job) -> Stretch {
  (pipeline, began, window) = (failure.pipeline, failure.started_at, state.policy.window())
  earlier = state.runs.all_by(it => it.successes).under(pipeline).through((pipeline, began))
  later = state.runs.all_by(it => it.successes).under(pipeline).from((pipeline, began))
  past_window = failure.finished_at + window + 1us
  Stretch {
    pipeline,
    opens: earlier.reversed().limit(1).values().first()?.started_at,
    closes: min(later.limit(1).values().first()?.started_at else past_window, past_window),
    window_from: began - window,
  }
}

fn Stretch.had_opened(self, time: Moment) -> Bool {
  not (@opens is some(opened) and time <= opened)
}

// What a node failed in a stretch, apart from jobs that were lost to power cuts.
pub type Failures = no_failures | only_while_sick | while_healthy

fn Failures.add(edit self, state: State, name: Str, run: Job) {
  if self is :while_healthy or state.was_lost_to_power_cut(run) { return }
  was_sick = [run.started_at, run.finished_at].any(time => spells.was_sick(state, name, time))
  self = if was_sick { :only_while_sick } else { :while_healthy }
}

pub fn Stretch.failures_on(self, state: State, name: Str) -> Failures {
  var found = Failures.no_failures, before = @closes
  while state.last_begun(:failed, @pipeline, name, before) is some((key, run)) {
    began = run.started_at
    if not @had_opened(began) { break }
    if began < @window_from {
      for (early_key, early) in state.failures_spanning(@pipeline, name, @window_from) {
        if @had_opened(early.started_at) { found.add(state, name, job_of(early_key, early)) }
      }

      break
    }

    found.add(state, name, job_of(key, run))
    if found is :while_healthy { break }

    // A node can fail thousands of jobs in one cut or spell, and the rest would add nothing.
    if state.power_cut_from(began, began) is some(from) {
      before = from
    } else if found is :only_while_sick and spells.sick_since(state, name, began) is some(from) {
      before = from
    } else {
      for (tied_key, tied) in state.failures_begun_at(@pipeline, name, began) {
        if tied_key != key { found.add(state, name, job_of(tied_key, tied)) }
      }

      before = began
    }
  }

  found
}
