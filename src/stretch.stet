// The stretch of time around a failure in which every job of its pipeline that began has failed, on
// any node. It goes by when jobs began, since that decides which release they ran.
import ./job { Job }
import ./record
import ./spells
import ./state { Run, RunKey, State }

const failures_at_once = 32

// Only its part within the failure's window matters. That's the jobs that began after `opens` and
// before `closes`, and finished no earlier than `window_from`.
pub type Stretch { pipeline: Text, opens: Moment?, closes: Moment, window_from: Moment }

// The stretch is empty if a job that succeeded began at the same moment as the failed one.
pub fn Stretch.new(state: State, failure: Job) -> Stretch {
  claim result.is_around(state, failure)

  (pipeline, began) = (failure.pipeline, failure.started_at)
  past_window = state.policy.past_window(failure.finished_at)
  Stretch {
    pipeline,
    opens: state.good_start_through(pipeline, began),
    closes: state.good_start_between(pipeline, began, past_window) else past_window,
    window_from: began - state.policy.window(),
  }
}

// Whether it includes just the runs that are in the failure's stretch, and near the failure.
pub spec fn Stretch.is_around(self, state: State, failure: Job) -> Bool {
  past_window = failure.finished_at + state.policy.window() + 1us
  @pipeline == failure.pipeline
    and @window_from == failure.started_at - state.policy.window()
    and every time: Moment {
      (@had_opened(time) and time < @closes)
        == (time < past_window
          and record.is_one_stretch(state, failure.pipeline, failure.started_at, time))
    }
}

fn Stretch.had_opened(self, time: Moment) -> Bool {
  not (@opens is some(opened) and time <= opened)
}

fn Stretch.includes(self, started_at: Moment, finished_at: Moment) -> Bool {
  @had_opened(started_at) and started_at < @closes and finished_at >= @window_from
}

// Whether `key` is a failure in the stretch on the node `name`, which no power cut accounts for.
spec fn Stretch.has_failure(self, state: State, name: Str, key: RunKey) -> Bool {
  state.run_at(key, :failed, @pipeline, name) is some(run)
    and @includes(run.started_at, key.1)
    and not state.has_cut_during(run.started_at, key.1)
}

// What a node failed in a stretch, apart from jobs that were lost to power cuts.
pub type Failures = no_failures | only_while_sick | while_healthy

// What one of the node's failures shows by itself.
fn Stretch.weigh(self, state: State, key: RunKey, run: Run) -> Failures {
  claim if state.is_valid() {
    (result is not :no_failures)
      == (@includes(run.started_at, key.1) and not state.has_cut_during(run.started_at, key.1))
  }

  (name, finished_at, _) = key
  if not @includes(run.started_at, finished_at)
      or state.had_power_cut(run.started_at, finished_at) {
    return :no_failures
  }

  was_sick = [run.started_at, finished_at].any(time => spells.was_sick(state, name, time))
  if was_sick { :only_while_sick } else { :while_healthy }
}

// The same for several. It stops at one that it failed while healthy.
fn Stretch.weigh_all(self, state: State, rows: [(RunKey, Run)]) -> Failures {
  claim if state.is_valid() {
    (result is not :no_failures) == any (key, run) in rows {
      @includes(run.started_at, key.1) and not state.has_cut_during(run.started_at, key.1)
    }
  }

  var found = Failures.no_failures
  for (key, run) in rows {
    found = found.and_then(@weigh(state, key, run))
    if found is :while_healthy { break }
  }

  found
}

fn Failures.and_then(self, more: Failures) -> Failures {
  if self is :no_failures or more is :while_healthy { more } else { self }
}

pub fn Stretch.failures_on(self, state: State, name: Str) -> Failures {
  claim if state.is_valid() {
    (result is not :no_failures) == any key: RunKey { @has_failure(state, name, key) }
  }

  // The first failure usually settles it, so more are fetched only if it doesn't.
  var found = Failures.no_failures, before = @closes, most = 1
  loop {
    invariant if state.is_valid() and found is not :no_failures {
      any key: RunKey { @has_failure(state, name, key) }
    }

    invariant if state.is_valid() and found is :no_failures {
      every key: RunKey {
        if @has_failure(state, name, key) and state.runs.row(key) is some(run) {
          run.started_at < before
        }
      }
    }

    rows = state.last_begun(:failed, @pipeline, name, before, most)
    found = found.and_then(@weigh_all(state, rows))
    if found is :while_healthy or rows.size < most { return found }

    began = rows[most - 1].1.started_at
    if not @had_opened(began) { return found }
    if began < @window_from {
      return found.and_then(
        @weigh_all(state, state.failures_spanning(@pipeline, name, @window_from))
      )
    }

    // A node can fail thousands of jobs in one cut or spell, and the rest would add nothing.
    if state.power_cut_from(began, began) is some(from) {
      (before, most) = (from, 1)
    } else if found is :only_while_sick and spells.sick_since(state, name, began) is some(from) {
      (before, most) = (from, 1)
    } else {
      found = found.and_then(@weigh_all(state, state.failures_begun_at(@pipeline, name, began)))
      (before, most) = (began, failures_at_once)
    }
  }
}
