// What the stored rows show, in the words of the claims about rules 1, 4 and 9. These speak of
// every row, and share nothing with the searches that they describe.
import ./job { Job }
import ./state { RunKey, State }

// Whether any of a run was within the window of any of the failed job.
pub spec fn is_near(state: State, failure: Job, started_at: Moment, finished_at: Moment) -> Bool {
  finished_at >= failure.started_at - state.policy.window()
    and started_at < failure.finished_at + state.policy.window() + 1us
}

// Whether every job of the pipeline failed, on any node, that began from the one time to the other.
pub spec fn is_one_stretch(state: State, pipeline: Str, one: Moment, other: Moment) -> Bool {
  every key: RunKey {
    if state.good_start_at(key, pipeline) is some(began) {
      began < min(one, other) or began > max(one, other)
    }
  }
}

// Whether `key` is a failure of the same pipeline on the node `other`, near this one, that no power
// cut accounts for.
pub spec fn is_like(state: State, failure: Job, other: Str, key: RunKey) -> Bool {
  state.run_at(key, :failed, failure.pipeline, other) is some(run)
    and is_near(state, failure, run.started_at, key.1)
    and not state.has_cut_during(run.started_at, key.1)
}

pub spec fn failed_nearby(state: State, failure: Job, other: Str) -> Bool {
  any key: RunKey { is_like(state, failure, other, key) }
}

pub spec fn failed_in_stretch(state: State, failure: Job, other: Str) -> Bool {
  any key: RunKey {
    is_like(state, failure, other, key)
      and state.runs.row(key) is some(run)
      and is_one_stretch(state, failure.pipeline, failure.started_at, run.started_at)
  }
}

// Whether the node `other` succeeded near the failure, with a job of its pipeline begun no earlier.
pub spec fn succeeded_since(state: State, failure: Job, other: Str) -> Bool {
  any key: RunKey {
    state.run_at(key, :succeeded, failure.pipeline, other) is some(run)
      and run.started_at >= failure.started_at
      and is_near(state, failure, run.started_at, key.1)
  }
}

// Whether the pipeline was failing everywhere when it failed on the node `name`. If another node
// has succeeded with it since, that node met the same trouble first. What else they ran doesn't
// matter.
pub spec fn fails_everywhere(state: State, name: Str, failure: Job) -> Bool {
  every other: Text {
    if other != name and succeeded_since(state, failure, other) {
      failed_in_stretch(state, failure, other)
    }
  }
}

// Whether rules 1 and 4 let the job count against the node `name`.
pub spec fn may_count(state: State, name: Str, run: Job) -> Bool {
  run.outcome is :failed
    and not state.has_cut_during(run.started_at, run.finished_at)
    and not fails_everywhere(state, name, run)
}

pub spec fn is_stored(state: State, name: Str, job: Job) -> Bool {
  state.run_at((name, job.finished_at, job.id), job.outcome, job.pipeline, name) is some(run)
    and run.started_at == job.started_at
}

// Whether these are all stored jobs of the node, and none is listed twice.
pub spec fn are_stored(state: State, name: Str, jobs: [Job]) -> Bool {
  (every job in jobs { is_stored(state, name, job) }) and every j in 0..jobs.size {
    every i in 0..j {
      jobs[i].finished_at != jobs[j].finished_at or jobs[i].id != jobs[j].id
    }
  }
}

// Whether at least this many of the node's stored jobs may count against it.
pub spec fn has_against(state: State, name: Str, least: Int) -> Bool {
  any jobs: List<Job> {
    are_stored(state, name, jobs) and jobs.count(job => may_count(state, name, job)) >= least
  }
}

// Whether the job failed quickly, and no power cut accounts for it.
pub spec fn failed_quickly(state: State, run: Job) -> Bool {
  run.outcome is :failed
    and (run.finished_at - run.started_at).micros() <= 1_000_000 * state.policy.quick_seconds
    and not state.has_cut_during(run.started_at, run.finished_at)
}

// Whether at least this many of the jobs remain, whichever one pipeline is left out.
pub spec fn outlast_any_pipeline(jobs: [Job], least: Int) -> Bool {
  every left_out: Text { jobs.count(job => job.pipeline != left_out) >= least }
}

// Whether rule 9 lets the node be slowed. It has this many quick failures that aren't any one
// pipeline's doing, or this many that may count against it.
pub spec fn may_slow(state: State, name: Str, least: Int) -> Bool {
  any jobs: List<Job> {
    are_stored(state, name, jobs)
      and (every job in jobs { failed_quickly(state, job) })
      and (outlast_any_pipeline(jobs, least)
        or jobs.count(job => may_count(state, name, job)) >= least)
  }
}
