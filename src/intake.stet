// Stores the jobs that a check-in reports, and says why any can't be kept.
import ./job { Entry, Job, Problem }
import ./state { row_of, RunKey, State }

// The jobs that are kept for one node, so that a runaway can't fill the store.
pub const jobs_per_node = 1_000_000

// Only a malformed entry has an `index` and a `message`, or can lack an `id`.
pub data Rejection { id: Text?, reason: Problem, index: Size? = none, message: Text? = none }

// Returns the jobs that are new, and those that can't be kept. They're rejected one by one, since a
// wrong clock or a flood of jobs is a way of being sick, and such a node still needs its
// instruction.
pub fn record_jobs(
  edit state: State,
  name: Str,
  entries: [Entry],
  now: Moment,
  quota: Int,
) -> (List<Job>, List<Rejection>) {
  claim identical(state, State { ..old state, runs: state.runs })
  claim if (old state).is_valid() { state.is_valid() }
  claim adds_only(old state, state, name, entries)
  claim result.0.size == state.runs.size() - (old state).runs.size()
  claim accounts_for(state, name, entries, result.1, now, quota)
  claim result.1.any(it => it.reason == :in_the_future) == is_ahead(old state, name, entries, now)

  var added = List<Job>(), rejected = List<Rejection>()
  for index, entry in entries {
    invariant accounts_for(state, name, entries[..index], rejected, now, quota)
    invariant rejected.any(it => it.reason == :in_the_future)
      == is_ahead(old state, name, entries[..index], now)
    invariant every key: RunKey {
      key.1 <= now + 1m or state.runs.row(key) == (old state).runs.row(key)
    }

    reported = match entry {
      :job(well_formed) => well_formed
      :malformed(it) => {
        rejected.push(Rejection {
          id: it.id(),
          reason: :malformed,
          index,
          message: it.message(index),
        })

        continue
      }
    }

    (key, run) = row_of(name, reported)
    if state.runs.has(key) { continue }  // The first report stands.

    if reported.time_problem(now) is some(reason) {
      rejected.push(Rejection { id: reported.id, reason })
    } else if state.runs.count_under(name) >= quota {
      rejected.push(Rejection { id: reported.id, reason: :over_quota })
    } else {
      state.runs.insert(key, run)
      added.push(reported)
    }
  }

  (added, rejected)
}

spec fn is_stored(state: State, name: Str, reported: Job) -> Bool {
  state.runs.row((name, reported.finished_at, reported.id)) is not none
}

// Whether one of these is a new job that finished over a minute from now, and not before it began.
pub spec fn is_ahead(state: State, name: Str, entries: [Entry], now: Moment) -> Bool {
  any entry in entries {
    entry is :job(reported)
      and reported.finished_at > now + 1m
      and reported.finished_at >= reported.started_at
      and not is_stored(state, name, reported)
  }
}

// Whether each entry is stored or listed. One that's well formed is left out only for its own times
// or for the quota.
pub spec fn accounts_for(
  state: State,
  name: Str,
  entries: [Entry],
  rejected: [Rejection],
  now: Moment,
  quota: Int,
) -> Bool {
  every index in 0..entries.size {
    match entries[index] {
      :malformed(_) =>
        rejected.any(it => it.reason == :malformed and it.index is some(at) and at == index)
      :job(reported) => is_stored(state, name, reported)
        or (rejected.any(it => it.id == reported.id and it.reason != :malformed)
          and (reported.time_problem(now) is not none or state.runs.count_under(name) >= quota))
    }
  }
}

// Whether every row of `before` is as it was, and each new one is a job in `entries`, under `name`.
pub spec fn adds_only(before: State, after: State, name: Str, entries: [Entry]) -> Bool {
  every key: RunKey {
    after.runs.row(key) == before.runs.row(key)
      or (before.runs.row(key) is none
        and key.0 == name
        and after.runs.row(key) is some(run)
        and any entry in entries {
          entry is :job(reported)
            and (reported.finished_at, reported.id) == (key.1, key.2)
            and reported.pipeline == run.pipeline
            and reported.researcher == run.researcher
            and reported.outcome == run.outcome
            and reported.started_at == run.started_at
        })
  }
}
