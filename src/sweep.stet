// Removes old jobs and spells, so that the store doesn't grow forever.
import server/http
import server/jobs
import ./job
import ./state { database, RunKey, State }

// Other writes wait for a sweep, so it leaves any more rows than this to the next one.
const rows_per_sweep = 10_000

pub fn add_to(edit router: http.Router<Text>) {
  router.background(() => {
    jobs.every(database, "sweep", 1m, (state, tx) => sweep(edit state, tx.now, rows_per_sweep))
  })
}

fn sweep(edit state: State, now: Moment, max_rows: Int) {
  claim keeps_recent(old state, state, now - job.retention)
  claim every key: RunKey {
    key.1 < now - job.retention
      or state.slowed_failures.row(key) == (old state).slowed_failures.row(key)
  }

  cutoff = now - job.retention
  var left = max_rows
  for name in state.nodes.all().keys() {
    for key in state.runs.all().under(name).before((name, cutoff)).limit(left).keys() {
      // The range sees to this too, but a proof can't follow it.
      if key.1 >= cutoff { break }
      state.runs.remove(key)
      state.slowed_failures.remove(key)
      left -= 1
    }

    for (key, spell) in state.spells.all()
        .under(name)
        .before((name, cutoff))
        .limit(left)
        .to_list() {
      if spell.until is some(ended) and ended < cutoff {
        state.spells.remove(key)
        left -= 1
      }
    }
  }
}

spec fn keeps_recent(before: State, after: State, cutoff: Moment) -> Bool {
  every key: RunKey {
    after.runs.row(key) == before.runs.row(key) or (after.runs.row(key) is none and key.1 < cutoff)
  }
}
