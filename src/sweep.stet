// Removes old jobs and spells, so that the store doesn't grow forever.
import server/http
import server/jobs
import ./job
import ./state { database, State }

// Other writes wait for a sweep, so it leaves any more rows than this to the next one.
const rows_per_sweep = 10_000

pub fn add_to(edit router: http.Router<Text>) {
  router.background(() => {
    jobs.every(database, "sweep", 1m, (state, tx) => sweep(edit state, tx.now, rows_per_sweep))
  })
}

fn sweep(edit state: State, now: Moment, max_rows: Int) {
  cutoff = now - job.retention
  var left = max_rows
  for name in state.nodes.all().keys() {
    for key in state.runs.all().under(name).before((name, cutoff)).limit(left).keys() {
      state.runs.remove(key)
      left -= 1
    }

    for (key, spell) in state.spells.all()
        .under(name)
        .before((name, cutoff))
        .limit(left)
        .to_list() {
      if spell.until is some(ended) and ended < cutoff {
        state.spells.remove(key)
        left -= 1
      }
    }
  }
}
