// The route by which researchers see which of their failures deserve another run.
import error
import json { Json }
import server/http { Request, SignedIn }
import server/verbs { Verbs }
import ./blame { Cause }
import ./evidence
import ./job
import ./paging { Wanted }
import ./state { database, job_of, Run, RunKey, State }

pub fn add_routes(edit router: http.Router<Text>) {
  // In a large cluster, a full page can take a few seconds.
  router.with(http.Options { slow: :cut }, group => group.read("GET /failures", list))
}

data Failure {
  id: Text,
  pipeline: Text,
  node: Text,
  finished_at: Moment,
  cause: Cause,
  rerun: Bool,
}

data FailureList is Json { failures: List<Failure>, next: Text? }

fn explained(state: State, key: RunKey, run: Run) -> Failure {
  (node, finished_at, id) = key
  cause = evidence.cause_of(state, node, job_of(key, run))
  Failure { id, pipeline: run.pipeline, node, finished_at, cause, rerun: cause.deserves_rerun }
}

// A researcher's failures are those that nodes reported under the name of their account.
fn list(caller: SignedIn<Text>, request: Request, wanted: Wanted) -> FailureList {
  researcher = error.found(database.members().get(caller.id)).name
  oldest = Clock.now() - job.max_age
  database.read(request, state => {
    latest_first =
      state.runs.all_by(it => it.failures).under(researcher).from((researcher, oldest)).reversed()
    page = latest_first.page(wanted.from, wanted.limit, (key, run) => explained(state, key, run))
    FailureList { failures: page.items, next: page.next }
  })
}
