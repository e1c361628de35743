// The route by which researchers see which of their failures deserve another run.
import error
import json { Json }
import server/http { Request, SignedIn }
import server/members
import server/verbs { Verbs }
import ./blame { Cause }
import ./causes
import ./job
import ./paging { Wanted }
import ./state { database, job_of, Run, RunKey, State }

pub fn add_routes(edit router: http.Router<Text>) {
  // In a large cluster, a full page can take a few seconds.
  router.with(http.Options { slow: :cut }, group => group.read("GET /failures", list))
}

data Failure {
  id: Text,
  pipeline: Text,
  node: Text,
  finished_at: Moment,
  cause: Cause,
  rerun: Bool,
}

data FailureList is Json { failures: List<Failure>, next: Text? }

fn explained(state: State, key: RunKey, run: Run) -> Failure {
  claim (result.node, result.finished_at, result.id) == key and result.pipeline == run.pipeline

  spec was_in_burst = state.slowed_failures.row(key) is not none
  claim if was_in_burst { result.cause != :job }
  claim result.rerun
    == (result.cause is :power_cut | :node or (result.cause is :undecided and was_in_burst))

  (node, finished_at, id) = key
  cause = causes.cause_of(state, node, job_of(key, run))
  rerun = blame.advises_rerun(cause, was_in_burst: state.slowed_failures.has(key))
  Failure { id, pipeline: run.pipeline, node, finished_at, cause, rerun }
}

// Whether it's one of the researcher's stored failures, as it was reported.
spec fn is_own(state: State, researcher: Str, shown: Failure) -> Bool {
  state.runs.row((shown.node, shown.finished_at, shown.id)) is some(run)
    and run.researcher == researcher
    and run.outcome is :failed
    and run.pipeline == shown.pipeline
}

// It can't refuse, since a refusal could give away another researcher's job.
fn page_of(state: State, researcher: Str, oldest: Moment, wanted: Wanted) -> FailureList
    fails nothing {
  claim every shown in result.failures { is_own(state, researcher, shown) }

  latest_first =
    state.runs.all_by(it => it.failures).under(researcher).from((researcher, oldest)).reversed()

  // The index has only these rows, but a proof can't tell that of a page.
  page = latest_first.page<(RunKey, Run)>(wanted.from, wanted.limit, (key, run) => {
    if run.researcher == researcher and run.outcome is :failed { (key, run) } else { none }
  })

  FailureList {
    failures: page.items.map(((key, run)) => explained(state, key, run)),
    next: page.next,
  }
}

// A researcher's failures are those that nodes reported under the name of their account.
fn list(caller: SignedIn<Text>, request: Request, wanted: Wanted) -> FailureList {
  claim before page_of(_, researcher, _, _) {
    any members.Members.get(_, id) returned account {
      id == caller.id and account?.name == researcher
    }
  }

  researcher = error.found(database.members().get(caller.id)).name
  oldest = Clock.now() - job.max_age
  database.read(request, state => page_of(state, researcher, oldest, wanted))
}
