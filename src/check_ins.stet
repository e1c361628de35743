// The one route that nodes call.
import error
import json { Json }
import server/api_keys
import server/http { Request, Response, SignedIn }
import server/verbs { Verbs }
import ./job { Job, TimeProblem }
import ./state { database, State }

pub fn add_routes(edit router: http.Router<Text>) {
  for_nodes = http.Options { caller_kinds: ["team_key"], max_body: 1 << 20 }
  router.with(for_nodes, group => group.write("POST /check-ins", receive))
}

type Jobs = List<Job> where it.size <= 1_000, "must have at most 1,000 jobs"

pub data CheckIn is Json { jobs: Jobs = [] }

pub data Rejection { id: Text, reason: TimeProblem }
pub data Answer is Json { new_jobs: Size, rejected_jobs: List<Rejection> }

// The key says which node this is, so no node can speak for another.
fn receive(caller: SignedIn<Text>, request: Request, report: CheckIn) -> Response {
  database.write(request, caller, (state, tx) => {
    name = api_keys.team_of(tx.members, caller) else fail error.new(401, code: "key_revoked")
    http.json_of(200, check_in(edit state, name, report, tx.now))
  })
}

// A job with impossible times is rejected by itself. A wrong clock is one way of being sick, and
// such a node still has to get its answer.
pub fn check_in(edit state: State, name: Str, report: CheckIn, now: Moment) -> Answer {
  var node = state.nodes.get(name) else panic("a node that has a key is registered")
  var new_jobs: Size = 0, rejected_jobs = List<Rejection>()
  for reported in report.jobs {
    if reported.time_problem(now) is some(reason) {
      rejected_jobs.push(Rejection { id: reported.id, reason })
    } else if state.record(name, reported) {
      new_jobs += 1
    }
  }

  node.checked_in_at = now
  state.nodes.put(name, node)
  Answer { new_jobs, rejected_jobs }
}
