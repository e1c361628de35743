// The one route that nodes call.
import error
import json { Json }
import server/api_keys
import server/http { Request, Response, SignedIn }
import server/verbs { Verbs }
import ./evidence
import ./health { Readings }
import ./job { Job, Problem }
import ./spells
import ./standing { Findings, Reason, Standing, TestResult }
import ./state { database, row_of, State }

// The jobs that are kept for one node, so that a runaway can't fill the store.
const jobs_per_node = 1_000_000

pub fn add_routes(edit router: http.Router<Text>) {
  for_nodes = http.Options { caller_kinds: ["team_key"], max_body: 1 << 20 }
  router.with(for_nodes, group => group.write("POST /check-ins", receive))
}

type Jobs = List<Job> where it.size <= 1_000, "must have at most 1,000 jobs"

pub data CheckIn is Json {
  running_jobs: Size,
  jobs: Jobs = [],
  readings: Readings = Readings {},
  test: TestResult? = none,
}

pub type Instruction = work | drain | run_diagnostics | work_on_probation

table instruction_for(current: Standing) -> Instruction {
  :in_service      => :work
  :draining(_)     => :drain
  :testing(_)      => :run_diagnostics
  :on_probation(_) => :work_on_probation
}

pub data Rejection { id: Text, reason: Problem }

pub data Answer is Json {
  instruction: Instruction,
  test_id: Text?,
  new_jobs: Size,
  rejected_jobs: List<Rejection>,
}

// The key says which node this is, so no node can speak for another.
fn receive(caller: SignedIn<Text>, request: Request, report: CheckIn) -> Response {
  database.write(request, caller, (state, tx) => {
    name = api_keys.team_of(tx.members, caller) else fail error.new(401, code: "key_revoked")
    http.json_of(200, check_in(edit state, name, report, tx.now, tx.new_id()))
  })
}

// Saves a node's report, and decides what the node does next.
pub fn check_in(
  edit state: State,
  name: Str,
  report: CheckIn,
  now: Moment,
  new_test_id: Str,
) -> Answer {
  // The rules in ./state are about what's saved, so the node has to be told just that.
  claim state.nodes.row(name) is some(saved)
    and (result.instruction is :work) == (saved.standing is :in_service)
    and (result.instruction is :drain | :run_diagnostics) == saved.standing.is_quarantined()

  // A quarantine that begins here counts toward the limit.
  claim if (old state).nodes.row(name) is some(was) and state.nodes.row(name) is some(saved) {
    if saved.standing.is_quarantined() and not was.standing.is_quarantined() {
      saved.standing.is_held_automatically()
    }
  }

  var node = state.nodes.get(name) else panic("a node that has a key is registered")
  (added, rejected_jobs) = record_jobs(edit state, name, report.jobs, now, quota: jobs_per_node)

  has_good_readings = report.readings.are_good(state.policy)
  suspicion: Reason? = if node.standing.is_quarantined() {
    none  // Only its tests matter now.
  } else if not has_good_readings and not state.had_power_cut(now, now) {
    :bad_readings  // In a power cut, it may be the cooling that has failed.
  } else if evidence.has_failed_too_often(state, name, node, now) {
    :failed_jobs
  } else {
    none
  }

  found = Findings {
    suspicion,
    is_idle: report.running_jobs == 0,
    has_good_readings,
    test: report.test,
    new_successes: added.count(
      it => it.outcome is :succeeded and node.is_since_return(it.started_at)
    ),
  }

  has_room = state.held_automatically() < state.policy.max_quarantined
  next = node.standing.after(found, state.policy, has_room, new_test_id)
  spells.update(edit state, name, node, next.quarantine_reason() else suspicion, now)
  if node.standing.is_quarantined() and not next.is_quarantined() { node.returned_at = now }
  node.standing = next
  node.checked_in_at = now
  node.readings = report.readings
  state.nodes.put(name, node)

  Answer {
    instruction: instruction_for(next),
    test_id: if next is :testing(testing) { testing.test_id } else { none },
    new_jobs: added.size,
    rejected_jobs,
  }
}

// Returns the jobs that are new, and those that can't be kept. They're rejected one by one, since a
// wrong clock or a flood of jobs is a way of being sick, and such a node still needs its
// instruction.
fn record_jobs(
  edit state: State,
  name: Str,
  jobs: [Job],
  now: Moment,
  quota: Int,
) -> (List<Job>, List<Rejection>) {
  var added = List<Job>(), rejected = List<Rejection>()
  for reported in jobs {
    (key, run) = row_of(name, reported)
    if state.runs.has(key) { continue }  // The first report stands.

    if reported.time_problem(now) is some(reason) {
      rejected.push(Rejection { id: reported.id, reason })
    } else if state.runs.count_under(name) >= quota {
      rejected.push(Rejection { id: reported.id, reason: :over_quota })
    } else {
      state.runs.insert(key, run)
      added.push(reported)
    }
  }

  (added, rejected)
}
