// The one route that nodes call.
import error
import json { Json }
import server/api_keys
import server/http { Request, Response, SignedIn }
import server/members
import server/saved_state
import server/verbs { Verbs }
import ./health { Readings }
import ./job { Entry, Job, Problem }
import ./policy { Policy }
import ./receipts { Receipt }
import ./record
import ./route_limits
import ./slowing
import ./spells
import ./standing { Findings, Reason, Standing, TestResult }
import ./state { database, Node, row_of, RunKey, State }
import ./suspects

// The jobs that are kept for one node, so that a runaway can't fill the store.
const jobs_per_node = 1_000_000

pub fn add_routes(edit router: http.Router<Text>) {
  for_nodes = http.Options {
    caller_kinds: ["team_key"],
    max_body: 1 << 20,
    cpu: route_limits.cpu_for_votes,
  }

  router.with(for_nodes, group => group.write("POST /check-ins", receive))
}

type Entries = List<Entry> where it.size <= 1_000, "must have at most 1,000 jobs"

pub data CheckIn is Json {
  running_jobs: Size,
  jobs: Entries = [],
  readings: Readings = Readings {},
  test: TestResult? = none,
}

pub type Instruction = work | drain | run_diagnostics | work_on_probation

table instruction_for(is_in_maintenance: Bool, current: Standing) -> Instruction {
  true  | _                => :drain
  false | :in_service      => :work
  false | :draining(_)     => :drain
  false | :testing(_)      => :run_diagnostics
  false | :on_probation(_) => :work_on_probation
}

// Only a malformed entry has an `index` and a `message`, or can lack an `id`.
pub data Rejection { id: Text?, reason: Problem, index: Size? = none, message: Text? = none }

pub data Answer is Json {
  instruction: Instruction,
  pace_minutes: Size?,
  test_id: Text?,
  new_jobs: Size,
  rejected_jobs: List<Rejection>,
}

// The key says which node this is, so no node can speak for another.
fn receive(
  caller: SignedIn<Text>,
  request: Request,
  body: http.Body,
  sent: http.Later<CheckIn>,
) -> Response {
  claim before check_in(_, name, _, _, _) {
    any api_keys.team_of(_, asker) returned team {
      asker.id == caller.id and team is some(own) and own == name
    }
  }

  // It's answered only once its report has been saved.
  claim if succeeds { saved_state.Database<State>.write returned _ }

  report = read_report(body, sent)
  digest = request.header("idempotency-key").map(key => receipts.digest_of(key, body.bytes))
  response = database.write(request, caller, (state, tx) => {
    name = name_of(tx.members, caller)
    if digest is some(it) and state.receipts.get((name, it)) is some(first) {
      return answer_again(state, name, first.answer)
    }

    answer = json.encode(check_in(edit state, name, report, tx.now, tx.new_id()))
    if digest is some(it) {
      receipts.keep(edit state, name, it, Receipt { at: tx.now, answer })
    }

    http.json(200, answer)
  })

  if not response.is_repeat { return response }
  first = response.bytes() else panic("a stored answer has a body")
  answer_again(database.state(), name_of(database.members(), caller), first)
}

fn name_of(all: members.Members, caller: SignedIn<Text>) -> Text {
  api_keys.team_of(all, caller) else fail error.new(401, code: "key_revoked")
}

// For a check-in that repeats its key. Of the `first` answer, only what became of its jobs is
// still true.
fn answer_again(state: State, name: Str, first: [u8]) -> Response {
  Answer { new_jobs, rejected_jobs, .. } = json.decode<Answer>(first) catch _ {
    panic("a stored answer can be read")
  }

  node = state.nodes.get(name) else panic("a node that has a key is registered")
  http.json_of(200, answer_for(node, state.policy, new_jobs, rejected_jobs)).as_repeat()
}

// Every answer is made here, from the node as it's saved.
fn answer_for(
  node: Node,
  limits: Policy,
  new_jobs: Size,
  take rejected_jobs: List<Rejection>,
) -> Answer {
  claim (result.instruction is :work)
    == (node.standing is :in_service and node.maintenance_since is none)
  claim (result.instruction is :drain | :run_diagnostics)
    == (node.standing.is_quarantined() or node.maintenance_since is not none)

  instruction = instruction_for(node.is_in_maintenance(), node.standing)
  is_paced = node.slowed_since is not none and limits.pace_minutes > 0
  Answer {
    instruction,
    pace_minutes: if is_paced { limits.pace_minutes } else { none },
    test_id: if instruction is :run_diagnostics and node.standing is :testing(testing) {
      testing.test_id
    } else {
      none
    },
    new_jobs,
    rejected_jobs,
  }
}

// Once all else has passed, the library still refuses a body that repeats a name, or is nested too
// deeply, inside an entry. That's no reason to refuse more than the entry.
fn read_report(body: http.Body, sent: http.Later<CheckIn>) -> CheckIn {
  sent.read() catch refusal {
    flaw = json.find_error(body.bytes, from_request: true) else fail refusal
    is_in_entry = flaw.cause is :duplicate_name | :too_deep
      and flaw.public_message() == refusal.public_message()
    if not is_in_entry { fail refusal }
    json.decode<CheckIn>(body.bytes) catch _ { fail refusal }
  }
}

// Saves a node's report, and decides what the node does next.
pub fn check_in(
  edit state: State,
  name: Str,
  report: CheckIn,
  now: Moment,
  new_test_id: Str,
) -> Answer {
  // The rules in ./state are about what's saved, so the node has to be told just that.
  claim state.nodes.row(name) is some(saved)
    and (result.instruction is :work)
      == (saved.standing is :in_service and saved.maintenance_since is none)
    and (result.instruction is :drain | :run_diagnostics)
      == (saved.standing.is_quarantined() or saved.maintenance_since is not none)

  // No check-in begins or ends a maintenance.
  claim state.nodes.row(name)?.maintenance_since == (old state).nodes.row(name)?.maintenance_since

  // During one, the node is only ever told to drain, and nothing that it reports is judged.
  claim if (old state).nodes.row(name) is some(was) and was.maintenance_since is not none {
    result.instruction is :drain
      and result.pace_minutes is none
      and result.test_id is none
      and state.nodes.row(name) is some(saved)
      and saved.standing == was.standing
      and saved.returned_at == was.returned_at
      and identical(state.spells, (old state).spells)
  }

  // A quarantine that begins here counts toward the limit.
  claim if (old state).nodes.row(name) is some(was) and state.nodes.row(name) is some(saved) {
    if saved.standing.is_quarantined() and not was.standing.is_quarantined() {
      saved.standing.is_held_automatically() and saved.maintenance_since is none
    }
  }

  // A working node is drained just when it's a suspect and there's room.
  claim if (old state).is_valid()
      and (old state).nodes.row(name) is some(was)
      and not was.standing.is_quarantined()
      and was.maintenance_since is none {
    (result.instruction is :drain)
      == ((old state).held_automatically() < state.policy.max_quarantined
        and (is_unwell_outside_cut(old state, name, report, now)
          or suspects.has_failed_too_often(
            with_jobs(old state, name, report.jobs, now),
            name,
            was,
            now,
          )))
  }

  // It's never drained for jobs lost to a power cut, or for a pipeline that fails everywhere.
  claim if (old state).is_valid()
      and (old state).nodes.row(name) is some(was)
      and not was.standing.is_quarantined()
      and was.maintenance_since is none
      and result.instruction is :drain {
    is_unwell_outside_cut(old state, name, report, now)
      or record.has_against(
        state,
        name,
        if was.standing is :on_probation(_) { 2 } else { state.policy.failure_margin },
      )
  }

  // It's given the policy's pace just when it's saved as slowed, which dates from the first time.
  claim (old state).nodes.row(name) is some(was)
    and state.nodes.row(name) is some(saved)
    and match result.pace_minutes {
      some(pace) => pace == state.policy.pace_minutes
        and pace > 0
        and saved.slowed_since == some(was.slowed_since else now)
      none => saved.slowed_since is none
    }

  // A node whose burst is found to call for it is slowed in this very answer, by its new standing.
  claim before slowing.decide(_, _, _, _) { record_jobs returned _ }
  claim state.nodes.row(name) is some(saved)
    and any slowing.decide(_, asked, judged, _) returned is_slowed {
      asked == name
        and judged.standing == saved.standing
        and judged.returned_at == saved.returned_at
        and judged.maintenance_since == saved.maintenance_since
        and is_slowed == (result.pace_minutes is not none)
    }

  // It's never slowed for jobs lost to a power cut, or for one pipeline that fails everywhere.
  claim if (old state).is_valid() and result.pace_minutes is not none {
    record.may_slow(
      state,
      name,
      if result.instruction is :work_on_probation { 2 } else { state.policy.failure_margin },
    )
  }

  // A node changes only its own standing, spells and jobs.
  claim state.policy == (old state).policy and identical(state.power_cuts, (old state).power_cuts)
  claim state.nodes.differs_only_at((old state).nodes, name)
  claim state.onsets.differs_only_at((old state).onsets, name)
  claim every key: (Text, Moment) {
    key.0 == name or state.spells.row(key) == (old state).spells.row(key)
  }

  claim every key: RunKey {
    key.0 == name or state.slowed_failures.row(key) == (old state).slowed_failures.row(key)
  }

  // Every entry is stored, or else the node is told that it wasn't.
  claim accounts_for(state, name, report.jobs, result.rejected_jobs, now, quota: 1_000_000)

  // Administrators are told too.
  claim (old state).nodes.row(name) is some(was)
    and state.nodes.row(name) is some(saved)
    and saved.rejected_at
      == if result.rejected_jobs.is_empty() { was.rejected_at } else { some(now) }

  // None that's stored is lost, and only new ones are counted.
  claim adds_only(old state, state, name, report.jobs)
  claim result.new_jobs == state.runs.size() - (old state).runs.size()

  // So a job that's sent again doesn't shorten a probation.
  claim if (old state).nodes.row(name)?.standing is some(:on_probation(earlier)) {
    match state.nodes.row(name)?.standing {
      some(:on_probation(successes)) => successes <= earlier + result.new_jobs
      some(:in_service) => state.policy.probation_jobs <= earlier + result.new_jobs
      else => true
    }
  }

  // A pass counts only under the id that the node was given, and it's then given the new one.
  claim if (old state).nodes.row(name) is some(was) and state.nodes.row(name) is some(saved) {
    if saved.standing.clean_tests() > was.standing.clean_tests()
        or (was.standing.is_quarantined() and not saved.standing.is_quarantined()) {
      was.standing is :testing(asked)
        and report.test is some(test)
        and test.id == asked.test_id
        and test.passed
        and not is_unwell(old state, name, report, now)
        and (saved.standing is :on_probation(_)
          or (saved.standing is :testing(next) and next.test_id == new_test_id))
    }
  }

  // A failed test, a bad reading or a wrong clock ends the run. So does beginning a maintenance.
  claim if (old state).nodes.row(name) is some(was)
      and was.standing is :testing(asked)
      and was.maintenance_since is none {
    if is_unwell(old state, name, report, now)
        or (report.test is some(test) and asked.is_failed_by(test)) {
      state.nodes.row(name)?.standing is some(:testing(next)) and next.clean_tests == 0
    }
  }

  claim state.nodes.row(name) is some(saved) and match saved.standing {
    :testing(testing) if saved.maintenance_since is none =>
      result.test_id is some(id) and id == testing.test_id
    else => result.test_id is none
  }

  var node = state.nodes.get(name) else panic("a node that has a key is registered")
  (added, rejected_jobs) = record_jobs(edit state, name, report.jobs, now, quota: jobs_per_node)

  // A node in maintenance isn't judged, so it keeps its standing and any spell that it's in.
  if node.is_in_maintenance() {
    spells.note_jobs(edit state, name, added)
  } else {
    has_good_readings = report.readings.are_good(state.policy)
    looks_well = has_good_readings and not rejected_jobs.any(it => it.reason == :in_the_future)
    suspicion: Reason? = if node.standing.is_quarantined() {
      none  // Only its tests matter now.
    } else if not looks_well and not state.had_power_cut(now, now) {
      // In a power cut, it may be the cooling or the time server that has failed.
      if has_good_readings { :wrong_clock } else { :bad_readings }
    } else if suspects.has_failed_too_often(state, name, node, now) {
      :failed_jobs
    } else {
      none
    }

    found = Findings {
      suspicion,
      is_idle: report.running_jobs == 0,
      looks_well,
      test: report.test,
      new_successes: added.count(
        it => it.outcome is :succeeded and node.is_since_return(it.started_at)
      ),
    }

    next = node.standing.after(found, state.policy, state.has_room(), new_test_id)
    spells.note_jobs(edit state, name, added)
    spells.redate(edit state, name, node)  // first, since this check-in may end the spell
    spells.update(edit state, name, node, next.quarantine_reason() else suspicion, now)
    if node.standing.is_quarantined() and not next.is_quarantined() { node.returned_at = now }
    node.standing = next
  }

  is_slowed = slowing.decide(edit state, name, node, now)
  node.slowed_since = if is_slowed { node.slowed_since else now } else { none }
  node.checked_in_at = now
  if not rejected_jobs.is_empty() { node.rejected_at = now }
  node.readings = report.readings
  state.nodes.put(name, node)
  answer_for(node, state.policy, added.size, rejected_jobs)
}

// Whether one of these is a new job that finished over a minute from now, and not before it began.
spec fn is_ahead(state: State, name: Str, entries: [Entry], now: Moment) -> Bool {
  any entry in entries {
    entry is :job(reported)
      and reported.finished_at > now + 1m
      and reported.finished_at >= reported.started_at
      and not is_stored(state, name, reported)
  }
}

spec fn is_unwell(state: State, name: Str, report: CheckIn, now: Moment) -> Bool {
  not report.readings.are_good(state.policy) or is_ahead(state, name, report.jobs, now)
}

spec fn is_unwell_outside_cut(state: State, name: Str, report: CheckIn, now: Moment) -> Bool {
  is_unwell(state, name, report, now) and not state.has_cut_during(now, now)
}

// The state that a node is judged in, for the claims above.
fn with_jobs(state: State, name: Str, entries: [Entry], now: Moment) -> State {
  var after = copy state
  _ = record_jobs(edit after, name, entries, now, quota: jobs_per_node)
  after
}

spec fn is_stored(state: State, name: Str, reported: Job) -> Bool {
  state.runs.row((name, reported.finished_at, reported.id)) is not none
}

// Whether each entry is stored or listed. One that's well formed is left out only for its own times
// or for the quota.
spec fn accounts_for(
  state: State,
  name: Str,
  entries: [Entry],
  rejected: [Rejection],
  now: Moment,
  quota: Int,
) -> Bool {
  every index in 0..entries.size {
    match entries[index] {
      :malformed(_) =>
        rejected.any(it => it.reason == :malformed and it.index is some(at) and at == index)
      :job(reported) => is_stored(state, name, reported)
        or (rejected.any(it => it.id == reported.id and it.reason != :malformed)
          and (reported.time_problem(now) is not none or state.runs.count_under(name) >= quota))
    }
  }
}

// Whether every row of `before` is as it was, and each new one is a job in `entries`, under `name`.
spec fn adds_only(before: State, after: State, name: Str, entries: [Entry]) -> Bool {
  every key: RunKey {
    after.runs.row(key) == before.runs.row(key)
      or (before.runs.row(key) is none
        and key.0 == name
        and after.runs.row(key) is some(run)
        and any entry in entries {
          entry is :job(reported)
            and (reported.finished_at, reported.id) == (key.1, key.2)
            and reported.pipeline == run.pipeline
            and reported.researcher == run.researcher
            and reported.outcome == run.outcome
            and reported.started_at == run.started_at
        })
  }
}

// Returns the jobs that are new, and those that can't be kept. They're rejected one by one, since a
// wrong clock or a flood of jobs is a way of being sick, and such a node still needs its
// instruction.
fn record_jobs(
  edit state: State,
  name: Str,
  entries: [Entry],
  now: Moment,
  quota: Int,
) -> (List<Job>, List<Rejection>) {
  claim identical(state, State { ..old state, runs: state.runs })
  claim if (old state).is_valid() { state.is_valid() }
  claim adds_only(old state, state, name, entries)
  claim result.0.size == state.runs.size() - (old state).runs.size()
  claim accounts_for(state, name, entries, result.1, now, quota)
  claim result.1.any(it => it.reason == :in_the_future) == is_ahead(old state, name, entries, now)

  var added = List<Job>(), rejected = List<Rejection>()
  for index, entry in entries {
    invariant accounts_for(state, name, entries[..index], rejected, now, quota)
    invariant rejected.any(it => it.reason == :in_the_future)
      == is_ahead(old state, name, entries[..index], now)
    invariant every key: RunKey {
      key.1 <= now + 1m or state.runs.row(key) == (old state).runs.row(key)
    }

    reported = match entry {
      :job(well_formed) => well_formed
      :malformed(it) => {
        rejected.push(Rejection {
          id: it.id(),
          reason: :malformed,
          index,
          message: it.message(index),
        })

        continue
      }
    }

    (key, run) = row_of(name, reported)
    if state.runs.has(key) { continue }  // The first report stands.

    if reported.time_problem(now) is some(reason) {
      rejected.push(Rejection { id: reported.id, reason })
    } else if state.runs.count_under(name) >= quota {
      rejected.push(Rejection { id: reported.id, reason: :over_quota })
    } else {
      state.runs.insert(key, run)
      added.push(reported)
    }
  }

  (added, rejected)
}
