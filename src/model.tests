// A plain model of the rules in README.md and NOTES.md, which comparisons.tests holds the service
// to. It has no indexes or shortcuts, and calls none of the real code. Its times are in seconds.
import ./answers { Instruction }
import ./blame { Cause }
import ./policy { Policy }

// A node is its place in `Model.nodes`, which is also the order of the nodes' names.
pub data Ran { id: Int, node: Int, pipeline: Int, failed: Bool, start: Int, end: Int }

// `progress` counts a node's clean tests, or its successes on probation. `told` is what it's told
// outside a maintenance.
pub data Machine {
  told: Instruction = :work,
  progress: Int = 0,
  returned_at: Int = Int.min_value(),
  checked_in_at: Int? = none,
  spells: List<(Int, Int?)> = [],
  found_sick_at: Int? = none,       // during a spell
  has_late_failures: Bool = false,  // that its spell hasn't been dated by yet
  slowed_since: Int? = none,
  in_bursts: List<Ran> = [],  // of the check-ins that left it slowed
  is_in_maintenance: Bool = false,
  // Its present quarantine doesn't count toward the permitted number.
  has_lost_place: Bool = false,
}

pub data Model {
  policy: Policy,
  nodes: List<Machine>,
  runs: List<Ran> = [],
  cuts: List<(Int, Int)> = [],
}

pub fn Model.new(policy: Policy, nodes: Size) -> Model {
  Model { policy, nodes: List.filled(nodes, Machine {}) }
}

fn Model.window(self) -> Int { 60 * @policy.window_minutes }

// In the order that they finished, and then of their ids.
pub fn Model.jobs_on(self, node: Int) -> List<Ran> {
  @runs.filter(it => it.node == node).sorted_by(it => (it.end, it.id))
}

fn Model.jobs_since_return(self, node: Int) -> List<Ran> {
  @jobs_on(node).filter(it => it.end >= @nodes[node].returned_at)
}

fn Model.had_cut(self, start: Int, end: Int) -> Bool {
  @cuts.any(((from, until)) => start <= until and end >= from)
}

fn Model.is_lost(self, run: Ran) -> Bool { run.failed and @had_cut(run.start, run.end) }

pub fn Model.was_sick(self, node: Int, time: Int) -> Bool {
  @nodes[node].spells.any(((from, until)) => from <= time <= (until else time))
}

// Whether every job of the pipeline failed, of those that began from the one job to the other.
fn Model.share_stretch(self, one: Ran, other: Ran) -> Bool {
  (from, through) = (min(one.start, other.start), max(one.start, other.start))
  @runs.all(it => it.pipeline != one.pipeline or it.failed or not (from <= it.start <= through))
}

// What another node's runs say about a failure.
data Vote { ran_nearby: Bool, failed_nearby: Bool, failed_in_stretch: Bool, ran_since: Bool }

fn Vote.failed(self) -> Bool { @failed_nearby or @failed_in_stretch }
fn Vote.passed(self) -> Bool { @ran_nearby and not @failed() }

// A sick node's failures say nothing about a cause.
fn Model.is_heard(self, run: Ran, on_cause: Bool) -> Bool {
  not (on_cause and run.failed and @was_sick(run.node, run.end))
}

// Going through `runs`, it leaves out each that was lost, and the rest of any cut that one ended
// in.
fn Model.past_cuts(self, runs: [Ran]) -> List<Ran> {
  var kept = List<Ran>(), passed = List<(Int, Int)>()
  for run in runs {
    if passed.any(((from, until)) => from <= run.end <= until) { continue }
    if not @is_lost(run) { kept.push(run) }
    if run.failed {
      passed += @cuts.filter(((from, until)) => from <= run.end <= until)
    }
  }

  kept
}

fn Model.vote(self, node: Int, failure: Ran, on_cause: Bool) -> Vote {
  runs = @jobs_on(node).filter(it => it.pipeline == failure.pipeline)
  (from, through) = (failure.end - @window(), failure.end + @window())
  var onward = @past_cuts(runs.filter(it => it.end >= failure.end))

  // A run from after the window gives way to those that it overtook.
  if onward.find_where(it => it.failed or it.start >= failure.start) is some(at)
      and onward[at].start > through {
    begun = runs.filter(it => it.start <= through and not @is_lost(it)).sorted_by(it => it.start)
    overtaken = begun.filter(it => it.failed and it.end > through)
      + begun.filter(it => not it.failed).last_items(1).filter(it => it.end >= failure.end)
    onward =
      onward[..at] + overtaken.sorted_by(it => (it.failed or it.start >= failure.start, it.end))
  }

  in_flight = onward.find_where(it => it.failed or it.start >= failure.start) else onward.size
  next = onward[in_flight..].first_items(1).filter(it => @is_heard(it, on_cause))

  previous = @past_cuts(runs.filter(it => it.end < failure.end).reversed())
    .first_items(1)
    .filter(it => it.end >= from and @is_heard(it, on_cause))
    .map(it => {
      since = runs
        .filter(run => not run.failed and it.start < run.start < failure.end)
        .sorted_by(run => run.start)
        .last_items(1)
        .filter(run => run.end >= it.end)

      since.first() else it
    })

  in_stretch = runs
    .filter(it => it.failed and not @is_lost(it) and @share_stretch(failure, it))
    .filter(it => it.end >= failure.start - @window() and it.start <= through)

  nearby = previous + onward[..in_flight] + next
  heard = in_stretch.filter(it => {
    @is_heard(it, on_cause) and not (on_cause and @was_sick(node, it.start))
  })

  Vote {
    ran_nearby: not nearby.is_empty() and (in_stretch.is_empty() or not heard.is_empty()),
    failed_nearby: nearby.any(it => it.failed),
    failed_in_stretch: not heard.is_empty(),
    ran_since: not next.is_empty(),
  }
}

// The votes of all the other nodes, or of a sample that shows the pipeline to be failing. For a row
// of failures or a spell, a sample can also show that it wasn't.
fn Model.votes(self, failure: Ran, on_cause: Bool, is_rough: Bool = false) -> List<Vote> {
  var votes = List<Vote>()
  for node in 0..@nodes.size {
    if node != failure.node { votes.push(@vote(node, failure, on_cause)) }
  }

  if votes.size <= 32 { return votes }
  sample = List.filled_by(32, i => votes[i * votes.size / 32])
  if is_rough and sample.count(it => it.passed()) >= 4 and not half_failed(sample) { return sample }
  if sample.count(it => it.failed()) >= 4 and half_failed(sample) { sample } else { votes }
}

fn half_failed(votes: [Vote]) -> Bool {
  failed = votes.count(it => it.failed())
  failed > 0 and failed * 2 >= votes.count(it => it.failed() or it.passed())
}

fn Model.show_it_works(self, votes: [Vote]) -> Bool {
  passed = votes.count(it => it.passed())
  passed >= @policy.min_peers
    and passed * 3 > votes.count(it => it.failed() or it.passed()) * 2
    and votes.any(it => it.passed() and it.ran_since)
}

fn Model.has_succeeded_since(self, failure: Ran) -> Bool {
  elsewhere = @runs.filter(it => it.node != failure.node and it.pipeline == failure.pipeline)
  elsewhere.any(it => not it.failed and it.start >= failure.start)
}

fn Model.margin(self, node: Int) -> Int {
  if @nodes[node].told == :work_on_probation { 2 } else { @policy.failure_margin }
}

pub fn Model.has_failed_too_often(self, node: Int) -> Bool {
  margin = @margin(node)
  judged = @jobs_since_return(node)
    .filter(it => not it.failed or (not @is_lost(it) and @has_succeeded_since(it)))

  // `broken` has the failures that the runs just before and after put down to their pipelines.
  var successes = 0, failures = 0, counted = 0, broken = List<Ran>()
  for run in reverse judged {
    if run.failed { failures += 1 } else { successes += 1 }
    if run.failed
        and not broken.any(it => it.pipeline == run.pipeline and run.end >= it.end - @window()) {
      votes = @votes(run, on_cause: false)
      if half_failed(votes.map(it => Vote { ..it, failed_in_stretch: false })) { broken.push(run) }
      if @show_it_works(votes) { counted += 1 }
    }

    if counted - successes >= margin { return true }
    if (failures - counted) - counted >= 40 { break }
  }

  false
}

fn Model.burst(self, node: Int) -> List<Ran> {
  jobs = @jobs_since_return(node)
  jobs
    .filter(it => it.failed and it.end - it.start <= @policy.quick_seconds and not @is_lost(it))
    .filter(it => jobs.all(other => other.failed or other.start < it.start))
}

pub fn Model.is_warning(self, failure: Ran) -> Bool {
  votes = @votes(failure, on_cause: false)
  votes.count(it => it.passed()) > votes.count(it => it.failed())
}

pub fn Model.counts(self, failure: Ran) -> Bool { @show_it_works(@votes(failure, on_cause: false)) }

pub fn Model.is_slowed(self, node: Int) -> Bool {
  if @policy.pace_minutes == 0 or @nodes[node].is_out() { return false }

  warnings = @burst(node).filter(it => @is_warning(it))
  counted = @burst(node).count(it => @counts(it))
  of_worst = warnings.map(one => warnings.count(it => it.pipeline == one.pipeline)).max() else 0
  max(warnings.size - of_worst, counted) >= @margin(node)
}

fn Model.failures_in_a_row(self, failure: Ran) -> Int {
  runs = @jobs_on(failure.node).filter(it => it.pipeline == failure.pipeline and not @is_lost(it))
  at = runs.find(failure) else panic("the failure was reported, and wasn't lost")
  from = runs[..at].find_last_where(it => @ends_row(it)).map(it => it + 1) else 0
  (at - from) + (runs[at..].find_where(it => @ends_row(it)) else runs.size - at)
}

fn Model.ends_row(self, run: Ran) -> Bool {
  not run.failed or half_failed(@votes(run, on_cause: true, is_rough: true))
}

pub fn Model.cause(self, failure: Ran) -> Cause {
  if @is_lost(failure) { return :power_cut }
  votes = @votes(failure, on_cause: true)
  if half_failed(votes) { return :pipeline }
  if @was_sick(failure.node, failure.end) { return :node }
  if not @show_it_works(votes) { return :undecided }
  if @nodes[failure.node].in_bursts.has(failure) { return :node }
  if @failures_in_a_row(failure) >= @policy.failure_margin { :node } else { :job }
}

fn Model.failed_everywhere(self, run: Ran) -> Bool {
  if not run.failed { return false }
  votes = @votes(run, on_cause: true, is_rough: true)
  half_failed(votes) and not votes.any(it => it.passed() and it.ran_since)
}

// Counting back from when it was `found`, it began mostly failing where its failures were first
// furthest ahead. It was sick by `latest` in any case.
fn Model.sick_from(self, node: Int, found: Int, latest: Int) -> Int {
  var from = latest, leads: List<Int> = [0], furthest: Ran? = none
  for run in reverse @jobs_since_return(node).filter(it => it.end <= found and not @is_lost(it)) {
    if @failed_everywhere(run) {
      is_next = furthest is some(own) and run.end >= own.end - @window()
      if is_next and leads.last() == leads.max() { from = min(from, run.end) }
      continue
    }

    lead = leads[leads.size - 1] + if run.failed { 1 } else { -1 }
    if leads.any(it => it - lead >= 20) { break }
    if leads.all(it => it < lead) { (from, furthest) = (min(from, run.end), run) }
    leads.push(lead)
  }

  max(from, @nodes[node].spells.filter_map(it => it.1).last() else from)
}

// A job that's reported, and can't be kept.
pub type Stray = from_the_future | too_old | backward | malformed

// `passed` is the result of the test that the node was last asked to take, if it reports that one.
// In its place, it may report a failure under the id of its latest pass.
pub data Report {
  jobs: List<Ran>,
  strays: List<Stray>,
  is_idle: Bool,
  is_hot: Bool,
  passed: Bool?,
  fails_latest_pass: Bool = false,
}

fn Machine.is_out(self) -> Bool { @told is :drain | :run_diagnostics }

fn Machine.begin(edit self, told: Instruction) { (@told, @progress) = (told, 0) }

pub fn Machine.instruction(self) -> Instruction {
  if @is_in_maintenance { :drain } else { @told }
}

pub fn Model.places_taken(self) -> Int {
  @nodes.count(it => it.is_out() and not it.is_in_maintenance and not it.has_lost_place)
}

pub fn Model.begin_maintenance(edit self, node: Int) {
  @nodes[node].is_in_maintenance = true
  @nodes[node].slowed_since = none
}

pub fn Model.end_maintenance(edit self, node: Int) {
  if not @nodes[node].is_in_maintenance { return }
  @nodes[node].is_in_maintenance = false
  if @nodes[node].is_out() { @nodes[node].begin(:drain) }
  if @places_taken() > @policy.max_quarantined { @nodes[node].has_lost_place = true }
}

// Returns the number of jobs that are new.
pub fn Model.check_in(edit self, node: Int, report: Report, now: Int) -> Int {
  var machine = @nodes[node], new_jobs = 0
  for run in report.jobs {
    if @runs.has(run) { continue }
    @runs.push(run)
    new_jobs += 1
    if run.failed
        and not @is_lost(run)
        and machine.found_sick_at is some(found)
        and run.end <= found {
      machine.has_late_failures = true
    }

    if machine.told == :work_on_probation and not run.failed and run.start >= machine.returned_at {
      machine.progress += 1
    }
  }

  if machine.is_in_maintenance {
    @nodes[node].checked_in_at = now
    @nodes[node].has_late_failures = machine.has_late_failures
    return new_jobs
  }

  looks_unwell = report.is_hot or report.strays.has(:from_the_future)
  is_suspect = not machine.is_out()
    and ((looks_unwell and not @had_cut(now, now)) or @has_failed_too_often(node))

  match machine.told {
    :work | :work_on_probation => if is_suspect {
      if @places_taken() < @policy.max_quarantined { machine.begin(:drain) }
    } else if machine.progress >= @policy.probation_jobs {
      machine.begin(:work)
    }
    :drain => if report.is_idle { machine.begin(:run_diagnostics) }
    :run_diagnostics => {
      if report.passed == true { machine.progress += 1 }
      if report.passed == false or report.fails_latest_pass or looks_unwell { machine.progress = 0 }
      if machine.progress >= @policy.required_clean_tests {
        machine.begin(:work_on_probation)
        machine.returned_at = now
        machine.has_lost_place = false
      }
    }
  }

  is_sick = is_suspect or machine.is_out()
  open = machine.spells.find_where(((_, until)) => until is none)
  if machine.has_late_failures and open is some(at) and machine.found_sick_at is some(found) {
    machine.spells[at].0 = @sick_from(node, found, latest: machine.spells[at].0)
    machine.has_late_failures = false
  }

  if is_sick and open is none {
    machine.spells.push((@sick_from(node, now, latest: machine.checked_in_at else now), none))
    machine.found_sick_at = now
  }

  if not is_sick and open is some(at) {
    (machine.spells[at].1, machine.found_sick_at) = (now, none)
  }

  machine.checked_in_at = now
  @nodes[node] = machine
  if @is_slowed(node) {
    @nodes[node].slowed_since = machine.slowed_since else now
    for run in @burst(node) { @nodes[node].in_bursts.push_unique(run) }
  } else {
    @nodes[node].slowed_since = none
  }

  new_jobs
}
