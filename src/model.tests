// Generated histories, with overlapping jobs and power cuts, set against a plain model of the rules
// in README.md. The model has no indexes or shortcuts, and calls none of the real code.
import ./check_ins { CheckIn }
import ./cluster { at, Cluster }
import ./job { Job, Outcome }

type Host = a | b | c | d
type Pipeline = rnaseq | sarek
type Second = Int where 0 <= it <= 150
type Length = Int where 0 <= it <= 40
data Drawn { host: Host, pipeline: Pipeline, start: Second, length: Length, is_unusual: Bool }
type History = List<Drawn> where it.size <= 30
data Ran { host: Host, job: Job }

const window = 1m
const margin = 2

fn ran(number: Int, drawn: Drawn, outcome: Outcome) -> Ran {
  job = Job {
    id: number.zero_pad(2),
    pipeline: drawn.pipeline.name,
    researcher: "ann",
    outcome,
    started_at: at(drawn.start),
    finished_at: at(drawn.start + drawn.length),
  }

  Ran { host: drawn.host, job }
}

fn new_site() -> Cluster {
  var site = Cluster(["a", "b", "c", "d"])
  site.second = 200
  site.state.policy.window_minutes = 1
  site.state.policy.failure_margin = margin
  site.state.policy.min_peers = 1
  site
}

fn Cluster.is_drained_by(edit self, host: Host, jobs: [Job]) -> Bool {
  @send(host.name, CheckIn { running_jobs: 1, jobs }).instruction == :drain
}

data Model { runs: List<Ran>, cut: (Moment, Moment)? }

fn Model.jobs_on(self, host: Host) -> List<Job> {
  @runs.filter(it => it.host == host).map(it => it.job).sorted_by(it => it.finished_at)
}

fn Model.is_lost(self, run: Job) -> Bool {
  @cut is some((from, until))
    and run.outcome == :failed
    and run.started_at <= until
    and run.finished_at >= from
}

// Returns how many other nodes passed and failed, and whether one that passed did so afterward.
fn Model.votes(self, failure: Job) -> (Int, Int, Bool) {
  var passed = 0, failed = 0, has_passed_since = false
  time = failure.finished_at
  for host in [Host.b, :c, :d] {
    runs = @jobs_on(host).filter(it => it.pipeline == failure.pipeline)
    onward = runs.filter(it => it.finished_at >= time)
    in_flight = onward.find_where(
      it => it.outcome == :failed or it.started_at >= failure.started_at
    ) else onward.size

    previous = runs
      .filter(it => it.finished_at < time)
      .last_items(1)
      .filter(it => it.finished_at >= time - window and not @is_lost(it))

    next = onward[in_flight..].first_items(1)
      .filter(it => it.started_at <= time + window and not @is_lost(it))

    seen = previous + onward[..in_flight] + next
    if seen.any(it => it.outcome == :failed) {
      failed += 1
    } else if not seen.is_empty() {
      passed += 1
      if not next.is_empty() { has_passed_since = true }
    }
  }

  (passed, failed, has_passed_since)
}

test "a node is drained when the model says so" (own: History, others: History, cut: Second?) {
  // Node a mostly fails and the others mostly succeed, so that both answers come up.
  var runs = List<Ran>()
  for drawn in own {
    outcome: Outcome = if drawn.is_unusual and drawn.length % 2 == 1 { :succeeded } else { :failed }
    runs.push(ran(runs.size, Drawn { ..drawn, host: :a }, outcome))
  }

  for drawn in others.filter(it => it.host != :a) {
    outcome: Outcome = if drawn.is_unusual and drawn.length % 4 == 1 { :failed } else { :succeeded }
    runs.push(ran(runs.size, drawn, outcome))
  }

  model = Model { runs, cut: cut.map(second => (at(second), at(second + 10))) }
  var lead = 0, is_suspect = false, has_seen_broken_pipeline = false
  for run in model.jobs_on(:a).reversed().filter(it => not model.is_lost(it)) {
    if run.outcome == :succeeded {
      lead -= 1
      continue
    }

    (passed, failed, has_passed_since) = model.votes(run)
    if has_passed_since and passed * 3 > (passed + failed) * 2 { lead += 1 }
    if lead >= margin { is_suspect = true }
    if not is_suspect and failed >= max(passed, 1) { has_seen_broken_pipeline = true }
  }

  var site = new_site()
  if cut is some(second) { site.cut_power(second, until: second + 10) }
  for host in [Host.b, :c, :d] { _ = site.is_drained_by(host, model.jobs_on(host)) }
  is_drained = site.is_drained_by(:a, model.jobs_on(:a))

  // The service may also excuse what came just before a failure of a broken pipeline.
  expect is_drained == is_suspect or (has_seen_broken_pipeline and not is_drained)
}

test "a pipeline that breaks drains no node, in whatever order its jobs are reported" (
  history: History,
  broke_at: Second,
  kills_running_jobs: Bool,
) {
  var site = new_site()
  for number, drawn in history {
    is_hit = drawn.start + (if kills_running_jobs { drawn.length } else { 0 }) >= broke_at
    run = ran(number, drawn, if is_hit { :failed } else { :succeeded })
    expect not site.is_drained_by(run.host, [run.job])
    expect Host.all.all(host => not site.is_drained_by(host, []))
  }
}
