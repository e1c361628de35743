// A plain model of the rules in README.md and NOTES.md, which histories.tests compares the service
// with. It has no indexes or shortcuts, and calls none of the real code. Its times are in seconds.
import ./policy { Policy }

// A node is its place in `Model.nodes`, which is also the order of the nodes' names.
pub data Ran { id: Int, node: Int, pipeline: Int, failed: Bool, start: Int, end: Int }

pub data Model { policy: Policy, nodes: Int, runs: List<Ran> = [], cuts: List<(Int, Int)> = [] }

fn Model.window(self) -> Int { 60 * @policy.window_minutes }

// In the order that they finished.
pub fn Model.jobs_on(self, node: Int) -> List<Ran> {
  @runs.filter(it => it.node == node).sorted_by(it => (it.end, it.id))
}

fn Model.is_lost(self, run: Ran) -> Bool {
  run.failed and @cuts.any(((from, until)) => run.start <= until and run.end >= from)
}

// Whether every job of the pipeline failed, of those that began from the one job to the other.
fn Model.share_stretch(self, one: Ran, other: Ran) -> Bool {
  (from, through) = (min(one.start, other.start), max(one.start, other.start))
  @runs.all(it => it.pipeline != one.pipeline or it.failed or not (from <= it.start <= through))
}

// What another node's runs say about a failure.
data Vote { ran_nearby: Bool, failed_nearby: Bool, failed_in_stretch: Bool, ran_since: Bool }

fn Vote.failed(self) -> Bool { @failed_nearby or @failed_in_stretch }
fn Vote.passed(self) -> Bool { @ran_nearby and not @failed() }

fn Model.vote(self, node: Int, failure: Ran) -> Vote {
  runs = @jobs_on(node).filter(it => it.pipeline == failure.pipeline)
  (from, through) = (failure.end - @window(), failure.end + @window())
  onward = runs.filter(it => it.end >= failure.end)
  in_flight = onward.find_where(it => it.failed or it.start >= failure.start) else onward.size
  next = onward[in_flight..].first_items(1).filter(it => it.start <= through and not @is_lost(it))

  previous = runs
    .filter(it => it.end < failure.end)
    .last_items(1)
    .filter(it => it.end >= from and not @is_lost(it))
    .map(it => {
      since = runs
        .filter(run => not run.failed and it.start < run.start < failure.end)
        .sorted_by(run => run.start)
        .last_items(1)
        .filter(run => run.end >= it.end)

      since.first() else it
    })

  in_stretch = runs
    .filter(it => it.failed and not @is_lost(it) and @share_stretch(failure, it))
    .filter(it => it.end >= failure.start - @window() and it.start <= through)

  nearby = previous + onward[..in_flight] + next
  Vote {
    ran_nearby: not nearby.is_empty(),
    failed_nearby: nearby.any(it => it.failed),
    failed_in_stretch: not in_stretch.is_empty(),
    ran_since: not next.is_empty(),
  }
}

// The votes of all the other nodes, or of a sample that shows the pipeline to be failing.
fn Model.votes(self, failure: Ran) -> List<Vote> {
  var votes = List<Vote>()
  for node in 0..@nodes {
    if node != failure.node { votes.push(@vote(node, failure)) }
  }

  if votes.size <= 32 { return votes }
  sample = List.filled_by(32, i => votes[i * votes.size / 32])
  if sample.count(it => it.failed()) >= 4 and half_failed(sample) { sample } else { votes }
}

fn half_failed(votes: [Vote]) -> Bool {
  failed = votes.count(it => it.failed())
  failed > 0 and failed * 2 >= votes.count(it => it.failed() or it.passed())
}

fn Model.show_it_works(self, votes: [Vote]) -> Bool {
  passed = votes.count(it => it.passed())
  passed >= @policy.min_peers
    and passed * 3 > votes.count(it => it.failed() or it.passed()) * 2
    and votes.any(it => it.passed() and it.ran_since)
}

fn Model.has_succeeded_since(self, failure: Ran) -> Bool {
  @runs.any(it => it.pipeline == failure.pipeline and not it.failed and it.start >= failure.start)
}

pub fn Model.has_failed_too_often(self, node: Int) -> Bool {
  judged = @jobs_on(node).filter(it => not @is_lost(it) and @has_succeeded_since(it)).last_items(40)

  // `broken` has the failures that the runs just before and after put down to their pipelines.
  var lead = 0, broken = List<Ran>()
  for run in reverse judged {
    if not run.failed {
      lead -= 1
    } else if not broken.any(it => it.pipeline == run.pipeline and run.end >= it.end - @window()) {
      votes = @votes(run)
      if half_failed(votes.map(it => Vote { ..it, failed_in_stretch: false })) { broken.push(run) }
      if @show_it_works(votes) { lead += 1 }
      if lead >= @policy.failure_margin { return true }
    }
  }

  false
}
