// These tests take a short history on four nodes as a parameter, so one that fails is shrunk to a
// few jobs. The busier ones in histories.tests come from a seed, and can't be.
import ./check_ins { CheckIn }
import ./cluster { Cluster, entries_of }
import ./histories { cluster_of, job_of, name_of }
import ./job { Job }
import ./model { Model, Ran }
import ./policy { Policy }

const strict = Policy { failure_margin: 2, min_peers: 1, window_minutes: 1 }

type Host = a | b | c | d
type Pipeline = rnaseq | sarek
type Second = Int where 0 <= it <= 150
type Length = Int where 0 <= it <= 40
data Drawn { host: Host, pipeline: Pipeline, start: Second, length: Length, is_unusual: Bool }
type History = List<Drawn> where it.size <= 30

fn ran(id: Int, drawn: Drawn, failed: Bool) -> Ran {
  (start, end) = (drawn.start, drawn.start + drawn.length)
  Ran { id, node: Int(drawn.host), pipeline: Int(drawn.pipeline), failed, start, end }
}

test "a node is drained just when the model says so" (own: History, others: History, cut: Second?) {
  var model = Model(strict, Host.all.size)
  if cut is some(second) { model.cuts.push((second, second + 10)) }

  // Node a mostly fails and the others mostly succeed, so that both answers come up.
  for drawn in own {
    failed = not (drawn.is_unusual and drawn.length % 2 == 1)
    model.runs.push(ran(model.runs.size, Drawn { ..drawn, host: :a }, failed))
  }

  for drawn in others.filter(it => it.host != :a) {
    model.runs.push(ran(model.runs.size, drawn, failed: drawn.is_unusual and drawn.length % 4 == 1))
  }

  var cluster = cluster_of(model)
  expect (cluster.ask(name_of(0)) == :drain) == model.has_failed_too_often(0)
}

fn Cluster.is_drained_by(edit self, host: Host, jobs: [Job]) -> Bool {
  @send(name_of(Int(host)), CheckIn { running_jobs: 1, jobs: entries_of(jobs) }).instruction
    == :drain
}

test "a pipeline that breaks drains no node, in whatever order its jobs are reported" (
  history: History,
  broke_at: Second,
  kills_running_jobs: Bool,
) {
  var cluster = cluster_of(Model(strict, Host.all.size))
  for number, drawn in history {
    is_hit = drawn.start + (if kills_running_jobs { drawn.length } else { 0 }) >= broke_at
    expect not cluster.is_drained_by(drawn.host, [job_of(ran(number, drawn, failed: is_hit))])
    expect Host.all.all(host => not cluster.is_drained_by(host, []))
  }
}
