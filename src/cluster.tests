// A cluster without HTTP or a disk, for tests that need many jobs. Its clock counts seconds.
import ./answers { Answer, Instruction }
import ./blame { Cause }
import ./causes
import ./check_ins { CheckIn }
import ./health { Readings }
import ./job { Entry, Job, Outcome }
import ./maintenance
import ./spells
import ./standing { TestResult }
import ./state { job_of, Node, PowerCut, row_of, State }

pub const six_nodes: List<Str> = ["a", "b", "c", "d", "e", "f"]
pub const out_of_disk = CheckIn { running_jobs: 0, readings: Readings { free_disk_mb: 0 } }

pub data Cluster { state: State = State {}, second: Int = 0, check_ins: Int = 0 }

pub fn at(second: Int) -> Moment { Moment.from_seconds(1_800_000_000 + second) }

pub fn Cluster.new(names: [Str]) -> Cluster {
  var cluster = Cluster {}
  for name in names {
    cluster.state.nodes.insert(name, Node { registered_at: at(0) })
  }

  cluster
}

// The nodes a, b and c, and enough others to make up the number.
pub fn cluster_of_size(nodes: Int) -> Cluster {
  all = List.filled_by(nodes, i => if i < 3 { "{six_nodes[i]}" } else { "n{i}" })
  Cluster(all.map(name => name[..]))
}

pub fn entries_of(jobs: [Job]) -> List<Entry> { jobs.map(it => Entry.job(it)) }

pub fn Cluster.send(edit self, name: Str, report: CheckIn) -> Answer {
  @check_ins += 1
  check_ins.check_in(edit @state, name, report, at(@second), "test-{@check_ins}")
}

// Stores these jobs, and judges nobody by them yet.
pub fn Cluster.store(edit self, name: Str, jobs: [Job]) {
  for job in jobs {
    (key, run) = row_of(name, job)
    @state.runs.insert(key, run)
  }
}

// A job of Ann's that ran between these seconds.
pub fn job_between(id: Str, pipeline: Str, outcome: Outcome, from: Int, until: Int) -> Job {
  Job { id, pipeline, researcher: "ann", outcome, started_at: at(from), finished_at: at(until) }
}

// One that takes the next ten seconds.
pub fn Cluster.next_job(edit self, pipeline: Str, outcome: Outcome) -> Job {
  @second += 10
  job_between("{@second}", pipeline, outcome, @second - 10, until: @second)
}

// Stores a job of rnaseq that ran between these minutes, and moves the clock past it.
pub fn Cluster.has_run(edit self, name: Str, outcome: Outcome, from: Int, until: Int) {
  id = @next_job("rnaseq", outcome).id
  @store(name, [job_between(id, "rnaseq", outcome, from * 60, until * 60)])
  @second = max(@second, until * 60)
}

// Runs jobs on a node one after another, and then has it check in.
pub fn Cluster.run(
  edit self,
  name: Str,
  pipeline: Str,
  outcome: Outcome,
  times: Int = 1,
) -> Instruction {
  var jobs = List<Job>()
  for _ in 0..times { jobs.push(@next_job(pipeline, outcome)) }
  @send(name, CheckIn { running_jobs: 0, jobs: entries_of(jobs) }).instruction
}

pub fn Cluster.succeed_on(edit self, nodes: [Str], pipeline: Str) {
  for name in nodes { expect @run(name, pipeline, :succeeded) == :work }
}

pub fn Cluster.ask(edit self, name: Str) -> Instruction {
  @send(name, CheckIn { running_jobs: 0 }).instruction
}

pub fn Cluster.is_slowed(edit self, name: Str) -> Bool {
  @send(name, CheckIn { running_jobs: 0 }).pace_minutes is not none
}

// Has a quarantined node pass its tests.
pub fn Cluster.repair(edit self, name: Str) {
  @second += 10
  var answer = @send(name, CheckIn { running_jobs: 0 })
  while answer.test_id is some(id) {
    answer = @send(name, CheckIn { running_jobs: 0, test: TestResult { id, passed: true } })
  }
}

// Begins or ends a maintenance, whether or not the node is in one.
pub fn Cluster.set_maintenance(edit self, name: Str, is_on: Bool) {
  if is_on {
    maintenance.begin(edit @state, name, at(@second))
  } else {
    maintenance.end(edit @state, name)
  }
}

pub fn Cluster.cut_power(edit self, from: Int, until: Int) {
  @state.power_cuts.insert("{from}", PowerCut { from: at(from), until: at(until), note: "" })
}

pub fn Cluster.was_sick(self, name: Str, second: Int) -> Bool {
  spells.was_sick(@state, name, at(second))
}

// The cause of each of the node's failures, oldest first.
pub fn Cluster.causes(self, name: Str) -> List<Cause> {
  jobs = @state.runs.all().under(name).map(row => job_of(row.key(), row.value()))
  jobs.filter(run => run.outcome is :failed).map(run => causes.cause_of(@state, name, run))
}

pub fn Cluster.all_work(edit self) -> Bool { six_nodes.all(name => @ask(name) == :work) }
