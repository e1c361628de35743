// What administrators see: the nodes, each node across pipelines, and each pipeline across nodes.
import error
import json { Json }
import server/http { Request, Staff }
import server/verbs { Verbs }
import ./health { Readings }
import ./job { Job }
import ./names { Label, Name }
import ./spells
import ./standing { Reason, Standing }
import ./state { database, job_of, Node, State }

// Tallies cover the jobs that finished this recently.
const period = 24h

pub fn add_routes(edit router: http.Router<Text>) {
  router.read("GET /nodes", list_nodes)

  // Tallying a million jobs takes about a second.
  router.with(http.Options { slow: :cut }, group => {
    group.read("GET /nodes/:name", show_node)
    group.read("GET /pipelines/:name*", show_pipeline)
    group.read("GET /pipelines", find_pipeline)
  })
}

type Status = in_service | draining | testing | on_probation | in_maintenance

table status_of(is_in_maintenance: Bool, current: Standing) -> Status {
  true  | _                => :in_maintenance
  false | :in_service      => :in_service
  false | :draining(_)     => :draining
  false | :testing(_)      => :testing
  false | :on_probation(_) => :on_probation
}

data NodeView {
  name: Text,
  status: Status,
  // Why it's quarantined. A working node that has one is a suspect that there's no room for.
  reason: Reason?,
  clean_tests: Size?,
  probation_successes: Size?,
  checked_in_at: Moment?,
  rejected_at: Moment?,
  slowed_since: Moment?,
  maintenance_since: Moment?,
  readings: Readings,
}

fn view(state: State, name: Str, node: Node) -> NodeView {
  current = node.standing
  NodeView {
    name,
    status: status_of(node.is_in_maintenance(), current),
    reason: current.quarantine_reason() else spells.current_reason(state, name),
    clean_tests: if current is :testing(testing) { testing.clean_tests } else { none },
    probation_successes: if current is :on_probation(successes) { successes } else { none },
    checked_in_at: node.checked_in_at,
    rejected_at: node.rejected_at,
    slowed_since: node.slowed_since,
    maintenance_since: node.maintenance_since,
    readings: node.readings,
  }
}

data NodeList is Json {
  quarantined_automatically: Int,
  max_quarantined: Int,
  slowed: Int,
  nodes: List<NodeView>,
}

fn list_nodes(_: Staff<Text>, request: Request) -> NodeList {
  database.read(request, state => NodeList {
    quarantined_automatically: state.held_automatically(),
    max_quarantined: state.policy.max_quarantined,
    slowed: state.nodes.all().values().count(node => node.slowed_since is not none),
    nodes: state.nodes.all().map(row => view(state, row.key(), row.value())),
  })
}

data Tally { succeeded: Int = 0, failed: Int = 0, lost_to_power_cuts: Int = 0 }

fn Tally.add(edit self, state: State, run: Job) {
  match run.outcome {
    :succeeded => @succeeded += 1
    :failed if state.was_lost_to_power_cut(run) => @lost_to_power_cuts += 1
    :failed => @failed += 1
  }
}

data NodeReport is Json { node: NodeView, pipelines: Map<Text, Tally> }

fn show_node(_: Staff<Text>, request: Request, name: Name) -> NodeReport {
  since = Clock.now() - period
  database.read(request, state => {
    node = error.found(state.nodes.get(name))
    var pipelines = Map<Text, Tally>()
    for row in state.runs.all().under(name).from((name, since)) {
      run = job_of(row.key(), row.value())
      pipelines.get_or_insert(run.pipeline, Tally {}).add(state, run)
    }

    NodeReport { node: view(state, name, node), pipelines }
  })
}

data PipelineReport is Json { nodes: Map<Text, Tally> }

fn show_pipeline(_: Staff<Text>, request: Request, name: http.WithSlashes) -> PipelineReport {
  report_on(request, name.text)
}

// A path can't hold every name, such as ./main.nf.
data Named is http.Query { name: Label }

fn find_pipeline(_: Staff<Text>, request: Request, wanted: Named) -> PipelineReport {
  report_on(request, wanted.name)
}

fn report_on(request: Request, pipeline: Str) -> PipelineReport {
  since = Clock.now() - period
  database.read(request, state => {
    var nodes = Map<Text, Tally>()
    for node in state.nodes.all().keys() {
      for row in state.runs_of(pipeline, node).from((pipeline, node, since)) {
        nodes.get_or_insert(node, Tally {}).add(state, job_of(row.key(), row.value()))
      }
    }

    PipelineReport { nodes }
  })
}
