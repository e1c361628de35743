// Puts a burst's failures to the same vote as `peers` does, but asks fewer nodes. Each check-in may
// need 200 votes, and other writes wait for them.
part of voting

// Asking a node for its votes is quicker than reading more of its failures than this.
const flood_size = 1_000

// None of the failures' windows opens before `since`, so only a node that has run a pipeline since
// then can vote on it. `voters` has those, for each pipeline that a sample didn't settle.
pub type Poll {
  pub readonly name: Text,
  since: Moment,
  sample: List<Text>,
  voters: Map<Text, List<Text>> = Map(),
}
  // A node has no vote on its own failures.
  claim not @sample.has(@name)
  claim every _, nodes in @voters { not nodes.has(@name) }

// For these failures of the node `name`.
pub fn Poll.new(state: State, name: Str, failures: [Job]) -> Poll {
  earliest = failures.map(it => it.started_at).min() else panic("there's a failure to vote on")
  nodes = other_nodes(state, name)
  Poll {
    name,
    since: earliest - state.policy.window(),
    sample: if nodes.size > sample_size { sample_of(nodes) } else { [] },
  }
}

// What's asked about a failure. For a yes, over `odds` nodes have to pass for each that fails.
pub table Question | odds: Int {
  warns            | 1
  counts           | 2
}

// The votes on a failure. If the answer is no, it returns only as many as it takes to say so. Those
// for `:warns` also show whether it counts.
pub fn Poll.votes(edit self, state: State, failure: Job, question: Question) -> List<Peer> {
  claim @name == old @name
  claim if can_weigh(state, failure) {
    every vote in result {
      any node: Text { node != @name and is_fair(state, node, failure, vote) }
    }
  }

  if question is :counts and successes_since(state, failure).limit(1).count() == 0 { return [] }

  around = Stretch(state, failure)
  sample = ask(state, edit @sample, failure, around, odds: 1)
  if settles_vote(sample) { return sample }

  pipeline = failure.pipeline
  edit voters = @voters.get_or_insert_by(pipeline, () => voters_on(state, @name, pipeline, @since))
  if question is :counts
      and (voters.size < state.policy.min_peers
        or not has_passed_since(state, voters, failure, around)) {
    return []
  }

  ask(state, edit voters, failure, around, question.odds)
}

type Successes = store.Iter<RunKey, Run, store.InMemory, store.ByIndex<(Text, Moment)>>

// The successes of the failure's pipeline that began no earlier than it did, and within its window.
fn successes_since(state: State, failure: Job) -> Successes {
  (pipeline, past_window) = (failure.pipeline, state.policy.past_window(failure.finished_at))
  state.runs
    .all_by(it => it.successes)
    .from((pipeline, failure.started_at))
    .before((pipeline, past_window))
}

// Whether one of the `voters` ran one of those, and passes. Until one does, the failure can't
// count.
fn has_passed_since(state: State, voters: [Text], failure: Job, around: Stretch) -> Bool {
  var asked = Set<Text>()
  for row in successes_since(state, failure).limit(voters.size) {
    node = row.key().0
    if asked.has(node) { continue }
    if peer(state, node, failure, around, :all_nodes).passed_since() { return true }
    asked.add(node)
  }

  // A busy cluster has far more successes than nodes, so the rest are looked for node by node.
  if successes_since(state, failure).count() <= voters.size { return false }
  past_window = state.policy.past_window(failure.finished_at)
  voters.any(node => {
    latest = state.last_begun(:succeeded, failure.pipeline, node, past_window, most: 1)
    latest.any(((_, run)) => run.started_at >= failure.started_at)
      and peer(state, node, failure, around, :all_nodes).passed_since()
  })
}

// Asks `nodes` in turn, until too many have failed for the rest to beat the odds. Those that failed
// are moved to the front, since they're likely to settle the next vote too.
fn ask(state: State, edit nodes: [Text], failure: Job, around: Stretch, odds: Int) -> List<Peer> {
  claim every node in nodes { (old nodes).has(node) }
  claim if can_weigh(state, failure) and around.is_around(state, failure) {
    every vote in result {
      any node in old nodes { is_fair(state, node, failure, vote) }
    }
  }

  var votes = List<Peer>(), failed = 0, may_pass = nodes.size
  for at in 0..nodes.size {
    vote = peer(state, nodes[at], failure, around, :all_nodes)
    votes.push(vote)
    if not vote.passed() { may_pass -= 1 }
    if vote.failed_too() {
      nodes.swap(failed, at)
      failed += 1
    }

    if failed >= min_votes_in_sample and may_pass <= odds * failed { break }
  }

  votes
}

// The nodes but `name` that have finished a job of the pipeline since then. If every such job
// failed, no node could pass, so none is worth asking.
fn voters_on(state: State, name: Str, pipeline: Str, since: Moment) -> List<Text> {
  nodes = state.nodes_that_ran(pipeline, since).filter(other => other != name)
  for other in nodes {
    var seen = 0
    for row in state.runs_of(pipeline, other).from((pipeline, other, since)).reversed() {
      seen += 1
      if row.value().outcome is :succeeded or seen > flood_size { return nodes }
    }
  }

  []
}
