// The stored data, and the rules that every change to it has to pass.
import server/saved_state { Tx }
import server/store
import ./job { Job, Outcome }

pub const max_nodes = 1_000

pub data Node { registered_at: Moment, checked_in_at: Moment? = none }

// A job that a node has reported. Its key is the node, the time that it finished and the job's id,
// so a report that's sent again finds the first one.
pub data Run { pipeline: Text, researcher: Text, outcome: Outcome, started_at: Moment }
pub type RunKey = (Text, Moment, Text)

pub type State {
  pub nodes: store.Table<Text, Node> = store.Table(),  // by name
  pub runs: store.Table<RunKey, Run> = store.Table(),
}

pub State is store.Tables

pub const database = saved_state.Database<State>.new()

// Returns false if the node has already reported this job. The first report stands.
pub fn State.record(edit self, node: Str, reported: Job) -> Bool {
  Job { id, pipeline, researcher, outcome, started_at, finished_at } = reported
  key: RunKey = (node, finished_at, id)
  if @runs.has(key) { return false }
  @runs.insert(key, Run { pipeline, researcher, outcome, started_at })
  true
}

pub State is saved_state.Stored {
  keeps_members = true

  fn rules(before: State, after: State, edit tx: Tx) {
    // A new table won't compile until it's listed here.
    State { nodes, runs } = after

    tx.guard_rule("a reported job never changes", runs.all_old_rows(before.runs, _ => false))

    tx.guard_rule(
      "there are at most 1,000 nodes",
      nodes.size() <= max_nodes,
      message: "There are too many nodes.",
    )
  }
}
