// The stored data, and the rules that every change to it has to pass.
import server/saved_state { Tx }
import server/store

pub const max_nodes = 1_000

pub data Node { registered_at: Moment }

pub type State {
  pub nodes: store.Table<Text, Node> = store.Table(),  // by name
}

pub State is store.Tables

pub const database = saved_state.Database<State>.new()

pub State is saved_state.Stored {
  keeps_members = true

  fn rules(_before: State, after: State, edit tx: Tx) {
    // A new table won't compile until it's listed here.
    State { nodes } = after

    tx.guard_rule(
      "there are at most 1,000 nodes",
      nodes.size() <= max_nodes,
      message: "There are too many nodes.",
    )
  }
}
