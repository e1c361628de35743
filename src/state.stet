// The stored data, and the rules that every change to it has to pass.
part starts

import server/saved_state { Tx }
import server/store
import ./accounts { admin_role }
import ./health { Readings }
import ./job { Job, Outcome }
import ./onset { Onset }
import ./policy { Policy }
import ./receipts { Digest, Receipt, ReceiptIndexes }
import ./standing { Reason, Standing }

pub const max_nodes = 1_000

pub data Node {
  registered_at: Moment,
  standing: Standing = :in_service,
  returned_at: Moment? = none,  // when its latest quarantine ended
  checked_in_at: Moment? = none,
  readings: Readings = Readings {},
  rejected_at: Moment? = none,   // its latest check-in that had a job rejected
  slowed_since: Moment? = none,  // the check-in that began its present slowing
  // During a maintenance, `standing` is what the node will go back to.
  maintenance_since: Moment? = none,
}

pub fn Node.is_in_maintenance(self) -> Bool { @maintenance_since is not none }
pub fn Node.is_working(self) -> Bool { not (@standing.is_quarantined() or @is_in_maintenance()) }

// Whether the node takes one of the places that `Policy.max_quarantined` allows.
pub fn Node.takes_a_place(self) -> Bool {
  @standing.is_held_automatically() and not @is_in_maintenance()
}

// A node that returns from quarantine has a fresh start, and is judged only by what it does next.
pub fn Node.is_since_return(self, time: Moment) -> Bool {
  if @returned_at is some(returned) { time >= returned } else { true }
}

pub data NodeIndexes { held: store.Index<Text> }

const automatically = "automatically"

pub NodeIndexes is store.Indexes<Text, Node> {
  fn add_keys(edit self, _name: Text, node: Node) {
    if node.takes_a_place() { @held.add(automatically) }
  }
}

// A job that a node has reported. Its key is the node, the time that it finished and the job's id,
// so a report that's sent again finds the first one.
pub data Run { pipeline: Text, researcher: Text, outcome: Outcome, started_at: Moment }
pub type RunKey = (Text, Moment, Text)

pub fn key_of(node: Str, run: Job) -> RunKey { (node, run.finished_at, run.id) }

pub fn row_of(node: Str, reported: Job) -> (RunKey, Run) {
  Job { id, pipeline, researcher, outcome, started_at, finished_at } = reported
  ((node, finished_at, id), Run { pipeline, researcher, outcome, started_at })
}

pub fn job_of(key: RunKey, run: Run) -> Job {
  (_, finished_at, id) = key
  Run { pipeline, researcher, outcome, started_at } = run
  Job { id, pipeline, researcher, outcome, started_at, finished_at }
}

pub data RunIndexes {
  by_pipeline: store.Index<(Text, Text, Moment)>,  // by pipeline, node and time
  starts: store.Index<(Text, Moment)>,             // by `series` and starting time
  successes: store.Index<(Text, Moment)>,          // by pipeline and starting time
  failures: store.Index<(Text, Moment)>,           // by researcher and time
  failure_lengths: store.Index<(Text, Int)>,       // by `series` and `place`
}

pub RunIndexes is store.Indexes<RunKey, Run> {
  fn add_keys(edit self, key: RunKey, run: Run) {
    (node, finished_at, _) = key
    @by_pipeline.add((run.pipeline, node, finished_at))
    @starts.add((series(run.outcome, run.pipeline, node), run.started_at))
    match run.outcome {
      :succeeded => @successes.add((run.pipeline, run.started_at))
      :failed => {
        @failures.add((run.researcher, finished_at))
        @failure_lengths.add((series(:failed, run.pipeline, node), place_of(key, run)))
      }
    }
  }
}

// A power cut affects the whole center.
pub data PowerCut { from: Moment, until: Moment, note: Text } where from < until
pub data CutIndexes { by_end: store.Index<Moment> }

pub CutIndexes is store.Indexes<Text, PowerCut> {
  fn add_keys(edit self, _id: Text, cut: PowerCut) { @by_end.add(cut.until) }
}

// A time when a node was sick. Its key is the node and the time that it began.
pub data Spell { reason: Reason, until: Moment? = none }

pub type State {
  pub policy: Policy = Policy {},
  pub nodes: store.Table<Text, Node, store.InMemory, NodeIndexes> = store.Table(),  // by name
  pub runs: store.Table<RunKey, Run, store.InMemory, RunIndexes> = store.Table(),
  pub power_cuts: store.Table<Text, PowerCut, store.InMemory, CutIndexes> = store.Table(),
  pub spells: store.Table<(Text, Moment), Spell> = store.Table(),
  // By node, for the spells that are under way. One from before these were kept has none.
  pub onsets: store.Table<Text, Onset> = store.Table(),
  // The failures that were in their node's burst when a check-in left it slowed.
  pub slowed_failures: store.Table<RunKey, ()> = store.Table(),
  pub receipts: store.Table<(Text, Digest), Receipt, store.InMemory, ReceiptIndexes> =
    store.Table(),
}

pub State is store.Tables

pub const database = saved_state.Database<State>.new()

// The number of nodes that automatic quarantine has removed.
pub fn State.held_automatically(self) -> Int {
  spec counted = @nodes.rows_with(it => it.held, automatically)
  claim result == min(counted.size(), 1 << 50)
  claim every name: Text {
    counted.has(name)
      == (@nodes.row(name) is some(node)
        and node.standing.is_held_automatically()
        and node.maintenance_since is none)
  }

  @nodes.count_by(it => it.held, automatically)
}

pub fn State.has_room(self) -> Bool { @held_automatically() < @policy.max_quarantined }
pub fn State.is_within_limit(self) -> Bool { @held_automatically() <= @policy.max_quarantined }

// `State.rules` keeps this true from then on.
pub proof fn starts_within_limit() { claim State {}.is_within_limit() }

pub type RunsBy<Key: store.SavedKey> = store.Iter<RunKey, Run, store.InMemory, store.ByIndex<Key>>

// One pipeline's runs on one node, in the order that they finished.
pub fn State.runs_of(self, pipeline: Str, node: Str) -> RunsBy<(Text, Text, Moment)> {
  claim not result.has_started

  @runs.all_by(it => it.by_pipeline).under((pipeline, node))
}

// Those of them that finished at exactly `time`, in the order of their ids.
pub fn State.runs_ended_at(self, pipeline: Str, node: Str, time: Moment) -> RunsBy<RunKey> {
  claim not result.has_started

  @runs.all_with_key(it => it.by_pipeline, (pipeline, node, time))
}

// The nodes on which a run of the pipeline finished at `since` or later. It reads one row for each
// node that has any.
pub fn State.nodes_that_ran(self, pipeline: Str, since: Moment) -> List<Text> {
  var found = List<Text>()
  var latest = @runs.all_by(it => it.by_pipeline).under(pipeline).reversed().limit(1).keys()
  while latest.pop() is some((node, finished_at, _)) {
    earlier = @runs.all_by(it => it.by_pipeline).under(pipeline).before((pipeline, node))
    latest = earlier.reversed().limit(1).keys()
    if finished_at >= since { found.push(node) }
  }

  found
}

// When the first power cut began, of those at any time from `start` to `end`. Cuts don't overlap,
// so of those that ended no earlier than `start`, the first to end is also the first to begin.
pub fn State.power_cut_from(self, start: Moment, end: Moment) -> Moment? {
  claim if result is some(from) {
    any id: Text {
      @power_cuts.row(id) is some(cut) and cut.from == from and from <= end and start <= cut.until
    }
  }

  claim if @has_cuts_apart() and @has_cut_during(start, end) { result is not none }

  (_, first) = try @power_cuts.all_by(it => it.by_end).from(start).limit(1).to_list().first()
  if first.from <= end { first.from } else { none }
}

// The power cut that was under way at `time`.
pub fn State.power_cut_at(self, time: Moment) -> PowerCut? {
  first = try @power_cuts.all_by(it => it.by_end).from(time).limit(1).values().first()
  if first.from <= time { first } else { none }
}

pub fn State.had_power_cut(self, start: Moment, end: Moment) -> Bool {
  claim if result { @has_cut_during(start, end) }
  claim if @has_cuts_apart() and @has_cut_during(start, end) { result }

  @power_cut_from(start, end) is not none
}

pub fn State.was_lost_to_power_cut(self, run: Job) -> Bool {
  run.outcome is :failed and @had_power_cut(run.started_at, run.finished_at)
}

// One cut may begin just as another ends.
pub fn State.overlaps_another_cut(self, id: Str, cut: PowerCut) -> Bool {
  claim result == any other_id: Text {
    other_id != id
      and @power_cuts.row(other_id) is some(other)
      and other.from < cut.until
      and cut.from < other.until
  }

  ending_later = @power_cuts.all_by(it => it.by_end).after(cut.from).to_list()
  ending_later.any(((other_id, other)) => other_id != id and other.from < cut.until)
}

pub spec fn State.has_cut_during(self, start: Moment, end: Moment) -> Bool {
  any id: Text {
    @power_cuts.row(id) is some(cut) and cut.from <= end and start <= cut.until
  }
}

pub spec fn State.has_cuts_apart(self) -> Bool {
  every one_id: Text {
    every other_id: Text {
      if @power_cuts.row(one_id) is some(one) and @power_cuts.row(other_id) is some(other) {
        one_id == other_id or one.until <= other.from or other.until <= one.from
      }
    }
  }
}

// What the searches take for granted.
pub spec fn State.is_valid(self) -> Bool {
  @has_cuts_apart() and every key: RunKey {
    if @runs.row(key) is some(run) { run.started_at <= key.1 }
  }
}

// `State.rules` keeps this true from then on.
pub proof fn starts_valid() { claim State {}.is_valid() }

// Whether one change may do this to a node. Removing one would let it come back untested.
fn skips_no_test(was: Node?, now: Node?, required: Int) -> Bool {
  after = now?.standing else return false
  before = was?.standing else return after is :in_service
  most_clean_tests = before.clean_tests() + 1
  if before.is_quarantined() and not after.is_quarantined() {
    return before is :testing(_) and after is :on_probation(_) and most_clean_tests >= required
  }

  after.clean_tests() <= if before is :testing(_) { most_clean_tests } else { 0 }
}

pub State is saved_state.Stored {
  keeps_members = true
  keeps_jobs = true

  fn rules(before: State, after: State, edit tx: Tx) {
    // A new table won't compile until it's listed here.
    State {
      policy: _,
      nodes,
      runs,
      power_cuts,
      spells: _,
      onsets: _,
      slowed_failures,
      receipts: _,
    } = after

    kept_limit = tx.keeps_rule(
      "automatic quarantine holds no more than the permitted number of nodes",
      after.is_within_limit() or not before.is_within_limit(),
    )

    proved require kept_limit

    required = before.policy.required_clean_tests
    kept_tests = tx.keeps_rule(
      "a quarantine ends only in probation, after the required clean tests",
      nodes.all_changes(before.nodes, (_, was, now) => skips_no_test(was, now, required)),
    )

    proved require kept_tests

    kept_pace = tx.keeps_rule(
      "a node that's quarantined or in maintenance is never slowed",
      nodes.all_changes(before.nodes, (_, _, now) => {
        not (now is some(node) and not node.is_working() and node.slowed_since is not none)
      }),
    )

    proved require kept_pace

    cutoff = tx.now - job.retention
    are_kept = runs.all_changes(before.runs, ((_, finished_at, _), was, now) => {
      was is none or was == now or (now is none and finished_at < cutoff)
    })

    kept_jobs =
      tx.keeps_rule("a reported job never changes, and is removed only once it's old", are_kept)
    proved require kept_jobs

    kept_bursts = tx.keeps_rule(
      "a failure in a slowed node's burst is remembered until it's old",
      slowed_failures.all_changes(before.slowed_failures, ((_, finished_at, _), _, now) => {
        now is not none or finished_at < cutoff
      }),
    )

    proved require kept_bursts

    is_left_alone = after.policy == before.policy
      and power_cuts.all_changes(before.power_cuts, (_, _, _) => false)
    tx.guard_rule(
      "only an administrator changes the policy or a power cut",
      is_left_alone or tx.role >= admin_role,
    )

    same_maintenance = nodes.all_changes(before.nodes, (_, was, now) => {
      was?.maintenance_since == now?.maintenance_since
    })

    tx.guard_rule(
      "only an administrator begins or ends a maintenance",
      same_maintenance or tx.role >= admin_role,
    )

    are_apart = power_cuts.all_changes(before.power_cuts, (id, _, now) => {
      not (now is some(cut) and after.overlaps_another_cut(id, cut))
    })

    tx.guard_rule("power cuts don't overlap", are_apart)

    tx.guard_rule(
      "there are at most 1,000 nodes",
      nodes.size() <= max_nodes,
      message: "There are too many nodes.",
    )

    if not tx.skips_proof {
      proved require if before.is_valid() { after.is_valid() }
    }
  }
}
