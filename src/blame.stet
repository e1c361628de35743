// The two comparisons: a pipeline across nodes, and a node across pipelines.
import ./job { Outcome }

// How one other node did with a pipeline just before a failure, and just after it. Looking both
// ways keeps a pipeline that has just broken, or has since been mended, from seeming to work. A
// success is only `after` if it both began and finished no earlier than the failed job.
// Those two runs may both be from outside a bad release, so it also says whether the node failed a
// job in the same stretch, as ./stretch defines it.
pub data Peer { before: Outcome? = none, after: Outcome? = none, failed_in_stretch: Bool = false }

pub fn Peer.failed_too(self) -> Bool {
  @before == some(:failed) or @after == some(:failed) or @failed_in_stretch
}

pub fn Peer.passed(self) -> Bool {
  (@before is not none or @after is not none) and not @failed_too()
}

pub fn Peer.passed_since(self) -> Bool { @passed() and @after is not none }

// The vote that the node's runs just before and after would give by themselves.
pub fn Peer.by_nearest_runs(self) -> Peer { Peer { before: @before, after: @after } }

// Whether the pipeline was working on the other nodes, so that its failure counts against this one.
// Each has one vote, so a node that fails hundreds of jobs can't make a pipeline look faulty.
pub fn works_elsewhere(peers: [Peer], min_peers: Int) -> Bool {
  // A pipeline that failed on every node that ran it never counts, whatever else it did there.
  claim if every peer in peers {
    peer.before == some(:failed)
      or peer.after == some(:failed)
      or peer.failed_in_stretch
      or peer == Peer {}
  } {
    not result
  }

  // Nor does one that hasn't succeeded since, however well it did before.
  claim if every peer in peers { peer.after != some(:succeeded) } { not result }

  // One that succeeded on enough other nodes, and failed on none, does count.
  claim if peers.size >= max(min_peers, 1) and every peer in peers {
    peer.before != some(:failed) and peer.after == some(:succeeded) and not peer.failed_in_stretch
  } {
    result
  }

  passed = peers.count(peer => peer.passed())
  failed = peers.count(peer => peer.failed_too())
  has_passed_since = peers.any(peer => peer.passed_since())
  has_passed_since and passed >= min_peers and passed > 2 * failed
}

// Whether the pipeline was also failing on at least half of the other nodes that ran it.
pub fn fails_elsewhere(peers: [Peer]) -> Bool {
  // If every node that votes failed in the stretch, it doesn't matter what else they ran.
  claim if every peer in peers { peer.failed_in_stretch or peer == Peer {} } {
    result == any peer in peers { peer.failed_in_stretch }
  }

  failed = peers.count(peer => peer.failed_too())
  failed > 0 and failed >= peers.count(peer => peer.passed())
}

// Whether the failure is a warning about its node, which takes less than to count against it.
pub fn warns(peers: [Peer]) -> Bool {
  peers.count(peer => peer.passed()) > peers.count(peer => peer.failed_too())
}

// What one of a node's jobs says about the node. A failure is `excused` unless its pipeline
// works elsewhere.
pub type Mark = success | against | excused

// How far the failures that count outnumber the successes.
spec fn lead(marks: [Mark]) -> Int {
  marks.count(mark => mark == :against) - marks.count(mark => mark == :success)
}

// Whether, counting back from the node's latest job, the failures that count against it ever
// outnumber its successes by `margin`. So a good past doesn't hide a node that has just broken, and
// the odd failure among successes isn't enough.
pub fn is_suspect(latest_first: [Mark], margin: Int) -> Bool {
  require margin >= 1
  claim result == any n in 0..=latest_first.size { lead(latest_first[..n]) >= margin }

  // Excused failures never make up the number.
  claim if result { latest_first.count(mark => mark == :against) >= margin }

  var ahead = 0
  for mark in latest_first {
    match mark {
      :against => ahead += 1
      :success => ahead -= 1
      :excused => {}
    }

    if ahead >= margin { return true }
  }

  false
}

// What a researcher is told about a failure. `job` means that both the node and the pipeline were
// working, so that the job's own input is the likeliest cause.
pub table Cause | deserves_rerun: Bool {
  power_cut     | true
  node          | true
  pipeline      | false
  job           | false
  undecided     | false
}

pub data Circumstances {
  in_power_cut: Bool,
  node_was_sick: Bool,
  is_in_streak: Bool,  // The node failed this pipeline many times in a row while it worked.
  was_in_burst: Bool,  // A check-in left the node slowed, with this failure in its burst.
  fails_elsewhere: Bool,
  works_elsewhere: Bool,
}

pub fn cause(of: Circumstances) -> Cause {
  claim (result == :power_cut) == of.in_power_cut

  // Nobody is sent to repeat a job that would fail on any node.
  claim if of.fails_elsewhere and not of.in_power_cut { not advises_rerun(result, of.was_in_burst) }

  // Otherwise no job is written off because of a sick node.
  claim if of.node_was_sick and not of.fails_elsewhere { advises_rerun(result, of.was_in_burst) }

  // Nor because of a slowed one.
  claim if of.was_in_burst and not of.fails_elsewhere { advises_rerun(result, of.was_in_burst) }

  if of.in_power_cut { return :power_cut }
  if of.fails_elsewhere { return :pipeline }
  if of.node_was_sick { return :node }
  if not of.works_elsewhere { return :undecided }

  // A node can recover before the other nodes' jobs have finished, and then it has no spell.
  if of.is_in_streak or of.was_in_burst { :node } else { :job }
}

// A slowed node's failures are worth running again even before there's enough to decide them by.
pub fn advises_rerun(found: Cause, was_in_burst: Bool) -> Bool {
  found.deserves_rerun or (found == :undecided and was_in_burst)
}
