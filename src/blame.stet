// The two comparisons: a pipeline across nodes, and a node across pipelines.
import ./job { Outcome }

// How one other node did with a pipeline around the time of a failure: its last run that finished
// before then, and its first from then on. Looking both ways keeps a pipeline that has just broken,
// or has since been mended, from seeming to work.
pub data Peer { before: Outcome? = none, after: Outcome? = none }

pub fn Peer.failed_too(self) -> Bool { @before == some(:failed) or @after == some(:failed) }

pub fn Peer.passed(self) -> Bool {
  (@before is not none or @after is not none) and not @failed_too()
}

// Whether the pipeline was working on the other nodes, so that its failure counts against this one.
// Each has one vote, so a node that fails hundreds of jobs can't make a pipeline look faulty.
pub fn works_elsewhere(peers: [Peer], min_peers: Int) -> Bool {
  // A pipeline that failed on every node that ran it never counts, whatever else it did there.
  claim if every peer in peers {
    peer.before == some(:failed) or peer.after == some(:failed) or peer == Peer {}
  } {
    not result
  }

  // Nor does one that hasn't succeeded since, however well it did before.
  claim if every peer in peers { peer.after != some(:succeeded) } { not result }

  // One that succeeded on enough other nodes, and failed on none, does count.
  claim if peers.size >= max(min_peers, 1) and every peer in peers {
    peer.before != some(:failed) and peer.after == some(:succeeded)
  } {
    result
  }

  passed = peers.count(peer => peer.passed())
  failed = peers.count(peer => peer.failed_too())
  has_passed_since = peers.any(peer => peer.passed() and peer.after is not none)
  has_passed_since and passed >= min_peers and passed > 2 * failed
}

// Whether the pipeline was also failing on at least half of the other nodes that ran it.
pub fn fails_elsewhere(peers: [Peer]) -> Bool {
  failed = peers.count(peer => peer.failed_too())
  failed > 0 and failed >= peers.count(peer => peer.passed())
}

// What one of a node's jobs says about the node. A failure is `excused` unless its pipeline
// works elsewhere.
pub type Mark = success | against | excused

// How far the failures that count outnumber the successes.
spec fn lead(marks: [Mark]) -> Int {
  marks.count(mark => mark == :against) - marks.count(mark => mark == :success)
}

// Whether, counting back from the node's latest job, the failures that count against it ever
// outnumber its successes by `margin`. So a good past doesn't hide a node that has just broken, and
// the odd failure among successes isn't enough.
pub fn is_suspect(latest_first: [Mark], margin: Int) -> Bool {
  require margin >= 1
  claim result == any n in 0..=latest_first.size { lead(latest_first[..n]) >= margin }

  // Excused failures never make up the number.
  claim if result { latest_first.count(mark => mark == :against) >= margin }

  var ahead = 0
  for at, mark in latest_first {
    invariant ahead == lead(latest_first[..at])
    invariant every n in 0..=at { lead(latest_first[..n]) < margin }

    match mark {
      :against => ahead += 1
      :success => ahead -= 1
      :excused => {}
    }

    if ahead >= margin { return true }
  }

  false
}
