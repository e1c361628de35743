// The thresholds that administrators set.
import json { Json }

pub type RunLength = Int where 1 <= it <= 100
pub type Margin = Int where 2 <= it <= 20
pub type PeerCount = Int where it >= 1
pub type Minutes = Int where 1 <= it <= 1_440
pub type Pace = Int where 0 <= it <= 60
pub type Seconds = Int where 1 <= it <= 3_600

pub data Policy is Json {
  // The most nodes that automatic quarantine may hold at once. 0 turns it off.
  max_quarantined: Size = 2,
  // The consecutive clean tests that end a quarantine.
  required_clean_tests: RunLength = 3,
  // The successful jobs that end a probation.
  probation_jobs: RunLength = 5,
  // How far the failures that count against a node have to outnumber its successes.
  failure_margin: Margin = 5,
  // The other nodes that have to pass a pipeline before its failures count.
  min_peers: PeerCount = 2,
  // How near in time to a failure another node's run has to be, to be compared with it.
  window_minutes: Minutes = 60,
  // A slowed node starts at most one job in this long. 0 turns slowing off.
  pace_minutes: Pace = 10,
  // The longest that a failure in a node's burst may have lasted.
  quick_seconds: Seconds = 60,
  max_temperature_c: Int = 90,
  min_free_disk_mb: Size = 1_024,
  max_memory_errors: Size = 0,
}

pub fn Policy.window(self) -> Duration {
  // The searches and their claims both call this, so only this claim would notice a mistake in it.
  claim result.micros() == 60_000_000 * @window_minutes

  1m * @window_minutes
}

// The first moment that's beyond the window after `time`. Times are to the microsecond.
pub fn Policy.past_window(self, time: Moment) -> Moment { time + @window() + 1us }
