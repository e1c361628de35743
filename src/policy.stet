// The thresholds that administrators set.
import json { Json }

pub type RunLength = Int where 1 <= it <= 100

pub data Policy is Json {
  // The most nodes that automatic quarantine may hold at once. 0 turns it off.
  max_quarantined: Size = 2,
  // The consecutive clean tests that end a quarantine.
  required_clean_tests: RunLength = 3,
  // The successful jobs that end a probation.
  probation_jobs: RunLength = 5,
  max_temperature_c: Int = 90,
  min_free_disk_mb: Size = 1_024,
  max_memory_errors: Size = 0,
}
