// A node's own health readings.
import json { Json }
import ./policy { Policy }

// A node leaves out what it can't measure.
pub data Readings is Json {
  temperature_c: F64? = none,
  free_disk_mb: Size? = none,
  memory_errors: Size? = none,  // uncorrected, since the last check-in
}

pub fn Readings.are_good(self, limits: Policy) -> Bool {
  is_hot = @temperature_c is some(degrees) and degrees > F64(limits.max_temperature_c)
  is_full = @free_disk_mb is some(free) and free < limits.min_free_disk_mb
  is_faulty = @memory_errors is some(errors) and errors > limits.max_memory_errors
  not (is_hot or is_full or is_faulty)
}

test "a reading is good up to its limit" {
  expect Readings {}.are_good(Policy {})
  expect Readings { temperature_c: 90.0, free_disk_mb: 1_024, memory_errors: 0 }.are_good(Policy {})
  expect not Readings { temperature_c: 90.1 }.are_good(Policy {})
  expect not Readings { free_disk_mb: 1_023 }.are_good(Policy {})
  expect not Readings { memory_errors: 1 }.are_good(Policy {})
}
