// A node's way out of service and back: draining, testing, probation.
import json { Json }
import ./names { Label }
import ./policy { Policy }

pub type Reason = failed_jobs | bad_readings | wrong_clock | administrator

pub data Testing {
  reason: Reason,
  test_id: Text,
  clean_tests: Size = 0,
  passed_id: Text? = none,  // that of the latest pass in its present run
}

// A node is quarantined while it's draining or testing.
pub type Standing = in_service | draining(Reason) | testing(Testing) | on_probation(successes: Size)

pub fn Standing.quarantine_reason(self) -> Reason? {
  match self {
    :draining(reason) => reason
    :testing(testing) => testing.reason
    :in_service | :on_probation(_) => none
  }
}

pub fn Standing.is_quarantined(self) -> Bool {
  claim result == (self is :draining(_) | :testing(_))

  @quarantine_reason() is not none
}

// Whether it's a quarantine that `Policy.max_quarantined` limits.
pub fn Standing.is_held_automatically(self) -> Bool {
  claim result == (@is_quarantined() and @quarantine_reason() != some(:administrator))

  @quarantine_reason() is some(:failed_jobs | :bad_readings | :wrong_clock)
}

// The length of the node's current run of clean tests.
pub fn Standing.clean_tests(self) -> Size {
  if self is :testing(testing) { testing.clean_tests } else { 0 }
}

pub data TestResult is Json { id: Label, passed: Bool }

// What one check-in shows about a node.
pub data Findings {
  suspicion: Reason? = none,
  is_idle: Bool = false,
  looks_well: Bool = true,  // It has neither a bad reading nor a wrong clock.
  test: TestResult? = none,
  new_successes: Size = 0,
}

// Whether these findings pass the very test that the node was asked to take.
spec fn passes(standing: Standing, found: Findings) -> Bool {
  standing is :testing(testing)
    and found.test is some(test)
    and test.id == testing.test_id
    and test.passed
    and found.looks_well
}

// Whether this is a failure of the test that the node was asked to take, or of its latest pass.
pub spec fn Testing.is_failed_by(self, test: TestResult) -> Bool {
  not test.passed and (test.id == @test_id or (@passed_id is some(id) and test.id == id))
}

// Returns the node's standing after a check-in. `has_room` says whether automatic quarantine may
// take one more node, and `new_test_id` is an id that no test has had.
pub fn Standing.after(
  self,
  found: Findings,
  limits: Policy,
  has_room: Bool,
  new_test_id: Str,
) -> Standing {
  // A working node is quarantined exactly when it's a suspect and there's room.
  claim if not @is_quarantined() {
    result.is_quarantined() == (found.suspicion is not none and has_room)
  }

  claim if result.is_held_automatically() { @is_held_automatically() or has_room }

  // A quarantine ends exactly when a clean test completes the run, and it ends in probation.
  claim if @is_quarantined() {
    result.is_quarantined()
      != (passes(self, found) and @clean_tests() + 1 >= limits.required_clean_tests)
  }

  claim if @is_quarantined() { result is not :in_service }

  // Only a clean test lengthens the run, by one, and its id is then used up.
  claim result.clean_tests() <= @clean_tests() + if passes(self, found) { 1 } else { 0 }
  claim if passes(self, found) and self is :testing(asked) and result is :testing(next) {
    next.test_id == new_test_id and next.passed_id == some(asked.test_id)
  }

  // A failed test, a bad reading or a wrong clock ends the run.
  claim if not found.looks_well { result.clean_tests() == 0 }
  claim if self is :testing(asked) and found.test is some(test) and asked.is_failed_by(test) {
    result is :testing(next) and next.clean_tests == 0 and next.test_id == new_test_id
  }

  // Any other result under an old id counts for nothing.
  claim if self is :testing(asked)
      and found.looks_well
      and (asked.passed_id is not none or asked.clean_tests == 0) {
    if not (found.test is some(test) and (test.id == asked.test_id or asked.is_failed_by(test))) {
      result == self
    }
  }

  match self {
    :in_service => if found.suspicion is some(reason) and has_room {
      :draining(reason)
    } else {
      self
    }
    :draining(reason) => if found.is_idle {
      :testing(Testing { reason, test_id: new_test_id })
    } else {
      self
    }
    :testing(testing) => testing.after(found, limits, new_test_id)
    :on_probation(earlier) => {
      successes = earlier + found.new_successes
      match found.suspicion {
        some(reason) if has_room => :draining(reason)
        none if successes >= limits.probation_jobs => :in_service
        else => :on_probation(successes)
      }
    }
  }
}

fn Testing.after(self, found: Findings, limits: Policy, new_test_id: Str) -> Standing {
  // Looking unwell also spoils the test that's under way, so that one is replaced.
  from_scratch = Testing { reason: @reason, test_id: new_test_id, passed_id: none }
  if not found.looks_well { return :testing(from_scratch) }

  // A node that missed the answer to its latest pass runs its next test under that id. A run from
  // before that id was kept can't tell it from the others.
  test = found.test else return :testing(self)
  is_rerun = if @passed_id is some(id) { test.id == id } else { @clean_tests > 0 }
  if is_rerun and not test.passed { return :testing(from_scratch) }

  // Any other result with an old id is a repeat, or is of a test that was replaced.
  if test.id != @test_id { return :testing(self) }
  if not test.passed { return :testing(from_scratch) }

  clean_tests = @clean_tests + 1
  if clean_tests >= limits.required_clean_tests { return :on_probation(successes: 0) }
  :testing(Testing { ..from_scratch, clean_tests, passed_id: @test_id })
}

// A node that misses the answer to a pass has only the old id to report its next test under.
pub proof fn no_failure_is_hidden(
  was: Standing,
  first: Findings,
  second: Findings,
  limits: Policy,
  id: Str,
  next_id: Str,
) {
  require passes(was, first)
  require first.test is some(passed)
    and second.test is some(failed)
    and failed.id == passed.id
    and not failed.passed
  claim was.after(first, limits, true, id).after(second, limits, true, next_id).clean_tests() == 0
}
