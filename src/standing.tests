const suspect = Findings { suspicion: :failed_jobs }

fn next(standing: Standing, found: Findings, has_room: Bool = true) -> Standing {
  standing.after(found, Policy {}, has_room, "new")
}

test "a suspect drains if there's room, and is tested once it's idle" {
  expect next(:in_service, Findings {}) == :in_service
  expect next(:in_service, suspect, has_room: false) == :in_service
  expect next(:in_service, suspect) == :draining(:failed_jobs)
  expect next(:draining(:failed_jobs), Findings {}) == :draining(:failed_jobs)
  expect next(:draining(:failed_jobs), Findings { is_idle: true })
    == :testing(Testing { reason: :failed_jobs, test_id: "new" })
}

test "probation ends after enough successes, but not for a suspect" {
  expect next(:on_probation(3), Findings { new_successes: 1 }) == :on_probation(4)
  expect next(:on_probation(4), Findings { new_successes: 1 }) == :in_service
  relapse = Findings { ..suspect, new_successes: 1 }
  expect next(:on_probation(4), relapse) == :draining(:failed_jobs)
  expect next(:on_probation(4), relapse, has_room: false) == :on_probation(5)
}

type Event = pass | fail_test | pass_while_hot | run_hot | resend | stay_quiet

test "a quarantine ends just when the latest tests were all clean" (events: List<Event>) {
  required = each(1, 2, 3)
  limits = Policy { required_clean_tests: required }
  var standing: Standing = :testing(Testing { reason: :failed_jobs, test_id: "first" })
  var were_clean = List<Bool>(), last_sent: TestResult? = none
  for at, event in events {
    :testing(asked) = standing else return
    has_result = event is :pass | :fail_test | :pass_while_hot
    is_hot = event is :pass_while_hot | :run_hot
    if has_result {
      last_sent = TestResult { id: asked.test_id, passed: event != :fail_test }
    }

    if has_result or is_hot { were_clean.push(event == :pass) }

    test = if has_result or event == :resend { last_sent } else { none }
    standing = standing.after(Findings { test, looks_well: not is_hot }, limits, true, "{at}")
    has_run =
      were_clean.size >= required and were_clean.last_items(required).all(is_clean => is_clean)
    expect if has_run { standing == :on_probation(0) } else { standing is :testing(_) }
  }
}

data Attempt { passed: Bool, is_answer_lost: Bool }

// This goes by the tests that the node really ran, each under the last id that it heard.
test "whichever answers are lost, a node returns only if its latest tests were all clean" (
  attempts: List<Attempt>,
) {
  required = each(1, 2, 3)
  limits = Policy { required_clean_tests: required }
  var standing: Standing = :testing(Testing { reason: :failed_jobs, test_id: "first" })
  var id: Text = "first"
  for at, attempt in attempts {
    test = TestResult { id, passed: attempt.passed }
    standing = standing.after(Findings { test }, limits, true, "{at}")
    :testing(asked) = standing else {
      expect at + 1 >= required and attempts[..at + 1].last_items(required).all(it => it.passed)
      return
    }

    if not attempt.is_answer_lost { id = asked.test_id }
  }
}

test "a run that was saved without the id of its latest pass is ended by any failure" {
  (clean_tests, passed) = (each(0, 2), each(true, false))
  saved: Standing = :testing(Testing { reason: :failed_jobs, test_id: "asked", clean_tests })
  expect next(saved, Findings { test: TestResult { id: "older", passed } })
    == if clean_tests > 0 and not passed {
      :testing(Testing { reason: :failed_jobs, test_id: "new" })
    } else {
      saved
    }
}
