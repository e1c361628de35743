import tasks
import server/scenarios { Reply, TestClient, wait }
import ./scenes {
  at_temperature, finished, future_job, idle, instruction, new_node, overheating, report_of,
  send_jobs, signed_in, take_test, test_report, test_result, with_server,
}
import ./three_nodes { restart, with_new_center }

test "a hot node drains, passes three tests in a row, and serves its probation" with scenarios {
  with_server(() => {
    node = new_node(signed_in("root"), "n1")
    expect instruction(node, idle) == "work"
    expect instruction(node, overheating) == "drain"
    expect instruction(node, `{"running_jobs":2}`) == "drain"
    for passed in [true, true, false, true, true] {
      expect take_test(node, passed) == "run_diagnostics"
    }

    expect take_test(node, passed: true) == "work_on_probation"

    // Jobs from before its return, and repeats, don't shorten the probation.
    wait(1m)
    earlier = List.filled_by(5, i => finished("old-{i}", "rnaseq", :succeeded, ago: 1h))
    later = List.filled_by(5, i => finished("new-{i}", "rnaseq", :succeeded, ago: 1s))
    for jobs in [earlier[..], later[..4], later[..4]] {
      expect send_jobs(node, jobs).text_at("instruction") == "work_on_probation"
    }

    expect send_jobs(node, later).text_at("instruction") == "work"
  })
}

test "a clean test that's reported again counts once" with scenarios {
  with_server(() => {
    node = new_node(signed_in("root"), "n1")
    expect instruction(node, overheating) == "drain"
    report = test_report(node, passed: true)
    for _ in 0..5 { expect instruction(node, report) == "run_diagnostics" }
    expect take_test(node, passed: true) == "run_diagnostics"
    expect take_test(node, passed: true) == "work_on_probation"
  })
}

fn report_test(node: TestClient, id: Str, passed: Bool) -> Reply {
  node.post("/check-ins", test_result(id, passed))
}

test "a node that missed an answer, and fails the test that it had passed, starts again"
    with scenarios {
  with_new_center(center => {
    expect instruction(center.a, at_temperature(95)) == "drain"
    first = send_jobs(center.a, []).text_at("test_id")
    missed = report_test(center.a, first, passed: true).text_at("test_id")
    expect center.view().contains(`"clean_tests":1`)
    if each(false, true) { restart() }

    next = report_test(center.a, first, passed: false).text_at("test_id")
    expect center.view().contains(`"clean_tests":0`) and next != first and next != missed

    _ = report_test(center.a, next, passed: true)
    _ = report_test(center.a, first, passed: false)
    expect center.view().contains(`"clean_tests":1`)
    expect take_test(center.a, passed: true) == "run_diagnostics"
    expect take_test(center.a, passed: true) == "work_on_probation"
  })
}

test "of four suspects that check in at once, two are drained" with scenarios {
  with_server(() => {
    admin = signed_in("root")
    nodes = List.filled_by(4, i => new_node(admin, "n{i}"))
    ahead = each(0, 2, 4)
    reports = List.filled_by(4, i => if i < ahead {
      report_of([future_job()]).finish()
    } else {
      overheating
    })

    told = simulate(only: [], () => tasks.map_index(4, i => instruction(nodes[i], reports[i])))
    expect told.count(it => it == "drain") == 2 and told.count(it => it == "work") == 2
  })
}

test "a node on probation frees its place, and needs one to be drained again" with scenarios {
  with_server(() => {
    admin = signed_in("root")
    (a, b, c) = (new_node(admin, "a"), new_node(admin, "b"), new_node(admin, "c"))
    expect instruction(a, overheating) == "drain" and instruction(b, overheating) == "drain"
    expect instruction(c, overheating) == "work"

    for _ in 0..3 { _ = take_test(a, passed: true) }
    expect instruction(c, overheating) == "drain"
    expect instruction(a, overheating) == "work_on_probation"

    for _ in 0..3 { _ = take_test(b, passed: true) }
    expect instruction(a, overheating) == "drain"
  })
}

test "a failure under the id of its last pass counts for nothing once a node is on probation"
    with scenarios {
  with_new_center(center => {
    expect instruction(center.a, at_temperature(95)) == "drain"
    for _ in 0..2 { _ = take_test(center.a, passed: true) }
    third = send_jobs(center.a, []).text_at("test_id")
    for passed in [true, false] {
      expect report_test(center.a, third, passed).text_at("instruction") == "work_on_probation"
    }

    expect center.shows("status") == "on_probation" and center.shows("reason") is none
  })
}

test "requiring fewer clean tests frees a node only at its next pass" with scenarios {
  with_new_center(center => {
    expect instruction(center.a, at_temperature(95)) == "drain"
    for _ in 0..2 { _ = take_test(center.a, passed: true) }
    third = send_jobs(center.a, []).text_at("test_id")
    expect center.set("required_clean_tests", 1) == 200

    answer = send_jobs(center.a, [])
    expect answer.text_at("instruction") == "run_diagnostics" and answer.text_at("test_id") == third
    expect center.view().contains(`"clean_tests":2`)
    expect report_test(center.a, third, passed: true).text_at("instruction") == "work_on_probation"
  })
}
