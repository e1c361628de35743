import json
import server/scenarios { Reply, TestClient }
import ./job { Outcome }
import ./scenes {
  at_temperature, future_job, idle, instruction, new_node, power_cut, send_entries, signed_in,
  test_report, with_server,
}
import ./three_nodes { told, with_new_center }

test "a node whose clock is ahead is drained, however its jobs ended" with scenarios {
  with_server(() => {
    outcome = each(Outcome.all)
    jobs = List.filled_by(200, i => future_job("{i}", outcome))
    reply = send_entries(new_node(signed_in("root"), "a"), jobs)
    expect reply.int_at("rejected_jobs.size") == 200 and reply.text_at("instruction") == "drain"
  })
}

test "wrong clocks count toward the permitted number, and are let off in a power cut"
    with scenarios {
  with_server(() => {
    admin = signed_in("root")
    is_cut = each(false, true)
    if is_cut {
      expect admin.post("/power-cuts", power_cut(-3h, until: 2h)).status() == 201
    }

    nodes = ["a", "b", "c"].map(name => new_node(admin, name))
    told = nodes.map(node => send_entries(node, [future_job()]).text_at("instruction"))
    list = admin.get("/nodes")
    if is_cut {
      expect told == ["work", "work", "work"] and not list.contains("reason")
    } else {
      expect told == ["drain", "drain", "work"] and list.int_at("quarantined_automatically") == 2
      for i in 0..3 { expect list.text_at("nodes.{i}.reason") == "wrong_clock" }
    }

    expect instruction(nodes[2], idle) == "work" and not admin.get("/nodes/c").contains("reason")
  })
}

test "bad readings come before a wrong clock, and that before failed jobs" with scenarios {
  with_new_center(center => {
    center.succeed_elsewhere(10m, until: 20m)
    (failed, degrees, reason) =
      each((0, 105, "bad_readings"), (5, 105, "bad_readings"), (5, 40, "wrong_clock"))
    failures = center.numbered(1, failed, :failed, 1m, 2m).map(it => json.encode(it))
    expect instruction(center.a, at_temperature(degrees, failures + ["7", future_job()])) == "drain"
    expect center.shows("reason") == reason
  })
}

test "a suspect keeps its first reason until it's quarantined for another" with scenarios {
  with_new_center(center => {
    expect center.set("max_quarantined", 0) == 200
    expect told(center.a, [center.ran("p", :succeeded, 299m, 300m)]) == "work"
    expect center.shows("reason") == "wrong_clock"
    expect instruction(center.a, at_temperature(95)) == "work"
    expect center.shows("reason") == "wrong_clock"

    expect center.set("max_quarantined", 1) == 200
    expect instruction(center.a, at_temperature(95)) == "drain"
    expect center.shows("reason") == "bad_readings"
  })
}

fn pass_with(node: TestClient, entries: [Text]) -> Reply {
  node.post("/check-ins", test_report(node, passed: true, entries))
}

test "a wrong clock ends a run of clean tests, and a malformed job doesn't" with scenarios {
  with_server(() => {
    admin = signed_in("root")
    node = new_node(admin, "a")
    expect send_entries(node, [future_job()]).text_at("instruction") == "drain"
    _ = pass_with(node, [])
    third = pass_with(node, []).text_at("test_id")
    reply = pass_with(node, [future_job()])
    expect reply.text_at("instruction") == "run_diagnostics" and reply.text_at("test_id") != third
    expect admin.get("/nodes/a").int_at("node.clean_tests") == 0
    for expected in ["run_diagnostics", "run_diagnostics", "work_on_probation"] {
      expect pass_with(node, ["7"]).text_at("instruction") == expected
    }
  })
}
