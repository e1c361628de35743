// Tests of the whole server: who may do what, and what survives a fault.
import json
import tasks
import server/access_test { Customer }
import server/request_search
import server/scenarios { TestClient }
import ./job { Job }
import ./scenes {
  finished, idle, instruction, new_node, new_researcher, overheating, power_cut, send_jobs,
  signed_in, take_test, test_report, with_server,
}

// Each customer is a researcher, with a failure on a node that has been through quarantine.
fn set_up_customer(name: Str) -> Customer {
  admin = signed_in("root")
  (researcher, spare) = (new_researcher(admin, name), signed_in(name))
  node = new_node(admin, "node-{name}")
  _ = send_jobs(node, [
    Job { ..finished("job-{name}", "of-{name}", :failed, ago: 1m), researcher: name },
  ])
  _ = admin.patch("/policy", `{"max_quarantined":2,"required_clean_tests":1}`)
  _ = instruction(node, overheating)
  _ = take_test(node, passed: true)
  ago = 1h * (2 + 2 * admin.get("/power-cuts").int_at("power_cuts.size"))  // Cuts can't overlap.
  _ = admin.post("/power-cuts", power_cut(-ago, until: 1h - ago))
  _ = admin.get("/pipelines/of-{name}")
  _ = admin.get("/pipelines?name=of-{name}")

  Customer {
    people: [researcher],
    staff: [admin, node],  // A node runs every researcher's jobs.
    staff_only: [
      "/check-ins", "/nodes/*", "/pipelines/*", "/policy", "/power-cuts/*", "/researchers/*",
    ],
    refused: [(node, "/* except /check-ins /login /healthz"), (admin, "/check-ins")],
    leavers: [(spare, spare.new_request("POST", "/logout", ""))],
  }
}

test "each route keeps researchers apart, and keeps them from what's for administrators"
    with scenarios {
  set_time_limit(5m)
  access_test.run(with_server, set_up_customer)
}

// This sends generated requests, and fails if one breaks a rule in state.stet or gets a 500.
test "no sequence of requests breaks a rule" (seed: request_search.Seed) with scenarios {
  request_search.run(with_server, seed, set_up_customer)
}

// `simulate` runs each of these many times, with crashes, power losses and disk faults.
test "whatever fails, acknowledged jobs are kept and the limit on quarantine holds" with scenarios {
  set_time_limit(5m)
  with_server(() => {
    admin = signed_in("root")
    nodes = List.filled_by(3, i => new_node(admin, "n{i}"))
    jobs = [finished("1", "rnaseq", :failed, ago: 1m)]
    no_disk = json.object().put("free_disk_mb", 0)
    report =
      json.object().put("running_jobs", 1).put("jobs", jobs).object("readings", no_disk).finish()
    replies = simulate(() => tasks.map_index(3, i => nodes[i].post("/check-ins", report)))

    retries = nodes.map(node => node.post("/check-ins", report))
    for i, first in replies {
      if first.end is :status(200) {
        expect retries[i].int_at("new_jobs") == 0
        expect retries[i].text_at("instruction") == first.text_at("instruction")
      }

      expect admin.get("/nodes/n{i}").int_at("pipelines.rnaseq.failed") == 1
    }

    expect retries.count(reply => reply.text_at("instruction") == "drain") == 2
  })
}

test "whatever fails, a clean test that's sent several times counts once" with scenarios {
  set_time_limit(5m)
  with_server(() => {
    admin = signed_in("root")
    node = new_node(admin, "n1")
    _ = instruction(node, overheating)
    report = test_report(node, passed: true)
    _ = simulate(() => tasks.map_index(2, _ => node.post("/check-ins", report)))

    expect instruction(node, report) == "run_diagnostics"
    expect admin.get("/nodes/n1").int_at("node.clean_tests") == 1
  })
}
