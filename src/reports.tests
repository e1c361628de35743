import json
import server/scenarios { day, kill, start, wait }
import ./names { Label }
import ./scenes {
  finished, idle, instruction, new_node, new_researcher, overheating, power_cut, send_entries,
  send_jobs, signed_in, take_test, with_server,
}

test "the list of nodes shows a suspect that there's no room for" with scenarios {
  with_server(() => {
    admin = signed_in("root")
    nodes = ["a", "b", "c"].map(name => new_node(admin, name))
    for node in nodes { _ = instruction(node, overheating) }
    _ = take_test(nodes[0], passed: true)

    list = admin.get("/nodes")
    expect list.int_at("quarantined_automatically") == 2
    expect list.text_at("nodes.0.status") == "testing" and list.int_at("nodes.0.clean_tests") == 1
    expect list.text_at("nodes.1.status") == "draining"
    expect list.text_at("nodes.2.status") == "in_service"
    expect list.text_at("nodes.2.reason") == "bad_readings"
    expect list.json_at("nodes.2.readings") == `{"temperature_c":97.5}`

    _ = instruction(nodes[2], idle)
    expect not admin.get("/nodes/c").contains("reason")
  })
}

test "the last day's jobs are tallied by pipeline and by node" with scenarios {
  with_server(() => {
    admin = signed_in("root")
    _ = send_jobs(new_node(admin, "a"), [
      finished("1", "nf-core/sarek", :failed, ago: 25h),
      finished("2", "nf-core/sarek", :failed, ago: 5h),
      finished("3", "nf-core/sarek", :failed, ago: 1h),
      finished("4", "blast", :succeeded, ago: 1h),
    ])

    _ = send_jobs(new_node(admin, "b"), [finished("5", "nf-core/sarek", :succeeded, ago: 5h)])
    _ = admin.post("/power-cuts", power_cut(-6h, until: -4h))

    failing = `{"succeeded":0,"failed":1,"lost_to_power_cuts":1}`
    working = `{"succeeded":1,"failed":0,"lost_to_power_cuts":0}`
    expect admin.get("/nodes/a").json_at("pipelines")
      == "\{\"nf-core/sarek\":{failing},\"blast\":{working}}"
    expect admin.get("/pipelines/nf-core%2Fsarek").json_at("nodes")
      == "\{\"a\":{failing},\"b\":{working}}"
    expect admin.get("/nodes/c").status() == 404
  })
}

test "both views show when a node last had a job rejected, even after a restart" with scenarios {
  with_server(() => {
    admin = signed_in("root")
    (a, b) = (new_node(admin, "a"), new_node(admin, "b"))
    good = finished("1", "rnaseq", :succeeded, ago: 1h)
    for node in [a, b] { _ = send_jobs(node, [good, good]) }
    expect not admin.get("/nodes").contains("rejected_at")

    for entry in ["7", json.encode(finished("2", "rnaseq", :failed, ago: day * 15))] {
      _ = send_entries(a, [entry])
      time = admin.get("/nodes/a").text_at("node.checked_in_at")
      wait(1m)
      _ = instruction(a, idle)
      kill()
      start([])
      expect admin.get("/nodes/a").text_at("node.rejected_at") == time
      expect admin.get("/nodes").text_at("nodes.0.rejected_at") == time
      expect not admin.get("/nodes/b").contains("rejected_at")
    }
  })
}

test "an administrator looks up ./main.nf by a query" with scenarios {
  with_server(() => {
    admin = signed_in("root")
    _ = send_jobs(new_node(admin, "a"), [finished("1", "./main.nf", :failed, ago: 1h)])
    _ = send_jobs(new_node(admin, "b"), [finished("2", "./main.nf", :succeeded, ago: 1h)])
    path = "/pipelines?name=.%2Fmain.nf"
    reply = admin.get(path)
    expect reply.status() == 200
    expect reply.int_at("nodes.a.failed") == 1 and reply.int_at("nodes.b.succeeded") == 1
    expect admin.get("/pipelines?name=..").json_at("nodes") == `{}`
    for query in ["", "?name=", "?name=%FF", "?name={"x".repeat(201)}"] {
      expect admin.get("/pipelines{query}").status() == 400
    }

    expect new_researcher(admin, "ann").get(path).status() == 403
    expect admin.get("/pipelines/.%2Fmain.nf").status() == 400
  })
}

fn expect_to_look_up(pipelines: [Text]) {
  admin = signed_in("root")
  node = new_node(admin, "a")
  for i, name in pipelines {
    expect send_jobs(node, [finished("{i}", name, :failed, ago: 1h)]).int_at("new_jobs") == 1
    expect admin.get("/pipelines?name={name.percent_encode()}").body
      == `{"nodes":{"a":{"succeeded":0,"failed":1,"lost_to_power_cuts":0}}}`
  }
}

test "any pipeline that a job may have can be looked up" (name: Label) with scenarios {
  with_server(() => expect_to_look_up([name]))
}

test "a pipeline can be looked up whatever a URL would make of its name" with scenarios {
  odd: List<Text> = ["..", "a/../b", "//", " a ", "%2F", "a&name=b", "null", "é".repeat(100)]
  with_server(() => expect_to_look_up(odd + List.filled_by(128, code => "{Char(u8(code))}")))
}
