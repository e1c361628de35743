import server/scenarios
import ./scenes {
  finished, new_node, new_researcher, send_entries, send_jobs, signed_in, with_server,
}

test "only a node checks in, and its key does nothing else" with scenarios {
  with_server(() => {
    admin = signed_in("root")
    expect send_jobs(admin, []).status() == 401
    expect send_jobs(new_researcher(admin, "ann"), []).status() == 401
    expect new_node(admin, "n1").post("/nodes", `{"name":"n2"}`).status() == 401
  })
}

test "a check-in with over 1,000 entries or a bad field of its own is refused whole"
    with scenarios {
  with_server(() => {
    admin = signed_in("root")
    node = new_node(admin, "a")
    before = admin.get("/nodes/a").body
    good = List.filled_by(1_000, i => json.encode(finished("{i}", "rnaseq", :succeeded, ago: 3h)))
    expect send_entries(node, good + ["7"]).status() == 400
    negative = json.object().put("running_jobs", -1).raw_list("jobs", good[..1]).finish()
    expect node.post("/check-ins", negative).status() == 400
    expect admin.get("/nodes/a").body == before
  })
}

test "a malformed entry doesn't excuse a mistake in the rest of the body" with scenarios {
  with_server(() => {
    node = new_node(signed_in("root"), "a")
    for entry in ["7", `{"id":"1","id":"2"}`, "[".repeat(11_000) + "]".repeat(11_000)] {
      for rest in [
        `"readings":{}`,
        `"running_jobs":0,"running_jobs":0`,
        `"running_jobs":0,"uptime":7`,
        `"running_jobs":0,"uptime":{"a":1,"a":2}`,
        `"running_jobs":0,"\ud83d":7`,
        `"running_jobs":0,"readings":{"temperature_c":"NaN"}`,
        `"running_jobs":0,"test":{"id":"\ud83d","passed":true}`,
        `"running_jobs":0,`,
      ] {
        expect node.post("/check-ins", "\{\"jobs\":[{entry}],{rest}}").status() == 400
      }
    }
  })
}
