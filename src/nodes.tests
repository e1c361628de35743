import server/scenarios { anonymous, kill, start, wait }
import ./scenes { signed_in, with_server }

test "an administrator registers a node once, and it survives a crash" with scenarios {
  with_server(() => {
    admin = signed_in("root")
    expect anonymous().post("/nodes", `{"name":"n1"}`).status() == 401
    expect admin.post("/nodes", `{"name":"../n1"}`).status() == 400
    expect admin.post("/nodes", `{"name":"n1"}`).text_at("key").starts_with("key_")

    kill()
    start([])
    expect admin.post("/nodes", `{"name":"n1"}`).text_at("error") == "taken"
  })
}

test "an old session needs the password to register a node" with scenarios {
  with_server(() => {
    admin = signed_in("root")
    wait(11m)
    expect admin.post("/nodes", `{"name":"n1"}`).status() == 403
    expect admin.post("/nodes", `{"name":"n1","password":"root password"}`).status() == 201
  })
}

test "a node's key stops working once it's replaced or revoked" with scenarios {
  with_server(() => {
    admin = signed_in("root")
    first = scenes.new_node(admin, "n1")
    second = scenes.key_holder(admin.post("/nodes/n1/key", `{}`))
    expect scenes.send_jobs(first, []).status() == 401
    expect scenes.send_jobs(second, []).status() == 200

    expect admin.delete("/nodes/n1/key").status() == 204
    expect scenes.send_jobs(second, []).status() == 401
    third = scenes.key_holder(admin.post("/nodes/n1/key", `{}`))
    expect scenes.send_jobs(third, []).status() == 200

    expect admin.post("/nodes/n2/key", `{}`).status() == 404
    expect admin.delete("/nodes/n2/key").status() == 404
  })
}

test "an administrator's quarantine needs no place, and ends by the same tests" with scenarios {
  with_server(() => {
    admin = signed_in("root")
    node = scenes.new_node(admin, "n1")
    expect admin.patch("/policy", `{"max_quarantined":0}`).status() == 200
    expect admin.post("/nodes/n2/quarantine", "").status() == 404
    expect admin.post("/nodes/n1/quarantine", "").status() == 204
    expect scenes.instruction(node, `{"running_jobs":1}`) == "drain"
    for _ in 0..2 {
      expect scenes.take_test(node, passed: true) == "run_diagnostics"
    }

    expect scenes.take_test(node, passed: true) == "work_on_probation"
  })
}
