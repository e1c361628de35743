import server/scenarios
import ./scenes { idle, instruction, new_node, overheating, signed_in, take_test, with_server }

test "a change to the policy keeps the rest of it, and applies at once" with scenarios {
  with_server(() => {
    admin = signed_in("root")
    node = new_node(admin, "n1")
    expect admin.patch("/policy", `{"required_clean_tests":0}`).status() == 400
    expect admin.patch("/policy", `{"max_quarantined":-1}`).status() == 400
    expect admin.patch("/policy", `{"max_quarantined":0,"required_clean_tests":1}`).status() == 200
    expect instruction(node, overheating) == "work"

    expect admin.patch("/policy", `{"max_quarantined":1}`).status() == 200
    expect admin.get("/policy").int_at("required_clean_tests") == 1
    expect instruction(node, overheating) == "drain"
    expect take_test(node, passed: true) == "work_on_probation"
  })
}

test "the limit is lowered only once an administrator has taken a quarantine over" with scenarios {
  with_server(() => {
    admin = signed_in("root")
    (a, b) = (new_node(admin, "a"), new_node(admin, "b"))
    expect instruction(a, overheating) == "drain" and instruction(b, overheating) == "drain"
    lower = `{"max_quarantined":1}`
    expect admin.patch("/policy", lower).text_at("error") == "too_many_quarantined"
    expect admin.get("/policy").int_at("max_quarantined") == 2

    expect admin.post("/nodes/a/quarantine", "").status() == 204
    expect admin.patch("/policy", lower).status() == 200
    expect instruction(a, idle) == "run_diagnostics"
  })
}
