import server/scenarios { wait }
import ./scenes { idle, instruction, new_node, overheating, power_cut, signed_in, with_server }

test "an administrator declares, corrects and withdraws power cuts" with scenarios {
  with_server(() => {
    admin = signed_in("root")
    morning = `{"from":"2027-03-02T10:00:00+02:00","until":"2027-03-02T12:00:00+02:00"}`
    afternoon = `{"from":"2027-03-02T10:00:00Z","until":"2027-03-02T12:00:00Z","note":"stage 4"}`
    id = admin.post("/power-cuts", morning).text_at("id")
    expect admin.post("/power-cuts", afternoon).status() == 201
    expect admin.post("/power-cuts", morning).text_at("error") == "overlaps"
    expect admin.post("/power-cuts", power_cut(1h, until: 1h)).status() == 400
    expect admin.put("/power-cuts/{id}", afternoon).status() == 409
    expect admin.put("/power-cuts/{id}", morning.replace("T10:", "T09:")).status() == 200

    first_page = admin.get("/power-cuts?limit=1")
    expect first_page.text_at("power_cuts.0.note") == "stage 4"
    second_page = admin.get("/power-cuts?from={first_page.text_at("next")}")
    expect second_page.text_at("power_cuts.0.from").starts_with("2027-03-02T07:00:00")

    expect admin.delete("/power-cuts/{id}").status() == 204
    expect admin.delete("/power-cuts/{id}").status() == 404
    expect admin.put("/power-cuts/{id}", morning).status() == 404
    expect admin.get("/power-cuts").int_at("power_cuts.size") == 1
  })
}

test "a node that's hot during a power cut is drained only if it stays hot" with scenarios {
  with_server(() => {
    admin = signed_in("root")
    node = new_node(admin, "n1")
    expect admin.post("/power-cuts", power_cut(-1h, until: 1m)).status() == 201
    expect instruction(node, overheating) == "work"
    wait(2m)
    expect instruction(node, overheating) == "drain"
  })
}

test "a power cut that's declared late doesn't end a quarantine" with scenarios {
  with_server(() => {
    admin = signed_in("root")
    node = new_node(admin, "n1")
    expect instruction(node, overheating) == "drain"
    expect admin.post("/power-cuts", power_cut(-1h, until: 1h)).status() == 201
    expect instruction(node, idle) == "run_diagnostics"
  })
}
