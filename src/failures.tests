import server/scenarios
import ./job { Job }
import ./scenes { finished, new_node, new_researcher, power_cut, send_jobs, signed_in, with_server }

test "a researcher is told which failures to run again" with scenarios {
  with_server(() => {
    admin = signed_in("root")
    ann = new_researcher(admin, "ann")
    (a, b) = (new_node(admin, "a"), new_node(admin, "b"))
    _ = send_jobs(a, [
      finished("1", "sarek", :failed, ago: 5h),
      finished("2", "typo", :failed, ago: 2m),
    ])
    _ = send_jobs(b, [
      finished("3", "typo", :failed, ago: 1m),
      finished("4", "sarek", :succeeded, ago: 1m),
    ])
    expect ann.get("/failures").text_at("failures.2.cause") == "undecided"

    cut = admin.post("/power-cuts", power_cut(-6h, until: -4h)).text_at("id")
    page = ann.get("/failures?limit=2")
    expect page.text_at("failures.0.id") == "3" and page.text_at("failures.0.node") == "b"
    expect page.text_at("failures.1.cause") == "pipeline"
      and page.json_at("failures.1.rerun") == "false"
    rest = ann.get("/failures?from={page.text_at("next")}")
    expect rest.int_at("failures.size") == 1
    expect rest.text_at("failures.0.cause") == "power_cut"
      and rest.json_at("failures.0.rerun") == "true"

    expect admin.delete("/power-cuts/{cut}").status() == 204
    expect ann.get("/failures").text_at("failures.2.cause") == "undecided"
  })
}

test "researchers see only their own failures, even with another's cursor" with scenarios {
  with_server(() => {
    admin = signed_in("root")
    owners = ["an", "Ann", "ann", "anna"]
    jobs = owners.flat_map(researcher => {
      List.filled_by(2, i => Job {
        ..finished("{researcher}-{i}", "p", :failed, ago: 1m),
        researcher,
      })
    })

    _ = send_jobs(new_node(admin, "a"), jobs)
    clients = ["an", "Ann", "anna"].map(name => new_researcher(admin, name))
    cursors = clients.map(client => client.get("/failures?limit=1").text_at("next"))
    for client in clients {
      expect client.get("/failures").int_at("failures.size") == 2
      for cursor in cursors + [""] {
        reply = client.get("/failures?from={cursor}")
        expect owners.all(owner => owner == client.name or not reply.body.contains("\"{owner}-"))
      }
    }
  })
}
