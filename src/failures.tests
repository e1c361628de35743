import server/scenarios { anonymous, TestClient }
import server/two_worlds
import ./job { Job }
import ./scenes { finished, new_node, new_researcher, power_cut, send_jobs, signed_in, with_server }
import ./three_nodes { Center, times, with_new_center }

test "a researcher is told which failures to run again" with scenarios {
  with_server(() => {
    admin = signed_in("root")
    ann = new_researcher(admin, "ann")
    (a, b) = (new_node(admin, "a"), new_node(admin, "b"))
    _ = send_jobs(a, [
      finished("1", "sarek", :failed, ago: 5h),
      finished("2", "typo", :failed, ago: 2m),
    ])
    _ = send_jobs(b, [
      finished("3", "typo", :failed, ago: 1m),
      finished("4", "sarek", :succeeded, ago: 1m),
    ])
    expect ann.get("/failures").text_at("failures.2.cause") == "undecided"

    cut = admin.post("/power-cuts", power_cut(-6h, until: -4h)).text_at("id")
    page = ann.get("/failures?limit=2")
    expect page.text_at("failures.0.id") == "3" and page.text_at("failures.0.node") == "b"
    expect page.text_at("failures.1.cause") == "pipeline"
      and page.json_at("failures.1.rerun") == "false"
    rest = ann.get("/failures?from={page.text_at("next")}")
    expect rest.int_at("failures.size") == 1
    expect rest.text_at("failures.0.cause") == "power_cut"
      and rest.json_at("failures.0.rerun") == "true"

    expect admin.delete("/power-cuts/{cut}").status() == 204
    expect ann.get("/failures").text_at("failures.2.cause") == "undecided"
  })
}

test "researchers see only their own failures, even with another's cursor" with scenarios {
  with_server(() => {
    admin = signed_in("root")
    owners = ["an", "Ann", "ann", "anna"]
    jobs = owners.flat_map(researcher => {
      List.filled_by(2, i => Job {
        ..finished("{researcher}-{i}", "p", :failed, ago: 1m),
        researcher,
      })
    })

    _ = send_jobs(new_node(admin, "a"), jobs)
    clients = ["an", "Ann", "anna"].map(name => new_researcher(admin, name))
    cursors = clients.map(client => client.get("/failures?limit=1").text_at("next"))
    for client in clients {
      expect client.get("/failures").int_at("failures.size") == 2
      for cursor in cursors + [""] {
        reply = client.get("/failures?from={cursor}")
        expect owners.all(owner => owner == client.name or not reply.body.contains("\"{owner}-"))
      }
    }
  })
}

// Bo has a failure of rnaseq on each of two nodes. Returns Ann, Bo and one of the nodes.
fn with_failures_of_bo() -> (TestClient, TestClient, TestClient) {
  admin = signed_in("root")
  (ann, bo) = (new_researcher(admin, "ann"), new_researcher(admin, "bo"))
  nodes = [new_node(admin, "a"), new_node(admin, "b")]
  for i, node in nodes {
    _ = send_jobs(node, [
      Job { ..finished("of-bo", "rnaseq", :failed, ago: 1m + 2m * i), researcher: "bo" },
    ])
  }

  (ann, bo, nodes[0])
}

test "Bo can't tell that Ann had a failure, by a reply, a cursor or a refusal" with scenarios {
  two_worlds.run(with_server, worlds => {
    (ann, bo, node) = with_failures_of_bo()
    failure = finished("of-ann", "sarek", :failed, ago: 2m)
    _ = worlds.secretly(owner: ann, outsiders: [bo, anonymous()], () => send_jobs(node, [failure]))
    worlds.also_get(["/failures?limit=1", "/failures?limit=2"])
  })
}

// Its outcome does go into the causes that Bo is given.
test "Bo can't tell whose job his was compared with, or which" with scenarios {
  two_worlds.run(with_server, worlds => {
    (ann, bo, node) = with_failures_of_bo()
    failure = finished("of-ann", "rnaseq", :failed, ago: 2m)
    _ = worlds.secretly_either(
      owner: ann,
      outsiders: [bo, anonymous()],
      () => send_jobs(node, [failure]),
      () => send_jobs(node, [Job { ..failure, id: "of-cy", researcher: "cy" }]),
    )

    worlds.also_get(["/failures?limit=1", "/failures?limit=2"])
  })
}

test "an account that's made again has the old one's failures, but not its token" with scenarios {
  with_new_center(center => {
    _ = send_jobs(center.a, [center.quick("p", 1m)])
    expect center.admin.delete("/researchers/ann").status() == 204
    expect center.ann.get("/failures").status() == 401

    remade = Center { ..center, ann: new_researcher(center.admin, "ann") }
    expect remade.advice() == times(1, :undecided, rerun: false)
    expect center.ann.get("/failures").status() == 401
  })
}
