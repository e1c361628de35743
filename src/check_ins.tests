import server/scenarios { day, power_loss, start }
import ./scenes { finished, new_node, new_researcher, send_jobs, signed_in, with_server }

test "a job that's reported again counts once, even after a power loss" with scenarios {
  with_server(() => {
    node = new_node(signed_in("root"), "n1")
    first = finished("1", "rnaseq", :failed, ago: 2m)
    expect send_jobs(node, [first, first]).int_at("new_jobs") == 1

    power_loss()
    start([])
    expect send_jobs(node, [first]).int_at("new_jobs") == 0
    second_attempt = finished("1", "rnaseq", :failed, ago: 1m)
    expect send_jobs(node, [first, second_attempt]).int_at("new_jobs") == 1
  })
}

test "a job with impossible times is rejected, and the others are kept" with scenarios {
  with_server(() => {
    good = finished("good", "rnaseq", :succeeded, ago: -50s)
    reply = send_jobs(new_node(signed_in("root"), "n1"), [
      Job { ..good, id: "backward", started_at: good.finished_at + 1s },
      finished("early", "rnaseq", :succeeded, ago: -70s),
      finished("late", "rnaseq", :succeeded, ago: day * 15),
      good,
    ])

    expect reply.int_at("new_jobs") == 1 and reply.int_at("rejected_jobs.size") == 3
    expect reply.json_at("rejected_jobs.0") == `{"id":"backward","reason":"finished_before_start"}`
    expect reply.json_at("rejected_jobs.1") == `{"id":"early","reason":"in_the_future"}`
    expect reply.json_at("rejected_jobs.2") == `{"id":"late","reason":"too_old"}`
  })
}

test "only a node checks in, and its key does nothing else" with scenarios {
  with_server(() => {
    admin = signed_in("root")
    expect send_jobs(admin, []).status() == 401
    expect send_jobs(new_researcher(admin, "ann"), []).status() == 401
    expect new_node(admin, "n1").post("/nodes", `{"name":"n2"}`).status() == 401
  })
}
