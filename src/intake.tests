import json
import random { Rng }
import server/scenarios { day, power_loss, start }
import ./cluster { at, Cluster, entries_of }
import ./scenes { finished, new_node, send_entries, send_jobs, signed_in, with_server }
import ./three_nodes { times, with_new_center }

test "a job that's reported again counts once, even after a power loss" with scenarios {
  with_server(() => {
    node = new_node(signed_in("root"), "n1")
    first = finished("1", "rnaseq", :failed, ago: 2m)
    expect send_jobs(node, [first, first]).int_at("new_jobs") == 1

    power_loss()
    start([])
    expect send_jobs(node, [first]).int_at("new_jobs") == 0
    second_attempt = finished("1", "rnaseq", :failed, ago: 1m)
    expect send_jobs(node, [first, second_attempt]).int_at("new_jobs") == 1
  })
}

test "a job with impossible times is rejected, and the others are kept" with scenarios {
  with_server(() => {
    good = finished("good", "rnaseq", :succeeded, ago: -50s)
    reply = send_jobs(new_node(signed_in("root"), "n1"), [
      Job { ..good, id: "backward", started_at: good.finished_at + 1s },
      finished("early", "rnaseq", :succeeded, ago: -70s),
      finished("late", "rnaseq", :succeeded, ago: day * 15),
      good,
    ])

    expect reply.int_at("new_jobs") == 1 and reply.int_at("rejected_jobs.size") == 3
    expect reply.json_at("rejected_jobs.0") == `{"id":"backward","reason":"finished_before_start"}`
    expect reply.json_at("rejected_jobs.1") == `{"id":"early","reason":"in_the_future"}`
    expect reply.json_at("rejected_jobs.2") == `{"id":"late","reason":"too_old"}`
  })
}

test "a node's jobs beyond its quota are rejected, and other nodes' aren't" {
  var cluster = Cluster(["a", "b"])
  jobs = List.filled_by(3, _ => cluster.next_job("rnaseq", :failed))
  for name in ["a", "b"] {
    (added, rejected) =
      record_jobs(edit cluster.state, name, entries_of(jobs + jobs[..1]), at(60), quota: 2)
    expect added == jobs[..2] and rejected == [Rejection { id: jobs[2].id, reason: :over_quota }]
  }
}

// The job's JSON, with this JSON text as one of its fields, or without the field if that's none.
fn with_field(good: Job, name: Str, value: Str?) -> Text {
  var members = json.Parts.of(json.encode(good)), entry = json.object()
  while members.next_member() is some((other, kept)) {
    if other != name { entry = entry.raw(other, kept) }
  }

  if value is some(text) { entry = entry.raw(name, text) }
  entry.finish()
}

test "a failing node is drained though one of its jobs is malformed" with scenarios {
  with_new_center(center => {
    center.succeed_elsewhere(10m, until: 20m)
    failures = List.filled_by(5, i => json.encode(center.quick("p", 1m * (i + 1))))
    of_bob = with_field(
      Job { ..center.ran("p", :failed, 6m, 7m), id: "x" },
      "researcher",
      `"bob@uct.ac.za"`,
    )
    reply = send_entries(center.a, failures + [of_bob])
    expect reply.status() == 200 and reply.text_at("instruction") == "drain"
    expect reply.int_at("new_jobs") == 5 and reply.int_at("rejected_jobs.size") == 1
    expect reply.json_at("rejected_jobs.0").starts_with(`{"id":"x","reason":"malformed","index":5,`)
    expect reply.text_at("rejected_jobs.0.message").contains("researcher")
    expect center.advice() == times(5, :node, rerun: true)
  })
}

test "malformed jobs are listed in the order sent, and can be sent again once mended"
    with scenarios {
  with_server(() => {
    node = new_node(signed_in("root"), "a")
    good = finished("good", "rnaseq", :succeeded, ago: 3h)
    entries: List<Text> = [
      "7",
      with_field(Job { ..good, id: "1" }, "outcome", `"cancelled"`),
      with_field(good, "id", json.quote("x".repeat(201))),
      with_field(Job { ..good, id: "3" }, "exit_code", "0"),
      json.encode(finished("4", "rnaseq", :failed, ago: day * 15)),
      json.encode(good),
    ]

    reply = send_entries(node, entries)
    expect reply.status() == 200 and reply.text_at("instruction") == "work"
    expect reply.int_at("new_jobs") == 1 and reply.int_at("rejected_jobs.size") == 5
    for i, (begins, word) in [
      (`{"reason":"malformed","index":0,`, "object"),
      (`{"id":"1","reason":"malformed","index":1,`, "outcome"),
      (`{"reason":"malformed","index":2,`, "id"),
      (`{"id":"3","reason":"malformed","index":3,`, "exit_code"),
    ] {
      expect reply.json_at("rejected_jobs.{i}").starts_with(begins)
      expect reply.text_at("rejected_jobs.{i}.message").contains(word)
    }

    expect reply.json_at("rejected_jobs.4") == `{"id":"4","reason":"too_old"}`
    mended = entries.map(entry => entry.replace("cancelled", "failed"))
    expect send_entries(node, mended).int_at("new_jobs") == 1
  })
}

// An entry that isn't a job, with the id that it should be listed under, and what its message
// names.
data Spoiled { entry: Text, id: Text?, named: Text }

fn spoil(edit rng: Rng, good: Job) -> Spoiled {
  fields = ["id", "pipeline", "researcher", "outcome", "started_at", "finished_at"]
  field = fields[rng.below(fields.size)]

  // No field can be any of these.
  values: List<Text> = [
    "7",
    "1e999",
    "null",
    "true",
    "[]",
    `""`,
    `"\ud83d"`,
    `[{"a":1,"a":2}]`,
    json.quote("x".repeat(201)),
    "[".repeat(11_000) + "]".repeat(11_000),
  ]

  value = values[rng.below(values.size)]
  id: Text? = if field == "id" { none } else { good.id }
  match rng.below(6) {
    0 => Spoiled { entry: value, id: none, named: "jobs" }
    1 => Spoiled { entry: with_field(good, "exit_code", value), id: good.id, named: "exit_code" }
    2 => Spoiled { entry: with_field(good, field, none), id, named: field }
    3 => {
      encoded = json.encode(good)
      twice = "\{\"{field}\":{json.parse(encoded).at(field).json()},{encoded[1..]}"
      Spoiled { entry: twice, id, named: field }
    }
    else => Spoiled { entry: with_field(good, field, value), id, named: field }
  }
}

// It may be a repeat, or have times that are rejected.
fn draw_job(edit rng: Rng, now: Moment) -> Job {
  finished_at = now
    - if rng.chance(0.1) { [day * 15, -2h][rng.below(2)] } else { 1m * rng.below(4) }
  Job {
    id: "{rng.below(9)}",
    pipeline: "rnaseq",
    researcher: "ann",
    outcome: if rng.chance(0.8) { :failed } else { :succeeded },
    started_at: finished_at + if rng.chance(0.1) { 1s } else { 0s },
    finished_at,
  }
}

test "each malformed entry is listed, and the rest counts as if it hadn't been sent" (seed: u64)
    with scenarios {
  with_server(() => {
    var rng = random.new(seed)
    (admin, now) = (signed_in("root"), Clock.now())
    for name in ["b", "c"] {
      passed = ["rnaseq", "sarek"].map(it => finished(it, it, :succeeded, ago: -10s))
      _ = send_jobs(new_node(admin, name), passed)
    }

    // The twin sends the same jobs, of a pipeline of its own, and none of the malformed entries.
    (node, twin) = (new_node(admin, "a"), new_node(admin, "twin"))
    for _ in 0..3 {
      var entries = List<Text>(), jobs = List<Job>(), spoiled = List<(Int, Spoiled)>()
      for index in 0..rng.below(12) {
        drawn = draw_job(edit rng, now)
        if rng.chance(0.4) {
          bad = spoil(edit rng, drawn)
          entries.push(bad.entry)
          spoiled.push((index, bad))
        } else {
          entries.push(json.encode(drawn))
          jobs.push(Job { ..drawn, pipeline: "sarek" })
        }
      }

      reply = send_entries(node, entries)
      expect reply.status() == 200
      var others = List<Text>(), listed = 0
      for i in 0..reply.int_at("rejected_jobs.size") {
        rejection = json.parse(reply.json_at("rejected_jobs.{i}"))
        if rejection.at("reason").text() != "malformed" {
          others.push(rejection.json())
          continue
        }

        (index, bad) = spoiled[listed]
        expect rejection.at("index").int() == index and rejection.at("id").opt_text() == bad.id
        expect rejection.at("message").text().contains(bad.named)
        listed += 1
      }

      expected = send_jobs(twin, jobs)
      expect listed == spoiled.size and json.raw_list(others) == expected.json_at("rejected_jobs")
      for field in ["instruction", "new_jobs"] {
        expect reply.json_at(field) == expected.json_at(field)
      }
    }

    expect admin.get("/nodes/a").json_at("pipelines")
      == admin.get("/nodes/twin").json_at("pipelines").replace("sarek", "rnaseq")
  })
}
