#!/usr/bin/env python3
"""A node that has failed its whole quota of jobs, among power cuts, is still drained."""
from service import ADMIN, call, job, print_slowest, start, time_at

DAY = 86_400

server = start()
try:
    admin = call("log in", None, "POST", "/login", ADMIN)["token"]
    key = call("register", admin, "POST", "/nodes", {"name": "n1"})["key"]
    for ago in range(-DAY // 2, 14 * DAY, DAY):
        cut = {"from": time_at(ago + 3600), "until": time_at(ago)}
        call("a power cut", admin, "POST", "/power-cuts", cut)

    for batch in range(1000):
        jobs = [job(f"{batch}-{i}", "p", "failed", 9000 - batch - i / 1000) for i in range(1000)]
        answer = call("a flood of failures", key, "POST", "/check-ins", {"running_jobs": 1, "jobs": jobs})
        assert answer["new_jobs"] == 1000, answer

    # The search for the start of its spell goes back through all of them.
    jobs = [job("one more", "p", "failed", 1)]
    report = {"running_jobs": 1, "jobs": jobs, "readings": {"memory_errors": 1}}
    answer = call("a bad reading", key, "POST", "/check-ins", report)
    assert answer["instruction"] == "drain", answer
    assert answer["rejected_jobs"] == [{"id": "one more", "reason": "over_quota"}], answer
finally:
    server.kill()
    print_slowest()
