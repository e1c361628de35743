#!/usr/bin/env python3
"""Thirty nodes fail a pipeline, and 29 then run it busily for an hour. The last is still answered."""
from service import ADMIN, call, job, print_slowest, slowest, start

NODES = [f"n{i:02}" for i in range(30)]


def ran(id, pipeline, outcome, minute, length=1):
    return job(id, pipeline, outcome, 3 * 3600 - 60 * minute - length, length=length)


def check_in(what, node, jobs):
    return call(what, keys[node], "POST", "/check-ins", {"running_jobs": 0, "jobs": jobs})


server = start()
try:
    admin = call("log in", None, "POST", "/login", ADMIN)["token"]
    keys = {node: call("register", admin, "POST", "/nodes", {"name": node})["key"] for node in NODES}

    failures = [ran(f"f{i}", "p", "failed", i / 50) for i in range(200)]
    for node in NODES:
        check_in("a bad release", node, failures)

    successes = [ran(f"s{i}", "p", "succeeded", 5 + i / 256, length=30) for i in range(15_360)]
    for node in NODES[1:]:
        for at in range(0, len(successes), 768):
            check_in("a busy node", node, successes[at : at + 768])

    for jobs in [[], [ran("q", "q", "failed", 70)]]:
        answer = check_in("the idle node", NODES[0], jobs)
        assert answer == {"instruction": "work", "new_jobs": len(jobs), "rejected_jobs": []}, answer
    assert slowest["the idle node"] < 1
finally:
    server.kill()
    print_slowest()
