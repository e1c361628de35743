#!/usr/bin/env python3
"""Thirty nodes fail a pipeline, and 29 then run it busily for an hour. The last is still answered."""
from service import job, running

NODES = [f"n{i:02}" for i in range(30)]


def ran(id, pipeline, outcome, minute, length=1):
    return job(id, pipeline, outcome, 3 * 3600 - 60 * minute - length, length=length)


with running(NODES) as service:
    failures = [ran(f"f{i}", "p", "failed", i / 50) for i in range(200)]
    for node in NODES:
        service.check_in("a bad release", node, failures)

    successes = [ran(f"s{i}", "p", "succeeded", 5 + i / 256, length=30) for i in range(15_360)]
    for node in NODES[1:]:
        for at in range(0, len(successes), 768):
            service.check_in("a busy node", node, successes[at : at + 768])

    for jobs in [[], [ran("q", "q", "failed", 70)]]:
        answer = service.check_in("the idle node", NODES[0], jobs, running_jobs=0)
        assert answer == {"instruction": "work", "new_jobs": len(jobs), "rejected_jobs": []}, answer
    assert service.slowest["the idle node"] < 1
