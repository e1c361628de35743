#!/usr/bin/env python3
"""Drained nodes send 120,000 jobs from before they were found sick, each in an order of its own.
That takes little longer than it does for a node in maintenance, whose jobs are only stored."""
import random
import statistics
import time
from service import ADMIN, call, job, print_slowest, start

SIZE = 120_000
BATCH = 300
ANN = {"name": "ann", "password": "ann's own password"}

# One in ten succeeds, and they end 40 to a second. The first is Ann's, and only a spell can explain it.
jobs = [job(f"{i:06}", "p", "failed" if i % 10 else "succeeded", 12_000 - i // 40, "bo") for i in range(SIZE)]
jobs[0] = job("first", "q", "failed", 12_001)
shuffled = random.Random(1).sample(jobs, SIZE)
ORDERS = {
    "earliest-first": jobs,
    "latest-first": sorted(shuffled, key=lambda it: it["finished_at"], reverse=True),
    "shuffled": shuffled,
    "only-stored": shuffled,
}


def check_in(what, node, **report):
    return call(what, keys[node], "POST", "/check-ins", {"running_jobs": 1} | report)


server = start()
try:
    admin = call("log in", None, "POST", "/login", ADMIN)["token"]
    call("add a researcher", admin, "POST", "/researchers", ANN)
    ann = call("log in", None, "POST", "/login", ANN)["token"]
    call("make room", admin, "PATCH", "/policy", {"max_quarantined": 3})
    keys = {node: call("register", admin, "POST", "/nodes", {"name": node})["key"] for node in ORDERS}
    call("maintenance", admin, "POST", "/nodes/only-stored/maintenance")
    for node in ORDERS:
        assert check_in("a bad reading", node, readings={"temperature_c": 95})["instruction"] == "drain"

    # Each has pipelines of its own, so that they don't vote on each other's failures.
    times = {node: [] for node in ORDERS}
    for at in range(0, SIZE, BATCH):
        for node, order in ORDERS.items():
            batch = [it | {"pipeline": it["pipeline"] + node} for it in order[at : at + BATCH]]
            began = time.monotonic()
            assert check_in(node, node, jobs=batch)["new_jobs"] == BATCH
            times[node].append(time.monotonic() - began)

    page = call("a page of failures", ann, "GET", "/failures")["failures"]
    causes = {it["node"]: it["cause"] for it in page}
    assert causes == dict.fromkeys(ORDERS, "node") | {"only-stored": "undecided"}, causes

    usual = {node: statistics.median(taken) for node, taken in times.items()}
    assert max(usual.values()) < 2 * usual["only-stored"], usual
finally:
    server.kill()
    print_slowest()
