#!/usr/bin/env python3
"""Drained nodes send 120,000 jobs from before they were found sick, each in an order of its own.
That takes little longer than it does for a node in maintenance, whose jobs are only stored."""
import random
import statistics
import time
from service import job, running

SIZE = 120_000
BATCH = 300

# One in ten succeeds, and they end 40 to a second. The first is Ann's, and only a spell can explain it.
jobs = [job(f"{i:06}", "p", "failed" if i % 10 else "succeeded", 12_000 - i // 40, "bo") for i in range(SIZE)]
jobs[0] = job("first", "q", "failed", 12_001)
shuffled = random.Random(1).sample(jobs, SIZE)
ORDERS = {
    "earliest-first": jobs,
    "latest-first": sorted(shuffled, key=lambda it: it["finished_at"], reverse=True),
    "shuffled": shuffled,
    "only-stored": shuffled,
}

with running(ORDERS) as service:
    service.set_policy(max_quarantined=3)
    service.as_admin("maintenance", "POST", "/nodes/only-stored/maintenance")
    for node in ORDERS:
        assert service.instruction("a bad reading", node, [], readings={"temperature_c": 95}) == "drain"

    # Each has pipelines of its own, so that they don't vote on each other's failures.
    times = {node: [] for node in ORDERS}
    for at in range(0, SIZE, BATCH):
        for node, order in ORDERS.items():
            batch = [it | {"pipeline": it["pipeline"] + node} for it in order[at : at + BATCH]]
            began = time.monotonic()
            service.check_in(node, node, batch)
            times[node].append(time.monotonic() - began)

    page = service.failures()
    causes = {it["node"]: it["cause"] for it in page}
    assert causes == dict.fromkeys(ORDERS, "node") | {"only-stored": "undecided"}, causes

    usual = {node: statistics.median(taken) for node, taken in times.items()}
    assert max(usual.values()) < 2 * usual["only-stored"], usual
