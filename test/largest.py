#!/usr/bin/env python3
"""Runs the built server at its largest sizes: 1,000 nodes, full check-ins and full pages."""
from service import job, running

NODES = [f"node-{i:04}" for i in range(1000)]
PIPELINES = [f"pipeline-{i}" for i in range(40)]


def causes():
    return [failure["cause"] for failure in service.failures()]


with running(NODES) as service:
    # The shared storage fails, and takes every pipeline with it. Then it's mended.
    for node in NODES:
        jobs = [job(p, p, "failed", 2000 - i) for i, p in enumerate(PIPELINES)]
        assert service.instruction("everything is failing", node, jobs) == "work"
    for node in NODES[:3]:
        jobs = [job(p, p, "succeeded", 1500) for p in PIPELINES]
        assert service.instruction("success", node, jobs) == "work"
    for node in NODES[3:23]:
        assert service.instruction("after everything failed", node, []) == "work"
    assert causes() == ["pipeline"] * 200

    # One node swallows 20,000 jobs with the longest names, which then succeed on all the others.
    longest = "p" * 200
    for batch in range(20):
        jobs = [
            job(f"{batch}-{i}".ljust(200, "x"), longest, "failed", 1000 - batch - i / 1000, "r" * 64)
            for i in range(1000)
        ]
        assert service.instruction("the largest check-in", NODES[0], jobs) == "work"
    jobs = [job(str(i), longest, "failed", 500) for i in range(200)]
    assert service.instruction("the largest check-in", NODES[0], jobs) == "work"
    for node in NODES[1:]:
        jobs = [job("before", longest, "succeeded", 1100), job("after", longest, "succeeded", 100)]
        assert service.instruction("after everything failed", node, jobs) == "work"
    assert service.instruction("a sick node is found", NODES[0], []) == "drain"

    # All of that is really on the disk.
    service.restart()
    assert service.instruction("draining", NODES[0], []) == "drain"
    assert causes() == ["node"] * 200
    assert service.as_admin("all nodes", "GET", "/nodes")["quarantined_automatically"] == 1
    tallies = service.as_admin("one node", "GET", f"/nodes/{NODES[0]}")["pipelines"]
    assert tallies[longest]["failed"] == 20_200
    assert len(service.as_admin("one pipeline", "GET", f"/pipelines/{longest}")["nodes"]) == 1000
    assert len(service.as_admin("one pipeline", "GET", f"/pipelines?name={longest}")["nodes"]) == 1000

    # A body of nearly 1 MiB has nothing but malformed jobs.
    jobs = [job(str(i).ljust(200, "x"), "p" * 650, "failed", 1) for i in range(1000)]
    answer = service.check_in("all malformed", NODES[1], jobs, rejected=1000)
    listed = [(rejection["index"], rejection["id"]) for rejection in answer["rejected_jobs"]]
    assert answer["instruction"] == "work" and listed == [(i, it["id"]) for i, it in enumerate(jobs)]

    # Every node failed 100 jobs of a pipeline long before the window, and 100 in a power cut. Those
    # are in the same stretch as one node's later failures, but they don't shield it.
    service.cut_power(99, 90)
    for node in NODES[2:]:
        jobs = [job(str(i), "flood", "failed", ago) for ago in (9000, 95) for i in range(100)]
        jobs.append(job("old", "flood", "succeeded", 85, length=9900))
        jobs.append(job("new", "flood", "succeeded", 70))
        assert service.instruction("a flood of failures", node, jobs) == "work"
    jobs = [job(str(i), "flood", "failed", 80) for i in range(200)]
    assert service.instruction("a sick node is found", NODES[1], jobs) == "drain"
    assert causes() == ["node"] * 200

    # A bad release fails on every node, and on each a job from before it then ends well.
    for node in NODES[3:]:
        jobs = [
            job("bad", "release", "failed", 60),
            job("old", "release", "succeeded", 55, length=900),
            job("new", "release", "succeeded", 40),
        ]
        assert service.instruction("a bad release", node, jobs) == "work"
    service.set_policy(max_quarantined=3)
    jobs = [job(str(i), "release", "failed", 50) for i in range(200)]
    assert service.instruction("a bad release", NODES[2], jobs) == "work"
    assert causes() == ["pipeline"] * 200

    # One slow failure runs into the window, from before 300,000 others, and ends before the cut.
    for batch in range(300):
        jobs = [job(f"{batch}-{i}", "slow", "failed", 9000 - batch - i / 1000) for i in range(1000)]
        assert service.instruction("a flood of failures", NODES[3], jobs) == "work"
    jobs = [
        job("slow", "slow", "failed", 200, length=9700),
        job("old", "slow", "succeeded", 25, length=9990),
    ]
    assert service.instruction("a flood of failures", NODES[3], jobs) == "work"
    assert service.instruction("success", NODES[4], [job("new", "slow", "succeeded", 10)]) == "work"
    jobs = [job(str(i), "slow", "failed", 20) for i in range(200)]
    assert service.instruction("after a flood", NODES[5], jobs) == "work"
    assert causes() == ["pipeline"] * 200

    # Every node is in maintenance at once, across a restart. The two that were quarantined stay so.
    for node in NODES:
        service.as_admin("maintenance", "POST", f"/nodes/{node}/maintenance")
    service.restart()
    jobs = [job(str(i).ljust(200, "x"), longest, "failed", 5, "r" * 64) for i in range(1000)]
    assert service.instruction("the largest check-in", NODES[6], jobs) == "drain"
    listed = service.as_admin("all nodes", "GET", "/nodes")
    assert [it["status"] for it in listed["nodes"]] == ["in_maintenance"] * 1000
    assert listed["quarantined_automatically"] == listed["slowed"] == 0
    for node in NODES:
        service.as_admin("maintenance", "DELETE", f"/nodes/{node}/maintenance")
    listed = service.as_admin("all nodes", "GET", "/nodes")
    assert [it["status"] for it in listed["nodes"]] == ["draining"] * 2 + ["in_service"] * 998
    assert listed["quarantined_automatically"] == 2

    service.server.terminate()
    assert service.server.wait(timeout=30) == 0, "the server didn't stop cleanly"
