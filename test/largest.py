#!/usr/bin/env python3
"""Runs the built server at its largest sizes: 1,000 nodes, full check-ins and full pages."""
from service import ADMIN, call, job, print_slowest, start, time_at

NODES = [f"node-{i:04}" for i in range(1000)]
PIPELINES = [f"pipeline-{i}" for i in range(40)]
ANN = {"name": "ann", "password": "ann's own password"}


def check_in(what, node, jobs):
    answer = call(what, keys[node], "POST", "/check-ins", {"running_jobs": 1, "jobs": jobs})
    assert answer["new_jobs"] == len(jobs), answer
    return answer["instruction"]


def causes():
    page = call("a page of failures", ann, "GET", "/failures?limit=200")
    return [failure["cause"] for failure in page["failures"]]


server = start()
try:
    admin = call("log in", None, "POST", "/login", ADMIN)["token"]
    call("add a researcher", admin, "POST", "/researchers", ANN)
    ann = call("log in", None, "POST", "/login", ANN)["token"]
    keys = {node: call("register", admin, "POST", "/nodes", {"name": node})["key"] for node in NODES}

    # The shared storage fails, and takes every pipeline with it. Then it's mended.
    for node in NODES:
        jobs = [job(p, p, "failed", 2000 - i) for i, p in enumerate(PIPELINES)]
        assert check_in("everything is failing", node, jobs) == "work"
    for node in NODES[:3]:
        jobs = [job(p, p, "succeeded", 1500) for p in PIPELINES]
        assert check_in("success", node, jobs) == "work"
    for node in NODES[3:23]:
        assert check_in("after everything failed", node, []) == "work"
    assert causes() == ["pipeline"] * 200

    # One node swallows 20,000 jobs with the longest names, which then succeed on all the others.
    longest = "p" * 200
    for batch in range(20):
        jobs = [
            job(f"{batch}-{i}".ljust(200, "x"), longest, "failed", 1000 - batch - i / 1000, "r" * 64)
            for i in range(1000)
        ]
        assert check_in("the largest check-in", NODES[0], jobs) == "work"
    jobs = [job(str(i), longest, "failed", 500) for i in range(200)]
    assert check_in("the largest check-in", NODES[0], jobs) == "work"
    for node in NODES[1:]:
        jobs = [job("before", longest, "succeeded", 1100), job("after", longest, "succeeded", 100)]
        assert check_in("after everything failed", node, jobs) == "work"
    assert check_in("a sick node is found", NODES[0], []) == "drain"

    # All of that is really on the disk.
    server.kill()
    server.wait()
    server = start()
    assert check_in("draining", NODES[0], []) == "drain"
    assert causes() == ["node"] * 200
    assert call("all nodes", admin, "GET", "/nodes")["quarantined_automatically"] == 1
    tallies = call("one node", admin, "GET", f"/nodes/{NODES[0]}")["pipelines"]
    assert tallies[longest]["failed"] == 20_200
    assert len(call("one pipeline", admin, "GET", f"/pipelines/{longest}")["nodes"]) == 1000
    assert len(call("one pipeline", admin, "GET", f"/pipelines?name={longest}")["nodes"]) == 1000

    # A body of nearly 1 MiB has nothing but malformed jobs.
    jobs = [job(str(i).ljust(200, "x"), "p" * 650, "failed", 1) for i in range(1000)]
    answer = call("all malformed", keys[NODES[1]], "POST", "/check-ins", {"running_jobs": 1, "jobs": jobs})
    listed = [(rejection["index"], rejection["id"]) for rejection in answer["rejected_jobs"]]
    assert answer["instruction"] == "work" and listed == [(i, it["id"]) for i, it in enumerate(jobs)]

    # Every node failed 100 jobs of a pipeline long before the window, and 100 in a power cut. Those
    # are in the same stretch as one node's later failures, but they don't shield it.
    call("a power cut", admin, "POST", "/power-cuts", {"from": time_at(99), "until": time_at(90)})
    for node in NODES[2:]:
        jobs = [job(str(i), "flood", "failed", ago) for ago in (9000, 95) for i in range(100)]
        jobs.append(job("old", "flood", "succeeded", 85, length=9900))
        jobs.append(job("new", "flood", "succeeded", 70))
        assert check_in("a flood of failures", node, jobs) == "work"
    jobs = [job(str(i), "flood", "failed", 80) for i in range(200)]
    assert check_in("a sick node is found", NODES[1], jobs) == "drain"
    assert causes() == ["node"] * 200

    # A bad release fails on every node, and on each a job from before it then ends well.
    for node in NODES[3:]:
        jobs = [
            job("bad", "release", "failed", 60),
            job("old", "release", "succeeded", 55, length=900),
            job("new", "release", "succeeded", 40),
        ]
        assert check_in("a bad release", node, jobs) == "work"
    call("make room", admin, "PATCH", "/policy", {"max_quarantined": 3})
    jobs = [job(str(i), "release", "failed", 50) for i in range(200)]
    assert check_in("a bad release", NODES[2], jobs) == "work"
    assert causes() == ["pipeline"] * 200

    # One slow failure runs into the window, from before 300,000 others, and ends before the cut.
    for batch in range(300):
        jobs = [job(f"{batch}-{i}", "slow", "failed", 9000 - batch - i / 1000) for i in range(1000)]
        assert check_in("a flood of failures", NODES[3], jobs) == "work"
    jobs = [
        job("slow", "slow", "failed", 200, length=9700),
        job("old", "slow", "succeeded", 25, length=9990),
    ]
    assert check_in("a flood of failures", NODES[3], jobs) == "work"
    assert check_in("success", NODES[4], [job("new", "slow", "succeeded", 10)]) == "work"
    jobs = [job(str(i), "slow", "failed", 20) for i in range(200)]
    assert check_in("after a flood", NODES[5], jobs) == "work"
    assert causes() == ["pipeline"] * 200

    # Every node is in maintenance at once, across a restart. The two that were quarantined stay so.
    for node in NODES:
        call("maintenance", admin, "POST", f"/nodes/{node}/maintenance")
    server.kill()
    server.wait()
    server = start()
    jobs = [job(str(i).ljust(200, "x"), longest, "failed", 5, "r" * 64) for i in range(1000)]
    assert check_in("the largest check-in", NODES[6], jobs) == "drain"
    listed = call("all nodes", admin, "GET", "/nodes")
    assert [it["status"] for it in listed["nodes"]] == ["in_maintenance"] * 1000
    assert listed["quarantined_automatically"] == listed["slowed"] == 0
    for node in NODES:
        call("maintenance", admin, "DELETE", f"/nodes/{node}/maintenance")
    listed = call("all nodes", admin, "GET", "/nodes")
    assert [it["status"] for it in listed["nodes"]] == ["draining"] * 2 + ["in_service"] * 998
    assert listed["quarantined_automatically"] == 2

    server.terminate()
    assert server.wait(timeout=30) == 0, "the server didn't stop cleanly"
finally:
    server.kill()
    print_slowest()
