#!/usr/bin/env python3
"""Nodes are still answered when 997 others each run 128 jobs of their pipeline at once."""
from service import ADMIN, call, job, print_slowest, start, time_at

AT_ONCE = 128
keys = {}


def check_in(what, node, jobs):
    if node not in keys:
        keys[node] = call("register", admin, "POST", "/nodes", {"name": node})["key"]
    answer = call(what, keys[node], "POST", "/check-ins", {"running_jobs": 1, "jobs": jobs})
    assert answer["new_jobs"] == len(jobs), answer
    return answer["instruction"]


server = start()
try:
    admin = call("log in", None, "POST", "/login", ADMIN)["token"]
    call("the widest margin", admin, "PATCH", "/policy", {"failure_margin": 20})
    call("a power cut", admin, "POST", "/power-cuts", {"from": time_at(600), "until": time_at(300)})
    for i in range(997):
        jobs = [job("since", pipeline, "succeeded", 100 - n) for n, pipeline in enumerate("pqr")]

        # Two nodes in five then fail p, which is too few for a sample to settle the vote.
        jobs += [job(f"p{n}", "p", "succeeded", 4000 - n, length=1000) for n in range(AT_ONCE)]
        jobs.append(job("next", "p", "failed" if i % 5 < 2 else "succeeded", 3000))

        # The cut kills q and r, though the jobs of r aren't seen to end until it's over.
        jobs += [job(f"q{n}", "q", "failed", 599, length=10 + n) for n in range(AT_ONCE)]
        jobs += [job(f"r{n}", "r", "failed", 290, length=320 + n) for n in range(AT_ONCE)]
        assert check_in("a busy node", f"node-{i}", jobs) == "work"

    jobs = [job(str(n), "p", "failed", 4500 + n) for n in range(200)]
    assert check_in("among older jobs that end well", "on-p", jobs) == "work"

    # All the others pass these, but they're too few. Asking them about each would take too long.
    call("more peers than there are", admin, "PATCH", "/policy", {"min_peers": 1000})
    jobs = [job(str(n), "q", "failed", 200 + n / 10) for n in range(200)]
    assert check_in("a burst that can't count", "on-p", jobs) == "work"
    call("the usual peers", admin, "PATCH", "/policy", {"min_peers": 2})

    for pipeline in "qr":
        jobs = [job(str(n), pipeline, "failed", 200 + n / 10) for n in range(200)]
        assert check_in(f"among lost jobs of {pipeline}", f"on-{pipeline}", jobs) == "drain"
finally:
    server.kill()
    print_slowest()
