#!/usr/bin/env python3
"""A power cut kills 24 running jobs on each of 999 nodes, and another node doesn't recover."""
from service import ADMIN, call, job, print_slowest, start, time_at


def check_in(what, node, jobs):
    key = call("register", admin, "POST", "/nodes", {"name": node})["key"]
    return call(what, key, "POST", "/check-ins", {"running_jobs": 1, "jobs": jobs})["instruction"]


server = start()
try:
    admin = call("log in", None, "POST", "/login", ADMIN)["token"]
    call("a power cut", admin, "POST", "/power-cuts", {"from": time_at(600), "until": time_at(300)})

    # They began before the cut, so each has to be looked at for every failure in their stretch.
    jobs = [job(str(i), "p", "failed", 599, length=10 + 10 * i) for i in range(24)]
    jobs.append(job("new", "p", "succeeded", 100))
    for i in range(999):
        assert check_in("lost jobs", f"node-{i}", jobs) == "work"

    jobs = [job(str(i), "p", "failed", 200 + i) for i in range(20)]
    assert check_in("a sick node is found", "sick", jobs) == "drain"
finally:
    server.kill()
    print_slowest()
