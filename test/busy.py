#!/usr/bin/env python3
"""However many jobs the other nodes have run, and however those ended, a node with a full burst is
answered within a second. The cluster grows past the size at which a sample is asked."""
from service import ADMIN, call, job, print_slowest, slowest, start, time_at

BUSY = [f"busy-{i}" for i in range(5)]
FLOOD = 20_000
keys = {}

# What the busy nodes did with the burst's pipeline: how many of them failed during the burst, how
# many then ran a flood of jobs, how those ended, and the minute that the flood began.
HISTORIES = {
    "all mended": (5, 5, "succeeded", 5),
    "one mended": (1, 1, "succeeded", 5),
    "still broken": (5, 5, "failed", 5),
    "working since": (0, 5, "succeeded", 5),
    "working before": (0, 5, "succeeded", -30),
    "mended too late": (5, 5, "succeeded", 70),
    "lost in a cut": (0, 5, "failed", 30),
}


def ago(minute):
    return 3 * 3600 - 60 * minute


def register(node):
    keys[node] = call("register", admin, "POST", "/nodes", {"name": node})["key"]


def check_in(what, node, jobs):
    answer = call(what, keys[node], "POST", "/check-ins", {"running_jobs": 1, "jobs": jobs})
    assert answer["new_jobs"] == len(jobs), answer
    return answer["instruction"], answer.get("pace_minutes")


server = start()
try:
    admin = call("log in", None, "POST", "/login", ADMIN)["token"]
    call("no quarantine", admin, "PATCH", "/policy", {"max_quarantined": 0})
    call("a power cut", admin, "POST", "/power-cuts", {"from": time_at(ago(29)), "until": time_at(ago(51))})
    for node in BUSY:
        register(node)

    for what, (hit, flooded, outcome, minute) in HISTORIES.items():
        burst = [job(f"{what} {i}", what, "failed", ago(i / 50)) for i in range(200)]
        flood = [job(f"{what}, {i}", what, outcome, ago(minute + i / 1000)) for i in range(FLOOD)]
        for i, node in enumerate(BUSY):
            jobs = [job(what, what, "succeeded", ago(-1))] + (burst if i < hit else [])
            check_in("a busy node", node, jobs)
        for node in BUSY[:flooded]:
            for at in range(0, FLOOD, 1000):
                check_in("a busy node", node, flood[at : at + 1000])

        name = what.replace(" ", "-")
        register(name)
        check_in(what, name, burst)

    for size in [12, 33, 34, 1000]:
        while len(keys) < size:
            register(f"spare-{len(keys)}")
        for what in HISTORIES:
            pace = 10 if what == "working since" else None
            assert check_in(what, what.replace(" ", "-"), []) == ("work", pace), (what, size)

    slow = [what for what in HISTORIES if slowest[what] >= 1]
    assert not slow, slow
finally:
    server.kill()
    print_slowest()
