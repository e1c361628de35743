#!/usr/bin/env python3
"""However many jobs the other nodes have run, and however those ended, a node with a full burst is
answered within a second. The cluster grows past the size at which a sample is asked."""
from service import job, running

BUSY = [f"busy-{i}" for i in range(5)]
FLOOD = 20_000

# What the busy nodes did with the burst's pipeline: how many of them failed during the burst, how
# many then ran a flood of jobs, how those ended, and the minute that the flood began.
HISTORIES = {
    "all mended": (5, 5, "succeeded", 5),
    "one mended": (1, 1, "succeeded", 5),
    "still broken": (5, 5, "failed", 5),
    "working since": (0, 5, "succeeded", 5),
    "working before": (0, 5, "succeeded", -30),
    "mended too late": (5, 5, "succeeded", 70),
    "lost in a cut": (0, 5, "failed", 30),
}


def ago(minute):
    return 3 * 3600 - 60 * minute


with running(BUSY) as service:
    service.set_policy(max_quarantined=0)
    service.cut_power(ago(29), ago(51))

    for what, (hit, flooded, outcome, minute) in HISTORIES.items():
        burst = [job(f"{what} {i}", what, "failed", ago(i / 50)) for i in range(200)]
        flood = [job(f"{what}, {i}", what, outcome, ago(minute + i / 1000)) for i in range(FLOOD)]
        for i, node in enumerate(BUSY):
            jobs = [job(what, what, "succeeded", ago(-1))] + (burst if i < hit else [])
            service.check_in("a busy node", node, jobs)
        for node in BUSY[:flooded]:
            for at in range(0, FLOOD, 1000):
                service.check_in("a busy node", node, flood[at : at + 1000])

        name = what.replace(" ", "-")
        service.register(name)
        service.check_in(what, name, burst)

    for size in [12, 33, 34, 1000]:
        while len(service.keys) < size:
            service.register(f"spare-{len(service.keys)}")
        for what in HISTORIES:
            pace = 10 if what == "working since" else None
            answer = service.check_in(what, what.replace(" ", "-"), [])
            assert (answer["instruction"], answer.get("pace_minutes")) == ("work", pace), (what, size)

    slow = [what for what in HISTORIES if service.slowest[what] >= 1]
    assert not slow, slow
