#!/usr/bin/env python3
"""A power cut kills 24 running jobs on each of 999 nodes, and another node doesn't recover."""
from service import job, running

with running() as service:
    service.cut_power(600, 300)

    # They began before the cut, so each has to be looked at for every failure in their stretch.
    jobs = [job(str(i), "p", "failed", 599, length=10 + 10 * i) for i in range(24)]
    jobs.append(job("new", "p", "succeeded", 100))
    for i in range(999):
        service.register(f"node-{i}")
        assert service.instruction("lost jobs", f"node-{i}", jobs) == "work"

    service.register("sick")
    jobs = [job(str(i), "p", "failed", 200 + i) for i in range(20)]
    assert service.instruction("a sick node is found", "sick", jobs) == "drain"
