#!/usr/bin/env python3
"""A node that has failed its whole quota of jobs, among power cuts, is still drained."""
from service import job, running

DAY = 86_400

with running(["n1"]) as service:
    for ago in range(-DAY // 2, 14 * DAY, DAY):
        service.cut_power(ago + 3600, ago)

    for batch in range(1000):
        jobs = [job(f"{batch}-{i}", "p", "failed", 9000 - batch - i / 1000) for i in range(1000)]
        service.check_in("a flood of failures", "n1", jobs)

    # The search for the start of its spell goes back through all of them.
    jobs = [job("one more", "p", "failed", 1)]
    answer = service.check_in("a bad reading", "n1", jobs, rejected=1, readings={"memory_errors": 1})
    assert answer["instruction"] == "drain", answer
    assert answer["rejected_jobs"] == [{"id": "one more", "reason": "over_quota"}], answer
