#!/usr/bin/env python3
"""Nodes are still answered when 997 others each run 128 jobs of their pipeline at once."""
from service import job, running

AT_ONCE = 128

with running() as service:
    service.set_policy(failure_margin=20)
    service.cut_power(600, 300)
    for i in range(997):
        service.register(f"node-{i}")
        jobs = [job("since", pipeline, "succeeded", 100 - n) for n, pipeline in enumerate("pqr")]

        # Two nodes in five then fail p, which is too few for a sample to settle the vote.
        jobs += [job(f"p{n}", "p", "succeeded", 4000 - n, length=1000) for n in range(AT_ONCE)]
        jobs.append(job("next", "p", "failed" if i % 5 < 2 else "succeeded", 3000))

        # The cut kills q and r, though the jobs of r aren't seen to end until it's over.
        jobs += [job(f"q{n}", "q", "failed", 599, length=10 + n) for n in range(AT_ONCE)]
        jobs += [job(f"r{n}", "r", "failed", 290, length=320 + n) for n in range(AT_ONCE)]
        assert service.instruction("a busy node", f"node-{i}", jobs) == "work"

    service.register("on-p")
    jobs = [job(str(n), "p", "failed", 4500 + n) for n in range(200)]
    assert service.instruction("among older jobs that end well", "on-p", jobs) == "work"

    # All the others pass these, but they're too few. Asking them about each would take too long.
    service.set_policy(min_peers=1000)
    jobs = [job(str(n), "q", "failed", 200 + n / 10) for n in range(200)]
    assert service.instruction("a burst that can't count", "on-p", jobs) == "work"
    service.set_policy(min_peers=2)

    for pipeline in "qr":
        service.register(f"on-{pipeline}")
        jobs = [job(str(n), pipeline, "failed", 200 + n / 10) for n in range(200)]
        assert service.instruction(f"among lost jobs of {pipeline}", f"on-{pipeline}", jobs) == "drain"
