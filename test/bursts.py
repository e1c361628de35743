#!/usr/bin/env python3
"""Among 1,000 nodes, many have bursts of 200 failures, which mostly don't slow them."""
from service import job, running

NODES = [f"node-{i:04}" for i in range(1000)]
HOUR = 3600


def pace(what, node, jobs):
    answer = service.check_in(what, node, jobs)
    assert answer["instruction"] == "work", answer
    return answer.get("pace_minutes")


def burst(pipelines, ago):
    return [job(str(i), pipelines[i % len(pipelines)], "failed", ago - i) for i in range(200)]


def succeed(nodes, pipelines, ago):
    for node in nodes:
        assert pace("success", node, [job(p, p, "succeeded", ago) for p in pipelines]) is None


with running(NODES) as service:
    # Four pipelines break together, and the first nodes are slowed until the others fail too.
    succeed(NODES, "abcd", 12 * HOUR + 60)
    paces = [pace("an outage", node, burst("abcd", 12 * HOUR)) for node in NODES]
    assert paces[:400] == [10] * 400 and paces[500:] == [None] * 500
    assert all(pace("after an outage", node, []) is None for node in NODES[:500])

    # No other node has run these pipelines lately, or at all.
    assert pace("no votes", NODES[0], burst("abcd", 9 * HOUR)) is None
    assert pace("no votes", NODES[1], burst([f"{i:0200}" for i in range(200)], 9 * HOUR)) is None

    # Two nodes in five fail one pipeline, which is too few for a sample and too many for it to count.
    sick = [node for i, node in enumerate(NODES) if i % 5 < 2]
    for node in sick:
        assert pace("one pipeline", node, burst("p", 6 * HOUR)) is None
    succeed(sorted(set(NODES) - set(sick)), "pq", 6 * HOUR - 300)
    for node in sick[:5]:
        assert pace("sick nodes cover for each other", node, []) is None

    # With a second pipeline, they're slowed.
    for node in sick[:5]:
        assert pace("two pipelines", node, burst("pq", 6 * HOUR - 400)) == 10
    assert service.as_admin("all nodes", "GET", "/nodes")["slowed"] == 5
    page = service.failures()
    assert [(it["cause"], it["rerun"]) for it in page] == [("undecided", True)] * 200
