# Bad Node or Bad Job

An HTTP service that works out whether failed computations point to a sick machine or a faulty
pipeline. It tells suspect nodes to drain, test themselves and return on probation, and tells
researchers which of their failures deserve another run.

## Running it
Build it with `stet build`, and start it with its first administrator:

    ADMIN_NAME=root ADMIN_PASSWORD='a long password' tmp/main

It listens on `HOST` and `PORT` (127.0.0.1:8080), and keeps its data in the folder `DATA` (data/).
A million stored jobs take about 150 MB of memory.

In this example, n1 fails five jobs of a pipeline that then succeeds on n2 and n3. So n1 is told to
drain, and Ann is told to run the five again.

```sh
api() { curl -s -H "Authorization: Bearer $1" "127.0.0.1:8080$2" ${3:+--json "$3"}; echo; }
field() { sed "s/.*\"$1\":\"\([^\"]*\)\".*/\1/"; }
log_in() { curl -s 127.0.0.1:8080/login --json "{\"name\":\"$1\",\"password\":\"$2\"}" | field token; }
report() {
  now=$(date -u +%FT%TZ)
  api "$1" /check-ins '{"running_jobs":0,"jobs":[{"id":"'$2'","pipeline":"rnaseq",
    "researcher":"ann","outcome":"'$3'","started_at":"'$now'","finished_at":"'$now'"}]}'
}

admin=$(log_in root 'a long password')
api $admin /researchers '{"name":"ann","password":"her first password"}'
n1=$(api $admin /nodes '{"name":"n1"}' | field key)
n2=$(api $admin /nodes '{"name":"n2"}' | field key)
n3=$(api $admin /nodes '{"name":"n3"}' | field key)

for id in 1 2 3 4 5; do report $n1 $id failed; done
report $n2 6 succeeded
report $n3 7 succeeded
api $n1 /check-ins '{"running_jobs":0}'
api $(log_in ann 'her first password') /failures
```

## Routes
Bodies are JSON, times are RFC 3339, and callers send a bearer token or key. The two lists with
pages take `limit` (up to 200), and `from`, which is the previous page's `next`.

| Who | Route | What it does |
|-|-|-|
| Anyone | `POST /login` | Takes `name` and `password`, and returns a `token` |
| Anyone | `GET /healthz` | Says whether the service is up |
| A node | `POST /check-ins` | See below |
| A person | `GET /failures` | Their own failures, latest first, each with a `cause` and `rerun` |
| A person | `POST /password`, `POST /logout` | The first takes `password` and `new_password` |
| Admin | `POST /researchers`, `DELETE /researchers/:name` | The first takes `password`, and as `name` their login on the cluster |
| Admin | `POST /nodes` | Takes `name`, and returns the node's `key`, once. Ten minutes after logging in, it needs your `password` too |
| Admin | `POST`, `DELETE /nodes/:name/key` | Replaces the key in the same way, or revokes it |
| Admin | `POST /nodes/:name/quarantine` | Quarantines a node by hand |
| Admin | `GET /nodes` | Each node's status. One that's working and has a `reason` is a suspect that there's no room for |
| Admin | `GET /nodes/:name`, `GET /pipelines/:name` | The last day's outcomes by pipeline, or by node. Send a slash as %2F |
| Admin | `GET`, `POST /power-cuts`; `PUT`, `DELETE /power-cuts/:id` | A cut has `from`, `until` and an optional `note` |
| Admin | `GET`, `PATCH /policy` | See below |

A node checks in regularly, say each minute, even when it has nothing to report. It's safe to send a
check-in again. Only `running_jobs`, the number of researchers' jobs still on the node, is required.

| Field | What it holds |
|-|-|
| `jobs` | Up to 1,000 finished jobs, as in the example, in a body of up to 1 MiB |
| `readings` | Any of `temperature_c`, `free_disk_mb` and `memory_errors` (uncorrected, since the last check-in) |
| `test` | The result of its diagnostics, as in `{"id":"…","passed":true}` |

The answer has `new_jobs`, `rejected_jobs` with their reasons, and an `instruction`:

| Instruction | The node should |
|-|-|
| `work` | Take jobs |
| `drain` | Take no new jobs, and check in until it has none running |
| `run_diagnostics` | Take no jobs, test itself, and report the result under the answer's `test_id` |
| `work_on_probation` | Take jobs again. Two failures that count are now enough to drain it |

## How it decides
**A pipeline across nodes.** For each failure, every other node that ran the pipeline within
`window_minutes` has one vote. It passes unless its run just before or just after failed too, or it
failed a job in the same *stretch*: a time in which every job of the pipeline that began, on any
node, failed. So a bad release is seen however the jobs from before and after it end. Outside the
stretch, a node's earlier failure is forgotten once a job that it began between the two failures has
succeeded. The failure counts against its node if at least `min_peers` pass, they're more than two
thirds of the votes, and one of them succeeded with a job that began and finished no earlier than
the failed one.

**A node across pipelines.** A node is a suspect if, counting back from its latest job, the failures
that count outnumber its successes by `failure_margin`. So is one with a reading past its limit.
A failed job that overlapped a power cut is left out of both comparisons.

| Policy | Default | |
|-|-|-|
| `max_quarantined` | 2 | The most nodes in automatic quarantine. 0 turns it off |
| `required_clean_tests` | 3 | The clean tests in a row that lead to probation, from 1 to 100 |
| `probation_jobs` | 5 | The successes that then lead to full service, from 1 to 100 |
| `failure_margin` | 5 | From 2 to 20 |
| `min_peers` | 2 | At least 1 |
| `window_minutes` | 60 | From 1 to 1,440 |
| `max_temperature_c`, `min_free_disk_mb`, `max_memory_errors` | 90, 1024, 0 | The limits on readings |

A failure's cause is the first of these that fits. It can change as more is reported.

| Cause | Rerun | |
|-|-|-|
| `power_cut` | Yes | The job overlapped a declared cut |
| `pipeline` | No | It also failed on at least half of the other healthy nodes that ran it |
| `node` | Yes | The node was sick then, or failed a working pipeline `failure_margin` times in a row |
| `job` | No | The node and the pipeline were both working, so look at the job's input |
| `undecided` | No | There's too little to compare it with so far |

## What's proved, and what's tested
Proved, taking the store's word for what it does:
- No route or background job puts more nodes in automatic quarantine than the policy permits. That a
  suspect is quarantined whenever there's room is only tested.
- No route or background job ends a quarantine except into probation, after the required run of
  clean tests. A run grows only by a pass, with good readings, of the test that was asked for, and a
  failed test or a bad reading ends it. That readings are compared with the right limits, and that
  test ids never repeat, are only tested.
- The instruction that's worked out for a node is `work` only if it's in full service, and is `drain`
  or `run_diagnostics` just when it's quarantined.
- A failure doesn't count if every node that voted failed too, or if none has succeeded since.
  Failures that don't count never make up the margin. Finding the votes and the stretches among the
  stored jobs, and leaving out power cuts, are only tested: on examples, against a plain model, and
  on drawn histories of bad releases and sick nodes.
- Outside a power cut, a rerun is never advised for a pipeline that's found to fail elsewhere, and
  otherwise always is for a node that's found to have been sick. Finding those out is only tested.

Checked at every change: a stored job is never altered or removed early, power cuts don't overlap,
and there are at most 1,000 nodes.

Only tested: who may call and see what, that repeats count once, that what's acknowledged survives
crashes and power losses, the length of probation, and speed with 1,000 nodes.
