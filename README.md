# Bad Node or Bad Job

One broken compute node can ruin hundreds of analyses by failing them quickly. This HTTP service works out
whether failed jobs point to a sick machine or a faulty pipeline. Nodes check in with their jobs' outcomes and
their health readings, and the service compares each pipeline across nodes and each node across pipelines.
It slows nodes that fail jobs quickly, and tells suspects to drain, test themselves and return on probation.
Administrators declare power cuts to leave them out, and researchers see which failures deserve another run.

## Running it
Build it, and start it with its first administrator:

```sh
stet build
ADMIN_NAME=root ADMIN_PASSWORD='a long password' tmp/main
```

It listens on `HOST` and `PORT` (127.0.0.1:8080), and keeps its data in the folder `DATA` (data/).

Run this example in a second terminal, while the data is still empty. The node n1 fails five of Ann's jobs,
and their pipeline then succeeds on n2 and n3.

```sh
api() { curl -s -H "Authorization: Bearer $1" "127.0.0.1:8080$2" ${3:+--json "$3"}; echo; }
field() { sed "s/.*\"$1\":\"\([^\"]*\)\".*/\1/"; }
log_in() { curl -s 127.0.0.1:8080/login --json "{\"name\":\"$1\",\"password\":\"$2\"}" | field token; }
report() {
  now=$(date -u +%FT%TZ)
  api "$1" /check-ins '{"running_jobs":0,"jobs":[{"id":"'$2'","pipeline":"rnaseq",
    "researcher":"ann","outcome":"'$3'","started_at":"'$now'","finished_at":"'$now'"}]}'
}

admin=$(log_in root 'a long password')
api $admin /researchers '{"name":"ann","password":"her first password"}'
n1=$(api $admin /nodes '{"name":"n1"}' | field key)
n2=$(api $admin /nodes '{"name":"n2"}' | field key)
n3=$(api $admin /nodes '{"name":"n3"}' | field key)

for id in 1 2 3 4 5; do report $n1 $id failed; done
report $n2 6 succeeded
report $n3 7 succeeded
```

Each of those seven check-ins is told to `work`, since nothing showed at first that the pipeline was sound.
Now something does, so n1 is told to drain when it next checks in.

```sh
api $n1 /check-ins '{"running_jobs":0}'
```
```json
{"instruction":"drain","new_jobs":0,"rejected_jobs":[]}
```

Ann is told that the node was the cause, and to run all five again. Her answer comes on one line, and will
have your own times.

```sh
api $(log_in ann 'her first password') /failures
```
```json
{"failures":[
  {"id":"5","pipeline":"rnaseq","node":"n1","finished_at":"2027-01-08T09:30:00.000Z","cause":"node","rerun":true},
  {"id":"4","pipeline":"rnaseq","node":"n1","finished_at":"2027-01-08T09:30:00.000Z","cause":"node","rerun":true},
  {"id":"3","pipeline":"rnaseq","node":"n1","finished_at":"2027-01-08T09:30:00.000Z","cause":"node","rerun":true},
  {"id":"2","pipeline":"rnaseq","node":"n1","finished_at":"2027-01-08T09:30:00.000Z","cause":"node","rerun":true},
  {"id":"1","pipeline":"rnaseq","node":"n1","finished_at":"2027-01-08T09:30:00.000Z","cause":"node","rerun":true}
]}
```

The rest of this page gives the [routes](#routes), [how it decides](#how-it-decides),
[what's proved](#whats-proved-and-whats-tested) and the [known limits](#known-limits). NOTES.md has the finer rules.

## Routes
Bodies are JSON, times are RFC 3339, and callers send a bearer token or key. The two lists with
pages take `limit` (up to 200), and `from`, which is the previous page's `next`.

| Who | Route | What it does |
|-|-|-|
| Anyone | `POST /login` | Takes `name` and `password`, and returns a `token` |
| Anyone | `GET /healthz` | Says whether the service is up |
| A node | `POST /check-ins` | See [Checking in](#checking-in) |
| A person | `GET /failures` | Their own failures, latest first, each with a `cause` and `rerun` |
| A person | `POST /password`, `POST /logout` | The first takes `password` and `new_password` |
| Admin | `POST /researchers`, `DELETE /researchers/:name` | The first takes `password`, and as `name` their login on the cluster |
| Admin | `POST /nodes` | Takes `name`, and returns the node's `key`, once. Ten minutes after logging in, it needs your `password` too |
| Admin | `POST`, `DELETE /nodes/:name/key` | Replaces the key in the same way, or revokes it |
| Admin | `POST /nodes/:name/quarantine` | Quarantines a node by hand |
| Admin | `POST`, `DELETE /nodes/:name/maintenance` | Begins or ends a node's maintenance. Doing either again changes nothing |
| Admin | `GET /nodes` | Each node's status. One that's working and has a `reason` is a suspect that there's no room for. `slowed` counts those that have `slowed_since` |
| Admin | `GET /nodes/:name`, `GET /pipelines/:name` | The last day's outcomes by pipeline, or by node. Send a slash as %2F |
| Admin | `GET /pipelines?name=…` | The same for any pipeline, even one such as ./main.nf, which a path can't hold |
| Admin | `GET`, `POST /power-cuts`; `PUT`, `DELETE /power-cuts/:id` | A cut has `from`, `until` and an optional `note`. Cuts can't overlap |
| Admin | `GET`, `PATCH /policy` | See [The policy](#the-policy) |

## Checking in
A node checks in regularly, say each minute, even when it has nothing to report. Only `running_jobs`,
the number of researchers' jobs still on the node, is required.

| Field | What it holds |
|-|-|
| `jobs` | Up to 1,000 finished jobs, as in the example, in a body of up to 1 MiB |
| `readings` | Any of `temperature_c`, `free_disk_mb` and `memory_errors` (uncorrected, since the last check-in) |
| `test` | The result of its diagnostics, as in `{"id":"…","passed":true}` |

A job's `id` and `pipeline` have 1 to 200 bytes. Its `researcher` has up to 64 letters, digits, dots,
dashes or underscores. A malformed job is rejected alone, though it counts toward the 1,000. It's listed
with the reason `malformed`, its `index` from 0, a `message` that names the field, and its `id` if that's
valid. If anything else is malformed, or the body isn't JSON, the whole check-in gets a 400.
Once a node has had a job rejected, for any reason, both views of it have `rejected_at`, which is the
time of the latest such check-in.

The answer has `new_jobs`, `rejected_jobs` with their reasons, and an `instruction`:

| Instruction | The node should |
|-|-|
| `work` | Take jobs |
| `drain` | Take no new jobs, and keep checking in |
| `run_diagnostics` | Take no jobs, test itself, and report the result under the answer's `test_id` |
| `work_on_probation` | Take jobs again. Two failures that count are now enough to drain it |

A node is *quarantined* from when it's made to drain, as a suspect or by hand, until it has passed its tests.
One that misses the answer to a pass may test itself again under the same id. So a failure under the id
of the latest pass in its present run ends that run and replaces the test, as any failed test does. Every
other result under an old id counts for nothing.

A slowed node's answer also has `pace_minutes`, and it should start at most one job in that many minutes.
Both views of it have `slowed_since`, the time of the check-in that began its present slowing.

Give each check-in a new `idempotency-key` header, and send it again under that key if its answer is lost.
A repeat changes nothing. It gets the first answer's `new_jobs` and `rejected_jobs`, with the `instruction`,
`test_id` and `pace_minutes` that fit the node now. Every key is known for a day, and a node's latest 1,000
for good. Without a key, a repeat's jobs and test still count once, but its readings are judged afresh.

## Maintenance
A node in maintenance is told to `drain` at every check-in, even when it's idle, until an administrator
ends the maintenance. Both views show the status `in_maintenance`, and `maintenance_since`. Its jobs are
stored, and vote and get causes as usual, but it isn't judged: nothing that it reports makes it a
suspect, or clears one. It isn't slowed, and takes no place in quarantine, so any number may be out.

It then goes straight back into service, or on with its probation from the successes that it had. Its
next check-in is judged as usual, on its jobs from before and during the maintenance too.

Maintenance is no way out of quarantine. A node that was quarantined, before or during it, goes back to
`draining` and takes all of its tests. If it needs a place in automatic quarantine and none is left, it's
quarantined by hand instead, with the reason `administrator`.

## How it decides
**A pipeline across nodes.** For each failure, every other node that ran the pipeline within
`window_minutes` has one vote. It passes unless its run just before or just after failed too, or it
failed a job in the same *stretch*: a time in which every job of the pipeline that began, on any
node, failed. So a bad release is seen however the jobs from before and after it end. Outside the
stretch, a node's earlier failure is forgotten once a job that it began between the two failures has
succeeded. The failure counts against its node if at least `min_peers` pass, they're more than two
thirds of the votes, and one of them succeeded with a job that began and finished no earlier than
the failed one.

**A node across pipelines.** A node is a suspect if, counting back from its latest job, the failures
that count outnumber its successes by `failure_margin`. So is one with a reading past its limit, or
with a *wrong clock*, which means that its check-in has a job rejected as `in_the_future`. Its `reason`
is the first of `bad_readings`, `wrong_clock` and `failed_jobs` that fits.

A failed job that overlapped a power cut is left out of both comparisons.

**Late reports.** A suspect or a quarantined node is *sick* from when it began mostly failing. Jobs that
ended before it was found sick, and are reported while it still is, date that as if they'd been known
then. The date only moves earlier, and never into an earlier spell of sickness. Jobs sent during a
maintenance count from the first check-in afterward. The check-in at which a node recovers is its last
chance: jobs sent after that come too late, and their failures may get the cause `job`.

**Slowing.** Take the last 200 of a node's jobs to end, within 14 days and since it last left
quarantine. Its *burst* is the failures among them that lasted at most `quick_seconds`, weren't lost to
a power cut, and began later than every success among them began. One of those is a *warning* if more
nodes pass than fail in its vote, which takes neither `min_peers` nor a success begun since. Each
check-in decides afresh, once the node's new status is settled. A node in service or on probation is
slowed just when either of these holds, with two in place of `failure_margin` on probation:
- At least `failure_margin` warnings remain, whichever one pipeline is left out.
- At least `failure_margin` of its burst count against it.

Any quarantine or maintenance ends a slowing at once. Slowing is a precaution: it takes no place in
quarantine, makes no node a suspect or sick, and changes no vote. Any number of nodes may be slowed. It
has three limits:
- When several pipelines break together, the first nodes to report may be slowed until others fail too.
- A node that's given only one pipeline still waits for a success elsewhere.
- A slowed node may take longer to be drained, since it fails fewer jobs.

**Causes.** A failure's cause is the first of these that fits. It can change as more is reported.

| Cause | Rerun | |
|-|-|-|
| `power_cut` | Yes | The job overlapped a declared cut |
| `pipeline` | No | It also failed on at least half of the other healthy nodes that ran it |
| `node` | Yes | The node was sick then, or failed a working pipeline `failure_margin` times in a row |
| `job` | No | The node and the pipeline were both working, so look at the job's input |
| `undecided` | No | There's too little to compare it with so far |

A row follows the order in which jobs ended, and among those that ended together, the order of their ids.

Once a check-in has left a node slowed, each failure in that burst has the cause `node` in place of
`job`, and deserves a rerun while it's `undecided`. That's for good, even after the node recovers.

## The policy
An administrator changes any of these with `PATCH /policy`, which keeps those that are left out.

| Policy | Default | |
|-|-|-|
| `max_quarantined` | 2 | The most nodes in automatic quarantine. 0 turns it off |
| `required_clean_tests` | 3 | The clean tests in a row that lead to probation, from 1 to 100 |
| `probation_jobs` | 5 | The successes that then lead to full service, from 1 to 100 |
| `failure_margin` | 5 | From 2 to 20 |
| `min_peers` | 2 | At least 1 |
| `window_minutes` | 60 | From 1 to 1,440 |
| `pace_minutes` | 10 | From 0 to 60. 0 slows nobody |
| `quick_seconds` | 60 | From 1 to 3,600 |
| `max_temperature_c`, `min_free_disk_mb`, `max_memory_errors` | 90, 1024, 0 | The limits on readings |

## What's proved, and what's tested
`stet prove --thorough` checks the proofs, and `stet test --thorough --scripts` runs the tests. In short,
SPEC.md's three rules stand like this:

- **A pipeline that fails everywhere never counts against a node.** It's proved that a node is drained for its
  jobs only if it has enough failures of pipelines that weren't failing everywhere. That goes by the jobs
  reported so far, so it doesn't cover every bad release, as the [known limits](#known-limits) show.
- **Automatic quarantine never removes more than the permitted number of nodes.** That's proved of every route
  and background job. Nodes in maintenance, and those that lose their place during one, aren't counted.
- **A quarantined node returns to full service only after the required run of consecutive clean tests.** It's
  proved that no route or background job ends a quarantine before that run is complete. That no series of lost
  answers hides a failed test from a node that's still testing is only tested.

It's only tested that the service does find a node that keeps failing, that it dates the sickness rightly,
and that what it has saved survives a crash or a power loss.

### What the proofs assume
The proofs take the store's word for what it does, and the server library's for who a caller is. They're about
calls that finish, so they don't rule out a panic or running out of CPU time. It's only tested that the routes
pass on reports, instructions and causes unchanged.

Below, a check-in means one that doesn't repeat its key, and a *working* node is neither quarantined nor in
maintenance. A pipeline *fails everywhere* unless some other node succeeded within the window with a job begun
no earlier, and failed nothing within the window in the same stretch, outside a power cut. So the proofs don't
cover a bad release that even one such node escaped.

### Draining
- It's proved that a working node is told to drain just when there's room, and it either has a bad reading or a
  wrong clock outside a power cut, or is found to have failed too often. It's found so only if it has
  `failure_margin` stored failures (two on probation), outside any cut, whose pipelines weren't failing
  everywhere. A vote finds that a pipeline works if enough nodes voted, all passed, and each has succeeded since.
- It's only tested that the search finds those votes, and that the failures are recent, outnumber the node's
  successes, and each take `min_peers` and over two thirds of the votes. So are the limits on readings, and
  which reason a suspect is given.

### Tests and probation
- It's proved that a quarantine ends only in probation. A run of clean tests grows only by a pass of the test
  that was asked for, with good readings and no wrong clock. A failed test, a failure under the id of the latest
  pass, a bad reading, a wrong clock or beginning a maintenance ends it. A node is told to `work` only if it's in
  full service, and to `drain` or `run_diagnostics` just when it's quarantined or in maintenance.
- It's only tested which successes count toward ending a probation.

### Causes and reruns
- It's proved that a failure has the cause `power_cut` just when it overlapped a declared cut. A node votes
  against a pipeline, and a pipeline is blamed, only for a failure within the window and outside any cut. A
  failure whose pipeline fails everywhere is never put down to its job, nor to its node unless that was held to
  be sick then. Outside a cut, a rerun is never advised for a pipeline that's found to fail elsewhere, and
  otherwise always is for a node that's found to have been sick.
- It's only tested that a bad release gets the cause `pipeline`, that lost jobs hide no other run from a vote,
  and that neither adds to a node's failures in a row or makes it sick from any earlier. So is when a node was
  sick, including that backlogs of up to 9,000 jobs, in any order, date it as if they'd come in time.

### Slowing
- It's proved that a node is given a pace only if it has `failure_margin` quick failures (two on probation)
  outside any power cut. Either that many remain when any one pipeline is left out, or that many are of
  pipelines that weren't failing everywhere.
- It's proved that an answer has the policy's pace just when slowing is on, the check-in leaves the node working,
  and its burst is found to meet a condition. The node is then saved as slowed, since the check-in that began
  it. No route or background job leaves a node slowed that isn't working.
- It's proved that deciding on a slowing changes nothing, except to record the burst that was found. A recorded
  failure is remembered until it's 15 days old, and is never put down to its job. An undecided failure deserves
  a rerun just when it's recorded.
- It's only tested that the right burst and warnings are found, that a burst which meets a condition is seen to,
  and that lost jobs don't help by hiding a success. It's also only tested that nodes get the same instructions
  and statuses with slowing turned off.

### Maintenance
- It's proved that a node in maintenance is told to `drain`, with no test or pace, whatever it reports. Its
  check-in changes neither the status that it will go back to nor when it was sick, and no check-in begins or
  ends a maintenance. Beginning or ending one changes nothing but that node, and not when it was sick. A node
  that isn't quarantined goes back to the status and probation successes that it had.
- That only an administrator begins or ends a maintenance is checked at every change.

### Stored jobs and repeats
- It's proved that a check-in is answered only after the store has saved it. Once the body has been read, each
  entry is stored or listed as rejected. Only well-formed jobs are stored, and one of those is left out only for
  its own times or the quota. No route or background job alters a stored job, or removes one before it's 15
  days old.
- It's proved that a job that's stored already changes no row and isn't counted as new, and that a probation
  moves on by no more than the new jobs. A clean test counts only under the id that the node was given, and that
  id is then replaced. An answer that's made from a node that isn't working never tells it to take jobs.
- It's only tested that a check-in which repeats its key changes nothing and is answered from the node as it is
  now, and that new test ids never repeat. So are reading the body, what a rejection says, and that a malformed
  entry leaves the instruction as it would have been.
- That power cuts never overlap, and that there are at most 1,000 nodes, is checked at every change.

### Who may do and see what
- It's proved that every route needs an administrator, except to log in or out, change a password, check in, list
  failures and ask `/healthz`. A check-in is made for the node whose key was sent, and changes no other node, nor
  the policy or a cut. Each failure in a list was reported under the name of the caller's account.
- That only administrators change the policy or a cut is also checked at every change.
- It's only tested that researchers aren't taken for administrators, that a node's key does nothing else, that a
  list leaves nothing out, and that no cursor, cause or refusal tells a researcher another's job id or name.
  Causes do reflect how others' jobs ended. What administrators see is only tested too.

### How the rest is tested
Drains, slowings, instructions, times of sickness and causes are compared with a plain model, which has to give
exactly the same answers on drawn histories of 1 to 45 nodes, with maintenances. The model leaves out
quarantines by hand, a policy that changes, a job's age, and the limits of 200 to 10,000 jobs on a search.

The scripts in test/ try the built server on 1,000 nodes with 128 jobs at once or with full bursts, a million
jobs on one node, full bursts in busy clusters of 12 to 1,000 nodes, and backlogs of 120,000 late jobs.

## Known limits
**A healthy node can be blamed.**
- A bad release that's mended within the window counts against the nodes that met it, if they're under a
  third of those that vote. That can be 30 nodes of 100, since they can't be told from sick ones. A batch of
  bad inputs that lands on one node can count against it too.
- A release that fails on every node can still drain one that checks in before the others' slow failures are
  reported, or that failed more than a window after they did. It stays quarantined even if the causes change.
- Such a release can also drain a node whose clock is slow, since its failures seem to come before the
  others' last successes.

**A sick node can keep working.**
- Sick nodes cover for each other for as long as they make up a third of a node's peers, or half of a sample
  of them. So 1 of 4 or 3 of 10 are drained for their jobs, but 2 of 4 or 4 of 10 aren't. If they get only one
  pipeline, they aren't slowed either, and no rerun is advised. Bad readings, wrong clocks and administrators
  still drain them.
- Other people's ordinary failures can cover for a dead node in the same way, as when four other nodes take
  turns to fail a job. Its failures are then `pipeline` or `undecided`, with no rerun.
- Memory errors that are reported while quarantine is full are forgotten at the node's next check-in, so it's
  never tested for them.
- While quarantine is full, a node whose clock is ahead works at full pace. Its failures are rejected as
  `in_the_future`, so researchers don't see them.
- A clock that's over 14 days behind hides a node's failures even when there's room, since they're `too_old`.
- Failures with a start time of 1970, which a script might give to jobs that never started, may neither drain
  nor slow their node. Any power cut since then gives them the cause `power_cut`.
- A node that comes back on probation with a slow clock isn't judged by the jobs that seem to have ended
  before its return.
- A node that has its quota of 1,000,000 jobs stored isn't judged by any more, since they're `over_quota`.

**Maintenance can mislead.**
- A node in maintenance votes as a healthy one whatever its readings are, unless it's already held to be
  sick. So its failures can get a sick node's put down to the pipeline, with no rerun.
- If a sick node is taken out for maintenance before it's found sick, its failures can have the cause `job`
  until its first check-in afterward.
- A quarantined node gives up its place during a maintenance, and stays quarantined afterward. So more nodes
  than `max_quarantined` can be out, though nobody quarantined one by hand.

**An administrator can't be removed,** even by another. No route shuts out one who has left.

**A very large cluster can be slow.** All other writes wait while a check-in is judged.
- Judging a failing node takes longer the more jobs of its pipeline run at once. With 128 on each of 1,000 nodes,
  its check-in can take 8 seconds, and a researcher has to ask for short pages.
- When 400 of 1,000 nodes had each failed 990 jobs in a row, one round of check-ins took 105 seconds, and
  deciding whether to slow them adds about half as much again. After an outage on 1,000 nodes, that decision
  takes about 10 ms a check-in.
- A sick node's backlog of late jobs is usually taken as fast as they can be stored. If few of them count against
  it, as after a bad release, each check-in searches them again, in about 0.3 seconds on 100 nodes.
- A check-in that needs over 20 seconds gets a 422. Setting `pace_minutes` to 0 spares it the decision on slowing.
- A million stored jobs take about 150 MB of memory.
