# Reviews

## 2027-01-07, at ae1dcce
Tried through the built server: maintenance with quarantine, probation, retries and restarts; strangers,
researchers and nodes on each other's routes; odd names, times and JSON; pages of tied failures; bad
releases on 3 to 100 nodes; and a million jobs on one node. Twenty nodes also checked in at once through
three kills, and none of 16,905 acknowledged jobs was lost or doubled. There are two bugs.

Each case starts on fresh data, with the default policy, and the nodes a, b and c unless it says otherwise.
Jobs are Ann's. Times are minutes from a moment three hours ago, and a failure takes a second.

### Bug 1: after a bad release in a busy cluster, an idle node can't check in, and holds up the rest
**Input.** There are 30 nodes, n00 to n29. Each reports 200 failures of p, evenly from 0 to 4. All but n00
then report successes of p that take 30 seconds, and begin 256 a minute from 5 to 65, in check-ins of 768.
That's 15,360 each, and 445,440 in all. n00 then sends `{"running_jobs":0,"jobs":[]}`.

**Right answer.** `work`, at once, since p failed everywhere. README.md allows a 422 after 20 seconds, but
says that deciding whether to slow a node takes about 10 ms after an outage, even on 1,000 nodes. The same
input on 40 nodes is answered in 6 ms, and with `pace_minutes` 0 in 33 ms.

**What it did.** It took 20 seconds, and answered 422 `over_cpu`. An empty check-in from n01, sent
meanwhile, waited 10 seconds. After a restart, n00 reported one failure of q, and got the same 422, so that
job wasn't stored and the node still had no instruction. At 128 successes a minute, each check-in took
12 seconds, and the one that n01 waited behind got a 503. It's the same if n00 was in maintenance while
the others worked, which is one way for a node to have no success since the release.

### Bug 2: a retried check-in gets a node quarantined for a reading from its maintenance
**Input.** a's maintenance begins. It sends `{"running_jobs":0,"jobs":[],"readings":{"temperature_c":95}}`
with an `idempotency-key`, and is told to `drain`. The maintenance ends. It sends that request again under
the same key, as it would if the answer had been lost.

**Right answer.** The first answer again, with a still `in_service`. NOTES.md says that a repeated key "gets
the first answer, unless its node is in maintenance", and a no longer is. README.md says that it's safe to
send a check-in again, and that nothing reported in maintenance makes a node a suspect.

**What it did.** It judged the repeat as a new check-in. a became `draining` with the reason `bad_readings`,
and took a place in quarantine. At 40 degrees it was then told to `run_diagnostics`. With one success in
place of the reading, the first answer was `drain` with `new_jobs` 1, and the repeat's was `work` with 0.

### For the owner to decide
Each of these follows a rule or a gap in README.md or NOTES.md, but could hurt a user. All were seen.
1. **A quarantined node can be told to `work`.** a checks in with an `idempotency-key`, is quarantined by
   hand, and repeats the request. It gets its stored `work`, even after a restart. A node that has been
   slowed since gets no pace in the same way. README.md called the opposite proved.
2. **A node in maintenance votes as a healthy one, even with its fans off.** b, in maintenance, and a each
   report 95 degrees and failures of p at 1 to 20. c succeeds from 25 to 30. a is drained, but its failures
   have the cause `pipeline`, and b's are `undecided`, so Ann is told to rerun none. Without the
   maintenance, all 40 have the cause `node`.
3. **Taking a sick node out for maintenance blames its failures on their input.** b and c succeed with four
   pipelines from -30 to 0. a fails 16 two-minute jobs of them in turn, from 1, and its maintenance begins.
   b and c succeed with each from 40 to 50. All 16 have the cause `job`, with no rerun, until a checks in
   after the maintenance. They then have the cause `node`.
4. **Maintenance lets more than the permitted number stay out.** `max_quarantined` is 1. Each node in turn
   reports 95 degrees and is put in maintenance. Once those end, all three are `draining`, two with the
   reason `administrator`, though nobody quarantined them by hand. These are NOTES.md's open questions.
5. **A bad release counts against the nodes that met it, if they're under a third.** That's more than
   NOTES.md's "a node or two". Of 100 nodes, 30 fail p at 1 to 5, and no job of p begun then succeeds. The
   other 70 succeed from 10 to 20. Two are drained and 28 slowed, and all 150 failures have the cause `node`.
6. **So does one that fails everywhere, on a node with a slow clock.** b and c succeed with p from -3 to -1,
   and all three fail it at 1 to 5, but a's clock is ten minutes behind. a is drained.
7. **A fast clock hides a node's failures when quarantine is full.** With `max_quarantined` 0, a reports 200
   failures of three pipelines, two hours ahead. It's told to `work` with no pace, and Ann sees none of them.
8. **Two sick nodes of four aren't stopped, if they get one pipeline.** a and b fail p at 1 to 50, while c and
   d succeed every five minutes. Both are told to `work` with no pace, and no rerun is advised for the 100.
9. **A node at its quota works unjudged.** a fails 1,000,000 jobs, is drained, and passes its tests. Its next
   five successes and 50 failures are all `over_quota`, and it's still told to `work_on_probation`.
10. **A reused login inherits failures.** Once Ann's account is removed, a new `ann` sees her jobs.
