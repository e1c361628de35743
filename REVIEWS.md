# Reviews
Bugs 1 to 4, and the gaps 1 and 14, have since been fixed. The other gaps stand, by the owner's decision.

## 2027-01-07, at ae1dcce
Tried through the built server: maintenance with quarantine, probation, retries and restarts; strangers,
researchers and nodes on each other's routes; odd names, times and JSON; pages of tied failures; bad
releases on 3 to 100 nodes; and a million jobs on one node. Twenty nodes also checked in at once through
three kills, and none of 16,905 acknowledged jobs was lost or doubled. There are two bugs.

Each case starts on fresh data, with the default policy, and the nodes a, b and c unless it says otherwise.
Jobs are Ann's. Times are minutes from a moment three hours ago, and a failure takes a second.

### Bug 1: after a bad release in a busy cluster, an idle node can't check in, and holds up the rest
**Input.** There are 30 nodes, n00 to n29. Each reports 200 failures of p, evenly from 0 to 4. All but n00
then report successes of p that take 30 seconds, and begin 256 a minute from 5 to 65, in check-ins of 768.
That's 15,360 each, and 445,440 in all. n00 then sends `{"running_jobs":0,"jobs":[]}`.

**Right answer.** `work`, at once, since p failed everywhere. README.md allows a 422 after 20 seconds, but
says that deciding whether to slow a node takes about 10 ms after an outage, even on 1,000 nodes. The same
input on 40 nodes is answered in 6 ms, and with `pace_minutes` 0 in 33 ms.

**What it did.** It took 20 seconds, and answered 422 `over_cpu`. An empty check-in from n01, sent
meanwhile, waited 10 seconds. After a restart, n00 reported one failure of q, and got the same 422, so that
job wasn't stored and the node still had no instruction. At 128 successes a minute, each check-in took
12 seconds, and the one that n01 waited behind got a 503. It's the same if n00 was in maintenance while
the others worked, which is one way for a node to have no success since the release.

### Bug 2: a retried check-in gets a node quarantined for a reading from its maintenance
**Input.** a's maintenance begins. It sends `{"running_jobs":0,"jobs":[],"readings":{"temperature_c":95}}`
with an `idempotency-key`, and is told to `drain`. The maintenance ends. It sends that request again under
the same key, as it would if the answer had been lost.

**Right answer.** The first answer again, with a still `in_service`. NOTES.md says that a repeated key "gets
the first answer, unless its node is in maintenance", and a no longer is. README.md says that it's safe to
send a check-in again, and that nothing reported in maintenance makes a node a suspect.

**What it did.** It judged the repeat as a new check-in. a became `draining` with the reason `bad_readings`,
and took a place in quarantine. At 40 degrees it was then told to `run_diagnostics`. With one success in
place of the reading, the first answer was `drain` with `new_jobs` 1, and the repeat's was `work` with 0.

### For the owner to decide
Each of these follows a rule or a gap in README.md or NOTES.md, but could hurt a user. All were seen.
1. **A quarantined node can be told to `work`.** a checks in with an `idempotency-key`, is quarantined by
   hand, and repeats the request. It gets its stored `work`, even after a restart. A node that has been
   slowed since gets no pace in the same way. README.md called the opposite proved.
2. **A node in maintenance votes as a healthy one, even with its fans off.** b, in maintenance, and a each
   report 95 degrees and failures of p at 1 to 20. c succeeds from 25 to 30. a is drained, but its failures
   have the cause `pipeline`, and b's are `undecided`, so Ann is told to rerun none. Without the
   maintenance, all 40 have the cause `node`.
3. **Taking a sick node out for maintenance blames its failures on their input.** b and c succeed with four
   pipelines from -30 to 0. a fails 16 two-minute jobs of them in turn, from 1, and its maintenance begins.
   b and c succeed with each from 40 to 50. All 16 have the cause `job`, with no rerun, until a checks in
   after the maintenance. They then have the cause `node`.
4. **Maintenance lets more than the permitted number stay out.** `max_quarantined` is 1. Each node in turn
   reports 95 degrees and is put in maintenance. Once those end, all three are `draining`, two with the
   reason `administrator`, though nobody quarantined them by hand. These are NOTES.md's open questions.
5. **A bad release counts against the nodes that met it, if they're under a third.** That's more than
   NOTES.md's "a node or two". Of 100 nodes, 30 fail p at 1 to 5, and no job of p begun then succeeds. The
   other 70 succeed from 10 to 20. Two are drained and 28 slowed, and all 150 failures have the cause `node`.
6. **So does one that fails everywhere, on a node with a slow clock.** b and c succeed with p from -3 to -1,
   and all three fail it at 1 to 5, but a's clock is ten minutes behind. a is drained.
7. **A fast clock hides a node's failures when quarantine is full.** With `max_quarantined` 0, a reports 200
   failures of three pipelines, two hours ahead. It's told to `work` with no pace, and Ann sees none of them.
8. **Two sick nodes of four aren't stopped, if they get one pipeline.** a and b fail p at 1 to 50, while c and
   d succeed every five minutes. Both are told to `work` with no pace, and no rerun is advised for the 100.
9. **A node at its quota works unjudged.** a fails 1,000,000 jobs, is drained, and passes its tests. Its next
   five successes and 50 failures are all `over_quota`, and it's still told to `work_on_probation`.
10. **A reused login inherits failures.** Once Ann's account is removed, a new `ann` sees her jobs.

## 2027-01-07, a second review, at 1ef0e33
The code is the same, so the two bugs above are still open. This looked elsewhere, through the built server,
and found two more. The cases start as those above do, and the numbers go on from theirs.

These were tried, and went as they should:
- Data from two earlier releases (fb8c88c and d8c0d82), with a node on probation and one part way through its tests.
- A data folder reached through a link. A second server on the same data, and a journal cut short, are refused.
- A sweep of 24,000 old jobs while a node checked in. A build that accepts older jobs wrote them.
- Eight requests at once to register one node, replace its key, or declare overlapping cuts. One of each stood.
- Times in the years 0 and 9999, huge readings and policy values, half a surrogate pair, 400,000 nested
  brackets in a job, the longest cursor, and 999 rejections repeated under an `idempotency-key`.
- 20,000 failures on each of 30 nodes, in an outage and in a cut, and on 8 hot nodes of 30. Each answer took
  under half a second.

### Bug 3: a sick node's failures are blamed on their input if they're reported after it's drained
**Input.** b and c each report a success from 40 to 50 of each of p, q, r and s. a reports 95 degrees and one
job running, and is told to `drain`. In its next check-in, it reports 16 failures of p, q, r and s in turn,
which take two minutes each, one after another from 1 to 33. They're its only jobs. Ann lists her failures.

**Right answer.** All 16 have the cause `node`, with `rerun` true, as they do if they're sent along with the
reading. NOTES.md says that a node is sick "from when it began mostly failing", and README.md that a cause
"can change as more is reported". A node's job records can lag its readings, and a backlog of over 1,000
has to be sent in parts.

**What it did.** All 16 have the cause `job`, with `rerun` false, which tells Ann that the node was working.
That lasts through a restart, and through a's return on probation. It's the same if a is quarantined by hand
in place of the reading. With neither, if a sends the later eight first, it's drained for `failed_jobs`, and
the earlier eight then get `job`. With the earlier eight first, all 16 get `node`.

### Bug 4: a row of failures is blamed on their input if a success ended at the same moment
**Input.** Every job is of p. In one check-in, a reports the success 100 from 0 to 3, the thirty failures 101
to 130 from 1 to 3, and the thirty successes 200 to 229 from 4 to 10. b and c each report a success from 15
to 25. a checks in again, and is told to `work`, since it has recovered. Ann lists her failures.

**Right answer.** All 30 have the cause `node`, with `rerun` true, since a "failed a working pipeline
`failure_margin` times in a row" (README.md). They're in a row whether job 100 is put before or after them.
Such ties are ordinary where a scheduler gives times in whole seconds.

**What it did.** All 30 have the cause `job`, with `rerun` false. All 30 have `node` if job 100 ends a second
earlier or later, or if its id is 900. With five two-minute failures, 101 to 105, that end at 3, 5, 7, 9 and
11, and one success from 12 to 20, job 101 gets `job` and the other four get `node`, though it takes 101 to
make their row of five.

### For the owner to decide
An owner could have wanted each of these, but it could hurt a user. All were seen.

11. **Other people's ordinary failures cover for a dead node.** Four other nodes run five-minute jobs of p for
    Bo, one after another, and take turns to fail one, so three in four succeed. a fails 100 of Ann's, one a
    minute. It's never drained or slowed, and all 100 have the cause `pipeline`, with no rerun. With six others
    that fail one in six, it still isn't stopped, and they're `undecided`. At one in seven of seven, it's drained.
12. **A release that fails on every node can still drain one,** in two ways that don't need a wrong clock.
    - a fails p at 1 to 5. b and c succeed from 20 to 40, and fail a job from 6 to 45. If a checks in between
      those two reports, it's drained. It stays quarantined for `failed_jobs` once all seven failures have the
      cause `pipeline`. That's case 3 of the ticket in fb8c88c, with the reports sent as the jobs end.
    - b and c fail p at 1 to 5, and a at 70 to 74. No job of p succeeds until b's and c's from 80 to 90. a is
      drained, and its five have the cause `node`.
13. **An administrator can't be removed.** Restart with a new `ADMIN_NAME`, and have that one send
    `DELETE /researchers/root`. It gets a 403 `outranked`, as root itself does, and root's token still works.
    No other route shuts out an administrator who has left.
14. **A lost answer can hide a failed test.** a passes a test, misses the answer, and runs it again under the
    only id that it has. It reports a failure, and keeps `clean_tests` 1. So pass, fail, pass, pass ends its
    quarantine, where three in a row are required.
15. **Memory errors are forgotten while quarantine is full.** a reports 50 when there's no room, and 0 at its
    next check-in, since the count starts afresh. It's never tested, even once there's room, and its view has
    no trace of them.
16. **A clock that has gone back to 1970 hides a node's failures, even when there's room.** a reports 200 of
    three pipelines that b and c pass. All are `too_old`, it's told to `work` with no pace, and Ann sees none.
17. **So does a start time of 1970,** as a script might give to a job that never started. a reports 50 such
    failures of a working pipeline, and is told to `work`. A cut from 300 days ago gives them all `power_cut`.
18. **A slow clock lets a node on probation fail unjudged.** Just back, and ten minutes behind, a reports 200
    quick failures of three working pipelines. It's told to `work_on_probation`, with no pace.
