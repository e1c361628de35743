# Notes
README.md explains the terms, and has the rules that aren't here.

## Rules that must always hold
1. A pipeline that fails everywhere never counts against a node, whatever else was running at the time.
2. Automatic quarantine never removes more than the permitted number of nodes, counting those with
   wrong clocks.
3. A quarantined node returns to full service only after the required run of consecutive clean tests,
   even when answers are lost.
4. A job that was lost to a declared power cut counts against neither its node nor its pipeline.
5. A job or a test that's reported twice counts once, and one that was acknowledged isn't lost.
6. Researchers see only their own failures, a node speaks only for itself, and only administrators
   change the policy or declare power cuts.
7. A node that keeps failing pipelines which work elsewhere, by the vote in README.md, is drained when
   there's room.
8. Every job in a check-in that's answered is stored or listed as rejected, and a malformed one changes
   neither what becomes of the others nor the node's instruction.
9. One pipeline that fails everywhere is never enough to slow a node, whichever node reports first.
   Jobs lost to a declared power cut never help to slow one.
10. Given the same reports, every node gets the same instruction and status as it would with slowing
    turned off.
11. A working node whose burst meets either condition in README.md is given the pace in that very answer,
    however full quarantine is, unless slowing is turned off. A check-in that repeats its key isn't judged,
    and gets the pace that its node has. A node that's quarantined or in maintenance is never slowed.
12. Once a check-in has left a node slowed, no failure in that burst is ever put down to its job, and
    each that's undecided deserves another run.
13. A node that's quarantined or in maintenance is never told to take jobs, even when it repeats a check-in.
14. Only an administrator begins or ends a maintenance.
15. A sick node's failures aren't blamed on their input just because they were reported while it was
    quarantined.

## Other rules

### Check-ins and their jobs
- A body that isn't JSON in UTF-8 gets a 400 as a whole, even if the bad bytes are inside one job.
- A job that has a field twice is malformed, and if that's its `id`, it's listed without one. Only the
  first thing that's wrong with a job is named.
- A job is rejected if it finished before it began, over a minute from now or over 14 days ago, or if
  its node has 1,000,000 stored. The rest of the check-in still counts.
- Two reports are of the same job if their node, id and finishing time are the same. The first one stands.
- Jobs are judged and listed for 14 days, and removed after 15.
- Of jobs that ended together, the one whose id sorts last is the latest. Ids are ordered as text, so 100
  comes before 99.
- A repeated check-in has the same body as well as the same key. For a day, another body under that key
  gets a 409, even during a maintenance. A repeat has no pace while `pace_minutes` is 0.

### The vote
- "Fails everywhere" is judged by the vote, at the time of each failure. Each node that met a bad release
  votes that the pipeline failed, so among three nodes, one such vote is enough to shield another.
- With over 32 other nodes, a sample of 32 shows that a pipeline is failing if at least 4 failed, and they're
  at least half of its votes. The failure then neither counts nor is a warning. For a row of failures or the
  start of a sickness, any other sample shows that the pipeline wasn't failing, if at least 4 passed.
- If a node's next run to end began after the window, its run just after is the first to end of those
  that this overtook. Of its successes, only the last that it began by the window's end is looked at.
- Only the last successful job that a node began between two failures can make it forget the first.
  The first is the one that ended first, and the job has to end no sooner than it did.
- A failure in the same stretch is within the window if any of its run is that near any of this one.
- A node has no vote on a cause if it was sick as each of its failures in the stretch began or ended.

### Suspects
- A node is judged only when it checks in, and a free place goes to the first suspect that does.
- It's judged by at most 2,000 jobs (200,000 ÷ the nodes, with over 100), found among its latest 10,000
  since it last left quarantine. The count back stops once the failures that don't count are 40 ahead
  of those that do. A node that has recovered by itself is a suspect until its successes catch up.
- A failure is passed over until a job of its pipeline, begun since, has succeeded on another node. So a node
  that has just broken keeps working for as long as that job takes, though it may be slowed. It isn't drained
  for its jobs at all while, in that time, it keeps running over 10,000, or succeeding with half as many as it
  can be judged by.
- Once the runs just before and after a failure put it down to its pipeline, the node's failures of it
  in the window before don't count toward draining it either. They can still help to slow it, since there
  each goes by its own vote. A stretch excuses only the failures that began in it.
- A wrong clock acts in every way as a bad reading does, and neither waits for a vote. No rejection but
  `in_the_future` makes a node a suspect, even if that job was also from the future.
- A suspect that there's no room for stays in service or on probation, and keeps the reason that it became a
  suspect for. A quarantine takes its reason from the check-in that begins it, and keeps it unless it becomes
  a quarantine by hand.

### Quarantine, tests and probation
- Nodes on probation, and those quarantined by hand, don't count toward the permitted number. That number
  can't be lowered below the nodes that do count, so an administrator first takes some of those over by hand.
- Quarantining a node by hand starts its tests again, and doesn't end a maintenance. It isn't a hold: the
  node returns if it passes. A node is never removed, so to retire one, revoke its key as well.
- The clean tests that a node needs are those that the policy requires when it reports its last one. So
  lowering that number frees no node before its next pass.
- A bad reading during testing ends the run and replaces the test, even in a power cut.
- A run of clean tests that was saved without the id of its latest pass is ended by a failure under any id,
  until the next pass.
- Once its last pass has put a node on probation, no test result counts, though it may have missed the answer.
- Only jobs that began after a node's return count toward ending its probation, and not those that were
  first reported during a maintenance.
- A node in maintenance still shows any `reason` or `probation_successes` that it has, and a test that it
  reports counts for nothing.

### Sickness and causes
- A node is sick from its previous check-in, or from when it began mostly failing if that's earlier,
  until it's neither quarantined nor a suspect. That includes any maintenance meanwhile.
- A failure isn't part of "mostly failing" if at least half of the healthy nodes' votes failed too, and
  none passed with a job begun since. But a sickness takes it in if the node's own failures came straight
  after, within the window. Only as many failures are put to that vote as a node can be judged by, and
  earlier ones go the way that most of their pipeline's did.
- A sickness is dated again only for a late failure of the node's own that wasn't lost to a power cut, and
  by the votes and cuts as they then stand. One that began under a release that didn't do so never is.
- A failure that's put down to its pipeline ends the node's failures in a row.
- Failures go to the account with exactly the reported name, even one that's made or remade later.

### Slowing
- A job is within a burst's 14 days, and since the node's return, if it ended then, whenever it began.
- A slowed node is shown as slowed until its next check-in, a quarantine by hand or a maintenance, even if
  it's silent, or `pace_minutes` has been set to 0 meanwhile.

### Power cuts
- A power cut covers the whole center, and may be declared before or after. One that's declared late doesn't
  change when a node was held to be sick, and frees no node that was quarantined for it. That node still
  takes its tests, and holds one of the places meanwhile.
- A bad reading or a wrong clock makes no node a suspect if a cut covers the time of the check-in. The
  rejected job's own time doesn't matter.
- A job that was lost to a cut neither adds to a node's failures in a row nor ends them, though only
  1,000 jobs each way are looked through. Nor does it make a node sick from any earlier.
- A lost job is never a node's run just before or after a failure. If it ended during the cut, that run
  is looked for from the cut's far side, so a job that ended well in between is passed over too.
- Lost jobs take places among the last 200 that a burst is found in, but a success that only they pushed
  out still clears the failures that began no later.
