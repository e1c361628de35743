# Notes

## Open questions
SPEC.md is a brief, so these are decided here until the owner says otherwise.

- **What does "fails everywhere" mean?** It's judged at the time of each failure, with one vote for
  each other node. A failure counts against its node only if the pipeline was working on more than
  two thirds of the others, and has since succeeded on one of them. So a sick node that alone runs a
  pipeline is caught only by its health readings.
- **May the permitted number be lowered below the nodes that are already out?** No, since either
  rule 2 or rule 3 would break. An administrator first takes some of those quarantines over.
- **Does a power cut that's declared late free a node that was quarantined for it?** No. Rule 3 has
  no exceptions, so the node still takes its tests.

## Rules that must always hold
1. A pipeline that fails everywhere never counts against a node.
2. Automatic quarantine never removes more than the permitted number of nodes.
3. A quarantined node returns to full service only after the required run of consecutive clean tests.
4. A job that was lost to a declared power cut counts against neither its node nor its pipeline.
5. A job or a test that's reported twice counts once, and one that was acknowledged isn't lost.
6. Researchers see only their own failures, a node speaks only for itself, and only administrators
   change the policy or declare power cuts.
