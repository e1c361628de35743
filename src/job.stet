// Jobs, as nodes report them.
import json { Json }
import ./names { Label, Name }

pub type Outcome = succeeded | failed

// One attempt at a job. A job that's run again keeps its id, and has another finishing time.
pub data Job is Json {
  id: Label,
  pipeline: Label,
  researcher: Name,
  outcome: Outcome,
  started_at: Moment,
  finished_at: Moment,
}

// How long a job is kept after it has finished.
pub const retention = 24h * 14

// How far a node's clock may run ahead. A success from the future would be taken to show that its
// pipeline still works after each failure until then.
pub const clock_tolerance = 1m

pub type TimeProblem = finished_before_start | in_the_future | too_old

pub fn Job.time_problem(self, now: Moment) -> TimeProblem? {
  if @finished_at < @started_at { return :finished_before_start }
  if @finished_at > now + clock_tolerance { return :in_the_future }
  if @finished_at < now - retention { return :too_old }
  none
}
