// Jobs, as nodes report them.
import json { Json, RawJson }
import ./names { Label, Name }

pub type Outcome = succeeded | failed

// One attempt at a job. A job that's run again keeps its id, and has another finishing time.
pub data Job is Json {
  id: Label,
  pipeline: Label,
  researcher: Name,
  outcome: Outcome,
  started_at: Moment,
  finished_at: Moment,
}

// One of a check-in's `jobs`. Any JSON value is read as one, so that it can't spoil the others.
pub type Entry = job(Job) | malformed(Malformed)

// `field` is empty if it's the whole value that's wrong.
pub data Malformed { sent: RawJson, field: Text, complaint: Text }

pub Entry is StandIn {
  fn stand_in(self) -> RawJson {
    match self {
      :job(job) => json.encode_raw(job)
      :malformed(malformed) => malformed.sent
    }
  }

  fn from_stand_in(take sent: RawJson) -> Entry? {
    claim result is not none

    job = json.decode_strict<Job>(sent.text()) catch e {
      return :malformed(Malformed { sent, field: e.path, complaint: "{e.reason}" })
    }

    :job(job)
  }
}

data Identified is Json { id: RawJson }

// Its id, if that's valid. It's picked out first, since a strict reader would stop at the rest.
pub fn Malformed.id(self) -> Label? {
  found = try json.try_decode<Identified>(@sent.text())
  json.decode_strict<Label>(found.id.text()) catch _ { return none }
}

pub fn Malformed.message(self, index: Int) -> Text {
  "jobs[{index}]{if @field.is_empty() { "" } else { "." }}{@field}: {@complaint}"
}

// How long after it has finished a job is still accepted, judged and listed.
pub const max_age = 24h * 14

// It's kept for the longest `Policy.window` more. Otherwise the oldest failures would lose the runs
// that they're compared with, and a broken pipeline could seem to have been working.
pub const retention = max_age + 24h

// How far a node's clock may run ahead. A success from the future would be taken to show that its
// pipeline still works after each failure until then.
pub const clock_tolerance = 1m

// Why a reported job isn't kept.
pub type Problem = malformed | finished_before_start | in_the_future | too_old | over_quota

pub fn Job.time_problem(self, now: Moment) -> Problem? {
  claim (result is none)
    == (@started_at <= @finished_at and now - 24h * 14 <= @finished_at <= now + 1m)

  if @finished_at < @started_at { return :finished_before_start }
  if @finished_at > now + clock_tolerance { return :in_the_future }
  if @finished_at < now - max_age { return :too_old }
  none
}
