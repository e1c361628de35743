// Finds a pipeline's runs by when they began. A proof can follow a range of an index
// only if its keys have two parts, so `series` and `place` each join several.
part of state

// Names one pipeline's runs on one node that had one outcome.
fn series(outcome: Outcome, pipeline: Str, node: Str) -> Text {
  "{outcome.name} {node.size} {node}{pipeline}"
}

proof fn series_are_apart(outcome: Outcome, pipeline: Str, node: Str, key: RunKey, run: Run) {
  claim if series(outcome, pipeline, node) == series(run.outcome, run.pipeline, key.0) {
    outcome == run.outcome and pipeline == run.pipeline and node == key.0
  }
}

// The row at `key`, if it's a run of the pipeline on the node, with this outcome.
pub spec fn State.run_at(self, key: RunKey, outcome: Outcome, pipeline: Str, node: Str) -> Run? {
  run = try @runs.row(key)
  if run.outcome == outcome and run.pipeline == pipeline and key.0 == node { run } else { none }
}

// Of one pipeline's runs on one node that had this outcome, the last few that began before `time`,
// last begun first.
pub fn State.last_begun(
  self,
  outcome: Outcome,
  pipeline: Str,
  node: Str,
  time: Moment,
  most: Int,
) -> List<(RunKey, Run)> {
  require 1 <= most <= 1_000
  claim every (key, run) in result { @run_at(key, outcome, pipeline, node) == some(run) }
  claim every key: RunKey {
    if @run_at(key, outcome, pipeline, node) is some(run) and run.started_at < time {
      result.has((key, run))
        or (result.size == most and run.started_at <= result[most - 1].1.started_at)
    }
  }

  wanted = series(outcome, pipeline, node)
  all = @runs.all_by(it => it.starts).under(wanted[..])
  spec in_series = all.plan.rows
  earlier = all.before((wanted[..], time))
  spec in_range = earlier.plan.rows
  found = earlier.reversed().limit(most).to_list()
  prove every (key, run) in found { @run_at(key, outcome, pipeline, node) == some(run) } by {
    prove series(run.outcome, run.pipeline, key.0) == wanted
    series_are_apart(outcome, pipeline, node, key, run)
  }

  prove every key: RunKey {
    if @run_at(key, outcome, pipeline, node) is some(run) and run.started_at < time {
      found.has((key, run))
        or (found.size == most and run.started_at <= found[most - 1].1.started_at)
    }
  } by {
    prove if @runs.row(key) is some(run) { in_series.get(key) == some(run) }
    prove if @runs.row(key) is some(run) { in_range.get(key) == some(run) }
    prove found.any(row => row.0 == key) or found.size == most
    prove if @runs.row(key) is some(run) and not found.any(row => row.0 == key) {
      (wanted, run.started_at) <= (wanted, found[most - 1].1.started_at)
    }
  }

  found
}

// One pipeline's failures on one node that began at exactly `time`.
pub fn State.failures_begun_at(
  self,
  pipeline: Str,
  node: Str,
  time: Moment,
) -> List<(RunKey, Run)> {
  claim every (key, run) in result { @run_at(key, :failed, pipeline, node) == some(run) }
  claim every key: RunKey {
    if @run_at(key, :failed, pipeline, node) is some(run) and run.started_at == time {
      result.has((key, run))
    }
  }

  found = @runs.all_with_key(it => it.starts, (series(:failed, pipeline, node), time)).to_list()
  prove every (key, run) in found { @run_at(key, :failed, pipeline, node) == some(run) } by {
    series_are_apart(:failed, pipeline, node, key, run)
  }

  found
}

// The jobs of each class run for up to eight times as long as those of the one before.
type Class = Int where 0 <= it <= 15

fn length_class(started_at: Moment, finished_at: Moment) -> Class {
  claim earliest_start(result, finished_at) <= started_at

  max((finished_at - started_at).seconds(), 0).bit_width().ceil_div(3)
}

// A job of this class that began any earlier would have finished before `time`.
fn earliest_start(class: Class, time: Moment) -> Moment { time - 1s * (1 << (3 * class)) }

const places_in_class = 1 << 41

// Orders failures by their class, and then by the second that they began in.
fn place(class: Class, started_at: Moment) -> Int {
  class * places_in_class + places_in_class / 2 + started_at.seconds()
}

fn place_of(key: RunKey, run: Run) -> Int {
  place(length_class(run.started_at, key.1), run.started_at)
}

// One pipeline's failures on one node whose places are in this range.
fn State.failures_placed(
  self,
  pipeline: Str,
  node: Str,
  from: Int,
  until: Int,
) -> List<(RunKey, Run)> {
  claim every (key, run) in result { @run_at(key, :failed, pipeline, node) == some(run) }
  claim every key: RunKey {
    if @run_at(key, :failed, pipeline, node) is some(run) and from <= place_of(key, run) < until {
      result.has((key, run))
    }
  }

  wanted = series(:failed, pipeline, node)
  onward = @runs.all_by(it => it.failure_lengths).from((wanted[..], from))
  spec onward_rows = onward.plan.rows
  between = onward.before((wanted[..], until))
  spec between_rows = between.plan.rows
  prove every key: RunKey {
    if @run_at(key, :failed, pipeline, node) is some(run) and from <= place_of(key, run) < until {
      between_rows.has(key)
    }
  } by {
    prove if @runs.row(key) is some(run) { onward_rows.get(key) == some(run) }
    prove if @runs.row(key) is some(run) { between_rows.get(key) == some(run) }
  }

  found = between.to_list()
  prove every (key, run) in found { @run_at(key, :failed, pipeline, node) == some(run) } by {
    prove run.outcome is :failed
    prove series(:failed, run.pipeline, key.0) == wanted
    series_are_apart(:failed, pipeline, node, key, run)
  }

  found
}

// The first of them.
fn State.first_placed(self, pipeline: Str, node: Str, from: Int, until: Int) -> (RunKey, Run)? {
  claim every key: RunKey {
    if @run_at(key, :failed, pipeline, node) is some(run) and from <= place_of(key, run) < until {
      result is some((first_key, first)) and place_of(first_key, first) <= place_of(key, run)
    }
  }

  wanted = series(:failed, pipeline, node)
  onward = @runs.all_by(it => it.failure_lengths).from((wanted[..], from))
  spec onward_rows = onward.plan.rows
  between = onward.before((wanted[..], until))
  spec between_rows = between.plan.rows
  found = between.limit(1).to_list()
  prove if found.size > 0 { found[0].1.outcome is :failed }
  prove if found.size > 0 { series(:failed, found[0].1.pipeline, found[0].0.0) == wanted }
  prove every key: RunKey {
    if @run_at(key, :failed, pipeline, node) is some(run) and from <= place_of(key, run) < until {
      found.size > 0 and place_of(found[0].0, found[0].1) <= place_of(key, run)
    }
  } by {
    prove if @runs.row(key) is some(run) { onward_rows.get(key) == some(run) }
    prove if @runs.row(key) is some(run) { between_rows.get(key) == some(run) }
    prove found.size > 0
    prove if @runs.row(key) is some(run) {
      (wanted, place_of(found[0].0, found[0].1)) <= (wanted, place_of(key, run))
    }
  }

  found.first()
}

// One pipeline's failures on one node that began before `time`, and finished then or later. Each
// class is searched only as far back as its jobs can run, so a flood of short ones is passed over.
pub fn State.failures_spanning(
  self,
  pipeline: Str,
  node: Str,
  time: Moment,
) -> List<(RunKey, Run)> {
  claim every (key, run) in result { @run_at(key, :failed, pipeline, node) == some(run) }
  claim every key: RunKey {
    if @run_at(key, :failed, pipeline, node) is some(run) and run.started_at < time <= key.1 {
      result.has((key, run))
    }
  }

  var found = List<(RunKey, Run)>(), least = 0
  while @first_placed(pipeline, node, least * places_in_class, 16 * places_in_class)
      is some((first_key, first)) {
    invariant every key: RunKey {
      if @run_at(key, :failed, pipeline, node) is some(run) and run.started_at < time <= key.1 {
        found.has((key, run)) or length_class(run.started_at, key.1) >= least
      }
    }

    class = length_class(first.started_at, first_key.1)
    candidates = @failures_placed(
      pipeline,
      node,
      place(class, earliest_start(class, time)),
      place(class, time) + 1,
    )
    found.append(candidates.filter(((key, run)) => run.started_at < time <= key.1))
    least = class + 1
  }

  found
}

// When the row at `key` began, if it's a run of the pipeline that succeeded.
pub spec fn State.good_start_at(self, key: RunKey, pipeline: Str) -> Moment? {
  run = try @runs.row(key)
  if run.outcome is :succeeded and run.pipeline == pipeline { run.started_at } else { none }
}

// The latest time up to `time` that a run of the pipeline began and went on to succeed, on any
// node.
pub fn State.good_start_through(self, pipeline: Str, time: Moment) -> Moment? {
  claim if result is some(last) {
    last <= time and any key: RunKey { @good_start_at(key, pipeline) == some(last) }
  }

  claim every key: RunKey {
    if @good_start_at(key, pipeline) is some(began) and began <= time {
      result is some(last) and began <= last
    }
  }

  all = @runs.all_by(it => it.successes).under(pipeline)
  spec all_rows = all.plan.rows
  earlier = all.through((pipeline, time))
  spec earlier_rows = earlier.plan.rows
  found = earlier.reversed().limit(1).to_list()
  proof if found.first() is some((key, run)) {
    prove @good_start_at(key, pipeline) == some(run.started_at)
    prove run.started_at <= time
  }

  prove every key: RunKey {
    if @good_start_at(key, pipeline) is some(began) and began <= time {
      found.size > 0 and began <= found[0].1.started_at
    }
  } by {
    prove if @runs.row(key) is some(run) { all_rows.get(key) == some(run) }
    prove if @runs.row(key) is some(run) { earlier_rows.get(key) == some(run) }
    prove found.size > 0
  }

  found.first()?.1.started_at
}

// The earliest such time in this range.
pub fn State.good_start_between(self, pipeline: Str, from: Moment, until: Moment) -> Moment? {
  claim if result is some(first) {
    from <= first < until and any key: RunKey { @good_start_at(key, pipeline) == some(first) }
  }

  claim every key: RunKey {
    if @good_start_at(key, pipeline) is some(began) and from <= began < until {
      result is some(first) and first <= began
    }
  }

  onward = @runs.all_by(it => it.successes).from((pipeline, from))
  spec onward_rows = onward.plan.rows
  between = onward.before((pipeline, until))
  spec between_rows = between.plan.rows
  found = between.limit(1).to_list()
  proof if found.first() is some((key, run)) {
    prove @good_start_at(key, pipeline) == some(run.started_at)
    prove from <= run.started_at < until
  }

  prove every key: RunKey {
    if @good_start_at(key, pipeline) is some(began) and from <= began < until {
      found.size > 0 and found[0].1.started_at <= began
    }
  } by {
    prove if @runs.row(key) is some(run) { onward_rows.get(key) == some(run) }
    prove if @runs.row(key) is some(run) { between_rows.get(key) == some(run) }
    prove found.size > 0
    prove if @runs.row(key) is some(run) {
      (pipeline, found[0].1.started_at) <= (pipeline, run.started_at)
    }
  }

  found.first()?.1.started_at
}
