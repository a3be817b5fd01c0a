// The exact set of times for which a station has sent a sample. It's kept as evenly spaced runs, so
// an unbroken stream takes one run however long it lasts.
must only panic explicitly

import ./samples { Time }

// The times `first`, `first + step` and so on, up to `last`.
type Run { first: Time, last: Time, step: Int } where first <= last and step >= 1
  claim (@last - @first) % @step == 0

fn Run.of_one(time: Time) -> Run { Run { first: time, last: time, step: 1 } }

fn Run.has(self, time: Time) -> Bool { @first <= time <= @last and (time - @first) % @step == 0 }

// Returns the run with a later time added, or none if that would break its spacing.
fn Run.extended_to(self, time: Time) -> Run? {
  require time > @last
  claim if result is some(longer) {
    longer.first == @first
      and longer.last == time
      and every other: Time { longer.has(other) == (@has(other) or other == time) }
  }

  step = time - @last
  if @first == @last or step == @step { Run { first: @first, last: time, step } } else { none }
}

// Returns the parts before and after a time that falls between two of the run's own.
fn Run.split_around(self, time: Time) -> (Run, Run) {
  require @first <= time <= @last, not @has(time)
  claim result.0.first == @first and result.0.last < time
  claim result.1.first > time and result.1.last == @last
  claim every other: Time { @has(other) == (result.0.has(other) or result.1.has(other)) }

  below = time - (time - @first) % @step
  (Run { ..self, last: below }, Run { ..self, first: below + @step })
}

pub type Seen {
  runs: List<Run> = [],
  pub readonly horizon: Time = 0,  // Times before this may have been forgotten.
}
  claim every j in 0..@runs.size {
    every i in 0..j { @runs[i].last < @runs[j].first }
  }

pub fn Seen.new() -> Seen { Seen {} }

pub spec fn Seen.has(self, time: Time) -> Bool {
  any run in @runs { run.has(time) }
}

pub fn Seen.run_count(self) -> Size { @runs.size }

// Adds a time, and returns whether it's new.
pub fn Seen.add(edit self, time: Time) -> Bool {
  claim result == not (old self).has(time)
  claim every other: Time { @has(other) == ((old self).has(other) or other == time) }

  claim @horizon == old @horizon

  at = @runs.partition_point(run => run.first <= time)
  if at > 0 and time <= @runs[at - 1].last {
    if @runs[at - 1].has(time) { return false }
    (earlier, later) = @runs[at - 1].split_around(time)
    @runs[at - 1] = earlier
    @runs.insert(at, later)
  }

  if at > 0 and @runs[at - 1].extended_to(time) is some(longer) {
    @runs[at - 1] = longer
  } else {
    @runs.insert(at, Run.of_one(time))
  }

  true
}

// Forgets up to `max_runs` of the oldest runs, but only those that end before `time`.
pub fn Seen.forget(edit self, max_runs: Size, time: Time) {
  claim old @horizon <= @horizon <= max(old @horizon, time)
  claim every other: Time {
    if other >= @horizon { @has(other) == (old self).has(other) }
  }

  count = min(@runs.partition_point(run => run.last < time), max_runs)
  if count == 0 { return }
  @horizon = max(@horizon, @runs[count - 1].last + 1)
  @runs.remove_range(0, count)
}
