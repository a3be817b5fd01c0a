// The exact set of times for which a station has sent a sample. It's kept as evenly spaced runs, so
// an unbroken stream takes one run however long it lasts, and in whatever order it comes.
must only panic explicitly

import ./samples { Time }

// The times `first`, `first + step` and so on, up to `last`.
type Run { first: Time, last: Time, step: Int } where first <= last and step >= 1
  claim (@last - @first) % @step == 0

fn Run.of_one(time: Time) -> Run { Run { first: time, last: time, step: 1 } }

fn Run.has(self, time: Time) -> Bool { @first <= time <= @last and (time - @first) % @step == 0 }

fn Run.fits_step(self, step: Int) -> Bool { @first == @last or @step == step }

// Returns this run and a later one as one, or none if their times together aren't evenly spaced.
fn Run.joined_to(self, later: Run) -> Run? {
  require later.first > @last
  claim if result is some(joined) {
    joined.first == @first
      and joined.last == later.last
      and every other: Time { joined.has(other) == (@has(other) or later.has(other)) }
  }

  step = later.first - @last
  if not @fits_step(step) or not later.fits_step(step) { return none }
  Run { first: @first, last: later.last, step }
}

// Returns the parts before and after a time that falls between two of the run's own.
fn Run.split_around(self, time: Time) -> (Run, Run) {
  require @first <= time <= @last, not @has(time)
  claim result.0.first == @first and result.0.last < time
  claim result.1.first > time and result.1.last == @last
  claim every other: Time { @has(other) == (result.0.has(other) or result.1.has(other)) }

  below = time - (time - @first) % @step
  (Run { ..self, last: below }, Run { ..self, first: below + @step })
}

pub type Seen {
  runs: List<Run> = [],
  pub readonly horizon: Time = 0,  // Times before this may have been forgotten.
}
  claim every j in 0..@runs.size {
    every i in 0..j { @runs[i].last < @runs[j].first }
  }

pub fn Seen.new() -> Seen { Seen {} }

pub spec fn Seen.has(self, time: Time) -> Bool {
  any run in @runs { run.has(time) }
}

pub fn Seen.run_count(self) -> Size { @runs.size }

// Adds a time, and returns whether it's new.
pub fn Seen.add(edit self, time: Time) -> Bool {
  claim result == not (old self).has(time)
  claim every other: Time { @has(other) == ((old self).has(other) or other == time) }

  claim @horizon == old @horizon

  at = @runs.partition_point(run => run.first <= time)
  if at > 0 and time <= @runs[at - 1].last {
    if @runs[at - 1].has(time) { return false }
    (earlier, later) = @runs[at - 1].split_around(time)
    @runs[at - 1] = earlier
    @runs.insert(at, later)
  }

  @insert(at, time)
  @join_around(at)
  true
}

// Adds a time that comes after the runs before `at`, and before the rest.
fn Seen.insert(edit self, at: Size, time: Time) {
  proved require at <= @runs.size
  proved require at == 0 or @runs[at - 1].last < time
  proved require at == @runs.size or time < @runs[at].first
  claim every other: Time { @has(other) == ((old self).has(other) or other == time) }
  claim @horizon == old @horizon

  if at > 0 and @runs[at - 1].joined_to(Run.of_one(time)) is some(longer) {
    @runs[at - 1] = longer
  } else {
    @runs.insert(at, Run.of_one(time))
  }
}

// A new time may have filled a hole, and a split may have left a lone time on either side of it.
fn Seen.join_around(edit self, at: Size) {
  claim every time: Time { @has(time) == (old self).has(time) }
  claim @horizon == old @horizon

  for index in reverse max(at - 1, 1)..min(at + 3, @runs.size) { @join_to_previous(index) }
}

fn Seen.join_to_previous(edit self, index: Size) {
  require 0 < index < @runs.size
  claim every time: Time { @has(time) == (old self).has(time) }
  claim @horizon == old @horizon and @runs.size >= index

  @runs[index - 1] = @runs[index - 1].joined_to(@runs[index]) else return
  _ = @runs.remove(index)
}

// Forgets up to `max_runs` of the oldest runs, but only those that end before `time`.
pub fn Seen.forget(edit self, max_runs: Size, time: Time) {
  claim old @horizon <= @horizon <= max(old @horizon, time)
  claim every other: Time {
    if other >= @horizon { @has(other) == (old self).has(other) }
  }

  count = min(@runs.partition_point(run => run.last < time), max_runs)
  if count == 0 { return }
  @horizon = max(@horizon, @runs[count - 1].last + 1)
  @runs.remove_range(0, count)
  @runs.shrink_to_fit()
}
