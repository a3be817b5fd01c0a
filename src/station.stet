// What the broker remembers about one station, whichever connections it publishes on.
must only panic explicitly

import ./replies { Refusal }
import ./samples { Block, Sample, Time, is_ascending }
import ./seen { Seen }

// How far a station's clock may run ahead of the broker's. A sample's wait starts no sooner than
// its own time, so this is how much longer than a subscriber's patience one can be held.
const max_clock_lead = 10s

// Each break in a station's timing starts a new run. With many, the oldest ones that are behind its
// promise are forgotten. A station that promises none of them away is refused in the end.
pub const most_runs_kept = 8_192
const fewest_runs_kept = 16  // Even so, a station can send its latest blocks again.
const max_runs = 4 * most_runs_kept

// How many runs a station can keep in this much memory. A run takes 24 bytes, twice as many gather
// before any are forgotten, and their list may be half empty.
pub fn runs_that_fit(memory: Size) -> Size { max(memory / (4 * 24), fewest_runs_kept) }

pub type Station {
  pub readonly promised: Time = 0,  // The station has said that nothing older than this is coming.
  seen: Seen = Seen(),
}
  claim @seen.horizon <= @promised

pub fn Station.new() -> Station {
  claim result.promised == 0 and every time: Time { not result.has_sent(time) }
  claim every time: Time { result.remembers(time) }

  Station {}
}

pub spec fn Station.remembers(self, time: Time) -> Bool { time >= @seen.horizon }

// This is only reliable for a time that the station `remembers`.
pub spec fn Station.has_sent(self, time: Time) -> Bool { @seen.has(time) }

// Takes in a block, and returns it without the samples whose times were sent before.
pub fn Station.trim(edit self, block: Block, now: Moment) -> Block fails Refusal {
  claim if succeeds {
    every sample: Sample {
      result.samples.has(sample)
        == (block.samples.has(sample) and not (old self).has_sent(sample.time))
    }
  }

  claim if succeeds {
    every time: Time {
      @has_sent(time)
        == ((old self).has_sent(time) or any sample in block.samples { sample.time == time })
    }
  }

  claim if succeeds {
    every sample in block.samples {
      (old self).remembers(sample.time) and sample.time / 1000 <= (now + 10s).micros()
    }
  }

  claim @promised == old @promised and @seen.horizon == old @seen.horizon
  claim if fails { identical(self, old self) }

  // A block that keeps the station's promise and isn't from the future is taken, if there's room.
  claim if old @seen.run_count() < max_runs and every sample in block.samples {
    sample.time >= old @promised and sample.time <= now.micros() * 1000
  } {
    succeeds
  }

  if @refusal(block, now) is some(reason) { fail reason }
  var fresh = List<Sample>()
  for at, sample in block.samples {
    // Times in a block are distinct, so one of its own samples never causes another to be trimmed.
    invariant every other: Sample {
      fresh.has(other) == (block.samples[..at].has(other) and not (old self).has_sent(other.time))
    }

    invariant every time: Time {
      @has_sent(time)
        == ((old self).has_sent(time) or any done in block.samples[..at] { done.time == time })
    }

    if @seen.add(sample.time) { fresh.push(sample) }
  }

  fresh.shrink_to_fit()  // Subscribers may hold it for minutes.
  Block(fresh)
}

fn Station.refusal(self, block: Block, now: Moment) -> Refusal? {
  if block.samples.last() is some(last) and is_in_the_future(last.time, now) {
    return :in_the_future
  }

  if block.samples.first() is some(first) and first.time < @seen.horizon {
    return :forgotten(@seen.horizon)
  }

  if @seen.run_count() >= max_runs { :too_fragmented } else { none }
}

// A promise can't be taken back, so one that's older than an earlier one changes nothing.
pub fn Station.promise(edit self, time: Time, now: Moment, runs_kept: Size = most_runs_kept)
    fails Refusal {
  claim @promised == if succeeds { max(old @promised, time) } else { old @promised }
  claim every other: Time {
    if @remembers(other) {
      (old self).remembers(other) and @has_sent(other) == (old self).has_sent(other)
    }
  }

  claim if time <= now.micros() * 1000 { succeeds }

  if is_in_the_future(time, now) { fail Refusal.in_the_future }
  @promised = max(@promised, time)
  @forget_old_runs(runs_kept)
}

pub fn Station.forget_old_runs(edit self, runs_kept: Size) {
  claim @is_what_remains_of(old self)

  runs = @seen.run_count()
  if runs / 2 >= runs_kept { @seen.forget(runs - runs_kept, @promised) }
}

// Whether this is the earlier record, apart from times that it knows it has forgotten.
pub spec fn Station.is_what_remains_of(self, earlier: Station) -> Bool {
  @promised == earlier.promised and every time: Time {
    if @remembers(time) {
      earlier.remembers(time) and @has_sent(time) == earlier.has_sent(time)
    }
  }
}

fn is_in_the_future(time: Time, now: Moment) -> Bool {
  time / 1000 > (now + max_clock_lead).micros()
}
