// What the broker remembers about one station, whichever connections it publishes on.
import ./samples { Block, Sample, Time, is_ascending }
import ./seen { Seen }

// How far a station's clock may run ahead of the broker's. A feed can't go back, so one sample from
// next year would send every other station to the late feed until then.
const max_clock_lead = 10s

pub type Refusal = in_the_future | full

pub type Station {
  pub readonly promised: Time = 0,  // The station has said that nothing older than this is coming.
  seen: Seen = Seen(),
}

pub fn Station.new() -> Station { Station {} }

pub spec fn Station.has_sent(self, time: Time) -> Bool { @seen.has(time) }

// Takes in a block, and returns it without the samples whose times were sent before.
pub fn Station.trim(edit self, block: Block, now: Moment) -> Block fails Refusal {
  claim if succeeds {
    every sample: Sample {
      result.samples.has(sample)
        == (block.samples.has(sample) and not (old self).has_sent(sample.time))
    }
  }

  claim if succeeds {
    every time: Time {
      @has_sent(time)
        == ((old self).has_sent(time) or any sample in block.samples { sample.time == time })
    }
  }

  claim if fails { identical(self, old self) }

  if block.samples.last() is some(last) and is_in_the_future(last.time, now) {
    fail Refusal.in_the_future
  }

  var fresh = List<Sample>()
  for at, sample in block.samples {
    invariant is_ascending(fresh)
    invariant every other: Sample {
      fresh.has(other) == (block.samples[..at].has(other) and not (old self).has_sent(other.time))
    }

    invariant every time: Time {
      @has_sent(time)
        == ((old self).has_sent(time) or any done in block.samples[..at] { done.time == time })
    }

    if @seen.add(sample.time) { fresh.push(sample) }
  }

  fresh.shrink_to_fit()  // Subscribers may hold it for minutes.
  Block(fresh)
}

// A promise can't be taken back, so one that's older than an earlier one changes nothing.
pub fn Station.promise(edit self, time: Time, now: Moment) fails Refusal {
  claim @promised == if succeeds { max(old @promised, time) } else { old @promised }

  if is_in_the_future(time, now) { fail Refusal.in_the_future }
  @promised = max(@promised, time)
}

fn is_in_the_future(time: Time, now: Moment) -> Bool {
  time / 1000 > (now + max_clock_lead).micros()
}
