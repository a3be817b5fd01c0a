// What the broker remembers about one station, whichever connections it publishes on.
import ./samples { Time }

// How far a station's clock may run ahead of the broker's. A feed can't go back, so one sample from
// next year would send every other station to the late feed until then.
const max_clock_lead = 10s

pub type Refusal = in_the_future | full

pub type Station {
  pub readonly promised: Time = 0,  // The station has said that nothing older than this is coming.
}

pub fn Station.new() -> Station { Station {} }

// A promise can't be taken back, so one that's older than an earlier one changes nothing.
pub fn Station.promise(edit self, time: Time, now: Moment) fails Refusal {
  claim @promised == if succeeds { max(old @promised, time) } else { old @promised }

  if is_in_the_future(time, now) { fail Refusal.in_the_future }
  @promised = max(@promised, time)
}

fn is_in_the_future(time: Time, now: Moment) -> Bool {
  time / 1000 > (now + max_clock_lead).micros()
}
