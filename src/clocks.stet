// Relates a sample's time to the broker's clocks.
import ./samples { Time }

// Both clocks at one moment. Waits are timed by the monotonic one, so setting the date can't
// stretch them.
pub data Clocks { wall: Moment, monotonic: MonotonicTime }

pub fn Clocks.read() -> Clocks { Clocks { wall: Clock.now(), monotonic: Clock.monotonic() } }

pub fn Clocks.has_reached(self, time: Time) -> Bool { time / 1000 <= @wall.micros() }

// When the wait starts for a sample that arrives at this moment.
pub fn Clocks.wait_start(self, time: Time) -> MonotonicTime {
  // It never starts before the sample has arrived, and one from the past starts at once.
  claim result >= @monotonic
  claim if time <= @wall.micros() * 1000 { result == @monotonic }

  // Any other starts just as the wall clock gets to its microsecond.
  claim if time > @wall.micros() * 1000 and result < MonotonicTime.distant_future() {
    0 <= time - (@wall.micros() + (result - @monotonic).micros()) * 1000 < 1000
  }

  if @has_reached(time) { @monotonic } else { @monotonic + 1us * (time / 1000 - @wall.micros()) }
}
