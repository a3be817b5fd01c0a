// Decides what one subscriber is sent next. A feed only hears of the stations that its subscriber
// chose, so no other station can delay it.
import ./backlog { Backlog, Reading, Source }
import ./patience { Patience }
import ./promises { Promises }
import ./samples { Block, Time }

// `late` is the late feed, and the rest is the main feed. From a station's `gap` up to its
// `resume`, the main feed moved on without that station's promise.
pub type Item =
  | sample(Reading)
  | gap(source: Source, time: Time)
  | resume(source: Source, time: Time)
  | late(Reading)

pub type Feed {
  backlog: Backlog = Backlog(),
  promises: Promises,
  patience: Patience,
  max_memory: Int,     // While the backlog is larger than this, its oldest samples stop waiting.
  position: Time = 0,  // The latest timestamp in the main feed.
}

pub fn Feed.new(station_count: Size, patience: Duration, max_memory: Int) -> Feed {
  Feed { promises: Promises(station_count), patience: Patience(patience), max_memory }
}

pub fn Feed.add_block(
  edit self,
  source: Source,
  take block: Frozen<Block>,
  arrived: MonotonicTime,
) {
  if block.samples.last() is some(last) { @patience.start(last.time, arrived) }
  @backlog.add(source, block)
}

pub fn Feed.add_promise(edit self, source: Source, time: Time) { @promises.raise(source, time) }

// Tells the feed the time, so that it stops waiting for the samples that are due.
pub fn Feed.advance_clock(edit self, now: MonotonicTime) { @patience.advance(now, @position) }

// When `advance_clock` next has to be called, if nothing else happens.
pub fn Feed.next_deadline(self) -> MonotonicTime? { @patience.next_deadline() }

// Makes `next` return all that the feed still holds.
pub fn Feed.stop_waiting(edit self) { @patience.end_all() }

fn Feed.is_out_of_patience_for(self, time: Time) -> Bool {
  @patience.has_run_out_for(time) or @backlog.memory > @max_memory
}

// Returns the next item to send, or none if the feed has to wait.
pub fn Feed.next(edit self) -> Item? {
  // Stragglers go first, so that they've all been sent by the time that their gap is closed.
  oldest = @backlog.oldest_time()
  if oldest is some(time) and time < @position { return :late(@backlog.pop()) }

  in_gap = @promises.furthest_in_gap()
  if in_gap is some(promise) and promise.time > @position {
    @promises.set_in_gap(promise.source, false)
    return :resume(promise.source, @position)
  }

  time = try oldest
  is_out_of_patience = @is_out_of_patience_for(time)
  if @promises.slowest_awaited() is some(promise) and promise.time <= time {
    if not is_out_of_patience { return none }
    @promises.set_in_gap(promise.source, true)
    @position = promise.time
    return :gap(promise.source, promise.time)
  }

  // A station that's still in a gap is behind the feed, so it hasn't promised this sample either.
  if in_gap is not none and not is_out_of_patience { return none }
  @position = time
  :sample(@backlog.pop())
}
