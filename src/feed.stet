// Decides what one subscriber is sent next. A feed only hears of the stations that its subscriber
// chose, so no other station can delay it.
import ./backlog { Backlog, Reading, Source }
import ./promises { Promises }
import ./samples { Block, Time }

// `late` is the late feed, and the rest is the main feed.
pub type Item = sample(Reading) | late(Reading)

pub type Feed {
  backlog: Backlog = Backlog(),
  promises: Promises,
  position: Time = 0,  // The latest timestamp in the main feed.
}

pub fn Feed.new(station_count: Size) -> Feed { Feed { promises: Promises(station_count) } }

pub fn Feed.add_block(edit self, source: Source, take block: Frozen<Block>) {
  @backlog.add(source, block)
}

pub fn Feed.add_promise(edit self, source: Source, time: Time) { @promises.raise(source, time) }

// Returns the next item to send, or none if the feed has to wait.
pub fn Feed.next(edit self) -> Item? {
  oldest = try @backlog.oldest_time()
  if oldest < @position { return :late(@backlog.pop()) }
  if @promises.slowest() is some(slowest) and slowest.time <= oldest { return none }
  @position = oldest
  :sample(@backlog.pop())
}
