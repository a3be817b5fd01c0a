// Decides what one subscriber is sent next. A feed only hears of the stations that its subscriber
// chose, so no other station can delay it.
import ./backlog { Backlog, Reading, Source }
import ./clocks { Clocks }
import ./patience { Patience }
import ./promises { Promise, Promises, Standing }
import ./samples { Block, Time }

// `late` is the late feed, and the rest is the main feed. From a station's `gap` up to its
// `resume`, the main feed moved on without that station's promise. `dropped` is the last item that
// names a station.
pub type Item =
  | sample(Reading)
  | gap(source: Source, time: Time)
  | resume(source: Source, time: Time)
  | late(Reading)
  | dropped(source: Source)

// The item's timestamp, if it's in the main feed.
spec fn Item.main_time(self) -> Time? {
  match self {
    :sample(reading) => reading.sample.time
    :gap(_, time) | :resume(_, time) => time
    :late(_) | :dropped(_) => none
  }
}

pub spec fn Item.carries(self, reading: Reading) -> Bool {
  self is :sample(sent) | :late(sent) and sent == reading
}

spec fn Item.source(self) -> Source {
  match self {
    :sample(reading) | :late(reading) => reading.source
    :gap(source, _) | :resume(source, _) | :dropped(source) => source
  }
}

pub type Feed {
  backlog: Backlog = Backlog(),
  promises: Promises,
  patience: Patience,
  max_memory: Int,  // While the backlog is larger than this, its oldest samples stop waiting.
  position: Time = 0,  // The latest timestamp in the main feed.
  finished: Deque<Source> = Deque(),  // The dropped stations whose `dropped` line is due.
}
  // The feed is never past a station's promise without an open gap or a `dropped` for it.
  claim every source, promised in @promises.times {
    promised >= @position or @promises.is_in_gap(source) or @has_sent_dropped(source)
  }

  // A `dropped` line is lined up once, just when its station has no samples left.
  claim every source: Source {
    @finished.items().count(other => other == source) == Int(
      @is_dropped(source) and not @has_sent_dropped(source) and not @backlog.has_samples_of(source)
    )
  }

  claim every source: Source {
    if @has_sent_dropped(source) { not @backlog.has_samples_of(source) }
  }

  // Only `drop_station` drops a station, and nothing undoes that or its `dropped` line.
  claim every method except [drop_station] {
    every source: Source { @is_dropped(source) == (old self).is_dropped(source) }
  }

  // Only `next` moves the feed or changes its gaps, and only it and `add_block` change its backlog.
  claim every method except [next] {
    @position == old @position and every source: Source {
      @promises.is_in_gap(source) == (old self).promises.is_in_gap(source)
        and @has_sent_dropped(source) == (old self).has_sent_dropped(source)
    }
  }

  claim every method except [next, add_block, reserve] { identical(@backlog, old @backlog) }
  claim every method except [next, add_block] {
    @backlog.memory == old @backlog.memory and every reading: Reading {
      @backlog.copies_of(reading) == (old self).backlog.copies_of(reading)
    }
  }

  claim every method except [add_promise] { @promises.times == old @promises.times }

  // Its patience hears of its blocks, its clock and its end, and of nothing else.
  claim @patience.position <= @position
  claim every method { @patience.limit == old @patience.limit }
  claim every method except [add_block] { @patience.has_same_waits(old @patience) }
  claim every method except [advance_clock] { @patience.now == old @patience.now }
  claim every method except [stop_waiting] { @patience.has_ended == old @patience.has_ended }
  claim every method except [set_max_memory] { @max_memory == old @max_memory }

  // Once patience has run out for a sample, it stays so.
  claim every method {
    every time: Time {
      if (old self).patience.has_run_out_for(time) { @patience.has_run_out_for(time) }
    }
  }

// Whether all the stations that weren't dropped have promised that nothing is coming at this time
// or before it.
spec fn Feed.is_promised(self, time: Time) -> Bool {
  every source, promised in @promises.times { promised > time or @is_dropped(source) }
}

fn Feed.is_dropped(self, source: Source) -> Bool { @promises.is_dropped(source) }

spec fn Feed.has_sent_dropped(self, source: Source) -> Bool {
  @promises.standings.get(source) == :gone
}

// How many times this reading is waiting to be sent.
pub spec fn Feed.copies_of(self, reading: Reading) -> Int { @backlog.copies_of(reading) }

pub spec fn Feed.has_stopped_waiting(self) -> Bool { @patience.has_ended }

// The only reasons to move up to a time that isn't promised.
spec fn Feed.may_give_up_on(self, time: Time) -> Bool {
  @patience.has_waited_for(time, @patience.now)
    or @patience.has_ended
    or @backlog.memory > @max_memory
}

pub fn Feed.new(station_count: Size, patience: Duration, max_memory: Int) -> Feed {
  claim result.position == 0 and every reading: Reading { result.backlog.copies_of(reading) == 0 }
  claim result.promises.times == List.filled(station_count, 0)
  claim every source: Source {
    not result.promises.is_in_gap(source) and not result.is_dropped(source)
  }

  claim result.patience.limit == patience and result.max_memory == max_memory
  claim result.patience.arrivals.size == 0 and not result.patience.has_ended
  claim every time: Time, now: MonotonicTime { not result.patience.has_waited_for(time, now) }
  claim result.patience.now == MonotonicTime.distant_past()

  Feed { promises: Promises(station_count), patience: Patience(patience), max_memory }
}

// Keeps room for this many more blocks, until it's told another number. Without it, a run of blocks
// would double the feed's lists, to twice what the hub has allowed for.
pub fn Feed.reserve(edit self, block_count: Size, early_count: Size) {
  @backlog.reserve(block_count)
  @patience.reserve(block_count, early_count)
}

pub fn Feed.add_block(edit self, source: Source, take block: Frozen<Block>, arrived: Clocks) {
  require not @is_dropped(source)
  claim every reading: Reading {
    @backlog.copies_of(reading)
      == (old self).backlog.copies_of(reading)
        + Int(reading.source == source and (old block).samples.has(reading.sample))
  }

  // Each sample waits from its arrival or its own time, whichever is later.
  claim @patience.has_added(old @patience, old block, arrived)

  @patience.start(block, arrived)
  @backlog.add(source, block)
}

pub fn Feed.add_promise(edit self, source: Source, time: Time) {
  claim @promises.times
    == (old @promises.times).with_item_at(source, max((old @promises.times)[source], time))

  @promises.raise(source, time)
}

// Stops waiting for a station. Its samples that are here already are still owed, and they keep
// their turn, since sending them sooner would make the other stations' late.
pub fn Feed.drop_station(edit self, source: Source) {
  require not @is_dropped(source)
  claim every other: Source {
    @is_dropped(other) == (other == source or (old self).is_dropped(other))
  }

  is_in_gap = @promises.standings[source].is_in_gap
  @promises.set_standing(source, if is_in_gap { :dropping_in_gap } else { :dropping })
  if not @backlog.has_samples_of(source) { @finished.push_back(source) }
}

// Tells the feed the time, so that it stops waiting for the samples that are due.
pub fn Feed.advance_clock(edit self, now: MonotonicTime) {
  claim @patience.now == max(old @patience.now, now)
  claim every time: Time {
    if @patience.is_in_order() and @patience.has_waited_for(time, now) {
      @patience.has_run_out_for(time)
    }
  }

  @patience.advance(now, @position)
}

// When `advance_clock` next has to be called, if nothing else happens.
pub fn Feed.next_deadline(self) -> MonotonicTime? {
  claim every time: Time, now: MonotonicTime {
    if @patience.is_in_order()
        and @patience.has_waited_for(time, now)
        and not @patience.has_run_out_for(time) {
      result is some(due) and due <= now
    }
  }

  @patience.next_deadline()
}

// Until this is called, the waits of samples that have been sent may keep their blocks alive.
pub fn Feed.forget_past_waits(edit self) {
  @patience.advance(MonotonicTime.distant_past(), @position)
}

pub fn Feed.memory(self) -> Size { @backlog.memory }

// A block that came early is in a second list, so it counts twice.
pub fn Feed.block_count(self) -> Size { @backlog.block_count() + @patience.early.block_count() }

pub fn Feed.set_max_memory(edit self, max_memory: Int) {
  claim @max_memory == max_memory

  @max_memory = max_memory
}

// Makes `next` return all that the feed still holds.
pub fn Feed.stop_waiting(edit self) {
  claim @has_stopped_waiting() and every time: Time { @patience.has_run_out_for(time) }

  @patience.end_all()
}

fn Feed.is_out_of_patience_for(self, time: Time) -> Bool {
  @patience.has_run_out_for(time) or @backlog.memory > @max_memory
}

// Returns the next item to send, or none if the feed has to wait.
pub fn Feed.next(edit self) -> Item? {
  // The main feed never goes backward, and a sample is late only if it would make it do so.
  claim @position >= old @position
  claim @position == (result?.main_time() else old @position)
  claim if result is some(:late(reading)) { reading.sample.time < @position }

  // A sample leaves the backlog exactly when it's returned.
  claim every reading: Reading {
    @backlog.copies_of(reading)
      == (old self).backlog.copies_of(reading) - Int(result is some(item) and item.carries(reading))
  }

  // A sample isn't sent early, and the feed only waits if it has a reason to wait for every sample.
  claim if result is some(:sample(reading)) {
    @is_promised(reading.sample.time) or (old self).may_give_up_on(reading.sample.time)
  }

  claim every reading: Reading {
    if result is none and @backlog.copies_of(reading) > 0 {
      not @is_promised(reading.sample.time)
        and not @patience.has_run_out_for(reading.sample.time)
        and @backlog.memory <= @max_memory
    }
  }

  // A station that was dropped gets its line before the feed next waits, unless it has samples
  // left.
  claim every source: Source {
    if result is none and @is_dropped(source) {
      @has_sent_dropped(source) or @backlog.has_samples_of(source)
    }
  }

  // No other station gets one. It leaves none of the station's samples behind, and no later item
  // names that station. Nor does it resume before then.
  claim if result is some(:dropped(source)) {
    @is_dropped(source) and not @backlog.has_samples_of(source)
  }

  claim every source: Source {
    @has_sent_dropped(source) == ((old self).has_sent_dropped(source) or result == :dropped(source))
  }

  claim if result is some(item) { not (old self).has_sent_dropped(item.source()) }
  claim if result is some(:resume(source, _)) { not @is_dropped(source) }

  // A gap opens and closes only with its mark, and starts at the station's promise.
  claim every source: Source {
    @promises.is_in_gap(source) == match result {
      some(:gap(marked, _)) if marked == source => true
      some(:resume(marked, _) | :dropped(marked)) if marked == source => false
      else => (old self).promises.is_in_gap(source)
    }
  }

  claim if result is some(:gap(source, time)) { @promises.times.get(source) == time }

  // A station isn't given up on early, which would send its next samples to the late feed. The gap
  // of one that was dropped doesn't take the feed past any other's promise.
  claim if result is some(:gap(source, time)) {
    (old self).may_give_up_on(time) or (@is_dropped(source) and @is_promised(time))
  }

  // When a sample is sent, the stations in a gap are just those that haven't promised past it. But
  // one that was dropped never resumes.
  claim if result is some(:sample(reading)) {
    every source, promised in @promises.times {
      if promised <= reading.sample.time {
        @promises.is_in_gap(source) or @has_sent_dropped(source)
      } else {
        not @promises.is_in_gap(source) or @is_dropped(source)
      }
    }
  }

  if @finished.pop_front() is some(source) {
    @promises.set_standing(source, :gone)
    return :dropped(source)
  }

  // Stragglers go first, so that they've all been sent by the time that their gap is closed.
  oldest = @backlog.oldest_time()
  if oldest is some(time) and time < @position {
    return :late(take_oldest(edit @backlog, edit @finished, @promises))
  }

  in_gap = @promises.furthest_in_gap()
  if in_gap is some(promise) and promise.time > @position {
    @promises.set_standing(promise.source, :awaited)
    return :resume(promise.source, @position)
  }

  // A station that's still in a gap is behind the feed, so it hasn't promised this sample either.
  time = try oldest
  awaited = @promises.slowest_awaited()
  is_unpromised = in_gap is not none or (awaited is some(promise) and promise.time <= time)
  if is_unpromised and not @is_out_of_patience_for(time) { return none }

  if earlier(awaited, @promises.slowest_dropping()) is some(promise) and promise.time <= time {
    standing: Standing = if @is_dropped(promise.source) { :dropping_in_gap } else { :in_gap }
    @promises.set_standing(promise.source, standing)
    @position = promise.time
    return :gap(promise.source, promise.time)
  }

  @position = time
  :sample(take_oldest(edit @backlog, edit @finished, @promises))
}

fn earlier(a: Promise?, b: Promise?) -> Promise? {
  if a is some(first) and b is some(second) and second.time < first.time { b } else { a else b }
}

fn take_oldest(edit backlog: Backlog, edit finished: Deque<Source>, promises: Promises) -> Reading {
  reading = backlog.pop()
  if promises.is_dropped(reading.source) and not backlog.has_samples_of(reading.source) {
    finished.push_back(reading.source)
  }

  reading
}
