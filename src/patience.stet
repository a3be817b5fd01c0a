// Works out which samples a subscriber has waited long enough for. Once a sample has waited its
// full time it has to be sent, and so does every older sample, however lately that arrived.
import ./clocks { Clocks }
import ./early { Deadline, EarlyWaits }
import ./peak { Peak }
import ./samples { Block, Time, last_time }

// A block's samples up to `through`, whose time had passed when it arrived. They share one wait.
pub data Arrival { through: Time, arrived: MonotonicTime }

pub type Patience {
  pub readonly limit: Duration,
  deadlines: Deque<Deadline> = Deque(),
  peak: Peak = Peak(),
  ended_through: Time? = none,
  pub readonly early: EarlyWaits,  // The other samples each wait from their own time.

  // All that it has been told, which only the claims read.
  pub readonly arrivals: ProofOnly<List<Arrival>> = proof_only([]),
  pub readonly now: ProofOnly<MonotonicTime> = proof_only(MonotonicTime.distant_past()),
  pub readonly position: ProofOnly<Time> = proof_only(0),
  pub readonly has_ended: ProofOnly<Bool> = proof_only(false),
}
  // It never runs out early for a sample that could still go in the main feed.
  claim if @ended_through is some(through) {
    @has_ended or through < @position or @has_waited_for(through, @now)
  }

  claim every time: Time {
    if @early.has_run_out_for(time) { time < @position or @early.has_waited_for(time, @now) }
  }

  claim @early.limit == @limit
  claim if @has_ended { @ended_through == last_time }

  // Each deadline is a block's, and each block that's still waiting has one that's soon enough.
  claim every deadline in @deadlines { @is_for_an_arrival(deadline) }
  claim if @is_in_order() {
    every arrival in @arrivals { @has_ended_for(arrival.through) or @is_scheduled(arrival) }
  }

  // Deadlines ascend by both fields.
  claim every deadline in @deadlines { not @has_ended_for(deadline.through) }
  claim every j in 0..@deadlines.size {
    every i in 0..j {
      @deadlines[i].through < @deadlines[j].through
        and (not @is_in_order() or @deadlines[i].due <= @deadlines[j].due)
    }
  }

  claim every method { @limit == old @limit }
  claim every method except [start, start_together] { @has_same_waits(old self) }
  claim every method except [advance] { @now == old @now and @position == old @position }
  claim every method except [end_all] { @has_ended == old @has_ended }

// The rule: whether a sample at `time` or later has waited in full by `now`.
pub spec fn Patience.has_waited_for(self, time: Time, now: MonotonicTime) -> Bool {
  @early.has_waited_for(time, now)
    or any arrival in @arrivals { arrival.through >= time and arrival.arrived + @limit <= now }
}

pub spec fn Patience.has_same_waits(self, earlier: Patience) -> Bool {
  @arrivals == earlier.arrivals and @early.deadlines == earlier.early.deadlines
}

// Whether it has the earlier waits, and those of this block's samples, and no others.
pub spec fn Patience.has_added(self, earlier: Patience, block: Block, arrived: Clocks) -> Bool {
  (every time: Time, now: MonotonicTime {
    @has_waited_for(time, now)
      == (earlier.has_waited_for(time, now) or any sample in block.samples {
        sample.time >= time and arrived.wait_start(sample.time) + @limit <= now
      })
  })
    and (@arrivals == earlier.arrivals or any through: Time {
      @arrivals == earlier.arrivals + [Arrival { through, arrived: arrived.monotonic }]
    })
}

// Whether its blocks were given to it in order of arrival.
pub spec fn Patience.is_in_order(self) -> Bool {
  every j in 0..@arrivals.size {
    every i in 0..j { @arrivals[i].arrived <= @arrivals[j].arrived }
  }
}

spec fn Patience.is_for_an_arrival(self, deadline: Deadline) -> Bool {
  any arrival in @arrivals {
    deadline.through == arrival.through and deadline.due == arrival.arrived + @limit
  }
}

spec fn Patience.is_scheduled(self, arrival: Arrival) -> Bool {
  any deadline in @deadlines {
    deadline.through >= arrival.through and deadline.due <= arrival.arrived + @limit
  }
}

pub fn Patience.new(limit: Duration) -> Patience {
  claim result.limit == limit and result.arrivals.size == 0 and not result.has_ended
  claim every time: Time, now: MonotonicTime { not result.has_waited_for(time, now) }
  claim result.now == MonotonicTime.distant_past() and result.position == 0

  Patience { limit, early: EarlyWaits(limit) }
}

// Adds the waits of a block's samples. Call it in order of arrival.
pub fn Patience.start(edit self, block: Frozen<Block>, arrived: Clocks) {
  claim @has_added(old self, block, arrived)

  past = block.samples.partition_point(sample => arrived.has_reached(sample.time))
  if past > 0 {
    @start_together(block.samples[past - 1].time, arrived.monotonic)
  }

  if past < block.samples.size { @early.start(block, past, arrived) }
}

fn Patience.start_together(edit self, through: Time, arrived: MonotonicTime) {
  claim @arrivals == old @arrivals + [Arrival { through, arrived }]

  @arrivals = proof_only(@arrivals + [Arrival { through, arrived }])
  if @ended_through is some(ended) and through <= ended { return }
  if @deadlines.last() is some(earlier) and earlier.through >= through { return }
  @deadlines.push_back(Deadline { due: arrived + @limit, through })
}

pub fn Patience.reserve(edit self, count: Size, early_count: Size) {
  @peak.set_expected(count)
  if @peak.should_shrink(@deadlines.size) { @deadlines.shrink_to_fit() }
  @deadlines.reserve(count)
  @early.reserve(early_count)
}

// Ends the waits that are due, and forgets those for samples that the feed has moved past.
pub fn Patience.advance(edit self, now: MonotonicTime, position: Time) {
  claim @now == max(old @now, now) and @position == max(old @position, position)
  claim every time: Time {
    if @is_in_order() and @has_waited_for(time, now) { @has_run_out_for(time) }
  }

  @now = proof_only(max(@now, now))
  @position = proof_only(max(@position, position))
  @early.advance(now, position)
  while @deadlines.first() is some(first) and (first.due <= now or first.through < position) {
    @end_first_wait()
  }
}

fn Patience.end_first_wait(edit self) {
  proved require @deadlines.size > 0
  proved require @deadlines[0].due <= @now or @deadlines[0].through < @position

  spec before = @deadlines
  @ended_through = @deadlines[0].through
  @deadlines.pop_front()
  if @peak.should_shrink(@deadlines.size) { @deadlines.shrink_to_fit() }
  prove every i in 0..@deadlines.size { @deadlines[i] == before[i + 1] }
}

pub fn Patience.end_all(edit self) {
  claim @has_ended and every time: Time { @has_run_out_for(time) }

  @has_ended = proof_only(true)
  @ended_through = last_time
  @deadlines.clear()
}

pub fn Patience.has_run_out_for(self, time: Time) -> Bool {
  @has_ended_for(time) or @early.has_run_out_for(time)
}

fn Patience.has_ended_for(self, time: Time) -> Bool {
  @ended_through is some(through) and time <= through
}

pub fn Patience.next_deadline(self) -> MonotonicTime? {
  // Whoever sleeps until then doesn't miss the end of any wait.
  claim every time: Time, now: MonotonicTime {
    if @is_in_order() and @has_waited_for(time, now) and not @has_run_out_for(time) {
      result is some(due) and due <= now
    }
  }

  first = @deadlines.first() else return @early.next_deadline()
  min(first.due, @early.next_deadline() else first.due)
}
