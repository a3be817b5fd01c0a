// Times the waits of samples that arrived ahead of the broker's clock. Each of those has a deadline
// of its own, so a block's are worked out one by one from its samples.
import ./clocks { Clocks }
import ./peak { Peak }
import ./samples { Block, Time }

// At `due`, the wait ends for all samples up to and including `through`.
pub data Deadline { due: MonotonicTime, through: Time }

// A block's samples from `at` on. `start` is the first one's, so that sifting doesn't read blocks.
type Countdown { start: MonotonicTime, arrived: Clocks, block: Frozen<Block>, at: Size }
  claim @at < @block.samples.size and @start == @arrived.wait_start(@block.samples[@at].time)

fn Countdown.new(arrived: Clocks, block: Frozen<Block>, at: Size) -> Countdown {
  require at < block.samples.size

  sample = block.samples[at]
  start = arrived.wait_start(sample.time)
  if at == 0 or at < block.samples.size - 1 { return Countdown { start, arrived, block, at } }

  // A feed can rest at this sample's time with the whole block sent, so let go of the rest.
  Countdown { start, arrived, block: Frozen.of(Block([sample])), at: 0 }
}

fn Countdown.time(self) -> Time { @block.samples[@at].time }

spec fn Countdown.holds(self, deadline: Deadline, limit: Duration) -> Bool {
  deadline.due == @arrived.wait_start(deadline.through) + limit
    and any at in @at..@block.samples.size { @block.samples[at].time == deadline.through }
}

fn starts_before(a: Countdown, b: Countdown) -> Bool { a.start < b.start }

pub type EarlyWaits {
  pub readonly limit: Duration,
  countdowns: Heap<Countdown> = Heap(),
  peak: Peak = Peak(),
  ended_before: Int = 0,

  // Every sample's deadline so far, which only the claims read.
  pub readonly deadlines: ProofOnly<List<Deadline>> = proof_only([]),
}
  claim is_heap(@countdowns.items(), starts_before)

  // The countdowns have only samples' deadlines, and all of those that are still waiting.
  claim every countdown in @countdowns.items() {
    every deadline: Deadline {
      if countdown.holds(deadline, @limit) { @deadlines.has(deadline) }
    }
  }

  claim every deadline in @deadlines {
    @has_run_out_for(deadline.through)
      or any countdown in @countdowns.items() { countdown.holds(deadline, @limit) }
  }

  claim every method { @limit == old @limit }
  claim every method except [start] { @deadlines == old @deadlines }

// Whether a sample at `time` or later has waited in full by `now`.
pub spec fn EarlyWaits.has_waited_for(self, time: Time, now: MonotonicTime) -> Bool {
  any deadline in @deadlines { deadline.through >= time and deadline.due <= now }
}

pub fn EarlyWaits.new(limit: Duration) -> EarlyWaits {
  claim result.limit == limit and result.deadlines.size == 0
  claim every time: Time { not result.has_run_out_for(time) }

  EarlyWaits { limit }
}

// Adds the waits of a block's samples from `first` on.
pub fn EarlyWaits.start(edit self, block: Frozen<Block>, first: Size, arrived: Clocks) {
  require first < block.samples.size
  claim every time: Time { @has_run_out_for(time) == (old self).has_run_out_for(time) }
  claim every time: Time, now: MonotonicTime {
    @has_waited_for(time, now)
      == ((old self).has_waited_for(time, now) or any at in first..block.samples.size {
        block.samples[at].time >= time
          and arrived.wait_start(block.samples[at].time) + @limit <= now
      })
  }

  @deadlines = proof_only(
    @deadlines + block.samples[first..].map(sample => Deadline {
      due: arrived.wait_start(sample.time) + @limit,
      through: sample.time,
    })
  )

  if block.samples[block.samples.size - 1].time < @ended_before { return }
  @countdowns.push(Countdown(arrived, block, first), starts_before)
}

pub fn EarlyWaits.reserve(edit self, count: Size) {
  @peak.set_expected(count)
  if @peak.should_shrink(@countdowns.size) { @countdowns.shrink_to_fit() }
  @countdowns.reserve(count)
}

// Ends the waits that are due, and forgets those for samples that the feed has moved past.
pub fn EarlyWaits.advance(edit self, now: MonotonicTime, position: Time) {
  claim every time: Time {
    @has_run_out_for(time)
      == ((old self).has_run_out_for(time) or time < position or @has_waited_for(time, now))
  }

  @ended_before = max(@ended_before, position)
  while @countdowns.peek() is some(first) and @is_over(first.arrived, first.time(), now) {
    invariant every time: Time {
      if @has_run_out_for(time) {
        (old self).has_run_out_for(time) or time < position or @has_waited_for(time, now)
      }
    }

    @move_first_on(now)
  }
}

fn EarlyWaits.is_over(self, arrived: Clocks, time: Time, now: MonotonicTime) -> Bool {
  @has_run_out_for(time) or arrived.wait_start(time) + @limit <= now
}

// Takes the first countdown past all of its samples whose waits are over.
fn EarlyWaits.move_first_on(edit self, now: MonotonicTime) {
  proved require @countdowns.peek() is some(first) and @is_over(first.arrived, first.time(), now)
  claim @ended_before >= old @ended_before
  claim @ended_before == old @ended_before or any deadline in @deadlines {
    deadline.through == @ended_before - 1 and deadline.due <= now
  }

  Countdown { arrived, block, at, .. } = @countdowns.peek() else panic("there's no countdown")
  samples = block.samples
  next = at + 1 + samples[at + 1..].partition_point(sample => @is_over(arrived, sample.time, now))
  through = samples[next - 1].time
  spec ended = Deadline { due: arrived.wait_start(through) + @limit, through }
  prove @countdowns.items()[0].holds(ended, @limit)
  prove @deadlines.has(ended)
  prove @is_over(arrived, through, now)
  @ended_before = max(@ended_before, through + 1)
  if next < samples.size {
    @countdowns.replace_first(Countdown(arrived, block, next), starts_before)
  } else {
    @countdowns.pop(starts_before)
    if @peak.should_shrink(@countdowns.size) { @countdowns.shrink_to_fit() }
  }
}

pub fn EarlyWaits.has_run_out_for(self, time: Time) -> Bool { time < @ended_before }

pub fn EarlyWaits.block_count(self) -> Size { @countdowns.size }

pub fn EarlyWaits.next_deadline(self) -> MonotonicTime? {
  claim every time: Time, now: MonotonicTime {
    if @has_waited_for(time, now) and not @has_run_out_for(time) {
      result is some(due) and due <= now
    }
  }

  first = try @countdowns.peek()
  first.start + @limit
}
