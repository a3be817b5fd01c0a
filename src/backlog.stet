// The samples that one subscriber has yet to be sent, merged into time order. Blocks are shared
// among subscribers, so a backlog only keeps its own place in each.
import ./peak { Peak }
import ./samples { Block, Sample, Time }

// A station's position in the list that the subscriber chose.
pub type Source = Size

pub data Reading { source: Source, sample: Sample }

// `time` repeats the next sample's, so that sifting the heap doesn't read the blocks. A backlog
// of small blocks is mostly cursors, so the other numbers are narrow.
type Cursor { time: Time, block: Frozen<Block>, source: u32, at: u32 }
  claim @at < @block.samples.size and @time == @block.samples[@at].time

spec fn Cursor.holds(self, reading: Reading) -> Bool {
  reading.source == @source and @block.samples[@at..].has(reading.sample)
}

fn comes_before(a: Cursor, b: Cursor) -> Bool {
  a.time < b.time or (a.time == b.time and a.source < b.source)
}

pub type Backlog {
  cursors: Heap<Cursor> = Heap(),
  peak: Peak = Peak(),
  blocks_by_source: List<Int> = [],
  pub readonly memory: Int = 0,  // A block counts in full until its last sample is taken.
}
  claim @memory == @cursors.items().sum(cursor => 16 * cursor.block.samples.size + 128)
  claim is_heap(@cursors.items(), comes_before)
  claim every source: Source {
    @blocks_of(source) == @cursors.items().count(cursor => cursor.source == source)
  }

pub fn Backlog.new() -> Backlog { Backlog {} }

pub fn Backlog.block_count(self) -> Size { @cursors.size }

pub fn Backlog.has_samples_of(self, source: Source) -> Bool {
  claim result == any reading: Reading { reading.source == source and @copies_of(reading) > 0 }

  prove every cursor in @cursors.items() {
    @copies_of(Reading { source: cursor.source, sample: cursor.block.samples[cursor.at] }) > 0
  }

  @blocks_of(source) > 0
}

fn Backlog.blocks_of(self, source: Source) -> Int { @blocks_by_source.get(source) else 0 }

// How many times the backlog holds this reading.
pub spec fn Backlog.copies_of(self, reading: Reading) -> Int {
  @cursors.items().count(cursor => cursor.holds(reading))
}

pub fn Backlog.add(edit self, source: Source, take block: Frozen<Block>) {
  claim every reading: Reading {
    @copies_of(reading)
      == (old self).copies_of(reading)
        + Int(reading.source == source and (old block).samples.has(reading.sample))
  }

  claim every other: Source {
    other == source or @has_samples_of(other) == (old self).has_samples_of(other)
  }

  first = block.samples.first() else return
  @memory += block.memory()
  @blocks_by_source.grow_to(source + 1, 0)
  @blocks_by_source[source] += 1
  @cursors.push(Cursor { time: first.time, source: u32(source), block, at: 0 }, comes_before)
}

pub fn Backlog.reserve(edit self, count: Size) {
  @peak.set_expected(count)
  if @peak.should_shrink(@cursors.size) { @cursors.shrink_to_fit() }
  @cursors.reserve(count)
}

pub fn Backlog.oldest_time(self) -> Time? {
  claim every reading: Reading {
    if @copies_of(reading) > 0 { result is some(time) and time <= reading.sample.time }
  }

  @cursors.peek()?.time
}

// Removes the oldest reading. Of those that tie, it's the one whose station was listed first.
pub fn Backlog.pop(edit self) -> Reading {
  require @oldest_time() is not none
  claim (old self).oldest_time() == result.sample.time
  claim every reading: Reading {
    @copies_of(reading) == (old self).copies_of(reading) - Int(reading == result)
  }

  claim (old self).has_samples_of(result.source) and every other: Source {
    other == result.source or @has_samples_of(other) == (old self).has_samples_of(other)
  }

  cursor = @cursors.peek() else panic("the backlog is empty")
  reading = Reading { source: cursor.source, sample: cursor.block.samples[cursor.at] }
  spec before = @cursors.items()
  if cursor.block.samples.get(cursor.at + 1) is some(next) {
    advanced = Cursor { ..cursor, time: next.time, at: cursor.at + 1 }
    spec replacement = advanced
    @cursors.replace_first(advanced, comes_before)
    proof advancing_takes_one(before, @cursors.items(), replacement, reading)
  } else {
    @memory -= cursor.block.memory()
    @blocks_by_source[cursor.source] -= 1
    @cursors.pop(comes_before)
    if @peak.should_shrink(@cursors.size) { @cursors.shrink_to_fit() }
    proof finishing_takes_one(before, @cursors.items(), reading)
  }

  reading
}

spec fn Cursor.is_at(self, reading: Reading) -> Bool {
  reading.source == @source and reading.sample == @block.samples[@at]
}

spec fn has_lost_just(before: [Cursor], after: [Cursor], reading: Reading) -> Bool {
  every other: Reading {
    after.count(cursor => cursor.holds(other))
      == before.count(cursor => cursor.holds(other)) - Int(other == reading)
  }
}

proof fn advancing_takes_one(
  before: [Cursor],
  after: [Cursor],
  advanced: Cursor,
  reading: Reading,
) {
  require before.size > 0, before[0].is_at(reading)
  require advanced.source == before[0].source, advanced.at == before[0].at + 1
  require advanced.block.samples == before[0].block.samples
  require is_permutation(after, before.with_item_at(0, advanced))
  claim has_lost_just(before, after, reading)

  prove every other: Reading {
    Int(advanced.holds(other)) == Int(before[0].holds(other)) - Int(other == reading)
  }
}

proof fn finishing_takes_one(before: [Cursor], after: [Cursor], reading: Reading) {
  require before.size > 0, before[0].is_at(reading)
  require before[0].at == before[0].block.samples.size - 1
  require is_permutation(after + [before[0]], before)
  claim has_lost_just(before, after, reading)
}
