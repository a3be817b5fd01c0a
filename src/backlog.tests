type Small = Int where 0 <= it <= 5
data Burst { source: Small, start: Small, pause: Small, count: Small }

test "readings come out by time, and then by station" (bursts: List<Burst>) {
  var backlog = Backlog(), expected = List<(Int, Int)>()
  for burst in bursts {
    values = List.filled(burst.count, i32(0))
    block = Block.evenly_spaced(burst.start, burst.pause + 1, values) else panic("out of range")
    for sample in block.samples { expected.push((sample.time, burst.source)) }
    backlog.add(burst.source, Frozen.of(block))
  }

  for (time, source) in expected.sorted() {
    expect backlog.oldest_time() == time
    expect backlog.pop() == Reading { source, sample: Sample { time, value: 0 } }
  }

  expect backlog.oldest_time() is none and backlog.memory == 0
}

test "a backlog has a station's samples until the last of them is taken" (bursts: List<Burst>) {
  var backlog = Backlog(), held = [0; 6]
  for burst in bursts {
    values = List.filled(burst.count, i32(0))
    block = Block.evenly_spaced(burst.start, burst.pause + 1, values) else panic("out of range")
    backlog.add(burst.source, Frozen.of(block))
    held[burst.source] += burst.count
  }

  loop {
    for source, count in held { expect backlog.has_samples_of(source) == (count > 0) }
    if backlog.oldest_time() is none { break }
    held[backlog.pop().source] -= 1
  }
}
