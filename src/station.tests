fn Station.send(edit self, start: Time, count: Size) -> Size {
  block = Block.evenly_spaced(start, 1, List.filled(count, i32(0))) else panic("out of range")
  @trim(block, Moment.epoch()).samples.size
}

// Each of its blocks is a run of its own, at 0, 10, 20 and so on.
fn jittery_station(block_count: Size) -> Station {
  var station = Station()
  for i in 0..block_count { expect station.send(i * 10, 2) == 2 }
  station
}

test "a station with many runs forgets the oldest, and refuses what it can no longer judge" {
  var station = jittery_station(16_384)
  station.promise(200_000, Moment.epoch())
  expect station.seen.run_count() == 8_192
  expect station.send(81_911, 2) fails :forgotten(81_912)
  expect station.send(81_912, 10) == 8
}

test "nothing is forgotten ahead of a promise" {
  var station = jittery_station(16_384)
  station.promise(21, Moment.epoch())
  expect station.send(0, 1) fails :forgotten(12)
  expect station.send(20, 3) == 1
}

test "a station that never promises is refused in the end, until it does" {
  var station = jittery_station(32_768)
  expect station.send(400_000, 1) fails :too_fragmented
  station.promise(400_000, Moment.epoch())
  expect station.send(400_000, 1) == 1
}

test "an unbroken stream is accepted however long it is, even if its newest blocks come first" {
  var station = Station()
  for i in reverse 0..33_000 { expect station.send(i * 3, 3) == 3 }
}

test "a clock may be ten seconds ahead, and no more" {
  var station = Station()
  expect station.send(10_000_000_000, 1) == 1
  expect station.send(10_000_001_000, 1) fails :in_the_future
  expect station.send(9_000_000_000_000_000_000, 1) fails :in_the_future
}
