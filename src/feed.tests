fn at(elapsed: Duration) -> MonotonicTime { MonotonicTime.distant_past() + elapsed }

// Adds a block whose values are all 0.
fn Feed.add(edit self, source: Source, start: Time, step: Int, count: Size, now: Duration = 0s) {
  block = Block.evenly_spaced(start, step, List.filled(count, i32(0))) else panic("out of range")
  @add_block(source, Frozen.of(block), at(now))
}

// Takes all that can be sent now. Stations are named A, B and so on.
fn Feed.drain(edit self, now: Duration = 0s) -> Text {
  @advance_clock(at(now))
  var lines = List<Text>()
  while @next() is some(item) {
    lines.push(match item {
      :sample(reading) => "{name_of(reading.source)}{reading.sample.time}"
      :gap(source, time) => "gap {name_of(source)}{time}"
      :resume(source, time) => "resume {name_of(source)}{time}"
      :late(reading) => "late {name_of(reading.source)}{reading.sample.time}"
    })
  }

  lines.join(", ")
}

fn name_of(source: Source) -> Str { "ABCD"[source..source + 1] }

test "samples are released up to the slowest promise, but not at it" {
  var feed = Feed(2, 5s)
  feed.add(1, 10, 5, 4)
  feed.add(0, 10, 10, 3)
  feed.add_promise(0, 100)
  expect feed.drain() == ""
  feed.add_promise(1, 20)
  expect feed.drain() == "A10, B10, B15"
  feed.add_promise(1, 3)
  expect feed.drain() == ""
  feed.add_promise(1, 31)
  expect feed.drain() == "A20, B20, B25, A30"
}

test "a block that breaks a promise is late only as far as the feed has moved" {
  var feed = Feed(2, 5s)
  feed.add(0, 20, 1, 1)
  feed.add_promise(0, 50)
  feed.add_promise(1, 50)
  expect feed.drain() == "A20"
  feed.add(1, 0, 10, 4)
  expect feed.drain() == "late B0, late B10, B20, B30"
}

test "when patience runs out, a gap is marked until the station catches up" {
  var feed = Feed(2, 5s)
  feed.add(0, 10, 10, 3)
  feed.add_promise(0, 100)
  feed.add_promise(1, 15)
  expect feed.drain(4999ms) == "A10"
  expect feed.next_deadline() == at(5s)
  expect feed.drain(5s) == "gap B15, A20, A30"

  feed.add(1, 15, 10, 1, 6s)
  feed.add_promise(1, 25)
  expect feed.drain(6s) == "late B15"
  feed.add(1, 25, 10, 2, 7s)
  feed.add_promise(1, 45)
  expect feed.drain(7s) == "late B25, resume B30, B35"
}

test "a station in a gap is still waited for, and its gap is marked once" {
  var feed = Feed(2, 5s)
  feed.add(0, 10, 1, 1)
  feed.add_promise(0, 100)
  expect feed.drain(5s) == "gap B0, A10"
  feed.add(0, 20, 1, 1, 6s)
  expect feed.drain(10s) == ""
  expect feed.drain(11s) == "A20"
}

test "a sample that's due takes older ones with it, and leaves newer ones waiting" {
  var feed = Feed(3, 5s)
  feed.add(0, 50, 1, 1)
  feed.add(1, 40, 20, 2, 4s)
  feed.add_promise(0, 51)
  feed.add_promise(1, 45)
  feed.add_promise(2, 30)
  expect feed.drain(5s) == "gap C30, B40, gap B45, A50"
  expect feed.drain(9s) == "gap A51, B60"
}

test "a feed that stops waiting gives up all that it holds" {
  var feed = Feed(1, 1h)
  feed.add(0, 9_000_000_000_000_000_000, 1, 1)
  expect feed.drain() == ""
  feed.stop_waiting()
  expect feed.drain() == "gap A0, A9000000000000000000"
}
