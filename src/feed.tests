// Adds a block whose values are all 0.
fn Feed.add(edit self, source: Source, start: Time, step: Int, count: Size) {
  block = Block.evenly_spaced(start, step, List.filled(count, i32(0))) else panic("out of range")
  @add_block(source, Frozen.of(block))
}

// Takes all that can be sent now. Stations are named A, B and so on.
fn Feed.drain(edit self) -> Text {
  var lines = List<Text>()
  while @next() is some(item) {
    lines.push(match item {
      :sample(reading) => "{name_of(reading.source)}{reading.sample.time}"
      :late(reading) => "late {name_of(reading.source)}{reading.sample.time}"
    })
  }

  lines.join(", ")
}

fn name_of(source: Source) -> Str { "ABCD"[source..source + 1] }

test "samples are released up to the slowest promise, but not at it" {
  var feed = Feed(2)
  feed.add(1, 10, 5, 4)
  feed.add(0, 10, 10, 3)
  feed.add_promise(0, 100)
  expect feed.drain() == ""
  feed.add_promise(1, 20)
  expect feed.drain() == "A10, B10, B15"
  feed.add_promise(1, 3)
  expect feed.drain() == ""
  feed.add_promise(1, 31)
  expect feed.drain() == "A20, B20, B25, A30"
}

test "a block that breaks a promise is late only as far as the feed has moved" {
  var feed = Feed(2)
  feed.add(0, 20, 1, 1)
  feed.add_promise(0, 50)
  feed.add_promise(1, 50)
  expect feed.drain() == "A20"
  feed.add(1, 0, 10, 4)
  expect feed.drain() == "late B0, late B10, B20, B30"
}
