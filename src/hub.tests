with Hub = new(1_000)

// This takes 288 bytes of an inbox.
fn block_at(start: Time) -> Block {
  Block.evenly_spaced(start, 1, List.filled(10, i32(0))) else panic("out of range")
}

test "a station pauses only for its own subscriber that the broker is keeping waiting" {
  membership = Hub.subscribe(["A"])
  Hub.set_writing(membership.id, true)
  expect Hub.publish("A", block_at(0)) == 10
  expect not Hub.should_pause("A")

  Hub.set_writing(membership.id, false)
  expect Hub.should_pause("A") and not Hub.should_pause("B")

  expect Hub.take_news(membership.id).size == 1
  expect not Hub.should_pause("A")
}

test "a subscriber that has missed a block gets no later one" {
  membership = Hub.subscribe(["A"])
  for i in 0..4 { expect Hub.publish("A", block_at(i * 10)) == 10 }
  expect Hub.is_cut_off(membership.id)
  expect Hub.take_news(membership.id).size == 3

  expect Hub.publish("A", block_at(40)) == 10
  expect Hub.take_news(membership.id).is_empty()
}

test "a full table refuses new stations, and still serves the others" {
  var state = new(1_000)
  for i in 0..100_000 { expect state.promise("{i}", 1) == 1 }
  expect state.promise("new", 1) fails :full
  expect state.publish("new", block_at(0)) fails :full
  expect state.publish("7", block_at(0)) == 10
}
