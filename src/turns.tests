import ./samples { Block }

with Hub = hub.new(1_000)
with Turns = Queue()

fn join_after(block_count: Int, station: Str) -> Place {
  var progress = Progress()
  for _ in 0..=block_count { progress = Turns.add_block(progress, 160_000) }
  Turns.join(progress, station, 160_000)
}

test "the link that has sent least goes first, and of two that tie, the one that came first" {
  (ahead, first, second) = (join_after(1, "A"), join_after(0, "B"), join_after(0, "C"))
  expect Turns.is_next(first.ticket) and not Turns.is_next(second.ticket)
  _ = take first
  expect Turns.is_next(second.ticket) and not Turns.is_next(ahead.ticket)
  _ = take second
  expect Turns.is_next(ahead.ticket)
}

test "a new link gets only a few blocks in ahead of one that has sent for long" {
  veteran = join_after(1_000, "A")
  for block_count in 0..5 {
    newcomer = join_after(block_count, "B")
    expect Turns.is_next(if block_count < 3 { newcomer.ticket } else { veteran.ticket })
  }
}

test "a link that's paused holds up nobody, and keeps its place" {
  membership = Hub.subscribe(["A"])
  block = Block.evenly_spaced(0, 1, List.filled(10, i32(0))) else panic("out of range")
  expect Hub.publish("A", block) == 10
  (paused, other) = (join_after(0, "A"), join_after(0, "B"))
  expect Turns.is_next(other.ticket)
  _ = Hub.take_news(membership.id)
  expect Turns.is_next(paused.ticket)
}
