// Estimates of the memory that subscribers' lists are about to take.
part of hub

// How many more bytes a block takes in a feed than in an inbox, and an early one besides.
const played_room = 8
const early_room = 40

// The bytes that a block takes in a subscriber's own lists.
const block_room = 56

fn State.growth(self) -> Growth {
  var inboxes: i128 = 0, backlogs: i128 = 0
  for _, subscriber in @subscribers {
    inboxes += room_to_play(subscriber.inbox.batch)
    backlogs += subscriber.backlog_size * block_room
  }

  Growth {
    inboxes: Size.of(inboxes) else panic("the inboxes are in memory"),
    backlogs: Size.of(backlogs) else panic("the backlogs are in memory"),
  }
}

// The runtime also lists the blocks that a task holds, at 24 bytes a slot, in a table that doubles
// when it's three quarters full. test/small_blocks.stet fails if these numbers are too low.
fn room_to_play(batch: Batch) -> Size {
  slots = i128(1) << u64(batch.block_count + batch.block_count / 3).bit_width()
  room = batch.block_count * played_room + batch.early_count * early_room + 24 * slots
  Size.of(room) else panic("the inbox is in memory")
}

// News is shared, but each of its subscribers has entries of its own, in lists that may double.
fn State.cost_of(self, name: Str, memory: Size) -> Size {
  holders = @subscribers.count((_, subscriber) => subscriber.sources.has(name))
  Size.of(memory + holders * 2 * block_room) else panic("the subscribers are in memory")
}
