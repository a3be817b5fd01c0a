// Subscribers to the same station hold the same number of blocks, so all their lists double at the
// same moment. With small blocks those lists are most of memory, and the jump mustn't hurt anyone
// who's reading or publishing.
import tasks
import ./broker { Client }
import ./stream { Stream, block_size, epoch }

const block_count = 40_000
const batch_size = 50

// Over a doubling of their number, the jump comes at every level of memory.
fn main() {
  for count in 18..=36 by 3 {
    with_subscribers_that_wait(count)
    with_subscribers_that_stall(count)
  }
}

// Their backlogs grow.
fn with_subscribers_that_wait(count: Size) {
  server = broker.start(memory: "64M")
  var readers = List.filled_by(count, _ => Client.connect())
  for edit reader in readers { reader.ask("subscribe 3600000 A", "ok") }
  size = "gap 0 A\n".size + block_count * "sample {epoch} A 7\n".size
  _ = tasks.all(
    () => tasks.each(edit readers, (_, reader) => reader.read_to_end().check(size, "end shutdown")),
    () => {
      publish_small_blocks()
      broker.stop(server)
    },
  )
}

// Their inboxes grow, once a few large blocks have filled their sockets.
fn with_subscribers_that_stall(count: Size) {
  server = broker.start(memory: "64M")
  var readers = List.filled_by(count, _ => Client.connect())
  for edit reader in readers { reader.ask("subscribe 0 A", "ok") }
  Stream { start: epoch - 20 * block_size }.publish(20)
  publish_small_blocks()
  readers.clear()
  broker.stop(server)
}

// A bystander follows a station of their own meanwhile.
fn publish_small_blocks() {
  var link = Client.connect(), other_link = Client.connect(), bystander = Client.connect()
  bystander.ask("subscribe 3600000 BY", "ok")
  for first in 0..block_count by batch_size {
    Stream { block_size: 1 }.send_batch(edit link, first, batch_size)
    other_link.ask("block BY {first} 1 5", "ok 1")
    other_link.ask("promise BY {first + 1}", "ok {first + 1}")
    bystander.expect_line("sample {first} BY 5")
  }
}
