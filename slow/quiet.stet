// Forty subscribers chose a busy station, a silent one and a quiet one, and their backlogs fill
// memory. Someone who chose only the quiet one must not notice, and the forty must lose nothing.
import tasks
import ../test/broker { Client, Rest }
import ../test/stream { block_size, epoch }

const block_count = 2_000
const batch_size = 100
const end = epoch + block_count * block_size

data Reader { client: Client, rest: Rest = Rest { size: 0, last_line: "" } }

fn main() {
  server = broker.start(memory: "256M")
  var readers = List.filled_by(40, _ => Reader { client: Client.connect() })
  for edit reader in readers { reader.client.ask("subscribe 3600000 B QUIET SLOW", "ok") }
  sockets = readers.map(reader => reader.client.socket.id())
  (_, quiet_count) = tasks.all(
    () => tasks.each(edit readers, (_, reader) => { reader.rest = reader.client.read_to_end() }),
    () => {
      count = tasks.cancel_when(publish_quietly, () => publish_busily() catch e { panic("{e}") })
      for socket in sockets { _ = Net.write(socket, "unsubscribe\n") }
      count
    },
  )

  expected = block_count * block_size * "sample {epoch} B 7\n".size
    + quiet_count * "sample {end} QUIET 5\n".size
    + "gap 0 QUIET\ngap 0 SLOW\ngap {end} B\n".size
  for reader in readers { reader.rest.check(expected, "end unsubscribed") }
  broker.stop(server)
}

fn publish_busily() {
  var link = Client.connect()
  values = " 7".repeat(block_size)
  for first in 0..block_count by batch_size {
    starts = List.filled_by(batch_size, i => epoch + (first + i) * block_size)
    for start in starts {
      link.connection.send("block B {start} 1{values}\npromise B {start + block_size}\n")
    }

    for start in starts {
      link.expect_line("ok {block_size}")
      link.expect_line("ok {start + block_size}")
    }
  }
}

// Sends a sample every 10 ms until it's canceled, and returns how many it sent.
fn publish_quietly() -> Int {
  var links = List.filled_by(4, _ => Client.connect())
  var witnesses = List.filled_by(3, _ => Client.connect()), bystander = Client.connect()
  bystander.ask("subscribe 0 QUIET", "ok")
  var count = 0
  while tasks.sleep(10ms) is :woke {
    tasks.uncanceled(1m, () => {
      send_unpaused(edit links, edit witnesses, "block QUIET {end + count} 1 5")
      if count == 0 { bystander.expect_line("gap 0 QUIET") }
      bystander.expect_line("sample {end + count} QUIET 5")
    })

    count += 1
  }

  count
}

// The machine can stall too, so a pause is told by later commands being answered first. But a link
// whose task was running during a stall loses its turn, and is overtaken just as if it were paused.
// That only happens to one link, while a pause holds up all of a station's. So each sends the
// block.
fn send_unpaused(edit links: [Client], edit witnesses: [Client], block: Str) {
  for edit link in links { link.say(block) }
  for edit witness in witnesses { witness.ask("promise UNCHOSEN 1", "ok 1") }
  if links.all(link => Net.peek(link.socket) is not :has_input) {
    panic("QUIET was paused at `{block}`")
  }

  var replies = List<Text>()
  for edit link in links { replies.push(link.read_line()) }
  if replies.sorted() != ["ok 0", "ok 0", "ok 0", "ok 1"] { panic("`{block}` got {replies}") }
}
