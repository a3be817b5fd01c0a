// Subscribers that send more while their feeds are ending. It takes real sockets to show this: one
// that the broker has closed answers with a reset, and throws away what it had yet to deliver.
import tasks
import ./broker { Client }

const block_size = 10_000
const epoch = 1_700_000_000_000_000_000

fn main() {
  server = broker.start(backlog_mb: 1)
  _ = tasks.all(drop_after_unsubscribing, drop_after_falling_behind)
  var reader = subscribe_and_publish("stop")
  _ = tasks.all(
    () => drop_and_expect_a_block(edit reader, "stop", "end shutdown"),
    () => broker.stop(server),
  )
}

fn publish(name: Str, block_count: Int) {
  var link = Client.connect()
  for start in epoch..epoch + block_count * block_size by block_size {
    link.ask("block {name} {start} 1{" 7".repeat(block_size)}", "ok {block_size}")
    _ = tasks.sleep(20ms)
  }
}

fn subscribe_and_publish(name: Str) -> Client {
  var reader = Client.connect()
  reader.ask("subscribe 600000 {name} DEAD", "ok")
  publish(name, 1)
  reader
}

fn drop_and_expect_a_block(edit reader: Client, name: Str, last_line: Str) {
  _ = tasks.sleep(3s)
  reader.say("drop DEAD")
  for station in [name, "DEAD"] { reader.expect_line("gap 0 {station}") }
  for time in epoch..epoch + block_size { reader.expect_line("sample {time} {name} 7") }
  reader.expect_line(last_line)
}

fn drop_after_unsubscribing() {
  var reader = subscribe_and_publish("left")
  reader.say("unsubscribe")
  drop_and_expect_a_block(edit reader, "left", "end unsubscribed")
}

// It's owed 70,000 samples, or a block or two more if the sockets held that much.
fn drop_after_falling_behind() {
  var reader = Client.connect(), link = Client.connect()
  reader.ask("subscribe 600000 A B", "ok")
  end = epoch + 1_000_000_000
  for name in ["A", "B"] { link.ask("promise {name} {end}", "ok {end}") }
  publish("A", 30)
  var count = 0
  loop {
    if count >= 60_000 and count % block_size == 3_000 {
      _ = tasks.sleep(3s)
      reader.say("drop B")
    }

    line = reader.read_line()
    if line == "error fell too far behind" and count >= 70_000 and count % block_size == 0 {
      return
    }

    if line != "sample {epoch + count} A 7" { panic("after {count} samples came `{line}`") }
    count += 1
  }
}
