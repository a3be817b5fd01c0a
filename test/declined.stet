// A station floods after a subscriber has declined its samples, while that's reading slowly or not
// at all.
import tasks
import ./broker { Client }
import ./stream { Stream, epoch }

fn main() {
  for by_closing in [false, true] { leave_in_short_memory(by_closing) }
  drop_while_not_reading()
  leave_while_another_fills_memory()
}

fn expect_samples(edit reader: Client, first: Int, end: Int) {
  for time in epoch + first..epoch + end { reader.expect_line("sample {time} A 7") }
}

fn leave_in_short_memory(by_closing: Bool) {
  server = broker.start(memory: "256M")
  var reader = Client.connect()
  reader.ask("subscribe 600000 A DEAD", "ok")
  Stream {}.publish(100)
  if by_closing { Net.shutdown(reader.socket) } else { reader.say("unsubscribe") }
  for name in ["A", "DEAD"] { reader.expect_line("gap 0 {name}") }
  expect_samples(edit reader, 0, 100_000)
  Stream {}.publish(1_200, first: 100)
  expect_samples(edit reader, 100_000, 1_000_000)
  reader.expect_line("end unsubscribed")
  broker.stop(server)
}

fn drop_while_not_reading() {
  server = broker.start(backlog_mb: 32)
  var reader = Client.connect(), link = Client.connect()
  reader.ask("subscribe 600000 A B", "ok")
  Stream {}.publish(100)
  end = epoch + 1_000_000
  for name in ["A", "B"] { link.ask("promise {name} {end}", "ok {end}") }
  _ = tasks.sleep(500ms)
  reader.say("drop B")
  _ = tasks.sleep(1s)
  Stream { name: "B" }.publish(500, first: 100)
  reader.say("unsubscribe")
  expect_samples(edit reader, 0, 1_000_000)
  for line in ["dropped B", "end unsubscribed"] { reader.expect_line(line) }
  broker.stop(server)
}

// The one that has left is the largest, and is hardly reading. It's the other that gives way.
fn leave_while_another_fills_memory() {
  server = broker.start(memory: "128M")
  var reader = Client.connect(), other = Client.connect()
  reader.ask("subscribe 600000 A", "ok")
  Stream {}.publish(350)
  reader.ask("unsubscribe", "gap 0 A")
  other.ask("subscribe 600000 B", "ok")
  socket = other.socket.id()
  _ = tasks.all(
    () => other.read_to_end(),
    () => {
      Stream { name: "B" }.publish(600)
      _ = Net.write(socket, "unsubscribe\n")
    },
  )

  expect_samples(edit reader, 0, 3_500_000)
  reader.expect_line("end unsubscribed")
  broker.stop(server)
}
