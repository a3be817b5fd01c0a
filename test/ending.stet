// Subscribers that send more while their feeds are ending. It takes real sockets to show this: one
// that the broker has closed answers with a reset, and throws away what it had yet to deliver.
import tasks
import ./broker { Client }
import ./stream { Stream, block_size, epoch }

// Each is tried on its own, and all of them over and over.
const remarks: List<Text> = [
  "drop DEAD\n",
  "unsubscribe\n",
  "hello\n",
  "unsub",
  "x".repeat(300_000),
]

fn main() {
  server = broker.start(backlog_mb: 1)
  _ = tasks.all(
    drop_after_falling_behind,
    () => end_all_feeds("left", "unsubscribe\n", "end unsubscribed", kinds: [
      "subscribe", "keep 0",
    ]),
    () => end_all_feeds("rude", "hello\n", "error expected: unsubscribe", kinds: ["subscribe"]),
  )

  var readers = subscribe_and_publish("stop", ["subscribe", "keep 0"])
  _ = tasks.all(() => read_all(edit readers, "stop", "end shutdown"), () => broker.stop(server))
}

fn subscribe_and_publish(name: Str, kinds: [Str]) -> List<Client> {
  var readers = List<Client>()
  for kind in kinds {
    for _ in 0..=remarks.size {
      var reader = Client.connect()
      reader.say("{kind} 600000 {name} DEAD")
      if not reader.read_line().starts_with("ok") { panic("the subscription was refused") }
      readers.push(reader)
    }
  }

  Stream { name }.publish(1, pause: 20ms)
  readers
}

fn end_all_feeds(name: Str, request: Str, last_line: Str, kinds: [Str]) {
  var readers = subscribe_and_publish(name, kinds)
  for reader in readers { _ = Net.write(reader.socket, request) }
  read_all(edit readers, name, last_line)
}

fn read_all(edit readers: [Client], name: Str, last_line: Str) {
  tasks.each(edit readers, (index, reader) => {
    remark = remarks.get(index % (remarks.size + 1))
    _ = tasks.sleep(3s)
    if remark is some(text) { _ = Net.write(reader.socket, text) }
    for station in [name, "DEAD"] { reader.expect_line("gap 0 {station}") }
    for count in 0..block_size {
      if remark is none and count % 1_000 == 0 {
        _ = tasks.sleep(1s)
        _ = Net.write(reader.socket, remarks.join(""))
      }

      reader.expect_line("sample {epoch + count} {name} 7")
    }

    reader.expect_line(last_line)
  })
}

// It's owed 70,000 samples, or a block or two more if the sockets held that much.
fn drop_after_falling_behind() {
  var reader = Client.connect(), link = Client.connect()
  reader.ask("subscribe 600000 A B", "ok")
  end = epoch + 1_000_000_000
  for name in ["A", "B"] { link.ask("promise {name} {end}", "ok {end}") }
  Stream {}.publish(30, pause: 20ms)
  var count = 0
  loop {
    if count >= 60_000 and count % block_size == 3_000 {
      _ = tasks.sleep(3s)
      reader.say("drop B")
    }

    line = reader.read_line()
    if line == "error fell too far behind" and count >= 70_000 and count % block_size == 0 {
      return
    }

    if line != "sample {epoch + count} A 7" { panic("after {count} samples came `{line}`") }
    count += 1
  }
}
