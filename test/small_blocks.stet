// Subscribers that have fallen behind on many small blocks all catch up at once, in short memory.
import exec
import tasks
import ./broker { Client }

const epoch = 1_700_000_000_000_000_000
const large_count = 200_000  // These samples come first, and fill the sockets.

fn main() {
  for is_a_stop in [true, false] { catch_up_together(is_a_stop) }
}

fn catch_up_together(is_a_stop: Bool) {
  server = broker.start(variables: [exec.EnvVar { name: "STET_MEMORY", value: "256M" }])
  var readers = List.filled_by(20, _ => Client.connect())
  for edit reader in readers { reader.ask("subscribe 600000 A", "ok") }
  sockets = readers.map(reader => reader.socket.id())
  publish(80_000)
  last_line = if is_a_stop { "end shutdown" } else { "end unsubscribed" }
  _ = tasks.all(
    () => tasks.each(edit readers, (_, reader) => {
      (size, line) = reader.read_to_end()
      expected = (large_count + 80_000) * "sample {epoch} A 7\n".size + last_line.size + 1
      if line != last_line or size != expected { panic("a reader got {size} bytes, to `{line}`") }
    }),
    () => {
      if not is_a_stop {
        _ = tasks.sleep(3s)
        for socket in sockets { _ = Net.write(socket, "unsubscribe\n") }
        _ = tasks.sleep(1s)
      }

      broker.stop(server)
    },
  )
}

fn publish(small_count: Int) {
  var link = Client.connect()
  for start in epoch..epoch + large_count by 10_000 {
    link.ask("block A {start} 1{" 7".repeat(10_000)}", "ok 10000")
    link.ask("promise A {start + 10_000}", "ok {start + 10_000}")
  }

  first = epoch + large_count
  for start in first..first + small_count by 500 {
    link.connection.send(List.filled_by(500, i => "block A {start + i} 1 7\n").join(""))
    for _ in 0..500 { link.expect_line("ok 1") }
  }

  link.ask("promise A {first + small_count}", "ok {first + small_count}")
}
