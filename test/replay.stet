// Replays a recording as fast as the broker will take it. Each block goes out four times, so the
// broker falls behind, and has to pause the station if it's not to cut off its subscribers.
import tasks
import ./broker { Client }
import ./stream { Stream, block_size, epoch }

const block_count = 200  // This is four times the limit on a backlog.

fn main() {
  server = broker.start(backlog_mb: 8)
  var readers = List.filled_by(4, _ => Client.connect())
  for edit reader in readers { reader.ask("subscribe 3600000 A", "ok") }
  _ = tasks.all(
    () => tasks.each(edit readers, (_, reader) => {
      (size, last_line) = reader.read_to_end()
      if last_line != "end shutdown" { panic("a fast reader got `{last_line}`") }
      expected = block_count * block_size * "sample {epoch} A 7\n".size + "end shutdown\n".size
      if size != expected { panic("a reader got {size} bytes, and not {expected}") }
    }),
    () => {
      // This one reads nothing, so the replay would stall if it could pause the station.
      var stalled = Client.connect()
      stalled.ask("subscribe 3600000 A", "ok")
      replay()
      (_, last_line) = stalled.read_to_end()
      if last_line != "error fell too far behind" { panic("the stalled reader got `{last_line}`") }
      broker.stop(server)
    },
  )
}

fn replay() {
  var link = Client.connect()
  Stream {}.promise(edit link, block_count)
  Stream {}.publish(block_count)
}
