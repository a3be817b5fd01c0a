// Replays a recording as fast as the broker will take it. Each block goes out four times, so the
// broker falls behind, and has to pause the station if it's not to cut off its subscribers.
import tasks
import ./broker { Client }
import ./stream { Stream, block_size, epoch }

const block_count = 200  // This is four times the limit on a backlog.

fn main() {
  server = broker.start(backlog_mb: 8)
  var readers = List.filled_by(4, _ => Client.connect())
  for edit reader in readers { reader.ask("subscribe 3600000 A", "ok") }
  size = block_count * block_size * "sample {epoch} A 7\n".size
  _ = tasks.all(
    () => tasks.each(edit readers, (_, reader) => reader.read_to_end().check(size, "end shutdown")),
    () => {
      // This one reads nothing, so the replay would stall if it could pause the station.
      var stalled = Client.connect()
      stalled.ask("subscribe 3600000 A", "ok")
      replay()
      stalled.read_to_end().check_last_line("error fell too far behind")
      broker.stop(server)
    },
  )
}

fn replay() {
  var link = Client.connect()
  Stream {}.promise(edit link, block_count)
  Stream {}.publish(block_count)
}
