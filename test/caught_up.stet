// Groups of subscribers take turns to wait for a slow station, and stay on once they've caught up.
// One group's backlogs fit with ease, so nobody's patience may be cut short.
import tasks
import ./broker { Client }
import ./stream { Stream }

fn main() {
  server = broker.start(memory: "64M")
  var caught_up = List<Client>()
  count = 17_000
  for group in 0..5 {
    // The runtime takes up to three seconds to stop counting the blocks that were let go.
    if group > 0 { _ = tasks.sleep(4s) }
    var readers = List.filled_by(6, _ => Client.connect())
    for edit reader in readers { reader.ask("subscribe 3600000 A{group}", "ok") }
    Stream { name: "A{group}", start: 0, block_size: 1 }.publish(count, promising: :at_the_end)
    for edit reader in readers {
      for time in 0..count { reader.expect_line("sample {time} A{group} 7") }
    }

    caught_up.append(readers)
  }

  broker.stop(server)
}
