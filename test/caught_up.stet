// Groups of subscribers take turns to wait for a slow station, and stay on once they've caught up.
// One group's backlogs fit with ease, so nobody's patience may be cut short.
import tasks
import ./broker { Client }

fn main() {
  server = broker.start(memory: "64M")
  var link = Client.connect(), caught_up = List<Client>()
  count = 17_000
  for group in 0..5 {
    // The runtime takes up to three seconds to stop counting the blocks that were let go.
    if group > 0 { _ = tasks.sleep(4s) }
    var readers = List.filled_by(6, _ => Client.connect())
    for edit reader in readers { reader.ask("subscribe 3600000 A{group}", "ok") }
    for time in 0..count { link.ask("block A{group} {time} 1 7", "ok 1") }
    link.ask("promise A{group} {count}", "ok {count}")
    for edit reader in readers {
      for time in 0..count { reader.expect_line("sample {time} A{group} 7") }
    }

    caught_up.append(readers)
  }

  broker.stop(server)
}
