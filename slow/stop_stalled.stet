// A stop waits for a subscriber that reads, but not for one that doesn't, or for half a line.
import tasks
import ../test/broker { Client }
import ../test/long_stop

fn main() {
  server = broker.start()
  var reader = long_stop.subscribe(), stalled = long_stop.subscribe(), link = Client.connect()
  long_stop.fill_backlogs()
  link.connection.send("block B 1 1")
  _ = tasks.all(
    () => long_stop.expect_everything(edit reader, over: 40s),
    () => broker.stop(server, 70s),
  )

  stalled.read_to_end().check_has_no_end()
  link.expect_line("error shutting down")
}
