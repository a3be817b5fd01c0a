// A subscriber is owed five million samples at a stop, and takes 40 s to read them.
import tasks
import ./broker
import ./long_stop

fn main() {
  server = broker.start()
  var reader = long_stop.subscribe()
  long_stop.fill_backlogs()
  _ = tasks.all(
    () => long_stop.expect_everything(edit reader, over: 40s),
    () => broker.stop(server, 45s),
  )
}
