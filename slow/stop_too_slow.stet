// A subscriber that would take an hour to read its backlog is reset ten minutes into a stop.
import tasks
import ../test/broker
import ../test/long_stop

fn main() {
  server = broker.start()
  var reader = long_stop.subscribe()
  long_stop.fill_backlogs()
  _ = tasks.all(
    () => {
      began = Clock.monotonic()
      long_stop.expect_everything(edit reader, over: 1h) catch :aborted {}

      // It can still read what its own system had received by then.
      took = Clock.monotonic() - began
      if not (10m <= took <= 14m) { panic("the reader's feed ended after {took}") }
    },
    () => broker.stop(server, 10m + 2s),
  )
}
