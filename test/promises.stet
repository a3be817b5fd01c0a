// Many links send nothing but promises, all at once and without waiting for replies. That mustn't
// cut off a subscriber that's keeping up.
import tasks
import ./broker { Client }

const station_count = 100
const promise_count = 4_000  // Together they're 24 times what fits in an inbox.

fn main() {
  server = broker.start(backlog_mb: 1)
  var reader = Client.connect()
  reader.ask("subscribe 3600000 {List.filled_by(station_count, i => "{i}").join(" ")}", "ok")
  var links = List.filled_by(station_count, _ => Client.connect())
  links[0].ask("block 0 {promise_count - 1} 1 7", "ok 1")
  bursts = List.filled_by(station_count, station => burst_from(station))
  tasks.each(edit links, (station, link) => {
    link.connection.send(bursts[station])
    for time in 1..=promise_count { link.expect_line("ok {time}") }
  })

  reader.expect_line("sample {promise_count - 1} 0 7")
  reader.ask("unsubscribe", "end unsubscribed")
  broker.stop(server)
}

fn burst_from(station: Int) -> Text {
  List.filled_by(promise_count, i => "promise {station} {i + 1}\n").join("")
}
