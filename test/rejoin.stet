// Kept subscriptions at full size: one that piles up, one that's reset again and again, and a stop.
import net
import tasks
import ./broker { Client }
import ./long_stop
import ./stream { Stream, epoch }

const step = 10_000_000  // 100 samples a second

fn main() {
  with_one_that_piles_up_and_one_that_confirms()
  with_twenty_resets()
  with_a_stop()
}

// Expects a gap and then A's samples, and confirms every thousand lines.
fn confirm_samples(edit reader: Client, first: Int, end: Int) {
  if first == 0 { reader.expect_line("gap 0 SLOW") }
  for time in first..end {
    reader.expect_line("sample {time} A 7")
    if (time + 2) % 1_000 == 0 { reader.say("got {time + 2}") }
  }
}

fn with_one_that_piles_up_and_one_that_confirms() {
  server = broker.start(backlog_mb: 1)
  key = broker.keep_and_go_away("600000 600000 A")
  var reader = Client.connect()
  _ = reader.keep("600000 600000 A SLOW")
  _ = tasks.all(
    () => confirm_samples(edit reader, 0, 940_000),  // Six blocks fit in its backlog.
    () => Stream { start: 0 }.publish(100, promising: :after_each_block, pause: 50ms),
  )

  reader.say("unsubscribe")
  confirm_samples(edit reader, 940_000, 1_000_000)
  reader.expect_line("end unsubscribed")

  var returned = Client.connect()
  returned.ask("rejoin {key} 0", "ok")
  for time in 0..70_000 { returned.expect_line("sample {time} A 7") }
  returned.expect_line("error fell too far behind")
  broker.stop(server)
}

const station_count = 300
const line_count = 9_000_000

// A sample's value is its index in its station's stream.
fn line_at(number: Int) -> Text {
  index = number / station_count
  "sample {epoch + index * step} {number % station_count} {index}"
}

fn with_twenty_resets() {
  server = broker.start()
  names = List.filled_by(station_count, i => "{i}").join(" ")
  var readers = [Client.connect(), Client.connect()]
  readers[0].ask("subscribe 600000 {names}", "ok")
  key = readers[1].keep("600000 600000 {names}")
  _ = tasks.all(
    () => tasks.each(edit readers, (index, reader) => if index == 0 {
      for number in 0..line_count { reader.expect_line(line_at(number)) }
      reader.ask("unsubscribe", "end unsubscribed")
    } else {
      for number in 0..line_count - 1_000_000 {
        if number % 420_001 == 420_000 { reset_and_rejoin(edit reader, key, number) }
        read_and_confirm(edit reader, number)
      }
    }),
    publish_five_minutes,
  )

  edit traveler = readers[1]
  traveler.say("unsubscribe")
  for number in line_count - 1_000_000..line_count {
    if number == line_count - 500_000 { reset_and_rejoin(edit traveler, key, number) }
    read_and_confirm(edit traveler, number)
  }

  traveler.expect_line("end unsubscribed")
  broker.stop(server)
}

fn read_and_confirm(edit client: Client, number: Int) {
  client.expect_line(line_at(number))
  if (number + 1) % 100_000 == 0 { client.say("got {number + 1}") }
}

fn reset_and_rejoin(edit client: Client, key: Str, count: Int) {
  if count % 2 == 1 { _ = client.connection.read_exact(9) }
  net.reset(client.socket)
  client = Client.connect()
  client.ask("rejoin {key} {count}", "ok")
}

fn publish_five_minutes() {
  var link = Client.connect()
  for first in 0..line_count / station_count by 100 {
    values = List.filled_by(100, i => "{first + i}").join(" ")
    (start, end) = (epoch + first * step, epoch + (first + 100) * step)
    for station in 0..station_count {
      link.connection.send("block {station} {start} {step} {values}\npromise {station} {end}\n")
    }

    for _ in 0..station_count {
      link.expect_line("ok 100")
      link.expect_line("ok {end}")
    }
  }
}

fn with_a_stop() {
  server = broker.start()
  var reader = Client.connect()
  keys = [reader.keep("600000 600000 A SLOW"), broker.keep_and_go_away("600000 600000 A SLOW")]
  long_stop.fill_backlogs()
  (read_at, stopped_at) = tasks.all(
    () => {
      confirm_samples(edit reader, 0, 5_000_000)
      reader.expect_line("end shutdown")
      Clock.monotonic()
    },
    () => {
      broker.stop(server, 1m)
      Clock.monotonic()
    },
  )

  if stopped_at - read_at > 5s { panic("the stop took {stopped_at - read_at} more") }
  restarted = broker.start()
  var client = Client.connect()
  for key in keys { client.ask("rejoin {key} 0", "refused unknown") }
  broker.stop(restarted)
}
