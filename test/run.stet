// Tries the built broker on real sockets, under load and with the largest commands.
import tasks
import ./broker { Client }
import ./stream { epoch }

const station_count = 200
const block_count = 50
const block_size = 100
const overlap = 20
const step = 10_000_000  // 100 samples a second

fn main() {
  server = broker.start()
  merge_a_network()
  leave_by_closing_one_side("A", "")
  leave_by_closing_one_side("B", "unsub")

  // The largest subscription is owed fifty of the largest blocks when the broker is stopped.
  names = List.filled_by(5_000, i => i.zero_pad(32))
  var reader = Client.connect(), link = Client.connect()
  reader.ask("subscribe 86400000 {names.join(" ")}", "ok")
  for name in names[..50] {
    link.ask("block {name} {epoch} {step}{" -2147483648".repeat(10_000)}", "ok 10000")
  }

  _ = tasks.all(
    () => {
      for name in names { reader.expect_line("gap 0 {name}") }
      for index in 0..10_000 {
        for name in names[..50] {
          reader.expect_line("sample {epoch + index * step} {name} -2147483648")
        }
      }

      reader.expect_line("end shutdown")
    },
    () => broker.stop(server),
  )
}

// A million samples come in overlapping blocks, while a patient and a hasty subscriber read them.
// Only the hasty one should get any late.
fn merge_a_network() {
  names = List.filled_by(station_count, i => "{i}").join(" ")
  var readers = [Client.connect(), Client.connect()]
  readers[0].ask("subscribe 3600000 {names}", "ok")
  readers[1].ask("subscribe 0 {names}", "ok")
  _ = tasks.all(
    () => tasks.each(edit readers, (index, reader) => {
      late_count = read_feed(edit reader)
      if (late_count > 0) != (index == 1) { panic("reader {index} got {late_count} late samples") }
    }),
    () => tasks.map_index(station_count, station => send_overlapping_blocks(station)),
  )
}

// A sample's value is its index in its station's stream.
fn send_overlapping_blocks(station: Int) {
  var link = Client.connect()
  if station % 10 == 0 { _ = tasks.sleep(1s) }
  for block in 0..block_count {
    first = max(block * block_size - overlap, 0)
    end = (block + 1) * block_size
    values = List.filled_by(end - first, i => "{first + i}").join(" ")
    link.ask("block {station} {epoch + first * step} {step} {values}", "ok {block_size}")
    link.ask("promise {station} {epoch + end * step}", "ok {epoch + end * step}")
  }
}

// Reads until every sample has come once, and returns how many were late.
fn read_feed(edit client: Client) -> Int {
  per_station = block_count * block_size
  var has_come = List.filled(station_count * per_station, false)
  var count = 0
  var late_count = 0
  var latest = 0
  while count < has_come.size {
    line = client.read_line()
    words = line.words().list()
    numbers = words[1..].map(word => word.to_int() else panic("a bad line: {line}"))
    if words[0] == "late" {
      late_count += 1
    } else {
      if numbers[0] < latest { panic("the feed went backward: {line}") }
      latest = numbers[0]
    }

    [time, station, index] = numbers else continue
    if time != epoch + index * step { panic("a wrong value: {line}") }
    if replace(edit has_come[station * per_station + index], true) { panic("sent twice: {line}") }
    count += 1
  }

  client.connection.send("unsubscribe\n")
  var line = client.read_line()
  while line.starts_with("resume ") { line = client.read_line() }
  if line != "end unsubscribed" { panic("an extra line: {line}") }
  late_count
}

fn leave_by_closing_one_side(name: Str, last_words: Str) {
  var reader = Client.connect(), link = Client.connect()
  reader.ask("subscribe 3600000 {name}", "ok")
  link.ask("block {name} 5 1 7", "ok 1")
  reader.connection.send(last_words)
  Net.shutdown(reader.socket)
  for line in ["gap 0 {name}", "sample 5 {name} 7", "end unsubscribed"] { reader.expect_line(line) }
}
