// Runs the broker short of memory. Someone who had no part in that must not notice.
import tasks
import ./broker { Client }
import ./stream { Stream, block_size, epoch }

const block_count = 4_000  // They would take 640 MB.

fn main() {
  with_subscribers_that_read()
  with_subscribers_that_stall()
  with_a_replay_that_outruns_the_broker()
  with_stations_whose_timing_is_uneven()
  with_thousands_of_stations_that_send_a_little()
}

// They're sent their samples early, and lose none.
fn with_subscribers_that_read() {
  server = broker.start(memory: "512M")
  var readers = [subscribe("A0"), subscribe("A1")]
  _ = tasks.all(
    () => tasks.each(edit readers, (_, reader) => expect_every_sample(edit reader)),
    () => {
      publish_beside_a_bystander()
      broker.stop(server)
    },
  )
}

// They can't both be kept, and neither is told that it missed nothing.
fn with_subscribers_that_stall() {
  server = broker.start(memory: "512M")
  var readers = [subscribe("A0"), subscribe("A1")]
  publish_beside_a_bystander()
  for edit reader in readers { reader.read_to_end().check_has_no_end() }
  broker.stop(server)
}

// The second backlog grows faster than the first can be sent, while neither inbox is full. So its
// station has to be paused, or readers that are keeping up would be dropped.
fn with_a_replay_that_outruns_the_broker() {
  server = broker.start(memory: "512M")
  var readers = [subscribe("A0"), subscribe("A0"), subscribe("A1")]
  _ = tasks.all(
    () => tasks.each(edit readers, (_, reader) => expect_every_sample(edit reader)),
    () => {
      for name in ["A0", "A1"] { Stream { name }.publish(block_count / 2) }
      broker.stop(server)
    },
  )
}

// Each station's samples come in 10,000 close pairs, and to remember them all would take 96 MB.
fn with_stations_whose_timing_is_uneven() {
  server = broker.start(memory: "64M")
  var link = Client.connect()
  (values, end) = (" 7".repeat(block_size), epoch + 10 * block_size)
  for station in 0..400 {
    for offset in 0..2 {
      link.ask("block A{station} {epoch + offset} 10{values}", "ok {block_size}")
    }

    link.ask("promise A{station} {end}", "ok {end}")
  }

  link.ask("block BY 1 1 5", "ok 1")
  broker.stop(server)
}

// None of them is busy, but together they'd fill memory twice over. The readers lose nothing.
fn with_thousands_of_stations_that_send_a_little() {
  server = broker.start(memory: "64M")
  names = List.filled_by(2_000, i => i.zero_pad(4))
  rounds = 100
  var readers = List.filled_by(20, _ => Client.connect())
  for edit reader in readers { reader.ask("subscribe 3600000 {names.join(" ")}", "ok") }
  size = names.size * ("gap 0 0000\n".size + rounds * "sample {epoch} 0000 7\n".size)
  _ = tasks.all(
    () => tasks.each(edit readers, (_, reader) => reader.read_to_end().check(size, "end shutdown")),
    () => {
      var link = Client.connect()
      for round in 0..rounds {
        link.connection.send(names.map(name => "block {name} {epoch + round} 1 7\n").join(""))
        for _ in names { link.expect_line("ok 1") }
      }

      broker.stop(server)
    },
  )
}

fn subscribe(station: Str) -> Client {
  var reader = Client.connect()
  reader.ask("subscribe 3600000 {station} SLOW", "ok")
  reader
}

fn expect_every_sample(edit reader: Client) {
  samples = block_count / 2 * block_size * "sample {epoch} A0 7\n".size
  reader.read_to_end().check("gap 0 A0\ngap 0 SLOW\n".size + samples, "end shutdown")
}

// The bystander's samples go out when they're promised, with no gap, and none is refused.
fn publish_beside_a_bystander() {
  var link = Client.connect(), bystander = Client.connect()
  bystander.ask("subscribe 3600000 BY", "ok")
  for block in 0..block_count {
    Stream { name: "A{block % 2}" }.send_block(edit link, block / 2)
    link.ask("block BY {block} 1 5", "ok 1")
    link.ask("promise BY {block}", "ok {block}")
    if block > 0 { bystander.expect_line("sample {block - 1} BY 5") }
  }
}
