// Subscribers that are away or don't confirm fill memory. Those who read and confirm, and the
// stations, must not notice.
import tasks
import ./broker { Client }
import ./stream { Stream, block_size, epoch }

fn main() {
  with_a_thousand_that_are_away()
  with_some_that_never_confirm()
  with_confirming_readers_that_fill_memory()
  with_a_replay_that_outruns_the_broker()
  with_the_largest_subscriptions()
}

fn expect_everything(edit reader: Client, confirms: Bool, block_count: Int, marks: Str) {
  size = block_count * block_size * "sample {epoch} A 7\n".size + marks.size
  reader.read_to_end(confirms).check(size, "end shutdown")
}

// They share their blocks, so they're kept until those fill memory, and then they're told so.
fn with_a_thousand_that_are_away() {
  server = broker.start(memory: "256M")
  var readers = [Client.connect(), Client.connect()]
  readers[0].ask("subscribe 3600000 A", "ok")
  _ = readers[1].keep("0 3600000 A")
  keys = List.filled_by(999, _ => broker.keep_and_go_away("3600000 3600000 A"))
  var client = Client.connect()
  client.ask("keep 0 0 A", "refused full")
  if Set.of(keys).size < keys.size { panic("a key was used twice") }
  _ = tasks.all(
    () => tasks.each(
      edit readers,
      (i, reader) => expect_everything(edit reader, i == 1, 1_200, ""),
    ),
    () => {
      Stream {}.publish(1_200, promising: :after_each_block)
      var returned = Client.connect()
      for key in keys { returned.ask("rejoin {key} 0", "refused unknown") }
      _ = returned.keep("0 0 B")
      broker.stop(server)
    },
  )
}

// One promise releases a shared backlog, of which each would need its own copy.
fn with_some_that_never_confirm() {
  server = broker.start(memory: "128M")
  var readers = List.filled_by(22, _ => Client.connect())
  readers[0].ask("subscribe 3600000 A SLOW", "ok")
  var keys = List<Text>()
  for edit reader in readers[1..] { keys.push(reader.keep("3600000 3600000 A SLOW")) }
  Stream {}.publish(200, promising: :after_each_block)
  _ = tasks.all(
    () => tasks.each(edit readers, (index, reader) => if index < 2 {
      for time in epoch..epoch + 200 * block_size {
        reader.expect_line("sample {time} A 7") catch _ { panic("reader {index} was cut off") }
        if index == 1 and time % 1_000 == 0 { reader.say("got {time - epoch}") }
      }
    } else {
      _ = tasks.limit_waits(20s, () => reader.read_to_end())
    }),
    () => {
      var link = Client.connect()
      link.ask("promise SLOW {epoch + 200 * block_size}", "ok {epoch + 200 * block_size}")
    },
  )

  // Memory has room for two copies at most.
  var returned = Client.connect(), forgotten = 0
  for key in keys[1..] {
    returned.say("rejoin {key} 9999999")
    if returned.read_line() == "refused unknown" { forgotten += 1 }
  }

  if forgotten < 18 { panic("only {forgotten} were forgotten") }
  readers.clear()
  broker.stop(server)
}

// They're sent their samples early, and lose none.
fn with_confirming_readers_that_fill_memory() {
  server = broker.start(memory: "128M")
  var readers = List.filled_by(4, _ => Client.connect())
  for edit reader in readers { _ = reader.keep("0 3600000 A SLOW") }
  _ = tasks.all(
    () => tasks.each(edit readers, (_, reader) => {
      expect_everything(edit reader, true, 800, "gap 0 SLOW\n")
    }),
    () => {
      Stream {}.publish(800, promising: :after_each_block)
      broker.stop(server)
    },
  )
}

// The station is paused for them, as it is for plain subscribers.
fn with_a_replay_that_outruns_the_broker() {
  server = broker.start(backlog_mb: 8)
  var readers = List.filled_by(4, _ => Client.connect())
  for edit reader in readers { _ = reader.keep("0 3600000 A") }
  _ = tasks.all(
    () => tasks.each(edit readers, (_, reader) => expect_everything(edit reader, true, 200, "")),
    () => {
      Stream {}.publish(200, promising: :after_each_block)
      broker.stop(server)
    },
  )
}

// They're refused while there's still room for blocks.
fn with_the_largest_subscriptions() {
  server = broker.start(memory: "64M")
  names = List.filled_by(5_000, i => i.zero_pad(32))
  var keys = List<Text>()
  loop {
    var client = Client.connect()
    client.say("keep 86400000 86400000 {names.join(" ")}")
    reply = client.read_line()
    if reply == "refused full" { break }
    keys.push(reply.strip_prefix("ok ") else panic("expected a key, but got `{reply}`"))
  }

  var link = Client.connect()
  link.ask("block {names[4_999]} 5 1 7", "ok 1")
  for key in keys {
    var client = Client.connect()
    client.ask("rejoin {key} 0\nunsubscribe", "ok")
    for name in names { client.expect_line("gap 0 {name}") }
    client.expect_line("sample 5 {names[4_999]} 7")
    client.expect_line("end unsubscribed")
    client.say("got 5001")
  }

  broker.stop(server)
}
