// Drops at full size, on a plain subscription and a kept one.
import tasks
import ./broker { Client }
import ./stream { Stream, block_size }

const sample_count = 1_000_000

fn main() {
  for request in ["subscribe", "keep 600000"] {
    server = broker.start()
    drop_all_but_one(request)
    drop_with_samples_owed(request)
    drop_after_unsubscribing(request)
    broker.stop(server)
  }
}

fn join(request: Str, names: [Text]) -> Client {
  var reader = Client.connect()
  reader.say("{request} 600000 {names.join(" ")}")
  if not reader.read_line().starts_with("ok") { panic("the subscription was refused") }
  reader
}

fn longest_names(prefix: Str) -> List<Text> {
  List.filled_by(5_000, i => "{prefix}{i.zero_pad(31)}")
}

fn drop_all_but_one(request: Str) {
  names = longest_names("a")
  var reader = join(request, names)
  station = Stream { name: names[0], start: 0, block_size: 100 }
  station.publish(sample_count / 100, promising: :at_the_end)
  began = Clock.monotonic()
  others = names[1..].reversed()
  reader.say(others.map(name => "drop {name}").join("\n"))
  for name in others { reader.expect_line("dropped {name}") }
  for time in 0..sample_count { reader.expect_line("sample {time} {names[0]} 7") }
  reader.ask("unsubscribe", "end unsubscribed")
  if Clock.monotonic() - began > 10s { panic("the drops took {Clock.monotonic() - began}") }
}

// Every station but the last has samples waiting for that one when it's dropped.
fn drop_with_samples_owed(request: Str) {
  names = longest_names("b")
  var reader = join(request, names)
  (senders, silent) = (names[..4_999], names[4_999])
  var link = Client.connect()
  for name in senders { link.ask("block {name} 0 1{" 7".repeat(200)}", "ok 200") }
  reader.say(names.map(name => "drop {name}").join("\n"))
  reader.expect_line("dropped {silent}")
  for name in senders { reader.expect_line("gap 0 {name}") }
  for time in 0..200 {
    for name in senders {
      reader.expect_line("sample {time} {name} 7")
      if time == 199 { reader.expect_line("dropped {name}") }
    }
  }

  reader.ask("unsubscribe", "end unsubscribed")
}

// A socket that's closed with input unread is reset, which would lose the end of the feed. The last
// drops come when the sockets hold all of the rest.
fn drop_after_unsubscribing(request: Str) {
  var reader = join(request, ["A", "DEAD"])
  Stream { start: 0 }.publish(sample_count / block_size, promising: :at_the_end)
  reader.ask("unsubscribe", "gap 0 DEAD")
  for time in 0..sample_count {
    if time % 50_000 == 0 or time == sample_count - 1 {
      reader.say("drop DEAD")
      _ = tasks.sleep(100ms)
    }

    reader.expect_line("sample {time} A 7")
  }

  reader.expect_line("end unsubscribed")
}
