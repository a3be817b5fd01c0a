// These tests run the real main on a simulated network and clock.
import runtime
import tasks
import server/scenarios { checkpoint, close, send_sigterm, wait, write_bytes }

with scenarios

fn with_broker(scenario: fn()) {
  scenarios.run(main, settings: ["--listen", "127.0.0.1:8090", "--backlog-mb", "1"], scenario)
}

// Sends text on the named connection, which stays open, and returns the answer. This takes 100 ms
// of simulated time, or 200 ms if there's no answer.
fn send(connection: Str, text: Str) -> Text {
  write_bytes(connection, text, 200ms).bytes().utf8_lossy()
}

fn receive(connection: Str) -> Text { send(connection, "") }

fn nanoseconds_from_now(offset: Duration) -> Int { (Clock.now() + offset).micros() * 1000 }

test "a promise belongs to its station, and never moves back" {
  with_broker(() => {
    expect send("link", "promise A 50\npromise B 7\n") == "ok 50\nok 7\n"
    expect send("spare", "promise A 20\npromise A 60\n") == "ok 50\nok 60\n"
  })
}

test "a promise from a clock that's far ahead is refused" {
  with_broker(() => {
    soon = nanoseconds_from_now(9s)
    expect send("link", "promise A {nanoseconds_from_now(12s)}\n") == "refused future\n"
    expect send("link", "promise A {soon}\n") == "ok {soon}\n"
  })
}

test "a block is trimmed to the samples that its station hasn't sent" {
  with_broker(() => {
    expect send("link", "block A 100 10 1 2 3\n") == "ok 3\n"
    expect send("link", "block A 120 10 3 4\n") == "ok 1\n"
    expect send("link", "block B 120 10 3 4\n") == "ok 2\n"
    expect send("spare", "block A 90 10 0 1 2 3 4 5\n") == "ok 2\n"
    expect send("spare", "block A 100 5 9 9 9\n") == "ok 1\n"
  })
}

test "of three links that send the same block at once, one is first" {
  with_broker(() => {
    replies =
      simulate(only: [], () => tasks.map_index(3, i => send("link-{i}", "block A 0 1 7 8\n")))
    expect replies.sorted() == ["ok 0\n", "ok 0\n", "ok 2\n"]
  })
}

test "a block that ends in the future is refused whole" {
  with_broker(() => {
    expect send("link", "block A 5 {nanoseconds_from_now(12s)} 1 2\n") == "refused future\n"
    expect send("link", "block A 5 1 1\n") == "ok 1\n"
  })
}

test "a subscriber gets its stations' samples in time order, and overlaps only once" {
  with_broker(() => {
    expect send("reader", "subscribe 60000 A B\n") == "ok\n"
    _ = send("b", "block B 105 10 -1 -2\npromise B 120\n")
    _ = send("a", "block A 100 10 1 2\nblock A 110 10 9 3\n")
    expect receive("reader") == ""
    _ = send("a", "promise A 130\n")
    expect receive("reader") == "sample 100 A 1\nsample 105 B -1\nsample 110 A 2\nsample 115 B -2\n"
  })
}

test "a slow station delays only those who chose it, each for as long as they chose" {
  with_broker(() => {
    _ = send("link", "promise SLOW 90\n")
    _ = send("elsewhere", "subscribe 60000 FAST\n")
    _ = send("hasty", "subscribe 2000 FAST SLOW\n")
    _ = send("patient", "subscribe 300000 FAST SLOW\n")
    _ = send("link", "block FAST 100 10 1\npromise FAST 110\n")
    expect receive("elsewhere") == "sample 100 FAST 1\n"
    wait(1400ms)
    expect receive("hasty") == ""
    wait(200ms)
    expect receive("hasty") == "gap 90 SLOW\nsample 100 FAST 1\n"

    wait(4m)
    _ = send("link", "block SLOW 95 10 5\npromise SLOW 105\n")
    expect receive("hasty") == "late 95 SLOW 5\nresume 100 SLOW\n"
    expect receive("patient") == "sample 95 SLOW 5\nsample 100 FAST 1\n"
    expect receive("elsewhere") == ""
  })
}

test "a new subscriber gets earlier promises, but no earlier samples" {
  with_broker(() => {
    _ = send("link", "block A 10 10 1\npromise B 500\n")
    _ = send("reader", "subscribe 60000 A B\n")
    _ = send("link", "block A 10 10 1 2\npromise A 30\n")
    expect receive("reader") == "sample 20 A 2\n"
  })
}

test "a subscriber that disconnects doesn't disturb the others" {
  with_broker(() => {
    for reader in ["first", "second"] { _ = send(reader, "subscribe 60000 A\n") }
    _ = send("link", "block A 10 10 1\n")
    close("first")
    _ = send("third", "subscribe 60000 A\n")
    _ = send("link", "block A 20 10 2\npromise A 30\n")
    expect receive("second") == "sample 10 A 1\nsample 20 A 2\n"
    expect receive("third") == "sample 20 A 2\n"
  })
}

test "links that publish overlapping blocks at once give every subscriber the same feed" {
  links = [
    "block A 10 20 1 3\npromise A 31\n",
    "block A 10 20 1\nblock A 30 20 3\npromise A 50\n",
    "block B 20 20 2\nblock B 20 20 2\npromise B 40\n",
  ]

  with_broker(() => {
    for reader in ["one", "two"] { _ = send(reader, "subscribe 60000 A B\n") }
    _ = simulate(only: [], () => tasks.map_index(3, i => send("link-{i}", links[i])))
    for reader in ["one", "two"] {
      expect receive(reader) == "sample 10 A 1\nsample 20 B 2\nsample 30 A 3\n"
    }
  })
}

// Block `index` of an unbroken stream whose times are 0, 1, 2 and so on.
fn large_block(index: Int) -> Text { "block A {index * 10_000} 1{" 7".repeat(10_000)}\n" }

fn samples_until(end: Int) -> Text { List.filled_by(end, time => "sample {time} A 7\n").join("") }

test "a subscriber that stops reading is cut off and told, and holds up nobody else" {
  with_broker(() => {
    for reader in ["stalled", "prompt"] { _ = send(reader, "subscribe 60000 A\n") }
    _ = send("link", "promise A 1000000\n")
    var received = ""
    for index in 0..9 {
      expect send("link", large_block(index)) == "ok 10000\n"
      received += receive("prompt")
    }

    expect received == samples_until(90_000)

    // One block was being sent, and six more fit in a megabyte.
    expect receive("stalled") == samples_until(70_000) + "error fell too far behind\n"
  })
}

test "a burst from many links pauses them, and doesn't cut off a subscriber that's keeping up" {
  with_broker(() => {
    _ = send("reader", "subscribe 60000 A\n")
    for index in 0..10 { _ = send("link-{index}", large_block(index).trim()) }
    replies = tasks.map_index(10, index => send("link-{index}", "\n"))
    expect replies.all(reply => reply == "ok 10000\n")

    feed = send("reader", "unsubscribe\n")
    expect feed.count(" A 7\n") == 100_000
    expect feed.ends_with("end unsubscribed\n")
  })
}

test "a backlog that outgrows its limit is sent early, behind a gap" {
  with_broker(() => {
    _ = send("reader", "subscribe 60000 A\n")
    for index in 0..7 { expect send("link", large_block(index)) == "ok 10000\n" }
    expect receive("reader") == "gap 0 A\n" + samples_until(10_000)
  })
}

test "with no memory and no backlog to give way, a block is refused, and may be sent again" {
  with_broker(() => {
    _ = send("reader", "subscribe 0 A\n")
    runtime.simulate_memory_shortage(true)
    expect send("link", "block A 10 10 1\npromise A 5\n") == "refused full\nok 5\n"
    runtime.simulate_memory_shortage(false)
    expect send("link", "block A 10 10 1\n") == "ok 1\n"
    expect receive("reader") == "gap 5 A\nsample 10 A 1\n"
  })
}

test "a bad line closes the connection" {
  with_broker(() => {
    reply = write_bytes("link", "hello\npromise A 1\n", 1s)
    expect reply.bytes() == "error unknown command\n"
    expect reply.is_closed()
    expect send("long", "x".repeat(300_000)) == "error the line is too long\n"
  })
}

test "a station may be silent for minutes, but a stranger may not" {
  with_broker(() => {
    expect send("link", "promise A 1\n") == "ok 1\n"
    expect receive("stranger") == ""
    wait(5m)
    expect send("link", "promise A 2\n") == "ok 2\n"
    expect receive("stranger") == "error silent for too long\n"
  })
}

test "a shutdown doesn't wait for an idle station" {
  with_broker(() => {
    expect send("link", "promise A 1\n") == "ok 1\n"
    since = checkpoint()
    send_sigterm()
    expect since.exit_codes() == [0]
    expect checkpoint().at - since.at < 1000
    expect receive("link") == "error shutting down\n"
  })
}

test "a subscriber that leaves is first sent all that it was waiting for" {
  (request, last_line) = each(
    ("unsubscribe\r\n", "end unsubscribed\n"),
    ("promise A 1\n", "error expected: unsubscribe\n"),
  )

  with_broker(() => {
    _ = send("reader", "subscribe 60000 A\n")
    _ = send("link", "block A 10 10 1 2\npromise A 15\n")
    reply = write_bytes("reader", request, 1s)
    expect reply.bytes().utf8_lossy() == "sample 10 A 1\ngap 15 A\nsample 20 A 2\n{last_line}"
    expect reply.is_closed()
  })
}

test "a subscriber is served until the whole of its `unsubscribe` has come" {
  request = "unsubscribe\r\n"
  cut = each(1..request.size)
  with_broker(() => {
    _ = send("reader", "subscribe 0 U\n")
    expect send("reader", request[..cut]) == ""
    expect send("link", "block U 1 1 5\n") == "ok 1\n"
    expect receive("reader") == "gap 0 U\nsample 1 U 5\n"
    expect send("reader", request[cut..]) == "end unsubscribed\n"
  })
}

test "half a line doesn't cut a subscriber's patience short, or hold up a shutdown" {
  with_broker(() => {
    _ = send("reader", "subscribe 60000 U\nunsub")
    expect send("link", "block U 1 1 5\n") == "ok 1\n"
    expect receive("reader") == ""
    since = checkpoint()
    send_sigterm()
    expect checkpoint().at - since.at < 3000
    expect receive("reader") == "gap 0 U\nsample 1 U 5\nend shutdown\n"
  })
}

test "a subscriber whose line never ends is sent its backlog, and then an error" {
  (text, silence, problem) =
    each(("unsub", 11m, "silent for too long"), ("x".repeat(300_000), 0s, "the line is too long"))

  with_broker(() => {
    _ = send("reader", "subscribe 3600000 U\n")
    expect send("link", "block U 1 1 5\n") == "ok 1\n"
    first = send("reader", text)
    wait(silence)
    rest = if silence > 0s { receive("reader") } else { "" }
    expect first + rest == "gap 0 U\nsample 1 U 5\nerror {problem}\n"
  })
}

test "a subscriber may leave in the same write that it joins in" {
  with_broker(() => {
    expect send("reader", "subscribe 0 U\nunsubscribe\n") == "ok\nend unsubscribed\n"
  })
}

test "a shutdown sends every accepted sample, even of blocks that race with it" {
  with_broker(() => {
    _ = send("reader", "subscribe 60000 A\n")
    expect send("link", "block A 10 10 1\n") == "ok 1\n"
    since = checkpoint()
    (reply, _) =
      simulate(only: [], () => tasks.all(() => send("link", "block A 20 10 2\n"), send_sigterm))
    expect since.exit_codes() == [0]
    expect checkpoint().at - since.at < 3000

    second = if reply.starts_with("ok 1\n") { "sample 20 A 2\n" } else { "" }
    expect receive("reader") == "gap 0 A\nsample 10 A 1\n{second}end shutdown\n"
  })
}

test "a block that's completed during a shutdown isn't accepted" {
  with_broker(() => {
    _ = send("reader", "subscribe 60000 A\n")
    _ = send("link", "block A 10 10")
    (_, reply) = tasks.all(send_sigterm, () => {
      _ = tasks.sleep(1s)
      send("link", " 1\n")
    })

    expect reply == "error shutting down\n"
    expect receive("reader") == "end shutdown\n"
  })
}
