// Subscriptions that outlive their connections: confirming, being away and rejoining.
import tasks
import server/scenarios { close, wait, write_bytes }
import ./helpers {
  Early, Few, Name, Seconds, Start, connect_and_send, keep, publish_promised_blocks, read_steadily,
  receive, samples_until, send, send_last, with_broker,
}

with scenarios

// Leaves "first" connected with three lines, and returns its key.
fn open_and_read_three() -> Text {
  key = keep("first", "60000 600000 A")
  _ = send("link", "block A 10 10 1 2 3\npromise A 40\n")
  expect receive("first") == "sample 10 A 1\nsample 20 A 2\nsample 30 A 3\n"
  key
}

test "a kept subscription picks up where its connection broke, even after it has ended" {
  with_broker(() => {
    key = open_and_read_three()
    close("first")
    _ = send("link", "block A 40 10 4 5\npromise A 60\n")
    expect send("second", "rejoin {key} 2\n") == "ok\nsample 30 A 3\nsample 40 A 4\nsample 50 A 5\n"
    expect send_last("second", "unsubscribe\n") == "end unsubscribed\n"
    _ = send("link", "block A 60 10 6\npromise A 70\n")
    expect send_last("third", "rejoin {key} 4\n") == "ok\nsample 50 A 5\nend unsubscribed\n"
  })
}

test "patience runs out while a subscriber is away" {
  with_broker(() => {
    key = keep("first", "60000 1000 A B")
    close("first")
    _ = send("link", "block A 100 10 1 2 3\npromise A 130\npromise B 105\n")
    wait(2s)
    _ = send("link", "block B 105 20 7 8\npromise B 130\n")
    expect send("second", "rejoin {key} 0\n").lines() == [
      "ok", "sample 100 A 1", "gap 105 B", "sample 110 A 2", "sample 120 A 3", "late 105 B 7",
      "resume 120 B", "sample 125 B 8",
    ]
  })
}

test "a refused rejoin changes nothing, and one that's accepted closes the old connection" {
  with_broker(() => {
    key = open_and_read_three()
    expect send("first", "got 2\ngot 1\n") == ""
    for count in [1, 4] {
      expect send("second", "rejoin {key} {count}\n") == "refused range 2 3\n"
    }

    expect send("second", "rejoin nosuchkey 0\n") == "refused unknown\n"
    _ = send("link", "block A 40 10 4\npromise A 50\n")
    expect receive("first") == "sample 40 A 4\n"
    expect send("second", "rejoin {key} 3\n") == "ok\nsample 40 A 4\n"
    expect send_last("first", "") == ""
  })
}

test "a bad line or a closed sending side only makes a subscriber away" {
  bad_line = each("got 4\n", "hello\nunsubscribe\n", "x".repeat(300_000))
  with_broker(() => {
    key = open_and_read_three()
    expect send_last("first", bad_line).starts_with("error ")
    second = connect_and_send("rejoin {key} 3\nunsubscribe")
    Net.shutdown(second)
    received = read_steadily(second, 100, 0s)
    expect received.text == "ok\n" and not received.was_reset
    _ = send("link", "block A 40 10 4\npromise A 50\n")
    expect send("third", "rejoin {key} 3\n") == "ok\nsample 40 A 4\n"
    _ = send("link", "block A 50 10 5\npromise A 60\n")
    expect receive("third") == "sample 50 A 5\n"
  })
}

test "a kept subscriber's bad line gets only an error, and its feed waits for a rejoin" {
  (line, problem) = each(
    (concat(["hello"]), "expected: got N, or unsubscribe"),
    (concat(["got 1"]), "those lines haven't been sent"),
    (concat(["drop ", [0xFF]]), "a line has to be UTF-8"),
  )

  with_broker(() => {
    key = keep("first", "60000 600000 A B")
    _ = send("link", "block A 10 10 1\npromise A 20\n")
    expect send_last("first", concat([line, "\n"])) == "error {problem}\n"
    expect send_last("second", "rejoin {key} 0\nunsubscribe\n")
      == "ok\ngap 0 B\nsample 10 A 1\nend unsubscribed\n"
  })
}

test "a subscription is forgotten once its subscriber has been away for its time at a stretch" {
  with_broker(() => {
    key = keep("first", "1000 0 A")
    wait(3s)
    close("first")
    wait(500ms)
    expect send("second", "rejoin {key} 0\n") == "ok\n"
    close("second")
    wait(2s)
    expect send("third", "rejoin {key} 0\n") == "refused unknown\n"
  })
}

test "a confirmation still counts after the last line, and the time away starts without one" {
  with_broker(() => {
    first = connect_and_send("keep 5000 600000 A\n")
    _ = send("link", "block A 10 10 1 2 3\npromise A 40\n")
    _ = Net.write(first, "unsubscribe\n")
    text = read_steadily(first, 1_000, 0s).text
    expect text.ends_with("sample 30 A 3\nend unsubscribed\n")
    key = text.lines()[0].trim_prefix("ok ")
    wait(4s)
    _ = Net.write(first, "got 2\n")
    wait(100ms)
    expect send("second", "rejoin {key} 1\n") == "refused range 2 3\n"
    wait(1s)
    expect send("second", "rejoin {key} 2\n") == "refused unknown\n"
  })
}

test "a kept subscriber that reads nothing for a minute is reset, and is just away" {
  with_broker(() => {
    key = keep("first", "60000 600000 A")
    stalled = connect_and_send("rejoin {key} 0\n")
    publish_promised_blocks(0, 2)
    wait(90s)
    expect read_steadily(stalled, 100_000, 0s).was_reset
    expect send("third", "rejoin {key} 0\n") == "ok\n{samples_until(20_000)}"
  })
}

test "of three connections that rejoin at once, just one is left with the feed" {
  with_broker(() => {
    key = open_and_read_three()
    names = ["x", "y", "z"]
    replies = simulate(only: [], () => tasks.map(names, name => {
      write_bytes(name, "rejoin {key} 2\n", 200ms)
    }))

    expect replies.all(reply => reply.bytes() == "ok\n" or reply.bytes() == "ok\nsample 30 A 3\n")
    expect replies.count(reply => not reply.is_closed()) == 1
    winner = replies.find_where(reply => not reply.is_closed()) else panic("nobody is left")
    _ = send("link", "block A 40 10 4\npromise A 50\n")
    expect replies[winner].bytes() == "ok\nsample 30 A 3\n"
    expect receive(names[winner]) == "sample 40 A 4\n"
    expect send_last("first", "") == ""
  })
}

type Mishap =
  | block(station: Name, start: Early, step: Few, count: Few)
  | promise(station: Name, time: Early)
  | confirm
  | drop(Name)
  | disconnect(lines_lost: Early)
  | rejoin(lines_lost: Early)

type Mishaps = List<Mishap> where it.size <= 14

// A kept subscriber, which has `lines` from all of its connections.
type Traveler { key: Text, connection: Text?, lines: List<Text> = [], confirmed: Size = 0 }

fn Traveler.lose(edit self, count: Size) { @lines.truncate(max(@lines.size - count, @confirmed)) }

fn Traveler.say(edit self, text: Str) {
  for line in send(@connection else return, text).lines() { @lines.push(line) }
}

fn Traveler.rejoin(edit self, connection: Str) {
  @connection = connection
  @confirmed = @lines.size
  @say("rejoin {@key} {@confirmed}\n")
  expect @lines.remove(@confirmed) == "ok"
}

// The plain subscriber is the one that the model above checks. A step comes each second, and no
// wait ends just as one does. The first block may be enough to make the rest wait to be played.
test "however often a subscriber rejoins, it gets the lines of one that stayed" (
  mishaps: Mishaps,
  patience: Seconds,
  starts_large: Bool,
) {
  with_broker(() => {
    terms = "{if patience == 0 { 0 } else { patience * 1000 + 500 }} a b c"
    expect send("stayer", "subscribe {terms}\n") == "ok\n"
    var traveler = Traveler { key: keep("first", "60000 {terms}"), connection: none }
    var stayed = ""
    close("first")
    base = if starts_large { 1_100 } else { 1 }
    _ = send("link", "promise a {base}\npromise b {base}\npromise c {base}\n")
    _ = send("link", "block a 0 1{" 7".repeat(base)}\n")
    n = Start()
    for now, mishap in mishaps {
      n.wait_until(1s * now)
      match mishap {
        :block(station, start, step, count) => {
          _ = send("link", "block {station.name} {base + start} {step}{" {now}".repeat(count)}\n")
        }
        :promise(station, time) => _ = send("link", "promise {station.name} {base + time}\n")
        :confirm => if traveler.connection is not none {
          traveler.confirmed = traveler.lines.size
          traveler.say("got {traveler.confirmed}\n")
        }
        :drop(station) => if traveler.connection is not none {
          traveler.say("drop {station.name}\n")
          stayed += send("stayer", "drop {station.name}\n")
        }
        :disconnect(lines_lost) => {
          if traveler.connection.take() is some(connection) { close(connection) }
          traveler.lose(lines_lost)
        }
        :rejoin(lines_lost) => {
          traveler.lose(lines_lost)
          traveler.rejoin("connection-{now}")
        }
      }

      traveler.say("")
    }

    traveler.rejoin("last")
    traveler.say("unsubscribe\n")
    expect traveler.lines.join("\n") + "\n" == stayed + send("stayer", "unsubscribe\n")
  })
}
