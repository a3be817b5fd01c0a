// How a subscription ends, and that nothing changes a feed that's ending.
import net
import tasks
import server/scenarios { wait, write_bytes }
import ./helpers {
  Few, Kind, Remark, Seconds, connect_and_send, keep, large_block, publish_promised_blocks,
  read_steadily, receive, samples_until, send, send_last, with_broker, with_process,
}

with scenarios

test "a subscriber that leaves is first sent all that it was waiting for" {
  (request, last_line) = each(
    ("unsubscribe\r\n", "end unsubscribed\n"),
    ("promise A 1\n", "error expected: unsubscribe\n"),
  )

  with_broker(() => {
    _ = send("reader", "subscribe 60000 A\n")
    _ = send("link", "block A 10 10 1 2\npromise A 15\n")
    reply = write_bytes("reader", request, 1s)
    expect reply.bytes().utf8_lossy() == "sample 10 A 1\ngap 15 A\nsample 20 A 2\n{last_line}"
    expect reply.is_closed()
  })
}

test "a plain subscriber's bad line is named after all that it was waiting for" {
  (line, problem) = each(
    (concat(["got 0"]), "expected: unsubscribe"),
    (concat([[0xFF]]), "expected: unsubscribe"),
    (concat(["drop ", [0xFF]]), "a station's name is 1 to 32 of A-Z a-z 0-9 . _ -"),
  )

  with_broker(() => {
    expect send("reader", "subscribe 600000 A B\n") == "ok\n"
    _ = send("link", "block A 10 10 1\npromise A 20\n")
    expect send_last("reader", concat([line, "\n"])) == "gap 0 B\nsample 10 A 1\nerror {problem}\n"
  })
}

test "a subscriber is served until the whole of its `unsubscribe` has come" {
  request = "unsubscribe\r\n"
  cut = each(1..request.size)
  with_broker(() => {
    _ = send("reader", "subscribe 0 U\n")
    expect send("reader", request[..cut]) == ""
    expect send("link", "block U 1 1 5\n") == "ok 1\n"
    expect receive("reader") == "gap 0 U\nsample 1 U 5\n"
    expect send("reader", request[cut..]) == "end unsubscribed\n"
  })
}

test "a subscriber whose line never ends is sent its backlog, and then an error" {
  (text, silence, problem) =
    each(("unsub", 11m, "silent for too long"), ("x".repeat(300_000), 0s, "the line is too long"))

  with_broker(() => {
    _ = send("reader", "subscribe 3600000 U\n")
    expect send("link", "block U 1 1 5\n") == "ok 1\n"
    first = send("reader", text)
    wait(silence)
    rest = if silence > 0s { receive("reader") } else { "" }
    expect first + rest == "gap 0 U\nsample 1 U 5\nerror {problem}\n"
  })
}

test "a subscriber may leave in the same write that it joins in" {
  with_broker(() => {
    expect send("reader", "subscribe 0 U\nunsubscribe\n") == "ok\nend unsubscribed\n"
  })
}

test "`unsubscribe` counts at once, even from a subscriber that's far behind on reading" {
  with_broker(() => {
    key = keep("first", "60000 600000 A")
    publish_promised_blocks(0, 2)
    stalled = connect_and_send("rejoin {key} 0\n")
    _ = Net.write(stalled, "unsubscribe\n")
    publish_promised_blocks(2, 20)
    expect send_last("third", "rejoin {key} 0\n") == "ok\n{samples_until(20_000)}end unsubscribed\n"
  })
}

test "samples that come after my `unsubscribe` aren't sent, though I'm still reading a backlog" {
  with_process(backlog_mb: 1, _ => {
    reader = Kind.plain.join("600000 A DEAD")
    publish_promised_blocks(0, 6)
    (received, _) = tasks.all(
      () => read_steadily(reader.socket, 20_000, 100ms),
      () => {
        Remark.drop.make(reader.socket)
        wait(300ms)
        Remark.unsubscribe.make(reader.socket)
        wait(3s)
        publish_promised_blocks(6, 16)
      },
    )

    expect received.text == "dropped DEAD\n{samples_until(60_000)}end unsubscribed\n"
  })
}

type Remarks = List<(Remark, Seconds)> where it.size <= 4

// Makes each remark, and then waits that long, while it reads the feed to its end.
fn read_while_remarking(socket: net.Conn, remarks: Remarks, bytes_a_second: Size) -> Text {
  (received, _) = tasks.all(
    () => read_steadily(socket, bytes_a_second, 1s),
    () => {
      for (remark, seconds) in remarks {
        remark.make(socket)
        _ = tasks.sleep(1s * seconds)
      }
    },
  )

  expect not received.was_reset
  received.text
}

test "once my feed is ending, nothing that I send changes what I get" (
  kind: Kind,
  is_a_stop: Bool,
  remarks: Remarks,
) {
  set_time_limit(120s)
  with_process(broker => {
    reader = kind.join("600000 A DEAD")
    expect send("link", large_block(0)) == "ok 10000\n"
    if is_a_stop { broker.signal(:term) } else { Remark.unsubscribe.make(reader.socket) }
    wait(10ms)
    last_line = if is_a_stop { "end shutdown" } else { "end unsubscribed" }

    // A stop is over once the subscriber's system has it all, and this system throws away what's
    // unread if it's then reset. So it reads slowly enough that the broker is up for each remark.
    expect read_while_remarking(reader.socket, remarks, if is_a_stop { 8_000 } else { 30_000 })
      == "gap 0 A\ngap 0 DEAD\n{samples_until(10_000)}{last_line}\n"
    if is_a_stop { expect broker.wait_for_exit(3s) == 0 }
  })
}

test "a feed that's all in my system's buffer isn't lost to a line that I send much later" {
  (kind, first) = (each(Kind.all), each(Remark.drop, :endless_line))
  with_process(_ => {
    reader = kind.join("600000 A DEAD")
    _ = send("link", "block A 0 1 7\n")
    for remark in [Remark.unsubscribe, first, :drop] {
      remark.make(reader.socket)
      wait(20s)
    }

    expect read_while_remarking(reader.socket, [], 1_000)
      == "gap 0 A\ngap 0 DEAD\nsample 0 A 7\nend unsubscribed\n"
  })
}

test "once I've fallen too far behind, nothing that I send changes what I get" {
  set_time_limit(120s)
  (kind, remark) = (each(Kind.all), each(Remark.all))
  with_process(backlog_mb: 1, _ => {
    reader = kind.join("600000 A DEAD")
    _ = send("link", "promise DEAD 1000000\n")
    publish_promised_blocks(0, 15)
    expect read_while_remarking(reader.socket, [(remark, 0)], 200_000)
      == "{samples_until(70_000)}error fell too far behind\n"
  })
}

type DecliningRemark = Remark where it is :unsubscribe | :half_close | :bad_line | :drop
type Flood = Int where 0 <= it <= 8

// The flood may be enough to cut the subscriber off, if it's still taking that station's samples.
test "what a station sends after I've declined it changes nothing, however little I've read" (
  kind: Kind,
  declining: DecliningRemark,
  blocks_owed: Few,
  chunks_read: Seconds,
  flood: Flood,
) {
  set_time_limit(120s)
  with_process(backlog_mb: 1, _ => {
    reader = kind.join("600000 A DEAD")
    _ = send("link", "promise DEAD 1000000\n")
    publish_promised_blocks(0, blocks_owed)
    var start = List<u8>()
    while start.size < chunks_read * 50_000 {
      expect Net.read(reader.socket, edit start, 10_000) is :ok(_)
    }

    // A half-close or a bad line would only make a kept subscriber away.
    remark: Remark = if kind is :kept and declining is not :drop { :unsubscribe } else { declining }
    last_line = if remark is :bad_line {
      "error expected: unsubscribe\n"
    } else {
      "end unsubscribed\n"
    }

    remark.make(reader.socket)
    wait(10ms)
    for index in 0..flood {
      expect send("link", large_block(index).replace("A", "DEAD")) == "ok 10000\n"
    }

    if declining is :drop { Remark.unsubscribe.make(reader.socket) }
    text = start.utf8_lossy() + read_steadily(reader.socket, 100_000, 0s).text

    // `dropped` may come anywhere among the other station's samples.
    expect text.ends_with(last_line) and text.count("dropped DEAD\n") == Int(declining is :drop)
    expect text.replace("dropped DEAD\n", "") == samples_until(blocks_owed * 10_000) + last_line
  })
}
