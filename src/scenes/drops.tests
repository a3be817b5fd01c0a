// Taking a station out of a subscription, whether that's plain or kept.
import tasks
import server/scenarios { close, wait, write_bytes }
import ./helpers {
  Kind, connect_and_send, keep, large_block, publish_promised_blocks, read_steadily, receive,
  samples_until, send, send_last, with_broker, with_process,
}

with scenarios

test "dropping a dead station releases what waited for it, and nothing more comes from it" {
  kind = each(Kind.all)
  with_broker(() => {
    reader = kind.join("600000 A DEAD")
    _ = send("link", "block A 10 10 1 2 3\npromise A 40\n")
    expect reader.receive() == ""
    expect reader.send("drop DEAD\n")
      == "dropped DEAD\nsample 10 A 1\nsample 20 A 2\nsample 30 A 3\n"
    expect send("link", "block DEAD 5 10 7 8\n") == "ok 2\n"
    _ = send("link", "block A 40 10 4\npromise A 50\n")
    expect reader.receive() == "sample 40 A 4\n"
    expect reader.send_last("unsubscribe\n") == "end unsubscribed\n"
  })
}

test "a station that's dropped in a gap doesn't resume, and isn't waited for" {
  kind = each(Kind.all)
  with_broker(() => {
    reader = kind.join("1000 A B")
    _ = send("link", "block A 100 10 1 2 3\npromise A 130\npromise B 105\n")
    expect reader.receive() == "sample 100 A 1\n"
    wait(1s)
    expect reader.receive() == "gap 105 B\nsample 110 A 2\nsample 120 A 3\n"
    expect reader.send("drop B\n") == "dropped B\n"
    _ = send("link", "promise B 125\nblock A 130 10 4\npromise A 140\n")
    expect reader.receive() == "sample 130 A 4\n"
  })
}

test "a drop keeps the order of the other stations, and changes nothing for another subscriber" {
  kind = each(Kind.all)
  with_broker(() => {
    (first, second) = (kind.join("600000 C B A"), kind.join("600000 C B A"))
    expect first.send("drop B\n") == "dropped B\n"
    _ = send("link", "block A 10 10 1\nblock B 10 10 2\nblock C 10 10 3\n")
    _ = send("link", "promise A 20\npromise C 20\n")
    expect first.receive() == "sample 10 C 3\nsample 10 A 1\n"
    expect second.receive() == ""
    _ = send("link", "promise B 20\n")
    expect second.receive() == "sample 10 C 3\nsample 10 B 2\nsample 10 A 1\n"
    expect first.receive() == ""
  })
}

test "only a station that I still have is dropped, and the last one doesn't end my subscription" {
  kind = each(Kind.all)
  with_broker(() => {
    reader = kind.join("600000 A B")
    expect reader.send("drop X\ndrop B\ndrop B\ndrop A\n") == "dropped B\ndropped A\n"
    _ = send("link", "block A 10 10 1\npromise A 20\n")
    silence = reader.exchange("", 2s)
    expect silence.text.is_empty() and not silence.is_closed
    expect reader.send_last("unsubscribe\n") == "end unsubscribed\n"
  })
}

test "what a station sent before I dropped it still comes, and makes no other station late" {
  kind = each(Kind.all)
  with_broker(() => {
    reader = kind.join("600000 A B")
    _ = send("link", "block B 10 10 7 8\npromise B 30\n")
    expect reader.send("drop B\n") == ""
    _ = send("link", "block B 30 10 9\nblock A 5 10 1 2 3 4\npromise A 40\n")
    expect reader.receive().lines() == [
      "sample 5 A 1", "sample 10 B 7", "sample 15 A 2", "sample 20 B 8", "dropped B",
      "sample 25 A 3", "sample 35 A 4",
    ]
  })
}

test "a drop counts before `unsubscribe`, and not after it" {
  kind = each(Kind.all)
  with_broker(() => {
    reader = kind.join("600000 A B C")
    _ = send("link", "block B 10 10 7\npromise B 20\n")
    expect reader.send_last("drop B\ndrop C\nunsubscribe\ndrop A\n")
      == "dropped C\ngap 0 A\nsample 10 B 7\ndropped B\nend unsubscribed\n"
  })
}

test "a drop changes nothing once a stop has begun" {
  kind = each(Kind.all)
  with_process(broker => {
    reader = kind.join("600000 A B")
    _ = send("link", "block A 10 10 1\npromise A 20\n")
    broker.signal(:term)
    wait(10ms)
    expect reader.exchange("drop B\n", 2s).text == "gap 0 B\nsample 10 A 1\nend shutdown\n"
    expect broker.wait_for_exit(5s) == 0
  })
}

test "a bad drop ends a plain subscription, after all that it was waiting for" {
  line = each("drop", "drop B A", "drop B*")
  with_broker(() => {
    _ = send("reader", "subscribe 600000 A B\n")
    _ = send("link", "block A 10 10 1\npromise A 20\n")
    reply = send_last("reader", "{line}\n")
    expect reply.starts_with("gap 0 B\nsample 10 A 1\nerror ") and reply.count("\n") == 3
  })
}

test "a drop may come in pieces" {
  (kind, request) = (each(Kind.all), "drop AB\r\n")
  cut = each(1..request.size)
  with_broker(() => {
    reader = kind.join("600000 A AB C")
    expect reader.send("drop C\n{request[..cut]}") == "dropped C\n"
    expect reader.send(request[cut..]) == "dropped AB\n"
  })
}

test "`dropped` is a line of a kept feed, and the drop outlasts the connection" {
  with_broker(() => {
    key = keep("first", "60000 600000 A B")
    _ = send("link", "block A 10 10 1 2\nblock B 15 10 7\npromise A 30\npromise B 16\n")
    expect receive("first") == "sample 10 A 1\nsample 15 B 7\n"
    expect send("first", "drop B\n") == "dropped B\nsample 20 A 2\n"
    close("first")
    _ = send("link", "block B 25 10 8\nblock A 30 10 3\npromise A 40\n")
    expect send("second", "rejoin {key} 1\n")
      == "ok\nsample 15 B 7\ndropped B\nsample 20 A 2\nsample 30 A 3\n"
    expect send_last("second", "drop B\ngot 5\nunsubscribe\ndrop A\n") == "end unsubscribed\n"
    expect send_last("third", "rejoin {key} 5\ndrop A\n") == "ok\nend unsubscribed\n"
  })
}

test "a bad drop only makes a kept subscriber away, and drops nothing" {
  line = each("drop", "drop B A", "drop B*")
  with_broker(() => {
    key = keep("first", "60000 600000 A B")
    _ = send("link", "block A 10 10 1\npromise A 20\n")
    reply = send_last("first", "{line}\n")
    expect reply.starts_with("error ") and reply.count("\n") == 1
    expect send("second", "rejoin {key} 0\n") == "ok\n"
    _ = send("link", "promise B 20\n")
    expect receive("second") == "sample 10 A 1\n"
  })
}

test "a drop that releases a whole backlog doesn't end a kept subscription" {
  with_broker(() => {
    _ = keep("reader", "600000 600000 A DEAD")
    publish_promised_blocks(0, 6)
    var received = send("reader", "drop DEAD\n")
    publish_promised_blocks(6, 8)
    received += send_last("reader", "unsubscribe\n")
    expect received == "dropped DEAD\n{samples_until(80_000)}end unsubscribed\n"
  })
}

test "a block that races with a drop comes before `dropped` or not at all, and others get it" {
  kind = each(Kind.all)
  with_broker(() => {
    (reader, other) = (kind.join("600000 A B"), kind.join("600000 A B"))
    _ = send("link", "promise A 30\npromise B 30\n")
    (first, _, _) = simulate(
      only: [],
      () => tasks.all(
        () => reader.send("drop B\n"),
        () => send("b", "block B 10 10 7\n"),
        () => send("a", "block A 10 10 1\n"),
      ),
    )

    feed = first + reader.receive()
    expect feed.replace("sample 10 A 1\n", "") is "dropped B\n" | "sample 10 B 7\ndropped B\n"
    expect feed.count("sample 10 A 1\n") == 1
    expect other.receive().lines().sorted() == ["sample 10 A 1", "sample 10 B 7"]
  })
}

test "a drop counts while I'm still reading a backlog, so that station can't cut me off" {
  kind = each(Kind.all)
  with_broker(() => {
    reader = kind.join("600000 A B")
    publish_promised_blocks(0, 6)
    _ = send("link", "promise B 60000\n")
    _ = Net.write(reader.socket, "drop B\n")
    var start = List<u8>()
    while start.size < 200_000 { expect Net.read(reader.socket, edit start, 10_000) is :ok(_) }
    for index in 0..20 {
      expect send("link", large_block(index).replace("A", "B")) == "ok 10000\n"
    }

    _ = Net.write(reader.socket, "unsubscribe\n")
    text = start.utf8_lossy() + read_steadily(reader.socket, 100_000, 0s).text
    expect text == "{samples_until(60_000)}dropped B\nend unsubscribed\n"
  })
}
