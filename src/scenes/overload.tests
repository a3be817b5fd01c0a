// Who gives way when a backlog is over its limit, or memory is short.
import runtime
import tasks
import server/scenarios { close }
import ./helpers {
  keep, large_block, publish_promised_blocks, receive, samples_until, send, send_last, with_broker,
}

with scenarios

test "a subscriber that stops reading is cut off and told, and holds up nobody else" {
  with_broker(() => {
    for reader in ["stalled", "prompt"] { _ = send(reader, "subscribe 60000 A\n") }
    _ = send("link", "promise A 1000000\n")
    var received = ""
    for index in 0..9 {
      expect send("link", large_block(index)) == "ok 10000\n"
      received += receive("prompt")
    }

    expect received == samples_until(90_000)

    // One block was being sent, and six more fit in a megabyte.
    expect receive("stalled") == samples_until(70_000) + "error fell too far behind\n"
  })
}

test "a burst from many links pauses them, and doesn't cut off a subscriber that's keeping up" {
  with_broker(() => {
    _ = send("reader", "subscribe 60000 A\n")
    for index in 0..10 { _ = send("link-{index}", large_block(index).trim()) }
    replies = tasks.map_index(10, index => send("link-{index}", "\n"))
    expect replies.all(reply => reply == "ok 10000\n")

    feed = send("reader", "unsubscribe\n")
    expect feed.count(" A 7\n") == 100_000
    expect feed.ends_with("end unsubscribed\n")
  })
}

test "a backlog that outgrows its limit is sent early, behind a gap" {
  with_broker(() => {
    _ = send("reader", "subscribe 60000 A\n")
    for index in 0..7 { expect send("link", large_block(index)) == "ok 10000\n" }
    expect receive("reader") == "gap 0 A\n" + samples_until(10_000)
  })
}

test "a subscription ends once too much has piled up, and still gives all of that" {
  (manner, block_count) = (each("away", "stalled", "unconfirming"), each(9, 20))
  with_broker(() => {
    key = keep("first", "600000 600000 A")
    if manner == "away" { close("first") }
    var received = ""
    for index in 0..block_count {
      publish_promised_blocks(index, index + 1)
      if manner == "unconfirming" and index <= 7 { received += receive("first") }
    }

    // The seventh block took it past a megabyte.
    expected = samples_until(70_000) + "error fell too far behind\n"
    if manner == "stalled" { received = receive("first") }
    expect manner == "away" or received == expected
    expect send_last("second", "rejoin {key} 0\n") == "ok\n{expected}"
    expect send_last("third", "rejoin {key} 70000\n") == "ok\nerror fell too far behind\n"
  })
}

test "samples that wait for a slow station haven't piled up, even while the subscriber is away" {
  with_broker(() => {
    key = keep("first", "600000 600000 A SLOW")
    close("first")
    _ = send("link", "promise SLOW 50000\n")
    publish_promised_blocks(0, 11)
    expect send("second", "rejoin {key} 0\n") == "ok\n{samples_until(50_000)}"
    rest = send_last("second", "unsubscribe\n").replace("gap 50000 SLOW\n", "")
    expect samples_until(50_000) + rest == samples_until(110_000) + "end unsubscribed\n"
  })
}

test "a slow station never cuts off someone who confirms, even by releasing a whole backlog" {
  with_broker(() => {
    _ = keep("reader", "600000 600000 A SLOW")
    var received = ""
    for index in 0..12 {
      publish_promised_blocks(index, index + 1)
      received += receive("reader")
      expect send("reader", "got {received.count("\n")}\n") == ""
    }

    // Another block takes it past a megabyte, and one more comes before it can confirm.
    _ = send("link", "{large_block(12)}promise A 130000\npromise SLOW 1000000\n")
    received += receive("reader")
    publish_promised_blocks(13, 14)
    received += send_last("reader", "unsubscribe\n")
    samples = received.replace("resume 69999 SLOW\n", "")
    expect samples == "gap 0 SLOW\n{samples_until(140_000)}end unsubscribed\n"
  })
}

test "with no memory and no backlog to give way, a block is refused, and may be sent again" {
  with_broker(() => {
    _ = send("reader", "subscribe 0 A\n")
    runtime.simulate_memory_shortage(true)
    expect send("link", "block A 10 10 1\npromise A 5\n") == "refused full\nok 5\n"
    runtime.simulate_memory_shortage(false)
    expect send("link", "block A 10 10 1\n") == "ok 1\n"
    expect receive("reader") == "gap 5 A\nsample 10 A 1\n"
  })
}

test "with no memory for a long line, its block is refused, and may be sent again" {
  line = "block A 0 1{" 123456".repeat(10_000)}\n"
  with_broker(() => {
    runtime.simulate_memory_shortage(true)
    expect send("link", "{line}promise A 5\n") == "refused full\nok 5\n"
    runtime.simulate_memory_shortage(false)
    expect send("link", line) == "ok 10000\n"
  })
}

test "with no memory for another subscription, `keep` is refused, and may be sent again" {
  with_broker(() => {
    runtime.simulate_memory_shortage(true)
    expect send("reader", "keep 1000 0 A\n") == "refused full\n"
    runtime.simulate_memory_shortage(false)
    _ = keep("reader", "1000 0 A")
  })
}
