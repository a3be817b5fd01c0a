// Lines that are bad, long, pipelined or slow to come, and connections that go silent.
import server/scenarios { wait, write_bytes }
import ./helpers { large_block, receive, samples_until, send, with_broker }

with scenarios

test "a bad line closes the connection" {
  with_broker(() => {
    reply = write_bytes("link", "hello\npromise A 1\n", 1s)
    expect reply.bytes() == "error unknown command\n"
    expect reply.is_closed()
    expect send("long", "x".repeat(300_000)) == "error the line is too long\n"
  })
}

test "a block with too many values or a bad one is rejected whole" {
  with_broker(() => {
    expect send("reader", "subscribe 600000 A\n") == "ok\n"
    expect send("first", "block A 0 1{" 123456".repeat(10_001)}\n")
      == "error a block has at most 10000 values\n"
    expect send("second", "block A 0 1{" 123456".repeat(9_999)} x\n")
      == "error a value is a signed 32-bit integer\n"
    expect send("third", "block A 0 1 7\n") == "ok 1\n"
    expect send("reader", "unsubscribe\n") == "gap 0 A\nsample 0 A 7\nend unsubscribed\n"
  })
}

test "one connection may be refused a rejoin, publish and then subscribe, all in one write" {
  with_broker(() => {
    expect send("reader", "rejoin nokey 0\npromise A 5\nblock A 10 10 1\nsubscribe 600000 A\n")
      == "refused unknown\nok 5\nok 1\nok\n"
    expect send("link", "block A 10 10 1 2\n") == "ok 1\n"
    expect send("reader", "unsubscribe\n") == "gap 5 A\nsample 20 A 2\nend unsubscribed\n"
  })
}

test "a station may be silent for minutes, but a stranger may not" {
  with_broker(() => {
    expect send("link", "promise A 1\n") == "ok 1\n"
    expect receive("stranger") == ""
    wait(5m)
    expect send("link", "promise A 2\n") == "ok 2\n"
    expect receive("stranger") == "error silent for too long\n"
  })
}

test "a long line is the same however it's cut, and may have 256 KiB and no more" {
  (size, ending) = (each(40_000, 256 << 10, (256 << 10) + 1), each("\n", "\r\n"))
  cut = each(2_000, 33_000, size, size + 1)
  line = "block A 0 1{" 7".repeat(9_999)}".pad_end(size - 1) + "8{ending}"
  with_broker(() => {
    _ = send("reader", "subscribe 60000 A\n")
    first = write_bytes("link", line[..cut], 200ms)
    rest = if first.is_closed() { "" } else { send("link", line[cut..]) }
    if size > 256 << 10 {
      expect first.bytes().utf8_lossy() + rest == "error the line is too long\n"
    } else {
      expect first.bytes().utf8_lossy() + rest == "ok 10000\n"
      expect send("reader", "unsubscribe\n")
        == "gap 0 A\n{samples_until(9_999)}sample 9999 A 8\nend unsubscribed\n"
    }
  })
}

test "a station that stops partway through a long line holds up no other, and is closed in time" {
  with_broker(() => {
    expect send("slow", "promise B 1\nblock B 0 1{" 123456".repeat(9_000)}") == "ok 1\n"
    expect send("link", large_block(0)) == "ok 10000\n"
    wait(9m)
    expect receive("slow") == ""
    wait(2m)
    expect receive("slow") == "error silent for too long\n"
  })
}
