// Lines that are bad, long or slow to come, and connections that go silent.
import server/scenarios { wait, write_bytes }
import ./helpers { large_block, receive, samples_until, send, with_broker }

with scenarios

test "a bad line closes the connection" {
  with_broker(() => {
    reply = write_bytes("link", "hello\npromise A 1\n", 1s)
    expect reply.bytes() == "error unknown command\n"
    expect reply.is_closed()
    expect send("long", "x".repeat(300_000)) == "error the line is too long\n"
  })
}

test "a station may be silent for minutes, but a stranger may not" {
  with_broker(() => {
    expect send("link", "promise A 1\n") == "ok 1\n"
    expect receive("stranger") == ""
    wait(5m)
    expect send("link", "promise A 2\n") == "ok 2\n"
    expect receive("stranger") == "error silent for too long\n"
  })
}

test "a long line is the same however it's cut, and may have 256 KiB and no more" {
  (size, ending) = (each(40_000, 256 << 10, (256 << 10) + 1), each("\n", "\r\n"))
  cut = each(2_000, 33_000, size, size + 1)
  line = "block A 0 1{" 7".repeat(9_999)}".pad_end(size - 1) + "8{ending}"
  with_broker(() => {
    _ = send("reader", "subscribe 60000 A\n")
    first = write_bytes("link", line[..cut], 200ms)
    rest = if first.is_closed() { "" } else { send("link", line[cut..]) }
    if size > 256 << 10 {
      expect first.bytes().utf8_lossy() + rest == "error the line is too long\n"
    } else {
      expect first.bytes().utf8_lossy() + rest == "ok 10000\n"
      expect send("reader", "unsubscribe\n")
        == "gap 0 A\n{samples_until(9_999)}sample 9999 A 8\nend unsubscribed\n"
    }
  })
}

test "a station that stops partway through a long line holds up no other, and is closed in time" {
  with_broker(() => {
    expect send("slow", "promise B 1\nblock B 0 1{" 123456".repeat(9_000)}") == "ok 1\n"
    expect send("link", large_block(0)) == "ok 10000\n"
    wait(9m)
    expect receive("slow") == ""
    wait(2m)
    expect receive("slow") == "error silent for too long\n"
  })
}
