// How long a sample waits for a station that's slow, or whose clock is off.
import server/scenarios { checkpoint, send_sigterm, wait, write_bytes }
import ./helpers { Few, Name, Seconds, Start, receive, send, with_broker }

with scenarios

test "a slow station delays only those who chose it, each for as long as they chose" {
  with_broker(() => {
    _ = send("link", "promise SLOW 90\n")
    _ = send("elsewhere", "subscribe 60000 FAST\n")
    _ = send("hasty", "subscribe 2000 FAST SLOW\n")
    _ = send("patient", "subscribe 300000 FAST SLOW\n")
    _ = send("link", "block FAST 100 10 1\npromise FAST 110\n")
    expect receive("elsewhere") == "sample 100 FAST 1\n"
    wait(1400ms)
    expect receive("hasty") == ""
    wait(200ms)
    expect receive("hasty") == "gap 90 SLOW\nsample 100 FAST 1\n"

    wait(4m)
    _ = send("link", "block SLOW 95 10 5\npromise SLOW 105\n")
    expect receive("hasty") == "late 95 SLOW 5\nresume 100 SLOW\n"
    expect receive("patient") == "sample 95 SLOW 5\nsample 100 FAST 1\n"
    expect receive("elsewhere") == ""
  })
}

// A subscriber's task also wakes every 500 ms, which would hide a broken timer at a round number.
test "a sample is sent just when patience runs out, counting from its block's arrival" {
  patience = each(730, 1270)
  with_broker(() => {
    _ = send("reader", "subscribe {patience} A\n")
    wait(1s)
    _ = send("link", "block A 10 10 1\n")
    accepted = checkpoint().at
    expect write_bytes("reader", "", 5s).bytes() == "gap 0 A\nsample 10 A 1\n"

    // Both replies take as long to reach the test, apart from a few milliseconds of jitter.
    expect (checkpoint().at - accepted - patience).abs() <= 5
  })
}

// The reader is sent nothing until then, and then just this. A reply takes 100 ms to end.
fn Start.expect_at(self, offset: Duration, lines: Str) {
  expect write_bytes("reader", "", 1m).bytes().utf8_lossy() == lines
  expect (Clock.now() - 100ms - (@at + offset)).abs() <= 10ms
}

test "a station whose clock is ahead doesn't send a punctual one to the late feed" {
  with_broker(() => {
    _ = send("reader", "subscribe 2000 P F\n")
    n = Start()
    _ = send("link", "promise P {n.time(0s)}\nblock F {n.time(5s)} 1 7\npromise F {n.time(6s)}\n")
    n.wait_until(3s)
    _ = send("link", "block P {n.time(2.5s)} 1 8\n")
    n.expect_at(5s, "gap {n.time(0s)} P\nsample {n.time(2.5s)} P 8\n")
    n.expect_at(7s, "sample {n.time(5s)} F 7\n")
  })
}

test "a promise releases a sample that's ahead of the clock at once" {
  with_broker(() => {
    _ = send("reader", "subscribe 2000 F\n")
    n = Start()
    _ = send("link", "block F {n.time(5s)} 1 7\npromise F {n.time(6s)}\n")
    n.expect_at(100ms, "sample {n.time(5s)} F 7\n")
  })
}

test "each sample of a block waits from its own time, unless its subscriber leaves" {
  ending = each("wait", "unsubscribe", "stop")
  with_broker(() => {
    _ = send("reader", "subscribe 1000 F\n")
    n = Start()
    _ = send("link", "block F {n.time(-2s)} 2000000000 1 2 3 4\n")
    n.expect_at(1s, "gap 0 F\nsample {n.time(-2s)} F 1\nsample {n.time(0s)} F 2\n")
    (third, fourth) = ("sample {n.time(2s)} F 3\n", "sample {n.time(4s)} F 4\n")
    n.wait_until(2s)
    match ending {
      "unsubscribe" => expect send("reader", "unsubscribe\n") == "{third}{fourth}end unsubscribed\n"
      "stop" => {
        send_sigterm()
        expect Clock.now() < n.at + 3s and receive("reader") == "{third}{fourth}end shutdown\n"
      }
      else => {
        n.expect_at(3s, third)
        n.expect_at(5s, fourth)
      }
    }
  })
}

test "no sample waits longer than its patience and 10 s, however the broker's clock is set" {
  change = each(-1h, 0s, 1h)
  with_broker(() => {
    _ = send("reader", "subscribe 1000 F\n")
    n = Start()
    expect send("link", "block F {n.time(10s)} 1 7\n") == "ok 1\n"
    scenarios.move_clock(change)
    n.expect_at(11s + change, "gap 0 F\nsample {n.time(10s)} F 7\n")
  })
}

type Lead = Int where -4 <= it <= 6
data Burst { station: Name, lead: Lead, step: Int where 1 <= it <= 2, count: Few }
type Bursts = List<Burst?> where it.size <= 8
data Waiting { line: Text, time: Int, arrived: Int }

// All times here are in seconds from the start. Up to one block comes each second, and nothing is
// promised. The patience has a quarter of a second more, so that no wait ends just as a block
// comes.
test "samples wait from their own time, whichever clocks are ahead or behind" (
  patience: Seconds,
  bursts: Bursts,
) {
  with_broker(() => {
    _ = send("reader", "subscribe {patience * 1000 + 250} a b c\n")
    n = Start()
    var waiting = List<Waiting>(), sent = Set<Text>(), through = Int.min_value()
    for now in 0..bursts.size + patience + 10 {
      n.wait_until(1s * now)
      if bursts.get(now) is some(some(Burst { station, lead, step, count })) {
        for i in 0..count {
          time = now + lead + i * step
          line = "{n.time(1s * time)} {station.name} 7"
          if sent.add(line) { waiting.push(Waiting { line, time, arrived: now }) }
        }

        times = "{n.time(1s * (now + lead))} {step * 1_000_000_000}"
        expect send("link", "block {station.name} {times}{" 7".repeat(count)}\n").starts_with("ok")
      }

      // A sample that has waited in full takes every older one with it.
      for sample in waiting {
        if max(sample.arrived, sample.time) + patience <= now {
          through = max(through, sample.time)
        }
      }

      n.wait_until(1s * now + 500ms)
      for line in receive("reader").lines() {
        (kind, rest) = line.cut(' ')
        if kind == "gap" { continue }
        index = waiting.find_where(sample => sample.line == (rest else ""))
        sample = waiting.remove(index else panic("this isn't owed: {line}"))

        // A sample that arrives within the patience of its own time is never late.
        expect kind == "sample" or sample.arrived > sample.time + patience
        expect sample.time <= through
      }

      expect waiting.all(sample => sample.time > through)
    }

    expect waiting.is_empty()
  })
}
