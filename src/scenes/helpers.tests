// Each test in this folder is a scene, which runs the real main on a simulated network and clock.
// These are the helpers that scenes on several subjects share.
import net
import tasks
import server/scenarios { wait, write_bytes }
import /src/main

pub fn with_broker(scenario: fn()) {
  scenarios.run(main.main, settings: ["--listen", "127.0.0.1:8090", "--backlog-mb", "1"], scenario)
}

// A stop can outlast `send_sigterm`, and its clients read at their own pace. So these tests signal
// a process of their own, and use plain sockets.
pub fn with_process(backlog_mb: Int = 256, scenario: fn(scenarios.HostProcess)) {
  scenarios.run(main.main, autostart: false, () => {
    broker = scenarios.start_command("--listen 127.0.0.1:8090 --backlog-mb {backlog_mb}")
    wait(1s)
    scenario(broker)
  })
}

// Sends text on the named connection, which stays open, and returns the answer. This takes 100 ms
// of simulated time, or 200 ms if there's no answer.
pub fn send(connection: Str, text: Str) -> Text {
  write_bytes(connection, text, 200ms).bytes().utf8_lossy()
}

pub fn receive(connection: Str) -> Text { send(connection, "") }

// Sends text, and returns the answer, after which the broker has to close the connection.
pub fn send_last(connection: Str, text: [u8]) -> Text {
  reply = write_bytes(connection, text, 200ms)
  expect reply.is_closed()
  reply.bytes().utf8_lossy()
}

// Sends `keep` with these words, and returns the key.
pub fn keep(connection: Str, words: Str) -> Text { key_in(send(connection, "keep {words}\n")) }

fn key_in(reply: Str) -> Text {
  key = reply.strip_prefix("ok ")?.strip_suffix("\n") else panic("no key: {reply}")
  expect 1 <= key.size <= 32 and key.bytes.all(byte => byte.is_letter() or byte.is_digit())
  key
}

pub fn connect_and_send(text: Str) -> net.Conn {
  socket = net.connect("127.0.0.1", 8090) catch e { panic("{e}") }
  _ = tasks.limit_waits(100ms, () => Net.write(socket, text))
  wait(100ms)
  socket
}

pub data Received { text: Text, was_reset: Bool, took: Duration }

// Reads `size` bytes after each pause, until the connection ends.
pub fn read_steadily(socket: net.Conn, size: Size, pause: Duration) -> Received {
  began = Clock.monotonic()
  var bytes = List<u8>(), goal = 0
  loop {
    if bytes.size == goal {
      _ = tasks.sleep(pause)
      goal += size
    }

    outcome = Net.read(socket, edit bytes, goal - bytes.size)
    if outcome is :ok(_) { continue }
    took = Clock.monotonic() - began
    return Received { text: bytes.utf8_lossy(), was_reset: outcome is not :closed, took }
  }
}

pub type Kind = plain | kept

// It has a plain socket, so that it can also read at its own pace.
pub data Subscriber { socket: net.Conn }

// Starts a subscription of that kind, with these words after its own.
pub fn Kind.join(self, words: Str) -> Subscriber {
  command = if self is :plain { "subscribe" } else { "keep 60000" }
  subscriber = Subscriber { socket: connect_and_send("{command} {words}\n") }
  reply = subscriber.receive()
  if self is :plain { expect reply == "ok\n" } else { _ = key_in(reply) }
  subscriber
}

// These three work as they do on a named connection.
pub fn Subscriber.send(self, text: Str) -> Text { @exchange(text, 200ms).text }

pub fn Subscriber.receive(self) -> Text { @send("") }

pub fn Subscriber.send_last(self, text: Str) -> Text {
  answer = @exchange(text, 200ms)
  expect answer.is_closed
  answer.text
}

pub data Answer { text: Text, is_closed: Bool }

// Waits up to `timeout` for an answer, and reads until nothing has come for 100 ms.
pub fn Subscriber.exchange(self, text: Str, timeout: Duration) -> Answer {
  _ = Net.write(@socket, text)
  var bytes = List<u8>()
  loop {
    silence = if bytes.is_empty() { timeout } else { 100ms }
    outcome = tasks.limit_waits(silence, () => Net.read(@socket, edit bytes, 1 << 16))
    if outcome is :ok(_) { continue }
    return Answer { text: bytes.utf8_lossy(), is_closed: outcome is :closed }
  }
}

// What a subscriber might send at any moment.
pub type Remark =
  | drop
  | unsubscribe
  | confirmation
  | bad_line
  | half_a_line
  | endless_line
  | half_close

pub fn Remark.make(self, socket: net.Conn) {
  text: Text = match self {
    :drop => "drop DEAD\n"
    :unsubscribe => "unsubscribe\n"
    :confirmation => "got 999999\n"
    :bad_line => "hello\n"
    :half_a_line => "unsub"
    :endless_line => "x".repeat(300_000)
    :half_close => return Net.shutdown(socket)
  }

  _ = Net.write(socket, text)
}

// Block `index` of an unbroken stream whose times are 0, 1, 2 and so on.
pub fn large_block(index: Int) -> Text { "block A {index * 10_000} 1{" 7".repeat(10_000)}\n" }

pub fn samples_until(end: Int) -> Text {
  List.filled_by(end, time => "sample {time} A 7\n").join("")
}

pub fn publish_promised_blocks(first: Int, end: Int) {
  for index in first..end {
    promised = (index + 1) * 10_000
    expect send("link", large_block(index)) == "ok 10000\n"
    expect send("link", "promise A {promised}\n") == "ok {promised}\n"
  }
}

// The broker's clock at the start of a test, from which that counts both times and timestamps.
pub data Start { at: Moment }

pub fn Start.new() -> Start { Start { at: Clock.now() } }

pub fn Start.time(self, offset: Duration) -> Int { (@at + offset).micros() * 1000 }

pub fn Start.wait_until(self, offset: Duration) { wait(@at + offset - Clock.now()) }

pub type Name = a | b | c
pub type Early = Int where 0 <= it <= 12
pub type Few = Int where 1 <= it <= 3
pub type Seconds = Int where 0 <= it <= 3
