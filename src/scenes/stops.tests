// What subscribers get after SIGTERM, and who can hold up the exit.
import net
import tasks
import server/scenarios { checkpoint, send_sigterm, wait }
import ./helpers {
  Remark, connect_and_send, keep, large_block, read_steadily, receive, samples_until, send,
  with_broker, with_process,
}

with scenarios

test "a shutdown doesn't wait for an idle station" {
  with_broker(() => {
    expect send("link", "promise A 1\n") == "ok 1\n"
    since = checkpoint()
    send_sigterm()
    expect since.exit_codes() == [0]
    expect checkpoint().at - since.at < 1000
    expect receive("link") == "error shutting down\n"
  })
}

test "half a line doesn't cut a subscriber's patience short, or hold up a shutdown" {
  with_broker(() => {
    _ = send("reader", "subscribe 60000 U\nunsub")
    expect send("link", "block U 1 1 5\n") == "ok 1\n"
    expect receive("reader") == ""
    since = checkpoint()
    send_sigterm()
    expect checkpoint().at - since.at < 3000
    expect receive("reader") == "gap 0 U\nsample 1 U 5\nend shutdown\n"
  })
}

test "a shutdown sends every accepted sample, even of blocks that race with it" {
  with_broker(() => {
    _ = send("reader", "subscribe 60000 A\n")
    expect send("link", "block A 10 10 1\n") == "ok 1\n"
    since = checkpoint()
    (reply, _) =
      simulate(only: [], () => tasks.all(() => send("link", "block A 20 10 2\n"), send_sigterm))
    expect since.exit_codes() == [0]
    expect checkpoint().at - since.at < 3000

    second = if reply.starts_with("ok 1\n") { "sample 20 A 2\n" } else { "" }
    expect receive("reader") == "gap 0 A\nsample 10 A 1\n{second}end shutdown\n"
  })
}

test "a block that's completed during a shutdown isn't accepted" {
  with_broker(() => {
    _ = send("reader", "subscribe 60000 A\n")
    _ = send("link", "block A 10 10")
    (_, reply) = tasks.all(send_sigterm, () => {
      _ = tasks.sleep(1s)
      send("link", " 1\n")
    })

    expect reply == "error shutting down\n"
    expect receive("reader") == "end shutdown\n"
  })
}

// Leaves a megabyte of lines waiting for SLOW, and returns all that a subscriber is then owed. A
// sender only sees reading in steps of 64 KB, and this has over one for each minute of a stop.
fn publish_a_backlog() -> Text {
  for index in 0..6 { expect send("link", large_block(index)) == "ok 10000\n" }
  expect send("link", "promise A 60000\n") == "ok 60000\n"
  "ok\ngap 0 SLOW\n{samples_until(60_000)}end shutdown\n"
}

test "a stop lasts until a subscriber that reads steadily has had everything" {
  with_process(broker => {
    reader = connect_and_send("subscribe 600000 A SLOW\n")
    owed = publish_a_backlog()
    broker.signal(:term)
    received = read_steadily(reader, owed.size / 40, 1s)
    expect not received.was_reset and received.took >= 40s
    expect received.text == owed
    expect broker.wait_for_exit(1s) == 0
  })
}

// How long a subscriber takes to read all that it's owed, and how long a stop may wait for it.
table Pace | seconds_to_read: Int | holds_up: Duration {
  brisk    | 2                    | 2s
  steady   | 100                  | 100s
  barely   | 590                  | 590s
  too_slow | 720                  | 10m
  stalled  | 1                    | 61s
}

type OtherClient = silent | half_a_line | endless_line | deaf | deaf_and_rude | half_deaf

fn OtherClient.first_words(self) -> Text {
  match self {
    :silent => ""
    :half_a_line | :endless_line => "block B 1 1"
    :deaf | :half_deaf => "promise B 1000000000000000000\n".repeat(5_000)
    :deaf_and_rude => "{"promise B 1000000000000000000\n".repeat(1_000)}hello\n"
  }
}

// Does its best to keep the broker from exiting.
fn OtherClient.linger(self, socket: net.Conn) {
  var replies = List<u8>()
  while tasks.sleep(5s) is :woke {
    if self is :endless_line { _ = Net.write(socket, " 7") }
    if self is :half_deaf { _ = Net.read(socket, edit replies, 100) }
  }
}

type Paces = List<Pace> where it.size <= 2
type OtherClients = List<OtherClient> where it.size <= 2

test "a stop waits for subscribers that read, and for nobody else" (
  paces: Paces,
  others: OtherClients,
) {
  set_time_limit(120s)
  with_process(broker => check_stop(broker, paces, others))
}

test "no other client holds up a stop for over 15 s" {
  other = each(OtherClient.all)
  with_process(broker => check_stop(broker, [], [other]))
}

test "a stop waits a minute for a stalled subscriber, and ten for a slow one" {
  paces = each([Pace.steady, :stalled], [:brisk, :stalled], [:barely, :too_slow])
  with_process(broker => check_stop(broker, paces, [:half_a_line]))
}

fn check_stop(broker: scenarios.HostProcess, paces: [Pace], others: [OtherClient]) {
  readers = paces.map(_ => connect_and_send("subscribe 600000 A SLOW\n"))
  owed = publish_a_backlog()
  sockets = others.map(other => connect_and_send(other.first_words()))
  longest = paces.map(pace => pace.holds_up).max() else 0s
  time_limit = max(longest + 1s, if others.is_empty() { 0s } else { 15s })
  broker.signal(:term)
  _ = tasks.all(
    () => tasks.map_index(paces.size, i => check_reader(readers[i], paces[i], owed)),
    () => tasks.map_index(others.size, i => {
      tasks.limit_waits(time_limit, () => others[i].linger(sockets[i]))
    }),
    () => { expect broker.wait_for_exit(time_limit) == 0 },
  )
}

fn check_reader(socket: net.Conn, pace: Pace, owed: Str) {
  if pace is :stalled { _ = tasks.sleep(70s) }
  received = read_steadily(socket, owed.size.ceil_div(pace.seconds_to_read), 1s)
  if pace is :too_slow | :stalled {
    expect received.was_reset and not received.text.contains("end")
    expect pace is :stalled or 599s <= received.took <= 602s
  } else {
    expect not received.was_reset and received.text == owed
  }
}

test "a stop gives a kept subscriber everything, and a restart forgets every key" {
  does_confirm = each(false, true)
  with_process(broker => {
    keys = ["reader", "away"].map(name => keep(name, "600000 600000 A SLOW"))
    (reader, away) =
      (connect_and_send("rejoin {keys[0]} 0\n"), connect_and_send("rejoin {keys[1]} 0\n"))
    owed = publish_a_backlog()
    _ = send("link", "promise SLOW 30000\n")

    Net.close(away)
    broker.signal(:term)
    var received = List<u8>()
    while tasks.sleep(1s) is :woke and Net.read(reader, edit received, 50_000) is :ok(_) {
      count = received.count(byte => byte == '\n') - 1
      if does_confirm {
        expect Net.write(reader, "got {min(count, 60_001)}\n") is :sent
      }
    }

    expected =
      owed.replace("gap 0 SLOW\n", "").replace("sample 30000 ", "gap 30000 SLOW\nsample 30000 ")
    expect received.utf8_lossy() == expected
    expect broker.wait_for_exit(3s) == 0

    _restarted = scenarios.start_command("--listen 127.0.0.1:8090")
    wait(1s)
    for key in keys {
      expect send("later", "rejoin {key} 0\n") == "refused unknown\n"
    }
  })
}

// The subscriber's connection has a backlog on its way when `go_away` is given it, and the key.
fn check_stop_without_subscriber(go_away: fn(net.Conn, Str)) {
  with_process(broker => {
    key = keep("first", "600000 600000 A")
    away = connect_and_send("rejoin {key} 0\n")
    _ = publish_a_backlog()
    go_away(away, key)
    wait(100ms)
    broker.signal(:term)
    expect broker.wait_for_exit(2s) == 0
  })
}

test "those who are away don't hold up a stop, however much is on its way to them" {
  remark = each(Remark.half_close, :bad_line)
  check_stop_without_subscriber((socket, _) => remark.make(socket))
}

test "a connection that's closed or replaced doesn't hold up a stop" {
  is_replaced = each(false, true)
  check_stop_without_subscriber((socket, key) => {
    if is_replaced { Net.close(connect_and_send("rejoin {key} 0\n")) } else { Net.close(socket) }
  })
}
