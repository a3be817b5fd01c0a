// Hundreds of stations catch up at once after an outage, each on a connection of its own.
import net
import tasks
import ./broker { Client }
import ./stream { Stream, block_size, epoch }

const round_count = 5

fn main() {
  with_a_reader_that_waits_for_them_all()
  with_a_slow_reader()
  for value in [" 7", " -2147483648", " 7".pad_start(26)] {
    for piece_size in [1 << 20, 8 << 10] {
      for blocks_waiting in [0, 180] { with_every_slot_taken(value, piece_size, blocks_waiting) }
    }
  }
}

fn with_a_reader_that_waits_for_them_all() {
  server = broker.start(memory: "256M")
  names = List.filled_by(450, i => i.zero_pad(3))
  var reader = Client.connect()
  reader.ask("subscribe 600000 {names.join(" ")}", "ok")
  socket = reader.socket.id()
  (rest, _) = tasks.all(
    () => reader.read_to_end(stall: 30ms),  // Even a fast reader stalls now and then.
    () => {
      catch_up(names)
      _ = Net.write(socket, "unsubscribe\n")
    },
  )

  samples = names.size * round_count * block_size * "sample {epoch} 000 123456\n".size
  rest.check(samples, "end unsubscribed")
  broker.stop(server)
}

fn catch_up(names: [Text]) {
  var links = names.map(_ => Client.connect())
  for index, edit link in links { link.ask("promise {names[index]} {epoch}", "ok {epoch}") }
  values = " 123456".repeat(block_size)
  for start in epoch..epoch + round_count * block_size by block_size {
    for index, edit link in links {
      link.say(
        "block {names[index]} {start} 1{values}\npromise {names[index]} {start + block_size}"
      )
      _ = tasks.sleep(0s)
    }
  }

  for edit link in links {
    for round in 1..=round_count {
      link.expect_line("ok {block_size}")
      link.expect_line("ok {epoch + round * block_size}")
    }
  }
}

// It's let off a stall like any other, but it can't hold the station to its own pace.
fn with_a_slow_reader() {
  server = broker.start(backlog_mb: 16, memory: "64M")
  var reader = Client.connect()
  reader.ask("subscribe 0 A", "ok")
  socket = reader.socket.id()
  tasks.cancel_when(
    () => Stream { start: 0 }.publish(200),
    () => read_and_discard(socket, pause: 100ms),
  )

  reader.read_to_end().check_last_line("error fell too far behind")
  broker.stop(server)
}

// README.md allows 128 connections in 64 MB. However long their lines are, however those arrive and
// however full memory already is, each block is answered.
fn with_every_slot_taken(value: Str, piece_size: Size, blocks_waiting: Int) {
  server = broker.start(memory: "64M")
  names = List.filled_by(124, i => i.zero_pad(3))
  var readers = List.filled_by(4, _ => Client.connect()), links = names.map(_ => Client.connect())
  for edit reader in readers[1..] { reader.ask("subscribe 600000 {names.join(" ")}", "ok") }
  readers[0].ask("subscribe 600000 UNPROMISED", "ok")
  for index, edit link in links { link.ask("promise {names[index]} {epoch}", "ok {epoch}") }
  var extra = Client.connect()
  extra.expect_line("error the broker is full")
  unpromised = Stream { name: "UNPROMISED", start: 0 }
  for index in 0..blocks_waiting { unpromised.send_block(edit links[0], index) }
  sockets = readers.map(reader => reader.socket.id())
  tasks.cancel_when(
    () => send_in_pieces(edit links, names, value, piece_size),
    () => {
      _ = tasks.map(sockets, socket => read_and_discard(socket))
      _ = tasks.sleep(forever)
    },
  )

  readers.clear()
  broker.stop(server)
}

fn send_in_pieces(edit links: [Client], names: [Text], value: Str, piece_size: Size) {
  values = "{value.repeat(block_size)}\n"
  for start in [epoch, epoch + block_size] {
    for index, link in links { _ = Net.write(link.socket, "block {names[index]} {start} 1") }
    for piece in values.bytes.chunks(piece_size) {
      for link in links { _ = Net.write(link.socket, piece) }
      _ = tasks.sleep(1ms)
    }
  }

  // Lines of the most bytes can fill half of memory by themselves.
  for edit link in links {
    for _ in 0..2 {
      reply = link.read_line()
      if reply != "ok {block_size}" and (reply != "refused full" or values.size < 250_000) {
        panic("with values of {value.size} bytes, in pieces of {piece_size}, a link got `{reply}`")
      }
    }
  }
}

fn read_and_discard(socket: net.ConnId, pause: Duration = 0s) {
  var bytes = List<u8>()
  while Net.read(socket, edit bytes, 1 << 20) is :ok(_) and tasks.sleep(pause) is :woke {
    bytes.clear()
  }
}
