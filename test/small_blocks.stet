// Subscribers that have fallen behind on many small blocks all catch up at once, in short memory.
// However much the broker has let pile up for them, it has to have the room to send it.
import exec
import tasks
import ./broker { Client }
import ./stream { Stream, block_size, epoch }

const batch_size = 500

data Shape {
  reader_count: Size,
  memory: Setting = "64M",
  is_kept: Bool = false,
  large_count: Int = 50_000,  // These samples come first, in large blocks, and fill the sockets.
  block_size: Size = 1,
  is_ahead: Bool = false,
}

fn main() {
  for is_a_stop in [true, false] {
    var run = Run(Shape { reader_count: 20, memory: "256M", large_count: 200_000 })
    if not run.pile_up(80_000) { panic("a subscriber was reset before it could catch up") }
    run.catch_up(is_a_stop)
  }

  try_every_shape(reader_count: 14)  // slow/small_blocks.stet has more.
}

pub fn try_every_shape(reader_count: Size) {
  for (size, is_ahead) in [(1, false), (1, true), (10, false)] {
    for is_kept in [false, true] {
      stop_at_the_brink(Shape { reader_count, is_kept, block_size: size, is_ahead })
    }
  }
}

// Piles up blocks until someone is reset, and then tries a few less each time.
fn stop_at_the_brink(shape: Shape) {
  var block_count = 10_000_000
  loop {
    var run = Run(shape)
    if run.pile_up(block_count) { return run.catch_up(is_a_stop: true) }
    block_count = run.block_count / 20 * 19
    broker.kill(run.server)
  }
}

type Run {
  shape: Shape,
  server: exec.Child,
  link: Client,
  readers: List<Client>,
  keys: List<Text>,
  block_count: Int = 0,
}

fn Run.new(shape: Shape) -> Run {
  server = broker.start(memory: shape.memory)
  var readers = List.filled_by(shape.reader_count, _ => Client.connect()), keys = List<Text>()
  for edit reader in readers {
    if shape.is_kept {
      keys.push(reader.keep("0 600000 A"))
    } else {
      reader.ask("subscribe 600000 A", "ok")
    }
  }

  Run { shape, server, link: Client.connect(), readers, keys }
}

// Returns false as soon as the broker has let a subscriber go.
fn Run.pile_up(edit self, block_count: Int) -> Bool {
  Stream {}.publish(@shape.large_count / block_size, promising: :after_each_block)
  first = if @shape.is_ahead {
    (Clock.now() + 9s).micros() * 1000
  } else {
    epoch + @shape.large_count
  }

  small = Stream { start: first, block_size: @shape.block_size }
  while @block_count + batch_size <= block_count {
    small.send_batch(edit @link, @block_count, batch_size)
    @block_count += batch_size
    if not @has_everyone() { return false }
  }

  small.promise(edit @link, @block_count)
  _ = tasks.sleep(50ms)
  @has_everyone()
}

fn Run.has_everyone(edit self) -> Bool {
  for key in copy @keys {
    @link.say("rejoin {key} 999999999")
    if @link.read_line() == "refused unknown" { return false }
  }

  _ = tasks.sleep(0s)
  @readers.all(reader => Net.peek(reader.socket) is not :broken)
}

fn Run.catch_up(take self, is_a_stop: Bool) {
  (shape, block_count, server) = (@shape, @block_count, take @server)
  var readers = take @readers
  sockets = readers.map(reader => reader.socket.id())
  last_line = if is_a_stop { "end shutdown" } else { "end unsubscribed" }
  sample_count = shape.large_count + block_count * shape.block_size
  _ = tasks.all(
    () => tasks.each(edit readers, (_, reader) => {
      _ = tasks.sleep(20ms)
      rest = reader.read_to_end(confirms: shape.is_kept)

      // A kept subscription plays its news as it came, when short memory may have ended a wait.
      marks = rest.size - sample_count * "sample {epoch} A 7\n".size
      if rest.last_line != last_line or marks < 0 or (marks > 0 and not shape.is_kept) {
        panic("with {shape} and {block_count} blocks, a reader got {rest}")
      }
    }),
    () => {
      if not is_a_stop {
        _ = tasks.sleep(3s)
        for socket in sockets { _ = Net.write(socket, "unsubscribe\n") }
        _ = tasks.sleep(1s)
      }

      broker.stop(server)
    },
  )
}
