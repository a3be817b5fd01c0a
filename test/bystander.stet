// A kept subscriber drops the silent station that it and another were waiting for, in limited
// memory. The other's feed has to be just what it would have been.
import tasks
import ./broker { Client }
import ./stream { Stream, block_size, epoch }

data Shape { dropper_count: Size, confirms_every: Duration, block_size: Size }

fn main() {
  with_six_million_samples()
  for dropper_count in [1, 12] {
    for size in [block_size, 10] {
      block_count = find_brink(Shape { dropper_count, confirms_every: forever, block_size: size })
      for confirms_every in [0s, 300ms, forever] {
        drop_at_the_brink(Shape { dropper_count, confirms_every, block_size: size }, block_count)
      }
    }
  }
}

fn with_six_million_samples() {
  server = broker.start(memory: "256M")
  var dropper = Client.connect(), other = Client.connect(), link = Client.connect()
  _ = dropper.keep("60000 600000 A DEAD")
  other.ask("subscribe 600000 A DEAD", "ok")
  end = epoch + 600 * block_size
  Stream {}.publish(600, promising: :at_the_end)
  dropper.say("drop DEAD\nunsubscribe")
  rest = dropper.read_to_end()
  whole = "dropped DEAD\n".size + (end - epoch) * "sample {epoch} A 7\n".size
  if rest.last_line.starts_with("end") { rest.check(whole, "end unsubscribed") }
  if Net.peek(other.socket) is not :quiet { panic("the other got `{other.read_line()}`") }
  Stream { name: "DEAD" }.publish(1)
  link.ask("promise DEAD {end}", "ok {end}")
  other.say("unsubscribe")
  for time in epoch..end {
    other.expect_line("sample {time} A 7")
    if time < epoch + block_size { other.expect_line("sample {time} DEAD 7") }
  }

  other.expect_line("end unsubscribed")
  broker.stop(server)
}

fn join(shape: Shape) -> (List<Client>, Client) {
  var droppers = List.filled_by(shape.dropper_count, _ => Client.connect())
  var other = Client.connect()
  for edit dropper in droppers { _ = dropper.keep("60000 600000 A DEAD") }
  other.ask("subscribe 600000 A DEAD", "ok")
  (droppers, other)
}

// Returns a little less than how many blocks can wait for DEAD if nobody drops it.
fn find_brink(shape: Shape) -> Int {
  server = broker.start(memory: "64M")
  (_droppers, other) = join(shape)
  var link = Client.connect(), count = 0
  while Net.peek(other.socket) is :quiet {
    end = count + block_size.ceil_div(shape.block_size * 10)
    send_batches(edit link, shape, count, end)
    count = end
  }

  broker.kill(server)
  count * 9 / 10
}

fn send_batches(edit link: Client, shape: Shape, first: Int, end: Int) {
  station = Stream { block_size: shape.block_size }
  for index in first..end by 100 { station.send_batch(edit link, index, min(end - index, 100)) }
  station.promise(edit link, end)
}

// Half of the blocks come before the drops, and half after them.
fn drop_at_the_brink(shape: Shape, block_count: Int) {
  server = broker.start(memory: "64M")
  var (droppers, other) = join(shape)
  var link = Client.connect()
  send_batches(edit link, shape, 0, block_count / 2)
  tasks.cancel_when(
    () => tasks.each(edit droppers, (_, dropper) => {
      drop_and_read(edit dropper, shape.confirms_every) catch _ {}  // It may have to give way.
      _ = tasks.sleep(forever)
    }),
    () => finish_publishing(shape, block_count) catch e { panic("{e}") },
  )

  if Net.peek(other.socket) is not :quiet { panic("with {shape}, `{other.read_line()}` came") }
  broker.kill(server)
}

fn finish_publishing(shape: Shape, block_count: Int) {
  var link = Client.connect()
  _ = tasks.sleep(500ms)
  send_batches(edit link, shape, block_count / 2, block_count)
  _ = tasks.sleep(500ms)
}

fn drop_and_read(edit dropper: Client, confirms_every: Duration) {
  dropper.say("drop DEAD")
  var count = 0, confirmed_at = Clock.monotonic()
  loop {
    count += dropper.connection.read_some(1 << 20).count(byte => byte == '\n')
    if Clock.monotonic() - confirmed_at < confirms_every { continue }
    dropper.say("got {count}")
    confirmed_at = Clock.monotonic()
  }
}
