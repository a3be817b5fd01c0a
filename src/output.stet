// Gets a feed to its subscriber, down to the last byte. The system answers input on a closed socket
// with a reset, and throws away what it had yet to deliver. So a socket is only closed once all of
// that has arrived, and whatever the subscriber sends until then is read.
import net
import tasks
import server/listener
import ./memory { Memory }
import ./shutdown

pub const write_timeout = 1m  // A client that reads nothing for this long is reset.
const longest_stall = 250ms
const time_to_close = 1m

// No station is paused for a subscriber that the broker is waiting for. But even a fast one stalls
// now and then, and stations can fill short memory in a few milliseconds. So it's let off some
// waiting, which it earns back while it isn't waited for. A slow one never has the time to.
pub type Writer {
  pub readonly socket: net.ConnId,
  leeway: Duration = longest_stall,
  last_wrote_at: MonotonicTime = MonotonicTime.distant_past(),
}

pub fn Writer.new(socket: net.ConnId) -> Writer { Writer { socket } }

// Returns false if the connection has ended, as it does if the subscriber reads nothing.
pub fn Writer.write(edit self, text: [u8], set_waiting: fn(Bool)) -> Bool {
  began = Clock.monotonic()
  leeway = min(@leeway + (began - @last_wrote_at), longest_stall)
  var outcome: Net.write = :timed_out, count = 0
  if not Memory.measure().is_plentiful() {
    (outcome, count) = tasks.limit_waits(leeway, () => write_to(@socket, text))
  }

  if outcome is not :sent {
    set_waiting(true)
    (outcome, _) = write_to(@socket, text[count..])
    set_waiting(false)
  }

  @last_wrote_at = Clock.monotonic()
  @leeway = max(leeway - (@last_wrote_at - began), 0s)
  if outcome is not :sent { net.reset(@socket) }
  outcome is :sent
}

fn write_to(socket: net.ConnId, bytes: [u8]) -> (Net.write, Int) {
  net.write_counted(socket, bytes, write_timeout)
}

// Closes the sending side, and waits for as long as the subscriber keeps receiving what's left.
pub fn finish(socket: net.ConnId) {
  Net.shutdown(socket)
  var left = Net.unacked_bytes(socket), since = Clock.monotonic()
  while left > 0 and Clock.monotonic() - since < write_timeout {
    if Net.peek(socket) is :broken or tasks.sleep(20ms) is not :woke { return }
    if replace(edit left, Net.unacked_bytes(socket)) > left { since = Clock.monotonic() }
  }
}

// The subscriber's system has the last line, but megabytes before that may still be unread. Some
// systems throw those away at a reset. A stop can't wait for this, since a client needn't close.
pub fn wait_for_close(socket: net.ConnId) {
  tasks.limit_waits(
    time_to_close,
    () => tasks.cancel_when(
      () => discard_input(socket),
      () => while not listener.is_draining() and tasks.sleep(shutdown.check_interval) is :woke {},
    ),
  )
}

// Runs `f`, and meanwhile throws away all that the subscriber sends.
pub fn ignoring_input<R: Any>(socket: net.ConnId, f: fn() -> R) -> R {
  tasks.cancel_when(f, () => {
    discard_input(socket)
    _ = tasks.sleep(forever)
  })
}

// Returns once the subscriber has closed its sending side, or the wait is interrupted.
fn discard_input(socket: net.ConnId) {
  var bytes = List<u8>()
  while Net.read(socket, edit bytes, 4 << 10) is :ok(_) and tasks.yield_now() { bytes.clear() }
}
