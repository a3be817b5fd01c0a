// Gets a feed to its subscriber, down to the last byte. The system answers input on a closed socket
// with a reset, and throws away what it had yet to deliver. So a socket is only closed once all of
// that has arrived, and whatever the subscriber sends until then is read.
import net
import tasks
import ./talk

// Returns false if the connection has ended, as it does if the subscriber reads nothing.
pub fn write(socket: net.ConnId, text: Str) -> Bool {
  (outcome, _) = net.write_counted(socket, text, talk.options.write_timeout)
  if outcome is not :sent { net.reset(socket) }
  outcome is :sent
}

// Closes the sending side, and waits for as long as the subscriber keeps receiving what's left.
pub fn finish(socket: net.ConnId) {
  Net.shutdown(socket)
  var left = Net.unacked_bytes(socket), since = Clock.monotonic()
  while left > 0 and Clock.monotonic() - since < talk.options.write_timeout {
    if Net.peek(socket) is :broken or tasks.sleep(20ms) is not :woke { return }
    if replace(edit left, Net.unacked_bytes(socket)) > left { since = Clock.monotonic() }
  }
}

// Runs `f`, and meanwhile throws away all that the subscriber sends.
pub fn ignoring_input<R: Any>(socket: net.ConnId, f: fn() -> R) -> R {
  tasks.cancel_when(f, () => {
    discard_input(socket)
    _ = tasks.sleep(forever)
  })
}

// Returns once the subscriber has closed its sending side, or the wait is interrupted.
pub fn discard_input(socket: net.ConnId) {
  var bytes = List<u8>()
  while Net.read(socket, edit bytes, 4 << 10) is :ok(_) and tasks.yield_now() { bytes.clear() }
}
