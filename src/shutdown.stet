// Decides when a shutdown is over. The listener alone would wait as long for any client as for a
// subscriber, and even for one that has gone without reading its last reply.
import net { Signal }
import tasks

pub const time_limit = 10m
const time_for_others = 14s  // A command that's completed within this is still told `error`.
const time_for_goodbyes = 500ms

// A shutdown doesn't wait for a connection that's marked as idle, and doesn't wake one that isn't.
// A subscriber is still owed its backlog, so it's never marked, and looks for a shutdown this
// often.
pub const check_interval = 500ms

// A socket stays open after its subscription has ended, until the subscriber has received it all.
pub shared port Readers = Sockets { add, open_sockets }

pub type Sockets { sockets: List<net.ConnId> = [] }

pub fn Sockets.new() -> Sockets { Sockets {} }

pub fn Sockets.add(edit self, socket: net.ConnId) {
  @sockets = @open_sockets()
  @sockets.push(socket)
}

pub fn Sockets.open_sockets(self) -> List<net.ConnId> {
  @sockets.filter(socket => Net.is_open(socket))
}

// Run this beside the listener. After SIGTERM it waits for the subscribers, and then cancels the
// listener, and ends the process if that isn't enough.
pub fn end_when_subscribers_are_done() {
  if Signal.wait_for_term() is not :stop { return }
  tasks.limit_waits(time_limit, () => {
    _ = tasks.sleep(time_for_others)
    while not Readers.open_sockets().is_empty() and tasks.sleep(100ms) is :woke {}
  })

  for socket in Readers.open_sockets() { net.reset(socket) }
  tasks.cancel_siblings()
  if tasks.sleep(time_for_goodbyes) is :woke { tasks.quit(0) }
}
