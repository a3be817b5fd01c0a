// broker --listen HOST:PORT [--backlog-mb N]
//
// Merges delayed seismometer streams into one time-ordered feed for each subscriber.

import cli
import net
import tasks
import server/listener
import ./commands { max_line_size }
import ./hub { Hub }
import ./keeper
import ./kept { Kept, Register }
import ./output
import ./shutdown { Readers, Sockets }
import ./talk
import ./turns { Queue, Turns }

type Megabytes = Int where 1 <= it <= 1 << 20

data Options is cli.Cli {
  listen: net.Address,          // where stations and subscribers connect
  backlog_mb: Megabytes = 256,  // how much may wait for one subscriber
}

const listener_options: listener.Options = listener.Options {
  read_timeout: 10m,
  write_timeout: output.write_timeout,
  shutdown_timeout: shutdown.time_limit + 2s,  // src/shutdown.stet ends it before then.
  queues_new_callers: false,  // It would hold some links back while others got ahead.
  files_per_connection: 0,
  memory_per_connection: max_line_size,
}

// The exit code is 2 for a bad option, and 1 for any other failure.
fn main() {
  Options { listen: address, backlog_mb } = cli.read<Options>("broker")
  with Hub = hub.new(backlog_mb << 20), Kept = Register(), Readers = Sockets(), Turns = Queue() {
    has_listened = tasks.cancel_when(
      () => listener.serve(
        address.host,
        address.port,
        listener_options,
        port => Console.line("listening on {address.line_with_port(port)}"),
        talk.handle_connection,
        talk.send_goodbye,
        background: keeper.keep_all,
      ),
      shutdown.end_when_subscribers_are_done,
    )
    if not has_listened { tasks.quit(1) }
  }
}
