// Handles one connection: it reads each line, parses it, and sends the reply.
import net
import server/listener
import ./commands { Command, max_line_size }
import ./hub { Hub }
import ./station { Refusal }

// A link can stall for minutes, so a station gets longer than a client that has said nothing.
const station_idle_timeout = 1h

pub const options: listener.Options = listener.Options {
  read_timeout: 10m,
  shutdown_timeout: 8s,
  files_per_connection: 0,
  memory_per_connection: max_line_size,
}

pub fn handle_connection(edit connection: listener.Connection) {
  loop {
    connection.mark_idle()
    line = connection.read_line(max_line_size)

    // A bad line closes the connection, since the client may be speaking some other protocol.
    command = commands.parse(line) catch e { return connection.send("error {e.problem}\n") }
    reply = run_command(command) catch refusal { "refused {describe(refusal)}\n" }
    connection.send(reply)
    connection.idle_timeout = station_idle_timeout
  }
}

fn run_command(command: Command) -> Text fails Refusal {
  match command {
    :block(station, block) => "ok {Hub.publish(station, block)}\n"
    :promise(station, time) => "ok {Hub.promise(station, time)}\n"
  }
}

fn describe(refusal: Refusal) -> Text {
  match refusal {
    :in_the_future => "future"
    :full => "full"
  }
}

// The listener calls this whenever a connection ends, unless handle_connection returned normally.
pub fn send_goodbye(socket: net.Conn, reason: listener.EndReason) {
  line = match reason {
    :full => "error the broker is full\n"
    :idle => "error silent for too long\n"
    :too_long => "error the line is too long\n"
    :draining => "error shutting down\n"
    :stopped(_) | :closed | :aborted => return
  }

  _ = Net.write(socket, line)
}
