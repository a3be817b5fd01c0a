// Answers one connection's commands, until it closes or becomes a subscriber's.
import codec
import net
import server/listener
import ./commands
import ./hub { Hub }
import ./intake
import ./kept { Kept, Presence, Terms }
import ./replies { Refusal }
import ./room { make_room, pause_while_overloaded }
import ./subscription
import ./turns { Progress }
import ./visit

// A link can stall for minutes, so a station gets longer than a client that has said nothing.
const station_idle_timeout = 1h

// What a connection turns out to be, once it has sent its last command.
type Role =
  | subscriber(patience: Duration, stations: List<Text>)
  | kept(presence: Presence, reply: Text)
  | stranger(problem: Text)

pub fn handle_connection(edit connection: listener.Connection) {
  claim never uses Hub.publish except [answer_commands]
  claim never uses Hub.promise except [answer_commands]
  claim never uses Hub.make_room except [make_room]

  match take answer_commands(edit connection) {
    :subscriber(patience, stations) => subscription.serve(edit connection, stations, patience)
    :kept(presence, reply) => visit.serve(edit connection, presence, reply)
    :stranger(problem) => connection.send(replies.error(problem))
  }
}

fn answer_commands(edit connection: listener.Connection) -> Role {
  // No block is accepted once the subscribers may have been sent their last line.
  claim before Hub.publish(_, _) {
    last listener.is_draining returned false
      and after pause_while_overloaded returned _ { listener.is_draining called }
  }

  // Whatever adds to the inboxes first waits for room in them, every time.
  claim before Hub.publish(station, _) {
    after listener.Connection.read_line returned _ { pause_while_overloaded(station) returned _ }
  }

  claim before Hub.promise(station, _) {
    after listener.Connection.read_line returned _ { pause_while_overloaded(station) returned _ }
  }

  var progress = Progress()
  loop {
    connection.mark_idle()

    // The line and its block are freed before the reply, which may have to wait.
    reply = if intake.read_line(edit connection, edit progress) is some(line) {
      // A bad line closes the connection, since the client may be speaking some other protocol.
      command = commands.parse(line) catch e { return :stranger(e.problem) }
      make_room()
      match command {
        :block(station, block) => pause_while_overloaded(station, block.memory())
        :promise(station, _) => pause_while_overloaded(station, hub.promise_memory)
        :subscribe(_, _) | :keep(_, _, _) | :rejoin(_, _) => {}
      }

      // Subscribers may have been sent their last line, so a block accepted now would be lost.
      if listener.is_draining() { fail listener.EndReason.draining }

      {
        match command {
          :block(station, block) => "ok {Hub.publish(station, block)}\n"
          :promise(station, time) => "ok {Hub.promise(station, time)}\n"
          :subscribe(patience, stations) => return :subscriber(patience, stations)
          :keep(keep, patience, stations) => {
            key = codec.hex(Random.bytes(16))
            terms = Terms { keep, patience, stations: Frozen.of(stations) }
            return :kept(Kept.open(key, terms), "ok {key}\n")
          }
          :rejoin(key, count) => return :kept(Kept.rejoin(key, count), "ok\n")
        }
      } catch refusal {
        refusal.line()
      }
    } else {
      Refusal.full.line()
    }

    connection.send(reply)
    connection.idle_timeout = station_idle_timeout
  }
}

// The listener calls this whenever a connection ends, unless handle_connection returned normally.
pub fn send_goodbye(socket: net.Conn, reason: listener.EndReason) {
  if replies.goodbye(reason) is some(line) { _ = Net.write(socket, line) }
}
