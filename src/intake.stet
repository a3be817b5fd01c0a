// Reads commands, so that a link that's paused holds little. A large block isn't parsed until
// there's room for it, and most of a long line is left with the sender meanwhile.
import tasks
import server/listener
import ./commands { max_block_size, max_line_size }
import ./hub { Hub }
import ./memory { Memory }
import ./room
import ./samples
import ./turns { Progress, Turns }

const short_line_size = 1 << 10

// A connection's buffer grows past 64 KB, and stays so, if it's asked for more while it has this.
const piece_size = 32 << 10

// The start of what's in a connection's buffer.
data Piece { size: Size, is_last: Bool }

// Returns none if the line was a block that there's no memory for.
pub fn read_line(edit connection: listener.Connection, edit progress: Progress) -> List<u8>? {
  first = next_piece(edit connection, max_line_size)
  start = connection.buffered()[..first.size]
  if start.size <= short_line_size { return connection.read_line(max_line_size) }
  station = commands.station_of_block(start) else return connection.read_line(max_line_size)
  if first.is_last {
    wait_for_turn(edit progress, station, samples.memory_for(commands.count_values(start)))
    return connection.read_line(max_line_size)
  }

  wait_for_turn(edit progress, station, samples.memory_for(max_block_size))
  line = read_in_pieces(edit connection, station)
  if line is none { connection.skip_line() }
  line
}

// This is for a subscriber's lines. It returns none if only part of one has come, and doesn't wait.
pub fn read_whole_line(edit connection: listener.Connection) -> List<u8>? {
  if connection.buffered().has('\n') { return connection.read_line(max_line_size) }
  if connection.buffered_size() > max_line_size + 1 { fail listener.EndReason.too_long }
  none
}

fn wait_for_turn(edit progress: Progress, station: Str, memory: Size) {
  progress = Turns.add_block(progress, memory)
  if Memory.measure().is_plentiful() { return room.pause_while_overloaded(station, memory) }
  place = Turns.join(progress, station, memory)
  _ = tasks.sleep(0s)  // Other links may have blocks too.
  room.make_room()
  room.wait_while(
    () => Hub.should_pause(station, memory) or not Turns.is_next(place.ticket),
    woken_by: turns.turn_of(place.ticket),
  )
}

// Until it has all been read, the line counts as the largest block.
fn read_in_pieces(edit connection: listener.Connection, station: Str) -> List<u8>? {
  var pieces = List<List<u8>>(), size = 0
  loop {
    piece = next_piece(edit connection, max_line_size - size)
    room.make_room()
    room.pause_while_overloaded(station, samples.memory_for(max_block_size))
    if piece.is_last {
      pieces.push(connection.read_line(max_line_size - size))
      return pieces.join([])
    }

    room.wait_while(() => Hub.room_for_lines() is :coming)
    if Hub.room_for_lines() is not :enough { return none }

    // The last byte stays, since it may be part of the line's ending.
    pieces.push(connection.read_some(piece.size - 1))
    size += piece.size - 1
    connection.mark_idle()  // Otherwise the listener counts the pieces too, and may close the link.
  }
}

// Waits until the buffer has the rest of a line, or a good part of it.
fn next_piece(edit connection: listener.Connection, most: Int) -> Piece {
  loop {
    if connection.buffered().find('\n') is some(size) { return Piece { size, is_last: true } }
    size = connection.buffered().size
    if size > most + 1 { fail listener.EndReason.too_long }
    if size >= piece_size { return Piece { size, is_last: false } }
    connection.fill_buffer()
  }
}
