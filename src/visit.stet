// Serves a visit, which is one connection of a kept subscription. One task reads while another
// writes, so that what the subscriber says counts at once, however far behind its reading is.
import net
import tasks
import server/listener
import ./commands { BadLine, KeptRequest }
import ./intake
import ./kept { Kept, Presence, Visit }
import ./output { Writer }
import ./replies
import ./shutdown { Readers }

const time_to_let_go = 1s
const time_to_confirm = 1m
const time_to_confirm_in_a_stop = 2s

pub fn serve(edit connection: listener.Connection, take presence: Presence, reply: Str) {
  socket = connection.socket
  Readers.add(socket)
  connection.idle_timeout = forever
  line_count = tasks.cancel_when(
    () => converse(edit connection, presence, reply),
    () => wait_until_unwanted(presence.visit),
  )

  if Net.unacked_bytes(socket) > 0 { return net.reset(socket) }
  count = line_count else return
  take_last_confirmations(edit connection, presence.visit, count)
  output.wait_for_close(socket)
}

// Someone who's away may still read what was on its way, but nobody waits long for that.
fn wait_until_unwanted(visit: Visit) {
  while Kept.is_connected(visit) or (Kept.is_latest(visit) and not listener.is_draining()) {
    if kept.visit_news(visit.id).wait(shutdown.check_interval) is :canceled { return }
  }

  _ = tasks.sleep(time_to_let_go)
}

// Returns how many lines the feed had, if all went well to the last one.
fn converse(edit connection: listener.Connection, presence: Presence, reply: Str) -> Size? {
  (socket, visit) = (connection.socket, presence.visit)
  Kept.set_writing(visit, true)
  connection.send(reply)
  connection.flush()
  Kept.set_writing(visit, false)
  (complaint, line_count) = tasks.all(
    () => read_requests(edit connection, visit),
    () => write_feed(socket, visit, presence.stations),
  )

  if line_count is not none {
    return if complaint is none { line_count } else { none }
  }

  var writer = Writer(socket)
  if complaint is some(line) { _ = write(edit writer, visit, line) }
  output.finish(socket)
  none
}

// Reads until the subscriber is away, and returns the error that it's owed, if any. Once its feed
// is ending, nothing that it sends makes it away, since there may be no rejoining for the rest.
fn read_requests(edit connection: listener.Connection, visit: Visit) -> Text? {
  while Kept.is_connected(visit) {
    {
      if next_request(edit connection, visit, forever) is some(request) {
        carry_out(request, visit)
      }
    } catch problem {
      if not Kept.is_ending(visit) and not listener.is_draining() {
        Kept.mark_away(visit)
        return match problem {
          BadLine(bad) => some(replies.error(bad.problem))
          listener.EndReason(reason) => replies.goodbye(reason)
        }
      }

      if problem is listener.EndReason(_) { break }  // No more lines can be read.
    }
  }

  output.ignoring_input(connection.socket, () => {
    _ = kept.visit_news(visit.id).wait_until(forever, () => not Kept.is_connected(visit))
  })

  none
}

// The subscriber's system has the last line, but megabytes before that may still be unread. If the
// connection were closed now, the next `got` would reset it.
fn take_last_confirmations(edit connection: listener.Connection, visit: Visit, line_count: Size) {
  var confirmed = 0, since = Clock.monotonic()
  while confirmed < line_count and not tasks.is_canceled() {
    limit = if listener.is_draining() { time_to_confirm_in_a_stop } else { time_to_confirm }
    if Clock.monotonic() - since >= limit { return }
    request = next_request(edit connection, visit, shutdown.check_interval) catch problem {
      if problem is BadLine(_) { continue } else { return }
    }

    some(:got(count)) = request else continue
    if not Kept.confirm(visit, count) { continue }
    if count > confirmed { (confirmed, since) = (count, Clock.monotonic()) }
  }
}

fn next_request(
  edit connection: listener.Connection,
  visit: Visit,
  timeout: Duration,
) -> KeptRequest? {
  was_connected = Kept.is_connected(visit)
  woken_by = connection.wait_for_more_input_or(kept.visit_news(visit.id), timeout, () => {
    Kept.is_connected(visit) != was_connected
  })

  if woken_by is not :input { return none }
  commands.parse_kept_request(try intake.read_whole_line(edit connection))
}

fn carry_out(request: KeptRequest, visit: Visit) {
  claim before Kept.drop_station(_, _) { last listener.is_draining returned false }
  claim before Kept.unsubscribe(_) { last listener.is_draining returned false }

  match request {
    :got(count) => if not Kept.confirm(visit, count) {
      fail BadLine { problem: "those lines haven't been sent" }
    }
    :common(:drop(station)) => if not listener.is_draining() { Kept.drop_station(visit, station) }
    :common(:unsubscribe) => if not listener.is_draining() { Kept.unsubscribe(visit) }
  }
}

// Writes until the subscriber is away, and returns how many lines the feed had if it got to the
// end.
fn write_feed(socket: net.ConnId, visit: Visit, stations: [Text]) -> Size? {
  news = kept.line_news(visit.id)
  var text = "", writer = Writer(socket)
  while news.wait_until(forever, () => Kept.has_output(visit) or not Kept.is_connected(visit)) {
    match Kept.take_output(visit) {
      :lines(lines) => {
        text.clear()
        for line in lines { replies.add_line(edit text, line.item(), stations) }
        if not write(edit writer, visit, text) { break }
        if listener.is_draining() { Kept.forget_sent_lines(visit) }
        _ = tasks.sleep(0s)  // A rejoin can ask for millions of lines.
      }
      :last_line(ending, line_count) => {
        if write(edit writer, visit, ending.line) { output.finish(socket) }
        Kept.mark_away(visit)
        return line_count
      }
      :nothing => break
    }
  }

  Kept.mark_away(visit)
  none
}

fn write(edit writer: Writer, visit: Visit, text: Str) -> Bool {
  writer.write(text, is_waiting => Kept.set_writing(visit, is_waiting))
}
