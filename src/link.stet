// Serves one connection of a kept subscription. One task reads while another writes, so that what
// the subscriber says counts at once, however far behind its reading is.
import net
import tasks
import server/listener
import ./commands { BadLine, Request, max_line_size }
import ./kept { Kept, Link, Visit }
import ./output { Writer }
import ./shutdown { Readers }
import ./subscription
import ./talk

const time_to_let_go = 1s
const time_to_confirm = 1m
const time_to_confirm_in_a_stop = 2s

pub fn serve(edit connection: listener.Connection, take visit: Visit, reply: Str) {
  socket = connection.socket
  Readers.add(socket)
  connection.idle_timeout = forever
  line_count = tasks.cancel_when(
    () => converse(edit connection, visit, reply),
    () => wait_until_unwanted(visit.link),
  )

  if Net.unacked_bytes(socket) > 0 { return net.reset(socket) }
  count = line_count else return
  take_last_confirmations(edit connection, visit.link, count)
  output.wait_for_close(socket)
}

// Someone who's away may still read what was on its way, but nobody waits long for that.
fn wait_until_unwanted(link: Link) {
  while Kept.is_connected(link) or (Kept.is_latest(link) and not listener.is_draining()) {
    if kept.link_news(link.id).wait(shutdown.check_interval) is :canceled { return }
  }

  _ = tasks.sleep(time_to_let_go)
}

// Returns how many lines the feed had, if all went well to the last one.
fn converse(edit connection: listener.Connection, visit: Visit, reply: Str) -> Size? {
  (socket, link) = (connection.socket, visit.link)
  Kept.set_writing(link, true)
  connection.send(reply)
  connection.flush()
  Kept.set_writing(link, false)
  (complaint, line_count) = tasks.all(
    () => read_requests(edit connection, link),
    () => write_feed(socket, link, visit.stations),
  )

  if line_count is not none {
    return if complaint is none { line_count } else { none }
  }

  var writer = Writer(socket)
  if complaint is some(line) { _ = write(edit writer, link, line) }
  output.finish(socket)
  none
}

// Reads until the subscriber is away, and returns the error that it's owed, if any. Once its feed
// is ending, nothing that it sends makes it away, since there may be no rejoining for the rest.
fn read_requests(edit connection: listener.Connection, link: Link) -> Text? {
  while Kept.is_connected(link) {
    {
      if next_request(edit connection, link, forever) is some(request) { carry_out(request, link) }
    } catch problem {
      if not Kept.is_ending(link) and not listener.is_draining() {
        Kept.mark_away(link)
        return match problem {
          BadLine(bad) => some("error {bad.problem}\n")
          listener.EndReason(reason) => talk.goodbye(reason)
        }
      }

      if problem is listener.EndReason(_) { break }  // No more lines can be read.
    }
  }

  output.ignoring_input(connection.socket, () => {
    _ = kept.link_news(link.id).wait_until(forever, () => not Kept.is_connected(link))
  })

  none
}

// The subscriber's system has the last line, but megabytes before that may still be unread. If the
// connection were closed now, the next `got` would reset it.
fn take_last_confirmations(edit connection: listener.Connection, link: Link, line_count: Size) {
  var confirmed = 0, since = Clock.monotonic()
  while confirmed < line_count and not tasks.is_canceled() {
    limit = if listener.is_draining() { time_to_confirm_in_a_stop } else { time_to_confirm }
    if Clock.monotonic() - since >= limit { return }
    request = next_request(edit connection, link, shutdown.check_interval) catch problem {
      if problem is BadLine(_) { continue } else { return }
    }

    some(:got(count)) = request else continue
    if not Kept.confirm(link, count) { continue }
    if count > confirmed { (confirmed, since) = (count, Clock.monotonic()) }
  }
}

fn next_request(edit connection: listener.Connection, link: Link, timeout: Duration) -> Request? {
  was_connected = Kept.is_connected(link)
  woken_by = connection.wait_for_more_input_or(kept.link_news(link.id), timeout, () => {
    Kept.is_connected(link) != was_connected
  })

  if woken_by is not :input { return none }
  commands.parse_request(try subscription.read_whole_line(edit connection))
}

fn carry_out(request: Request, link: Link) {
  claim before Kept.drop_station(_, _) { last listener.is_draining returned false }
  claim before Kept.unsubscribe(_) { last listener.is_draining returned false }

  match request {
    :got(count) => if not Kept.confirm(link, count) {
      fail BadLine { problem: "those lines haven't been sent" }
    }
    :drop(station) => if not listener.is_draining() { Kept.drop_station(link, station) }
    :unsubscribe => if not listener.is_draining() { Kept.unsubscribe(link) }
  }
}

// Writes until the subscriber is away, and returns how many lines the feed had if it got to the
// end.
fn write_feed(socket: net.ConnId, link: Link, stations: [Text]) -> Size? {
  news = kept.line_news(link.id)
  var text = "", writer = Writer(socket)
  while news.wait_until(forever, () => Kept.has_output(link) or not Kept.is_connected(link)) {
    match Kept.take_output(link) {
      :lines(lines) => {
        text.clear()
        for line in lines { subscription.add_line(edit text, line.item(), stations) }
        if not write(edit writer, link, text) { break }
        if listener.is_draining() { Kept.forget_sent_lines(link) }
        _ = tasks.sleep(0s)  // A rejoin can ask for millions of lines.
      }
      :last_line(ending, line_count) => {
        if write(edit writer, link, ending.line) { output.finish(socket) }
        Kept.mark_away(link)
        return line_count
      }
      :nothing => break
    }
  }

  Kept.mark_away(link)
  none
}

fn write(edit writer: Writer, link: Link, text: Str) -> Bool {
  writer.write(text, is_waiting => Kept.set_writing(link, is_waiting))
}
