// Serves one plain subscription, which ends with its connection. Its feed belongs to its own task,
// so the work of merging, and any wait for a slow reader, happen outside the shared state. Another
// task reads, so that what the subscriber says counts at once.
import net
import tasks
import server/listener
import ./backlog { Reading }
import ./commands { BadLine }
import ./feed { Feed }
import ./feeding { copies_in }
import ./hub { Event, Hub }
import ./intake
import ./output { Writer }
import ./replies { Ending }
import ./shutdown { Readers }

const chunk_size = 64 << 10

// A line that's bad or never ends is the end of a plain subscription, where it only makes a kept
// subscriber away. If the connection itself has failed, there's no line to send.
type LastLine = ending(Ending) | error(Text) | unsendable

pub fn serve(edit connection: listener.Connection, stations: [Text], patience: Duration) {
  socket = connection.socket
  Readers.add(socket)
  connection.idle_timeout = forever  // A subscriber only listens. TCP keepalive finds a dead one.
  {
    connection.flush()  // It may have been a station until now.
    membership = Hub.subscribe(stations)
    id = membership.id

    // Only a cancel can end a write that's waiting for the subscriber to read.
    tasks.cancel_when(
      () => converse(edit connection, id, stations, patience),
      () => watch_for_eviction(socket, id),
    )
  } catch _ {
    return net.reset(socket)
  }

  output.ignoring_input(socket, () => output.finish(socket))
  if Net.unacked_bytes(socket) > 0 { return net.reset(socket) }
  output.wait_for_close(socket)
}

// Once its news has stopped, a subscriber is never evicted, and whatever it sends is thrown away.
fn watch_for_eviction(socket: net.ConnId, id: Int) {
  _ = hub.end_of(id).wait_until(forever, () => Hub.is_evicted(id) or Hub.is_news_stopped(id))
  if not Hub.is_evicted(id) {
    output.ignoring_input(socket, () => { _ = tasks.sleep(forever) })
  }
}

fn converse(edit connection: listener.Connection, id: Int, stations: [Text], patience: Duration) {
  claim never uses listener.Connection.send
  claim never uses Writer.write except [write]

  // `end` is only sent after the whole feed, and if the subscriber missed nothing.
  claim before send_last_line(_, _, last_line) {
    read_and_send returned _
      and (last_line is :ending(:fell_behind)
        or (last Hub.is_cut_off(id) returned false
          and after read_and_send returned _ { Hub.is_cut_off(id) called }))
  }

  last_line = read_and_send(edit connection, id, stations, patience) else :ending(:shutdown)
  var writer = Writer(connection.socket)
  send_last_line(
    edit writer,
    id,
    if Hub.is_cut_off(id) { :ending(:fell_behind) } else { last_line },
  )
}

// Returns how the subscriber ended its feed, if it did so before any stop.
fn read_and_send(
  edit connection: listener.Connection,
  id: Int,
  stations: [Text],
  patience: Duration,
) -> LastLine? {
  claim if succeeds { send_feed returned _ }

  socket = connection.socket
  (last_line, _) = tasks.all(
    () => read_requests(edit connection, id),
    () => send_feed(socket, id, stations, patience),
  )

  last_line
}

// Reads until the subscription has to end, and stops its news at once.
fn read_requests(edit connection: listener.Connection, id: Int) -> LastLine? {
  last_line = carry_out_drops(edit connection, id) catch problem {
    match problem {
      BadLine(bad) => :error(replies.error(bad.problem))
      listener.EndReason(:closed) => :ending(:unsubscribed)  // It may still be reading.
      listener.EndReason(reason) => if replies.goodbye(reason) is some(line) {
        :error(line)
      } else {
        :unsendable
      }
    }
  }

  Hub.stop_news(id)
  if listener.is_draining() { none } else { last_line }
}

// Part of a line ends nothing, since the subscriber is owed its samples until the rest has come.
fn carry_out_drops(edit connection: listener.Connection, id: Int) -> LastLine? {
  claim before Hub.drop_station(_, _) { last listener.is_draining returned false }

  while not Hub.is_news_stopped(id) {
    woken_by =
      connection.wait_for_more_input_or(hub.end_of(id), forever, () => Hub.is_news_stopped(id))
    if woken_by is not :input { continue }
    while intake.read_whole_line(edit connection) is some(line) {
      :drop(station) = commands.parse_plain_request(line) else return :ending(:unsubscribed)
      if listener.is_draining() { return none }
      Hub.drop_station(id, station)
    }
  }

  none
}

// Sends all but the last line.
fn send_feed(socket: net.ConnId, id: Int, stations: [Text], patience: Duration) {
  // The inbox is emptied after the news has stopped.
  claim if succeeds {
    Hub.stop_news(id) called and after Hub.stop_news returned _ { Hub.take_news(id) called }
  }

  var feed = Feed(stations.size, patience, Hub.backlog_limit()), writer = Writer(socket)
  write(edit writer, id, "ok\n")
  while not Hub.is_ending(id) and not listener.is_draining() {
    play_news(edit feed, id)
    while send_chunk(edit writer, edit feed, id, stations) {}
    if not feeding.wait_for_news(feed, id) { fail listener.EndReason.aborted }
  }

  Hub.stop_news(id)
  play_news(edit feed, id)
  feed.stop_waiting()
  while send_chunk(edit writer, edit feed, id, stations) {}

  // The feed is empty, so the last line leaves nothing behind.
  prove every reading: Reading { feed.copies_of(reading) == 0 }
}

fn send_last_line(edit writer: Writer, id: Int, last_line: LastLine) {
  match last_line {
    :ending(ending) => write(edit writer, id, ending.line)
    :error(line) => write(edit writer, id, line)
    :unsendable => fail listener.EndReason.aborted
  }
}

// The clock is only advanced with an empty inbox, so a promise that came in time always counts.
fn play_news(edit feed: Feed, id: Int) {
  // The feed gains just the samples that were in the inbox.
  claim Hub.take_news.calls.size == 1
  claim last Hub.take_news(id) returned taken and every reading: Reading {
    feed.copies_of(reading) == (old feed).copies_of(reading) + copies_in(taken.events, reading)
  }

  var batch = Hub.take_news(id)
  spec events = batch.events
  while feeding.next_page(edit feed, edit batch) is some(page) {
    invariant every reading: Reading {
      feed.copies_of(reading) + copies_in(batch.events, reading)
        == (old feed).copies_of(reading) + copies_in(events, reading)
    }

    play_page(edit feed, page)
  }

  feed.advance_clock(Clock.monotonic())
  feed.set_max_memory(Hub.backlog_limit())
  feeding.report_backlog(edit feed, id)
}

fn play_page(edit feed: Feed, take events: List<Event>) {
  claim every reading: Reading {
    feed.copies_of(reading) == (old feed).copies_of(reading) + copies_in(old events, reading)
  }

  for event in take events { feeding.play(edit feed, event) }
}

// Returns false once it has sent all that's ready.
fn send_chunk(edit writer: Writer, edit feed: Feed, id: Int, stations: [Text]) -> Bool {
  claim feed.has_stopped_waiting() == (old feed).has_stopped_waiting()
  claim if succeeds and not result and feed.has_stopped_waiting() {
    every reading: Reading { feed.copies_of(reading) == 0 }
  }

  var lines = ""
  while lines.size < chunk_size and feed.next() is some(item) {
    replies.add_line(edit lines, item, stations)
  }

  feeding.report_backlog(edit feed, id)
  if not lines.is_empty() { write(edit writer, id, lines) }
  if lines.size < chunk_size { return false }
  _ = tasks.sleep(0s)  // One promise can release millions of samples.
  true
}

// All output goes through here, so that the hub never pauses a station for a slow reader.
fn write(edit writer: Writer, id: Int, text: Str) {
  was_sent = writer.write(text, is_waiting => Hub.set_writing(id, is_waiting))
  if not was_sent { fail listener.EndReason.aborted }
}
