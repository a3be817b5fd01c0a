// Makes the feed of one kept subscription, in a task that outlives its connections. While nobody is
// taking the lines, news waits in the inbox, where blocks are shared and cost no work. It's then
// played by the times of its arrival, so the feed comes out as if it had been read all along.
import tasks
import server/listener
import ./backlog { Reading }
import ./feed { Feed }
import ./feeding { copies_in }
import ./hub { Event, Hub }
import ./kept { Charge, Kept, Terms }
import ./ledger { Line, page_size }
import ./pile { Pile }
import ./replies { Ending }
import ./room

// News this close together is taken in at once, as it would be for a subscriber that's reading.
const one_moment = 1ms

// Keeps every subscription until it's forgotten, or this task is canceled.
pub fn keep_all() {
  tasks.workers(max_tasks: tasks.unlimited, kept.wait_for_new_subscription, keep)
}

fn keep(take charge: Charge) {
  id = charge.id
  _ = tasks.race(
    () => {
      make_feed(id, charge.terms) catch Forgotten(_) { return }
      _ = tasks.sleep(forever)  // An ended subscription can still be rejoined.
    },
    () => wait_until_expired(id),
    () => hub.wait_until_evicted(id),
  )
}

fn wait_until_expired(id: Int) {
  while Kept.time_left(id) > 0s and not tasks.is_canceled() {
    _ = kept.visit_news(id).wait(Kept.time_left(id))
  }
}

type Forgotten {}

type Keeper {
  id: Int,
  feed: Feed,
  pile: Pile = Pile(),
  unplayed_memory: Size = 0,
  lines: List<Line> = [],                             // These have yet to be handed over.
  now: MonotonicTime = MonotonicTime.distant_past(),  // How far it has played.
  handed_over: ProofOnly<List<Line>> = proof_only([]),
}

// How many times the reading is waiting in the feed, or has been made into a line.
spec fn Keeper.copies_of(self, reading: Reading) -> Int {
  @feed.copies_of(reading)
    + @lines.count(line => line.item().carries(reading))
    + @handed_over.count(line => line.item().carries(reading))
}

fn make_feed(id: Int, terms: Terms) {
  claim before Kept.end(_, ending) { last Keeper.follow returned ending }

  var keeper = Keeper { id, feed: Feed(terms.stations.size, terms.patience, Hub.backlog_limit()) }
  ending = keeper.follow()
  keeper.discard_news()
  keeper.feed.stop_waiting()
  keeper.make_ready_lines()
  keeper.hand_over()

  // The last line leaves nothing behind.
  prove keeper.lines.is_empty() and every reading: Reading { keeper.feed.copies_of(reading) == 0 }
  Kept.end(id, ending)
}

// If the subscriber fell behind, then the rest of its news came after its feed had ended.
fn Keeper.discard_news(edit self) {
  Hub.stop_news(@id)
  _ = Hub.take_news(@id)
  @unplayed_memory = 0

  // A replay that stopped partway still has memory reserved for the blocks that it didn't play.
  @feed.reserve(block_count: 0, early_count: 0)
}

// Makes lines until the subscription has to end.
fn Keeper.follow(edit self) -> Ending {
  // `end` is only given if nothing was missed when the news stopped, and all of it was then played.
  claim if succeeds and result is not :fell_behind {
    last Hub.is_cut_off returned false
      and (after find_ending returned _ { Keeper.replay_news called })
      and last Keeper.replay_news returned true
  }

  loop {
    // Once there's an ending, no more news can come.
    ending = find_ending(@id)
    if not @replay_news() { return :fell_behind }
    if ending is some(reason) { return reason }
    if not feeding.wait_for_news(@feed, @id) { fail Forgotten {} }
  }
}

fn find_ending(id: Int) -> Ending? {
  if Hub.is_cut_off(id) { return :fell_behind }
  if Hub.is_news_stopped(id) { return :unsubscribed }
  if listener.is_draining() { :shutdown } else { none }
}

// Plays all the news so far, or returns false at the first block that finds too much piled up.
fn Keeper.replay_news(edit self) -> Bool {
  // It gains just the samples that were in the inbox.
  claim Hub.take_news.calls.size == 1
  claim if succeeds and result {
    last Hub.take_news returned taken and every reading: Reading {
      @copies_of(reading) == (old self).copies_of(reading) + copies_in(taken.events, reading)
    }
  }

  @unplayed_memory = Hub.inbox_memory(@id)
  var batch = Hub.take_news(@id)
  (taken_at, limit) = (Clock.monotonic(), Hub.pile_limit())
  feeding.report_backlog(edit @feed, @id, @unplayed_memory)

  // What's confirmed from here on was still piled up when this news came.
  @pile.confirm(Kept.confirmed(@id))
  spec events = batch.events
  while feeding.next_page(edit @feed, edit batch) is some(page) {
    invariant every reading: Reading {
      @copies_of(reading) + copies_in(batch.events, reading)
        == (old self).copies_of(reading) + copies_in(events, reading)
    }

    if not @replay_page(page, limit) { return false }
  }

  @advance_to(taken_at)
  @hand_over()
  true
}

fn Keeper.replay_page(edit self, take events: List<Event>, limit: Size) -> Bool {
  claim if succeeds and result {
    every reading: Reading {
      @copies_of(reading) == (old self).copies_of(reading) + copies_in(old events, reading)
    }
  }

  for event in take events {
    if event.news.arrived() - @now >= one_moment { @advance_to(event.news.arrived()) }
    @unplayed_memory -= event.news.memory()
    @pile.add_news(event.news.memory())
    if event.news is :block(_, _) and @pile.is_over(limit) { return false }
    feeding.play(edit @feed, event)
  }

  true
}

fn Keeper.advance_to(edit self, now: MonotonicTime) {
  claim every reading: Reading { @copies_of(reading) == (old self).copies_of(reading) }

  @now = now
  @feed.advance_clock(now)
  @feed.set_max_memory(Hub.backlog_limit_for(@id))
  @make_ready_lines()
  @pile.settle()
  _ = tasks.yield_now()
}

fn Keeper.make_ready_lines(edit self) {
  claim every reading: Reading { @copies_of(reading) == (old self).copies_of(reading) }
  claim if succeeds and (old @feed).has_stopped_waiting() {
    every reading: Reading { @feed.copies_of(reading) == 0 }
  }

  while @feed.next() is some(item) {
    @lines.push(Line(item))
    @pile.add_line()
    if @pile.made % page_size == 0 {
      @hand_over()

      // Unconfirmed lines can fill memory while no station is sending.
      room.make_room() catch _ {}  // That only fails during a shutdown, which needs no room.
    }
  }
}

// Passes the lines on, and waits until more are wanted.
fn Keeper.hand_over(edit self) {
  claim @lines.is_empty() and @handed_over == old @handed_over + old @lines
  claim (old @lines).is_empty() or Kept.add_lines(@id, old @lines) called
  claim Kept.add_lines.calls.size <= 1
  claim every reading: Reading { @feed.copies_of(reading) == (old @feed).copies_of(reading) }
  claim @feed.has_stopped_waiting() == (old @feed).has_stopped_waiting()

  feeding.report_backlog(edit @feed, @id, @unplayed_memory)
  if @lines.is_empty() { return }
  @handed_over = proof_only(@handed_over + @lines)
  Kept.add_lines(@id, replace(edit @lines, []))
  if not kept.line_news(@id).wait_until(forever, () => Kept.wants_lines(@id)) { fail Forgotten {} }
}
