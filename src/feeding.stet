// The steps that take news from the hub into a feed, which plain and kept subscriptions share.
// These differences between the two are meant:
// - A plain one plays all that has come and then advances its clock. A kept one replays its news by
//   the times of arrival, so that being away doesn't change its feed.
// - Only a kept one can wait partway through its news, so only it has unplayed news to report.
// - Only a kept one has unconfirmed lines. They can end it partway through its news, and in short
//   memory they lower the limit on its backlog.
import tasks
import ./backlog { Reading }
import ./batch { Batch }
import ./feed { Feed }
import ./hub { Event, Hub }
import ./shutdown

// Waits until there's news, a sample is due, or it's time to look for a shutdown. Returns false if
// the task was canceled.
pub fn wait_for_news(feed: Feed, id: Int) -> Bool {
  until_due = if feed.next_deadline() is some(due) { due - Clock.monotonic() } else { forever }
  timeout = min(until_due, shutdown.check_interval)
  _ = hub.news_for(id).wait_until(timeout, () => Hub.has_news(id) or Hub.is_news_stopped(id))
  not tasks.is_canceled()
}

// Takes the oldest events, once the feed has reserved memory for all that are left. So it has none
// reserved by the time that this returns none.
pub fn next_page(edit feed: Feed, edit batch: Batch) -> List<Event>? {
  feed.reserve(batch.block_count, batch.early_count)
  if batch.is_empty() { none } else { batch.take_page() }
}

pub fn play(edit feed: Feed, take event: Event) {
  claim every reading: Reading {
    feed.copies_of(reading) == (old feed).copies_of(reading) + Int(carries(old event, reading))
  }

  match take event.news {
    :block(block, arrived) => feed.add_block(event.source, block, arrived)
    :promise(time, _) => feed.add_promise(event.source, time)
    :drop(_) => feed.drop_station(event.source)
  }
}

pub spec fn copies_in(events: [Event], reading: Reading) -> Int {
  events.count(event => carries(event, reading))
}

spec fn carries(event: Event, reading: Reading) -> Bool {
  event.source == reading.source
    and event.news is :block(block, _)
    and block.samples.has(reading.sample)
}

// Tells the hub what the subscriber's own task is holding.
pub fn report_backlog(edit feed: Feed, id: Int, unplayed_memory: Size = 0) {
  feed.forget_past_waits()
  Hub.set_backlog_memory(id, feed.memory() + unplayed_memory)
  Hub.set_backlog_size(id, feed.block_count())
}
