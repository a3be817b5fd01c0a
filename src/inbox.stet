// The news that one subscriber has yet to take, and how much memory that is.
must only panic explicitly

import ./backlog { Source }
import ./batch { Batch }
import ./hub { Event }

pub type Inbox {
  pub readonly batch: Batch = Batch(),
  pub readonly memory: Size = 0,
  memory_by_source: Map<Source, Size> = Map(),
  pub readonly is_cut_off: Bool = false,  // Once it has missed one event it gets no more.
}
  claim @memory == @batch.events.sum(event => event.news.memory())
  claim every source: Source { @memory_from(source) == memory_in(@batch.events, source) }

pub spec fn memory_in(events: [Event], source: Source) -> Int {
  events.sum(event => if event.source == source { event.news.memory() } else { 0 })
}

pub fn Inbox.new() -> Inbox {
  claim result.batch.events.is_empty() and not result.is_cut_off

  Inbox {}
}

pub fn Inbox.memory_from(self, source: Source) -> Size { @memory_by_source.get(source) else 0 }

// Adds the event if it fits, and otherwise cuts the subscriber off, so that its news has no holes.
pub fn Inbox.deliver(edit self, take event: Event, max_memory: Size) {
  claim @is_cut_off == (old @is_cut_off or old @memory + (old event).news.memory() > max_memory)
  claim identical(
    @batch.events,
    if @is_cut_off { old @batch.events } else { old @batch.events + [old event] },
  )

  if event.news.memory() > max_memory - @memory { @is_cut_off = true }
  if not @is_cut_off { @add(event) }
}

// Adds the event however full the inbox is.
pub fn Inbox.add(edit self, take event: Event) {
  proved require @memory + event.news.memory() <= Size.largest()

  memory = event.news.memory()
  @memory += memory
  @memory_by_source.get_or_insert(event.source, 0) += memory
  @batch.push(event)
}

pub fn Inbox.take_all(edit self) -> Batch {
  @memory = 0
  @memory_by_source.clear()
  replace(edit @batch, Batch())
}
