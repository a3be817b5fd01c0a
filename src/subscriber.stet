// What the hub knows of each subscriber, much of which the subscriber's own tasks report.
part of hub

// This is more lines than a fast reader has on their way to it.
const most_unconfirmed = 4 << 20

type Subscriber {
  sources: Map<Text, Source> = Map(),
  inbox: Inbox = Inbox(),
  inbox_memory: Size = 0,
  inbox_memory_by_source: Map<Source, Size> = Map(),
  backlog_memory: Size = 0,  // What its own task holds, as that last reported.
  backlog_size: Size = 0,  // The same, in blocks.
  is_news_stopped: Bool = false,  // Dropping every station doesn't set this.
  is_cut_off: Bool = false,  // Once it has missed one event it gets no more, so it has no holes.
  is_evicted: Bool = false,  // Its connection is being reset, to free its memory.
  is_writing: Bool = false,  // It's waiting for its own socket, and not for the processor.
  has_dropped_a_station: Bool = false,
  is_kept: Bool = false,
  is_away: Bool = false,
  unconfirmed_memory: Size = 0,
  confirmed_at: MonotonicTime = MonotonicTime.distant_past(),
}
  claim @inbox_memory == @inbox.events.sum(event => event.news.memory())
  claim every source: Source {
    @inbox_memory_from(source) == memory_from(@inbox.events, source)
  }

fn Subscriber.inbox_memory_from(self, source: Source) -> Size {
  @inbox_memory_by_source.get(source) else 0
}

fn Subscriber.is_ending(self) -> Bool { @is_news_stopped or @is_cut_off }

// A block counts in full for each subscriber that holds it, since it stays until all have let go.
fn Subscriber.memory(self) -> Int { @inbox_memory + @backlog_memory + @unconfirmed_memory }

// A kept subscription may have `limit` waiting for slow stations, and as much again piled up. Only
// its keeper can tell which its news is, so the inbox has room for both.
fn Subscriber.inbox_limit(self, limit: Size) -> Size {
  claim limit <= result <= if @is_kept { 2 * limit } else { limit }

  if not @is_kept { return limit }
  unused = max(limit - @backlog_memory - @unconfirmed_memory, 0)
  Size.of(limit + unused) else panic("the limit on a backlog is far below a Size's")
}

fn Subscriber.deliver(edit self, take event: Event, max_memory: Size) {
  claim @is_cut_off
    == (old @is_cut_off or old @inbox_memory + (old event).news.memory() > max_memory)
  claim identical(
    @inbox.events,
    if @is_cut_off { old @inbox.events } else { old @inbox.events + [old event] },
  )

  if event.news.memory() > max_memory - @inbox_memory { @is_cut_off = true }
  if not @is_cut_off { @add_to_inbox(event) }
}

fn Subscriber.add_to_inbox(edit self, take event: Event) {
  proved require @inbox_memory + event.news.memory() <= Size.largest()

  memory = event.news.memory()
  @inbox_memory += memory
  @inbox_memory_by_source.get_or_insert(event.source, 0) += memory
  @inbox.push(event)
}

pub fn State.set_writing(edit self, id: Int, is_writing: Bool) {
  @subscriber(id).is_writing = is_writing
}

pub fn State.set_backlog_memory(edit self, id: Int, memory: Size) {
  @subscriber(id).backlog_memory = memory
}

pub fn State.set_backlog_size(edit self, id: Int, size: Size) {
  @subscriber(id).backlog_size = size
}

pub fn State.set_kept(edit self, id: Int, is_away: Bool, unconfirmed_memory: Size) {
  edit subscriber = @subscriber(id)
  subscriber.is_kept = true
  subscriber.is_away = is_away
  if unconfirmed_memory < subscriber.unconfirmed_memory {
    subscriber.confirmed_at = Clock.monotonic()
  }

  subscriber.unconfirmed_memory = unconfirmed_memory
}

// The rule in NOTES.md for someone who's away or doesn't confirm.
spec fn State.is_absent(self, subscriber: Subscriber) -> Bool {
  subscriber.is_away
    or subscriber.unconfirmed_memory > 4 * 1024 * 1024
    or 2 * subscriber.unconfirmed_memory > @max_inbox_memory
    or (@memory.is_short()
      and subscriber.unconfirmed_memory > @memory.limit / 8 / max(@subscribers.size, 1))
}

fn State.counts_as_absent(self, subscriber: Subscriber) -> Bool {
  claim result == @is_absent(subscriber)

  subscriber.is_absent(@unconfirmed_limit())
}

fn Subscriber.is_absent(self, limit: Size) -> Bool { @is_away or @unconfirmed_memory > limit }

fn State.unconfirmed_limit(self) -> Size {
  limit = min(most_unconfirmed, @max_inbox_memory / 2)
  if @memory.is_short() { min(limit, @fair_share()) } else { limit }
}
