// What the hub knows of each subscriber, much of which the subscriber's own tasks report.
part of hub

// This is more lines than a fast reader has on their way to it.
const most_unconfirmed = 4 << 20

type Subscriber {
  sources: Map<Text, Source> = Map(),
  inbox: Inbox = Inbox(),
  backlog_memory: Size = 0,       // What its own task holds, as that last reported.
  backlog_size: Size = 0,         // The same, in blocks.
  is_news_stopped: Bool = false,  // Dropping every station doesn't set this.
  is_evicted: Bool = false,       // It's being reset or forgotten, to free its memory.
  is_writing: Bool = false,       // It's waiting for its own socket, and not for the processor.
  keeping: Keeping? = none,
}

// What only a kept subscription has.
data Keeping {
  is_away: Bool = false,
  unconfirmed_memory: Size = 0,
  confirmed_at: MonotonicTime = MonotonicTime.distant_past(),
  has_dropped_a_station: Bool = false,
}

fn Subscriber.is_away(self) -> Bool { @keeping?.is_away else false }

fn Subscriber.unconfirmed_memory(self) -> Size { @keeping?.unconfirmed_memory else 0 }

// After a drop, all of its unconfirmed lines count as released by that.
fn Subscriber.released_memory(self) -> Size {
  if @keeping is some(kept) and kept.has_dropped_a_station { kept.unconfirmed_memory } else { 0 }
}

fn Subscriber.is_ending(self) -> Bool { @is_news_stopped or @inbox.is_cut_off }

// A block counts in full for each subscriber that holds it, since it stays until all have let go.
fn Subscriber.memory(self) -> Int { @inbox.memory + @backlog_memory + @unconfirmed_memory() }

// A kept subscription may have `limit` waiting for slow stations, and as much again piled up. Only
// its keeper can tell which its news is, so the inbox has room for both.
fn Subscriber.inbox_limit(self, limit: Size) -> Size {
  claim limit <= result <= if @keeping is not none { 2 * limit } else { limit }

  if @keeping is none { return limit }
  unused = max(limit - @backlog_memory - @unconfirmed_memory(), 0)
  Size.of(limit + unused) else panic("the limit on a backlog is far below a Size's")
}

pub fn State.set_writing(edit self, id: Int, is_writing: Bool) {
  @subscriber(id).is_writing = is_writing
}

pub fn State.set_backlog_memory(edit self, id: Int, memory: Size) {
  @subscriber(id).backlog_memory = memory
}

pub fn State.set_backlog_size(edit self, id: Int, size: Size) {
  @subscriber(id).backlog_size = size
}

pub fn State.set_kept(edit self, id: Int, is_away: Bool, unconfirmed_memory: Size) {
  edit subscriber = @subscriber(id)
  before = subscriber.keeping else Keeping {}
  has_confirmed = unconfirmed_memory < before.unconfirmed_memory
  confirmed_at = if has_confirmed { Clock.monotonic() } else { before.confirmed_at }
  subscriber.keeping = Keeping { ..before, is_away, unconfirmed_memory, confirmed_at }
}

// The rule in NOTES.md for someone who's away or doesn't confirm.
spec fn State.is_absent(self, subscriber: Subscriber) -> Bool {
  subscriber.is_away()
    or subscriber.unconfirmed_memory() > 4 * 1024 * 1024
    or 2 * subscriber.unconfirmed_memory() > @max_inbox_memory
    or (@memory.is_short()
      and subscriber.unconfirmed_memory() > @memory.limit / 8 / max(@subscribers.size, 1))
}

fn State.counts_as_absent(self, subscriber: Subscriber) -> Bool {
  claim result == @is_absent(subscriber)

  subscriber.is_absent(@unconfirmed_limit())
}

fn Subscriber.is_absent(self, limit: Size) -> Bool { @is_away() or @unconfirmed_memory() > limit }

fn State.unconfirmed_limit(self) -> Size {
  limit = min(most_unconfirmed, @max_inbox_memory / 2)
  if @memory.is_short() { min(limit, @fair_share()) } else { limit }
}
