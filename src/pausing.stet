// Which stations are paused while the broker is behind, whether it's short of time or of memory.
part of hub

// Whether a station should let the broker catch up before it publishes news that takes `memory`.
// Blocks are cheaper to take in than to send out, so a fast replay would otherwise cut off
// subscribers that read at full speed.
pub fn State.should_pause(self, name: Str, memory: Size) -> Bool {
  // A station is paused well before it could fill the inbox of a subscriber that's keeping up.
  claim every _, subscriber in @subscribers {
    if @is_behind_on(subscriber) and @would_crowd(subscriber, name, memory) { result }
  }

  // It's only paused for a subscriber that chose it, and never just because someone reads slowly.
  // Nor is it paused for someone who's away or doesn't confirm, or if it has sent little itself.
  claim if result {
    any _, subscriber in @subscribers {
      subscriber.sources.has(name)
        and not @is_absent(subscriber)
        and ((@is_behind_on(subscriber) and @would_crowd(subscriber, name, memory))
          or (@memory.is_very_short()
            and not @is_within_share(subscriber)
            and not @sends_little(name, memory)))
    }
  }

  claim if result {
    any _, subscriber in @subscribers { not subscriber.is_writing }
  }

  @subscribers.any((_, subscriber) => {
    subscriber.is_crowded_by(name, memory, @max_inbox_memory / 4)
      and not @counts_as_absent(subscriber)
  }) or (@needs_allowance(name) and not @allowance.covers(name, memory, @memory))
}

// The rule in README.md, which counts this much more as sent.
spec fn State.sends_little(self, name: Str, memory: Int) -> Bool {
  @allowance.sent_by(name) + memory <= (@memory.limit / 32 - @allowance.used).floor_div(32)
}

// Once an inbox is past `room`, its stations get as much again between them, in equal parts. So one
// that sends little carries on while another catches up.
fn Subscriber.is_crowded_by(self, name: Str, memory: Size, room: Size) -> Bool {
  if @is_writing or @inbox.memory <= room { return false }
  source = @sources.get(name) else return false
  @inbox.memory_from(source) + memory > room / @sources.size
}

spec fn State.is_behind_on(self, subscriber: Subscriber) -> Bool {
  not subscriber.is_writing
    and not @is_absent(subscriber)
    and 4 * subscriber.inbox.memory > @max_inbox_memory
}

// Whether this much more would give the station over its equal part of a quarter of the inbox.
spec fn State.would_crowd(self, subscriber: Subscriber, name: Str, memory: Int) -> Bool {
  subscriber.sources.get(name) is some(source)
    and memory_in(subscriber.inbox.batch.events, source) + memory
      > @max_inbox_memory / 4 / subscriber.sources.size
}

// Whether the station adds to a large backlog, while the broker is behind on making room.
fn State.needs_allowance(self, name: Str) -> Bool {
  @is_behind_on_making_room() and @subscribers.any((_, other) => {
    other.memory() > @fair_share() and other.sources.has(name) and not @counts_as_absent(other)
  })
}

fn State.is_making_room(self) -> Bool {
  @memory.is_very_short() and @subscribers.any((_, subscriber) => @has_room_to_give(subscriber))
}

fn State.is_behind_on_making_room(self) -> Bool {
  @memory.is_very_short() and @subscribers.any((_, subscriber) => {
    not subscriber.is_writing and @has_room_to_give(subscriber)
  })
}

// Without the margin, a backlog that's sitting at the limit would cause a pause after every block.
fn State.has_room_to_give(self, subscriber: Subscriber) -> Bool {
  subscriber.memory() > @max_backlog_memory + @max_backlog_memory / 16
    and not @counts_as_absent(subscriber)
    and @can_give_way(subscriber)
}

// A wait for a reader's socket makes no room, so it doesn't renew the allowance. But nobody is
// paused during it, so what was sent before it can be forgotten.
fn State.refresh_allowance(edit self) {
  if not @is_making_room() { @allowance.renew() }
  if not @is_behind_on_making_room() { @allowance.forget_old_news(Clock.monotonic()) }
}

fn State.count_as_sent(edit self, name: Str, memory: Size) {
  claim @has_counted_at_most(old self, name, memory)

  if @memory.is_plentiful() { return }
  @allowance.count(name, memory, if @needs_allowance(name) { @cost_of(name, memory) } else { 0 })
}

// Whether up to `memory` more is counted as sent by this station, and nothing by any other.
spec fn State.has_counted_at_most(self, earlier: State, name: Str, memory: Int) -> Bool {
  every other: Text {
    @allowance.sent_by(other)
      <= earlier.allowance.sent_by(other) + if other == name { memory } else { 0 }
  }
}
