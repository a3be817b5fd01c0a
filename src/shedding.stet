// Who gives way when memory is short: whose patience runs out early, who's evicted, and what's
// refused.
part of hub

pub fn State.backlog_limit(self) -> Size { @max_backlog_memory }

// While memory is short, a backlog also has to make room for its subscriber's unconfirmed lines.
// That would free nothing if they aren't being confirmed.
pub fn State.backlog_limit_for(self, id: Int) -> Size {
  subscriber = @subscriber(id)
  if not @memory.is_short() or @counts_as_absent(subscriber) { return @max_backlog_memory }
  max(@max_backlog_memory - subscriber.unconfirmed_memory(), 0)
}

pub fn State.pile_limit(self) -> Size { @max_inbox_memory }

// Takes in how full memory is, and has the subscribers give way as far as that calls for.
pub fn State.make_room(edit self, measured: Memory) {
  claim last State.assess(measured: measured) returned memory and @memory == memory
  claim State.shed_backlogs(memory: @memory) called and State.shed_released_lines called
  claim every _, subscriber in @subscribers {
    if @is_spared(subscriber) {
      min(subscriber.memory(), @max_inbox_memory) <= @max_backlog_memory
    }
  }

  // There are only two grounds for an eviction.
  claim every id, before in old @subscribers {
    @subscribers.get(id) is some(after)
      and identical(after, Subscriber { ..before, is_evicted: after.is_evicted })
      and if after.is_evicted != before.is_evicted {
        after.is_evicted and (@may_go_for_backlog(before) or @may_go_for_releases(before))
      }
  }

  claim every name: Text { @allowance.sent_by(name) <= (old @allowance).sent_by(name) }

  @shed_backlogs(@assess(measured))
  @shed_released_lines()
}

// Whatever the stations send, nobody who's there to read an ending feed loses it.
spec fn State.may_go_for_backlog(self, subscriber: Subscriber) -> Bool {
  @memory.is_critical()
    and if @is_absent(subscriber) {
      not @is_within_share(subscriber)
        and (not @is_spared(subscriber) or @is_behind_on_making_room())
    } else {
      subscriber.is_writing
        and not @is_spared(subscriber)
        and not (subscriber.is_news_stopped or subscriber.inbox.is_cut_off)
    }
}

spec fn State.may_go_for_releases(self, subscriber: Subscriber) -> Bool {
  @memory.is_too_full_for_releases()
    and subscriber.keeping is some(kept)
    and kept.has_dropped_a_station
    and kept.unconfirmed_memory > @fair_share()
}

// Adds what only the subscribers can tell. That means visiting them all, so it waits until it could
// matter.
fn State.assess(edit self, measured: Memory) -> Memory {
  claim result.limit == measured.limit and result.has_room == measured.has_room
  claim result.used <= measured.used
  claim if measured.is_plentiful() {
    result == measured
  } else {
    last State.released_memory returned total
      and result.released == total
      and every _, subscriber in @subscribers {
        result.used <= max(measured.used - subscriber.released_memory(), 0)
      }
  }

  if measured.is_plentiful() { return measured }
  released = @released_memory()
  used = measured.used - @released.part_of(measured.used, released)
  Memory { ..measured, used, released, growth: @growth() }
}

fn State.released_memory(self) -> Size {
  claim every _, subscriber in @subscribers { subscriber.released_memory() <= result }

  var total: i128 = 0
  for _, subscriber in @subscribers { total += subscriber.released_memory() }
  Size.of(total) else panic("the lines are in memory")
}

// While memory is short, this keeps the limit on backlogs a little under the largest. So those give
// way first, and the others aren't touched.
fn State.shed_backlogs(edit self, memory: Memory) {
  claim @memory == memory and @max_backlog_memory <= @max_inbox_memory
  claim if memory.has_room
      and 2 * (memory.used + memory.growth.inboxes + memory.growth.backlogs) <= memory.limit {
    @max_backlog_memory == @max_inbox_memory
  }

  // A subscriber within its share loses nothing, and nor does one that's well under the largest.
  claim every _, subscriber in @subscribers {
    if @is_spared(subscriber) {
      min(subscriber.memory(), @max_inbox_memory) <= @max_backlog_memory
    }
  }

  claim every id, before in old @subscribers {
    @subscribers.get(id) is some(after)
      and identical(after, Subscriber { ..before, is_evicted: after.is_evicted })
      and if after.is_evicted != before.is_evicted {
        after.is_evicted and @may_go_for_backlog(before)
      }
  }

  // Before memory runs out, the largest has to give way, whether it reads or not. It's only let off
  // while someone who's away or doesn't confirm is being evicted.
  claim every _, subscriber in @subscribers {
    if memory.is_short() and @is_largest(subscriber) and not @is_within_share(subscriber) {
      subscriber.memory() > @max_backlog_memory
        and if memory.is_critical() and subscriber.is_away() { subscriber.is_evicted }
        and if memory.is_critical() and (subscriber.is_writing or @is_absent(subscriber)) {
          subscriber.is_evicted
            or any _, other in @subscribers { @is_absent(other) and other.is_evicted }
        }
    }
  }

  // The allowance is whole again once memory is no longer very short.
  claim if not memory.is_very_short() { @allowance.used == 0 }
  claim every name: Text { @allowance.sent_by(name) <= (old @allowance).sent_by(name) }

  @memory = memory
  @max_backlog_memory = @max_inbox_memory
  if not memory.is_short() { return @refresh_allowance() }

  @shorten_records()
  limit = @limit_just_under(@largest_holding())
  @max_backlog_memory = min(limit, @max_inbox_memory)
  @refresh_allowance()

  for id, subscriber in @subscribers {
    if subscriber.memory() > limit { news_for(id).wake_all() }
  }

  if not memory.is_critical() { return }

  // The absent pause no station, so they can't have more than their share while others are paused.
  absent_memory = if @is_behind_on_making_room() { @fair_share() } else { limit }
  limits = Limits { memory: limit, absent_memory, unconfirmed_memory: @unconfirmed_limit() }
  @evict_those_over(limits, Clock.monotonic())
}

data Limits { memory: Int, absent_memory: Int, unconfirmed_memory: Size }

// Unconfirmed lines aren't shared, so those who have stopped confirming go before any reader.
fn State.evict_those_over(edit self, limits: Limits, now: MonotonicTime) {
  spec has_silent = any _, other in old @subscribers { other.goes_first(limits, now) }
  claim identical(self, State { ..old self, subscribers: @subscribers })
  claim @subscribers.size == (old @subscribers).size
  claim every id, _ in @subscribers { (old @subscribers).has(id) }
  claim every id, before in old @subscribers {
    @subscribers.get(id) is some(after)
      and identical(after, Subscriber { ..before, is_evicted: after.is_evicted })
      and after.is_evicted == (before.is_evicted or before.goes(limits, now, has_silent))
  }

  is_any_silent = @subscribers.any((_, other) => other.goes_first(limits, now))
  @evict_where(subscriber => subscriber.goes(limits, now, is_any_silent))
}

fn Subscriber.goes(self, limits: Limits, now: MonotonicTime, is_any_silent: Bool) -> Bool {
  if is_any_silent { @goes_first(limits, now) } else { @is_in_the_way(limits) }
}

fn Subscriber.goes_first(self, limits: Limits, now: MonotonicTime) -> Bool {
  @is_in_the_way(limits)
    and @keeping is some(kept)
    and (kept.is_away or (@is_absent(limits.unconfirmed_memory) and now - kept.confirmed_at >= 1s))
}

// Waiting for it to read, to confirm or to come back would hold up the stations.
fn Subscriber.is_in_the_way(self, limits: Limits) -> Bool {
  if @is_absent(limits.unconfirmed_memory) { return @memory() > limits.absent_memory }
  @is_writing and not @is_ending() and @memory() > limits.memory
}

// If there's no room for the lines that drops released, those who have the most of them give way.
fn State.shed_released_lines(edit self) {
  claim identical(self, State { ..old self, subscribers: @subscribers })
  claim every id, before in old @subscribers {
    @subscribers.get(id) is some(after)
      and identical(after, Subscriber { ..before, is_evicted: after.is_evicted })
      and if after.is_evicted != before.is_evicted {
        after.is_evicted and @may_go_for_releases(before)
      }
  }

  if not @memory.is_too_full_for_releases() { return }
  var most = 0
  for _, subscriber in @subscribers { most = max(most, subscriber.released_memory()) }
  limit = @limit_just_under(most)
  @evict_where(subscriber => subscriber.released_memory() > limit)
}

fn State.evict_where(edit self, has_to_go: fn(Subscriber) -> Bool) {
  claim identical(self, State { ..old self, subscribers: @subscribers })
  claim @subscribers.size == (old @subscribers).size
  claim every id, _ in @subscribers { (old @subscribers).has(id) }
  claim every id, before in old @subscribers {
    @subscribers.get(id) is some(after)
      and identical(after, Subscriber { ..before, is_evicted: after.is_evicted })
      and after.is_evicted == (before.is_evicted or has_to_go(before))
  }

  for id, edit subscriber in @subscribers {
    invariant every other, before in old @subscribers {
      @subscribers.get(other) is some(after)
        and identical(after, Subscriber { ..before, is_evicted: after.is_evicted })
        and after.is_evicted == (before.is_evicted or (not _rest.has(other) and has_to_go(before)))
    }

    if not has_to_go(subscriber) { continue }
    subscriber.is_evicted = true
    end_of(id).wake_all()
  }
}

// From now on, each station remembers only as much behind its promise as fits in its share.
fn State.shorten_records(edit self) {
  runs_kept = runs_that_fit(@memory.guaranteed() / max(@stations.size, 1))
  if runs_kept >= @runs_kept { return }
  @runs_kept = runs_kept
  for _, edit station in @stations { station.forget_old_runs(runs_kept) }
}

// An ending feed takes nothing more in, and its reader is owed all of it. It may be sent in time to
// make room. Once memory is very short, though, the others have to give way in its place.
spec fn State.is_exempt(self, subscriber: Subscriber) -> Bool {
  (subscriber.is_news_stopped or subscriber.inbox.is_cut_off)
    and not @is_absent(subscriber)
    and @memory.is_very_short()
}

fn State.can_give_way(self, subscriber: Subscriber) -> Bool {
  claim result == not @is_exempt(subscriber)

  not subscriber.is_ending() or @counts_as_absent(subscriber) or not @memory.is_very_short()
}

spec fn State.is_largest(self, subscriber: Subscriber) -> Bool {
  not @is_exempt(subscriber) and every _, other in @subscribers {
    @is_exempt(other) or other.memory() <= subscriber.memory()
  }
}

spec fn State.is_spared(self, subscriber: Subscriber) -> Bool {
  @is_within_share(subscriber) or any _, other in @subscribers {
    not @is_exempt(other) and subscriber.memory() <= other.memory() / 8 * 7
  }
}

fn State.largest_holding(self) -> Int {
  claim every _, subscriber in @subscribers {
    @is_exempt(subscriber) or subscriber.memory() <= result
  }

  claim result == 0 or any _, subscriber in @subscribers {
    not @is_exempt(subscriber) and subscriber.memory() == result
  }

  var largest = 0
  for _, subscriber in @subscribers {
    if @can_give_way(subscriber) { largest = max(largest, subscriber.memory()) }
  }

  largest
}

// Those within an eighth of the largest give way with it, but nobody who's within their share.
fn State.limit_just_under(self, largest: Int) -> Int { max(largest / 8 * 7, @fair_share()) }

// What each subscriber may hold, however short memory is.
fn State.fair_share(self) -> Size { @memory.guaranteed() / max(@subscribers.size, 1) }

spec fn State.is_within_share(self, subscriber: Subscriber) -> Bool {
  subscriber.inbox.memory + subscriber.backlog_memory + subscriber.unconfirmed_memory()
    <= @memory.limit / 8 / max(@subscribers.size, 1)
}

// Memory that a large backlog is about to give up is no reason to refuse a station.
fn State.is_out_of_memory(self) -> Bool {
  not @memory.has_room and @largest_holding() <= @fair_share()
}

// A kept subscription can stay for a day, so they mustn't take the memory that blocks need.
pub fn State.has_room_to_keep(self) -> Bool {
  @memory.has_room and (not @memory.is_short() or @largest_holding() > @fair_share())
}

pub type Room = enough | coming | lacking

// Lines that have only partly arrived can fill memory too, whichever stations they're from.
pub fn State.room_for_lines(self) -> Room {
  if not @memory.is_too_full_for_lines() { return :enough }
  if @largest_holding() > @fair_share() { :coming } else { :lacking }
}
