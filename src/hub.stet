// The state that all connections share. It's edited in place, where a panic would end the process.
// This file takes in the stations' news and routes it. Its parts deal with overload.
must only panic explicitly

part subscriber, growth, shedding, pausing

import tasks
import ./allowance { Allowance }
import ./backlog { Source }
import ./batch { Batch }
import ./clocks { Clocks }
import ./inbox { Inbox, memory_in }
import ./memory { Growth, Memory }
import ./released { Released }
import ./replies { Refusal }
import ./samples { Block, Sample, Time }
import ./station { Station, most_runs_kept, runs_that_fit }

pub const promise_memory = 64  // Roughly how many bytes a promise takes in an inbox.
const max_stations = 100_000
const news_added = tasks.Notify.new()
const subscriber_ended = tasks.Notify.new()

pub shared port Hub = State {
  publish,
  promise,
  subscribe,
  drop_station,
  stop_news,
  remove,
  is_news_stopped,
  is_ending,
  has_news,
  inbox_memory,
  take_news,
  is_cut_off,
  is_evicted,
  set_writing,
  set_backlog_memory,
  set_backlog_size,
  set_kept,
  backlog_limit,
  backlog_limit_for,
  pile_limit,
  make_room,
  has_room_to_keep,
  should_pause,
  room_for_lines,
}

// A drop comes through the inbox too, so it's played in its turn, after all of its station's news.
pub type News =
  | block(block: Frozen<Block>, arrived: Clocks)
  | promise(time: Time, arrived: MonotonicTime)
  | drop(arrived: MonotonicTime)

pub data Event { source: Source, news: News }

pub fn News.memory(self) -> Size {
  match self {
    :block(block, _) => block.memory()
    :promise(_, _) | :drop(_) => promise_memory
  }
}

pub fn News.arrived(self) -> MonotonicTime {
  match self {
    :block(_, clocks) => clocks.monotonic
    :promise(_, arrived) | :drop(arrived) => arrived
  }
}

// News of a station reaches a subscriber that chose it, once, and leaves any other untouched. It
// only cuts one off if it doesn't fit in the inbox.
spec fn is_told(before: Subscriber, after: Subscriber, name: Str, news: News, limit: Size) -> Bool {
  opaque
  source = before.sources.get(name) else return identical(after, before)
  is_cut_off =
    before.inbox.is_cut_off or before.inbox.memory + news.memory() > before.inbox_limit(limit)
  identical(after.sources, before.sources)
    and after.inbox.is_cut_off == is_cut_off
    and after.is_evicted == before.is_evicted
    and identical(
      after.inbox.batch.events,
      if is_cut_off {
        before.inbox.batch.events
      } else {
        before.inbox.batch.events + [Event { source, news }]
      },
    )
}

// Whether a subscriber still has the same stations and news, and is cut off only if it was before.
spec fn has_same_news(before: Subscriber, after: Subscriber) -> Bool {
  identical(after.sources, before.sources)
    and identical(after.inbox.batch.events, before.inbox.batch.events)
    and after.inbox.is_cut_off == before.inbox.is_cut_off
}

pub type State {
  max_inbox_memory: Size,
  max_backlog_memory: Size,  // This is the same as for an inbox, unless memory is short.
  memory: Memory = Memory {},
  allowance: Allowance = Allowance(),
  released: Released = Released(),
  stations: Map<Text, Station> = Map(),
  runs_kept: Size = most_runs_kept,  // This is for each station, and falls when memory is short.
  subscribers: Map<Int, Subscriber> = Map(),
  last_id: Int = 0,
}
  claim every id, _ in @subscribers { id <= @last_id }
  claim every method except [subscriber] { @max_inbox_memory == old @max_inbox_memory }

  // Anything else leaves the stations as they were, apart from forgetting old samples.
  claim every method except [publish, promise, subscriber] {
    every name: Text {
      match (old @stations).get(name) {
        some(before) => @stations.get(name) is some(after) and after.is_what_remains_of(before)
        none => not @stations.has(name)
      }
    }
  }

  claim every method except [
    publish,
    promise,
    make_room,
    shed_backlogs,
    shorten_records,
    subscriber,
  ] { identical(@stations, old @stations) }

  // Only making room lowers the limit on backlogs, or evicts a subscriber.
  claim every method except [make_room, shed_backlogs, subscriber] {
    @max_backlog_memory == old @max_backlog_memory
  }

  claim every method except [
    make_room,
    shed_backlogs,
    evict_those_over,
    evict_where,
    shed_released_lines,
    subscriber,
  ] {
    every id, after in @subscribers {
      if after.is_evicted {
        (old @subscribers).get(id) is some(before) and before.is_evicted
      }
    }
  }

  // Only `stop_news` stops a subscriber's news.
  claim every method except [stop_news, subscriber] {
    every id, after in @subscribers {
      if after.is_news_stopped {
        (old @subscribers).get(id) is some(before) and before.is_news_stopped
      }
    }
  }

  // Only a station's own news counts as what it has sent.
  claim every method except [
    publish,
    promise,
    announce,
    count_as_sent,
    make_room,
    shed_backlogs,
    refresh_allowance,
    subscriber,
  ] { identical(@allowance, old @allowance) }

  // Only these lose a subscriber or its news, or cut it off.
  claim every method except [
    publish,
    promise,
    announce,
    take_news,
    drop_station,
    stop_news,
    remove,
    subscriber,
  ] {
    every id, before in old @subscribers {
      @subscribers.get(id) is some(after) and has_same_news(before, after)
    }
  }

// However its connection ends, a subscriber is removed once its task lets go of this.
pub unique type Membership { pub readonly id: Int } cleanup Hub.remove(id)

pub fn new(max_memory: Size) -> State {
  State { max_inbox_memory: max_memory, max_backlog_memory: max_memory }
}

// This is woken when there's news for the subscriber.
pub fn news_for(id: Int) -> tasks.Notify { news_added.derive(id) }

// This is woken when the subscriber's news is stopped, or it's evicted.
pub fn end_of(id: Int) -> tasks.Notify { subscriber_ended.derive(id) }

// Returns once the subscriber has been evicted, or this task is canceled.
pub fn wait_until_evicted(id: Int) { _ = end_of(id).wait_until(forever, () => Hub.is_evicted(id)) }

spec fn State.has_sent(self, name: Str, time: Time) -> Bool {
  @stations.get(name) is some(station) and station.has_sent(time)
}

spec fn State.remembers(self, name: Str, time: Time) -> Bool {
  if @stations.get(name) is some(station) { station.remembers(time) } else { true }
}

spec fn State.promised(self, name: Str) -> Time { @stations.get(name)?.promised else 0 }

spec fn State.is_too_many(self, name: Str) -> Bool {
  @stations.size >= 100_000 and not @stations.has(name)
}

// Whether `fresh` has just those of the block's samples that the station hasn't sent.
spec fn State.trims_to(self, name: Str, block: Block, fresh: Block) -> Bool {
  every sample: Sample {
    fresh.samples.has(sample) == (block.samples.has(sample) and not @has_sent(name, sample.time))
  }
}

// Takes in a block, and returns how many of its samples are new.
pub fn State.publish(edit self, name: Str, block: Block) -> Size fails Refusal {
  // The station's subscribers are told of just its new samples, and when they arrived. Each
  // one's wait starts within 10 s of that.
  claim if succeeds and result > 0 {
    any news: News {
      news is :block(fresh, arrived)
        and fresh.samples.size == result
        and (old self).trims_to(name, block, fresh)
        and @has_told_everyone(old self, name, news)
        and Clock.now returned arrived.wall
        and Clock.monotonic returned arrived.monotonic
        and every sample in fresh.samples {
          arrived.wait_start(sample.time) <= arrived.monotonic + 10s
        }
    }
  }

  claim if succeeds and result == 0 {
    every sample in block.samples { (old self).has_sent(name, sample.time) }
  }

  claim if fails or result == 0 { identical(@subscribers, old @subscribers) }
  claim @has_counted_at_most(old self, name, if succeeds { 16 * result + 128 } else { 0 })

  // A sample counts as sent once it's accepted, and not before, so a refused one can be sent again.
  claim every other: Text, time: Time {
    @has_sent(other, time)
      == ((old self).has_sent(other, time)
        or (succeeds and other == name and any sample in block.samples { sample.time == time }))
  }

  claim if succeeds {
    every sample in block.samples { (old self).remembers(name, sample.time) }
  }

  claim every other: Text, time: Time {
    @promised(other) == (old self).promised(other)
      and @remembers(other, time) == (old self).remembers(other, time)
  }

  // Large backlogs never get a block refused, unless they're ending and so can't give way.
  claim if fails {
    Station.trim failed
      or (old self).is_too_many(name)
      or (not @memory.has_room and every _, subscriber in @subscribers {
        @is_within_share(subscriber) or @is_exempt(subscriber)
      })
  }

  if not @has_room_for(name) or @is_out_of_memory() { fail Refusal.full }
  arrived = Clocks.read()
  fresh = @stations.get_or_insert(name, Station()).trim(block, arrived.wall)
  count = fresh.samples.size
  if count > 0 { @announce(name, :block(Frozen.of(fresh), arrived)) }
  count
}

// Records a promise, and returns the station's latest.
pub fn State.promise(edit self, name: Str, time: Time) -> Time fails Refusal {
  // Each promise that moves is announced, and no other.
  claim if succeeds and time > (old self).promised(name) {
    any arrived: MonotonicTime {
      Clock.monotonic returned arrived
        and @has_told_everyone(old self, name, :promise(time, arrived))
    }
  } else {
    identical(@subscribers, old @subscribers)
  }

  claim @has_counted_at_most(old self, name, promise_memory)
  claim if succeeds { result == @promised(name) }
  claim every other: Text {
    earlier = (old self).promised(other)
    @promised(other) == if succeeds and other == name { max(earlier, time) } else { earlier }
  }

  // It may forget old samples, but then it knows that it has.
  claim every other: Text, at: Time {
    if @remembers(other, at) {
      (old self).remembers(other, at) and @has_sent(other, at) == (old self).has_sent(other, at)
    }
  }

  claim if fails { Station.promise failed or (old self).is_too_many(name) }

  if not @has_room_for(name) { fail Refusal.full }
  edit station = @stations.get_or_insert(name, Station())
  earlier = station.promised
  station.promise(time, Clock.now(), @runs_kept)
  if time > earlier { @announce(name, :promise(time, Clock.monotonic())) }
  max(earlier, time)
}

fn State.has_room_for(self, name: Str) -> Bool {
  @stations.size < max_stations or @stations.has(name)
}

spec fn State.has_told_everyone(self, earlier: State, name: Str, news: News) -> Bool {
  every id, before in earlier.subscribers {
    @subscribers.get(id) is some(after) and is_told(before, after, name, news, @max_inbox_memory)
  }
}

fn State.announce(edit self, name: Str, news: News) {
  claim @has_told_everyone(old self, name, news)
  claim @has_counted_at_most(old self, name, news.memory())

  @count_as_sent(name, news.memory())
  for id, edit subscriber in @subscribers {
    invariant every other, before in old @subscribers {
      @subscribers.get(other) is some(after)
        and if _rest.has(other) {
          identical(after, before)
        } else {
          is_told(before, after, name, news, @max_inbox_memory)
        }
    }

    source = subscriber.sources.get(name) else continue
    subscriber.inbox.deliver(Event { source, news }, subscriber.inbox_limit(@max_inbox_memory))
    news_for(id).wake_all()
  }
}

// The subscriber's first news is what its stations have promised so far.
pub fn State.subscribe(edit self, names: [Text]) -> Membership {
  claim not (old @subscribers).has(result.id)
  claim @subscribers.get(result.id) is some(joined)
    and not joined.inbox.is_cut_off
    and not joined.is_evicted
    and joined.has_chosen(names)
    and @are_promises_of(names, joined.inbox.batch.events)

  now = Clock.monotonic()
  var subscriber = Subscriber {}
  for source, name in names {
    invariant not subscriber.inbox.is_cut_off
      and not subscriber.is_evicted
      and not subscriber.is_news_stopped
    invariant subscriber.has_chosen(names[..source])
    invariant @are_promises_of(names[..source], subscriber.inbox.batch.events)

    subscriber.sources[name] = source
    if @stations.get(name) is some(station) {
      subscriber.inbox.add(Event { source, news: :promise(station.promised, now) })
    }
  }

  @last_id += 1
  @subscribers[@last_id] = subscriber
  Membership { id: @last_id }
}

spec fn Subscriber.has_chosen(self, names: [Text]) -> Bool {
  (every name in names { @sources.has(name) })
    and every name, source in @sources { source < names.size and names[source] == name }
}

// Whether the events are the latest promise of each of these stations that's known, and no more.
spec fn State.are_promises_of(self, names: [Text], events: [Event]) -> Bool {
  (every event in events {
    event.source < names.size
      and @stations.get(names[event.source]) is some(station)
      and event.news is :promise(time, _)
      and time == station.promised
  })
    and every source, name in names {
      if @stations.has(name) {
        any event in events { event.source == source }
      }
    }
}

// The subscriber is told no more of this station. Its drop goes in the inbox however full that is,
// since there's at most one for each station.
pub fn State.drop_station(edit self, id: Int, name: Str) {
  claim @has_left_others_alone(old self, id)
  claim (old @subscribers).get(id) is some(before)
    and @subscribers.get(id) is some(after)
    and if not before.inbox.is_cut_off and before.sources.get(name) is some(source) {
      not after.inbox.is_cut_off
        and (every other: Text {
          after.sources.get(other) == if other == name { none } else { before.sources.get(other) }
        })
        and any arrived: MonotonicTime {
          Clock.monotonic returned arrived
            and identical(
              after.inbox.batch.events,
              before.inbox.batch.events + [Event { source, news: :drop(arrived) }],
            )
        }
    } else {
      has_same_news(before, after)
    }

  edit subscriber = @subscriber(id)

  // A `dropped` line would hide the samples that it missed.
  if subscriber.inbox.is_cut_off { return }
  source = subscriber.sources.swap_remove(name) else return
  if subscriber.inbox.memory > Size.largest() - promise_memory { panic("the inbox is in memory") }
  subscriber.inbox.add(Event { source, news: :drop(Clock.monotonic()) })
  if edit subscriber.keeping is some(kept) { kept.has_dropped_a_station = true }
  news_for(id).wake_all()
}

// The subscriber keeps what's in its inbox, and gets no more.
pub fn State.stop_news(edit self, id: Int) {
  claim @has_left_others_alone(old self, id)
  claim (old @subscribers).get(id) is some(before)
    and @subscribers.get(id) is some(after)
    and after.sources.is_empty()
    and identical(after, Subscriber { ..before, sources: after.sources, is_news_stopped: true })

  edit subscriber = @subscriber(id)
  subscriber.sources = Map()
  subscriber.is_news_stopped = true
  news_for(id).wake_all()
  end_of(id).wake_all()
}

pub fn State.is_news_stopped(self, id: Int) -> Bool { @subscriber(id).is_news_stopped }

// Whether the subscriber's news has stopped for good.
pub fn State.is_ending(self, id: Int) -> Bool { @subscriber(id).is_ending() }

pub fn State.remove(edit self, id: Int) {
  claim not @subscribers.has(id) and @has_left_others_alone(old self, id)

  @subscribers.swap_remove(id)
}

spec fn State.has_left_others_alone(self, earlier: State, id: Int) -> Bool {
  every other, before in earlier.subscribers {
    other == id or (@subscribers.get(other) is some(after) and identical(after, before))
  }
}

pub fn State.has_news(self, id: Int) -> Bool {
  subscriber = @subscriber(id)
  subscriber.inbox.is_cut_off
    or not subscriber.inbox.batch.is_empty()
    or subscriber.backlog_memory > @backlog_limit_for(id)
}

pub fn State.inbox_memory(self, id: Int) -> Size { @subscriber(id).inbox.memory }

pub fn State.take_news(edit self, id: Int) -> Batch {
  claim @has_left_others_alone(old self, id)
  claim (old @subscribers).get(id) is some(before)
    and @subscribers.get(id) is some(after)
    and identical(result.events, before.inbox.batch.events)
    and after.inbox.batch.is_empty()
    and identical(after.sources, before.sources)
    and after.inbox.is_cut_off == before.inbox.is_cut_off

  @subscriber(id).inbox.take_all()
}

pub fn State.is_cut_off(self, id: Int) -> Bool { @subscriber(id).inbox.is_cut_off }

pub fn State.is_evicted(self, id: Int) -> Bool { @subscriber(id).is_evicted }

fn State.subscriber(self, id: Int) -> edit Subscriber {
  @subscribers.get(id) else panic("a subscriber stays while it has its Membership")
}
