// The state that all connections share. It's edited in place, where a panic would end the process.
must only panic explicitly

import tasks
import ./backlog { Source }
import ./memory { Memory }
import ./samples { Block, Time }
import ./station { Refusal, Station }

const max_stations = 100_000
const news_added = tasks.Notify.new()
const subscriber_dropped = tasks.Notify.new()

pub shared port Hub = State {
  publish,
  promise,
  subscribe,
  unsubscribe,
  has_news,
  take_news,
  is_cut_off,
  is_dropped,
  set_writing,
  set_backlog_memory,
  backlog_limit,
  make_room,
  should_pause,
}

pub type News = block(block: Frozen<Block>, arrived: MonotonicTime) | promise(Time)
pub data Event { source: Source, news: News }

fn News.memory(self) -> Int {
  match self {
    :block(block, _) => block.memory()
    :promise(_) => 64
  }
}

type Subscriber {
  sources: Map<Text, Source> = Map(),
  inbox: List<Event> = [],
  inbox_memory: Size = 0,
  backlog_memory: Size = 0,  // What its own task holds, as that last reported.
  is_cut_off: Bool = false,  // Once it has missed one event it gets no more, so it has no holes.
  is_dropped: Bool = false,  // Its connection is being reset, to free its memory.
  is_writing: Bool = false,  // It's waiting for its own socket, and not for the processor.
}

// A block counts in full for each subscriber that holds it, since it stays until all have let go.
fn Subscriber.memory(self) -> Int { @inbox_memory + @backlog_memory }

fn Subscriber.deliver(edit self, take event: Event, max_memory: Size) {
  claim @is_cut_off
    == (old @is_cut_off or old @inbox_memory + (old event).news.memory() > max_memory)
  claim identical(@inbox, if @is_cut_off { old @inbox } else { old @inbox + [old event] })

  memory = event.news.memory()
  if memory > max_memory - @inbox_memory { @is_cut_off = true }
  if @is_cut_off { return }
  @inbox_memory += memory
  @inbox.push(event)
}

pub type State {
  max_inbox_memory: Size,
  max_backlog_memory: Size,  // This is the same as for an inbox, unless memory is short.
  memory: Memory = Memory {},
  stations: Map<Text, Station> = Map(),
  subscribers: Map<Int, Subscriber> = Map(),
  last_id: Int = 0,
}

// However its connection ends, a subscriber is removed when this is dropped.
pub unique type Membership { pub readonly id: Int } cleanup Hub.unsubscribe(id)

pub fn new(max_memory: Size) -> State {
  State { max_inbox_memory: max_memory, max_backlog_memory: max_memory }
}

// This is woken when there's news for the subscriber.
pub fn news_for(id: Int) -> tasks.Notify { news_added.derive(id) }

// Returns once the subscriber has been dropped, or this task is canceled.
pub fn wait_until_dropped(id: Int) {
  _ = subscriber_dropped.derive(id).wait_until(forever, () => Hub.is_dropped(id))
}

// Takes in a block, and returns how many of its samples are new.
pub fn State.publish(edit self, name: Str, block: Block) -> Size fails Refusal {
  if not @has_room_for(name) or @is_out_of_memory() { fail Refusal.full }
  fresh = @stations.get_or_insert(name, Station()).trim(block, Clock.now())
  count = fresh.samples.size
  if count > 0 { @announce(name, :block(Frozen.of(fresh), Clock.monotonic())) }
  count
}

// Records a promise, and returns the station's latest.
pub fn State.promise(edit self, name: Str, time: Time) -> Time fails Refusal {
  if not @has_room_for(name) { fail Refusal.full }
  edit station = @stations.get_or_insert(name, Station())
  earlier = station.promised
  station.promise(time, Clock.now())
  if time > earlier { @announce(name, :promise(time)) }
  max(earlier, time)
}

fn State.has_room_for(self, name: Str) -> Bool {
  @stations.size < max_stations or @stations.has(name)
}

// Memory that a large backlog is about to give up is no reason to refuse a station.
fn State.is_out_of_memory(self) -> Bool {
  not @memory.has_room and @largest_holding() <= @fair_share()
}

fn State.announce(edit self, name: Str, news: News) {
  // News reaches each subscriber that chose its station once, and leaves the others untouched.
  claim every id, before in old @subscribers {
    @subscribers.get(id) is some(after) and match before.sources.get(name) {
      none => identical(after, before)
      some(source) =>
        after.is_cut_off or identical(after.inbox, before.inbox + [Event { source, news }])
    }
  }

  for id, edit subscriber in @subscribers {
    source = subscriber.sources.get(name) else continue
    subscriber.deliver(Event { source, news }, @max_inbox_memory)
    news_for(id).wake_all()
  }
}

// The subscriber's first news is what its stations have promised so far.
pub fn State.subscribe(edit self, names: [Text]) -> Membership {
  var subscriber = Subscriber {}
  for source, name in names {
    subscriber.sources[name] = source
    if @stations.get(name) is some(station) {
      subscriber.inbox.push(Event { source, news: :promise(station.promised) })
    }
  }

  @last_id += 1
  @subscribers[@last_id] = subscriber
  Membership { id: @last_id }
}

pub fn State.unsubscribe(edit self, id: Int) { @subscribers.swap_remove(id) }

pub fn State.has_news(self, id: Int) -> Bool {
  subscriber = @subscriber(id)
  subscriber.is_cut_off
    or not subscriber.inbox.is_empty()
    or subscriber.backlog_memory > @max_backlog_memory
}

pub fn State.take_news(edit self, id: Int) -> List<Event> {
  edit subscriber = @subscriber(id)
  subscriber.inbox_memory = 0
  replace(edit subscriber.inbox, [])
}

pub fn State.is_cut_off(self, id: Int) -> Bool { @subscriber(id).is_cut_off }

pub fn State.is_dropped(self, id: Int) -> Bool { @subscriber(id).is_dropped }

pub fn State.set_writing(edit self, id: Int, is_writing: Bool) {
  @subscriber(id).is_writing = is_writing
}

pub fn State.set_backlog_memory(edit self, id: Int, memory: Size) {
  @subscriber(id).backlog_memory = memory
}

pub fn State.backlog_limit(self) -> Size { @max_backlog_memory }

// While memory is short, this keeps the limit on backlogs a little under the largest. So those give
// way first, and the others aren't touched.
pub fn State.make_room(edit self, memory: Memory) {
  @memory = memory
  @max_backlog_memory = @max_inbox_memory
  if not memory.is_short() { return }

  limit = max(@largest_holding() / 8 * 7, @fair_share())
  @max_backlog_memory = min(limit, @max_inbox_memory)
  for id, edit subscriber in @subscribers {
    if subscriber.memory() <= @max_backlog_memory { continue }
    news_for(id).wake_all()

    // Waiting for it to read would hold up the stations.
    if subscriber.is_writing and memory.is_critical() {
      subscriber.is_dropped = true
      subscriber_dropped.derive(id).wake_all()
    }
  }
}

fn State.largest_holding(self) -> Int {
  var largest = 0
  for _, subscriber in @subscribers { largest = max(largest, subscriber.memory()) }
  largest
}

// What each subscriber may hold, however short memory is.
fn State.fair_share(self) -> Size { @memory.reserve() / max(@subscribers.size, 1) }

// Whether a station should let the broker catch up before it publishes more. Blocks are cheaper to
// take in than to send out, so a fast replay would otherwise cut off subscribers that read at full
// speed. A subscriber that's waiting for its own socket never pauses a station.
pub fn State.should_pause(self, name: Str) -> Bool {
  is_making_room = @is_behind_on_making_room()
  @subscribers.any((_, subscriber) => {
    is_behind = not subscriber.is_writing and subscriber.inbox_memory > @max_inbox_memory / 4
    (is_behind or (is_making_room and subscriber.memory() > @fair_share()))
      and subscriber.sources.has(name)
  })
}

// Without the margin, a backlog that's sitting at the limit would cause a pause after every block.
fn State.is_behind_on_making_room(self) -> Bool {
  margin = @max_backlog_memory / 16
  @memory.is_very_short() and @subscribers.any((_, subscriber) => {
    not subscriber.is_writing and subscriber.memory() > @max_backlog_memory + margin
  })
}

fn State.subscriber(self, id: Int) -> edit Subscriber {
  @subscribers.get(id) else panic("a subscriber stays while it has its Membership")
}
