// The state that all connections share. It's edited in place, where a panic would end the process.
must only panic explicitly

import tasks
import server/config
import ./backlog { Source }
import ./samples { Block, Time }
import ./station { Refusal, Station }

const max_stations = 100_000
const news_added = tasks.Notify.new()

pub shared port Hub = State {
  publish,
  promise,
  subscribe,
  unsubscribe,
  has_news,
  take_news,
  is_cut_off,
  set_writing,
  should_pause,
}

pub type News = block(block: Frozen<Block>, arrived: MonotonicTime) | promise(Time)
pub data Event { source: Source, news: News }

fn News.memory(self) -> Int {
  match self {
    :block(block, _) => block.memory()
    :promise(_) => 64
  }
}

type Subscriber {
  sources: Map<Text, Source> = Map(),
  inbox: List<Event> = [],
  inbox_memory: Size = 0,
  is_cut_off: Bool = false,  // Once it has missed one event it gets no more, so it has no holes.
  is_writing: Bool = false,  // It's waiting for its own socket, and not for the processor.
}

fn Subscriber.deliver(edit self, take event: Event, max_memory: Size) {
  claim @is_cut_off
    == (old @is_cut_off or old @inbox_memory + (old event).news.memory() > max_memory)
  claim identical(@inbox, if @is_cut_off { old @inbox } else { old @inbox + [old event] })

  memory = event.news.memory()
  if memory > max_memory - @inbox_memory { @is_cut_off = true }
  if @is_cut_off { return }
  @inbox_memory += memory
  @inbox.push(event)
}

pub type State {
  max_inbox_memory: Size,
  stations: Map<Text, Station> = Map(),
  subscribers: Map<Int, Subscriber> = Map(),
  last_id: Int = 0,
}

// However its connection ends, a subscriber is removed when this is dropped.
pub unique type Membership { pub readonly id: Int } cleanup Hub.unsubscribe(id)

pub fn new(max_inbox_memory: Size) -> State { State { max_inbox_memory } }

// This is woken when there's news for the subscriber.
pub fn news_for(id: Int) -> tasks.Notify { news_added.derive(id) }

// Takes in a block, and returns how many of its samples are new.
pub fn State.publish(edit self, name: Str, block: Block) -> Size fails Refusal {
  if not @has_room_for(name) or not config.has_memory_for_growth() { fail Refusal.full }
  fresh = @stations.get_or_insert(name, Station()).trim(block, Clock.now())
  count = fresh.samples.size
  if count > 0 { @announce(name, :block(Frozen.of(fresh), Clock.monotonic())) }
  count
}

// Records a promise, and returns the station's latest.
pub fn State.promise(edit self, name: Str, time: Time) -> Time fails Refusal {
  if not @has_room_for(name) { fail Refusal.full }
  edit station = @stations.get_or_insert(name, Station())
  earlier = station.promised
  station.promise(time, Clock.now())
  if time > earlier { @announce(name, :promise(time)) }
  max(earlier, time)
}

fn State.has_room_for(self, name: Str) -> Bool {
  @stations.size < max_stations or @stations.has(name)
}

fn State.announce(edit self, name: Str, news: News) {
  // News reaches each subscriber that chose its station once, and leaves the others untouched.
  claim every id, before in old @subscribers {
    @subscribers.get(id) is some(after) and match before.sources.get(name) {
      none => identical(after, before)
      some(source) =>
        after.is_cut_off or identical(after.inbox, before.inbox + [Event { source, news }])
    }
  }

  for id, edit subscriber in @subscribers {
    source = subscriber.sources.get(name) else continue
    subscriber.deliver(Event { source, news }, @max_inbox_memory)
    news_for(id).wake_all()
  }
}

// The subscriber's first news is what its stations have promised so far.
pub fn State.subscribe(edit self, names: [Text]) -> Membership {
  var subscriber = Subscriber {}
  for source, name in names {
    subscriber.sources[name] = source
    if @stations.get(name) is some(station) {
      subscriber.inbox.push(Event { source, news: :promise(station.promised) })
    }
  }

  @last_id += 1
  @subscribers[@last_id] = subscriber
  Membership { id: @last_id }
}

pub fn State.unsubscribe(edit self, id: Int) { @subscribers.swap_remove(id) }

pub fn State.has_news(self, id: Int) -> Bool {
  subscriber = @subscriber(id)
  subscriber.is_cut_off or not subscriber.inbox.is_empty()
}

pub fn State.take_news(edit self, id: Int) -> List<Event> {
  edit subscriber = @subscriber(id)
  subscriber.inbox_memory = 0
  replace(edit subscriber.inbox, [])
}

pub fn State.is_cut_off(self, id: Int) -> Bool { @subscriber(id).is_cut_off }

pub fn State.set_writing(edit self, id: Int, is_writing: Bool) {
  @subscriber(id).is_writing = is_writing
}

// Whether a station should let the broker catch up before it publishes more. Blocks are cheaper to
// take in than to send out, so a fast replay would otherwise cut off subscribers that read at full
// speed. A subscriber that's waiting for its own socket never pauses a station.
pub fn State.should_pause(self, name: Str) -> Bool {
  @subscribers.any((_, subscriber) => {
    not subscriber.is_writing
      and subscriber.inbox_memory > @max_inbox_memory / 4
      and subscriber.sources.has(name)
  })
}

fn State.subscriber(self, id: Int) -> edit Subscriber {
  @subscribers.get(id) else panic("a subscriber stays while it has its Membership")
}
