// How far each of one subscriber's stations has promised, and which are in a gap or were dropped.
import sorted { SortedMap }
import ./backlog { Source }
import ./samples { Time }

pub data Promise { time: Time, source: Source }

// A station that was dropped is `dropping` until its `dropped` line has been sent, and then `gone`.
pub table Standing | is_in_gap: Bool | is_dropped: Bool {
  awaited          | false           | false
  in_gap           | true            | false
  dropping         | false           | true
  dropping_in_gap  | true            | true
  gone             | false           | true
}

// Each map has the stations of one standing, in the order of their promises.
pub type Promises {
  pub readonly times: List<Time>,
  pub readonly standings: List<Standing> = [],
  awaited: SortedMap<(Time, Source), ()> = SortedMap.new(),
  in_gap: SortedMap<(Time, Source), ()> = SortedMap.new(),
  dropping: SortedMap<(Time, Source), ()> = SortedMap.new(),
}
  claim @standings.size == @times.size
  claim @awaited.is_valid() and @in_gap.is_valid() and @dropping.is_valid()
  claim every source, time in @times {
    @awaited.has((time, source)) == (@standings.get(source) == :awaited)
      and @in_gap.has((time, source)) == (@standings.get(source) == :in_gap)
      and @dropping.has((time, source)) == (@standings.get(source) == :dropping)
  }

  claim every entry in @awaited.entries() { @times.get(entry.key.1) == entry.key.0 }
  claim every entry in @in_gap.entries() { @times.get(entry.key.1) == entry.key.0 }
  claim every entry in @dropping.entries() { @times.get(entry.key.1) == entry.key.0 }

// No station has promised anything yet.
pub fn Promises.new(station_count: Size) -> Promises {
  claim result.times.size == station_count and every time in result.times { time == 0 }
  claim every standing in result.standings { standing is :awaited }

  var promises = Promises { times: [] }
  for _ in 0..station_count { promises.add_station() }

  promises
}

fn Promises.add_station(edit self) {
  _ = @awaited.put((0, @times.size), ())
  @times.push(0)
  @standings.push(:awaited)
}

pub spec fn Promises.is_in_gap(self, source: Source) -> Bool {
  source < @standings.size and @standings[source].is_in_gap
}

pub fn Promises.is_dropped(self, source: Source) -> Bool {
  source < @standings.size and @standings[source].is_dropped
}

pub fn Promises.raise(edit self, source: Source, time: Time) {
  require source < @times.size
  claim @times == (old @times).with_item_at(source, max((old @times)[source], time))
  claim @standings == old @standings

  if time > @times[source] { @place(source, time, @standings[source]) }
}

pub fn Promises.set_standing(edit self, source: Source, standing: Standing) {
  require source < @times.size
  claim @times == old @times and @standings == (old @standings).with_item_at(source, standing)

  @place(source, @times[source], standing)
}

fn Promises.place(edit self, source: Source, time: Time, standing: Standing) {
  require source < @times.size
  claim @times == (old @times).with_item_at(source, time)
  claim @standings == (old @standings).with_item_at(source, standing)

  before = (@times[source], source)
  match @standings[source] {
    :awaited => _ = @awaited.remove(before)
    :in_gap => _ = @in_gap.remove(before)
    :dropping => _ = @dropping.remove(before)
    :dropping_in_gap | :gone => {}
  }

  match standing {
    :awaited => _ = @awaited.put((time, source), ())
    :in_gap => _ = @in_gap.put((time, source), ())
    :dropping => _ = @dropping.put((time, source), ())
    :dropping_in_gap | :gone => {}
  }

  @times[source] = time
  @standings[source] = standing
}

// Whether it's the earliest promise among the stations of that standing, or there are none.
spec fn Promises.is_slowest(self, found: Promise?, standing: Standing) -> Bool {
  (if found is some(slowest) {
    @times.get(slowest.source) == slowest.time and @standings.get(slowest.source) == standing
  })
    and every source, time in @times {
      if @standings.get(source) == standing { found is some(slowest) and slowest.time <= time }
    }
}

pub fn Promises.slowest_awaited(self) -> Promise? {
  claim @is_slowest(result, :awaited)

  (time, source) = try @awaited.first()?.key
  Promise { time, source }
}

pub fn Promises.slowest_dropping(self) -> Promise? {
  claim @is_slowest(result, :dropping)

  (time, source) = try @dropping.first()?.key
  Promise { time, source }
}

// The latest promise among the stations that are in a gap, and may yet resume.
pub fn Promises.furthest_in_gap(self) -> Promise? {
  claim if result is some(furthest) {
    @times.get(furthest.source) == furthest.time and @standings.get(furthest.source) == :in_gap
  }

  claim every source, time in @times {
    if @standings[source] is :in_gap { result is some(furthest) and furthest.time >= time }
  }

  (time, source) = try @in_gap.last()?.key
  Promise { time, source }
}
