// How far each of one subscriber's stations has promised, and which of them are in a gap.
import sorted { SortedMap }
import ./backlog { Source }
import ./samples { Time }

pub data Promise { time: Time, source: Source }

// Each station is in one of the two maps, which order it by its promise.
pub type Promises {
  pub readonly times: List<Time>,
  awaited: SortedMap<(Time, Source), ()>,
  in_gap: SortedMap<(Time, Source), ()>,
}
  claim @awaited.is_valid() and @in_gap.is_valid()
  claim every source, time in @times { @awaited.has((time, source)) != @in_gap.has((time, source)) }
  claim every entry in @awaited.entries() { @times.get(entry.key.1) == entry.key.0 }
  claim every entry in @in_gap.entries() { @times.get(entry.key.1) == entry.key.0 }

// No station has promised anything yet.
pub fn Promises.new(station_count: Size) -> Promises {
  claim result.times.size == station_count and every time in result.times { time == 0 }
  claim every source: Source { not result.is_in_gap(source) }

  var promises = Promises { times: [], awaited: SortedMap.new(), in_gap: SortedMap.new() }
  for _ in 0..station_count { promises.add_station() }

  promises
}

fn Promises.add_station(edit self) {
  _ = @awaited.put((0, @times.size), ())
  @times.push(0)
}

pub spec fn Promises.is_in_gap(self, source: Source) -> Bool {
  source < @times.size and @in_gap.has((@times[source], source))
}

pub fn Promises.raise(edit self, source: Source, time: Time) {
  require source < @times.size
  claim @times == (old @times).with_item_at(source, max((old @times)[source], time))
  claim every other: Source { @is_in_gap(other) == (old self).is_in_gap(other) }

  if time <= @times[source] { return }
  key = (@times[source], source)
  edit order = if @in_gap.has(key) { @in_gap } else { @awaited }
  _ = order.remove(key)
  _ = order.put((time, source), ())
  @times[source] = time
}

pub fn Promises.set_in_gap(edit self, source: Source, is_in_gap: Bool) {
  require source < @times.size
  claim @times == old @times
  claim every other: Source {
    @is_in_gap(other) == if other == source { is_in_gap } else { (old self).is_in_gap(other) }
  }

  key = (@times[source], source)
  if is_in_gap {
    _ = @awaited.remove(key)
    _ = @in_gap.put(key, ())
  } else {
    _ = @in_gap.remove(key)
    _ = @awaited.put(key, ())
  }
}

// The earliest promise among the stations that aren't in a gap.
pub fn Promises.slowest_awaited(self) -> Promise? {
  claim if result is some(slowest) {
    @times.get(slowest.source) == slowest.time and not @is_in_gap(slowest.source)
  }

  claim every source, time in @times {
    @is_in_gap(source) or (result is some(slowest) and slowest.time <= time)
  }

  (time, source) = try @awaited.first()?.key
  Promise { time, source }
}

// The latest promise among the stations that are in a gap.
pub fn Promises.furthest_in_gap(self) -> Promise? {
  claim if result is some(furthest) {
    @times.get(furthest.source) == furthest.time and @is_in_gap(furthest.source)
  }

  claim every source, time in @times {
    if @is_in_gap(source) { result is some(furthest) and furthest.time >= time }
  }

  (time, source) = try @in_gap.last()?.key
  Promise { time, source }
}
