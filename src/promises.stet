// How far each of one subscriber's stations has promised.
import sorted { SortedMap }
import ./backlog { Source }
import ./samples { Time }

pub data Promise { time: Time, source: Source }

pub type Promises {
  pub readonly times: List<Time>,
  awaited: SortedMap<(Time, Source), ()>,  // The stations, slowest first.
}
  claim @awaited.is_valid()
  claim every source, time in @times { @awaited.has((time, source)) }
  claim every entry in @awaited.entries() { @times.get(entry.key.1) == entry.key.0 }

// No station has promised anything yet.
pub fn Promises.new(station_count: Size) -> Promises {
  claim result.times.size == station_count

  var promises = Promises { times: [], awaited: SortedMap.new() }
  for source in 0..station_count {
    invariant promises.times.size == source

    promises.add_station()
  }

  promises
}

fn Promises.add_station(edit self) {
  _ = @awaited.put((0, @times.size), ())
  @times.push(0)
}

pub fn Promises.raise(edit self, source: Source, time: Time) {
  require source < @times.size
  claim @times == (old @times).with_item_at(source, max((old @times)[source], time))

  if time <= @times[source] { return }
  _ = @awaited.remove((@times[source], source))
  _ = @awaited.put((time, source), ())
  @times[source] = time
}

pub fn Promises.slowest(self) -> Promise? {
  claim if result is some(slowest) { @times.get(slowest.source) == slowest.time }
  claim every time in @times { result is some(slowest) and slowest.time <= time }

  (time, source) = try @awaited.first()?.key
  Promise { time, source }
}
