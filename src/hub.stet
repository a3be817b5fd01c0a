// The state that all connections share. It's edited in place, where a panic would end the process.
must only panic explicitly

import ./samples { Time }
import ./station { Refusal, Station }

const max_stations = 100_000

pub shared port Hub = State { promise }

pub type State { stations: Map<Text, Station> = Map() }

pub fn new() -> State { State {} }

// Records a promise, and returns the station's latest.
pub fn State.promise(edit self, name: Str, time: Time) -> Time fails Refusal {
  if @stations.size >= max_stations and not @stations.has(name) { fail Refusal.full }
  edit station = @stations.get_or_insert(name, Station())
  station.promise(time, Clock.now())
  station.promised
}
