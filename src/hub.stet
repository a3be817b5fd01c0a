// The state that all connections share. It's edited in place, where a panic would end the process.
must only panic explicitly

import ./samples { Block, Time }
import ./station { Refusal, Station }

const max_stations = 100_000

pub shared port Hub = State { publish, promise }

pub type State { stations: Map<Text, Station> = Map() }

pub fn new() -> State { State {} }

// Takes in a block, and returns how many of its samples are new.
pub fn State.publish(edit self, name: Str, block: Block) -> Size fails Refusal {
  if not @has_room_for(name) { fail Refusal.full }
  fresh = @stations.get_or_insert(name, Station()).trim(block, Clock.now())
  fresh.samples.size
}

// Records a promise, and returns the station's latest.
pub fn State.promise(edit self, name: Str, time: Time) -> Time fails Refusal {
  if not @has_room_for(name) { fail Refusal.full }
  edit station = @stations.get_or_insert(name, Station())
  station.promise(time, Clock.now())
  station.promised
}

fn State.has_room_for(self, name: Str) -> Bool {
  @stations.size < max_stations or @stations.has(name)
}
