import ./feed { Item }
import ./kept { Presence, Register, Visit }
import ./samples { Block, Time }

with Hub = hub.new(1 << 20)
with Kept = Register()

fn open(patience: Duration) -> Presence {
  Kept.open("key", Terms { keep: 1h, patience, stations: Frozen.of(["a", "b"]) })
}

// Each of these takes 10 ms.
fn publish(station: Str, start: Time, count: Size) {
  block = Block.evenly_spaced(start, 1, List.filled(count, i32(0))) else panic("out of range")
  _ = Hub.publish(station, block)
  _ = tasks.sleep(10ms)
}

fn promise(station: Str, time: Time) {
  _ = Hub.promise(station, time)
  _ = tasks.sleep(10ms)
}

// Takes lines until none has come for a millisecond.
fn take_items(visit: Visit) -> List<Item> {
  var items = List<Item>()
  while kept.line_news(visit.id).wait_until(1ms, () => Kept.has_output(visit)) {
    :lines(lines) = Kept.take_output(visit) else break
    items.append(lines.map(line => line.item()))
  }

  items
}

type Station = a | b
type Small = Int where 1 <= it <= 12

type Step =
  | block(Station, start: Small, count: Small)
  | promise(Station, Small)
  | drop(Station)
  | wait(Small)

type Steps = List<Step> where it.size <= 16

// The first block has more lines than a keeper makes ahead, so all the rest waits to be played.
test "a feed that nobody is taking comes out the same as one that's read all along" (steps: Steps) {
  tasks.cancel_when(() => {
    (reading, away) = (open(patience: 55ms), open(patience: 55ms))
    base = 3 * page_size
    publish("a", 0, base)
    for station in Station.all { promise(station.name, base) }
    var read = take_items(reading.visit)
    for step in steps {
      match step {
        :block(station, start, count) => publish(station.name, base + start, count)
        :promise(station, time) => promise(station.name, base + 2 * time)
        :drop(station) => {
          for visit in [reading.visit, away.visit] { Hub.drop_station(visit.id, station.name) }
          _ = tasks.sleep(10ms)
        }
        :wait(tens) => _ = tasks.sleep(10ms * tens)
      }
    }

    _ = tasks.sleep(1s)
    read.append(take_items(reading.visit))
    expect not Kept.wants_lines(away.visit.id) and read.size >= base
    expect take_items(away.visit) == read
  }, keep_all)
}
