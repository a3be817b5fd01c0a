// A plain model of what each subscriber is owed, written from the rules in NOTES.md. It's checked
// on the wire, so it covers parsing, printing and all that joins the proved parts.
import server/scenarios
import ./helpers { Early, Few, Name, receive, send, with_broker }

with scenarios

type Step =
  | block(station: Name, start: Early, step: Few, count: Few)
  | promise(station: Name, time: Early)
  | join(first: Name, second: Name, is_patient: Bool)
  | drop(reader: Few, station: Name)
  | begin_leaving(reader: Few)
  | leave(reader: Few)

type Steps = List<Step> where it.size <= 14
data Owed { time: Int, station: Name, value: Int }

type Reader {
  connection: Text,
  stations: List<Name>,
  dropped: List<Name> = [],         // Their `dropped` lines have yet to come.
  is_patient: Bool,                 // It waits for an hour, or else not at all.
  goodbye: Text = "unsubscribe\n",  // What it has yet to send, in order to leave.
  owed: List<Owed> = [],
  in_gap: Set<Text> = Set(),
  latest: Int = 0,
  promised_at_drop: [Int; 3] = [0, 0, 0],
}

fn Reader.is_promised(self, time: Int, promises: [Int]) -> Bool {
  @stations.all(station => promises[Int(station)] > time)
}

fn Reader.is_owed(self, station: Name) -> Bool { @owed.any(owed => owed.station == station) }

fn Reader.check(edit self, lines: [Str], promises: [Int], may_give_up: Bool) {
  for line in lines {
    words = line.words().list()
    if words is ["dropped", name] {
      index = @dropped.find_where(station => station.name == name) else panic("not due: {line}")
      expect not @is_owed(@dropped.remove(index))
      continue
    }

    time = words[1].to_int() else panic("a bad line: {line}")
    station = Name.from_name(words[2]) else panic("a bad line: {line}")
    is_dropped = @dropped.has(station)
    expect @stations.has(station) or is_dropped
    expect (words[0] == "late") == (time < @latest)
    @latest = max(@latest, time)
    match words {
      ["gap", _, name] if is_dropped =>
        expect @in_gap.add(name) and time == @promised_at_drop[Int(station)]
      ["gap", _, name] =>
        expect may_give_up and @in_gap.add(name) and time == promises[Int(station)]
      ["resume", _, name] =>
        expect not is_dropped and @in_gap.swap_remove(name) and time < promises[Int(station)]
      ["sample" | "late", _, _, value] => {
        index = @owed.find(Owed { time, station, value: value.to_int() else panic("{line}") })
        @owed.remove(index else panic("this isn't owed: {line}"))
      }
      else => panic("a bad line: {line}")
    }

    if words[0] == "sample" {
      expect @stations.all(chosen => @in_gap.has(chosen.name) == (promises[Int(chosen)] <= time))
      expect @dropped.all(gone => @in_gap.has(gone.name) or @promised_at_drop[Int(gone)] > time)
    }
  }

  // It's only kept waiting by its own stations.
  expect @owed.all(owed => not may_give_up and not @is_promised(owed.time, promises))
  expect @dropped.all(station => @is_owed(station))
}

fn Reader.drop(edit self, station: Name, promises: [Int]) {
  if @goodbye != "unsubscribe\n" { return }  // It's in the middle of a line.
  if @stations.find(station) is some(index) {
    @dropped.push(@stations.remove(index))
    @promised_at_drop[Int(station)] = promises[Int(station)]
  }

  @check(send(@connection, "drop {station.name}\n").lines(), promises, not @is_patient)
}

fn Reader.leave(edit self, promises: [Int]) {
  text = send(@connection, @goodbye)
  feed = text.strip_suffix("end unsubscribed\n") else panic("no last line: {text}")
  @check(feed.lines(), promises, may_give_up: true)
}

test "each subscriber gets what a plain model owes it, whoever comes and goes" (steps: Steps) {
  with_broker(() => {
    var readers = List<Reader>(), promises = [0, 0, 0], sent = Set<(Name, Int)>()
    first_steps: List<Step> = [:join(:a, :b, true), :join(:b, :a, false), :join(:a, :a, true)]
    for number, step in first_steps + steps {
      link = "link-{number % 2}"
      match step {
        :block(station, start, spacing, count) => {
          samples = List.filled_by(count, i => Owed {
            time: start + i * spacing,
            station,
            value: number + i,
          })

          fresh = samples.filter(sample => sent.add((station, sample.time)))
          values = samples.map(sample => "{sample.value}").join(" ")
          reply = send(link, "block {station.name} {start} {spacing} {values}\n")
          expect reply == "ok {fresh.size}\n"
          for edit reader in readers {
            if reader.stations.has(station) { reader.owed.extend(fresh) }
          }
        }
        :promise(station, time) => {
          promises[Int(station)] = max(promises[Int(station)], time)
          expect send(link, "promise {station.name} {time}\n") == "ok {promises[Int(station)]}\n"
        }
        :join(first, second, is_patient) => {
          stations: List<Name> = if first == second { [first] } else { [first, second] }
          names = stations.map(station => station.name).join(" ")
          connection = "reader-{number}"
          expect send(connection, "subscribe {Int(is_patient) * 3_600_000} {names}\n") == "ok\n"
          readers.push(Reader { connection, stations, is_patient })
        }
        :drop(which, station) => if edit readers.get(which - 1) is some(reader) {
          reader.drop(station, promises)
        }
        :begin_leaving(which) => if edit readers.get(which - 1) is some(reader) {
          half = reader.goodbye.size / 2
          expect send(reader.connection, reader.goodbye[..half]) == ""
          reader.goodbye = reader.goodbye[half..]
        }
        :leave(which) => if which <= readers.size {
          var reader = readers.remove(which - 1)
          reader.leave(promises)
        }
      }

      for edit reader in readers {
        reader.check(receive(reader.connection).lines(), promises, not reader.is_patient)
      }
    }

    for edit reader in readers { reader.leave(promises) }
  })
}
