import runtime
import tasks
import ./samples { last_time }

const plenty = 1 << 30
const second = 1_000_000_000

fn at(elapsed: Duration) -> MonotonicTime { MonotonicTime.distant_past() + elapsed }

// Adds a block whose values are all 0. Unless `clock` says otherwise, their times have all passed.
fn Feed.add(
  edit self,
  source: Source,
  start: Time,
  step: Int,
  count: Size,
  now: Duration = 0s,
  clock: Int = last_time,
) {
  block = Block.evenly_spaced(start, step, List.filled(count, i32(0))) else panic("out of range")
  wall = Moment.epoch() + 1us * (clock / 1000)
  @add_block(source, Frozen.of(block), Clocks { wall, monotonic: at(now) })
}

// Takes all that can be sent now. Stations are named A, B and so on.
fn Feed.drain(edit self, now: Duration = 0s) -> Text {
  @advance_clock(at(now))
  var lines = List<Text>()
  while @next() is some(item) {
    lines.push(match item {
      :sample(reading) => "{name_of(reading.source)}{reading.sample.time}"
      :gap(source, time) => "gap {name_of(source)}{time}"
      :resume(source, time) => "resume {name_of(source)}{time}"
      :late(reading) => "late {name_of(reading.source)}{reading.sample.time}"
      :dropped(source) => "dropped {name_of(source)}"
    })
  }

  lines.join(", ")
}

fn name_of(source: Source) -> Str { "ABCD"[source..source + 1] }

test "samples are released up to the slowest promise, but not at it" {
  var feed = Feed(2, 5s, plenty)
  feed.add(1, 10, 5, 4)
  feed.add(0, 10, 10, 3)
  feed.add_promise(0, 100)
  expect feed.drain() == ""
  feed.add_promise(1, 20)
  expect feed.drain() == "A10, B10, B15"
  feed.add_promise(1, 3)
  expect feed.drain() == ""
  feed.add_promise(1, 31)
  expect feed.drain() == "A20, B20, B25, A30"
}

test "a block that breaks a promise is late only as far as the feed has moved" {
  var feed = Feed(2, 5s, plenty)
  feed.add(0, 20, 1, 1)
  feed.add_promise(0, 50)
  feed.add_promise(1, 50)
  expect feed.drain() == "A20"
  feed.add(1, 0, 10, 4)
  expect feed.drain() == "late B0, late B10, B20, B30"
}

test "when patience runs out, a gap is marked until the station catches up" {
  var feed = Feed(2, 5s, plenty)
  feed.add(0, 10, 10, 3)
  feed.add_promise(0, 100)
  feed.add_promise(1, 15)
  expect feed.drain(4999ms) == "A10"
  expect feed.next_deadline() == at(5s)
  expect feed.drain(5s) == "gap B15, A20, A30"

  feed.add(1, 15, 10, 1, 6s)
  feed.add_promise(1, 25)
  expect feed.drain(6s) == "late B15"
  feed.add(1, 25, 10, 2, 7s)
  feed.add_promise(1, 45)
  expect feed.drain(7s) == "late B25, resume B30, B35"
}

test "a station in a gap is still waited for, and its gap is marked once" {
  var feed = Feed(2, 5s, plenty)
  feed.add(0, 10, 1, 1)
  feed.add_promise(0, 100)
  expect feed.drain(5s) == "gap B0, A10"
  feed.add(0, 20, 1, 1, 6s)
  expect feed.drain(10s) == ""
  expect feed.drain(11s) == "A20"
}

test "a sample that's due takes older ones with it, and leaves newer ones waiting" {
  var feed = Feed(3, 5s, plenty)
  feed.add(0, 50, 1, 1)
  feed.add(1, 40, 20, 2, 4s)
  feed.add_promise(0, 51)
  feed.add_promise(1, 45)
  feed.add_promise(2, 30)
  expect feed.drain(5s) == "gap C30, B40, gap B45, A50"
  expect feed.drain(9s) == "gap A51, B60"
}

test "a feed that stops waiting gives up all that it holds" {
  var feed = Feed(1, 1h, plenty)
  feed.add(0, 9_000_000_000_000_000_000, 1, 1)
  expect feed.drain() == ""
  feed.stop_waiting()
  expect feed.drain() == "gap A0, A9000000000000000000"
}

test "a full backlog ends the wait for its oldest samples, and only until the rest fit" {
  var feed = Feed(2, 1h, 400)
  feed.add_promise(0, 100)
  feed.add(0, 10, 1, 2)
  feed.add(0, 20, 1, 2)
  expect feed.drain() == ""
  feed.add(0, 30, 1, 2)
  expect feed.drain() == "gap B0, A10, A11"
}

test "a drop releases what waited only for that station, after saying so" {
  var feed = Feed(4, 5s, plenty)
  feed.add(0, 10, 10, 3)
  feed.add_promise(0, 100)
  feed.add_promise(1, 15)
  for source in [3, 2] { feed.drop_station(source) }
  expect feed.drain() == "dropped D, dropped C, A10"
  feed.drop_station(1)
  expect feed.drain() == "dropped B, A20, A30"
}

test "a station that's dropped in a gap sends its stragglers, and doesn't resume" {
  var feed = Feed(2, 5s, plenty)
  feed.add(0, 10, 10, 2)
  feed.add_promise(0, 100)
  expect feed.drain(5s) == "gap B0, A10, A20"
  feed.add(1, 15, 10, 2, 6s)
  feed.add(0, 30, 1, 1, 6s)
  feed.drop_station(1)
  expect feed.drain(6s) == "late B15, B25, dropped B, A30"
}

test "a dropped station's samples keep their turn, and `dropped` follows the last of them" {
  var feed = Feed(2, 5s, plenty)
  feed.add(1, 10, 10, 2)
  feed.add_promise(1, 21)
  feed.drop_station(1)
  expect feed.drain() == ""
  feed.add(0, 5, 10, 3)
  feed.add_promise(0, 100)
  expect feed.drain() == "A5, B10, A15, B20, dropped B, A25"
}

test "a feed that passes a dropped station's promise before `dropped` marks a gap, but doesn't wait" {
  var feed = Feed(2, 5s, plenty)
  feed.add(1, 10, 10, 2)
  feed.add_promise(1, 12)
  feed.add(0, 15, 10, 2)
  feed.add_promise(0, 100)
  expect feed.drain() == "B10"
  feed.drop_station(1)
  expect feed.drain() == "gap B12, A15, B20, dropped B, A25"
}

test "a dropped station's gap doesn't make another station's samples late" {
  var feed = Feed(2, 5s, plenty)
  feed.add(1, 10, 1, 1)
  feed.add_promise(1, 50)
  expect feed.drain(5s) == "gap A0, B10"
  feed.add(1, 60, 1, 1, 6s)
  feed.drop_station(1)
  expect feed.drain(6s) == ""
  feed.add(0, 20, 1, 1, 7s)
  feed.add_promise(0, 100)
  expect feed.drain(7s) == "resume A10, A20, gap B50, B60, dropped B"
}

// A judge that watches what goes into a feed and what comes out. It's written from the rules in
// NOTES.md, with plain lists, and calls nothing of the feed's.
data Owed { source: Int, time: Int, due_second: Int, kept_promise: Bool }
data Gap { source: Int, from: Int, to: Int? = none }

type Judge {
  second: Int = 0,
  promised: List<Int> = [0, 0, 0],
  owed: List<Owed> = [],
  overdue_times: List<Int> = [],
  gaps: List<Gap> = [],
  latest: Int = 0,
  dropped: Set<Int> = Set(),
  gone: Set<Int> = Set(),  // Their `dropped` has been sent.
}

fn Judge.is_promised(self, time: Int) -> Bool {
  [0, 1, 2].all(source => @promised[source] > time or @dropped.has(source))
}

fn Judge.is_overdue(self, time: Int) -> Bool { @overdue_times.any(overdue => overdue >= time) }

fn Judge.open_gap(self, source: Int) -> Int? {
  @gaps.find_where(gap => gap.source == source and gap.to is none)
}

fn Judge.note_what_is_due(edit self) {
  for owed in @owed {
    if owed.due_second <= @second { @overdue_times.push(owed.time) }
  }
}

fn Judge.owes(self, source: Int) -> Bool { @owed.any(owed => owed.source == source) }

fn Judge.deliver(edit self, reading: Reading) -> Owed {
  index =
    @owed.find_where(owed => owed.source == reading.source and owed.time == reading.sample.time)
  @owed.remove(index else panic("a sample was sent twice, or was never published"))
}

fn Judge.move_to(edit self, time: Int) {
  expect time >= @latest
  @latest = time
}

fn Judge.check(edit self, item: Item) {
  match item {
    :sample(reading) => {
      time = reading.sample.time
      _ = @deliver(reading)
      @move_to(time)
      expect @is_promised(time) or @is_overdue(time)
      for source, promise in @promised {
        if @gone.has(source) or (@dropped.has(source) and promise > time) { continue }
        expect (promise <= time) == (@open_gap(source) is not none)
      }
    }
    :late(reading) => {
      owed = @deliver(reading)
      expect owed.time < @latest
      expect not owed.kept_promise
        or @gaps.any(gap => gap.source == owed.source and gap.from <= owed.time and gap.to is none)
    }
    :gap(source, time) => {
      @move_to(time)
      expect @open_gap(source) is none and time == @promised[source] and not @gone.has(source)
      expect @is_overdue(time) or (@dropped.has(source) and @is_promised(time))
      @gaps.push(Gap { source, from: time })
    }
    :resume(source, time) => {
      @move_to(time)
      expect @promised[source] > time and not @dropped.has(source)
      index = @open_gap(source) else panic("no gap is open")
      @gaps[index].to = time
    }
    :dropped(source) => expect @dropped.has(source) and not @owes(source) and @gone.add(source)
  }
}

fn Judge.check_all(edit self, edit feed: Feed) {
  @note_what_is_due()
  feed.advance_clock(at(1s * @second))
  while feed.next() is some(item) { @check(item) }
  expect @dropped.all(source => @gone.has(source) or @owes(source))
  for owed in @owed {
    expect owed.time >= @latest and not @is_promised(owed.time) and not @is_overdue(owed.time)
    expect feed.next_deadline() is some(deadline) and deadline <= at(1s * owed.due_second)
  }
}

type Few = Int where 0 <= it <= 2
type Count = Int where 0 <= it <= 4
type Early = Int where 0 <= it <= 30
type Lead = Int where -6 <= it <= 3

// Times are in seconds. Each block has its own lead on the broker's clock, so that clock jumps
// about.
type Step =
  | publish(source: Few, start: Early, pause: Few, count: Count, lead: Lead)
  | promise(source: Few, time: Early)
  | drop(source: Few)
  | sleep(seconds: Few)
  | send

test "a feed keeps every rule, whatever its stations do" (patience: Few, steps: List<Step>) {
  check_history(patience, steps.filter(step => step is not :drop(_)))
}

test "a feed keeps every rule, whenever its stations are dropped" (
  patience: Few,
  steps: List<Step>,
) {
  check_history(patience, steps)
}

fn check_history(patience: Few, steps: [Step]) {
  var feed = Feed(3, 1s * patience, plenty), judge = Judge {}
  for step in steps {
    match step {
      // The hub passes on nothing more of a station that was dropped.
      :publish(source, _, _, _, _) | :promise(source, _) | :drop(source)
        if judge.dropped.has(source) => {}
      :publish(source, start, pause, count, lead) => {
        clock = start - lead
        feed.add(
          source,
          start * second,
          (pause + 1) * second,
          count,
          1s * judge.second,
          clock * second,
        )
        for i in 0..count {
          time = start + i * (pause + 1)
          kept_promise = time * second >= judge.promised[source]
          due_second = judge.second + max(time - clock, 0) + patience
          judge.owed.push(Owed { source, time: time * second, due_second, kept_promise })
        }
      }
      :promise(source, time) => {
        feed.add_promise(source, time * second)
        judge.promised[source] = max(judge.promised[source], time * second)
      }
      :drop(source) => {
        feed.drop_station(source)
        _ = judge.dropped.add(source)
      }
      :sleep(seconds) => judge.second += seconds
      :send => judge.check_all(edit feed)
    }
  }

  judge.check_all(edit feed)
  while judge.owed.any(owed => owed.due_second > judge.second) {
    judge.second += 1
    judge.check_all(edit feed)
  }

  expect judge.owed.is_empty()
}

type Relief = promise | patience | limit
type Hundreds = Int where 0 <= it <= 10
data Wait { added: Hundreds, left: Few, relief: Relief }
type Waits = List<Wait> where it.size <= 4

fn memory_left() -> Int { runtime.read(:memory_left) else panic("there's no limit") }

// The hub makes room by what feeds say that they hold, so it can't get back any more than that.
test "a feed takes memory for what it holds now, and not for what it once held" (waits: Waits) {
  tasks.isolated(limits: tasks.Limits { memory: 64 << 20 }, () => {
    var feed = Feed(1, 1h, plenty), end = 0, now = 0s
    at_first = memory_left()
    for wait in waits {
      for _ in 0..wait.added * 100 {
        feed.add(0, end, 1, 1, now)
        end += 1
        now += 1s
      }

      match wait.relief {
        :promise => feed.add_promise(0, max(end - wait.left, 0))
        :patience => now += 1h - 1s * (wait.left + 1)
        :limit => feed.set_max_memory(144 * wait.left)
      }

      // A feed's task wakes again after it has sent something.
      for _ in 0..2 { _ = feed.drain(now) }
      feed.set_max_memory(plenty)
      expect at_first - memory_left() <= 4 * feed.memory() + 20_000
    }
  })
}

// Each station's block ends at the same time, which is where the feed then rests.
test "blocks that came early take no memory once they've been sent" {
  relief = each(Relief.all)
  tasks.isolated(limits: tasks.Limits { memory: 64 << 20 }, () => {
    var feed = Feed(4, 1h, plenty)
    at_first = memory_left()
    for source in 0..4 { feed.add(source, second, 1_000, 2_000, clock: 0) }
    expect at_first - memory_left() >= feed.memory() / 2
    match relief {
      :promise => for source in 0..4 { feed.add_promise(source, 2 * second) }
      :patience => feed.advance_clock(at(2h))
      :limit => feed.set_max_memory(0)
    }

    while feed.next() is not none {}
    feed.forget_past_waits()
    expect feed.memory() == 0 and at_first - memory_left() <= 5_000
  })
}
