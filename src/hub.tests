import tasks

with Hub = new(1_000)

const block_memory = 288  // What `block_at` takes of an inbox.

fn block_at(start: Time) -> Block {
  Block.evenly_spaced(start, 1, List.filled(10, i32(0))) else panic("out of range")
}

test "a station pauses only for its own subscriber that the broker is keeping waiting" {
  membership = Hub.subscribe(["A"])
  Hub.set_writing(membership.id, true)
  expect Hub.publish("A", block_at(0)) == 10
  expect not Hub.should_pause("A", block_memory)

  Hub.set_writing(membership.id, false)
  expect Hub.should_pause("A", block_memory) and not Hub.should_pause("B", block_memory)

  expect Hub.take_news(membership.id).size == 1
  expect not Hub.should_pause("A", block_memory)
}

test "a station isn't paused for someone who's away or doesn't confirm" {
  (is_away, unconfirmed) = (each(false, true), each(0, 500, 501))
  membership = Hub.subscribe(["A"])
  Hub.set_kept(membership.id, is_away, unconfirmed)
  expect Hub.publish("A", block_at(0)) == 10
  expect Hub.should_pause("A", block_memory) == (not is_away and unconfirmed <= 500)
}

test "a slow station that's catching up doesn't pause one that sends a trickle" {
  var state = new(4_000)
  _both = state.subscribe(["A", "SLOW"])
  for i in 0..4 { expect state.publish("SLOW", block_at(i * 10)) == 10 }
  expect state.should_pause("SLOW", block_memory)
  expect not state.should_pause("A", block_memory)
}

type Sender = Int where 0 <= it <= 3
type Count = Int where 1 <= it <= 50

test "stations that pause when they're asked to never fill an inbox" (
  sends: List<(Sender, Count)>,
) {
  var state = new(4_000)
  member = state.subscribe(["0", "1", "2", "3"])
  for index, (station, count) in sends {
    block = Block.evenly_spaced(index * 50, 1, List.filled(count, i32(0))) else panic("too late")
    if state.should_pause("{station}", block.memory()) { continue }
    expect state.publish("{station}", block) == count
  }

  expect not state.is_cut_off(member.id)
}

test "a subscriber that has missed a block gets no later one" {
  membership = Hub.subscribe(["A"])
  for i in 0..4 { expect Hub.publish("A", block_at(i * 10)) == 10 }
  expect Hub.is_cut_off(membership.id)
  expect Hub.take_news(membership.id).size == 3

  expect Hub.publish("A", block_at(40)) == 10
  expect Hub.take_news(membership.id).is_empty()
}

test "a subscriber whose news is stopped keeps its inbox, and is neither told more nor cut off" {
  membership = Hub.subscribe(["A"])
  expect Hub.publish("A", block_at(0)) == 10
  Hub.stop_news(membership.id)
  for i in 1..9 { expect Hub.publish("A", block_at(i * 10)) == 10 }
  expect Hub.is_news_stopped(membership.id) and not Hub.is_cut_off(membership.id)
  expect Hub.take_news(membership.id).size == 1
}

test "a drop is the last news of its station, and only for the subscriber that sent it" {
  (mine, other) = (Hub.subscribe(["A", "B"]), Hub.subscribe(["A", "B"]))
  expect Hub.publish("B", block_at(0)) == 10
  for name in ["X", "B", "B", "A"] { Hub.drop_station(mine.id, name) }
  expect Hub.publish("B", block_at(10)) == 10 and Hub.promise("A", 5) == 5
  expect Hub.take_news(mine.id).take_page().map(event => (event.source, event.news is :drop(_)))
    == [(1, false), (1, true), (0, true)]
  expect Hub.take_news(other.id).take_page().map(event => (event.source, event.news is :drop(_)))
    == [(1, false), (1, false), (0, false)]
  expect not Hub.is_news_stopped(mine.id)
}

test "a drop never cuts a subscriber off, and nor does the station that it dropped" {
  names = List.filled_by(20, i => "{i}")
  membership = Hub.subscribe(names)
  for i in 0..3 { expect Hub.publish("0", block_at(i * 10)) == 10 }
  expect Hub.should_pause("0", block_memory)
  for name in names { Hub.drop_station(membership.id, name) }
  expect not Hub.should_pause("0", block_memory) and Hub.publish("0", block_at(30)) == 10
  expect not Hub.is_cut_off(membership.id) and Hub.take_news(membership.id).size == 23
}

test "a drop changes nothing for a subscriber whose news is stopped or cut off" {
  membership = Hub.subscribe(["A"])
  if each(false, true) { Hub.stop_news(membership.id) }
  for i in 0..4 { expect Hub.publish("A", block_at(i * 10)) == 10 }
  _ = Hub.take_news(membership.id)
  Hub.drop_station(membership.id, "A")
  expect Hub.take_news(membership.id).is_empty()
}

test "news says when it arrived" {
  membership = Hub.subscribe(["A"])
  began = Clock.monotonic()
  expect Hub.publish("A", block_at(0)) == 10
  _ = tasks.sleep(5s)
  expect Hub.promise("A", 10) == 10
  expect Hub.take_news(membership.id)
      .take_page()
      .map(event => (event.news.arrived() - began).seconds())
    == [0, 5]
}

test "a full table refuses new stations, and still serves the others" {
  var state = new(1_000)
  for i in 0..100_000 { expect state.promise("{i}", 1) == 1 }
  expect state.promise("new", 1) fails :full
  expect state.publish("new", block_at(0)) fails :full
  expect state.publish("7", block_at(0)) == 10
}

// Three subscribers, to A, B and C, with a fair share of 1,000 bytes each.
fn hub_holding(backlogs: [Size]) -> (State, List<Membership>) {
  var state = new(100_000)
  members = List.filled_by(3, i => state.subscribe(["ABC"[i..i + 1]]))
  for i, member in members { state.set_backlog_memory(member.id, backlogs[i]) }
  (state, members)
}

fn memory_at(percent: Size) -> Memory {
  Memory { limit: 24_000, used: 240 * percent, has_room: percent < 70 }
}

test "only the largest backlogs give way, and only while memory is short" {
  var (state, members) = hub_holding([8_000, 7_500, 7_000])
  state.shed_backlogs(memory_at(50))
  expect state.backlog_limit() == 100_000

  state.shed_backlogs(memory_at(51))
  expect state.backlog_limit() == 7_000
  expect members.map(member => state.has_news(member.id)) == [true, true, false]

  state.shed_backlogs(memory_at(50))
  expect state.backlog_limit() == 100_000
}

test "while the broker is behind on making room, it pauses only what adds to a large backlog" {
  var (state, members) = hub_holding([8_000, 1_001, 1_000])
  state.shed_backlogs(memory_at(55))
  expect not state.should_pause(each("A", "B", "C"), block_memory)

  state.shed_backlogs(memory_at(56))
  expect state.should_pause("A", block_memory)
    and state.should_pause("B", block_memory)
    and not state.should_pause("C", block_memory)

  state.set_writing(members[0].id, true)
  expect not state.should_pause("A", block_memory) and not state.should_pause("B", block_memory)
}

const megabyte = 1 << 20
const filling: Memory = Memory { limit: 256 * megabyte, used: 100 * megabyte }
const very_short: Memory = Memory { limit: 256 * megabyte, used: 145 * megabyte }

// The subscribers to these stations have backlogs that the broker is behind on sending.
fn hub_behind_on(stations: [Text], subscribers: Size) -> (State, List<Membership>) {
  var state = new(256 * megabyte)
  members = List.filled_by(subscribers, _ => state.subscribe(stations))
  for member in members { state.set_backlog_memory(member.id, 130 * megabyte) }
  state.shed_backlogs(very_short)
  (state, members)
}

// Does what a station's connection does, and returns false if that would pause.
fn State.try_to_send(edit self, name: Str, index: Int, size: Size) -> Bool {
  values = List.filled(size, i32(0))
  block = Block.evenly_spaced(index * 10_000, 1, values) else panic("out of range")
  @shed_backlogs(@memory)
  if @should_pause(name, block.memory()) { return false }
  expect @publish(name, block) == size
  true
}

test "short memory pauses a busy station, and not a quiet one beside it" {
  var (state, _members) = hub_behind_on(["B", "QUIET", "SLOW"], subscribers: 40)
  for index in 0..300 {
    expect state.try_to_send("QUIET", index, 1)
    if index < 10 {
      expect not state.try_to_send("B", index, 10_000) or index == 0
    }
  }
}

type BlockSize = one | hundred | largest
type Crowd = none_more | silent | idle
data Flood { station: Sender, size: BlockSize }
type Floods = List<Flood> where it.size <= 4

table samples_in(size: BlockSize) -> Size {
  :one     => 1
  :hundred => 100
  :largest => 10_000
}

// Each flood sends until it's paused. A thousand more stations may be chosen too, which have never
// published, or aren't doing so now.
test "a quiet station carries on, whichever others flood or are silent" (
  floods: Floods,
  crowd: Crowd,
) {
  set_time_limit(120s)
  others = List.filled_by(if crowd is :none_more { 0 } else { 1_000 }, i => "other-{i}")
  var (state, _members) = hub_behind_on(["0", "1", "2", "3", "QUIET"] + others, subscribers: 4)
  if crowd is :idle {
    state.shed_backlogs(filling)
    for name in others { expect state.try_to_send(name, 0, 1) }
    state.shed_backlogs(very_short)
  }

  var index = 0
  for flood in floods {
    while state.try_to_send("{flood.station}", index, samples_in(flood.size)) { index += 1 }
    for _ in 0..50 {
      expect state.try_to_send("QUIET", index, 1)
      index += 1
    }
  }
}

test "dozens of stations that were catching up leave the allowance to a quiet one" {
  busy = List.filled_by(50, i => "{i}")
  var (state, _members) = hub_behind_on(busy + ["QUIET"], subscribers: 40)
  state.shed_backlogs(filling)
  for name in busy {
    for index in 0..70 { expect state.try_to_send(name, index, 100) }
  }

  state.shed_backlogs(very_short)
  for name in busy {
    var index = 70
    while state.try_to_send(name, index, 100) { index += 1 }
  }

  for index in 0..300 { expect state.try_to_send("QUIET", index, 1) }
}

test "a station that was busy sends little after two seconds, unless the broker is still behind" {
  (memory, is_writing) = (each(filling, very_short), each(false, true))
  var (state, members) = hub_behind_on(["A"], subscribers: 1)
  state.shed_backlogs(filling)
  for index in 0..2 { expect state.try_to_send("A", index, 10_000) }
  state.set_writing(members[0].id, is_writing)
  for _ in 0..2 {
    _ = tasks.sleep(1s)
    state.shed_backlogs(memory)
  }

  state.set_writing(members[0].id, false)
  state.shed_backlogs(very_short)
  expect state.try_to_send("A", 2, 1) == (memory == filling or is_writing)
}

// Memory is critical a twentieth further on, and then readers would be reset.
test "stations that send a little each can't fill short memory" {
  (subscribers, size) = (each(1, 40), samples_in(each(BlockSize.all)))
  names = List.filled_by(2_000, i => "{i}")
  var (state, _members) = hub_behind_on(names, subscribers)
  var added = 0
  for name in names {
    var index = 0
    while state.try_to_send(name, index, size) {
      // A block is shared, but each subscriber has its own entries for it.
      added += 16 * size + 64 + 48 * subscribers
      index += 1
    }
  }

  expect added <= very_short.limit / 25
}

test "room is kept for lists to double, and only an inbox's can get its subscriber evicted" {
  var (state, members) = hub_holding([8_000, 0, 0])
  state.set_writing(members[0].id, true)
  state.set_backlog_size(members[0].id, 50)
  expect state.publish("B", block_at(0)) == 10
  expect state.growth() == Growth { inboxes: 104, backlogs: 2_800 }

  state.shed_backlogs(Memory { ..memory_at(50), growth: state.growth() })
  expect state.backlog_limit() == 7_000 and not state.is_evicted(members[0].id)
  expect state.memory.is_very_short()

  state.shed_backlogs(Memory { ..memory_at(60), growth: state.growth() })
  expect state.is_evicted(members[0].id)
}

test "a backlog that's one block over the limit pauses nothing" {
  var (state, members) = hub_holding([8_000, 7_000, 0])
  state.set_writing(members[0].id, true)
  expect state.publish("B", block_at(0)) == 10
  state.shed_backlogs(memory_at(56))
  expect state.has_news(members[1].id) and not state.should_pause("B", block_memory)
}

test "a block is refused for memory only if no backlog is over its share" {
  var (state, members) = hub_holding([1_001, 1_000, 1_000])
  state.shed_backlogs(memory_at(70))
  expect state.backlog_limit() == 1_000
  expect state.publish("D", block_at(0)) == 10

  state.set_backlog_memory(members[0].id, 1_000)
  expect state.publish("D", block_at(10)) fails :full
  state.shed_backlogs(memory_at(69))
  expect state.publish("D", block_at(10)) == 10
}

test "a subscriber is evicted only if memory is critical, it's among the largest and isn't reading" {
  var (state, members) = hub_holding([8_000, 8_000, 7_000])
  for i in [0, 2] { state.set_writing(members[i].id, true) }
  state.shed_backlogs(memory_at(60))
  expect not members.any(member => state.is_evicted(member.id))

  state.shed_backlogs(memory_at(61))
  expect members.map(member => state.is_evicted(member.id)) == [true, false, false]
}

test "an ending feed isn't evicted, and the others give way for it once memory is very short" {
  var (state, members) = hub_holding([8_000, 4_000, 1_000])
  state.stop_news(members[0].id)
  for member in members { state.set_writing(member.id, true) }
  state.shed_backlogs(memory_at(55))
  expect state.backlog_limit() == 7_000

  state.shed_backlogs(memory_at(56))
  expect state.backlog_limit() == 3_500

  state.shed_backlogs(memory_at(61))
  expect members.map(member => state.is_evicted(member.id)) == [false, true, false]

  state.set_backlog_memory(members[1].id, 0)
  state.shed_backlogs(memory_at(70))
  expect state.publish("C", block_at(0)) fails :full
}

test "a subscriber within its share isn't evicted, even with more than the limit on a backlog" {
  var state = new(1_000)
  member = state.subscribe(["A"])
  state.set_backlog_memory(member.id, 1_000)
  state.set_writing(member.id, true)
  expect state.publish("A", block_at(0)) == 10
  state.shed_backlogs(memory_at(61))
  expect not state.is_evicted(member.id)
}

test "someone who's away or doesn't confirm gives way like one who isn't reading, and first" {
  (is_away, unconfirmed) = each((true, 0), (false, 1_001))
  var (state, members) = hub_holding([8_000 - unconfirmed, 8_000, 7_000 - unconfirmed])
  for i in [0, 2] { state.set_kept(members[i].id, is_away, unconfirmed) }
  state.set_writing(members[1].id, true)
  state.shed_backlogs(memory_at(60))
  expect not members.any(member => state.is_evicted(member.id))
  expect not ["A", "B", "C"].any(name => state.should_pause(name, block_memory))

  state.shed_backlogs(memory_at(61))
  expect members.map(member => state.is_evicted(member.id)) == [true, false, false]

  state.remove(members[0].id)
  state.shed_backlogs(memory_at(61))
  expect members[1..].map(member => state.is_evicted(member.id)) == [true, false]
}

test "someone who's only behind on confirming isn't forgotten along with those who never do" {
  silence = each(0s, 2s)
  var (state, members) = hub_holding([6_000, 6_000, 0])
  for member in members[..2] { state.set_kept(member.id, false, 2_000) }
  state.set_kept(members[1].id, false, 1_900)
  _ = tasks.sleep(silence)
  state.shed_backlogs(memory_at(61))
  expect members.map(member => state.is_evicted(member.id)) == [true, silence > 0s, false]
}

test "while a reader's stations are paused, those of someone who's away carry on at its own cost" {
  var (state, members) = hub_holding([8_000, 1_001, 1_000])
  for member in members[1..] { state.set_kept(member.id, true, 0) }
  state.shed_backlogs(memory_at(60))
  expect state.should_pause("A", block_memory) and not state.should_pause("B", block_memory)

  state.shed_backlogs(memory_at(61))
  expect members.map(member => state.is_evicted(member.id)) == [false, true, false]
}

test "while memory is short, a backlog makes room for lines that are about to be confirmed" {
  var (state, members) = hub_holding([900, 0, 0])
  id = members[0].id
  state.set_kept(id, false, 700)
  state.shed_backlogs(memory_at(50))
  expect state.backlog_limit_for(id) == 100_000

  state.shed_backlogs(memory_at(51))
  expect state.backlog_limit_for(id) == 700 and state.has_news(id)
}

test "lines that a drop released end nobody's wait, and at 60% whoever has the most is forgotten" {
  percent = each(60, 61)
  var (state, members) = hub_holding([0, 0, 8_000])
  for i, unconfirmed in [3_000, 1_500] {
    state.set_kept(members[i].id, false, unconfirmed)
    state.drop_station(members[i].id, "AB"[i..i + 1])
  }

  memory = memory_at(percent)
  state.make_room(Memory { ..memory, used: memory.used - state.growth().inboxes })
  expect state.backlog_limit() == 100_000
  expect members.map(member => state.is_evicted(member.id)) == [percent == 61, false, false]
}

test "a new kept subscription needs memory that's free, or that a large backlog will give up" {
  (percent, largest) = (each(50, 51, 70), each(1_000, 1_001))
  var (state, _members) = hub_holding([largest, 0, 0])
  state.shed_backlogs(memory_at(percent))
  expect state.has_room_to_keep() == (percent == 50 or (percent == 51 and largest > 1_000))
}

type Turns = List<(Sender, Count)> where it.size <= 20

// Each of a station's blocks is a run of its own, which takes 24 bytes.
test "once memory is short, what's remembered behind promises fits an eighth of it" (turns: Turns) {
  short = Memory { limit: 50_000, used: 30_000 }
  var state = new(1_000), block_counts = [0; 4]
  for (station, count) in turns {
    for _ in 0..count {
      expect state.publish("{station}", block_at(block_counts[station] * 20)) == 10
      block_counts[station] += 1
    }

    _ = state.promise("{station}", block_counts[station] * 20)
    state.shed_backlogs(Memory { ..short, used: 1_000 * count })
  }

  state.shed_backlogs(short)

  // A block that's sent again is never taken as new, and the latest ones aren't refused.
  var remembered = 0
  for station, count in block_counts {
    for index in 0..count {
      fresh = state.publish("{station}", block_at(index * 20)) catch refusal {
        expect refusal is :forgotten(_) and index < count - 16
        continue
      }

      expect fresh == 0
      remembered += 1
    }
  }

  expect remembered * 24 <= short.limit / 8
}
