with Hub = hub.new(1 << 20)
with Kept = Register()

fn open(key: Str) -> Presence {
  Kept.open(key, Terms { keep: 1s, patience: 0s, stations: Frozen.of(["A"]) })
}

fn gaps(count: Size) -> List<Line> { List.filled_by(count, time => Line(:gap(0, time))) }

test "nothing counts from a connection that another has replaced" {
  first = open("key")
  id = first.visit.id
  Kept.add_lines(id, gaps(3))
  expect Kept.take_output(first.visit) == :lines(gaps(3))

  second = Kept.rejoin("key", 1)
  expect Kept.confirm(first.visit, 3) and Kept.take_output(first.visit) == :nothing
  Kept.drop_station(first.visit, "A")
  Kept.unsubscribe(first.visit)
  _ = take first
  expect Kept.is_connected(second.visit) and not Hub.is_news_stopped(id) and not Hub.has_news(id)
  expect Kept.rejoin("key", 0) fails :out_of_range(1, 3)
  expect Kept.take_output(second.visit) == :lines(gaps(3)[1..])
}

test "the last line comes after all the others, on every connection" {
  presence = open("key")
  Kept.add_lines(presence.visit.id, gaps(2))
  Kept.end(presence.visit.id, :fell_behind)
  for _ in 0..2 {
    again = Kept.rejoin("key", 0)
    expect Kept.take_output(again.visit) == :lines(gaps(2))
    expect Kept.take_output(again.visit) == :last_line(:fell_behind, 2)
  }
}

test "a subscriber may be away for less than its time, as often as it likes" {
  _ = open("key")
  for _ in 0..3 {
    _ = tasks.sleep(900ms)
    _ = Kept.rejoin("key", 0)
  }

  _ = tasks.sleep(1s)
  expect Kept.rejoin("key", 0) fails :unknown
}

test "there's room for 1,000 subscriptions, and for another once one is forgotten" {
  for i in 0..1_000 { _ = open("{i}") }
  expect open("extra") fails :full
  _ = Kept.next_to_start()
  expect Kept.rejoin("999", 0) fails :unknown
  _ = open("extra")
}
