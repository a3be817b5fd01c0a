type Small = Int where 0 <= it <= 40
type Spacing = Int where 1 <= it <= 6
data Burst { start: Small, step: Spacing, count: Spacing }

test "a time is new exactly when a plain set says so" (bursts: List<Burst>) {
  var seen = Seen(), model = Set<Int>()
  for burst in bursts {
    for i in 0..burst.count {
      time = burst.start + i * burst.step
      expect seen.add(time) == model.add(time)
    }
  }

  for time in 0..80 { expect seen.add(time) == not model.has(time) }
}

test "an unbroken stream takes one run" {
  var seen = Seen()
  for i in 0..10_000 { expect seen.add(7 + i * 25) }
  expect seen.runs.size == 1
}

test "the first and last times that there are can be split apart" {
  var seen = Seen()
  times = [0, 9_000_000_000_000_000_000, 8_999_999_999_999_999_999, 1]
  for time in times { expect seen.add(time) }
  for time in times { expect not seen.add(time) }
}
