type Small = Int where 0 <= it <= 40
type Spacing = Int where 1 <= it <= 6
data Burst { start: Small, step: Spacing, count: Spacing }

test "a time is new exactly when a plain set says so" (bursts: List<Burst>) {
  var seen = Seen(), model = Set<Int>()
  for burst in bursts {
    for i in 0..burst.count {
      time = burst.start + i * burst.step
      expect seen.add(time) == model.add(time)
    }
  }

  for time in 0..80 { expect seen.add(time) == not model.has(time) }
}

// A break is a time whose distances from the one before it and the one after it differ.
test "only a break in timing costs a run, in whatever order the times come" (bursts: List<Burst>) {
  var seen = Seen(), times = List<Int>()
  for burst in bursts {
    for i in 0..burst.count {
      time = burst.start + i * burst.step
      if seen.add(time) { times.push(time) }
      times.sort()
      var breaks = 0
      for at in 2..times.size {
        if times[at] - times[at - 1] != times[at - 1] - times[at - 2] { breaks += 1 }
      }

      expect seen.run_count() <= breaks + 1
    }
  }
}

test "an unbroken stream takes one run" {
  var seen = Seen()
  for i in 0..10_000 { expect seen.add(7 + i * 25) }
  expect seen.runs.size == 1
}

test "the first and last times that there are can be split apart" {
  var seen = Seen()
  times = [0, 9_000_000_000_000_000_000, 8_999_999_999_999_999_999, 1]
  for time in times { expect seen.add(time) }
  for time in times { expect not seen.add(time) }
}
