// How much of the memory in use is lines that drops have released, and that aren't yet confirmed.
// The runtime's count of memory can be 10 ms old, so lines that have just gone may still be in it.

pub type Released { used: Size = 0, latest: Size = 0, counted: Size = 0 }

pub fn Released.new() -> Released { Released {} }

// Takes the runtime's count and what the lines take now, and returns their part of that count.
pub fn Released.part_of(edit self, used: Size, lines: Size) -> Size {
  claim min(lines, used) <= result <= used

  // A count that's new was made since the last call.
  @counted = max(lines, if used == @used { @counted } else { @latest })
  (@used, @latest) = (used, lines)
  min(@counted, used)
}

test "lines that have gone are allowed for until the count is sure to be without them" {
  var released = Released()
  steps: List<(Size, Size)> = [(100, 40), (110, 0), (110, 0), (60, 0), (70, 10)]
  expect steps.map(((used, lines)) => released.part_of(used, lines)) == [40, 40, 40, 0, 10]
}
