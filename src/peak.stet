// A heap or a deque keeps all the room that it has ever needed. This says when to give that back.

const always_kept = 64

// The most items that a container has held or expected since it last shrank.
pub type Peak { size: Int = 0, expected: Size = 0 }

pub fn Peak.new() -> Peak { Peak {} }

// Says how many more items the container is keeping room for.
pub fn Peak.set_expected(edit self, count: Size) { @expected = count }

// Call this after each removal, with how many items are left, and shrink if it returns true.
// Waiting until three quarters have gone keeps the copying cheap.
pub fn Peak.should_shrink(edit self, size: Size) -> Bool {
  needed = size + @expected
  @size = max(@size, needed)
  if @size <= always_kept or needed > @size / 4 { return false }
  @size = needed
  true
}
