// A heap or a deque keeps all the room that it has ever needed. This says when to give that back.

const always_kept = 64

// The most items that a container has held since it last shrank.
pub type Peak { size: Size = 0 }

pub fn Peak.new() -> Peak { Peak {} }

// Call this after each removal, with how many items are left, and shrink if it returns true.
// Waiting until three quarters have gone keeps the copying cheap.
pub fn Peak.should_shrink(edit self, size: Size) -> Bool {
  @size = max(@size, size)
  if @size <= always_kept or size > @size / 4 { return false }
  @size = size
  true
}
