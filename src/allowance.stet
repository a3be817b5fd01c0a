// What stations may still add to large backlogs while the broker is making room. Each may have sent
// only a small part of what's left, so the busiest are paused first, and a quiet one carries on.
must only panic explicitly

import ./memory { Memory }

// What was sent before the broker fell behind counts too, or dozens of busy stations would use up
// the allowance before they were known to be busy.
pub type Allowance {
  sent: Map<Text, Size> = Map(),
  sent_before: Map<Text, Size> = Map(),
  since: MonotonicTime = MonotonicTime.distant_past(),  // This divides those two.
  pub readonly used: Size = 0,
}

pub fn Allowance.new() -> Allowance {
  claim result.used == 0 and every name: Text { result.sent_by(name) == 0 }

  Allowance {}
}

// How many bytes of news the station has sent lately.
pub fn Allowance.sent_by(self, name: Str) -> Int {
  (@sent.get(name) else 0) + (@sent_before.get(name) else 0)
}

// Whether the station would still have sent little, with `more` bytes.
pub fn Allowance.covers(self, name: Str, more: Size, memory: Memory) -> Bool {
  32 * (@sent_by(name) + more) <= memory.allowance() - @used
}

// Counts a station's news, and `cost` bytes of the allowance.
pub fn Allowance.count(edit self, name: Str, size: Size, cost: Size) {
  claim @used == old @used + cost
  claim every other: Text {
    @sent_by(other) == (old self).sent_by(other) + if other == name { size } else { 0 }
  }

  edit sent = @sent.get_or_insert(name, 0)
  sent = Size.of(sent + size) else panic("no station sends that much unpaused")
  @used = Size.of(@used + cost) else panic("stations are paused once the allowance has gone")
}

pub fn Allowance.renew(edit self) { @used = 0 }

// Called often, this forgets all but the last second or two.
pub fn Allowance.forget_old_news(edit self, now: MonotonicTime) {
  claim every name: Text { @sent_by(name) <= (old self).sent_by(name) }

  if now - @since < 1s { return }
  @sent_before = replace(edit @sent, Map())
  @since = now
}
