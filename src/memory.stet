// How full the process's memory is, and what the hub does about it at each stage. A station is only
// refused at the last one, so that a backlog behind one slow station can't shut out the others.
must only panic explicitly

import net
import runtime
import server/config

// A drop turns blocks that were shared into lines of the subscriber's own, and goes on doing so.
// Nobody else may pay for those, so they're counted in `released` and not in `used`.
pub data Memory {
  limit: Size = Size.largest(),
  used: Size = 0,
  released: Size = 0,
  has_room: Bool = true,  // This is false from about 70% of the limit.
  growth: Growth = Growth {},
}

// What could be added with no chance to make room in between. Subscribers to the same stations all
// take their inboxes into their feeds at once, and their backlogs' lists all double at once.
pub data Growth { inboxes: Size = 0, backlogs: Size = 0 }

// Only the hub can add `growth`, and tell which part of `used` is `released`.
pub fn Memory.measure() -> Memory {
  limit = read(:memory_limit) else return Memory {}
  Memory { limit, used: read(:memory) else 0, has_room: config.has_memory_for_growth() }
}

fn read(metric: net.Metric) -> Size? { Size.of(try runtime.read(metric)) }

// The hub needn't prepare for a shortage. From under a tenth, no growth could reach half.
pub fn Memory.is_plentiful(self) -> Bool { not @is_past(10) }

// The largest backlogs stop waiting for their oldest samples, and long records are cut short.
pub fn Memory.is_short(self) -> Bool { @is_past(50, @growth.backlogs) }

// Sending those isn't keeping up, so the stations that add much to large backlogs are paused.
pub fn Memory.is_very_short(self) -> Bool { @is_past(55, @growth.backlogs) }

// Some of the largest backlogs aren't being read, so their subscribers are evicted. The last stage
// has stopped the backlogs growing, so this one needn't allow for that.
pub fn Memory.is_critical(self) -> Bool { @is_past(60) }

// There's no room for the lines that drops released, so those who hold them are evicted.
pub fn Memory.is_too_full_for_releases(self) -> Bool { @is_past(60, @released) }

// Long lines aren't read any further. Not far beyond this, the runtime ends connections.
pub fn Memory.is_too_full_for_lines(self) -> Bool { @is_past(65, @released) }

fn Memory.is_past(self, percent: Int, more: Size = 0) -> Bool {
  require 0 <= percent <= 100

  not @has_room or i128(@used + @growth.inboxes + more) * 100 > @limit * percent
}

// What the subscribers may hold between them, however short memory is. The stations' records of
// their past samples may take as much again.
pub fn Memory.guaranteed(self) -> Size { @limit / 8 }

// What the stations that aren't paused may add between them, while memory is very short. That stops
// well before it's critical.
pub fn Memory.allowance(self) -> Size { @limit / 32 }
