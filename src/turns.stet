// Lines up the links that have large blocks to send. Left to the scheduler, some would get blocks
// ahead of the others, and those would fill memory while subscribers waited for the rest.
must only panic explicitly

import tasks
import ./hub { Hub }

const most_behind = 640_000  // This is four of the largest blocks.
const turn_came = tasks.Notify.new()

pub shared port Turns = Queue { add_block, join, is_next, remove }

// How many bytes of blocks a link has sent. The one that has sent least goes first, so those that
// are behind catch up, and a quiet one hardly waits.
pub type Progress { bytes: Size = 0 }

pub fn Progress.new() -> Progress { Progress {} }

// However its connection ends, a link loses its place once its task lets go of this.
pub unique type Place { pub readonly ticket: Int } cleanup Turns.remove(ticket)

data Waiter { ticket: Int, progress: Progress, station: Text, memory: Size }

pub type Queue {
  waiters: List<Waiter> = [],  // These are in the order of their progress.
  furthest: Size = 0,
  last_ticket: Int = 0,
}

pub fn Queue.new() -> Queue { Queue {} }

// A link that's new or was idle doesn't count as far behind, or it could hold the others up.
pub fn Queue.add_block(edit self, progress: Progress, memory: Size) -> Progress {
  start = max(progress.bytes, @furthest - most_behind)
  bytes = Size.of(start + memory) else panic("no link sends that much")
  @furthest = max(@furthest, bytes)
  Progress { bytes }
}

pub fn Queue.join(edit self, progress: Progress, station: Str, memory: Size) -> Place {
  @last_ticket += 1
  at = @waiters.partition_point(waiter => waiter.progress.bytes <= progress.bytes)
  @waiters.insert(at, Waiter { ticket: @last_ticket, progress, station, memory })
  Place { ticket: @last_ticket }
}

pub fn Queue.is_next(self, ticket: Int) -> Bool { @next() == ticket }

// One that's paused keeps its place, and holds up nobody.
fn Queue.next(self) -> Int? {
  @waiters.first_where(waiter => not Hub.should_pause(waiter.station, waiter.memory))?.ticket
}

pub fn Queue.remove(edit self, ticket: Int) {
  @waiters.retain(waiter => waiter.ticket != ticket)
  if @next() is some(next) { turn_of(next).wake_all() }
}

// This is woken when the link ahead has had its turn. Nothing wakes it when a pause ends.
pub fn turn_of(ticket: Int) -> tasks.Notify { turn_came.derive(ticket) }
