// Has the hub make room in memory, and holds a link back until there's room for what it sends.
import tasks
import server/listener
import ./hub { Hub }
import ./memory { Memory }

const retry_interval = 5ms

// A shutdown takes nothing more in, so it needs no room, and a pause ends with it.
pub fn make_room() {
  // During a shutdown, no subscriber is evicted to make room.
  claim before Hub.make_room(_) { last listener.is_draining returned false }

  if listener.is_draining() { fail listener.EndReason.draining }
  Hub.make_room(Memory.measure())
}

pub fn pause_while_overloaded(station: Str, memory: Size) {
  wait_while(() => Hub.should_pause(station, memory))
}

// Keeps making room while the link has to wait. Nothing says when there's enough, so it asks again
// at intervals, or sooner if it's woken.
pub fn wait_while(has_to_wait: fn() -> Bool, woken_by: tasks.Notify? = none) {
  while has_to_wait() {
    end = if woken_by is some(key) { key.wait(retry_interval) } else { tasks.sleep(retry_interval) }
    if end is :canceled { return }
    make_room()
  }
}
