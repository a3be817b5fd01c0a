// Works out which samples a subscriber has waited long enough for. Once a block has waited its full
// time it has to be sent, and so does every older sample, however lately that arrived.
import ./samples { Time, last_time }

// At `due`, the wait ends for all samples up to and including `through`.
data Deadline { due: MonotonicTime, through: Time }

pub type Patience {
  limit: Duration,
  deadlines: Deque<Deadline> = Deque(),  // Ascending by both fields.
  ended_through: Time? = none,
}

pub fn Patience.new(limit: Duration) -> Patience { Patience { limit } }

// Starts the wait for a block that ends at `through`. Call it in order of arrival.
pub fn Patience.start(edit self, through: Time, arrived: MonotonicTime) {
  if @has_run_out_for(through) { return }
  if @deadlines.last() is some(earlier) and earlier.through >= through { return }
  @deadlines.push_back(Deadline { due: arrived + @limit, through })
}

// Ends the waits that are due, and drops those for samples that the feed has moved past.
pub fn Patience.advance(edit self, now: MonotonicTime, position: Time) {
  while @deadlines.first() is some(first) and (first.due <= now or first.through < position) {
    @ended_through = first.through
    @deadlines.pop_front()
  }
}

pub fn Patience.end_all(edit self) {
  claim every time: Time { @has_run_out_for(time) }

  @ended_through = last_time
  @deadlines.clear()
}

pub fn Patience.has_run_out_for(self, time: Time) -> Bool {
  @ended_through is some(through) and time <= through
}

pub fn Patience.next_deadline(self) -> MonotonicTime? { @deadlines.first()?.due }
