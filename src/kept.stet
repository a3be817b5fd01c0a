// The subscriptions that outlive their connections. A keeper (src/keeper.stet) adds each one's
// lines, and its latest connection (src/visit.stet) takes them. Like the hub, it's edited in place.
must only panic explicitly

import tasks
import ./hub { Hub, Membership }
import ./ledger { Ledger, Line, page_size }
import ./replies { Ending, Refusal }

const max_subscriptions = 1_000
const opened = tasks.Notify.new()
const lines_moved = tasks.Notify.new()
const visit_changed = tasks.Notify.new()

pub shared port Kept = Register {
  open,
  rejoin,
  is_latest,
  is_connected,
  is_ending,
  confirm,
  forget_sent_lines,
  drop_station,
  unsubscribe,
  mark_away,
  has_output,
  take_output,
  set_writing,
  next_to_start,
  add_lines,
  wants_lines,
  confirmed,
  end,
  time_left,
  forget,
}

pub data Terms { keep: Duration, patience: Duration, stations: Frozen<List<Text>> }

// One of a subscription's connections. `id` is the subscription's, and is the same in the hub.
pub data Visit { id: Int, number: Int }

pub type Output = lines(List<Line>) | last_line(ending: Ending, after: Size) | nothing

// However its connection ends, a subscriber is away once its task lets go of this.
pub unique type Presence { pub readonly visit: Visit, pub readonly stations: Frozen<List<Text>> }
  cleanup Kept.mark_away(visit)

// However its keeper ends, a subscription is forgotten once its task lets go of this.
pub unique type Charge { pub readonly id: Int, pub readonly terms: Terms } cleanup Kept.forget(id)

type Entry {
  key: Text,
  terms: Terms,
  membership: Membership,
  ledger: Ledger = Ledger(),
  ending: Ending? = none,
  latest_visit: Int = 0,
  away_since: MonotonicTime? = none,
}

fn Entry.time_left(self, now: MonotonicTime) -> Duration {
  if @away_since is some(since) { since + @terms.keep - now } else { forever }
}

pub type Register { entries: Map<Int, Entry> = Map(), unstarted: List<Int> = [] }
  // A subscription's feed only grows, and never once it has its last line.
  claim every method except [open, forget, entry] {
    every id, before in old @entries {
      @entries.get(id) is some(after)
        and after.ledger.made >= before.ledger.made
        and after.ledger.history[..before.ledger.made] == before.ledger.history
        and if before.ending is not none {
          after.ending == before.ending and after.ledger.made == before.ledger.made
        }
    }
  }

  // A connection that has been replaced stays so.
  claim every method except [open, forget, entry] {
    every id, before in old @entries {
      @entries.get(id) is some(after) and after.latest_visit >= before.latest_visit
    }
  }

pub fn Register.new() -> Register { Register {} }

pub fn Register.open(edit self, key: Str, take terms: Terms) -> Presence fails Refusal {
  if @entries.size >= max_subscriptions or not Hub.has_room_to_keep() { fail Refusal.full }
  membership = Hub.subscribe(terms.stations)
  id = membership.id
  @entries[id] = Entry { key, terms, membership }
  @report(id)
  @unstarted.push(id)
  opened.wake_all()
  Presence { visit: Visit { id, number: 0 }, stations: terms.stations }
}

pub fn Register.rejoin(edit self, key: Str, count: Int) -> Presence fails Refusal {
  // The key's feed goes on after `count` lines, on a connection that replaces all the others.
  claim if succeeds {
    (old @entries).get(result.visit.id) is some(before)
      and before.key == key
      and before.ledger.confirmed <= count <= before.ledger.sent
      and result.visit.number > before.latest_visit
      and @is_connected(result.visit)
      and @entry(result.visit.id).ledger.position == count
  }

  claim if fails { @has_same_entries(old self) }

  id = @find(key) else fail Refusal.unknown
  edit entry = @entry(id)
  if entry.time_left(Clock.monotonic()) <= 0s or Hub.is_evicted(id) { fail Refusal.unknown }
  if not entry.ledger.rejoin(count) {
    fail Refusal.out_of_range(entry.ledger.confirmed, entry.ledger.sent)
  }

  entry.latest_visit += 1
  entry.away_since = none
  stations = entry.terms.stations
  visit = Visit { id, number: entry.latest_visit }
  @report(id)
  announce_visit(id)
  Presence { visit, stations }
}

spec fn Register.has_same_entries(self, earlier: Register) -> Bool {
  every id, before in earlier.entries {
    @entries.get(id) is some(after) and identical(after, before)
  }
}

fn Register.find(self, key: Str) -> Int? {
  claim if result is some(id) { @entries.get(id) is some(entry) and entry.key == key }
  claim if result is none {
    every _, entry in @entries { entry.key != key }
  }

  for id, entry in @entries {
    if entry.key == key { return id }
  }

  none
}

// Nothing counts from any other connection.
pub fn Register.is_latest(self, visit: Visit) -> Bool {
  @entries.get(visit.id) is some(entry) and entry.latest_visit == visit.number
}

pub fn Register.is_connected(self, visit: Visit) -> Bool {
  @is_latest(visit) and @entry(visit.id).away_since is none
}

pub fn Register.is_ending(self, visit: Visit) -> Bool {
  @is_connected(visit) and Hub.is_ending(visit.id)
}

// Returns false if that many lines haven't been sent.
pub fn Register.confirm(edit self, visit: Visit, count: Int) -> Bool {
  claim if not (old self).is_latest(visit) { identical(self, old self) }

  if not @is_latest(visit) { return true }
  were_sent = @entry(visit.id).ledger.confirm(count)
  @report(visit.id)
  were_sent
}

// This is for a shutdown, when nobody can rejoin.
pub fn Register.forget_sent_lines(edit self, visit: Visit) {
  if @is_latest(visit) { _ = @confirm(visit, @entry(visit.id).ledger.sent) }
}

pub fn Register.drop_station(edit self, visit: Visit, name: Str) {
  claim if not (old self).is_latest(visit) { Hub.drop_station never called }

  if @is_connected(visit) { Hub.drop_station(visit.id, name) }
}

pub fn Register.unsubscribe(edit self, visit: Visit) {
  claim if not (old self).is_latest(visit) { Hub.stop_news never called }

  if @is_connected(visit) { Hub.stop_news(visit.id) }
}

pub fn Register.mark_away(edit self, visit: Visit) {
  claim if not (old self).is_latest(visit) { identical(self, old self) }

  if not @is_connected(visit) { return }
  @entry(visit.id).away_since = Clock.monotonic()
  @report(visit.id)
  announce_visit(visit.id)
}

pub fn Register.has_output(self, visit: Visit) -> Bool {
  if not @is_connected(visit) { return false }
  entry = @entry(visit.id)
  entry.ledger.unsent() > 0 or entry.ending is not none
}

pub fn Register.take_output(edit self, visit: Visit) -> Output {
  // A connection gets the lines that follow its last ones, and the last line only after them all.
  claim match result {
    :lines(lines) => {
      ledger = @entry(visit.id).ledger
      lines == ledger.history[(old self).entry(visit.id).ledger.position..ledger.position]
    }
    :last_line(ending, count) => {
      entry = (old self).entry(visit.id)
      entry.ending == ending and entry.ledger.position == count and entry.ledger.made == count
    }
    :nothing => not (old self).has_output(visit)
  }

  claim if not (old self).is_latest(visit) { result is :nothing and identical(self, old self) }

  if not @is_connected(visit) { return :nothing }
  edit entry = @entry(visit.id)
  lines = entry.ledger.take_lines()
  if lines.is_empty() {
    ending = entry.ending else return :nothing
    return :last_line(ending, entry.ledger.made)
  }

  @report(visit.id)
  lines_moved.derive(visit.id).wake_all()
  :lines(lines)
}

pub fn Register.set_writing(edit self, visit: Visit, is_writing: Bool) {
  if @is_latest(visit) { Hub.set_writing(visit.id, is_writing) }
}

pub fn Register.next_to_start(edit self) -> Charge? {
  id = try @unstarted.pop()
  Charge { id, terms: @entry(id).terms }
}

pub fn Register.add_lines(edit self, id: Int, lines: [Line]) {
  claim @entry(id).ledger.history == (old self).entry(id).ledger.history + lines

  edit entry = @entry(id)
  if entry.ending is not none { panic("nothing comes after the last line") }
  for line in lines { entry.ledger.add(line) }
  @report(id)
  lines_moved.derive(id).wake_all()
}

// Lines take memory of their own, where blocks are shared, so few are made before they can be sent.
pub fn Register.wants_lines(self, id: Int) -> Bool { @entry(id).ledger.unsent() < page_size }

pub fn Register.confirmed(self, id: Int) -> Size { @entry(id).ledger.confirmed }

pub fn Register.end(edit self, id: Int, ending: Ending) {
  edit entry = @entry(id)
  if entry.ending is not none { panic("a subscription only ends once") }
  entry.ending = ending
  lines_moved.derive(id).wake_all()
}

pub fn Register.time_left(self, id: Int) -> Duration { @entry(id).time_left(Clock.monotonic()) }

pub fn Register.forget(edit self, id: Int) {
  _ = @entries.swap_remove(id)
  announce_visit(id)
}

fn Register.entry(self, id: Int) -> edit Entry {
  @entries.get(id) else panic("a subscription stays while its keeper has its Charge")
}

fn Register.report(self, id: Int) {
  entry = @entry(id)
  Hub.set_kept(id, entry.away_since is not none, entry.ledger.memory())
}

fn announce_visit(id: Int) {
  visit_changed.derive(id).wake_all()
  lines_moved.derive(id).wake_all()
}

// This is woken when the subscriber goes away or rejoins, or is forgotten.
pub fn visit_news(id: Int) -> tasks.Notify { visit_changed.derive(id) }

// So is this, and also when lines are added or taken.
pub fn line_news(id: Int) -> tasks.Notify { lines_moved.derive(id) }

pub fn wait_for_new_subscription() -> tasks.Next<Charge> {
  opened.wait_for_item(() => Kept.next_to_start())
}
