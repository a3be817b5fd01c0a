// The lines of one kept subscription, numbered across all of its connections. It holds each until
// the subscriber has confirmed it.
must only panic explicitly

import ./backlog { Reading }
import ./feed { Item }
import ./samples { Sample, Time }

pub const line_memory = 16
pub const page_size = 1024

type Kind = sample | gap | resume | late | dropped

// An Item, packed into the memory that its sample took in a block.
pub type Line { time: Time, value: i32, source: u16, kind: Kind }

pub fn Line.new(item: Item) -> Line {
  claim result.item() == item

  match item {
    :sample(Reading { source, sample }) => pack(:sample, source, sample.time, sample.value)
    :late(Reading { source, sample }) => pack(:late, source, sample.time, sample.value)
    :gap(source, time) => pack(:gap, source, time, 0)
    :resume(source, time) => pack(:resume, source, time, 0)
    :dropped(source) => pack(:dropped, source, 0, 0)
  }
}

fn pack(kind: Kind, source: Size, time: Time, value: i32) -> Line {
  Line { time, value, source: u16.of(source) else panic("too many stations were chosen"), kind }
}

pub fn Line.item(self) -> Item {
  reading = Reading { source: @source, sample: Sample { time: @time, value: @value } }
  match @kind {
    :sample => :sample(reading)
    :late => :late(reading)
    :gap => :gap(@source, @time)
    :resume => :resume(@source, @time)
    :dropped => :dropped(@source)
  }
}

// Each count is of lines from the start of the feed.
pub type Ledger {
  pages: Map<Int, List<Line>> = Map(),  // One list would take twice the memory as it doubled.
  pub readonly made: Size = 0,
  pub readonly sent: Size = 0,      // On any connection.
  pub readonly position: Size = 0,  // How far the latest connection has got.
  pub readonly confirmed: Size = 0,
  pub readonly forgotten: Size = 0,

  // The whole feed, which only the claims read.
  pub readonly history: ProofOnly<List<Line>> = proof_only([]),
}
  claim @position <= @sent <= @made and @confirmed <= @sent and @made == @history.size
  claim @forgotten == min(@confirmed, @position)
  claim every at in @forgotten..@made {
    @pages.get(at / page_size) is some(page) and page.get(at % page_size) == @history[at]
  }

  claim (@pages.get(@made / page_size)?.size else 0) == @made % page_size
  claim every number, _ in @pages { number <= @made / page_size }

  // A line never changes, and each count only moves for its own reason.
  claim every method except [add] { @history == old @history }
  claim every method except [confirm, rejoin] { @confirmed == old @confirmed }
  claim every method except [take_lines] { @sent == old @sent }
  claim every method except [take_lines, rejoin] { @position == old @position }

pub fn Ledger.new() -> Ledger {
  claim result.made == 0

  Ledger {}
}

pub fn Ledger.add(edit self, line: Line) {
  claim @history == old @history + [line]

  @pages.get_or_insert(@made / page_size, []).push(line)
  @made = Size.of(@made + 1) else panic("no feed is that long")
  @history = proof_only(@history + [line])
}

// Returns the next lines for the latest connection, and counts them as sent.
pub fn Ledger.take_lines(edit self) -> List<Line> {
  claim result == @history[old @position..@position]
  claim result.is_empty() == (old @position == @made)
  claim @sent == max(old @sent, @position)

  if @position == @made { return [] }
  page = @pages.get(@position / page_size) else panic("a line is kept until it's been sent")
  first = @position % page_size
  count = min(@made - @position, page_size - first)
  prove (@position + count - 1) / page_size == @position / page_size
  prove page.get((@position + count - 1) % page_size) is not none
  lines = copy page[first..first + count]
  @position += count
  @sent = max(@sent, @position)
  @forgotten = forget(edit @pages, @forgotten, min(@confirmed, @position))
  lines
}

// Returns false if that many haven't been sent. Lines that the latest connection has yet to send
// again are kept even so, since the subscriber counts on getting them.
pub fn Ledger.confirm(edit self, count: Int) -> Bool {
  claim result == (count <= @sent)
  claim @confirmed == if result { max(old @confirmed, count) } else { old @confirmed }

  if count > @sent { return false }
  if count > @confirmed { @confirmed = count }
  @forgotten = forget(edit @pages, @forgotten, min(@confirmed, @position))
  true
}

// Starts a new connection after the first `count` lines, unless that's out of range.
pub fn Ledger.rejoin(edit self, count: Int) -> Bool {
  claim result == (old @confirmed <= count <= @sent)
  claim if result { @position == count and @confirmed == count } else { identical(self, old self) }

  if count < @confirmed or count > @sent { return false }
  @position = count
  @confirmed = count
  @forgotten = forget(edit @pages, @forgotten, count)
  true
}

// Frees the pages that end between these two counts, and returns the second.
fn forget(edit pages: Map<Int, List<Line>>, from: Size, to: Size) -> Size {
  for number in from / page_size..to / page_size { pages.swap_remove(number) }
  to
}

pub fn Ledger.unsent(self) -> Int { @made - @position }

pub fn Ledger.memory(self) -> Size {
  Size.of(line_memory * (@made - @forgotten)) else panic("the lines are in memory")
}
