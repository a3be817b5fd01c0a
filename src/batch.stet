// A run of events for one subscriber. It's in pages, so that a long one never doubles, isn't copied
// as it's taken from the inbox, and gives its memory back as fast as a feed needs more.
must only panic explicitly

import ./hub { Event }

const page_size = 1024

pub type Batch {
  full_pages: Deque<Frozen<List<Event>>> = Deque(),
  last_page: List<Event> = [],
  pub readonly size: Size = 0,
  pub readonly block_count: Size = 0,
  pub readonly early_count: Size = 0,  // The blocks that came ahead of the broker's clock.

  // All of it in one list, which only the claims read.
  pub readonly events: ProofOnly<List<Event>> = proof_only([]),
}
  claim identical(@events, @full_pages.items().flat_map(page => page.value) + @last_page)
  claim @size == @events.size and every page in @full_pages { not page.is_empty() }
  claim @block_count == @events.count(is_block) and @early_count == @events.count(is_early)

fn is_block(event: Event) -> Bool { event.news is :block(_, _) }

fn is_early(event: Event) -> Bool {
  event.news is :block(block, arrived)
    and block.samples.last() is some(last)
    and not arrived.has_reached(last.time)
}

pub fn Batch.new() -> Batch {
  claim result.events.is_empty()

  Batch {}
}

pub fn Batch.is_empty(self) -> Bool { @size == 0 }

pub fn Batch.push(edit self, take event: Event) {
  claim identical(@events, old @events + [old event])

  @size = Size.of(@size + 1) else panic("the batch is in memory")
  @block_count += Int(is_block(event))
  @early_count += Int(is_early(event))
  @events = proof_only(@events + [event])
  @last_page.push(event)
  if @last_page.size == page_size {
    @full_pages.push_back(Frozen.of(replace(edit @last_page, [])))
  }
}

// Removes the oldest events, and returns them.
pub fn Batch.take_page(edit self) -> List<Event> {
  claim identical(result + @events, old @events)
  claim result.is_empty() == (old @events).is_empty()

  page = @full_pages.pop_front()?.into_owned() else replace(edit @last_page, [])
  @size -= page.size
  @block_count -= page.count(is_block)
  @early_count -= page.count(is_early)
  @events = proof_only(@events[page.size..])
  page
}
