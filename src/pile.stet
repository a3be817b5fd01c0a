// How much has piled up for a kept subscriber. It grows as news comes in, and not as lines come
// out. So when a slow station releases a whole backlog at once, that ends no subscription.
import ./ledger { line_memory }

pub type Pile {
  pub readonly made: Int = 0,
  pub readonly confirmed: Int = 0,
  pub readonly memory: Int = 0,
}

pub fn Pile.new() -> Pile { Pile {} }

pub fn Pile.add_news(edit self, memory: Size) { @memory += memory }

pub fn Pile.add_line(edit self) { @made += 1 }

// Call this when every line that's ready has been made. What's still waiting hasn't piled up.
pub fn Pile.settle(edit self) { @memory = min(@memory, @unconfirmed_memory()) }

pub fn Pile.confirm(edit self, count: Size) {
  @memory = max(@memory - line_memory * (count - @confirmed), 0)
  @confirmed = count
}

pub fn Pile.is_over(self, limit: Size) -> Bool {
  // Only unconfirmed lines end a subscription, however much is waiting for slow stations.
  claim if result { 16 * (@made - @confirmed) > limit }

  min(@memory, @unconfirmed_memory()) > limit
}

fn Pile.unconfirmed_memory(self) -> Int { line_memory * (@made - @confirmed) }
