// The values that stations publish.

pub const last_time = 9_000_000_000_000_000_000  // This is in the year 2255.

// Nanoseconds since the start of 1970 (UTC).
pub type Time = Int where 0 <= it <= last_time

pub data Sample { time: Time, value: i32 }

// Samples from one station, oldest first. Once a block is trimmed, it may have holes or be empty.
pub type Block { pub readonly samples: List<Sample> }
  claim is_ascending(@samples)

pub spec fn is_ascending(samples: [Sample]) -> Bool {
  every j in 0..samples.size {
    every i in 0..j { samples[i].time < samples[j].time }
  }
}

pub fn Block.new(take samples: List<Sample>) -> Block {
  proved require is_ascending(samples)

  Block { samples }
}

// Roughly how many bytes it takes to keep the block waiting for a subscriber.
pub fn Block.memory(self) -> Int { memory_for(@samples.size) }

pub fn memory_for(sample_count: Size) -> Int { 16 * sample_count + 128 }

// Returns none if a sample would come after the last Time.
pub fn Block.evenly_spaced(start: Time, step: Int, values: [i32]) -> Block? {
  require step >= 1

  var samples = List<Sample>(), next: Int? = start
  for value in values {
    time = try Time.of(try next)
    samples.push(Sample { time, value })
    next = time.checked_add(step)
  }

  Block { samples }
}
