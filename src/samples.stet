// The values that stations publish.

// Nanoseconds since the start of 1970 (UTC), up to the year 2255.
pub type Time = Int where 0 <= it <= 9_000_000_000_000_000_000
