// Parses the lines that clients send.
import ./samples { Block, Time }

pub const max_line_size = 256 << 10
const max_name_size = 32
pub const max_block_size = 10_000
const max_chosen_stations = 5_000
const max_duration = 24h

pub type Command =
  | block(station: Text, block: Block)
  | promise(station: Text, time: Time)
  | subscribe(patience: Duration, stations: List<Text>)
  | keep(keep: Duration, patience: Duration, stations: List<Text>)
  | rejoin(key: Text, count: Int)

// What any subscriber may send.
pub type Request = drop(station: Text) | unsubscribe

// The subscriber of a kept subscription may confirm lines as well.
pub type KeptRequest = got(count: Int) | common(Request)

// `problem` is sent to the client, so it never quotes the line.
pub data BadLine { problem: Text }

pub fn parse(line: [u8]) -> Command fails BadLine {
  words = words_of(line)
  match words {
    ["block", station, start, step, _, ..] => {
      :block(parse_name(station), parse_block(start, step, words[4..]))
    }
    ["block", ..] => fail BadLine { problem: "expected: block STATION START STEP VALUE..." }
    ["promise", station, time] => :promise(parse_name(station), parse_time(time))
    ["promise", ..] => fail BadLine { problem: "expected: promise STATION TIME" }
    ["subscribe", patience, _, ..] => {
      :subscribe(parse_duration(patience, "patience"), parse_names(words[2..]))
    }
    ["subscribe", ..] => fail BadLine { problem: "expected: subscribe PATIENCE_MS STATION..." }
    ["keep", keep, patience, _, ..] => {
      :keep(
        parse_duration(keep, "the time to keep"),
        parse_duration(patience, "patience"),
        parse_names(words[3..]),
      )
    }
    ["keep", ..] => fail BadLine { problem: "expected: keep KEEP_MS PATIENCE_MS STATION..." }
    ["rejoin", key, count] => :rejoin(key, parse_count(count))
    ["rejoin", ..] => fail BadLine { problem: "expected: rejoin KEY N" }
    else => fail BadLine { problem: "unknown command" }
  }
}

// The station, if this is the start of a block's line.
pub fn station_of_block(start: [u8]) -> Text? {
  var words = start.words()
  if (try words.next()) != "block" { return none }
  try (try words.next()).utf8()
}

// The most values that a block's line can have. That's how many it has, unless it has extra spaces.
pub fn count_values(line: [u8]) -> Size {
  (line.count(byte => byte <= ' ') - 3).clamp(0, max_block_size)
}

// Unlike any other client, a plain subscriber isn't told that its line has to be UTF-8. It gets the
// error for the word that has the bad bytes.
pub fn parse_plain_request(line: [u8]) -> Request fails BadLine {
  text = line.utf8_lossy()
  parse_request(text.words().list(), expected: "unsubscribe")
}

pub fn parse_kept_request(line: [u8]) -> KeptRequest fails BadLine {
  words = words_of(line)
  if words is ["got", count] { return :got(parse_count(count)) }
  :common(parse_request(words, expected: "got N, or unsubscribe"))
}

fn parse_request(words: [Str], expected: Str) -> Request fails BadLine {
  match words {
    ["drop", station] => :drop(parse_name(station))
    ["drop", ..] => fail BadLine { problem: "expected: drop STATION" }
    ["unsubscribe"] => :unsubscribe
    else => fail BadLine { problem: "expected: {expected}" }
  }
}

fn words_of(line: [u8]) -> List<Str> fails BadLine {
  text = line.utf8() else fail BadLine { problem: "a line has to be UTF-8" }
  text.words().list()
}

fn parse_block(start: Str, step: Str, values: [Str]) -> Block fails BadLine {
  if values.size > max_block_size {
    fail BadLine { problem: "a block has at most {max_block_size} values" }
  }

  spacing = parse_time(step)
  if spacing == 0 { fail BadLine { problem: "a block's step is at least 1" } }
  Block.evenly_spaced(parse_time(start), spacing, values.map(parse_value))
    else fail BadLine { problem: "the block ends after 9e18" }
}

fn parse_value(word: Str) -> i32 fails BadLine {
  if word.to_int() is some(number) and i32.of(number) is some(value) { return value }
  fail BadLine { problem: "a value is a signed 32-bit integer" }
}

fn parse_duration(word: Str, name: Str) -> Duration fails BadLine {
  if word.to_int() is some(ms) and 0 <= ms <= max_duration.ms() { return Duration.from_ms(ms) }
  fail BadLine { problem: "{name} is 0 to {max_duration.ms()} milliseconds" }
}

fn parse_count(word: Str) -> Int fails BadLine {
  if word.to_int() is some(count) and count >= 0 { return count }
  fail BadLine { problem: "a count of lines is a whole number, in digits" }
}

fn parse_names(words: [Str]) -> List<Text> fails BadLine {
  if words.size > max_chosen_stations {
    fail BadLine { problem: "a subscription has at most {max_chosen_stations} stations" }
  }

  names = words.map(parse_name)
  if Set.of(names).size < names.size { fail BadLine { problem: "a station is listed twice" } }
  names
}

fn parse_name(word: Str) -> Text fails BadLine {
  if word.size > max_name_size or not word.bytes.all(is_name_byte) {
    fail BadLine { problem: "a station's name is 1 to {max_name_size} of A-Z a-z 0-9 . _ -" }
  }

  word
}

fn is_name_byte(byte: u8) -> Bool { byte is 'A'..='Z' | 'a'..='z' | '0'..='9' | '.' | '_' | '-' }

fn parse_time(word: Str) -> Time fails BadLine {
  if word.to_int() is some(number) and Time.of(number) is some(time) { return time }
  fail BadLine { problem: "a time is 0 to 9e18 nanoseconds, in digits" }
}
