// Parses the lines that clients send.
import ./samples { Time }

pub const max_line_size = 256 << 10
const max_name_size = 32

pub type Command = promise(station: Text, time: Time)

// `problem` is sent to the client, so it never quotes the line.
pub data BadLine { problem: Text }

pub fn parse(line: [u8]) -> Command fails BadLine {
  text = line.utf8() else fail BadLine { problem: "a line has to be UTF-8" }
  match text.words().list() {
    ["promise", station, time] => :promise(parse_name(station), parse_time(time))
    ["promise", ..] => fail BadLine { problem: "expected: promise STATION TIME" }
    else => fail BadLine { problem: "unknown command" }
  }
}

fn parse_name(word: Str) -> Text fails BadLine {
  if word.size > max_name_size or not word.bytes.all(is_name_byte) {
    fail BadLine { problem: "a station's name is 1 to {max_name_size} of A-Z a-z 0-9 . _ -" }
  }

  word
}

fn is_name_byte(byte: u8) -> Bool { byte is 'A'..='Z' | 'a'..='z' | '0'..='9' | '.' | '_' | '-' }

fn parse_time(word: Str) -> Time fails BadLine {
  if word.to_int() is some(number) and Time.of(number) is some(time) { return time }
  fail BadLine { problem: "a time is 0 to 9e18 nanoseconds, in digits" }
}
