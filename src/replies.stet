// The words that the broker sends, other than a command's `ok`.
import server/listener
import ./backlog { Reading }
import ./feed { Item }
import ./samples { Time }

// Why a command had no effect. Its connection stays open.
pub type Refusal =
  | in_the_future
  | forgotten(horizon: Time)
  | too_fragmented
  | full
  | unknown
  | out_of_range(low: Int, high: Int)

pub fn Refusal.line(self) -> Text {
  match self {
    :in_the_future => "refused future\n"
    :forgotten(horizon) => "refused too-old {horizon}\n"
    :too_fragmented => "refused fragmented\n"
    :full => "refused full\n"
    :unknown => "refused unknown\n"
    :out_of_range(low, high) => "refused range {low} {high}\n"
  }
}

// The last line of a feed, whether it's plain or kept.
pub table Ending | line: Str {
  unsubscribed   | "end unsubscribed\n"
  shutdown       | "end shutdown\n"
  fell_behind    | "error fell too far behind\n"
}

pub fn add_line(edit lines: Text, item: Item, stations: [Text]) {
  match item {
    :sample(Reading { source, sample }) => {
      lines.add("sample {sample.time} {stations[source]} {sample.value}\n")
    }
    :late(Reading { source, sample }) => {
      lines.add("late {sample.time} {stations[source]} {sample.value}\n")
    }
    :gap(source, time) => lines.add("gap {time} {stations[source]}\n")
    :resume(source, time) => lines.add("resume {time} {stations[source]}\n")
    :dropped(source) => lines.add("dropped {stations[source]}\n")
  }
}

pub fn error(problem: Str) -> Text { "error {problem}\n" }

// Returns none if there's nobody to tell.
pub fn goodbye(reason: listener.EndReason) -> Text? {
  match reason {
    :full => error("the broker is full")
    :idle => error("silent for too long")
    :too_long => error("the line is too long")
    :draining => error("shutting down")
    :stopped(_) | :closed | :aborted => none
  }
}
