// The words that the broker sends, other than a command's `ok`.
import server/listener
import ./samples { Time }

// Why a command had no effect. Its connection stays open.
pub type Refusal =
  | in_the_future
  | forgotten(horizon: Time)
  | too_fragmented
  | full
  | unknown
  | out_of_range(low: Int, high: Int)

pub fn Refusal.line(self) -> Text {
  match self {
    :in_the_future => "refused future\n"
    :forgotten(horizon) => "refused too-old {horizon}\n"
    :too_fragmented => "refused fragmented\n"
    :full => "refused full\n"
    :unknown => "refused unknown\n"
    :out_of_range(low, high) => "refused range {low} {high}\n"
  }
}

pub fn error(problem: Str) -> Text { "error {problem}\n" }

// Returns none if there's nobody to tell.
pub fn goodbye(reason: listener.EndReason) -> Text? {
  match reason {
    :full => error("the broker is full")
    :idle => error("silent for too long")
    :too_long => error("the line is too long")
    :draining => error("shutting down")
    :stopped(_) | :closed | :aborted => none
  }
}
