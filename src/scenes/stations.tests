// What a station is told: promises, trimming and refusals.
import tasks
import server/scenarios
import ./helpers { send, with_broker }

with scenarios

fn nanoseconds_from_now(offset: Duration) -> Int { (Clock.now() + offset).micros() * 1000 }

test "a promise belongs to its station, and never moves back" {
  with_broker(() => {
    expect send("link", "promise A 50\npromise B 7\n") == "ok 50\nok 7\n"
    expect send("spare", "promise A 20\npromise A 60\n") == "ok 50\nok 60\n"
  })
}

test "a promise from a clock that's far ahead is refused" {
  with_broker(() => {
    soon = nanoseconds_from_now(9s)
    expect send("link", "promise A {nanoseconds_from_now(12s)}\n") == "refused future\n"
    expect send("link", "promise A {soon}\n") == "ok {soon}\n"
  })
}

test "a block is trimmed to the samples that its station hasn't sent" {
  with_broker(() => {
    expect send("link", "block A 100 10 1 2 3\n") == "ok 3\n"
    expect send("link", "block A 120 10 3 4\n") == "ok 1\n"
    expect send("link", "block B 120 10 3 4\n") == "ok 2\n"
    expect send("spare", "block A 90 10 0 1 2 3 4 5\n") == "ok 2\n"
    expect send("spare", "block A 100 5 9 9 9\n") == "ok 1\n"
  })
}

test "a block that's sent again is only trimmed where its times match to the nanosecond" {
  with_broker(() => {
    expect send("link", "block A 0 33333333 1 2 3 4\n") == "ok 4\n"
    expect send("link", "block A 66666666 33333333 3 4\n") == "ok 0\n"
    expect send("link", "block A 66666667 33333333 3 4\n") == "ok 2\n"
  })
}

test "of three links that send the same block at once, one is first" {
  with_broker(() => {
    replies =
      simulate(only: [], () => tasks.map_index(3, i => send("link-{i}", "block A 0 1 7 8\n")))
    expect replies.sorted() == ["ok 0\n", "ok 0\n", "ok 2\n"]
  })
}

test "a block that ends in the future is refused whole" {
  with_broker(() => {
    expect send("link", "block A 5 {nanoseconds_from_now(12s)} 1 2\n") == "refused future\n"
    expect send("link", "block A 5 1 1\n") == "ok 1\n"
  })
}

test "a promise clears `refused fragmented`, but can make a hole behind it too old to fill" {
  set_time_limit(120s)
  with_broker(() => {
    for first in 1..=32_768 by 1_024 {
      blocks = List.filled_by(1_024, i => "block A {10 * (first + i)} 1 7 7\n")
      expect send("link", blocks.join("")) == "ok 2\n".repeat(1_024)
    }

    expect send("link", "block A 0 1 7 7\n") == "refused fragmented\n"
    expect send("link", "promise A 400000\n") == "ok 400000\n"
    expect send("link", "block A 0 1 7 7\n") == "refused too-old 245762\n"
    expect send("link", "block A 400000 1 7 7\n") == "ok 2\n"
  })
}
