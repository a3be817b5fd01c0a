// What a subscriber gets when its stations keep their promises.
import tasks
import server/scenarios { close }
import ./helpers { receive, send, with_broker }

with scenarios

test "a subscriber gets its stations' samples in time order, and overlaps only once" {
  with_broker(() => {
    expect send("reader", "subscribe 60000 A B\n") == "ok\n"
    _ = send("b", "block B 105 10 -1 -2\npromise B 120\n")
    _ = send("a", "block A 100 10 1 2\nblock A 110 10 9 3\n")
    expect receive("reader") == ""
    _ = send("a", "promise A 130\n")
    expect receive("reader") == "sample 100 A 1\nsample 105 B -1\nsample 110 A 2\nsample 115 B -2\n"
  })
}

test "a new subscriber gets earlier promises, but no earlier samples" {
  with_broker(() => {
    _ = send("link", "block A 10 10 1\npromise B 500\n")
    _ = send("reader", "subscribe 60000 A B\n")
    _ = send("link", "block A 10 10 1 2\npromise A 30\n")
    expect receive("reader") == "sample 20 A 2\n"
  })
}

test "a subscriber that disconnects doesn't disturb the others" {
  with_broker(() => {
    for reader in ["first", "second"] { _ = send(reader, "subscribe 60000 A\n") }
    _ = send("link", "block A 10 10 1\n")
    close("first")
    _ = send("third", "subscribe 60000 A\n")
    _ = send("link", "block A 20 10 2\npromise A 30\n")
    expect receive("second") == "sample 10 A 1\nsample 20 A 2\n"
    expect receive("third") == "sample 20 A 2\n"
  })
}

test "links that publish overlapping blocks at once give every subscriber the same feed" {
  links = [
    "block A 10 20 1 3\npromise A 31\n",
    "block A 10 20 1\nblock A 30 20 3\npromise A 50\n",
    "block B 20 20 2\nblock B 20 20 2\npromise B 40\n",
  ]

  with_broker(() => {
    for reader in ["one", "two"] { _ = send(reader, "subscribe 60000 A B\n") }
    _ = simulate(only: [], () => tasks.map_index(3, i => send("link-{i}", links[i])))
    for reader in ["one", "two"] {
      expect receive(reader) == "sample 10 A 1\nsample 20 B 2\nsample 30 A 3\n"
    }
  })
}
