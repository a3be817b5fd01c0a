fn is_rejected(line: [u8]) -> Bool {
  _ = parse(line) catch _ { return true }
  false
}

expect parse("promise IU.ANMO.00.BHZ 25") == :promise("IU.ANMO.00.BHZ", 25)
expect parse(" promise  A\t9000000000000000000 ") == :promise("A", 9_000_000_000_000_000_000)

test "a malformed promise is rejected" {
  expect is_rejected(
    each(
      "",
      "promise",
      "promise A",
      "promise A 1 2",
      "promise A -1",
      "promise A 1.5",
      "promise A 9000000000000000001",
      "promise A 99999999999999999999",
      "promise Å 1",
    )
  )
}

test "a block's values are a step apart" {
  :block(station, block) = parse("block A 100 25 7 -2147483648 2147483647") else panic("no block")
  expect station == "A"
  expect block.samples.map(sample => sample.time) == [100, 125, 150]
  expect block.samples.map(sample => sample.value) == [7, -2147483648, 2147483647]
}

test "a malformed block is rejected" {
  expect is_rejected(
    each(
      "block A 100 25",
      "block A 100 0 1",
      "block A 100 -1 1",
      "block A 100 25 1 x",
      "block A 100 25 2147483648",
      "block A 9000000000000000000 1 1 2",
      "block A 9000000000000000000 9000000000000000000 1 2",
    )
  )
}

test "a block has at most 10,000 values" {
  expect not is_rejected("block A 0 1{" 5".repeat(10_000)}")
  expect is_rejected("block A 0 1{" 5".repeat(10_001)}")
}

expect parse("subscribe 1500 B A") == :subscribe(1.5s, ["B", "A"])
expect parse("subscribe 86400000 A") == :subscribe(24h, ["A"])

test "a malformed subscription is rejected" {
  expect is_rejected(each("subscribe 5", "subscribe A B", "subscribe -1 A", "subscribe 86400001 A"))
  expect is_rejected("subscribe 5 A B A")
}

test "a subscription has at most 5,000 stations" {
  names = List.filled_by(5_000, i => i.zero_pad(32)).join(" ")
  expect "subscribe 86400000 {names}".size <= max_line_size
  expect not is_rejected("subscribe 5 {names}")
  expect is_rejected("subscribe 5 {names} A")
}

test "a name has at most 32 bytes" {
  expect not is_rejected("promise {"n".repeat(32)} 1")
  expect is_rejected("promise {"n".repeat(33)} 1")
}

test "no line makes the parser panic" (line: List<u8>) { _ = is_rejected(line) }

expect parse("keep 86400000 1500 B A") == :keep(24h, 1.5s, ["B", "A"])
expect parse("rejoin abc123 0") == :rejoin("abc123", 0)
expect parse_kept_request(" got\t12 ") == :got(12)
expect parse_kept_request("unsubscribe") == :common(:unsubscribe)

test "a malformed keep or rejoin is rejected" {
  expect is_rejected(
    each("keep 5 5", "keep 5 A B", "keep -1 5 A", "keep 86400001 5 A", "keep 5 5 A A")
  )
  expect is_rejected(each("rejoin K", "rejoin K -1", "rejoin K x", "rejoin K 1 2", "got 1"))
}

test "a kept subscriber may only confirm, drop one station or unsubscribe" {
  line = each("", "got", "got -1", "got x", "got 1 2", "unsubscribe A", "rejoin K 0", "promise A 1")
  expect parse_kept_request(line) fails BadLine { .. }
  expect parse_kept_request(each("drop", "drop B A", "drop B*")) fails BadLine { .. }
}

expect parse_plain_request(" drop\tIU.ANMO ") == :drop("IU.ANMO")

test "a plain subscriber may only drop one station, or unsubscribe" {
  line = each("", "drop", "drop B A", "drop B*", "drop {"n".repeat(33)}", "got 1", "unsubscribe A")
  expect parse_plain_request(line) fails BadLine { .. }
}

test "a block's station and size can be told before it's parsed" {
  expect station_of_block("block A.1 100 10 1 2") == "A.1" and count_values("block A 1 1 7 8") == 2
  expect station_of_block(each("promise A 1", "block", "")) is none
}
