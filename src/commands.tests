fn is_rejected(line: [u8]) -> Bool {
  _ = parse(line) catch _ { return true }
  false
}

expect parse("promise IU.ANMO.00.BHZ 25") == :promise("IU.ANMO.00.BHZ", 25)
expect parse(" promise  A\t9000000000000000000 ") == :promise("A", 9_000_000_000_000_000_000)

test "a malformed promise is rejected" {
  expect is_rejected(
    each(
      "",
      "promise",
      "promise A",
      "promise A 1 2",
      "promise A -1",
      "promise A 1.5",
      "promise A 9000000000000000001",
      "promise A 99999999999999999999",
      "promise Å 1",
    )
  )
}

test "a name has at most 32 bytes" {
  expect not is_rejected("promise {"n".repeat(32)} 1")
  expect is_rejected("promise {"n".repeat(33)} 1")
}

test "no line makes the parser panic" (line: List<u8>) { _ = is_rejected(line) }
