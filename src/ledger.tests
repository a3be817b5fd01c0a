// Each line's time is its number, counting from 0.
fn Ledger.add_lines(edit self, count: Size) {
  for _ in 0..count { @add(Line(:gap(0, @made))) }
}

fn Ledger.take_times(edit self) -> List<Time> { @take_lines().map(line => line.time) }

test "a line keeps all of its item" {
  sample = Sample { time: 9_000_000_000_000_000_000, value: -2147483648 }
  reading = Reading { source: 4_999, sample }
  item: Item =
    each(:sample(reading), :late(reading), :gap(4_999, 7), :resume(0, 0), :dropped(4_999))
  expect Line(item).item() == item
}

test "a rejoin has to be between the lines confirmed and the lines sent" {
  var ledger = Ledger()
  ledger.add_lines(3)
  expect ledger.take_times() == [0, 1, 2]
  ledger.add_lines(1)
  expect ledger.confirm(2) and ledger.confirm(1) and not ledger.confirm(4)
  expect not ledger.rejoin(1) and not ledger.rejoin(4)
  expect ledger.rejoin(2) and ledger.take_times() == [2, 3]
}

test "lines that a rejoin asked for are sent, even if they're confirmed first" {
  var ledger = Ledger()
  ledger.add_lines(2 * page_size)
  for _ in 0..2 { _ = ledger.take_lines() }
  expect ledger.rejoin(page_size - 1) and ledger.confirm(2 * page_size)
  expect ledger.take_times() == [page_size - 1]
  expect ledger.take_times().size == page_size
  expect ledger.memory() == 0 and ledger.pages.is_empty()
}

type Count = Int where 0 <= it <= 1_500
type Step = add(Count) | send | confirm(back: Count) | rejoin(back: Count)
type Steps = List<Step> where it.size <= 30

test "a subscriber gets each line once, and confirmed pages are let go" (steps: Steps) {
  var ledger = Ledger(), received = 0
  for step in steps {
    match step {
      :add(count) => ledger.add_lines(count)
      :send => for time in ledger.take_times() {
        expect time == received
        received += 1
      }
      :confirm(back) => expect ledger.confirm(received - back)
      :rejoin(back) => if ledger.rejoin(received - back) { received -= back }
    }

    expect ledger.unsent() == ledger.made - received
    expect ledger.pages.size <= (ledger.made - ledger.confirmed) / page_size + 2
  }
}
