// Five million samples that wait for a silent station, for the scripts that try a long stop.
import tasks
import ./broker { Client }
import ./stream { Stream, block_size }

const block_count = 500
const sample_count = block_count * block_size

pub fn subscribe() -> Client {
  var reader = Client.connect()
  reader.ask("subscribe 600000 A SLOW", "ok")
  reader
}

pub fn fill_backlogs() {
  Stream { start: 0 }.publish(block_count, promising: :at_the_end)
}

// Reads at a steady pace, and fails if the connection ends first.
pub fn expect_everything(edit reader: Client, over: Duration) {
  began = Clock.monotonic()
  reader.expect_line("gap 0 SLOW")
  for time in 0..sample_count {
    if time % 1_000 == 0 {
      _ = tasks.sleep(began + over * time / sample_count - Clock.monotonic())
    }

    reader.expect_line("sample {time} A 7")
  }

  reader.expect_line("end shutdown")
}
