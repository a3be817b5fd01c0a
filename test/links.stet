// Hundreds of stations catch up at once after an outage, each on a connection of its own.
import exec
import tasks
import ./broker { Client }

const epoch = 1_700_000_000_000_000_000
const block_size = 10_000
const round_count = 5

fn main() {
  server = broker.start(variables: [exec.EnvVar { name: "STET_MEMORY", value: "256M" }])
  names = List.filled_by(450, i => i.zero_pad(3))
  var reader = Client.connect()
  reader.ask("subscribe 600000 {names.join(" ")}", "ok")
  socket = reader.socket.id()
  ((size, last_line), _) = tasks.all(
    () => reader.read_to_end(),
    () => {
      catch_up(names)
      _ = Net.write(socket, "unsubscribe\n")
    },
  )

  samples = names.size * round_count * block_size * "sample {epoch} 000 123456\n".size
  if last_line != "end unsubscribed" or size != samples + last_line.size + 1 {
    panic("the reader got {size} bytes, to `{last_line}`")
  }

  broker.stop(server)
}

fn catch_up(names: [Text]) {
  var links = names.map(_ => Client.connect())
  for index, edit link in links { link.ask("promise {names[index]} {epoch}", "ok {epoch}") }
  values = " 123456".repeat(block_size)
  for start in epoch..epoch + round_count * block_size by block_size {
    for index, edit link in links {
      link.say(
        "block {names[index]} {start} 1{values}\npromise {names[index]} {start + block_size}"
      )
      _ = tasks.sleep(0s)
    }
  }

  for edit link in links {
    for round in 1..=round_count {
      link.expect_line("ok {block_size}")
      link.expect_line("ok {epoch + round * block_size}")
    }
  }
}
