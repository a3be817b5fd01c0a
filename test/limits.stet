// How many connections the broker serves, and how it exits if it can't start.
import exec
import tasks
import ./broker { Client }

fn main() {
  expect_exit([], code: 2)
  address = "127.0.0.1:{broker.port()}"
  expect_exit(["--listen", address, "--backlog-mb", "0"], code: 2)
  server = broker.start(memory: "256M")
  expect_exit(["--listen", address], code: 1)
  fill_every_slot()
  broker.stop(server)
}

fn expect_exit(arguments: [Text], code: Int) {
  outcome = exec.run(broker.command(arguments), timeout: 1m)
  if outcome.code() != code {
    panic("with {arguments}, the broker exited with {outcome.code()}")
  }
}

fn fill_every_slot() {
  var links = List.filled_by(512, _ => Client.connect())
  for edit link in links { link.ask("promise A 1", "ok 1") }
  var extra = Client.connect()
  extra.expect_line("error the broker is full")
  _ = links.pop()
  _ = tasks.sleep(1s)
  var next = Client.connect()
  next.ask("promise A 2", "ok 2")
}
