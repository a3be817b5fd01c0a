// A kept subscriber drops the silent station that it and another were waiting for, in limited
// memory. The other's feed has to be just what it would have been.
import exec
import ./broker { Client }

const block_size = 10_000
const epoch = 1_700_000_000_000_000_000

fn main() {
  server = broker.start(variables: [exec.EnvVar { name: "STET_MEMORY", value: "256M" }])
  var dropper = Client.connect(), other = Client.connect(), link = Client.connect()
  _ = dropper.keep("60000 600000 A DEAD")
  other.ask("subscribe 600000 A DEAD", "ok")
  values = " 7".repeat(block_size)
  end = epoch + 600 * block_size
  for start in epoch..end by block_size { link.ask("block A {start} 1{values}", "ok {block_size}") }
  link.ask("promise A {end}", "ok {end}")
  dropper.say("drop DEAD\nunsubscribe")
  (size, last_line) = dropper.read_to_end()
  whole = "dropped DEAD\nend unsubscribed\n".size + (end - epoch) * "sample {epoch} A 7\n".size
  if last_line.starts_with("end") and size != whole { panic("`end` came after {size} bytes") }
  if Net.peek(other.socket) is not :quiet { panic("the other got `{other.read_line()}`") }
  link.ask("block DEAD {epoch} 1{values}", "ok {block_size}")
  link.ask("promise DEAD {end}", "ok {end}")
  other.say("unsubscribe")
  for time in epoch..end {
    other.expect_line("sample {time} A 7")
    if time < epoch + block_size { other.expect_line("sample {time} DEAD 7") }
  }

  other.expect_line("end unsubscribed")
  broker.stop(server)
}
