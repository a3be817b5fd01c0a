// Starts the built broker and talks to it, for the scripts in this folder. Its path is in PROGRAM,
// and a free port is in PORT.
import exec
import net
import settings
import tasks
import server/listener

pub fn port() -> net.Port { settings.port("PORT") else panic("PORT isn't set") }

pub fn command(arguments: [Text]) -> exec.Command {
  exec.any_program(Env.get("PROGRAM") else panic("PROGRAM isn't set"), arguments)
}

pub fn start(backlog_mb: Int = 256, memory: Setting? = none) -> exec.Child {
  arguments: List<Text> = ["--listen", "127.0.0.1:{port()}", "--backlog-mb", "{backlog_mb}"]
  var options = exec.Start { output: :pipe, error: :inherit }
  if memory is some(value) {
    options.settings.push(exec.EnvVar { name: "STET_MEMORY", value })
  }

  :started(server) = exec.start(command(arguments), options) else panic("the broker didn't start")
  if Exec.stream(server, :output)?.next() is none { panic("the broker didn't start") }
  server
}

pub fn stop(server: exec.Child, time_limit: Duration = 20s) {
  outcome = exec.stop(server, :term, time_limit)
  if outcome is not :exited(0) { panic("the broker didn't stop cleanly within {time_limit}") }
}

pub fn kill(server: exec.Child) { _ = exec.stop(server, :kill, 20s) }

pub data Client { socket: net.Conn, connection: listener.Connection }

pub fn Client.connect() -> Client {
  socket = net.connect("127.0.0.1", port())
  connection = listener.wrap_outgoing(socket.id(), 60s)
  Client { socket, connection }
}

pub fn Client.read_line(edit self) -> Text { @connection.read_line(256).utf8_lossy() }

pub fn Client.expect_line(edit self, expected: Str) {
  line = @read_line()
  if line != expected { panic("expected `{expected}`, but got `{line}`") }
}

pub fn Client.ask(edit self, request: Str, expected: Str) {
  @connection.send("{request}\n")
  @expect_line(expected)
}

// Sends `keep` with these words, and returns the key.
pub fn Client.keep(edit self, words: Str) -> Text {
  @connection.send("keep {words}\n")
  reply = @read_line()
  reply.strip_prefix("ok ") else panic("expected a key, but got `{reply}`")
}

pub fn keep_and_go_away(words: Str) -> Text {
  var client = Client.connect()
  client.keep(words)
}

pub fn Client.say(edit self, line: Str) {
  @connection.send("{line}\n")
  @connection.flush()
}

// What came until a connection ended. `size` counts the bytes ahead of the last line.
pub data Rest { size: Int, last_line: Text }

// Reads until the connection ends, far faster than the broker can write. If it confirms, it leaves
// out the latest line, which may be the last. It stalls for `stall` after each 128 MB.
pub fn Client.read_to_end(edit self, confirms: Bool = false, stall: Duration = 0s) -> Rest {
  var size = 0, line_count = 0, tail = List<u8>()
  loop {
    bytes = @connection.read_some(1 << 20) catch _ { break }
    if stall > 0s and (size + bytes.size) >> 27 > size >> 27 { _ = tasks.sleep(stall) }
    size += bytes.size
    tail = concat([tail.last_items(100), bytes.last_items(100)])
    if confirms {
      line_count += bytes.count(byte => byte == '\n')
      @say("got {max(line_count - 1, 0)}") catch _ { break }
    }
  }

  last_line: Text = tail.utf8_lossy().lines().last() else ""
  Rest { size: size - "{last_line}\n".size, last_line }
}

pub fn Rest.check_last_line(self, expected: Str) {
  if @last_line != expected {
    panic("a reader's last line was `{@last_line}`, and not `{expected}`")
  }
}

pub fn Rest.check(self, size: Int, last_line: Str) {
  @check_last_line(last_line)
  if @size != size {
    panic("a reader got {@size} bytes before `{last_line}`, and not {size}")
  }
}

// For a reader that missed something, and mustn't be told otherwise.
pub fn Rest.check_has_no_end(self) {
  if @last_line.starts_with("end") { panic("a stalled reader got `{@last_line}`") }
}
