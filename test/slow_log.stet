// Runs the built server with standard error going to a file, and has strace delay each write to it.
import exec
import io
import net
import ./support/harness {
  Client, can_trace, dial, ensure, fragment_for, free_port, sign_on, start_until_ready, stop_server,
  traced, with_memory,
}

const reading: List<u8> = copy "depth=142".bytes

fn main() {
  if not can_trace() { return }

  port = free_port()
  use_a_brief_window(port)
}

// `delay` is in strace's words.
fn with_slow_log(port: net.Port, delay: Str) -> Command {
  io.save("log", "")
  traced(port, [
    "-o",
    "/dev/null",
    "-P",
    "log",
    "-e",
    "trace=write,writev",
    "-e",
    "inject=write,writev:{delay}",
  ])
}

fn logging_options() -> exec.Start {
  exec.Start { ..with_memory("64M"), error: :file("log", :append) }
}

// Leaves out the lines that the libraries word.
fn logged_lines() -> List<Text> {
  io.read_text("log")
    .lines()
    .filter(line => ["info: ", "warn: ", "error: "].any(level => line.starts_with(level)))
    .map(line => copy line)
}

fn ask_promptly(edit client: Client, command: Str, limit: Duration) -> Text {
  since = Clock.monotonic()
  reply = client.ask(command)
  if Clock.monotonic() - since > limit { panic("a reply waited for the log") }
  reply
}

fn use_a_brief_window(port: net.Port) {
  server = start_until_ready(with_slow_log(port, "delay_enter=500ms"), logging_options())
  var operator = dial(port + 1), ridge = sign_on(port, "ridge", [])
  ensure(ridge.ask("OFFER 1 9 fe01c405"), "OK 0")
  ensure(ridge.ask("QUEUE"), "QUEUED 1")
  ensure(ask_promptly(edit operator, "TRAIL 64 400", 100ms), "OK 1")
  ensure(ridge.line(), "WINDOW 1 64 1")
  ensure(ridge.line(), "SEND 1 1 0 9")
  ridge.connection.send(fragment_for([1, 1, 0, 9], [reading, reading]))
  ensure(ridge.line(), "COMPLETE 1")

  stop_server(server)
  ensure(logged_lines().join("\n"), """
    info: window announced window=1 budget=64 ms=400
    info: window taken site="ridge" window=1 fragments=1
    info: message reassembled site="ridge" id=1 bytes=9 fragments=1
    """)
  io.remove_tree("data")
}
