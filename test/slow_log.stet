// Runs the built server with standard error going to a file, and has strace delay each write to it.
import exec
import io
import net
import tasks
import ./support/harness {
  Client, arguments, can_trace, dial, ensure, fragment_for, free_port, largest_budget, numbers_in,
  program, sign_on, use_window, start_until_ready, stop_server, traced, with_memory,
}

const reading: List<u8> = copy "depth=142".bytes

fn main() {
  if not can_trace() { return }

  port = free_port()
  use_a_brief_window(port)
  log_each_kind_of_line(port)
  pile_up_lines(port)
  keep_up_on_an_ordinary_disk(port)
  say_why_a_start_is_refused(port)
  give_up_on_a_log_that_hangs(port)
}

// `delay` is in strace's words.
fn with_slow_log(port: net.Port, delay: Str) -> Command {
  io.save("log", "")
  traced(port, [
    "-o",
    "/dev/null",
    "-P",
    "log",
    "-e",
    "trace=write,writev",
    "-e",
    "inject=write,writev:{delay}",
  ])
}

fn logging_options(limit: Setting = "256M") -> exec.Start {
  exec.Start { ..with_memory(limit), error: :file("log", :append) }
}

// Leaves out the lines that the libraries word.
fn logged_lines() -> List<Text> {
  io.read_text("log")
    .lines()
    .filter(line => ["info: ", "warn: ", "error: "].any(level => line.starts_with(level)))
    .map(line => copy line)
}

fn ask_promptly(edit client: Client, command: Str, limit: Duration) -> Text {
  since = Clock.monotonic()
  reply = client.ask(command)
  if Clock.monotonic() - since > limit { panic("a reply waited for the log") }
  reply
}

fn use_a_brief_window(port: net.Port) {
  server = start_until_ready(with_slow_log(port, "delay_enter=500ms"), logging_options())
  var operator = dial(port + 1), ridge = sign_on(port, "ridge", [])
  ensure(ridge.ask("OFFER 1 9 fe01c405"), "OK 0")
  ensure(ridge.ask("QUEUE"), "QUEUED 1")
  ensure(ask_promptly(edit operator, "TRAIL 64 400", 100ms), "OK 1")
  ensure(ridge.line(), "WINDOW 1 64 1")
  ensure(ridge.line(), "SEND 1 1 0 9")
  ridge.connection.send(fragment_for([1, 1, 0, 9], [reading, reading]))
  ensure(ridge.line(), "COMPLETE 1")

  stop_server(server)
  ensure(logged_lines().join("\n"), """
    info: window announced window=1 budget=64 ms=400
    info: window taken site="ridge" window=1 fragments=1
    info: message reassembled site="ridge" id=1 bytes=9 fragments=1
    """)
  io.remove_tree("data")
}

// Returns the lines that `site`'s turn has to log, for a message that it has offered as 0.
fn send_reading(edit site: Client, edit operator: Client, window: Int, sent: [u8]) -> List<Text> {
  ensure(site.ask("QUEUE"), "QUEUED 1")
  completed = use_window(edit site, edit operator, [copy sent], 64)
  [
    "info: window announced window={window} budget=64 ms=60000",
    "info: window taken site=\"ridge\" window={window} fragments=1",
    if completed == 1 {
      `info: message reassembled site="ridge" id=0 bytes=9 fragments=1`
    } else {
      `warn: message discarded for a wrong checksum site="ridge" id=0`
    },
  ]
}

// Sites, operators, the journal and the listener all log, and all of it takes less than one write.
fn log_each_kind_of_line(port: net.Port) {
  server = start_until_ready(with_slow_log(port, "delay_enter=1500ms"), logging_options("32M"))
  since = Clock.monotonic()
  var operator = dial(port + 1), first = sign_on(port, "ridge", [reading])
  var wanted = send_reading(edit first, edit operator, 1, "depth=143")
  var second = sign_on(port, "ridge", [reading])
  wanted.push(`warn: connection replaced site="ridge"`)
  wanted.append(send_reading(edit second, edit operator, 2, reading))
  ensure(operator.ask("DROP ridge 0"), "OK")
  wanted.push(`info: message dropped site="ridge" id=0`)

  var crowd = List<Client>()
  loop {
    var site = dial(port)
    if site.ask("SITE site-{crowd.size}") == "ERR full" { break }
    crowd.push(site)
  }

  if Clock.monotonic() - since >= 1500ms { panic("a reply waited for the log") }
  stop_server(server)
  ensure(logged_lines().join("\n"), wanted.join("\n"))
  if not io.read_text("log").contains("\nlistener: ") { panic("the listener's line was lost") }
  io.remove_tree("data")
}

// Completes 1,000 messages in each of 40 windows, which logs 2.5 MB. Returns those lines.
fn log_a_flood(port: net.Port) -> List<Text> {
  messages = List.filled(40_000, reading)
  var operator = dial(port + 1), site = sign_on(port, "ridge", []), lines = List<Text>()
  for window in 1..=40 {
    lines.push("info: window announced window={window} budget={largest_budget} ms=60000")
    lines.push("info: window taken site=\"ridge\" window={window} fragments=1000")
    for id in (window - 1) * 1000..window * 1000 {
      site.connection.send("OFFER {id} 9 fe01c405\n")
      lines.push("info: message reassembled site=\"ridge\" id={id} bytes=9 fragments=1")
    }

    for _ in 0..1000 { ensure(site.line(), "OK 0") }
    ensure(site.ask("QUEUE"), "QUEUED 1")
    _ = use_window(edit site, edit operator, messages, largest_budget)
  }

  lines
}

// Each line is there in its place, or is counted by the line that's there instead.
fn pile_up_lines(port: net.Port) {
  server = start_until_ready(with_slow_log(port, "delay_enter=1500ms"), logging_options("24M"))
  wanted = log_a_flood(port)
  stop_server(server)

  var at = 0
  for line in logged_lines() {
    if line.strip_prefix("warn: log lines left out count=") is some(count) {
      at += numbers_in(count)[0]
    } else {
      ensure(line, wanted[at])
      at += 1
    }
  }

  ensure("{at} lines", "{wanted.size} lines")
  if logged_lines().size >= wanted.size { panic("no line was left out") }
  io.remove_tree("data")
}

fn keep_up_on_an_ordinary_disk(port: net.Port) {
  io.save("log", "")
  server = start_until_ready(exec.any_program(program(), arguments(port)), logging_options())
  wanted = log_a_flood(port)
  _ = tasks.sleep(1s)
  if logged_lines() != wanted { panic("a line is missing") }
  stop_server(server)
  io.remove_tree("data")
}

fn ensure_refused(port: net.Port, reason: Str) {
  outcome = exec.run(with_slow_log(port, "delay_enter=500ms"), logging_options(), 30s)
  if outcome.status is not :exited(1) { panic("the start wasn't refused") }
  ensure("{io.read_text("log").count(reason)} times", "1 times")
}

fn say_why_a_start_is_refused(port: net.Port) {
  io.save("data", "")
  ensure_refused(port, "error: can't use the folder data: it can't be created")
  io.remove("data")

  _taken = net.listen("127.0.0.1", port)
  ensure_refused(port, "can't listen on port {port}")
  io.remove_tree("data")
}

// Nobody reads this pipe. `stop_server` allows ten seconds.
fn give_up_on_a_log_that_hangs(port: net.Port) {
  options = exec.Start { ..with_memory("64M"), error: :pipe }
  server = start_until_ready(exec.any_program(program(), arguments(port)), options)
  _ = log_a_flood(port)
  stop_server(server)
  io.remove_tree("data")
}
