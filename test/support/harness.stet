// Starts the built server, and plays its sites and operators, for the scripts in test/ and slow/.
// PROGRAM is the server's path, and PORT and the next port are free.
import crc
import exec
import io
import net
import random
import settings
import server/listener { Connection }

pub const largest_message = 65_535
pub const largest_budget = 1_000_000
pub const bulk_name: Text = "bulk".pad_end(64, 'k')

pub fn free_port() -> net.Port { settings.port("PORT") else panic("PORT isn't set") }

pub fn program() -> Setting { Env.get("PROGRAM") else panic("PROGRAM isn't set") }

pub fn arguments(port: net.Port) -> List<Text> {
  ["--listen", "127.0.0.1:{port}", "--control", "127.0.0.1:{port + 1}", "--data", "data"]
}

pub fn with_memory(limit: Setting) -> exec.Start {
  exec.Start { output: :pipe, settings: [exec.EnvVar { name: "STET_MEMORY", value: limit }] }
}

// Starts the server on the folder `data`, and returns once it's listening.
pub fn start_server(port: net.Port, memory_limit: Setting) -> exec.Child {
  start_until_ready(exec.any_program(program(), arguments(port)), with_memory(memory_limit))
}

pub fn start_until_ready(command: Command, options: exec.Start) -> exec.Child {
  try_to_start(command, options) else panic("the server didn't start")
}

// Returns none if the server exits without listening.
pub fn try_to_start(command: Command, options: exec.Start) -> exec.Child? {
  :started(server) = exec.start(command, options) else panic("the server didn't start")
  var ready = List<u8>()
  while not (ready.contains("for operators") and ready.contains("for sites")) {
    ready.extend(try Exec.stream(server, :output)?.next())
  }

  server
}

// If it returns false, it has marked the script as skipped.
pub fn can_trace() -> Bool {
  status = exec.run("strace -o /dev/null true", timeout: 10s).status catch _ { :exited(1) }
  if status is :exited(0) { return true }
  io.save(settings.path("SKIP_FILE") else panic("SKIP_FILE isn't set"), "strace can't run")
  false
}

// The command that runs the server under strace with these options.
pub fn traced(port: net.Port, options: List<Text>) -> Command {
  // With -D, the child is the server itself, and so it gets the signal to stop.
  common: List<Text> = ["-D", "-f", "--seccomp-bpf"]
  exec.any_program("strace", common + options + ["{program()}"] + arguments(port))
}

pub fn stop_server(server: exec.Child) {
  if exec.stop(server, :term, 10s) is not :exited(0) { panic("the server didn't stop cleanly") }
}

pub fn kill_server(server: exec.Child) {
  if exec.stop(server, :kill, 10s) is :exited(_) { panic("the server had stopped by itself") }
}

// Runs `work` against a server with an empty folder.
pub fn with_server<E>(port: net.Port, memory_limit: Setting, work: fn(edit Client) fails E) {
  server = start_server(port, memory_limit)
  var operator = dial(port + 1)
  work(edit operator)
  stop_server(server)
  io.remove_tree("data")
}

pub data Client { socket: net.Conn, connection: Connection }

pub fn dial(port: net.Port) -> Client {
  socket = net.connect("127.0.0.1", port)
  connection = listener.wrap_outgoing(socket.id(), 30s)
  Client { socket, connection }
}

pub fn Client.line(edit self) -> Text { @connection.read_line(256).utf8_lossy() }

pub fn Client.ask(edit self, command: Str) -> Text {
  @connection.send("{command}\n")
  @line()
}

pub fn Client.list(edit self, command: Str) -> List<Text> {
  count = numbers_in(@ask(command))[0]
  List.filled_by(count, _ => @line())
}

pub fn numbers_in(line: Str) -> List<Int> { line.words().filter_map(word => word.to_int()) }

pub fn ensure(got: Str, wanted: Str) {
  if got != wanted {
    Log.line("wanted {wanted}, but got {got}")
    panic("a wrong reply")
  }
}

// Connects a site and offers its messages. A message's id is its index.
pub fn sign_on(port: net.Port, name: Str, messages: [List<u8>]) -> Client {
  var site = dial(port)
  ensure(site.ask("SITE {name}"), "OK")
  for id, bytes in messages { site.offer(id, bytes) }

  site
}

pub fn Client.offer(edit self, id: Int, bytes: [u8], reply: Str = "OK 0") {
  ensure(@ask_offer(id, bytes), reply)
}

pub fn Client.ask_offer(edit self, id: Int, bytes: [u8]) -> Text {
  @ask("OFFER {id} {bytes.size} {Int(crc.crc32(0, bytes)).hex(8)}")
}

// Opens a window, which `site` has to get, and returns how many messages it completed.
pub fn use_window(
  edit site: Client,
  edit operator: Client,
  messages: [List<u8>],
  budget: Int,
) -> Int {
  count = fill_window(edit site, edit operator, messages, budget)
  List.filled_by(count, _ => site.line()).count(reply => reply.starts_with("COMPLETE "))
}

// Opens a window, sends the fragments that `site` is asked for, and returns how many there were.
pub fn fill_window(
  edit site: Client,
  edit operator: Client,
  messages: [List<u8>],
  budget: Int,
) -> Int {
  window = numbers_in(operator.ask("TRAIL {budget} 60000"))[0]
  announcement = site.line()
  count = numbers_in(announcement)[2]
  ensure(announcement, "WINDOW {window} {budget} {count}")

  var burst = List<u8>()
  for _ in 0..count {
    burst.extend(fragment_for(numbers_in(site.line()), messages))
  }

  if burst.size > budget { panic("the fragments overrun the window") }
  site.connection.send(burst)
  count
}

// The fragment that a SEND line with these numbers asks for.
pub fn fragment_for(send: [Int], messages: [List<u8>]) -> List<u8> {
  [id, number, offset, length] = send else panic("not a SEND line")
  payload = messages[id][offset..offset + length]
  concat([u32(id).be_bytes(), u16(number).be_bytes(), u16(length).be_bytes(), payload])
}

// Sends messages that are all of one size until ERR full, and returns how many were completed.
pub fn fill_memory(port: net.Port, edit operator: Client, messages: [List<u8>]) -> Int {
  batch_size = min(1000, largest_budget / (8 + messages[0].size))
  var site = sign_on(port, bulk_name, [])
  for id in 0..messages.size {
    if id % batch_size == 0 {
      for next in id..id + batch_size { site.offer(next, messages[next]) }
      ensure(site.ask("QUEUE"), "QUEUED 1")
      _ = fill_window(edit site, edit operator, messages, largest_budget)
    }

    reply = site.line()
    if reply == "ERR full" { return id }
    ensure(reply, "COMPLETE {id}")
  }

  panic("the memory never filled")
}

pub fn ensure_arrived(edit operator: Client, name: Str, messages: [List<u8>]) {
  for id, bytes in messages { ensure_read(edit operator, name, id, bytes) }
}

pub fn ensure_read(edit operator: Client, name: Str, id: Int, bytes: [u8]) {
  ensure(operator.ask("READ {name} {id}"), "OK {bytes.size}")
  if operator.connection.read_exact(bytes.size) != bytes { panic("a message was changed") }
  ensure(operator.line(), "")
}

pub fn noise(seed: Int, size: Int) -> List<u8> {
  var rng = random.new(u64(seed))
  List.filled_by(size, _ => u8(rng.below(256)))
}
