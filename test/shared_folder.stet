// Runs the built server in a folder where someone keeps files of their own.
import exec
import file_details
import io
import net
import tasks
import ./support/harness {
  can_trace, dial, ensure, free_port, kill_server, noise, sign_on, start_server, start_until_ready,
  stop_server, traced, use_window, with_memory,
}

type Kind = file | folder | link

fn main() {
  port = free_port()
  if can_trace() { change_only_its_own_names(port) }
  for kind in Kind.all { leave_a_probe_alone(port, kind) }
}

fn complete_a_message(port: net.Port) {
  messages: List<List<u8>> = [noise(0, 9)]
  var operator = dial(port + 1), site = sign_on(port, "ridge", messages)
  ensure(site.ask("QUEUE"), "QUEUED 1")
  ensure("{use_window(edit site, edit operator, messages, 64)} complete", "1 complete")
}

fn leave_a_probe_alone(port: net.Port, kind: Kind) {
  io.make_folders(if kind is :folder { "data/probe" } else { "data" })
  file: Path = match kind {
    :file => "data/probe"
    :folder => "data/probe/inner"
    :link => "elsewhere"
  }

  io.save(file, "offset=1.5")
  if kind is :link { file_details.make_symlink("../elsewhere", "data/probe") }

  first = start_server(port, "64M")
  complete_a_message(port)
  kill_server(first)
  stop_server(start_server(port, "64M"))

  ensure(io.read_text(file), "offset=1.5")
  if kind is :link {
    ensure(file_details.link_target("data/probe").utf8_lossy(), "../elsewhere")
  }

  ensure(io.list_names("data").filter(name => not name.starts_with("messages.")).join(","), "probe")
  io.remove_tree("data")
}

// Each call that names a file and succeeds is added to the file `calls`.
fn start_watched(port: net.Port) -> exec.Child {
  start_until_ready(
    traced(port, ["-z", "-A", "-o", "calls", "-e", "trace=%file"]),
    with_memory("64M"),
  )
}

// The names that a line of strace's shows being created, changed or removed.
fn changed_names(call: Str) -> List<Text> {
  function = (call.cut(' ').1 else "").trim().cut('(').0
  is_harmless = if function.starts_with("open") {
    not ["O_CREAT", "O_TRUNC", "O_RDWR", "O_WRONLY"].any(flag => call.contains(flag))
  } else {
    ["stat", "access", "readlink", "execve", "getcwd"].any(word => function.contains(word))
  }

  // The runtime opens its own standard output again.
  if is_harmless or call.contains("/proc/self/fd/") { return [] }
  parts = call.split('"').list()
  List.filled_by(parts.size / 2, i => copy parts[2 * i + 1].split('/').list().last() else "")
}

// A name that's only there for a moment counts too, since it could have been someone else's.
fn change_only_its_own_names(port: net.Port) {
  io.make_folders("data")
  first = start_watched(port)
  var operator = dial(port + 1), garbler = sign_on(port, "garbler", [])
  while (io.stat("data/messages.1")?.size else 0) < 1000 {
    garbler.offer(0, noise(1, 60_000))
    ensure(garbler.ask("QUEUE"), "QUEUED 1")
    _ = use_window(edit garbler, edit operator, [noise(2, 60_000)], 60_008)
  }

  complete_a_message(port)
  kill_server(first)

  // The next start finds a damaged last write, and the one after that follows a clean stop.
  for half in [0, 1] {
    log: Path = "data/messages.{half}"
    if io.read(log).find_bytes(noise(0, 9)[..4]) is some(at) {
      io.open_to_write(log).write_at(at, "?")
    }
  }

  second = start_watched(port)
  complete_a_message(port)
  stop_server(second)
  stop_server(start_watched(port))
  _ = tasks.sleep(200ms)  // strace outlives the server by a moment.
  names = Set.of(io.read_text("calls").lines().flat_map(call => changed_names(call)))
  ensure(names.keys().filter(name => not name.starts_with("messages.")).join(" "), "")
  unseen = ["0", "1", "end", "torn"].filter(ending => not names.has("messages.{ending}"))
  ensure("{unseen.join(" ")} unseen", " unseen")
  io.remove_tree("data")
}
