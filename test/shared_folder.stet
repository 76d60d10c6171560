// Runs the built server in a folder where someone keeps files of their own.
import file_details
import io
import net
import ./support/harness {
  dial, ensure, free_port, kill_server, noise, sign_on, start_server, stop_server, use_window,
}

type Kind = file | folder | link

fn main() {
  port = free_port()
  for kind in Kind.all { leave_a_probe_alone(port, kind) }
}

fn complete_a_message(port: net.Port) {
  messages: List<List<u8>> = [noise(0, 9)]
  var operator = dial(port + 1), site = sign_on(port, "ridge", messages)
  ensure(site.ask("QUEUE"), "QUEUED 1")
  ensure("{use_window(edit site, edit operator, messages, 64)} complete", "1 complete")
}

fn leave_a_probe_alone(port: net.Port, kind: Kind) {
  io.make_folders(if kind is :folder { "data/probe" } else { "data" })
  file: Path = match kind {
    :file => "data/probe"
    :folder => "data/probe/inner"
    :link => "elsewhere"
  }

  io.save(file, "offset=1.5")
  if kind is :link { file_details.make_symlink("../elsewhere", "data/probe") }

  first = start_server(port, "64M")
  complete_a_message(port)
  kill_server(first)
  stop_server(start_server(port, "64M"))

  ensure(io.read_text(file), "offset=1.5")
  if kind is :link {
    ensure(file_details.link_target("data/probe").utf8_lossy(), "../elsewhere")
  }

  ensure(io.list_names("data").filter(name => not name.starts_with("messages.")).join(","), "probe")
  io.remove_tree("data")
}
