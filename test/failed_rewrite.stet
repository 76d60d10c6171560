// Runs the built server under strace, which fails the calls of a rewrite and no others. A scene's
// faults are of the whole disk.
import exec
import io
import net
import tasks
import ./support/harness {
  arguments, can_trace, dial, ensure, free_port, largest_budget, noise, numbers_in, program,
  sign_on, start_until_ready, stop_server, traced, use_window, with_memory,
}

fn main() {
  if not can_trace() { return }

  // Most of the time goes on waiting, so they run side by side. strace counts each thread's calls.
  port = free_port()
  _ = tasks.all(
    () => shrink_despite(port, "write", "pwrite64", "error=ENOSPC:when=1", 1),
    () => shrink_despite(port + 2, "sync", "fsync", "error=EIO:when=2", 1),
    () => shrink_despite(port + 4, "outage", "pwrite64", "error=ENOSPC:when=1..5", 5),
  )
}

fn send_messages(port: net.Port, count: Int) {
  messages = List.filled(count, noise(0, 60_000))
  var operator = dial(port + 1), site = sign_on(port, "ridge", messages), completed = 0
  while completed < count {
    ensure(site.ask("QUEUE"), "QUEUED 1")
    completed += use_window(edit site, edit operator, messages, largest_budget)
  }
}

fn ensure_only_last_listed(port: net.Port) {
  var operator = dial(port + 1)
  ensure("{operator.list("MESSAGES").map(line => numbers_in(line)[1])}", "[299]")
}

// The server works in `folder`, and the fault fails `failure_count` rewrites.
fn shrink_despite(port: net.Port, folder: Path, call: Str, fault: Str, failure_count: Int) {
  io.make_folders(folder)
  plain = exec.any_program(program(), arguments(port))
  options = exec.Start { ..with_memory("256M"), folder }
  first = start_until_ready(plain, options)
  send_messages(port, 300)
  stop_server(first)

  half = if io.read("{folder}/data/messages.0").size > 18_000_000 { 1 } else { 0 }
  only_the_copy: List<Text> = ["-o", "calls", "-P", "data/messages.{half}", "-e", "trace={call}"]
  second = start_until_ready(traced(port, only_the_copy + ["-e", "inject={call}:{fault}"]), options)

  var operator = dial(port + 1)
  for id in 0..299 {
    ensure(operator.ask("DROP ridge {id}"), "OK")
    _ = tasks.sleep(20ms)
  }

  // The disk works again once the last of those has failed.
  var failures = 0, last_failed_at = Clock.monotonic()
  while io.list("{folder}/data").sum(entry => entry.stat.size) >= 1_300_000 {
    count = io.read_text("{folder}/calls").count("(INJECTED)")
    if count > failures { (failures, last_failed_at) = (count, Clock.monotonic()) }
    if Clock.monotonic() - last_failed_at > 30s { panic("the folder didn't shrink") }
    if tasks.sleep(100ms) is not :woke { panic("the test was canceled") }
  }

  ensure("{failures} failures", "{failure_count} failures")
  ensure_only_last_listed(port)
  stop_server(second)
  third = start_until_ready(plain, options)
  ensure_only_last_listed(port)
  stop_server(third)
}
