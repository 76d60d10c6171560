// Runs the built server under strace, which delays its calls on the disk. A scene can't show this,
// since there a call that blocks one core blocks them all.
import crc
import io
import net
import tasks
import ./support/harness {
  Client, can_trace, dial, ensure, fragment_for, free_port, noise, numbers_in, sign_on,
  start_server, start_until_ready, stop_server, traced, with_memory,
}

fn main() {
  if not can_trace() { return }

  port = free_port()
  with_delays(port, "1G", "fsync,fdatasync", "delay_enter=200ms", (edit operator) => {
    send_a_thousand_at_once(port, edit operator)
    drop_twice_at_once(port, edit operator)
    keep_time_through_a_rewrite(port, edit operator)
  })

  // strace counts each thread's calls, and the journal's core makes six of these as it starts.
  with_delays(port, "32M", "pwrite64", "delay_enter=11s:when=7", (edit operator) => {
    outlast_a_hung_write(port, edit operator)
  })

  for (count, size) in [(1000, 1), (15, 65_535)] {
    with_delays(port, "32M", "pwrite64", "delay_enter=4s:when=7", (edit operator) => {
      save_a_backlog_that_fills_the_memory(port, edit operator, count, size)
    })
  }
}

fn with_delays<E>(
  port: net.Port,
  memory_limit: Setting,
  calls: Str,
  delay: Str,
  work: fn(edit Client) fails E,
) {
  command = traced(port, ["-o", "/dev/null", "-e", "trace={calls}", "-e", "inject={calls}:{delay}"])
  server = start_until_ready(command, with_memory(memory_limit))
  var operator = dial(port + 1)
  work(edit operator)
  stop_server(server)
  stop_server(start_server(port, memory_limit))  // What was saved has to fit again.
  io.remove_tree("data")
}

// Opens a window for the site at the front, which sends all of its fragments at once.
fn send_burst(edit site: Client, edit operator: Client, messages: [List<u8>], trail: Str) {
  _ = operator.ask("TRAIL {trail}")
  sends = List.filled_by(numbers_in(site.line())[2], _ => numbers_in(site.line()))
  site.connection.send(sends.flat_map(send => fragment_for(send, messages)))
}

fn ensure_brief(since: MonotonicTime, limit: Duration) {
  if Clock.monotonic() - since > limit { panic("something waited too long for the disk") }
}

fn send_a_thousand_at_once(port: net.Port, edit operator: Client) {
  messages = List.filled_by(1000, seed => noise(seed, 100))
  var ridge = sign_on(port, "ridge", messages), peak = sign_on(port, "peak", [noise(0, 9)])
  ensure(ridge.ask("QUEUE"), "QUEUED 1")
  ensure(peak.ask("QUEUE"), "QUEUED 2")
  send_burst(edit ridge, edit operator, messages, "108000 1000")
  send_burst(edit peak, edit operator, [noise(0, 9)], "64 100")
  for id in 0..1000 { ensure(ridge.line(), "COMPLETE {id}") }
  ensure(peak.line(), "COMPLETE 0")
}

// The third operator's replies are from before the removal, so they didn't wait for its sync.
fn drop_twice_at_once(port: net.Port, edit operator: Client) {
  var droppers = List.filled_by(2, _ => dial(port + 1))
  for edit dropper in droppers {
    dropper.connection.send("DROP peak 0\n")
    dropper.connection.flush()
  }

  _ = tasks.sleep(20ms)
  ensure(operator.ask("TRAIL 64 1"), "OK 3")
  harness.ensure_read(edit operator, "peak", 0, noise(0, 9))
  replies = List.filled_by(2, i => droppers[i].line())
  ensure(replies.sorted().join(","), "ERR missing,OK")
  ensure(operator.ask("READ peak 0"), "ERR missing")
}

// A rewrite ends with several blocking syncs in a row.
fn keep_time_through_a_rewrite(port: net.Port, edit operator: Client) {
  var garbler = sign_on(port, "garbler", List.filled(15, noise(1, 65_000)))
  ensure(garbler.ask("QUEUE"), "QUEUED 1")
  send_burst(edit garbler, edit operator, List.filled(15, noise(2, 65_000)), "1000000 60000")
  var sites = List<Client>()
  for i in 0..40 {
    since = Clock.monotonic()
    var site = sign_on(port, "site-{i}", [noise(1, 65_000)])
    ensure(site.ask("QUEUE"), "QUEUED 1")
    send_burst(edit site, edit operator, [noise(2, 65_000)], "1000000 500")
    ensure_brief(since, 500ms)
    sites.push(site)
    _ = tasks.sleep(100ms)
  }

  for edit site in sites { ensure(site.line(), "CORRUPT 0") }
  if io.list("data").sum(entry => entry.stat.size) > 3_500_000 { panic("there was no rewrite") }
}

fn outlast_a_hung_write(port: net.Port, edit operator: Client) {
  messages: List<List<u8>> = [noise(3, 9)]
  since = Clock.monotonic()
  var sites = ["ridge", "peak"].map(name => sign_on(port, name, messages))
  for edit site in sites {
    ensure(site.ask("QUEUE"), "QUEUED 1")
    send_burst(edit site, edit operator, messages, "64 500")
    _ = tasks.sleep(200ms)
  }

  ensure(operator.ask("MESSAGES"), "OK 0")
  ensure_brief(since, 2s)
  for edit site in sites { ensure(site.line(), "ERR disk") }
  ensure_brief(since, 10s)

  for name in ["ridge", "peak"] {
    var site = sign_on(port, name, [])
    site.offer(0, messages[0], "HAVE")
  }
}

// Site after site sends `count` messages, and leaves without their replies.
fn save_a_backlog_that_fills_the_memory(
  port: net.Port,
  edit operator: Client,
  count: Int,
  size: Int,
) {
  message = noise(4, size)
  label = "{size} {Int(crc.crc32(0, message)).hex(8)}"
  var round_count = 0
  loop {
    var site = dial(port)
    if site.ask("SITE site-{round_count}") == "ERR full" { break }
    site.connection.send(List.filled_by(count, id => "OFFER {id} {label}\n").join(""))
    for _ in 0..count { ensure(site.line(), "OK 0") }
    ensure(site.ask("QUEUE"), "QUEUED 1")
    send_burst(edit site, edit operator, List.filled(count, message), "{count * (8 + size)} 60000")

    // A redial ends the connection that's waiting for the disk, which counts toward the memory.
    _ = tasks.sleep(10ms)
    var redial = dial(port)
    _ = redial.ask("SITE site-{round_count}")
    round_count += 1
  }

  // Every fragment that the windows carried is saved in the end.
  carried_count = operator.list("WINDOWS").sum(line => used_by(line)) / (8 + size)
  since = Clock.monotonic()
  while operator.list("MESSAGES {carried_count - 1}").size != 1 {
    ensure_brief(since, 60s)
    if tasks.sleep(10ms) is not :woke { panic("the test was canceled") }
  }

  ensure("{operator.list("MESSAGES").size} listed", "{min(carried_count, 1000)} listed")
  if carried_count < 10 * count { panic("the memory filled too soon") }
}

fn used_by(window: Str) -> Int { window.cut_last('=').1?.to_int() else panic("not a window") }
