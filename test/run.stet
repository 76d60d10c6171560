// Tries the built server on real sockets, with the largest sizes, with many sites, with redials,
// and with too little memory.
import net
import tasks
import time
import ./support/harness {
  Client, bulk_name, dial, ensure, ensure_arrived, fill_memory, fill_window, free_port,
  largest_budget, largest_message, noise, sign_on, use_window, with_server,
}

fn main() {
  port = free_port()
  with_server(port, "1G", (edit operator) => {
    send_the_most_at_once(port, edit operator)
    send_in_two_halves(port, edit operator)
    queue_many_sites(port, edit operator)
    flood_and_hang_up(port, edit operator)
    redial_without_a_pause(port)
    redial_all_at_once(port)
    replace_a_deaf_site(port)
    replace_in_the_largest_window(port, edit operator)
    replace_many_sites(port, edit operator)
  })

  with_server(port, "32M", (edit operator) => {
    run_out_of_connections(port, edit operator)
    leave_partial_messages(port, edit operator, 5000)
    run_out_of_memory(port, edit operator)
    ensure_partial_pages(edit operator, 5000)
  })

  for size in [1, largest_message] {
    with_server(
      port,
      "16M",
      (edit operator) => serve_operators_when_full(port, edit operator, size, 0),
    )
    with_server(
      port,
      "32M",
      (edit operator) => serve_operators_when_full(port, edit operator, size, 30),
    )
  }
}

fn send_the_most_at_once(port: net.Port, edit operator: Client) {
  messages = List.filled_by(1000, seed => noise(seed, largest_message))
  var site = sign_on(port, "bulk", messages), completed = 0
  ensure(site.ask("OFFER 1000 1 0"), "ERR many")
  while completed < messages.size {
    ensure(site.ask("QUEUE"), "QUEUED 1")
    completed += use_window(edit site, edit operator, messages, largest_budget)
  }

  ensure_arrived(edit operator, "bulk", messages)
}

// slow/byte_at_a_time.stet sends it through the smallest windows instead.
fn send_in_two_halves(port: net.Port, edit operator: Client) {
  messages: List<List<u8>> = [noise(1, largest_message)]
  var site = sign_on(port, "faint", messages)
  for _ in 0..2 {
    ensure(site.ask("QUEUE"), "QUEUED 1")
    _ = use_window(edit site, edit operator, messages, 8 + 32_768)
  }

  ensure_arrived(edit operator, "faint", messages)
}

fn queue_many_sites(port: net.Port, edit operator: Client) {
  messages: List<List<u8>> = [noise(2, 100)]
  var sites = List<Client>()
  for i in 0..500 {
    var site = sign_on(port, "site-{i}", messages)
    ensure(site.ask("QUEUE"), "QUEUED {i + 1}")
    sites.push(site)
  }

  // The front half disconnects, and the rest are served in order.
  sites.remove_range(0, 250)
  for edit site in sites { _ = use_window(edit site, edit operator, messages, 58) }

  ensure("{operator.list("QUEUE").size} queued", "0 queued")
  ensure("{operator.list("PARTIAL").size} partial", "250 partial")
  ensure("{operator.list("MESSAGES").size} on a page", "1000 on a page")
  [last] = operator.list("MESSAGES 1000") else panic("the second page is wrong")
  (message, at) = last.cut_text(" at=")
  ensure(message, "1001 faint 0 size=65535")
  arrived_at = time.parse(at else "") else panic("that's not a time")
  if not arrived_at.is_within_last(10m, Clock.now()) { panic("the time is wrong") }
}

// TCP holds a close back behind what the master hasn't read, which a simulated network doesn't.
fn flood_and_hang_up(port: net.Port, edit operator: Client) {
  messages: List<List<u8>> = [noise(3, 10)]
  var noisy = sign_on(port, "noisy", messages), quiet = sign_on(port, "quiet", messages)
  ensure(noisy.ask("QUEUE"), "QUEUED 1")
  ensure(quiet.ask("QUEUE"), "QUEUED 2")

  // It sends until there's no room, a byte at a time, since a close in mid-write would be a reset.
  for _ in 0..1 << 20 {
    if Net.write_some(noisy.socket, "x") is not :sent(1) { break }
  }

  Net.close(noisy.socket)

  completed = use_window(edit quiet, edit operator, messages, 64)
  ensure("{completed} complete", "1 complete")
}

fn ensure_prompt(since: MonotonicTime) {
  if Clock.monotonic() - since > 1s { panic("that took over a second") }
}

// Waits until the master has closed the whole connection, and not just its own sending side.
fn ensure_cut_off(client: Client, since: MonotonicTime) {
  while Net.write_some(client.socket, "x") is not :closed {
    ensure_prompt(since)
    if tasks.sleep(10ms) is not :woke { panic("the test was canceled") }
  }
}

// A redial may be handled before the close that came ahead of it.
fn redial_without_a_pause(port: net.Port) {
  messages: List<List<u8>> = [noise(6, 9)]
  for _ in 0..1000 {
    var site = sign_on(port, "hasty", messages)
    ensure(site.ask("QUEUE"), "QUEUED 1")
  }
}

fn redial_all_at_once(port: net.Port) {
  var twins = List.filled_by(20, _ => dial(port)), left_count = 0
  for edit twin in twins { twin.connection.send("SITE twin\n") }
  for edit twin in twins { ensure(twin.line(), "OK") }
  for edit twin in twins {
    reply = twin.ask("QUEUE")
    if reply == "ERR empty" { left_count += 1 } else { ensure(reply, "ERR replaced") }
  }

  ensure("{left_count} left", "1 left")
}

// The old connection repeats its offer and reads nothing, until the master stops reading too.
fn replace_a_deaf_site(port: net.Port) {
  deaf = sign_on(port, "deaf", [])
  offers = "OFFER 0 1 0\n".repeat(1000)
  while tasks.limit_waits(1s, () => Net.write(deaf.socket, offers)) is :sent {}

  since = Clock.monotonic()
  var site = sign_on(port, "deaf", [noise(7, 9)])
  ensure(site.ask("QUEUE"), "QUEUED 1")
  ensure_prompt(since)
  while Net.peek(deaf.socket) is not :broken {
    ensure_prompt(since)
    if tasks.sleep(10ms) is not :woke { panic("the test was canceled") }
  }
}

// The redial comes while the master is still reading the burst, and the old connection keeps
// sending.
fn replace_in_the_largest_window(port: net.Port, edit operator: Client) {
  messages = List.filled_by(1000, seed => noise(seed, 992))
  var earlier = sign_on(port, "reset", messages)
  ensure(earlier.ask("QUEUE"), "QUEUED 1")
  _ = fill_window(edit earlier, edit operator, messages, largest_budget)

  since = Clock.monotonic()
  var site = sign_on(port, "reset", []), completed = 0
  loop {
    reply = earlier.line()
    if reply == "ERR replaced" { break }
    ensure(reply, "COMPLETE {completed}")
    completed += 1
  }

  ensure_cut_off(earlier, since)

  // The next fragments count too, if they were still being saved.
  while completed < messages.size and site.ask_offer(completed, messages[completed]) == "HAVE" {
    completed += 1
  }

  for id, bytes in messages {
    site.offer(id, bytes, if id < completed { "HAVE" } else { "OK 0" })
  }

  if completed < messages.size {
    ensure(site.ask("QUEUE"), "QUEUED 1")
    completed += use_window(edit site, edit operator, messages, largest_budget)
  }

  ensure("{completed} complete", "1000 complete")
  ensure_arrived(edit operator, "reset", messages)
}

// They redial from the back, so the queue ends up reversed.
fn replace_many_sites(port: net.Port, edit operator: Client) {
  messages: List<List<u8>> = [noise(8, 9)]
  var earlier = List.filled_by(250, i => sign_on(port, "crowd-{i}", messages))
  var later = List<Client>()
  for i, edit site in earlier { ensure(site.ask("QUEUE"), "QUEUED {i + 1}") }
  for i in reverse 0..250 {
    var site = sign_on(port, "crowd-{i}", messages)
    ensure(site.ask("QUEUE"), "QUEUED 250")
    later.push(site)
  }

  for edit site in earlier { ensure(site.line(), "ERR replaced") }
  for edit site in later { _ = use_window(edit site, edit operator, messages, 64) }
}

// A full server turns a newcomer away. Its queued sites keep their places, and operators get in.
fn run_out_of_connections(port: net.Port, edit operator: Client) {
  ensure(operator.ask("MESSAGES"), "OK 0")
  var sites = List<Client>()
  loop {
    if sites.size == 500 { panic("the server never filled") }
    var site = dial(port)
    reply = site.ask("SITE site-{sites.size}")
    if reply == "ERR full" { break }
    ensure(reply, "OK")
    ensure(site.ask("OFFER 0 1 0"), "OK 0")
    ensure(site.ask("QUEUE"), "QUEUED {sites.size + 1}")
    sites.push(site)
  }

  if sites.size < 10 { panic("the server filled too soon") }
  var redial = dial(port)
  ensure(redial.ask("SITE site-0"), "ERR full")
  var latecomer = dial(port + 1)
  ensure(
    latecomer.list("QUEUE").join(","),
    List.filled_by(sites.size, i => "site-{i} messages=1 bytes=1").join(","),
  )

  sites.clear()
  while not operator.list("QUEUE").is_empty() { _ = tasks.sleep(10ms) }
}

fn long_name(number: Int) -> Text { number.zero_pad(64) }

// Each is from a site of its own, which sends one byte and hangs up.
fn leave_partial_messages(port: net.Port, edit operator: Client, count: Int) {
  messages: List<List<u8>> = [noise(4, 2)]
  for i in 0..count {
    var site = sign_on(port, long_name(i), messages)
    ensure(site.ask("QUEUE"), "QUEUED 1")
    _ = use_window(edit site, edit operator, messages, 9)
  }
}

fn ensure_partial_pages(edit operator: Client, count: Int) {
  for first in 0..=count by 1000 {
    page = operator.list(if first == 0 { "PARTIAL" } else { "PARTIAL {long_name(first - 1)} 0" })
    wanted = List.filled_by(min(1000, count - first), i => {
      "{long_name(first + i)} 0 size=2 received=1 fragments=1"
    })

    ensure(page.join(","), wanted.join(","))
  }
}

// The replies that come before ERR full aren't lost, and just those messages are complete.
fn run_out_of_memory(port: net.Port, edit operator: Client) {
  messages = List.filled_by(1000, seed => noise(seed, largest_message))
  completed = fill_memory(port, edit operator, messages)
  if completed * largest_message < 16 << 20 { panic("not even half of the memory was used") }
  ensure("{operator.list("MESSAGES").size} complete", "{completed} complete")
  ensure_arrived(edit operator, bulk_name, messages[..completed])
}

// Connects sites that each have all the pending messages they may, until there are `count` or one
// is turned away.
fn crowd_in(port: net.Port, edit sites: List<Client>, count: Int) {
  while sites.size < count {
    var site = dial(port)
    reply = site.ask("SITE {long_name(1000 + sites.size)}")
    if reply == "ERR full" { return }
    ensure(reply, "OK")
    for id in 0..1000 { site.offer(id, "x") }
    sites.push(site)
  }
}

// Whatever has filled the memory, and whether sites came before or after that, every command of an
// operator's gets its longest reply.
fn serve_operators_when_full(port: net.Port, edit operator: Client, size: Int, early_count: Int) {
  leave_partial_messages(port, edit operator, 1000)
  var sites = List<Client>()
  crowd_in(port, edit sites, early_count)
  messages = List.filled(min(200_000, (32 << 20) / size), noise(5, size))
  completed = fill_memory(port, edit operator, messages)
  crowd_in(port, edit sites, 500)
  for i, edit site in sites { ensure(site.ask("QUEUE"), "QUEUED {i + 1}") }

  ensure("{operator.list("QUEUE").size} queued", "{sites.size} queued")
  ensure("{operator.list("WINDOWS").size} windows", "1000 windows")
  ensure("{operator.list("MESSAGES").size} complete", "{min(completed, 1000)} complete")
  ensure_partial_pages(edit operator, 1000)
  ensure_arrived(edit operator, bulk_name, messages[..min(completed, 1000)])
  if completed * size < 1000 { panic("the memory filled too soon") }
}
