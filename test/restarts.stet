// Kills the built server at random moments, restarts it with its memory full, and drops messages to
// make room.
import exec
import io
import net
import tasks
import ./support/harness {
  Client, arguments, bulk_name, ensure_read, largest_budget, use_window, dial, ensure,
  ensure_arrived, fill_memory, free_port, kill_server, largest_message, noise, numbers_in, program,
  sign_on, start_server, stop_server, with_memory,
}

const site_count = 5
const messages_per_site = 200
const kill_count = 50

fn main() {
  port = free_port()
  survive_kills(port)
  restart_when_full(port, "256M", largest_message, "64M")
  restart_when_full(port, "40M", 1, "16M")
  drop_through_kills(port)
  drop_to_make_room(port)
  drop_the_smallest_when_full(port)
}

// ## Kills

// What a site or the operator remembers from one run of the server to the next.
data Logger { name: Text, messages: List<List<u8>>, stored: List<Int>, is_done: List<Bool> }

fn new_logger(number: Int) -> Logger {
  first_seed = number * messages_per_site
  Logger {
    name: "site-{number}",
    messages: List.filled_by(messages_per_site, id => noise(first_seed + id, 1 + id * 7 % 90)),
    stored: List.filled(messages_per_site, 0),
    is_done: List.filled(messages_per_site, false),
  }
}

// Connects, offers its next few messages and takes a few turns. It fails if the server is killed.
fn Logger.call(edit self, port: net.Port) {
  var site = sign_on(port, @name, []), radio = dial(port + 1), pending_count = 0
  for id, bytes in copy @messages {
    if @is_done[id] or pending_count == 5 { continue }
    reply = site.ask_offer(id, bytes)
    if reply == "HAVE" {
      @is_done[id] = true
    } else {
      [received] = numbers_in(reply) else panic("an offer was refused")
      if received < @stored[id] { panic("bytes that were stored have been lost") }
      pending_count += 1
    }
  }

  for _ in 0..1 + Random.below(6) {
    if site.ask("QUEUE") == "ERR empty" { return }
    _ = radio.ask("TRAIL {9 + Random.below(80)} 60000")
    @use_turn(edit site)
  }
}

fn Logger.use_turn(edit self, edit site: Client) {
  sends = List.filled_by(numbers_in(site.line())[2], _ => numbers_in(site.line()))
  for send in sends { site.connection.send(harness.fragment_for(send, @messages)) }
  for send in sends {
    [id, number, offset, length] = send else panic("not a SEND line")
    if offset + length < @messages[id].size {
      ensure(site.line(), "STORED {id} {number}")
    } else {
      ensure(site.line(), "COMPLETE {id}")
      if @is_done[id] { panic("a message was completed twice") }
      @is_done[id] = true
    }

    @stored[id] = offset + length
  }
}

// Returns once the site has finished, or the server has gone.
fn Logger.keep_calling(edit self, port: net.Port) {
  while @is_done.has(false) {
    @call(port) catch _ { return }
  }
}

// Adds to `seen` until the server has gone, or every message is listed.
fn poll_messages(port: net.Port, edit seen: List<Text>) {
  var operator = dial(port + 1)
  while seen.size < site_count * messages_per_site and tasks.sleep(1ms) is :woke {
    listing = operator.list("MESSAGES")
    ensure(listing.first_items(seen.size).join(","), seen.join(","))
    seen = listing
  }
}

fn survive_kills(port: net.Port) {
  var loggers = List.filled_by(site_count, number => new_logger(number)), seen = List<Text>()
  for run in 0..=kill_count {
    server = start_server(port, "1G")
    (loggers, seen, _) = tasks.all(
      () => tasks.map(loggers, earlier => {
        var logger = copy earlier
        logger.keep_calling(port)
        logger
      }),
      () => {
        var lines = copy seen
        poll_messages(port, edit lines) catch _ {}
        lines
      },
      () => if run < kill_count {
        _ = tasks.sleep(100us * Random.below(100))
        kill_server(server)
      },
    )

    if run < kill_count { continue }
    var operator = dial(port + 1)
    ensure("{seen.size} listed", "1000 listed")
    for i, line in seen { ensure(line.cut(' ').0, "{i + 1}") }
    for logger in loggers { ensure_arrived(edit operator, logger.name, logger.messages) }
    stop_server(server)
  }

  io.remove_tree("data")
}

// ## Memory

fn ensure_kept(port: net.Port, messages: [List<u8>]) {
  var operator = dial(port + 1), listed = 0
  loop {
    page = operator.list("MESSAGES {listed}")
    if page.is_empty() { break }
    listed += page.size
  }

  ensure("{listed} listed", "{messages.size} listed")
  ensure_arrived(edit operator, bulk_name, messages.first_items(5000))
}

fn restart_when_full(port: net.Port, limit: Setting, size: Int, lower_limit: Setting) {
  messages = List.filled_by(min(300_000, (200 << 20) / size), seed => noise(seed, size))
  first = start_server(port, limit)
  var operator = dial(port + 1)
  completed = messages[..fill_memory(port, edit operator, messages)]
  kill_server(first)

  second = start_server(port, limit)
  ensure_kept(port, completed)
  stop_server(second)

  refused = exec.run(exec.any_program(program(), arguments(port)), with_memory(lower_limit), 60s)
  if refused.status is not :exited(1) or not refused.error.contains("doesn't fit the memory") {
    panic("a lower limit wasn't refused")
  }

  third = start_server(port, limit)
  ensure_kept(port, completed)
  stop_server(third)
  io.remove_tree("data")
}

// ## Dropping

fn drop_bulk(edit operator: Client, id: Int) -> Text { operator.ask("DROP {bulk_name} {id}") }

fn listed_ids(edit operator: Client) -> List<Int> {
  operator.list("MESSAGES").map(line => numbers_in(line)[1])
}

// The log is rewritten each time that half of what's left has been dropped.
fn drop_through_kills(port: net.Port) {
  messages = List.filled_by(1000, seed => noise(seed, largest_message))
  var server = start_server(port, "64M"), operator = dial(port + 1), dropped_count = 0
  count = fill_memory(port, edit operator, messages)
  while dropped_count < count {
    (dropped_count, _) = tasks.all(
      () => drop_until_killed(port, dropped_count, count),
      () => {
        _ = tasks.sleep(1ms * (1 + Random.below(60)))
        kill_server(server)
      },
    )

    // The DROP that wasn't answered may have counted.
    server = start_server(port, "64M")
    operator = dial(port + 1)
    ids = listed_ids(edit operator)
    if ids.size == count - dropped_count - 1 { dropped_count += 1 }
    ensure("{ids}", "{List.filled_by(count - dropped_count, i => dropped_count + i)}")
  }

  if io.list("data").sum(entry => entry.stat.size) > 2 << 20 { panic("the folder didn't shrink") }
  stop_server(server)
  io.remove_tree("data")
}

// Drops the messages in order from `first_id`, and returns the first id that didn't get OK.
fn drop_until_killed(port: net.Port, first_id: Int, end_id: Int) -> Int {
  var operator = dial(port + 1) catch _ { return first_id }
  for id in first_id..end_id {
    ensure(drop_bulk(edit operator, id) catch _ { return id }, "OK")
  }

  end_id
}

fn drop_to_make_room(port: net.Port) {
  messages = List.filled_by(3200, seed => noise(seed, largest_message))
  first = start_server(port, "256M")
  var operator = dial(port + 1)
  count = fill_memory(port, edit operator, messages)
  for id in 0..1000 { ensure(drop_bulk(edit operator, id), "OK") }
  ensure("{listed_ids(edit operator)}", "{List.filled_by(1000, i => 1000 + i)}")

  var peak = sign_on(port, "peak", messages[..500]), completed = 0
  while completed < 500 {
    ensure(peak.ask("QUEUE"), "QUEUED 1")
    completed += use_window(edit peak, edit operator, messages, largest_budget)
  }

  kill_server(first)
  second = start_server(port, "256M")
  operator = dial(port + 1)
  for id in 0..1000 { ensure(operator.ask("READ {bulk_name} {id}"), "ERR missing") }
  for id in 1000..count { ensure_read(edit operator, bulk_name, id, messages[id]) }
  ensure_arrived(edit operator, "peak", messages[..500])
  stop_server(second)
  io.remove_tree("data")
}

// These free almost nothing, so dropping them mustn't need memory of its own.
fn drop_the_smallest_when_full(port: net.Port) {
  first = start_server(port, "16M")
  var operator = dial(port + 1)
  count = fill_memory(port, edit operator, List.filled(200_000, noise(0, 1)))

  // This limit allows 16 operators at once.
  _ = tasks.map_index(12, share => {
    var dropper = dial(port + 1)
    for id in share..count - 1 by 12 { ensure(drop_bulk(edit dropper, id), "OK") }
  })

  kill_server(first)
  second = start_server(port, "16M")
  operator = dial(port + 1)
  ensure("{listed_ids(edit operator)}", "[{count - 1}]")
  stop_server(second)
  io.remove_tree("data")
}
