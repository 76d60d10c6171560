// Fills the built server's memory after messages have been split, dropped and discarded, and starts
// it again under the same limit.
import crc
import exec
import io
import net
import random
import system
import ./support/harness {
  Client, arguments, dial, ensure, ensure_read, free_port, kill_server, largest_budget,
  largest_message, numbers_in, program, start_server, stop_server, try_to_start, with_memory,
}

fn main() {
  port = free_port()
  drop_split_messages_from_among_whole_ones(port)
  finish_messages_after_a_rewrite(port)
  for _ in 0..10 { drop_large_messages_and_refill(port) }
  hold_enough_and_refuse_a_lower_limit(port)
  keep_starting_under_the_lowest_limit(port)
  for seed in 0..10 { come_back_from_a_drawn_history(port, seed) }
}

// ## Steps

data Master { port: net.Port, limit: Setting, server: exec.Child, operator: Client }
data Site { name: Text, client: Client }

// The master answered ERR full.
data Full {}

fn start(port: net.Port, limit: Setting) -> Master {
  server = start_server(port, limit)
  Master { port, limit, server, operator: dial(port + 1) }
}

fn Master.finish(take self) {
  stop_server(@server)
  io.remove_tree("data")
}

fn message(site: Str, id: Int, size: Int) -> Text {
  unit = "{id}/{site};"
  unit.repeat(size / unit.size + 1).first_bytes(size)
}

fn Site.reply(edit self) -> Text {
  reply = @client.line()
  if reply == "ERR full" { fail Full {} }
  reply
}

fn Master.connect(self, name: Str) -> Site {
  var site = Site { name, client: dial(@port) }
  site.client.connection.send("SITE {name}\n")
  ensure(site.reply(), "OK")
  site
}

// The site offers `count` messages from `first_id` on, and sends what one window carries of them.
fn Master.give_turn(
  edit self,
  edit site: Site,
  first_id: Int,
  count: Int,
  size: Int,
  budget: Int,
  is_garbled: Bool = false,
) {
  for id in first_id..first_id + count {
    checksum = if is_garbled { 0 } else { Int(crc.crc32(0, message(site.name, id, size))) }
    site.client.connection.send("OFFER {id} {size} {checksum.hex(8)}\n")
  }

  for _ in 0..count { ensure(site.reply().first_bytes(3), "OK ") }
  ensure(site.client.ask("QUEUE"), "QUEUED 1")
  _ = @operator.ask("TRAIL {budget} 60000")
  sends = List.filled_by(numbers_in(site.reply())[2], _ => numbers_in(site.reply()))
  site.client.connection.send(sends.flat_map(send => {
    [id, number, offset, length] = send else panic("not a SEND line")
    payload = copy message(site.name, id, size)[offset..offset + length]
    concat([u32(id).be_bytes(), u16(number).be_bytes(), u16(length).be_bytes(), payload])
  }))

  for _ in sends {
    if site.reply().starts_with("LATE") { panic("a fragment was late") }
  }
}

// A site sends whole messages, from id 1 on and up to `per_window` at once, and hangs up.
fn Master.send_whole(edit self, name: Str, count: Int, size: Int, per_window: Int = 1000) {
  var site = @connect(name), sent = 0
  while sent < count {
    batch_size = min(count - sent, min(per_window, largest_budget / (8 + size)))
    @give_turn(edit site, sent + 1, batch_size, size, batch_size * (8 + size))
    sent += batch_size
  }
}

fn Master.fill(edit self, name: Str, size: Int, per_window: Int = 1000) {
  @send_whole(name, 1_000_000, size, per_window) catch Full(_) { return }
  panic("the memory never filled")
}

fn Master.drop(edit self, name: Str, ids: [Int]) {
  for batch in ids.chunks(1000) {
    for id in batch { @operator.connection.send("DROP {name} {id}\n") }
    for _ in batch { ensure(@operator.line(), "OK") }
  }
}

fn ids_up_to(last: Int) -> List<Int> { List.filled_by(last, i => i + 1) }

fn log_sizes() -> List<Int> {
  [0, 1].map(half => Int(io.stat("data/messages.{half}")?.size else 0))
}

// Sends garbled messages until the log is rewritten, which would take minutes by itself.
fn Master.cause_rewrite(edit self) {
  before = log_sizes()
  half = if before[0] > before[1] { 0 } else { 1 }
  var garbler = @connect("garbler")
  loop {
    size = log_sizes()[half]
    @give_turn(edit garbler, 1, 4, 60_000, 4 * 60_008, is_garbled: true)
    if log_sizes()[half] < max(size, before[half]) { return }
  }
}

fn Master.listing(edit self) -> List<Text> {
  var lines = List<Text>()
  loop {
    page = @operator.list("MESSAGES {lines.last().map(line => numbers_in(line)[0]) else 0}")
    if page.is_empty() { return lines }
    lines.append(page)
  }
}

// The site, id and size in a line of `MESSAGES`.
fn parse_line(line: Str) -> (Text, Int, Int) {
  [_, site, id, size, _] = line.words().list() else panic("not a message's line")
  numbers = numbers_in("{id} {size.trim_prefix("size=")}")
  (site, numbers[0], numbers[1])
}

// The master lists just these, each reads as it was sent, and the last can be dropped.
fn Master.ensure_serves(edit self, edit listing: List<Text>) {
  if @listing() != listing { panic("the listing has changed") }
  for i in reverse 0..listing.size {
    if i % (1 + listing.size / 2000) != 0 { continue }
    (site, id, size) = parse_line(listing[i])
    ensure_read(edit @operator, site, id, message(site, id, size))
  }

  (site, id, _) = parse_line(listing.pop() else return)
  @drop(site, [id])
}

fn Master.ensure_comes_back(edit self) {
  var listing = @listing()
  for is_killed in [false, true] {
    if is_killed { kill_server(@server) } else { stop_server(@server) }
    self = start(@port, @limit)
    @ensure_serves(edit listing)
  }
}

// ## Histories

fn drop_split_messages_from_among_whole_ones(port: net.Port) {
  var master = start(port, "64M")
  {
    var ridge = master.connect("ridge"), peak = master.connect("peak")
    for id in 1..=5000 {
      for budget in [1808, 1208] { master.give_turn(edit ridge, id, 1, 3000, budget) }
      master.give_turn(edit peak, id, 1, 3000, 3008)
    }
  }

  master.cause_rewrite()
  master.drop("ridge", ids_up_to(4500))
  master.fill("big", 60_000, per_window: 1)
  master.ensure_comes_back()
  master.finish()
}

fn finish_messages_after_a_rewrite(port: net.Port) {
  var master = start(port, "64M")
  for round in 1..=4 {
    if round == 4 { master.cause_rewrite() }
    for i in 0..300 {
      var site = master.connect("site-{i}")
      master.give_turn(edit site, 1, 1, 60_000, 15_008)
    }
  }

  master.fill("big", 60_000, per_window: 1)
  master.ensure_comes_back()
  master.finish()
}

fn drop_large_messages_and_refill(port: net.Port) {
  var master = start(port, "41M")
  master.send_whole("ridge", 239, 60_000)
  master.fill("upper-ridge-snow-pillow-site-7", 9)
  master.drop("ridge", ids_up_to(239))
  master.fill("big", 2049)
  master.ensure_comes_back()
  master.finish()
}

fn saved_files() -> List<(Text, u32)> {
  io.list_names("data").map(name => (copy name, crc.crc32(0, io.read("data/{name}"))))
}

fn hold_enough_and_refuse_a_lower_limit(port: net.Port) {
  var master = start(port, "256M")
  master.fill("ridge", largest_message)
  var listing = master.listing()
  if listing.size < 2403 { panic("the limit holds too little") }
  stop_server(master.server)

  before = saved_files()
  refused = exec.run(exec.any_program(program(), arguments(port)), with_memory("64M"), 60s)
  if refused.status is not :exited(1) or not refused.error.contains("what's saved doesn't fit") {
    panic("a lower limit wasn't refused")
  }

  if saved_files() != before { panic("a refused start changed the folder") }
  master = start(port, "256M")
  master.ensure_serves(edit listing)
  master.finish()
}

fn kilobytes(count: Int) -> Setting { system.any_setting("{count}K") }

// Looks for the lowest limit that a full master's folder starts under. What the master measures
// there differs a little from one start to the next, and that mustn't get a later one refused.
fn keep_starting_under_the_lowest_limit(port: net.Port) {
  var master = start(port, "32M"), too_low = 16 << 10, enough = 32 << 10
  master.fill("ridge", 9)
  stop_server(master.server)
  while enough - too_low > 1 {
    limit = (too_low + enough) / 2
    command = exec.any_program(program(), arguments(port))
    if try_to_start(command, with_memory(kilobytes(limit))) is some(server) {
      stop_server(server)
      enough = limit
    } else {
      too_low = limit
    }
  }

  master = start(port, kilobytes(enough))
  for _ in 0..3 { master.ensure_comes_back() }
  master.finish()
}

// ## Drawn histories

// Sizes just at and just past a round number are the ones that memory is wasted on.
fn draw_size(edit rng: random.Rng, least_shift: Int = 1) -> Int {
  round_size = (4 + rng.below(4)) << rng.between(least_shift, 13)
  round_size + if rng.chance(0.5) { rng.below(2) } else { rng.below(round_size / 7) }
}

// Each of a site's messages goes through the same small windows, which may leave it partial or
// garbled. Another site may send whole ones of that size in between.
fn Master.send_split(edit self, edit rng: random.Rng, name: Str) {
  size = draw_size(edit rng, least_shift: 11)
  count = (rng.between(4, 12) << 20) / size
  (has_neighbor, is_garbled) = (rng.chance(0.5), rng.chance(0.2))
  var left = size
  for turn in 0..4 {
    length = if turn == 3 { left } else { min(left, 1 + size * rng.between(1, 4) / 8) }
    for id in 1..=count {
      var site = @connect(name)
      @give_turn(edit site, id, 1, size, 8 + length, is_garbled)
      if has_neighbor and turn == 0 {
        var neighbor = @connect("{name}-neighbor")
        @give_turn(edit neighbor, id, 1, size, 8 + size)
      }
    }

    left -= length
    if left == 0 or rng.chance(0.1) { return }
    if rng.chance(0.5) { @cause_rewrite() }
  }
}

// Drops all of one site's messages, or all but every few.
fn Master.drop_some(edit self, edit rng: random.Rng) {
  messages = @listing().map(line => parse_line(line))
  (name, _, _) = rng.choice(messages) else return
  spacing = if rng.chance(0.3) { 1 << 32 } else { 2 + rng.below(8) }
  ids = messages.filter_map(((site, id, _)) => if site == name { id } else { none })
  @drop(name, ids.first_items(3000).filter(id => id % spacing != 0))
}

fn Master.take_drawn_step(edit self, edit rng: random.Rng, name: Str) {
  match rng.below(10) {
    0 => {
      size = draw_size(edit rng)
      @send_whole(name, (rng.between(2, 9) << 20) / (size + 128), size)
    }
    1..=4 => @send_split(edit rng, name)
    5..=7 => @drop_some(edit rng)
    8 => @cause_rewrite()
    else => @ensure_comes_back()
  }
}

// Whatever came before, loading needs no more memory than the master had. So there's room to spare,
// and even a limit that's a sixteenth lower will do.
fn come_back_from_a_drawn_history(port: net.Port, seed: Int) {
  Log.line("history {seed}")
  var rng = random.new(u64(seed)), master = start(port, "32M")
  for step in 0..5 {
    master.take_drawn_step(edit rng, "site-{step}") catch Full(_) {}
  }

  master.fill("last", draw_size(edit rng))
  master.ensure_comes_back()
  master.limit = "30M"
  master.ensure_comes_back()
  master.finish()
}
