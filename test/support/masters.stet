// A built server with its operator, and the steps that fill it, empty it and start it again.
import crc
import exec
import io
import net
import ./harness {
  Client, dial, ensure, ensure_read, kill_server, largest_budget, numbers_in, start_server,
  stop_server,
}

pub data Master { port: net.Port, limit: Setting, server: exec.Child, operator: Client }
pub data Site { name: Text, client: Client }

// The master answered ERR full.
pub data Full {}

pub fn start(port: net.Port, limit: Setting) -> Master {
  server = start_server(port, limit)
  Master { port, limit, server, operator: dial(port + 1) }
}

pub fn Master.finish(take self) {
  stop_server(@server)
  io.remove_tree("data")
}

fn message(site: Str, id: Int, size: Int) -> Text {
  unit = "{id}/{site};"
  unit.repeat(size / unit.size + 1).first_bytes(size)
}

fn Site.reply(edit self) -> Text {
  reply = @client.line()
  if reply == "ERR full" { fail Full {} }
  reply
}

pub fn Master.connect(self, name: Str) -> Site {
  var site = Site { name, client: dial(@port) }
  site.client.connection.send("SITE {name}\n")
  ensure(site.reply(), "OK")
  site
}

// The site offers `count` messages from `first_id` on, and sends what one window carries of them.
pub fn Master.give_turn(
  edit self,
  edit site: Site,
  first_id: Int,
  count: Int,
  size: Int,
  budget: Int,
  is_garbled: Bool = false,
) {
  for id in first_id..first_id + count {
    checksum = if is_garbled { 0 } else { Int(crc.crc32(0, message(site.name, id, size))) }
    site.client.connection.send("OFFER {id} {size} {checksum.hex(8)}\n")
  }

  for _ in 0..count { ensure(site.reply().first_bytes(3), "OK ") }
  ensure(site.client.ask("QUEUE"), "QUEUED 1")
  _ = @operator.ask("TRAIL {budget} 60000")
  sends = List.filled_by(numbers_in(site.reply())[2], _ => numbers_in(site.reply()))
  site.client.connection.send(sends.flat_map(send => {
    [id, number, offset, length] = send else panic("not a SEND line")
    payload = copy message(site.name, id, size)[offset..offset + length]
    concat([u32(id).be_bytes(), u16(number).be_bytes(), u16(length).be_bytes(), payload])
  }))

  for _ in sends {
    if site.reply().starts_with("LATE") { panic("a fragment was late") }
  }
}

// A site sends whole messages, from id 1 on and up to `per_window` at once, and hangs up.
pub fn Master.send_whole(edit self, name: Str, count: Int, size: Int, per_window: Int = 1000) {
  var site = @connect(name), sent = 0
  while sent < count {
    batch_size = min(count - sent, min(per_window, largest_budget / (8 + size)))
    @give_turn(edit site, sent + 1, batch_size, size, batch_size * (8 + size))
    sent += batch_size
  }
}

pub fn Master.fill(edit self, name: Str, size: Int, per_window: Int = 1000) {
  @send_whole(name, 1_000_000, size, per_window) catch Full(_) { return }
  panic("the memory never filled")
}

pub fn Master.drop(edit self, name: Str, ids: [Int]) {
  for batch in ids.chunks(1000) {
    for id in batch { @operator.connection.send("DROP {name} {id}\n") }
    for _ in batch { ensure(@operator.line(), "OK") }
  }
}

pub fn ids_up_to(last: Int) -> List<Int> { List.filled_by(last, i => i + 1) }

fn log_sizes() -> List<Int> {
  [0, 1].map(half => Int(io.stat("data/messages.{half}")?.size else 0))
}

// Sends garbled messages until the log is rewritten, which would take minutes by itself.
pub fn Master.cause_rewrite(edit self) {
  before = log_sizes()
  half = if before[0] > before[1] { 0 } else { 1 }
  var garbler = @connect("garbler")
  loop {
    size = log_sizes()[half]
    @give_turn(edit garbler, 1, 4, 60_000, 4 * 60_008, is_garbled: true)
    if log_sizes()[half] < max(size, before[half]) { return }
  }
}

pub fn Master.listing(edit self) -> List<Text> {
  var lines = List<Text>()
  loop {
    page = @operator.list("MESSAGES {lines.last().map(line => numbers_in(line)[0]) else 0}")
    if page.is_empty() { return lines }
    lines.append(page)
  }
}

// The site, id and size in a line of `MESSAGES`.
pub fn parse_line(line: Str) -> (Text, Int, Int) {
  [_, site, id, size, _] = line.words().list() else panic("not a message's line")
  numbers = numbers_in("{id} {size.trim_prefix("size=")}")
  (site, numbers[0], numbers[1])
}

// The master lists just these, each reads as it was sent, and the last can be dropped.
pub fn Master.ensure_serves(edit self, edit listing: List<Text>) {
  if @listing() != listing { panic("the listing has changed") }
  for i in reverse 0..listing.size {
    if i % (1 + listing.size / 2000) != 0 { continue }
    (site, id, size) = parse_line(listing[i])
    ensure_read(edit @operator, site, id, message(site, id, size))
  }

  (site, id, _) = parse_line(listing.pop() else return)
  @drop(site, [id])
}

pub fn Master.ensure_comes_back(edit self) {
  var listing = @listing()
  for is_killed in [false, true] {
    if is_killed { kill_server(@server) } else { stop_server(@server) }
    self = start(@port, @limit)
    @ensure_serves(edit listing)
  }
}
