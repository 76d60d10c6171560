// Fills the built server's memory after messages have been split, dropped and discarded, and starts
// it again under the same limit.
import crc
import exec
import io
import net
import system
import ./support/harness {
  arguments, free_port, largest_message, program, stop_server, try_to_start, with_memory,
}
import ./support/masters { ids_up_to, start }

fn main() {
  port = free_port()
  drop_split_messages_from_among_whole_ones(port)
  finish_messages_after_a_rewrite(port)
  for _ in 0..10 { drop_large_messages_and_refill(port) }
  hold_enough_and_refuse_a_lower_limit(port)
  hold_enough_small_messages(port, "16M", 47_700)
  hold_enough_small_messages(port, "20M", 66_600)
  keep_starting_under_the_lowest_limit(port)
}

fn drop_split_messages_from_among_whole_ones(port: net.Port) {
  var master = start(port, "64M")
  {
    var ridge = master.connect("ridge"), peak = master.connect("peak")
    for id in 1..=5000 {
      for budget in [1808, 1208] { master.give_turn(edit ridge, id, 1, 3000, budget) }
      master.give_turn(edit peak, id, 1, 3000, 3008)
    }
  }

  master.cause_rewrite()
  master.drop("ridge", ids_up_to(4500))
  master.fill("big", 60_000, per_window: 1)
  master.ensure_comes_back()
  master.finish()
}

fn finish_messages_after_a_rewrite(port: net.Port) {
  var master = start(port, "64M")
  for round in 1..=4 {
    if round == 4 { master.cause_rewrite() }
    for i in 0..300 {
      var site = master.connect("site-{i}")
      master.give_turn(edit site, 1, 1, 60_000, 15_008)
    }
  }

  master.fill("big", 60_000, per_window: 1)
  master.ensure_comes_back()
  master.finish()
}

fn drop_large_messages_and_refill(port: net.Port) {
  var master = start(port, "41M")
  master.send_whole("ridge", 239, 60_000)
  master.fill("upper-ridge-snow-pillow-site-7", 9)
  master.drop("ridge", ids_up_to(239))
  master.fill("big", 2049)
  master.ensure_comes_back()
  master.finish()
}

fn saved_files() -> List<(Text, u32)> {
  io.list_names("data").map(name => (copy name, crc.crc32(0, io.read("data/{name}"))))
}

fn hold_enough_and_refuse_a_lower_limit(port: net.Port) {
  var master = start(port, "256M")
  master.fill("ridge", largest_message)
  var listing = master.listing()
  if listing.size < 2403 { panic("the limit holds too little") }
  stop_server(master.server)

  before = saved_files()
  refused = exec.run(exec.any_program(program(), arguments(port)), with_memory("64M"), 60s)
  if refused.status is not :exited(1) or not refused.error.contains("what's saved doesn't fit") {
    panic("a lower limit wasn't refused")
  }

  if saved_files() != before { panic("a refused start changed the folder") }
  master = start(port, "256M")
  master.ensure_serves(edit listing)
  master.finish()
}

// These limits leave the table with spare room, so a little memory is worth many messages.
// The counts are nine tenths of what a development build held when that was promised.
fn hold_enough_small_messages(port: net.Port, limit: Setting, least_count: Int) {
  var master = start(port, limit)
  master.fill("ridge", 9)
  if master.listing().size < least_count { panic("the limit holds too little") }
  master.finish()
}

fn kilobytes(count: Int) -> Setting { system.any_setting("{count}K") }

// Looks for the lowest limit that a full master's folder starts under. What the master measures
// there differs a little from one start to the next, and that mustn't get a later one refused.
fn keep_starting_under_the_lowest_limit(port: net.Port) {
  var master = start(port, "32M"), too_low = 16 << 10, enough = 32 << 10
  master.fill("ridge", 9)
  stop_server(master.server)
  while enough - too_low > 1 {
    limit = (too_low + enough) / 2
    command = exec.any_program(program(), arguments(port))
    if try_to_start(command, with_memory(kilobytes(limit))) is some(server) {
      stop_server(server)
      enough = limit
    } else {
      too_low = limit
    }
  }

  master = start(port, kilobytes(enough))
  for _ in 0..3 { master.ensure_comes_back() }
  master.finish()
}
