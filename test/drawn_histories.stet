// Takes the built server through drawn histories, fills its memory, and starts it again.
import net
import random
import ./support/harness { free_port }
import ./support/masters { Full, Master, parse_line, start }

fn main() {
  for seed in 0..10 { come_back_from_a_drawn_history(free_port(), seed) }
}

// Sizes just at and just past a round number are the ones that memory is wasted on.
fn draw_size(edit rng: random.Rng, least_shift: Int = 1) -> Int {
  round_size = (4 + rng.below(4)) << rng.between(least_shift, 13)
  round_size + if rng.chance(0.5) { rng.below(2) } else { rng.below(round_size / 7) }
}

// Each of a site's messages goes through the same small windows, which may leave it partial or
// garbled. Another site may send whole ones of that size in between.
fn send_split(edit master: Master, edit rng: random.Rng, name: Str) {
  size = draw_size(edit rng, least_shift: 11)
  count = (rng.between(4, 12) << 20) / size
  (has_neighbor, is_garbled) = (rng.chance(0.5), rng.chance(0.2))
  var left = size
  for turn in 0..4 {
    length = if turn == 3 { left } else { min(left, 1 + size * rng.between(1, 4) / 8) }
    for id in 1..=count {
      var site = master.connect(name)
      master.give_turn(edit site, id, 1, size, 8 + length, is_garbled)
      if has_neighbor and turn == 0 {
        var neighbor = master.connect("{name}-neighbor")
        master.give_turn(edit neighbor, id, 1, size, 8 + size)
      }
    }

    left -= length
    if left == 0 or rng.chance(0.1) { return }
    if rng.chance(0.5) { master.cause_rewrite() }
  }
}

// Drops all of one site's messages, or all but every few.
fn drop_some(edit master: Master, edit rng: random.Rng) {
  messages = master.listing().map(line => parse_line(line))
  (name, _, _) = rng.choice(messages) else return
  spacing = if rng.chance(0.3) { 1 << 32 } else { 2 + rng.below(8) }
  ids = messages.filter_map(((site, id, _)) => if site == name { id } else { none })
  master.drop(name, ids.first_items(3000).filter(id => id % spacing != 0))
}

fn take_drawn_step(edit master: Master, edit rng: random.Rng, name: Str) {
  match rng.below(10) {
    0 => {
      size = draw_size(edit rng)
      master.send_whole(name, (rng.between(2, 9) << 20) / (size + 128), size)
    }
    1..=4 => send_split(edit master, edit rng, name)
    5..=7 => drop_some(edit master, edit rng)
    8 => master.cause_rewrite()
    else => master.ensure_comes_back()
  }
}

// Whatever came before, loading needs no more memory than the master had. So there's room to spare,
// and even a limit that's a sixteenth lower will do.
fn come_back_from_a_drawn_history(port: net.Port, seed: Int) {
  Log.line("history {seed}")
  var rng = random.new(u64(seed)), master = start(port, "32M")
  for step in 0..5 {
    take_drawn_step(edit master, edit rng, "site-{step}") catch Full(_) {}
  }

  master.fill("last", draw_size(edit rng))
  master.ensure_comes_back()
  master.limit = "30M"
  master.ensure_comes_back()
  master.finish()
}
