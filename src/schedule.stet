// The radio windows that the master has announced.
import ./fragments { Budget }

pub const max_windows = 1000

pub data Window { number: Int, budget: Budget, fades_at: MonotonicTime }

pub fn Window.is_open(self, now: MonotonicTime) -> Bool { now < @fades_at }

pub type Schedule {
  pub readonly windows: List<Window> = [],  // oldest first
  pub readonly announced_count: Int = 0,
}

pub fn new() -> Schedule { Schedule {} }

// Opens a window and returns its number, or none if `max_windows` are open already.
pub fn Schedule.announce(edit self, budget: Budget, lasts: Duration, now: MonotonicTime) -> Int? {
  @windows.retain(window => window.is_open(now))
  if @windows.size >= max_windows { return none }

  @announced_count += 1
  @windows.push(Window { number: @announced_count, budget, fades_at: now + lasts })
  @announced_count
}
