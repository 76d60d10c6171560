// The queue of sites, and the radio windows that they take in turn.
// It runs inside the shared state, where a panic would end the whole server.
must only panic explicitly

import ./fragments { Budget }

// How many windows are remembered, whether they're still open or were used.
pub const max_windows = 1000

// A site's place in the queue, and how much it has left to send.
pub data Place { site: Text, message_count: Size, byte_count: Size }

// `used` counts the bytes of the fragments that it has carried, with their headers.
pub data Window { budget: Budget, fades_at: MonotonicTime, site: Text? = none, used: Size = 0 }

pub fn Window.is_open(self, now: MonotonicTime) -> Bool { now < @fades_at }

// Whether it could still carry a fragment.
fn Window.is_live(self, now: MonotonicTime) -> Bool {
  @is_open(now) and @budget - @used > fragments.header_size
}

pub type Schedule {
  pub readonly connected: Set<Text> = Set(),
  pub readonly queue: List<Place> = [],            // earliest first
  pub readonly windows: Map<Int, Window> = Map(),  // by number, oldest first
  pub readonly announced_count: Int = 0,
  pub readonly taken_count: Int = 0,
}
  claim every place in @queue { @connected.has(place.site) }

  // A site has one place in the queue at most.
  claim every i, place in @queue {
    every j in 0..i { @queue[j].site != place.site }
  }

  // The queue changes only when a site joins it, leaves it or takes its turn.
  claim every method except [join, disconnect, take_window] { @queue == old @queue }

  claim every number, window in @windows {
    number <= @announced_count and window.used <= window.budget
  }

  // A window never passes from one site to another or gets back what it has spent, and its number
  // is never used again.
  claim every method {
    @announced_count >= old @announced_count and every number, window in @windows {
      number > old @announced_count
        or ((old @windows).get(number) is some(before)
          and window.budget == before.budget
          and window.used >= before.used
          and (before.site is none or window.site == before.site))
    }
  }

  // Waiting for a turn is the only way to get a window.
  claim every method except [take_window] {
    every number, window in @windows { window.site == (old @windows).get(number)?.site }
  }

pub fn new() -> Schedule { Schedule {} }

// ## Sites

// Returns false if a site of that name is connected already.
pub fn Schedule.connect(edit self, site: Str) -> Bool {
  claim result == not (old @connected).has(site)
  claim every name: Text {
    @connected.has(name) == (name == site or (old @connected).has(name))
  }

  @connected.add(site)
}

pub fn Schedule.disconnect(edit self, site: Str) {
  // The site loses its place and its name, and the others keep theirs, in the same order.
  claim every name: Text {
    @connected.has(name) == (name != site and (old @connected).has(name))
  }

  claim @queue == (old @queue).filter(place => place.site != site)

  @queue.retain(place => place.site != site)
  @connected.swap_remove(site)
}

// Whether `site` is connected, and isn't in the queue already.
pub spec fn Schedule.may_join(self, site: Str) -> Bool {
  @connected.has(site) and every place in @queue { place.site != site }
}

// Puts a site at the back of the queue, or returns false if it may not join.
pub fn Schedule.join(edit self, take place: Place) -> Bool {
  claim result == (old self).may_join(old place.site)
  claim @queue == if result { old @queue + [old place] } else { old @queue }

  is_queued = @queue.any(earlier => earlier.site == place.site)
  if is_queued or not @connected.has(place.site) { return false }
  @queue.push(place)
  true
}

// ## Windows

// Opens a window and returns its number, or none if `max_windows` are live already.
pub fn Schedule.announce(edit self, budget: Budget, lasts: Duration, now: MonotonicTime) -> Int? {
  claim if result is some(number) { @windows[number] == Window { budget, fades_at: now + lasts } }

  // No window is forgotten while a site could still use it.
  claim every number, window in old @windows {
    if now < window.fades_at and window.used + fragments.header_size < window.budget {
      @windows.get(number) == window
    }
  }

  @windows.retain((_, window) => window.is_open(now) or window.site is not none)
  if @windows.size >= max_windows {
    oldest = try @windows.keys().first_where(number => not @windows[number].is_live(now))
    @windows.retain((number, _) => number != oldest)
  }

  @announced_count += 1
  @windows[@announced_count] = Window { budget, fades_at: now + lasts }
  @announced_count
}

// The number of the window that `site` could take now.
pub fn Schedule.window_for(self, site: Str, now: MonotonicTime) -> Int? {
  if @queue.first()?.site != site { return none }
  for number, window in @windows {
    if window.site is none and window.is_open(now) { return number }
  }

  none
}

// Gives `site` a window if it's that site's turn, and returns the window's number.
pub fn Schedule.take_window(edit self, site: Str, now: MonotonicTime) -> Int? {
  // The earliest queued site gets a window whenever one is free, and no other site ever does.
  claim (result is not none)
    == ((old @queue).first()?.site == site
      and any _, window in old @windows { window.site is none and now < window.fades_at })
  claim if result is some(number) {
    @connected.has(site)
      and (old @windows)[number].site is none
      and now < @windows[number].fades_at
      and @windows[number].site == site
      and @queue == (old @queue)[1..]
  }

  claim if result is none { @queue == old @queue }
  claim every number, window in @windows {
    result == number or (old @windows).get(number) == window
  }

  number = try @window_for(site, now)
  @windows[number].site = site
  @taken_count += 1
  _ = @queue.remove(0)
  number
}

// Counts a fragment of `length` bytes against a window, or returns false if it can't be carried.
pub fn Schedule.carry(edit self, number: Int, site: Str, length: Size, now: MonotonicTime) -> Bool {
  claim result
    == ((old @windows).get(number) is some(window)
      and window.site == site
      and now < window.fades_at
      and window.used + fragments.header_size + length <= window.budget)
  claim if result {
    @windows[number].used == (old @windows)[number].used + fragments.header_size + length
  }

  edit window = @windows.get(number) else return false
  used = window.used + fragments.header_size + length
  if window.site != site or not window.is_open(now) or used > window.budget { return false }
  window.used = used
  true
}
