// The queue of sites, and the radio windows that they take in turn.
// It runs inside the shared state, where a panic would end the whole server.
must only panic explicitly

import ./fragments { Budget }

// How many windows may be live at once, and how many of those that were taken are listed.
pub const max_windows = 1000

// One connection of a site's. No two have the same number.
pub data Session { site: Text, number: Int }

// A site's place in the queue, and how much it has left to send.
pub data Place { session: Session, message_count: Size, byte_count: Size }

pub data Window {
  budget: Budget,
  fades_at: MonotonicTime,
  holder: Session? = none,
  turn: Int = 0,   // n if it was the nth to be taken
  used: Size = 0,  // the bytes of the fragments that it has carried, with their headers
}

pub fn Window.is_open(self, now: MonotonicTime) -> Bool { now < @fades_at }

// Whether it could still carry a fragment.
fn Window.is_live(self, now: MonotonicTime) -> Bool {
  @is_open(now) and @budget - @used > fragments.header_size
}

// Whether it's among the latest `max_windows` of the `taken_count` that have been taken.
pub fn Window.is_recent(self, taken_count: Size) -> Bool {
  @turn > max(taken_count - max_windows, 0)
}

pub type Schedule {
  pub readonly connected: Map<Text, Int> = Map(),  // the number of each site's session
  pub readonly queue: List<Place> = [],            // earliest first
  pub readonly windows: Map<Int, Window> = Map(),  // by number, oldest first
  pub readonly session_count: Int = 0,
  pub readonly announced_count: Int = 0,
  pub readonly taken_count: Size = 0,
}
  claim every place in @queue { @is_connected(place.session) }

  // Sessions are numbered in order, so a new one is never taken for an earlier one.
  claim every _, number in @connected { number <= @session_count }
  claim every _, window in @windows {
    if window.holder is some(holder) { holder.number <= @session_count }
  }
  claim every method { @session_count >= old @session_count }

  // A site keeps its name until it disconnects or is replaced.
  claim every method except [connect, disconnect] { @connected == old @connected }

  // A site has one place in the queue at most.
  claim every i, place in @queue {
    every j in 0..i { @queue[j].session.site != place.session.site }
  }

  // The queue changes only when a site joins it, leaves it or takes its turn.
  claim every method except [connect, join, disconnect, take_window] { @queue == old @queue }

  claim every number, window in @windows {
    number <= @announced_count
      and window.used <= window.budget
      and (window.holder is not none or window.used == 0)
  }

  claim every _, window in @windows {
    if window.holder is none { window.turn == 0 } else { 1 <= window.turn <= @taken_count }
  }

  // Whatever else happens, each of the latest windows to be taken is remembered.
  claim every turn in max(1, @taken_count - max_windows + 1)..=@taken_count {
    any _, window in @windows { window.turn == turn }
  }

  // Windows are kept in the order that they were announced.
  claim every i, entry in @windows.entry_list() {
    every j in 0..i { @windows.entry_list()[j].key < entry.key }
  }

  claim every method { @keeps_windows_of(old self) }

  // Sites that come, queue or go don't open, close or spend a window.
  claim every method except [announce, take_window, carry] { @windows == old @windows }

  // Waiting for a turn is the only way to get a window.
  claim every method except [take_window] { @keeps_holders_of(old self) }

// No window has passed from one session to another, been made to last longer or got back what it
// had spent, and no number has been used again.
pub spec fn Schedule.keeps_windows_of(self, earlier: Schedule) -> Bool {
  @announced_count >= earlier.announced_count and every number, window in @windows {
    number > earlier.announced_count
      or (earlier.windows.get(number) is some(before)
        and window.budget == before.budget
        and window.fades_at == before.fades_at
        and window.used >= before.used
        and (before.holder is none or window.holder == before.holder))
  }
}

// No site has been given a window.
pub spec fn Schedule.keeps_holders_of(self, earlier: Schedule) -> Bool {
  every number, window in @windows { window.holder == earlier.windows.get(number)?.holder }
}

pub fn new() -> Schedule { Schedule {} }

// ## Sites

pub fn Schedule.is_connected(self, session: Session) -> Bool {
  @connected.get(session.site) == session.number
}

// Begins a session, which replaces any that the site had.
pub fn Schedule.connect(edit self, site: Str) -> Session {
  // It's the site's only session, and the other sites keep theirs.
  claim result.site == site and result.number > old @session_count
  claim every other: Session {
    @is_connected(other)
      == if other.site == site { other == result } else { (old self).is_connected(other) }
  }

  // The site loses its place, and the others keep theirs, in the same order.
  claim @queue == (old @queue).filter(place => place.session.site != site)

  // Whatever came before, the new session has no place and no window.
  claim every place in @queue { place.session != result }
  claim every _, window in @windows { window.holder != result }

  @queue.retain(place => place.session.site != site)
  @session_count += 1
  @connected[site] = @session_count
  Session { site, number: @session_count }
}

pub fn Schedule.disconnect(edit self, session: Session) {
  // The session loses its place and its name, and the others keep theirs, in the same order.
  claim every other: Session {
    @is_connected(other) == (other != session and (old self).is_connected(other))
  }

  claim @queue == (old @queue).filter(place => place.session != session)

  @queue.retain(place => place.session != session)
  if @is_connected(session) { @connected.swap_remove(session.site) }
}

// Whether `session` is connected, and isn't in the queue already.
pub spec fn Schedule.may_join(self, session: Session) -> Bool {
  @is_connected(session) and every place in @queue { place.session != session }
}

// Puts a site at the back of the queue, or returns false if it may not join.
pub fn Schedule.join(edit self, take place: Place) -> Bool {
  claim result == (old self).may_join(old place.session)
  claim @queue == if result { old @queue + [old place] } else { old @queue }

  is_queued = @queue.any(earlier => earlier.session == place.session)
  if is_queued or not @is_connected(place.session) { return false }
  @queue.push(place)
  true
}

// ## Windows

spec fn is_usable(window: Window, now: MonotonicTime) -> Bool {
  now < window.fades_at and window.used + fragments.header_size < window.budget
}

// The limit is reached by windows that could still be used.
pub spec fn Schedule.is_busy(self, now: MonotonicTime) -> Bool {
  @windows.values().count(window => is_usable(window, now)) >= max_windows
}

// No window has been changed or forgotten while a site could still use it.
pub spec fn Schedule.keeps_usable_windows_of(self, earlier: Schedule, now: MonotonicTime) -> Bool {
  every number, window in earlier.windows {
    if is_usable(window, now) { @windows.get(number) == window }
  }
}

// Opens a window and returns its number, or none if `max_windows` are live already.
pub fn Schedule.announce(edit self, budget: Budget, lasts: Duration, now: MonotonicTime) -> Int? {
  claim if result is some(number) {
    number == old @announced_count + 1
      and number == @announced_count
      and @windows[number] == Window { budget, fades_at: now + lasts }
  }

  claim (result is none) == (old self).is_busy(now)

  claim @keeps_usable_windows_of(old self, now)
  claim @announced_count == (result else old @announced_count)

  if @windows.count((_, window) => window.is_live(now)) >= max_windows { return none }
  taken_count = @taken_count
  @windows.retain((_, window) => window.is_live(now) or window.is_recent(taken_count))
  @announced_count += 1
  @windows[@announced_count] = Window { budget, fades_at: now + lasts }
  @announced_count
}

// Whether `session` is at the front of the queue, and some window is open and free.
pub spec fn Schedule.is_turn_of(self, session: Session, now: MonotonicTime) -> Bool {
  @queue.first()?.session == session and any _, window in @windows { is_free(window, now) }
}

// Whether window `number` is open and free, and none that was announced before it is.
pub spec fn Schedule.is_oldest_free(self, number: Int, now: MonotonicTime) -> Bool {
  @windows.has(number)
    and is_free(@windows[number], now)
    and every other, window in @windows { other >= number or not is_free(window, now) }
}

spec fn is_free(window: Window, now: MonotonicTime) -> Bool {
  window.holder is none and now < window.fades_at
}

// The number of the window that `session` could take now.
pub fn Schedule.window_for(self, session: Session, now: MonotonicTime) -> Int? {
  claim (result is not none) == @is_turn_of(session, now)
  claim if result is some(number) { @is_oldest_free(number, now) }

  if @queue.first()?.session != session { return none }
  for number, window in @windows {
    if window.holder is none and window.is_open(now) { return number }
  }

  none
}

// Gives `session` a window if it has its turn, and returns the window's number.
pub fn Schedule.take_window(edit self, session: Session, now: MonotonicTime) -> Int? {
  // The earliest queued site gets a window whenever one is free, and no other site ever does.
  claim (result is not none) == (old self).is_turn_of(session, now)

  // It gets the oldest free window, with all of its budget, and leaves the queue.
  claim if result is some(number) {
    @is_connected(session)
      and (old self).is_oldest_free(number, now)
      and @windows[number]
        == Window { ..(old @windows)[number], holder: session, turn: @taken_count, used: 0 }
      and @queue == (old @queue)[1..]
      and @taken_count == old @taken_count + 1
  }

  claim if result is none { identical(self, old self) }
  claim every other: Int {
    result == other or @windows.get(other) == (old @windows).get(other)
  }

  number = try @window_for(session, now)
  @taken_count += 1
  @windows[number].holder = session
  @windows[number].turn = @taken_count
  _ = @queue.remove(0)
  number
}

// Whether `session` is still connected, and window `number` is its own, is still open, and has room
// for a fragment of `length`.
pub spec fn Schedule.can_carry(
  self,
  number: Int,
  session: Session,
  length: Int,
  now: MonotonicTime,
) -> Bool {
  @is_connected(session)
    and @windows.get(number) is some(window)
    and window.holder == session
    and now < window.fades_at
    and window.used + fragments.header_size + length <= window.budget
}

// Counts a fragment of `length` bytes against a window, or returns false if it can't be carried.
pub fn Schedule.carry(
  edit self,
  number: Int,
  session: Session,
  length: Size,
  now: MonotonicTime,
) -> Bool {
  claim result == (old self).can_carry(number, session, length, now)
  claim if result {
    @windows[number].used == (old @windows)[number].used + fragments.header_size + length
  }

  // No other window pays for it, and a fragment that's refused costs nothing.
  claim every other: Int {
    (result and other == number) or @windows.get(other) == (old @windows).get(other)
  }

  if not @is_connected(session) { return false }
  edit window = @windows.get(number) else return false
  used = window.used + fragments.header_size + length
  if window.holder != session or not window.is_open(now) or used > window.budget { return false }
  window.used = used
  true
}
