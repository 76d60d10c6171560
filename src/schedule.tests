fn place_of(session: Session) -> Place { Place { session, message_count: 1, byte_count: 10 } }

// A site that isn't connected gets a number that no session has.
fn Schedule.session(self, site: Str) -> Session {
  Session { site, number: @connected.get(site) else 0 }
}

fn Schedule.arrive(edit self, site: Str) {
  session = @connect(site)
  expect @join(place_of(session))
}

fn queued(sites: [Str]) -> Schedule {
  var schedule = new()
  for site in sites { schedule.arrive(site) }
  schedule
}

test "no more windows open than the limit, until some fade" {
  var schedule = new()
  now = Clock.monotonic()
  for number in 1..=max_windows { expect schedule.announce(64, 1s, now) == number }

  expect schedule.announce(64, 1s, now + 999ms) is none
  expect schedule.announce(64, 1s, now + 1s) == max_windows + 1
}

test "overlapping windows go to the queue in order, one site each" {
  var schedule = queued(["a", "b", "c"])
  now = Clock.monotonic()
  for _ in 0..2 { _ = schedule.announce(64, 1s, now) }

  expect schedule.take_window(schedule.session("b"), now) is none
  expect schedule.take_window(schedule.session("a"), now) == 1
  expect schedule.take_window(schedule.session("a"), now) is none
  expect schedule.take_window(schedule.session("b"), now) == 2
  expect schedule.take_window(schedule.session("c"), now) is none
}

test "the oldest free window goes first, even if a later one is larger or fades sooner" {
  var schedule = queued(["a", "b", "c"])
  now = Clock.monotonic()
  _ = schedule.announce(64, 1ms, now)
  _ = schedule.announce(9, 60s, now)
  _ = schedule.announce(64, 2s, now)

  // This one forgets the first, which has faded, and that mustn't disturb the order.
  _ = schedule.announce(1000, 1s, now + 1ms)
  for i, site in ["a", "b", "c"] {
    expect schedule.take_window(schedule.session(site), now + 1ms) == i + 2
  }
}

test "a site that disconnects or redials rejoins at the back" {
  var schedule = queued(["a", "b", "c"])
  if each(true, false) { schedule.disconnect(schedule.session("a")) }
  schedule.arrive("a")
  expect schedule.queue.map(place => place.session.site) == ["b", "c", "a"]
}

test "a site's next session can't use its last one's window, or be ended in its stead" {
  var schedule = queued(["a"])
  first = schedule.session("a")
  now = Clock.monotonic()
  _ = schedule.announce(64, 1s, now)
  expect schedule.take_window(first, now) == 1
  schedule.disconnect(first)

  schedule.arrive("a")
  second = schedule.session("a")
  expect not schedule.carry(1, second, 1, now)
  schedule.disconnect(first)
  expect schedule.is_connected(second) and schedule.queue == [place_of(second)]
}

test "a session that has been replaced can't queue, take a window or use the one that it took" {
  var schedule = queued(["a"])
  first = schedule.session("a")
  now = Clock.monotonic()
  for _ in 0..2 { _ = schedule.announce(64, 1s, now) }
  expect schedule.take_window(first, now) == 1

  second = schedule.connect("a")
  expect not schedule.carry(1, each(first, second), 1, now)
  expect not schedule.join(place_of(first))
  expect schedule.join(place_of(second))
  expect schedule.take_window(first, now) is none
  expect schedule.take_window(second, now) == 2
}

test "only a connected site joins the queue, and not again until it has had its turn" {
  var schedule = queued(["a", "b"])
  expect not schedule.join(place_of(schedule.session(each("a", "b", "stranger"))))

  now = Clock.monotonic()
  _ = schedule.announce(64, 1s, now)
  expect schedule.take_window(schedule.session("a"), now) == 1
  expect schedule.join(place_of(schedule.session("a")))
  expect schedule.queue.map(place => place.session.site) == ["b", "a"]
}

test "a window can be taken until it fades, and isn't passed on if its site leaves" {
  var schedule = queued(["a", "b"])
  now = Clock.monotonic()
  _ = schedule.announce(64, 1s, now)
  expect schedule.take_window(schedule.session("a"), now + 1s) is none
  expect schedule.take_window(schedule.session("a"), now + 999ms) == 1
  schedule.disconnect(schedule.session("a"))
  expect schedule.take_window(schedule.session("b"), now + 999ms) is none
}

test "a window carries only its own site's fragments, in time and within the budget" {
  var schedule = queued(["a", "b"])
  now = Clock.monotonic()
  _ = schedule.announce(30, 1s, now)
  expect not schedule.carry(1, schedule.session("a"), 1, now)
  expect schedule.take_window(schedule.session("a"), now) == 1

  expect not schedule.carry(1, schedule.session("b"), 1, now)
  expect not schedule.carry(1, schedule.session("a"), 1, now + 1s)
  expect schedule.carry(1, schedule.session("a"), 10, now)
  expect not schedule.carry(1, schedule.session("a"), 5, now)
  expect schedule.carry(1, schedule.session("a"), 4, now)
  expect schedule.windows[1].used == 30
}

test "the oldest used window is forgotten first, but never one that's open" {
  var schedule = new()
  start = Clock.monotonic()
  for i in 0..max_windows + 3 {
    now = start + 1ms * i
    schedule.arrive("site-{i}")
    _ = schedule.announce(64, if i == 0 { 60s } else { 1ms }, now)
    expect schedule.take_window(schedule.session("site-{i}"), now) == i + 1
  }

  _ = schedule.announce(64, 1ms, start + 2s)
  expect schedule.windows.keys() == [1] + List.filled_by(max_windows + 1, i => i + 4)
}

test "a window whose budget is spent makes way for a new one, though it hasn't faded" {
  var schedule = queued(["a"])
  now = Clock.monotonic()
  for _ in 0..max_windows { _ = schedule.announce(18, 1s, now) }
  expect schedule.take_window(schedule.session("a"), now) == 1

  expect schedule.carry(1, schedule.session("a"), 1, now)
  expect schedule.announce(18, 1s, now) is none
  expect schedule.carry(1, schedule.session("a"), 1, now)
  expect schedule.announce(18, 1s, now) == max_windows + 1
}
