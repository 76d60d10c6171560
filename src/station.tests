type PageSize = Int where 1 <= it <= 5
type Ridge = a | ab | b

test "the pages of partial messages have each one once, by site and then by id" (
  keys: List<(Ridge, u32)>,
  page_size: PageSize,
) {
  var state = new()
  for (ridge, id) in keys {
    _ = state.inbox.add(
      MessageKey { site: ridge.name, id },
      Label { size: 2, checksum: 0 },
      1,
      "x",
      Moment.epoch(),
    )
  }

  var unlisted = Set.of(keys).keys().map(((ridge, id)) => (ridge.name, id)).sorted()
  var after: MessageKey? = none
  loop {
    page = state.partial_messages(after, page_size)
    expect page.map(summary => (summary.key.site[..], summary.key.id))
      == unlisted.first_items(page_size)
    after = copy (page.last() else break).key
    unlisted.remove_range(0, page.size)
  }
}

// Each message is "x", and its id is its index.
fn with_dropped(is_dropped: [Bool]) -> State {
  var state = new()
  label = Label { size: 1, checksum: 0x8cdc1683 }
  for id in 0..is_dropped.size {
    key = MessageKey { site: "ridge", id: u32(id) }
    delivery = Delivery { key, label, number: 1, payload: ['x'], at: Moment.epoch() }
    expect state.restore(:delivery(delivery))
    if is_dropped[id] { expect state.restore(:removal(key)) }
  }

  state
}

test "the pages of complete messages leave out dropped ones, and are still full" (
  is_dropped: List<Bool>,
  page_size: PageSize,
) {
  state = with_dropped(is_dropped)
  kept = List.filled_by(is_dropped.size, id => id).filter(id => not is_dropped[id])
  for after in 0..=is_dropped.size {
    page = state.complete_messages(after, page_size)
    expect page.map(listed => (listed.number, Int(listed.key.id)))
      == kept.filter(id => id >= after).first_items(page_size).map(id => (id + 1, id))
  }
}

test "a checkpoint's records rebuild the messages, dropped or not" (is_dropped: List<Bool>) {
  state = with_dropped(is_dropped)
  var loaded = new()
  for i in 0..is_dropped.size { expect loaded.restore(state.complete_record(i)) }
  expect loaded.inbox.complete.entry_list() == state.inbox.complete.entry_list()

  oldest_kept = is_dropped.find(false) else is_dropped.size
  expect state.inbox.oldest_kept == oldest_kept and loaded.inbox.oldest_kept == oldest_kept
}

test "a site that redials counts once toward the memory" {
  var state = new()
  for site in ["a", "b", "a"] { _ = state.connect(site) }
  expect state.connected_count_with("a") == 2 and state.connected_count_with("c") == 3
}

test "the latest windows to be taken are listed, even while older ones are open" {
  var state = new()
  for i in 0..1003 {
    session = state.connect("ridge").session
    _ = state.join(Place { session, message_count: 1, byte_count: 1 })
    window = state.announce(9, 60s) else panic("the trail was turned away")
    expect state.take_window(session)?.window == window
    if i >= 5 {
      _ = state.receive(window, session, u32(i), Label { size: 1, checksum: 0 }, 1, "x")
    }
  }

  expect state.usage().windows.map(window => window.number) == List.filled_by(1000, i => i + 4)
}
