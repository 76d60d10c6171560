type PageSize = Int where 1 <= it <= 5
type Ridge = a | ab | b

test "the pages of partial messages have each one once, by site and then by id" (
  keys: List<(Ridge, u32)>,
  page_size: PageSize,
) {
  var state = new()
  for (ridge, id) in keys {
    _ = state.inbox.add(
      MessageKey { site: ridge.name, id },
      Label { size: 2, checksum: 0 },
      1,
      "x",
      Moment.epoch(),
    )
  }

  var unlisted = Set.of(keys).keys().map(((ridge, id)) => (ridge.name, id)).sorted()
  var after: MessageKey? = none
  loop {
    page = state.partial_messages(after, page_size)
    expect page.map(summary => (summary.key.site[..], summary.key.id))
      == unlisted.first_items(page_size)
    after = copy (page.last() else break).key
    unlisted.remove_range(0, page.size)
  }
}

test "a site that redials counts once toward the memory" {
  var state = new()
  for site in ["a", "b", "a"] { _ = state.connect(site) }
  expect state.connected_count_with("a") == 2 and state.connected_count_with("c") == 3
}
