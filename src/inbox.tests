const key: MessageKey = MessageKey { site: "ridge", id: 1 }
const at: Moment = Moment.epoch()

// This checksum is the standard check value of CRC-32, for "123456789".
const label: Label = Label { size: 9, checksum: 0xcbf43926 }

test "a message is complete at its last fragment, and only then" {
  var inbox = new()
  expect inbox.add(key, label, 1, "1234", at) == :stored
  expect inbox.add(key, label, 2, "5678", at) == :stored
  expect inbox.status(key, label)
    == :unfinished(Progress { id: 1, size: 9, received: 8, fragment_count: 2 })

  expect inbox.add(key, label, 3, "9", at) == :completed
  expect inbox.content(key) is some(content) and content.bytes == "123456789"
  expect inbox.partial.is_empty()

  expect inbox.add(key, label, 3, "9", at) == :unexpected
  expect inbox.add(key, label, 1, "123456789", at) == :unexpected
  expect inbox.status(key, label) == :complete
}

test "a fragment that's repeated, early, empty or too long is refused" {
  var inbox = new()
  expect inbox.add(key, label, 1, "1234", at) == :stored
  (number, payload) = each((1, "1234"), (3, "9"), (2, ""), (2, "567890"))
  expect inbox.add(key, label, number, payload, at) == :unexpected
  expect inbox.add(key, label, 2, "56789", at) == :completed
}

test "an id belongs to one message of one site" {
  var inbox = new()
  _ = inbox.add(key, label, 1, each("1234", "123456789"), at)
  other = each(Label { ..label, size: 10 }, Label { ..label, checksum: 0 })
  expect inbox.status(key, other) == :conflict
  expect inbox.add(key, other, 2, "5", at) == :unexpected
  expect inbox.status(MessageKey { site: "saddle", id: 1 }, other) is :unfinished(_)
}

test "a message with the wrong checksum is discarded, and can be sent again" {
  var inbox = new()
  expect inbox.add(key, label, 1, "1234", at) == :stored
  expect inbox.add(key, label, 2, "56780", at) == :corrupt
  expect inbox.complete.is_empty() and inbox.partial.is_empty()
  expect inbox.add(key, label, 1, "123456789", at) == :completed
}

test "a message is dropped only once it's complete, and can't then be completed again" {
  var inbox = new()
  expect not inbox.drop(key)
  expect inbox.add(key, label, 1, "1234", at) == :stored
  expect not inbox.drop(key)
  expect inbox.add(key, label, 2, "56789", at) == :completed

  expect inbox.drop(key) and inbox.content(key) is none
  expect not inbox.drop(key)
  expect inbox.status(key, label) == :complete and inbox.outcome(key) == :completed
  expect inbox.status(key, Label { ..label, checksum: 0 }) == :conflict
  expect inbox.add(key, label, 1, "123456789", at) == :unexpected
}

expect survives_the_trip(key, "snow", [9, 10, 64, 9])
