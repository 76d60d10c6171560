// Rejoins fragments into messages, and keeps the messages that are complete.
// It runs inside the shared state, where a panic would end the whole server.
must only panic explicitly

import bytes { Bytes }
import crc
import ./fragments { MessageId, MessageSize, Progress }

// Each site chooses its own ids.
pub data MessageKey { site: Text, id: MessageId }

MessageKey is Ordered

// What a site says of a message before sending it. The checksum, a CRC-32, keeps a site that has
// reused an id from having two messages joined into one, or the second taken for the first.
pub data Label { size: MessageSize, checksum: u32 }

pub data Partial { label: Label, bytes: List<u8> = [], fragment_count: Size = 0 }
  where fragment_count <= bytes.size < label.size

// `at` is when its last fragment arrived.
pub data Content { bytes: List<u8>, at: Moment }

// A message that's been dropped has no content. The rest of it stays, or a site that missed its
// COMPLETE could send it again, and its number could go to another.
pub data Complete { label: Label, content: Content? }
  where (content?.bytes.size else label.size) == label.size

// A fragment, and when it arrived.
pub data Delivery { key: MessageKey, label: Label, number: Int, payload: List<u8>, at: Moment }

// What's saved. Replaying these in order rebuilds an inbox. A `removal` drops a message, and once
// the log is rewritten, a `tombstone` stands for both.
pub type Record =
  | delivery(Delivery)
  | partial(key: MessageKey, message: Partial)
  | removal(key: MessageKey)
  | tombstone(key: MessageKey, label: Label)

pub Record is Bytes { is_saved = true }

pub fn Record.key(self) -> read MessageKey {
  match self {
    :delivery(delivery) => delivery.key
    :partial(key, _) | :removal(key) | :tombstone(key, _) => key
  }
}

pub type Inbox {
  pub readonly partial: Map<MessageKey, Partial> = Map(),
  pub readonly complete: Map<MessageKey, Complete> = Map(),  // in the order they were completed
  pub readonly byte_count: i128 = 0,
  pub readonly oldest_kept: Size = 0,  // where listings start, so old drops don't slow them down
}
  claim @oldest_kept <= @complete.size
    and every i in 0..@oldest_kept { @complete.entry_list()[i].value.content is none }

  claim @byte_count
    == @partial.values().sum(message => message.bytes.size)
      + @complete.values().sum(message => message.content?.bytes.size else 0)

  claim every key, _ in @partial { not @complete.has(key) }

  // A complete message has the checksum that its site gave for it.
  claim every _, message in @complete {
    if message.content is some(content) { crc.crc32_of(0, content.bytes) == message.label.checksum }
  }

  claim every method { @remembers_complete_of(old self) }
  claim every method except [drop] { @keeps_complete_of(old self) }

// No complete message has been forgotten, so none can be completed again. Each has kept its
// position too, which gives it its number. It's as it was unless it's dropped, and that's for good.
pub spec fn Inbox.remembers_complete_of(self, earlier: Inbox) -> Bool {
  earlier.complete.keys().is_prefix_of(@complete.keys())
    and every key, message in earlier.complete {
      @complete.get(key) is some(now)
        and now.label == message.label
        and (now.content is none or now.content == message.content)
    }
}

// No complete message has been dropped either.
pub spec fn Inbox.keeps_complete_of(self, earlier: Inbox) -> Bool {
  earlier.complete.entry_list().is_prefix_of(@complete.entry_list())
    and every key, message in earlier.complete { @complete.get(key) == message }
}

pub spec fn Inbox.has_same_messages_as(self, earlier: Inbox) -> Bool {
  @partial == earlier.partial and @complete.entry_list() == earlier.complete.entry_list()
}

pub fn new() -> Inbox { Inbox {} }

// `conflict` means that the site has used this id for another message.
pub type Status = unfinished(Progress) | complete | conflict

pub fn Inbox.status(self, key: MessageKey, label: Label) -> Status {
  claim (result is :complete) == (@complete.get(key)?.label == label)
  claim (result is :conflict)
    == ((@complete.get(key)?.label else @partial.get(key)?.label else label) != label)

  // An unfinished message carries on after the bytes and the fragments that have arrived.
  claim if result is :unfinished(progress) {
    progress.id == key.id
      and progress.size == label.size
      and progress.received == @received(key).size
      and progress.fragment_count == (@partial.get(key)?.fragment_count else 0)
  }

  if @complete.get(key) is some(message) {
    return if message.label == label { :complete } else { :conflict }
  }

  message = @partial.get(key) else return :unfinished(Progress { id: key.id, size: label.size })
  if message.label != label { return :conflict }
  :unfinished(Progress {
    id: key.id,
    size: label.size,
    received: message.bytes.size,
    fragment_count: message.fragment_count,
  })
}

// - `stored`: more fragments have to follow.
// - `corrupt`: that was the last fragment, but the checksum is wrong, so the message was discarded.
// - `unexpected`: it isn't the message's next fragment.
pub type Arrival = stored | completed | corrupt | unexpected

pub spec fn Inbox.received(self, key: MessageKey) -> [u8] {
  if @partial.get(key) is some(message) { message.bytes } else { [] }
}

// Whether `add` would accept this as its message's next fragment.
pub fn Inbox.expects(self, key: MessageKey, label: Label, number: Int, length: Int) -> Bool {
  @status(key, label) is :unfinished(progress)
    and number == progress.fragment_count + 1
    and 0 < length <= label.size - progress.received
}

// Takes now the memory that a partial message will need to grow by `length` bytes.
pub fn Inbox.make_room(edit self, key: MessageKey, length: Size) {
  claim identical(self, old self)

  if edit @partial.get(key) is some(message) { message.bytes.reserve(length) }
}

// Gives a partial message room for just `size` bytes in all, where `make_room` may leave it more.
pub fn Inbox.set_room(edit self, key: MessageKey, size: Size) {
  claim identical(self, old self)

  edit message = @partial.get(key) else return
  var bytes = List<u8>()
  bytes.reserve(size)
  bytes.extend(message.bytes)
  message.bytes = bytes
}

// Makes the tables large enough for that many more messages.
pub fn Inbox.reserve(edit self, complete_count: Size, partial_count: Size) {
  claim @has_same_messages_as(old self)

  @complete.reserve(complete_count)
  @partial.reserve(partial_count)
}

// What became of a message's latest fragment.
pub fn Inbox.outcome(self, key: MessageKey) -> Arrival {
  claim (result is :completed) == @complete.has(key)

  if @complete.has(key) { :completed } else if @partial.has(key) { :stored } else { :corrupt }
}

pub fn Inbox.add(
  edit self,
  key: MessageKey,
  label: Label,
  number: Int,
  payload: [u8],
  at: Moment,
) -> Arrival {
  // Fragments are accepted once each and in order, and are joined with nothing added or lost.
  claim (result is not :unexpected)
    == (not (old @complete).has(key)
      and ((old @partial).get(key)?.label else label) == label
      and number == ((old @partial).get(key)?.fragment_count else 0) + 1
      and 0 < payload.size <= label.size - (old self).received(key).size)
  claim if result is :stored {
    @received(key) == (old self).received(key) + payload
      and @partial[key].label == label
      and @partial[key].fragment_count == number
  }

  claim if result is :unexpected { identical(self, old self) }
  claim if result is not :unexpected { @outcome(key) == result }

  // A message is reported complete just when it's first whole.
  claim (result is :completed) == (@complete.has(key) and not (old @complete).has(key))
  claim if result is :completed {
    @complete[key].content is some(content)
      and content.bytes == (old self).received(key) + payload
      and @complete[key].label == label
      and content.bytes.size == label.size
      and content.at == at
  }

  // The checksum alone decides whether a whole message is kept.
  claim if result is not :unexpected {
    joined = (old self).received(key) + payload
    is_whole = joined.size == label.size
    is_intact = crc.crc32_of(0, joined) == label.checksum
    (result is :completed) == (is_whole and is_intact)
      and (result is :corrupt) == (is_whole and not is_intact)
  }

  // Nothing else loses a byte that has arrived, and a discarded message can be sent afresh.
  claim result is :corrupt
    or (old self).received(key).is_prefix_of(@content(key)?.bytes else @received(key))
  claim if result is :corrupt { not @partial.has(key) and not @complete.has(key) }

  // No other message is touched.
  claim every other: MessageKey {
    other == key
      or (@partial.get(other) == (old @partial).get(other)
        and @complete.get(other) == (old @complete).get(other))
  }

  if not @expects(key, label, number, payload.size) { return :unexpected }

  var bytes = match take @partial.swap_remove(key) {
    some(message) => take message.bytes
    none => List<u8>()
  }

  bytes.extend(payload)
  @byte_count += payload.size
  if bytes.size < label.size {
    @partial[key] = Partial { label, bytes, fragment_count: number }
    return :stored
  }

  if crc.crc32(0, bytes) != label.checksum {
    @byte_count -= bytes.size
    return :corrupt
  }

  @complete[key] = Complete { label, content: Content { bytes, at } }
  :completed
}

// Returns none unless the message is complete, and hasn't been dropped.
pub fn Inbox.content(self, key: MessageKey) -> read Content? {
  try (try @complete.get(key)).content
}

// That message had its bytes and now has none, and no other message is touched.
pub spec fn Inbox.has_dropped_just(self, key: MessageKey, earlier: Inbox) -> Bool {
  earlier.complete.get(key)?.content is not none
    and @complete.get(key)?.content is none
    and identical(@partial, earlier.partial)
    and @complete.keys() == earlier.complete.keys()
    and every other: MessageKey {
      other == key or @complete.get(other) == earlier.complete.get(other)
    }
}

// Frees a complete message's bytes. Returns false if it has none.
pub fn Inbox.drop(edit self, key: MessageKey) -> Bool {
  claim result == ((old @complete).get(key)?.content is not none)
  claim if result { @has_dropped_just(key, old self) } else { identical(self, old self) }

  content = @content(key) else return false
  @byte_count -= content.bytes.size
  @complete[key].content = none
  @oldest_kept = next_kept(@complete, @oldest_kept)
  true
}

// The position of the first message from `start` on that hasn't been dropped, or else the end.
fn next_kept(messages: Map<MessageKey, Complete>, start: Size) -> Size {
  var position = start
  while position < messages.size and messages.value_at(position).content is none { position += 1 }
  position
}

// Puts back a message that was saved in part. Returns false if there's one with that key already.
pub fn Inbox.restore_partial(edit self, key: MessageKey, take message: Partial) -> Bool {
  claim result == not ((old @partial).has(key) or (old @complete).has(key))
  claim @partial.get(key) == if result { some(old message) } else { (old @partial).get(key) }
  claim every other: MessageKey {
    other == key or @partial.get(other) == (old @partial).get(other)
  }

  claim identical(@complete, old @complete)

  if @partial.has(key) or @complete.has(key) { return false }
  @byte_count += message.bytes.size
  @partial[key] = message
  true
}

// Puts back a message that was dropped. Returns false if there's one with that key already.
pub fn Inbox.restore_dropped(edit self, key: MessageKey, label: Label) -> Bool {
  claim result == not ((old @partial).has(key) or (old @complete).has(key))
  claim if result { @complete.get(key) == Complete { label, content: none } }
  claim if not result { identical(self, old self) }
  claim every other: MessageKey {
    other == key or @complete.get(other) == (old @complete).get(other)
  }

  claim identical(@partial, old @partial)

  if @partial.has(key) or @complete.has(key) { return false }
  @complete[key] = Complete { label, content: none }
  @oldest_kept = next_kept(@complete, @oldest_kept)
  true
}

// Only for its claim, which ties splitting to rejoining: a message that's sent through windows of
// any budgets arrives as exactly its original bytes, in no more windows than it has bytes.
pub fn survives_the_trip(key: MessageKey, original: [u8], budgets: [fragments.Budget]) -> Bool {
  require 1 <= original.size <= min(budgets.size, fragments.max_message_size)
  claim result

  label = Label { size: original.size, checksum: crc.crc32(0, original) }
  var inbox = new()
  for at, budget in budgets {
    invariant not inbox.complete.has(key) and (inbox.partial.get(key)?.label else label) == label
    invariant at <= inbox.received(key).size < original.size
    invariant inbox.received(key) == original[..inbox.received(key).size]

    :unfinished(progress) = inbox.status(key, label) else return false
    [fragment] = fragments.plan([progress], budget) else return false
    payload = original[fragment.offset..fragment.offset + fragment.length]
    match inbox.add(key, label, fragment.number, payload, Moment.epoch()) {
      :stored => {}
      :completed => return inbox.content(key) is some(whole) and whole.bytes == original
      :corrupt | :unexpected => return false
    }
  }

  false
}
