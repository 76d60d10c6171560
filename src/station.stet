// The state that all connections share. A panic here would end the whole server.
must only panic explicitly

import tasks
import server/waiters { Waiters }
import ./fragments { Budget, MessageId }
import ./inbox { Delivery, Inbox, Label, MessageKey, Record }
import ./schedule { Place, Schedule, Session, Window }

pub locked port Station = State {
  connect,
  disconnect,
  is_connected,
  connected_count_with,
  join,
  announce,
  answer_waiter,
  take_window,
  status,
  receive,
  outcome,
  request_drop,
  is_dropped,
  is_saving,
  has_unsaved,
  unsaved,
  confirm_next,
  restore,
  reserve,
  set_room,
  is_partial,
  counts,
  kept_bytes,
  complete_record,
  removal_record,
  partial_record,
  queue,
  usage,
  partial_messages,
  complete_messages,
  message,
}

// Operators have to see the queue's order, which Waiters doesn't show. So the order is the
// schedule's, and each session waits under its own key, which has an item when it has its turn.
//
// The inbox has only what's been saved, so anyone may be told what's in it. A fragment or a
// removal waits in the backlog until then.
pub type State {
  pub readonly schedule: Schedule = schedule.new(),
  pub readonly inbox: Inbox = inbox.new(),
  backlog: Deque<Record> = Deque(),   // oldest first
  saving: Set<MessageKey> = Set(),    // the messages that have a fragment there
  dropping: Set<MessageKey> = Set(),  // and those that have a removal
  saved_count: Size = 0,              // how many records have left it
  waiting: Waiters = Waiters.new(),
}
  // The schedule's rules hold across the station's methods too, so none of them can swap it.
  claim every method { @schedule.keeps_windows_of(old @schedule) }
  claim every method except [take_window] { @schedule.keeps_holders_of(old @schedule) }
  claim every method except [connect, join, disconnect, take_window] {
    @schedule.queue == old @schedule.queue
  }

  claim every method except [announce, take_window, receive] {
    @schedule.windows == old @schedule.windows
  }

  claim every method except [connect, disconnect] { @schedule.connected == old @schedule.connected }

  claim every method { @schedule.session_count >= old @schedule.session_count }

  // So do the inbox's, and only a record that's been saved changes it.
  claim every method { @inbox.remembers_complete_of(old @inbox) }
  claim every method except [confirm_next, restore, reserve] { identical(@inbox, old @inbox) }

  // Each fragment in the backlog is the next of its message, each removal is of a message that's
  // kept, and no message has two records there. So whatever is written to the log can be replayed.
  claim every i, record in @backlog {
    match record {
      :delivery(delivery) => @saving.has(delivery.key)
        and @inbox.expects(delivery.key, delivery.label, delivery.number, delivery.payload.size)
      :removal(key) => @dropping.has(key) and @inbox.complete.get(key)?.content is not none
      :partial(_, _) | :tombstone(_, _) => false
    } and every j in 0..i { @backlog[j].key() != record.key() }
  }

  claim every key in @dropping { @backlog.has(:removal(key)) }

  // It stays there, under the same number, until it's saved.
  claim every method except [receive, request_drop, confirm_next] { @backlog == old @backlog }
  claim every method except [confirm_next] { @saved_count == old @saved_count }

pub fn new() -> State { State {} }

// ## Taking turns

const replacements = tasks.Notify.new()

// Is woken when `session` is replaced.
pub fn replacement_signal(session: Session) -> tasks.Notify { replacements.derive(session.number) }

pub data Admission { session: Session, has_replaced: Bool }

pub fn State.connect(edit self, site: Str) -> Admission {
  // A new session takes over from any that the site had, and the other sites keep theirs.
  claim result.session.site == site and result.session.number > old @schedule.session_count
  claim result.has_replaced == (old @schedule).connected.has(site)
  claim every other: Session {
    @schedule.is_connected(other)
      == if other.site == site {
        other == result.session
      } else {
        (old @schedule).is_connected(other)
      }
  }

  // The site loses its place, and the others keep their order.
  claim @schedule.queue == (old @schedule).queue.filter(place => place.session.site != site)
  claim if result.has_replaced { @has_woken_front() }

  earlier = @schedule.connected.get(site)
  session = @schedule.connect(site)
  if earlier is some(number) {
    replacement_signal(Session { site, number }).wake_all()
    @wake_front(Clock.monotonic())
  }

  Admission { session, has_replaced: earlier is not none }
}

pub fn State.disconnect(edit self, session: Session) {
  // The late close of a session that was replaced costs nobody a name or a place.
  claim if not (old @schedule).is_connected(session) {
    @schedule.connected == old @schedule.connected and @schedule.queue == old @schedule.queue
  }

  // The session loses its place and its name, and the others keep their order.
  claim every other: Session {
    @schedule.is_connected(other) == (other != session and (old @schedule).is_connected(other))
  }

  claim @schedule.queue == (old @schedule).queue.filter(place => place.session != session)
  claim @has_woken_front()

  @schedule.disconnect(session)
  @wake_front(Clock.monotonic())
}

pub fn State.is_connected(self, session: Session) -> Bool { @schedule.is_connected(session) }

// How many sites there would be once `site` had connected.
pub fn State.connected_count_with(self, site: Str) -> Int {
  @schedule.connected.size + if @schedule.connected.has(site) { 0 } else { 1 }
}

// Returns the site's position in the queue, counting from 1, or none if it may not join.
pub fn State.join(edit self, take place: Place) -> Size? {
  claim (result is not none) == (old @schedule).may_join(old place.session)
  claim if result is none { @schedule.queue == old @schedule.queue }
  claim if result is some(position) {
    @schedule.queue == old @schedule.queue + [old place] and position == @schedule.queue.size
  }

  if @schedule.join(place) { @schedule.queue.size } else { none }
}

pub fn State.announce(edit self, budget: Budget, lasts: Duration) -> Int? {
  // The window has the trail's budget, and lasts as long as the trail, from now.
  claim if result is some(number) {
    last Clock.monotonic returned now
      and @schedule.windows.get(number) == Window { budget, fades_at: now + lasts }
  }

  // It's the only new window, and none that a site could still use is lost.
  claim @schedule.announced_count
    == old @schedule.announced_count + (if result is none { 0 } else { 1 })
  claim last Clock.monotonic returned now and @schedule.keeps_usable_windows_of(old @schedule, now)

  claim last Clock.monotonic returned now and (result is none) == (old @schedule).is_busy(now)
  claim @has_woken_front()

  now = Clock.monotonic()
  number = @schedule.announce(budget, lasts, now)
  @wake_front(now)
  number
}

pub fn waiter_key(session: Session) -> Text { "{session.number}" }

pub fn State.answer_waiter(edit self, session: Session, query: waiters.Query) -> waiters.Reply {
  has_turn = @schedule.window_for(session, Clock.monotonic()) is not none
  @waiting.answer(query, _ => if has_turn { 1 } else { 0 })
}

pub data Turn { window: Int, budget: Budget }

pub fn State.take_window(edit self, session: Session) -> Turn? {
  // A site gets a turn just when it's at the front of the queue and a window is free.
  claim last Clock.monotonic returned now
    and (result is not none) == (old @schedule).is_turn_of(session, now)
  claim if result is none { identical(@schedule, old @schedule) }

  // No window is wasted on a session that has ended or been replaced.
  claim if result is not none { (old @schedule).is_connected(session) }

  // The turn names the oldest free window, which is now this session's, and has that window's
  // budget, none of which is spent.
  claim if result is some(turn) {
    last Clock.monotonic returned now
      and (old @schedule).is_oldest_free(turn.window, now)
      and @schedule.windows[turn.window].holder == session
      and @schedule.windows[turn.window].budget == turn.budget
      and @schedule.windows[turn.window].used == 0
      and @schedule.queue == (old @schedule).queue[1..]
  }

  // The site takes no other window.
  claim every other: Int {
    result?.window == other or @schedule.windows.get(other) == (old @schedule).windows.get(other)
  }

  claim if result is not none { @has_woken_front() }

  now = Clock.monotonic()
  window = try @schedule.take_window(session, now)
  turn = Turn { window, budget: @schedule.windows[window].budget }
  @wake_front(now)  // Another window may be open too.
  turn
}

// Whether this call woke the site at the front, if it left that site with a window to take. A site
// that isn't woken notices up to a second late, when the trail may have faded.
spec fn State.has_woken_front(self) -> Bool {
  last Clock.monotonic returned now
    and if @schedule.queue.first() is some(front) and @schedule.is_turn_of(front.session, now) {
      any Waiters.wake(_, key, available) returned _ {
        key == waiter_key(front.session).bytes and available > 0
      }
    }
}

fn State.wake_front(edit self, now: MonotonicTime) {
  front = @schedule.queue.first() else return
  if @schedule.window_for(front.session, now) is not none {
    @waiting.wake(waiter_key(front.session), 1)
  }
}

// ## Messages

spec fn State.has_no_unsaved_fragment(self, key: MessageKey) -> Bool {
  every record in @backlog {
    if record is :delivery(delivery) { delivery.key != key }
  }
}

// Returns none while one of the message's fragments is being saved.
pub fn State.status(self, key: MessageKey, label: Label) -> inbox.Status? {
  claim if result is not none { @has_no_unsaved_fragment(key) }

  if @is_saving(key) { none } else { @inbox.status(key, label) }
}

// - `accepted`: it counts, and is waiting to be saved.
// - `late`: the window couldn't carry it, since it had faded or its session was over.
// - `unexpected`: it isn't the message's next fragment.
pub type Reception = accepted | late | unexpected

pub fn State.receive(
  edit self,
  window: Int,
  session: Session,
  id: MessageId,
  label: Label,
  number: Int,
  payload: [u8],
) -> Reception {
  // A fragment is accepted only through its own session's window, and within the budget. A session
  // that has been replaced stores nothing.
  claim if result is not :accepted { @backlog == old @backlog }
  claim if result is not :late {
    (old @schedule).is_connected(session)
      and (old @schedule).windows.get(window) is some(before)
      and before.holder == session
      and @schedule.windows[window].used == before.used + fragments.header_size + payload.size
      and @schedule.windows[window].used <= before.budget
  }

  // No other window pays for it, and a fragment that's late costs nothing.
  claim every other: Int {
    (result is not :late and other == window)
      or @schedule.windows.get(other) == (old @schedule).windows.get(other)
  }

  // It's late only if that window can't carry it now, however much is waiting to be saved.
  claim last Clock.monotonic returned now
    and (result is not :late) == (old @schedule).can_carry(window, session, payload.size, now)

  // Otherwise it's accepted just if it's the next of its message.
  claim if result is not :late {
    key = MessageKey { site: session.site, id }
    (result is :accepted)
      == (not (old self).is_saving(key) and @inbox.expects(key, label, number, payload.size))
  }

  // It joins the back of the backlog, once, with the time.
  claim if result is :accepted {
    last Clock.now returned now
      and @backlog.size == old @backlog.size + 1
      and (every i in 0..old @backlog.size { @backlog[i] == (old @backlog)[i] })
      and @backlog.last() is some(:delivery(added))
      and (added.key.site, added.key.id) == (session.site, id)
      and (added.label, added.number, added.at) == (label, number, now)
      and added.payload == payload
  }

  if not @schedule.carry(window, session, payload.size, Clock.monotonic()) { return :late }
  key = MessageKey { site: session.site, id }
  if @is_saving(key) or not @inbox.expects(key, label, number, payload.size) { return :unexpected }

  // Otherwise a long backlog could pass every check of the memory, and then overfill it.
  @inbox.make_room(key, payload.size)
  @saving.add(key)
  @backlog.push_back(:delivery(Delivery { key, label, number, payload, at: Clock.now() }))
  arrival_signal.wake_all()
  :accepted
}

// What became of the message's latest fragment, or none while that's being saved.
pub fn State.outcome(self, key: MessageKey) -> inbox.Arrival? {
  claim if result is some(arrival) {
    arrival == @inbox.outcome(key) and @has_no_unsaved_fragment(key)
  }

  if @is_saving(key) { none } else { @inbox.outcome(key) }
}

// - `accepted`: its removal is waiting to be saved.
// - `repeated`: so is one that was asked for earlier.
// - `missing`: the message is partial, unknown or dropped already.
pub type DropRequest = accepted | repeated | missing

pub fn State.request_drop(edit self, key: MessageKey) -> DropRequest {
  // Any message that can be read can be dropped, by one request.
  claim (result is :missing) == (@inbox.complete.get(key)?.content is none)
  claim if result is not :missing { (result is :repeated) == (old @backlog).has(:removal(key)) }

  // The removal of just that message joins the back of the backlog.
  claim if result is not :accepted { @backlog == old @backlog }
  claim if result is :accepted {
    @backlog.size == old @backlog.size + 1
      and (every i in 0..old @backlog.size { @backlog[i] == (old @backlog)[i] })
      and @backlog.last() == Record.removal(key)
  }

  if @inbox.content(key) is none { return :missing }
  if not @dropping.add(key) { return :repeated }
  @backlog.push_back(:removal(key))
  arrival_signal.wake_all()
  :accepted
}

pub fn State.is_dropped(self, key: MessageKey) -> Bool {
  claim result == (@inbox.complete.has(key) and @message(key) is none)

  @inbox.complete.get(key) is some(message) and message.content is none
}

// ## Saving

// Is woken when there's a record to save.
pub const arrival_signal = tasks.Notify.new()

const saves = tasks.Notify.new()

// Is woken when a change to one of the site's messages has been saved.
pub fn save_signal(site: Str) -> tasks.Notify { saves.derive_from_text(site) }

pub fn State.is_saving(self, key: MessageKey) -> Bool { @saving.has(key) }

pub fn State.has_unsaved(self) -> Bool { not @backlog.is_empty() }

// Records are numbered from 1 in each run. Returns none unless that one is in the backlog.
pub fn State.unsaved(self, number: Int) -> Record? {
  claim (result is not none) == (@saved_count < number <= @saved_count + @backlog.size)
  claim if result is some(record) { record == @backlog[number - @saved_count - 1] }

  if number <= @saved_count { none } else { @backlog.get(number - @saved_count - 1) }
}

pub type Saved =
  | fragment(key: MessageKey, size: Size, fragment_count: Int, arrival: inbox.Arrival)
  | removal(key: MessageKey)

// Applies the oldest record to the inbox, if it's among the first `durable_count` of this run.
pub fn State.confirm_next(edit self, durable_count: Int) -> Saved? {
  // Just the records that are durable reach the inbox, in order.
  claim (result is not none) == (old @saved_count < durable_count and old @backlog.size > 0)
  claim if result is none { identical(self, old self) }
  claim if result is not none {
    @saved_count == old @saved_count + 1
      and @backlog.size == old @backlog.size - 1
      and every i, record in @backlog { record == (old @backlog)[i + 1] }
  }

  // The inbox gets a fragment once, and accepts it. Its answer is passed on, and is what the site
  // will find.
  claim Inbox.add.calls.size <= 1
  claim if result is some(:fragment(saved_key, _, _, arrival)) {
    (old @backlog)[0] is :delivery(oldest)
      and last Inbox.add(_, key, label, number, payload, at) returned answer
      and (key, label, number, at) == (oldest.key, oldest.label, oldest.number, oldest.at)
      and payload == oldest.payload
      and answer is not :unexpected
      and (saved_key, arrival) == (key, answer)
      and @outcome(key) == answer
  }

  // A message is reported complete just when it enters the station's list of complete messages.
  claim if result is some(:fragment(key, _, _, arrival)) {
    (arrival is :completed) == (@inbox.complete.has(key) and not (old @inbox).complete.has(key))
  }

  // A removal drops the message that it names, and no other. Nothing else drops one.
  claim if result is some(:removal(key)) {
    (old @backlog)[0] == Record.removal(key) and @inbox.has_dropped_just(key, old @inbox)
  } else {
    @inbox.keeps_complete_of(old @inbox)
  }

  if @saved_count >= durable_count { return none }
  record = try @backlog.pop_front()
  prove record == (old @backlog)[0]
  prove every i, later in @backlog {
    later == (old @backlog)[i + 1] and later.key() != record.key()
  }

  @saving.swap_remove(record.key())
  @dropping.swap_remove(record.key())
  prove every later in @backlog {
    if later is :delivery(delivery) { @saving.has(delivery.key) }
  }

  prove every later in @backlog {
    if later is :removal(key) { @dropping.has(key) }
  }

  prove every key in @dropping { @backlog.has(:removal(key)) }
  prove every i, later in @backlog {
    every j in 0..i { @backlog[j].key() != later.key() }
  }

  if @backlog.is_empty() {
    (@backlog, @saving, @dropping) = (Deque(), Set(), Set())  // This frees their memory.
  }

  @saved_count += 1
  save_signal(record.key().site).wake_all()
  match take record {
    :delivery(Delivery { key, label, number, payload, at }) => {
      arrival = @inbox.add(key, label, number, payload, at)
      :fragment(key, label.size, number, arrival)
    }
    :removal(key) => {
      _ = @inbox.drop(key)
      :removal(key)
    }
    :partial(_, _) | :tombstone(_, _) => panic("only a checkpoint has these")
  }
}

// Replays what an earlier run saved. Returns false if it doesn't follow on from the records before.
pub fn State.restore(edit self, take record: Record) -> Bool {
  // A delivery has the same effect as it had when it was first saved.
  claim Inbox.add.calls.size <= 1
  claim if result and old record is :delivery(saved) {
    last Inbox.add(_, key, label, number, payload, at) returned answer
      and (key, label, number, at) == (saved.key, saved.label, saved.number, saved.at)
      and payload == saved.payload
      and answer is not :unexpected
  }

  // So does a removal. A tombstone's message can't be read either, and no other is dropped.
  claim if result and old record is :removal(key) {
    @inbox.has_dropped_just(key, old @inbox)
  } else {
    @inbox.keeps_complete_of(old @inbox)
  }

  claim if result and old record is :tombstone(key, label) {
    @inbox.complete.get(key) == inbox.Complete { label, content: none }
  }

  if not @backlog.is_empty() { return false }
  match take record {
    :delivery(Delivery { key, label, number, payload, at }) =>
      @inbox.add(key, label, number, payload, at) is not :unexpected
    :partial(key, message) => @inbox.restore_partial(key, message)
    :removal(key) => @inbox.drop(key)
    :tombstone(key, label) => @inbox.restore_dropped(key, label)
  }
}

pub fn State.reserve(edit self, complete_count: Size, partial_count: Size) {
  claim @inbox.has_same_messages_as(old @inbox)

  @inbox.reserve(complete_count, partial_count)
}

pub fn State.set_room(edit self, key: MessageKey, size: Size) { @inbox.set_room(key, size) }

pub fn State.is_partial(self, key: MessageKey) -> Bool { @inbox.partial.has(key) }

pub data Counts { complete: Size, partial: Size, unsaved: Size, saved_records: Size }

pub fn State.counts(self) -> Counts {
  Counts {
    complete: @inbox.complete.size,
    partial: @inbox.partial.size,
    unsaved: @backlog.size,
    saved_records: @saved_count,
  }
}

pub fn State.kept_bytes(self) -> i128 { @inbox.byte_count }

// The complete message at that position, as if it had come in one fragment.
pub fn State.complete_record(self, position: Size) -> Record {
  if position >= @inbox.complete.size { panic("there's no such complete message") }
  key = @inbox.complete.key_at(position)
  message = @inbox.complete.value_at(position)
  content = message.content else return :tombstone(key, message.label)
  :delivery(Delivery {
    key,
    label: message.label,
    number: 1,
    payload: content.bytes,
    at: content.at,
  })
}

// The removal of the complete message at that position, if it has been dropped.
pub fn State.removal_record(self, position: Size) -> Record? {
  if position >= @inbox.complete.size { panic("there's no such complete message") }
  if @inbox.complete.value_at(position).content is not none { return none }
  :removal(@inbox.complete.key_at(position))
}

pub fn State.partial_record(self, position: Size) -> Record {
  if position >= @inbox.partial.size { panic("there's no such partial message") }
  :partial(@inbox.partial.key_at(position), @inbox.partial.value_at(position))
}

// ## What operators see

pub fn State.queue(self) -> List<Place> { @schedule.queue }

pub data Taken { number: Int, site: Text, budget: Budget, used: Size }
pub data Usage { windows: List<Taken>, announced_count: Int, taken_count: Int }

// A window that was taken long ago may still be open, but it isn't listed.
pub fn State.usage(self) -> Usage {
  Usage {
    windows: @schedule.windows.filter_map((number, window) => {
      if not window.is_recent(@schedule.taken_count) { return none }
      Taken { number, site: (try window.holder).site, budget: window.budget, used: window.used }
    }),
    announced_count: @schedule.announced_count,
    taken_count: @schedule.taken_count,
  }
}

pub data Summary { key: MessageKey, size: Size, received: Size, fragment_count: Size }

// Returns the first `limit` of the messages whose keys come after `after`, in order of their keys.
pub fn State.partial_messages(self, after: MessageKey?, limit: Size) -> List<Summary> {
  // Messages can fill the memory, so they're listed a page at a time.
  claim result.size <= limit

  var page = Heap<Summary>()  // with the greatest key on top
  for key, message in @inbox.partial {
    if after is some(seen) and key <= seen { continue }
    if page.size == limit and page.peek() is some(greatest) and greatest.key < key { continue }
    summary = Summary {
      key,
      size: message.label.size,
      received: message.bytes.size,
      fragment_count: message.fragment_count,
    }

    page.push(summary, has_greater_key)
    if page.size > limit { page.pop(has_greater_key) }
  }

  var summaries = page.into_list()
  summaries.sort_with((a, b) => a.key < b.key)
  summaries
}

fn has_greater_key(a: Summary, b: Summary) -> Bool { a.key > b.key }

// `number` counts from 1, in the order that messages were completed.
pub data Listed { number: Int, key: MessageKey, size: Size, at: Moment }

// Returns up to `limit` of the messages whose numbers are above `after`, apart from dropped ones.
pub fn State.complete_messages(self, after: Size, limit: Size) -> List<Listed> {
  // Each is a message that's kept, under its own number.
  claim result.size <= limit
  claim every listed in result {
    after < listed.number <= @inbox.complete.size
      and listed.key == @inbox.complete.entry_list()[listed.number - 1].key
      and @inbox.complete.entry_list()[listed.number - 1].value.content is some(content)
      and listed.size == content.bytes.size
      and listed.at == content.at
  }

  // An operator who asks for those after the last one seen sees none again, and misses none. A
  // message is left out only if it's dropped, or comes after the whole of a full page.
  claim every i in 1..result.size { result[i - 1].number < result[i].number }
  claim every i in after..@inbox.complete.size {
    @inbox.complete.entry_list()[i].value.content is none
      or result.any(listed => listed.number == i + 1)
      or (result.size == limit and every listed in result { listed.number <= i })
  }

  var page = List<Listed>()
  for i in max(after, @inbox.oldest_kept)..@inbox.complete.size {
    if page.size == limit { break }
    content = @inbox.complete.value_at(i).content else continue
    key = @inbox.complete.key_at(i)
    page.push(Listed { number: i + 1, key, size: content.bytes.size, at: content.at })
  }

  page
}

pub fn State.message(self, key: MessageKey) -> List<u8>? {
  // A message can be read just when it's complete and hasn't been dropped.
  claim result == @inbox.complete.get(key)?.content?.bytes

  @inbox.content(key)?.bytes
}
