// Handles a connection from a site: it gives its name, offers messages, queues for a window, and
// then sends the fragments that the master asks for.
import logging
import tasks
import server/config
import server/listener { Connection }
import server/waiters
import ./fragments { Fragment, MessageId, MessageSize, Progress }
import ./inbox { Label, MessageKey }
import ./journal { max_save_wait }
import ./logbook
import ./schedule { Place, Session }
import ./station { Admission, Station, Turn }

const max_line_size = 256
const max_name_size = 64
const max_pending = 1000
const never_woken = tasks.Notify.new()

pub const memory_per_site = 256 << 10  // its pending messages, and the largest fragment
const memory_per_entry = 128           // what an unsaved fragment may yet add to the inbox's tables
const memory_for_operators = 2 << 20   // enough to build the longest replies

// A name is shown to operators, so it mustn't be able to pass for anything else.
const name_bytes = ascii_set_where(c => c is 'a'..='z' | 'A'..='Z' | '0'..='9' | '-' | '_' | '.')

data Offer { id: MessageId, label: Label }
type Command = offer(Offer) | queue

// A fragment that has yet to be answered.
data Receipt { id: MessageId, number: Int, is_late: Bool, due_by: MonotonicTime }

// An answer has waited too long for the disk.
data NotSaved {}

// Anything from a queued site, or a header other than the one that was asked for.
data UnaskedInput {}

fn parse_greeting(line: [u8]) -> Text? {
  ["SITE", name] = (try line.utf8()).words().list() else return none
  if name.size > max_name_size or not name.bytes.all(byte => name_bytes.has(byte)) { return none }
  name
}

fn parse_command(line: [u8]) -> Command? {
  match (try line.utf8()).words().list() {
    ["OFFER", id, size, checksum] => {
      label = Label {
        size: try MessageSize.of(try size.parse_digits(10)),
        checksum: try u32.of(try checksum.parse_digits(16)),
      }

      :offer(Offer { id: try u32.of(try id.parse_digits(10)), label })
    }
    ["QUEUE"] => :queue
    else => none
  }
}

// However the connection ends, even in a panic, its session loses any place and name that it has.
// `pending` has the messages that it has offered on this connection and has yet to finish.
// Its offers share one allowance of time, since a site may send many at once.
unique type Site {
  session: Session,
  pending: List<Offer> = [],
  offer_wait_left: Duration = max_save_wait,
} cleanup Station.disconnect(session)

pub fn handle_connection(edit connection: Connection) {
  // Only a greeting that's accepted can replace a connection, and only one of the name that it
  // gave.
  claim Station.connect.calls.size <= 1
  claim before Station.connect(site) {
    last parse_greeting returned some(name)
      and site == name
      and last config.has_memory_for_growth returned true
  }

  connection.mark_idle()
  name =
    parse_greeting(connection.read_line(max_line_size)) else return connection.send("ERR bad\n")
  check_memory(name)
  Admission { session, has_replaced } = Station.connect(name)
  var site = Site { session }
  if has_replaced { logging.warn("connection replaced", [("site", "{name}")]) }
  connection.send("OK\n")

  // A redial breaks off whatever this connection is waiting for, even a write.
  tasks.cancel_when(() => site.converse(edit connection), () => wait_for_redial(session)) catch e {
    if Station.is_connected(session) { fail e }
    send_replaced(edit connection)

    // If this just returned, a peer that kept sending could hold the close up for 8 s.
    fail listener.EndReason.closed
  }
}

fn wait_for_redial(session: Session) {
  _ = station.replacement_signal(session).wait_until(() => not Station.is_connected(session))

  // Canceling a write resets the connection, so one that has room gets a moment to finish first.
  _ = tasks.sleep(20ms)
}

// This follows each wait, since a redial may have come meanwhile. The site's messages are then
// another connection's to change, and this one has nothing more to answer.
fn check_connected(session: Session) {
  if not Station.is_connected(session) { fail listener.EndReason.closed }
}

fn send_replaced(edit connection: Connection) {
  connection.write_timeout = 100ms  // With 0s, a brief pause of this core could fail the write.
  connection.send("ERR replaced\n")
  connection.flush()
  connection.mark_idle()
}

fn Site.converse(edit self, edit connection: Connection) {
  @serve(edit connection) catch NotSaved(_) {
    logging.error("a fragment couldn't be saved in time", [("site", "{@session.site}")])
    connection.send("ERR disk\n")
  }
}

fn Site.serve(edit self, edit connection: Connection) {
  loop {
    connection.mark_idle()
    line = connection.read_line(max_line_size)
    check_connected(@session)
    command = parse_command(line) else return connection.send("ERR bad\n")
    match command {
      :offer(offer) => {
        status = @saved_status(edit connection, offer)
        connection.send(@offer(offer, status))
      }
      :queue if @pending.is_empty() => connection.send("ERR empty\n")
      :queue => @take_turn(edit connection) catch UnaskedInput(_) {
        return connection.send("ERR bad\n")
      }
    }
  }
}

// Only operators can free messages, so those have to leave what's needed to collect them, even if
// every connected site uses all that it can.
fn check_memory(site: Str, leeway: Int = 0) {
  reserved = memory_for_operators
    + Station.connected_count_with(site) * memory_per_site
    + Station.counts().unsaved * memory_per_entry

  // The log's share isn't counted, since under a small limit it would cost many small messages.
  if not config.has_memory_for_growth(reserved - leeway - logbook.usual_memory) {
    fail listener.EndReason.full
  }
}

fn Site.key(self, id: MessageId) -> MessageKey { MessageKey { site: @session.site, id } }

// The site's previous connection may have left a fragment of this message that isn't saved yet.
fn Site.saved_status(edit self, edit connection: Connection, offer: Offer) -> inbox.Status {
  loop {
    if Station.status(@key(offer.id), offer.label) is some(status) { return status }
    due_by = Clock.monotonic() + @offer_wait_left
    @wait_for_save(edit connection, offer.id, due_by)
    @offer_wait_left = due_by - Clock.monotonic()
  }
}

// Returns the reply.
fn Site.offer(edit self, offer: Offer, status: inbox.Status) -> Text {
  progress = match status {
    :complete => return "HAVE\n"
    :conflict => return "ERR conflict\n"
    :unfinished(progress) => progress
  }

  if @pending.first_where(earlier => earlier.id == offer.id) is some(earlier) {
    if earlier != offer { return "ERR conflict\n" }
  } else {
    if @pending.size >= max_pending { return "ERR many\n" }
    @pending.push(offer)
  }

  "OK {progress.received}\n"
}

fn Site.progress(self, offer: Offer) -> Progress {
  some(:unfinished(progress)) = Station.status(@key(offer.id), offer.label)
    else panic("only this connection changes its site's messages")
  progress
}

fn Site.take_turn(edit self, edit connection: Connection) {
  // The fragments are planned for the budget of the window that this site took.
  claim before fragments.plan(_, budget) {
    last Station.take_window(session) returned some(taken)
      and session == old @session
      and budget == taken.budget
  }

  // The site is told of that window and budget, and is asked for just the plan, which fits it.
  claim before send_request(_, told, asked) {
    last Station.take_window(_) returned some(taken)
      and told == taken
      and fragments.airtime(asked) <= taken.budget
      and last fragments.plan returned planned
      and asked == planned
  }

  // Just the bytes that it sent are counted against that window, and stored under its own name.
  claim before Station.receive(_, _, _, _, _, payload) {
    last Connection.read_exact returned sent and payload == sent
  }

  claim before Station.receive(window, session, _, _, _, _) {
    last Station.take_window(_) returned some(taken)
      and window == taken.window
      and session == old @session
  }

  // A fragment's reply goes out as it was made.
  claim before Connection.send(_, bytes) {
    if Site.deliver called { last Site.reply_to returned reply and bytes == reply }
  }

  // The nth reply is to the nth fragment, and is LATE just when the station found that one late.
  claim before Site.reply_to(_, receipt) {
    Site.reply_to.calls.size < Station.receive.calls.size
      and is_receipt_for(receipt, Station.receive.calls[Site.reply_to.calls.size])
  }

  claim before Connection.send(_, bytes) {
    if Site.deliver called {
      last Site.reply_to(_, receipt) returned _ and bytes.starts_with("LATE ") == receipt.is_late
    }
  }

  // A turn that ends well has answered every fragment.
  claim if succeeds { Site.reply_to.calls.size == Station.receive.calls.size }

  unsent = @pending.map(offer => @progress(offer))
  turn = wait_for_window(edit connection, @session, unsent)
  plan = fragments.plan(unsent, turn.budget)
  logging.log(:info, "window taken", fields: [("site", "{@session.site}")], numbers: [
    ("window", turn.window),
    ("fragments", plan.size),
  ])

  send_request(edit connection, turn, plan)

  // However the turn ends, the fragments that did arrive are answered first.
  var unanswered = Deque<Receipt>()
  @read_fragments(edit connection, turn.window, plan, edit unanswered) catch e {
    @answer_all(edit connection, edit unanswered)
    connection.flush()
    connection.mark_idle()  // A failure in the middle of a reply would reset the connection.
    fail e
  }

  @answer_all(edit connection, edit unanswered)
}

spec fn is_receipt_for(receipt: Receipt, call: CallOf<Station.receive>) -> Bool {
  (receipt.id, receipt.number) == (call.args.id, call.args.number)
    and receipt.is_late == (call.result is some(:late))
}

// `unanswered` has the receipt of each fragment that has had no reply, in order.
spec fn has_unanswered_receipts(unanswered: Deque<Receipt>) -> Bool {
  Site.reply_to.calls.size + unanswered.size == Station.receive.calls.size
    and every i, receipt in unanswered {
      is_receipt_for(receipt, Station.receive.calls[Site.reply_to.calls.size + i])
    }
}

// Each reply so far has taken one receipt from the front of `earlier`, which leaves `unanswered`.
spec fn is_rest_of(unanswered: Deque<Receipt>, earlier: Deque<Receipt>) -> Bool {
  Site.reply_to.calls.size + unanswered.size == earlier.size
    and every i, receipt in unanswered { receipt == earlier[Site.reply_to.calls.size + i] }
}

fn Site.read_fragments(
  edit self,
  edit connection: Connection,
  window: Int,
  plan: [Fragment],
  edit unanswered: Deque<Receipt>,
) {
  proved require unanswered.is_empty()
  claim has_unanswered_receipts(unanswered)
  claim before Site.reply_to(_, receipt) {
    Site.reply_to.calls.size < Station.receive.calls.size
      and is_receipt_for(receipt, Station.receive.calls[Site.reply_to.calls.size])
  }

  // A fragment is read even if the window has faded, so that the site can stay connected.
  for fragment in plan {
    invariant has_unanswered_receipts(unanswered)

    header = @read_while_answering(edit connection, fragments.header_size, edit unanswered)
    if header != fragment.header() { fail UnaskedInput {} }
    payload = @read_while_answering(edit connection, fragment.length, edit unanswered)

    // Buffers that the journal will soon free mustn't get a fragment turned away.
    check_memory(@session.site, leeway: journal.working_memory())
    unanswered.push_back(@deliver(window, fragment, payload))
  }
}

// Neither side may hold up the other. A fragment mustn't sit unread while earlier ones are saved,
// and a site may be waiting for a reply before it sends any more.
fn Site.read_while_answering(
  edit self,
  edit connection: Connection,
  size: Size,
  edit unanswered: Deque<Receipt>,
) -> List<u8> {
  claim is_rest_of(unanswered, old unanswered)
  claim before Site.reply_to(_, receipt) {
    (old unanswered).get(Site.reply_to.calls.size) == receipt
  }

  while connection.buffered_size() < size and unanswered.first() is some(oldest) {
    invariant is_rest_of(unanswered, old unanswered)

    if @can_answer(oldest) {
      @answer_ready(edit connection, edit unanswered)
    } else {
      time_left = oldest.due_by - Clock.monotonic()
      if time_left <= 0s { fail NotSaved {} }
      signal = station.save_signal(@session.site)
      _ = connection.wait_for_more_input_or(signal, time_left, () => @can_answer(oldest))
    }

    check_connected(@session)
  }

  bytes = connection.read_exact(size)
  check_connected(@session)
  bytes
}

fn Site.can_answer(self, receipt: Receipt) -> Bool {
  receipt.is_late or not Station.is_saving(@key(receipt.id))
}

fn Site.answer_all(edit self, edit connection: Connection, edit unanswered: Deque<Receipt>) {
  claim if succeeds { unanswered.is_empty() }
  claim is_rest_of(unanswered, old unanswered)
  claim before Site.reply_to(_, receipt) {
    (old unanswered).get(Site.reply_to.calls.size) == receipt
  }

  while unanswered.first() is some(oldest) {
    invariant is_rest_of(unanswered, old unanswered)

    @wait_for_save(edit connection, oldest.id, oldest.due_by)
    @answer_ready(edit connection, edit unanswered)
  }
}

// Sends the replies that are ready, up to the first that isn't.
fn Site.answer_ready(edit self, edit connection: Connection, edit unanswered: Deque<Receipt>) {
  claim is_rest_of(unanswered, old unanswered)
  claim before Site.reply_to(_, receipt) {
    (old unanswered).get(Site.reply_to.calls.size) == receipt
  }

  while unanswered.first() is some(oldest) and @can_answer(oldest) {
    invariant is_rest_of(unanswered, old unanswered)

    check_connected(@session)
    reply = @reply_to(oldest)
    _ = unanswered.pop_front()
    connection.send(reply)
  }
}

fn send_request(edit connection: Connection, turn: Turn, plan: [Fragment]) {
  claim before Connection.send(_, bytes) {
    sends =
      plan.flat_map(part => "SEND {part.id} {part.number} {part.offset} {part.length}\n".bytes)
    bytes == "WINDOW {turn.window} {turn.budget} {plan.size}\n" + sends
  }

  claim Connection.send called

  var request = "WINDOW {turn.window} {turn.budget} {plan.size}\n"
  for fragment in plan {
    request.add("SEND {fragment.id} {fragment.number} {fragment.offset} {fragment.length}\n")
  }

  connection.send(request)
}

// Hands a fragment to the station, which saves it unless it's late.
fn Site.deliver(self, window: Int, fragment: Fragment, payload: [u8]) -> Receipt {
  claim Station.receive.calls.size <= 1
  claim last Station.receive(_, _, id, _, number, _) returned reception
    and (id, number) == (fragment.id, fragment.number)
    and (result.id, result.number) == (id, number)
    and result.is_late == (reception is :late)

  offer = @pending.first_where(offer => offer.id == fragment.id)
    else panic("a plan has only pending messages")
  reception = Station.receive(window, @session, offer.id, offer.label, fragment.number, payload)
  if reception is :unexpected { panic("a plan carries on from where each message left off") }
  due_by = Clock.monotonic() + max_save_wait
  Receipt { id: offer.id, number: fragment.number, is_late: reception is :late, due_by }
}

// Returns the reply to a fragment that's no longer being saved.
fn Site.reply_to(edit self, receipt: Receipt) -> Text {
  // The reply says what became of the fragment, so a site hears COMPLETE only as its message is.
  claim if receipt.is_late {
    result == "LATE {receipt.id} {receipt.number}\n"
  } else {
    last Station.outcome(key) returned some(outcome)
      and (key.site, key.id) == (@session.site, receipt.id)
      and result == match outcome {
        :stored => "STORED {receipt.id} {receipt.number}\n"
        :completed => "COMPLETE {receipt.id}\n"
        :corrupt | :unexpected => "CORRUPT {receipt.id}\n"
      }
  }

  if receipt.is_late { return "LATE {receipt.id} {receipt.number}\n" }
  outcome = Station.outcome(@key(receipt.id)) else panic("a reply waits for its fragment's save")
  if outcome is :stored { return "STORED {receipt.id} {receipt.number}\n" }

  at = @pending.find_where(offer => offer.id == receipt.id)
    else panic("a plan has only pending messages")
  _ = @pending.remove(at)
  if outcome is :completed { "COMPLETE {receipt.id}\n" } else { "CORRUPT {receipt.id}\n" }
}

// Waits until no fragment of the message is being saved.
fn Site.wait_for_save(self, edit connection: Connection, id: MessageId, due_by: MonotonicTime) {
  key = @key(id)
  if not Station.is_saving(key) { return }
  connection.flush()  // Earlier replies needn't wait for the disk.
  time_left = due_by - Clock.monotonic()
  _ = station.save_signal(key.site).wait_until(time_left, () => not Station.is_saving(key))
  check_connected(@session)
  if Station.is_saving(key) { fail NotSaved {} }
}

fn wait_for_window(edit connection: Connection, session: Session, unsent: [Progress]) -> Turn {
  // A site takes a window only if it had sent nothing more when the master last looked. A close can
  // be hidden behind unread bytes, and they would be taken for a fragment that the window carried.
  claim before Station.take_window(_) { last Connection.buffered_size returned 0 }

  // Nor if it has hung up, which the master checks afresh after each wait, however brief.
  claim before Station.take_window(_) {
    last Connection.wait_for returned :timed_out
      and after waiters.wait_in_queue returned _ { Connection.wait_for returned :timed_out }
  }

  // A site that has stopped reading mustn't hold up the queue. So its earlier replies go out before
  // it joins, and it has little time to accept the one that follows.
  connection.flush()
  check_connected(session)

  byte_count = unsent.sum(message => message.size - message.received)
  position = Station.join(Place { session, message_count: unsent.size, byte_count })
    else panic("a site is connected, and has left the queue, before it queues again")
  connection.write_timeout = 200ms
  connection.send("QUEUED {position}\n")
  connection.flush()
  connection.write_timeout = none

  // Input doesn't end a wait in the queue, so it's broken off now and then to look for some. That
  // doesn't cost the site its place, which the schedule keeps.
  connection.mark_idle()
  loop {
    has_turn = waiters.wait_in_queue(
      edit connection,
      [station.waiter_key(session)],
      1s,
      waiters.WaitOptions {},
      query => Station.answer_waiter(session, query),
      _ => true,
    ) else false

    // That wait doesn't look at the connection if a window was free already.
    if connection.wait_for(never_woken, 0s, () => false) is not :timed_out {
      fail listener.EndReason.closed
    }

    check_connected(session)
    if connection.buffered_size() > 0 { fail UnaskedInput {} }
    if has_turn and Station.take_window(session) is some(turn) { return turn }
    if listener.is_stopping() { fail listener.EndReason.draining }
  }
}
