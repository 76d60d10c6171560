// Handles a connection from an operator, or from the radio's trail detector.
import logging
import time
import server/listener { Connection }
import ./fragments { Budget }
import ./inbox { MessageKey }
import ./journal
import ./station { Station }

const max_line_size = 256
const max_trail_ms = 60_000
const page_size = 1000
const piece_size = 15 << 10

type Command =
  | trail(budget: Budget, lasts: Duration)
  | queue
  | windows
  | partial(after: MessageKey?)
  | messages(after: Size)
  | read_message(MessageKey)
  | drop_message(MessageKey)

// A removal has waited too long for the disk.
data NotSaved { key: MessageKey }

fn parse_command(line: [u8]) -> Command? {
  match (try line.utf8()).words().list() {
    ["TRAIL", budget, ms] => {
      :trail(try Budget.of(try budget.parse_digits(10)), try parse_trail_length(ms))
    }
    ["QUEUE"] => :queue
    ["WINDOWS"] => :windows
    ["PARTIAL"] => :partial(none)
    ["PARTIAL", site, id] => :partial(try parse_key(site, id))
    ["MESSAGES"] => :messages(0)
    ["MESSAGES", after] => :messages(try Size.of(try after.parse_digits(10)))
    ["READ", site, id] => :read_message(try parse_key(site, id))
    ["DROP", site, id] => :drop_message(try parse_key(site, id))
    else => none
  }
}

fn parse_key(site: Str, id: Str) -> MessageKey? {
  MessageKey { site, id: try u32.of(try id.parse_digits(10)) }
}

fn parse_trail_length(text: Str) -> Duration? {
  ms = try text.parse_digits(10)
  if 1 <= ms <= max_trail_ms { Duration.from_ms(Int(ms)) } else { none }
}

pub fn handle_connection(edit connection: Connection) {
  loop {
    connection.mark_idle()
    line = connection.read_line(max_line_size)

    // A bad line closes the connection, since the client may be speaking some other protocol.
    command = parse_command(line) else return connection.send("ERR bad\n")
    connection.idle_timeout = forever  // The sky can be quiet for a long time.
    answer(edit connection, command) catch NotSaved(e) {
      logging.error("a removal couldn't be saved in time", journal.log_fields(e.key))
      return connection.send("ERR disk\n")
    }
  }
}

fn answer(edit connection: Connection, command: Command) {
  match command {
    :trail(budget, lasts) => connection.send(announce(budget, lasts))
    :queue => list_queue(edit connection)
    :windows => list_windows(edit connection)
    :partial(after) => list_partial(edit connection, after)
    :messages(after) => list_complete(edit connection, after)
    :read_message(key) => connection.send(read_message(key))
    :drop_message(key) => drop_message(edit connection, key)
  }
}

fn announce(budget: Budget, lasts: Duration) -> Text {
  number = Station.announce(budget, lasts) else return "ERR busy\n"
  logging.log(:info, "window announced", numbers: [
    ("window", number),
    ("budget", budget),
    ("ms", lasts.ms()),
  ])
  "OK {number}\n"
}

// A listing is sent in pieces, since a connection gets little memory once messages have filled it.
fn send_listing<T>(edit connection: Connection, items: [T], totals: Str, line_for: fn(T) -> Text) {
  var piece = "OK {items.size}{totals}\n"
  for item in items {
    if piece.size > piece_size { connection.send(replace(edit piece, "")) }
    piece.add("{line_for(item)}\n")
  }

  connection.send(piece)
}

fn list_queue(edit connection: Connection) {
  send_listing(edit connection, Station.queue(), "", place => {
    "{place.session.site} messages={place.message_count} bytes={place.byte_count}"
  })
}

fn list_windows(edit connection: Connection) {
  usage = Station.usage()
  totals = " announced={usage.announced_count} taken={usage.taken_count}"
  send_listing(edit connection, usage.windows, totals, window => {
    "{window.number} {window.site} budget={window.budget} used={window.used}"
  })
}

fn list_partial(edit connection: Connection, after: MessageKey?) {
  send_listing(edit connection, Station.partial_messages(after, page_size), "", message => {
    progress = "received={message.received} fragments={message.fragment_count}"
    "{message.key.site} {message.key.id} size={message.size} {progress}"
  })
}

fn list_complete(edit connection: Connection, after: Size) {
  send_listing(edit connection, Station.complete_messages(after, page_size), "", message => {
    at = time.Timestamp.of(message.at.round_down(1s))
    "{message.number} {message.key.site} {message.key.id} size={message.size} at={at}"
  })
}

fn read_message(key: MessageKey) -> List<u8> {
  bytes = Station.message(key) else return copy "ERR missing\n".bytes
  concat(["OK {bytes.size}\n", bytes, "\n"])
}

fn drop_message(edit connection: Connection, key: MessageKey) {
  // It asks for the removal of just that message.
  claim before Station.request_drop(asked) { asked == key }

  // OK goes only to the operator whose request was accepted, and nobody hears of the removal until
  // the message is gone from what's saved.
  claim before Connection.send(_, bytes) {
    last Station.request_drop returned answer
      and bytes == (if answer is :accepted { "OK\n" } else { "ERR missing\n" })
      and (answer is :missing or last Station.is_dropped(key) returned true)
  }

  claim if succeeds { Connection.send called }

  request = Station.request_drop(key)

  // One that's repeated waits too, since ERR missing would tell of the removal.
  if request is not :missing {
    connection.flush()  // Earlier replies needn't wait for the disk.
    signal = station.save_signal(key.site)
    _ = signal.wait_until(journal.max_save_wait, () => Station.is_dropped(key))
    if not Station.is_dropped(key) { fail NotSaved { key } }
  }

  connection.send(if request is :accepted { "OK\n" } else { "ERR missing\n" })
}
