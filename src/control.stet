// Handles a connection from an operator, or from the radio's trail detector.
import logging
import time
import server/listener
import ./fragments { Budget }
import ./inbox { MessageKey }
import ./station { Station }

const max_line_size = 256
const max_trail_ms = 60_000
const page_size = 1000

type Command =
  | trail(budget: Budget, lasts: Duration)
  | queue
  | windows
  | partial(after: MessageKey?)
  | messages(after: Size)
  | read_message(MessageKey)

fn parse_command(line: [u8]) -> Command? {
  match (try line.utf8()).words().list() {
    ["TRAIL", budget, ms] => {
      :trail(try Budget.of(try budget.parse_digits(10)), try parse_trail_length(ms))
    }
    ["QUEUE"] => :queue
    ["WINDOWS"] => :windows
    ["PARTIAL"] => :partial(none)
    ["PARTIAL", site, id] => :partial(try parse_key(site, id))
    ["MESSAGES"] => :messages(0)
    ["MESSAGES", after] => :messages(try Size.of(try after.parse_digits(10)))
    ["READ", site, id] => :read_message(try parse_key(site, id))
    else => none
  }
}

fn parse_key(site: Str, id: Str) -> MessageKey? {
  MessageKey { site, id: try u32.of(try id.parse_digits(10)) }
}

fn parse_trail_length(text: Str) -> Duration? {
  ms = try text.parse_digits(10)
  if 1 <= ms <= max_trail_ms { Duration.from_ms(Int(ms)) } else { none }
}

pub fn handle_connection(edit connection: listener.Connection) {
  loop {
    connection.mark_idle()
    line = connection.read_line(max_line_size)

    // A bad line closes the connection, since the client may be speaking some other protocol.
    command = parse_command(line) else return connection.send("ERR bad\n")
    connection.idle_timeout = forever  // The sky can be quiet for a long time.
    connection.send(reply_to(command))
  }
}

fn reply_to(command: Command) -> List<u8> {
  match command {
    :trail(budget, lasts) => announce(budget, lasts).into_bytes()
    :queue => list_queue().into_bytes()
    :windows => list_windows().into_bytes()
    :partial(after) => list_partial(after).into_bytes()
    :messages(after) => list_complete(after).into_bytes()
    :read_message(key) => read_message(key)
  }
}

fn announce(budget: Budget, lasts: Duration) -> Text {
  number = Station.announce(budget, lasts) else return "ERR busy\n"
  logging.log(:info, "window announced", numbers: [
    ("window", number),
    ("budget", budget),
    ("ms", lasts.ms()),
  ])
  "OK {number}\n"
}

// Each line ends with a newline already.
fn listing(lines: [Text], totals: Str = "") -> Text { "OK {lines.size}{totals}\n{lines.join("")}" }

fn list_queue() -> Text {
  listing(Station.queue().map(place => {
    "{place.session.site} messages={place.message_count} bytes={place.byte_count}\n"
  }))
}

fn list_windows() -> Text {
  usage = Station.usage()
  lines = usage.windows.filter_map((number, window) => {
    window.holder.map(
      holder => "{number} {holder.site} budget={window.budget} used={window.used}\n"
    )
  })

  listing(lines, " announced={usage.announced_count} taken={usage.taken_count}")
}

fn list_partial(after: MessageKey?) -> Text {
  listing(Station.partial_messages(after, page_size).map(message => {
    progress = "received={message.received} fragments={message.fragment_count}"
    "{message.key.site} {message.key.id} size={message.size} {progress}\n"
  }))
}

fn list_complete(after: Size) -> Text {
  listing(Station.complete_messages(after, page_size).map(message => {
    at = time.Timestamp.of(message.at.round_down(1s))
    "{message.number} {message.key.site} {message.key.id} size={message.size} at={at}\n"
  }))
}

fn read_message(key: MessageKey) -> List<u8> {
  bytes = Station.message(key) else return copy "ERR missing\n".bytes
  concat(["OK {bytes.size}\n", bytes, "\n"])
}
