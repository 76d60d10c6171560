// Handles a connection from an operator, or from the radio's trail detector.
import logging
import server/listener
import ./fragments { Budget }
import ./station { Station }

const max_line_size = 256
const max_trail_ms = 60_000

type Command = trail(budget: Budget, lasts: Duration) | queue | windows

fn parse_command(line: [u8]) -> Command? {
  match (try line.utf8()).words().list() {
    ["TRAIL", budget, ms] => {
      :trail(try Budget.of(try budget.parse_digits(10)), try parse_trail_length(ms))
    }
    ["QUEUE"] => :queue
    ["WINDOWS"] => :windows
    else => none
  }
}

fn parse_trail_length(text: Str) -> Duration? {
  ms = try text.parse_digits(10)
  if 1 <= ms <= max_trail_ms { Duration.from_ms(Int(ms)) } else { none }
}

pub fn handle_connection(edit connection: listener.Connection) {
  loop {
    connection.mark_idle()
    line = connection.read_line(max_line_size)

    // A bad line closes the connection, since the client may be speaking some other protocol.
    command = parse_command(line) else return connection.send("ERR bad\n")
    connection.idle_timeout = forever  // The sky can be quiet for a long time.
    connection.send(reply_to(command))
  }
}

fn reply_to(command: Command) -> Text {
  match command {
    :trail(budget, lasts) => announce(budget, lasts)
    :queue => list_queue()
    :windows => list_windows()
  }
}

fn announce(budget: Budget, lasts: Duration) -> Text {
  number = Station.announce(budget, lasts) else return "ERR busy\n"
  logging.log(:info, "window announced", numbers: [
    ("window", number),
    ("budget", budget),
    ("ms", lasts.ms()),
  ])
  "OK {number}\n"
}

// Each line ends with a newline already.
fn listing(lines: [Text], totals: Str = "") -> Text { "OK {lines.size}{totals}\n{lines.join("")}" }

fn list_queue() -> Text {
  listing(Station.queue().map(place => {
    "{place.site} messages={place.message_count} bytes={place.byte_count}\n"
  }))
}

fn list_windows() -> Text {
  usage = Station.usage()
  lines = usage.windows.filter_map((number, window) => {
    window.site.map(site => "{number} {site} budget={window.budget} used={window.used}\n")
  })

  listing(lines, " announced={usage.announced_count} taken={usage.taken_count}")
}
