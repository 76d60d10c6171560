// relay --listen HOST:PORT --control HOST:PORT --data DIR
//
// The master station of a meteor-burst network. README.md describes its protocol.

import cli
import cores
import net
import tasks
import server/config
import server/listener
import server/wal
import ./control
import ./journal
import ./site
import ./station { Station }

// Nothing goes around the claims on a site's turn.
claim never uses Station.take_window except [site.Site.take_turn]
claim never uses Station.receive except [site.Site.take_turn]

// Nor around those on saving: the inbox gets only what the log has synced or replayed.
claim never uses Station.confirm_next except [journal.save_batch]
claim never uses Station.restore except [journal.load]
claim never uses wal.write except [journal.write_batch]

// Only an operator's DROP removes a message.
claim never uses Station.request_drop except [control.drop_message]

data Options {
  listen: net.Address,   // where sites connect
  control: net.Address,  // where operators and the trail detector connect
  data: cli.File,        // the folder where messages are saved
}

Options is cli.Cli { data as "--data" }

const listener_options: listener.Options = listener.Options {
  read_timeout: 60s,
  shutdown_timeout: 4s,
  files_per_connection: 0,
  memory_per_connection: site.memory_per_site,
}

// The exit code is 2 for a bad option, and 1 for any other failure.
fn main() {
  options = cli.read<Options>("relay")
  with Station = station.new() {
    cores.each(2, _ => {
      config.run_core_role(true, () => journal.run(options.data.path()), () => serve(options))
    })
  }
}

fn serve(options: Options) {
  _ = tasks.all(
    () => listen(options.listen, "sites", connection => site.handle_connection(edit connection)),
    () => {
      listen(options.control, "operators", connection => control.handle_connection(edit connection))
    },
  )
}

fn listen(
  address: net.Address,
  callers: Literal,
  handle: concurrent fn(edit listener.Connection) fails listener.EndReason,
) {
  has_listened = listener.serve(
    address.host,
    address.port,
    listener_options,
    port => Console.line("listening for {callers} on {address.line_with_port(port)}"),
    handle,
    send_goodbye,
  )
  if not has_listened { tasks.quit(1) }
}

fn send_goodbye(socket: net.Conn, reason: listener.EndReason) {
  match reason {
    :full => _ = Net.write(socket, "ERR full\n")
    :too_long => _ = Net.write(socket, "ERR bad\n")
    :draining | :idle | :stopped(_) | :closed | :aborted => {}
  }
}
