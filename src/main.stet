// relay --listen HOST:PORT --control HOST:PORT --data DIR
//
// The master station of a meteor-burst network. README.md describes its protocol.

import cli
import cores
import logging
import net
import tasks
import server/config
import server/listener
import server/wal
import ./control
import ./journal
import ./logbook { Logbook }
import ./site
import ./station { Station }

// Nothing goes around the claims on a site's turn.
claim never uses Station.take_window except [site.Site.take_turn]
claim never uses Station.receive except [site.Site.take_turn]

// Nor around those on saving: the inbox gets only what the log has synced or replayed.
claim never uses Station.confirm_next except [journal.save_batch]
claim never uses Station.restore except [journal.load]
claim never uses wal.write except [journal.write_batch]

// Only an operator's DROP removes a message.
claim never uses Station.request_drop except [control.drop_message]

data Options {
  listen: net.Address,   // where sites connect
  control: net.Address,  // where operators and the trail detector connect
  data: cli.File,        // the folder where messages are saved
}

Options is cli.Cli { data as "--data" }

// Core 1 has the connections.
const journal_core = 0
const log_core = 2

const listener_options: listener.Options = listener.Options {
  read_timeout: 60s,
  shutdown_timeout: 4s,
  files_per_connection: 0,
  memory_per_connection: site.memory_per_site,
}

// The exit code is 2 for a bad option, and 1 for any other failure.
fn main() {
  options = cli.read<Options>("relay")
  with Station = station.new(), Logbook = logbook.new(journal.memory_limit()) {
    cores.each(3, core => {
      if core == log_core { return run_log_core() }
      with Log = logbook.Deferred {} { run_core(core, options) }
    })
  }
}

// The journal's core outlasts the connections' core, so it's the one that ends the program.
fn run_core(core: Int, options: Options) {
  config.run_core_role(true, () => journal.run(options.data.path()), () => serve(options)) catch e {
    logging.error("{e}")
    logbook.write_and_quit(1)
  }

  if core == journal_core { logbook.write_and_quit(0) }
}

// The journal can't close until every other core has had its turn as a server, which comes once the
// folder is loaded. A write that hung would cost this core its turn, so the lines are held until
// then, unless the start is slow.
fn run_log_core() {
  _ = tasks.all(
    logbook.keep_writing,
    () => config.run_core_role(true, () => {}, () => Logbook.release()),
  )
}

fn serve(options: Options) {
  _ = tasks.all(
    () => listen(options.listen, "sites", connection => site.handle_connection(edit connection)),
    () => {
      listen(options.control, "operators", connection => control.handle_connection(edit connection))
    },
  )
}

fn listen(
  address: net.Address,
  callers: Literal,
  handle: concurrent fn(edit listener.Connection) fails listener.EndReason,
) {
  has_listened = listener.serve(
    address.host,
    address.port,
    listener_options,
    port => Console.line("listening for {callers} on {address.line_with_port(port)}"),
    handle,
    send_goodbye,
  )
  if not has_listened { logbook.write_and_quit(1) }
}

fn send_goodbye(socket: net.Conn, reason: listener.EndReason) {
  match reason {
    :full => _ = Net.write(socket, "ERR full\n")
    :too_long => _ = Net.write(socket, "ERR bad\n")
    :draining | :idle | :stopped(_) | :closed | :aborted => {}
  }
}
