// Saves the fragments that have arrived, and loads them at the next start. This runs on a core of
// its own, so that no connection is held up by a call that blocks on the disk.
import bytes { Bytes }
import logging
import tasks
import server/config
import server/wal
import ./inbox { Delivery }
import ./station { Station }

const retry_delay = 100ms

// Replaying these in order rebuilds the inbox.
type Record = delivery(Delivery)

Record is Bytes { is_saved = true }

// Loads what's in `folder`, and only then starts the listeners. Returns once they have stopped.
pub fn run(folder: Path) {
  var log = wal.open(folder, "messages", record => replay(record)) catch e {
    fail config.exit_error(1, "can't use the folder {folder}: {e}")
  }

  log.disable_checkpoints()
  with wal.Wal = edit log {
    tasks.cancel_when(
      () => config.run_until_servers_exit(keep_saving),
      () => wal.run_writer(_ => false, _ => true),
    )
  }
}

fn replay(record: [u8]) -> Bool {
  match bytes.try_decode<Record>(record) else return false {
    :delivery(delivery) => Station.restore(delivery)
  }
}

// Nothing is given up on: whatever the disk refuses is tried again until it's saved.
fn keep_saving() {
  while station.arrival_signal.wait_until(() => Station.has_unsaved()) {
    if not save_batch() and tasks.sleep(retry_delay) is not :woke { return }
  }
}

// Saves all that has arrived, with one sync. Returns false if the disk refused any of it.
fn save_batch() -> Bool {
  is_written = write_unsaved()
  written_count = wal.last_seq()
  if not wal.wait_synced(written_count) { return false }
  while Station.confirm_next(written_count) is some(saved) { log_outcome(saved) }

  is_written
}

// The log numbers its records from 1, as the station does its deliveries, so the log's last number
// says which is next.
fn write_unsaved() -> Bool {
  while Station.unsaved(wal.last_seq() + 1) is some(delivery) {
    _ = wal.write(bytes.encode(Record.delivery(delivery))) catch _ { return false }
  }

  true
}

fn log_outcome(saved: station.Saved) {
  fields: List<(LogLine, LogLine)> = [("site", "{saved.key.site}"), ("id", "{saved.key.id}")]
  match saved.arrival {
    :stored => {}
    :completed => {
      numbers: List<(LogLine, Int)> = [("bytes", saved.size), ("fragments", saved.fragment_count)]
      logging.log(:info, "message reassembled", fields, numbers)
    }
    :corrupt => logging.warn("message discarded for a wrong checksum", fields)
    :unexpected => panic("the station only accepts a message's next fragment")
  }
}
