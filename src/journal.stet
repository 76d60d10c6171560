// Saves fragments and removals as they arrive, and loads them at the next start. This runs on a
// core of its own, so that no connection is held up by a call that blocks on the disk.
import bytes
import error
import io
import logging
import runtime
import serving
import tasks
import server/config
import server/wal
import ./inbox { MessageKey, Record }
import ./loading
import ./station { Station }

// How long a reply waits for the disk. ERR disk has to come within ten seconds.
pub const max_save_wait = 8s

const retry_delay = 100ms
const batch_saved = tasks.Notify.new()

const min_waste = 1 << 20
const record_overhead = 160  // with the longest name
const max_startup_checkpoint_wait = 10s
const rewrite_retry_delay = 6s

// Under a lower limit than it last ran with, a master may load this much. What's left is enough for
// operators' longest replies.
const max_loaded_percent = 82
const spare_pages = (3 << 20) / 4096

// Loads what's in `folder`, and only then starts the listeners. Returns once they have stopped.
pub fn run(folder: Path) {
  _lock = take_folder(folder)

  // What's saved has fit that limit already. Measuring it again could give a little more.
  limit_before = last_limit(folder)
  is_known_to_fit = limit_before is some(limit) and limit <= memory_limit()
  var log = load(folder, if is_known_to_fit { 100 } else { max_loaded_percent })
  log.set_checkpoint_size(1 << 50)  // That's left to `keep_compact`.
  with wal.Wal = edit log {
    tasks.cancel_when(
      () => {
        check_recovered(folder)
        if limit_before != memory_limit() { save_limit(folder) }

        // A crash may have cut a checkpoint short, and might do so in every run.
        if log_size(folder) > allowed_size() {
          _ = tasks.within(max_startup_checkpoint_wait, () => wal.checkpoint_now())
        }

        config.run_until_servers_exit(() => _ = tasks.all(keep_saving, () => keep_compact(folder)))
      },
      () => wal.run_writer(dump, record => bytes.try_decode<Record>(record) is not none),
    )
  }
}

// ## Starting

fn refusal(folder: Path, reason: LogLine) -> error.Error {
  config.exit_error(1, "can't use the folder {folder}: {reason}")
}

// The log would open on a disk that takes no writes, so this tries one first.
fn take_folder(folder: Path) -> io.Lock {
  io.make_folders(folder) catch e { fail refusal(folder, "it can't be created: {e}") }
  lock = io.lock("{folder}/", 0s) catch e {
    fail refusal(folder, if e.reason is :busy { "another master is using it" } else { "{e}" })
  }

  with_probe(folder, "x", probe => io.remove(probe))
  lock
}

// Writes a new file, which `finish` then moves or removes. Only names that begin with `messages.`
// are the master's, and `io.save` would make one that doesn't.
fn with_probe(folder: Path, text: Str, finish: fn(Path) fails io.Error) {
  probe: Path = "{folder}/messages.probe"
  {
    io.remove(probe, durable: false)  // A crash may have left one.
    file = io.create_new(probe, none)
    file.add(text)
    file.sync()
    file.close()
    finish(probe)
  } catch e {
    io.remove(probe, durable: false) catch _ {}
    fail refusal(folder, "it can't be written: {e}")
  }
}

pub fn memory_limit() -> Int { runtime.read(:memory_limit) else (1 << 30) }

// If this can't be read, the start is only checked more strictly.
fn last_limit(folder: Path) -> Int? {
  (io.read_text("{folder}/messages.limit", 32) catch _ { return none }).trim().to_int()
}

fn save_limit(folder: Path) {
  with_probe(folder, "{memory_limit()}\n", probe => io.rename(probe, "{folder}/messages.limit"))
}

fn load(folder: Path, max_percent: Int) -> wal.Writer {
  var is_too_large = false
  {
    var survey = loading.new_survey()
    wal.read(folder, "messages", record => {
      is_valid = bytes.try_decode<Record>(record) is some(decoded) and survey.add(decoded)
      is_too_large = serving.lasts_past(max_percent, spare_pages)
      is_valid and not is_too_large
    }) catch e {
      // Opening the log creates one that's missing, and says more about one that's damaged.
      if is_too_large or e.cause is not :missing | :damaged { fail e }
    }

    var plan = survey.finish()
    wal.open(folder, "messages", record => {
      is_restored = bytes.try_decode<Record>(record) is some(decoded) and plan.load(decoded)
      is_too_large = serving.lasts_past(max_percent, spare_pages)
      is_restored and not is_too_large
    })
  } catch e {
    if is_too_large {
      fail refusal(folder, "what's saved doesn't fit the memory limit")
    }

    fail refusal(folder, if e.cause is :damaged { "what's saved is damaged: {e}" } else { "{e}" })
  }
}

fn check_recovered(folder: Path) {
  // After a crash, the last records that were loaded may not be durable until the log is copied.
  if not wal.wait_synced(wal.last_seq()) {
    fail refusal(folder, "the copy of the log that's needed after a crash can't be written")
  }
}

// ## Saving

// About how much memory saving borrows for its buffers.
pub fn working_memory() -> Int { memory_limit() / 64 }

// Nothing is given up on: whatever the disk refuses is tried again until it's saved.
fn keep_saving() {
  while station.arrival_signal.wait_until(() => Station.has_unsaved()) {
    if not save_batch() and tasks.sleep(retry_delay) is not :woke { return }
  }
}

// Saves a batch of what has arrived, with one sync. Returns false if the disk refused any of it.
fn save_batch() -> Bool {
  // Saved first, told after: a record reaches the inbox only once the log says that it's durable.
  claim before Station.confirm_next(count) {
    last wal.wait_synced(synced) returned true and count == synced
  }

  claim before log_outcome(logged) {
    last Station.confirm_next returned some(saved) and logged == saved
  }

  // A batch whose sync has failed is still held, so it's waited for again before it's added to.
  is_written = wal.last_seq() > Station.counts().saved_records or write_batch()
  written_count = wal.last_seq()
  if not wal.wait_synced(written_count) { return false }
  while Station.confirm_next(written_count) is some(saved) { log_outcome(saved) }
  batch_saved.wake_all()

  is_written
}

// The log numbers its records from 1, as the station does, so the log's last number says which is
// next.
fn write_batch() -> Bool {
  // Each record is the one in the backlog that has its number, and reads back as just that.
  claim before wal.write(record) {
    last wal.last_seq returned last_number
      and last Station.unsaved(number) returned some(unsaved)
      and number == last_number + 1
      and bytes.try_decode<Record>(record) == unsaved
  }

  // The log keeps a copy of a batch until it's synced, and a backlog may have filled the memory.
  var room = working_memory() / 2
  while room > 0 and Station.unsaved(wal.last_seq() + 1) is some(unsaved) {
    record = bytes.encode(unsaved)
    _ = wal.write(record) catch _ { return false }
    room -= record.size
  }

  true
}

fn log_outcome(saved: station.Saved) {
  match saved {
    :fragment(_, _, _, :stored) => {}
    :fragment(key, size, fragment_count, :completed) => {
      numbers: List<(LogLine, Int)> = [("bytes", size), ("fragments", fragment_count)]
      logging.log(:info, "message reassembled", log_fields(key), numbers)
    }
    :fragment(key, _, _, :corrupt) =>
      logging.warn("message discarded for a wrong checksum", log_fields(key))
    :fragment(_, _, _, :unexpected) => panic("the station only accepts a message's next fragment")
    :removal(key) => logging.info("message dropped", log_fields(key))
  }
}

pub fn log_fields(key: MessageKey) -> List<(LogLine, LogLine)> {
  [("site", "{key.site}"), ("id", "{key.id}")]
}

// ## Keeping the folder small

// The log is rewritten once over half of it is waste, whether it has grown or messages have been
// dropped. Left to itself it would be rewritten whenever it doubled, which delays replies and takes
// memory.
fn keep_compact(folder: Path) {
  var was_failing = false
  while not tasks.is_canceled() {
    // It also looks when nothing has been saved, since the disk may not have answered last time.
    is_due = batch_saved.wait_until(rewrite_retry_delay, () => log_size(folder) > allowed_size())
    if not is_due { continue }

    // The library logs the first of each run of failures, and a pause after the run keeps two of
    // those lines over ten seconds apart.
    is_failing = not wal.checkpoint_now()
    if is_failing or was_failing { _ = tasks.sleep(rewrite_retry_delay) }
    was_failing = is_failing
  }
}

fn allowed_size() -> Int {
  counts = Station.counts()
  kept_size = Int(Station.kept_bytes()) + (counts.complete + counts.partial) * record_overhead
  2 * kept_size + min_waste
}

// If the disk can't say, it can't take a checkpoint either.
fn log_size(folder: Path) -> Int {
  [0, 1].sum(half => (io.stat("{folder}/messages.{half}") catch _ { none })?.size else 0)
}

// Writes a checkpoint, which takes the place of all the records so far. It has one for each
// message, so it leaves out those that were discarded, and the bytes of those that were dropped.
fn dump(checkpoint: wal.Checkpoint) -> Bool {
  // Complete messages never move, so saving can go on between them.
  early_count = Station.counts().complete
  var was_kept = List.filled(early_count, false)
  for i in 0..early_count {
    record = Station.complete_record(i)
    was_kept[i] = record is :delivery(_)
    checkpoint.put(bytes.encode(record))
    if not checkpoint.yield_now() { return false }
  }

  // Nothing waits from here on, and only this core changes the inbox, so the rest is of one moment.
  counts = Station.counts()
  written_count = wal.last_seq()
  checkpoint.set_last_seq(written_count)

  // A message that was dropped after its turn above would otherwise come back at the next start.
  for i in 0..early_count {
    if was_kept[i] and Station.removal_record(i) is some(removal) {
      checkpoint.put(bytes.encode(removal))
    }
  }

  for i in early_count..counts.complete { checkpoint.put(bytes.encode(Station.complete_record(i))) }
  for i in 0..counts.partial { checkpoint.put(bytes.encode(Station.partial_record(i))) }

  // These are among the records that are being replaced, but haven't reached the inbox yet.
  for number in counts.saved_records + 1..=written_count {
    record = Station.unsaved(number) else panic("a record is kept until it's confirmed")
    checkpoint.put(bytes.encode(record))
  }

  true
}
