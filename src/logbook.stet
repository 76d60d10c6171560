// Holds the log's lines until a core of their own has written them. A write to a file blocks its
// core, so otherwise a slow disk would hold up every connection.
must only panic explicitly

import system { LogRecord }
import tasks
import unix { Stderr }

// About what the log's core and its buffers take, while the disk keeps up.
pub const usual_memory = 384 << 10

const max_kept_size = 128 << 10
const max_hold = 500ms  // A line has to appear within a second.
const max_exit_wait = 5s
const changed = tasks.Notify.new()

pub locked port Logbook = Lines {
  add,
  release,
  is_released,
  has_waiting,
  take_batch,
  finish_batch,
  is_all_written,
}

pub type Lines {
  max_size: Int,
  waiting: Text = "",       // whole lines, oldest first
  left_out_count: Int = 0,  // these came after all that are waiting
  is_released: Bool = false,
  is_writing: Bool = false,
}

pub fn new(memory_limit: Int) -> Lines { Lines { max_size: min(memory_limit / 64, 4 << 20) } }

pub fn Lines.add(edit self, line: Str) {
  if @waiting.is_empty() { changed.wake_all() }
  if @waiting.size < @max_size { @waiting.add("{line}\n") } else { @left_out_count += 1 }
}

// Lets the writing begin.
pub fn Lines.release(edit self) {
  @is_released = true
  changed.wake_all()
}

pub fn Lines.is_released(self) -> Bool { @is_released }

pub fn Lines.has_waiting(self) -> Bool { not @waiting.is_empty() }

// Returns all that's waiting, so that one slow write takes many lines.
pub fn Lines.take_batch(edit self) -> Text {
  if @left_out_count > 0 {
    @waiting.add("warn: log lines left out count={@left_out_count}\n")
  }

  @left_out_count = 0
  @is_writing = true

  // A buffer that grew afresh for each batch would leave far more memory in use than one that's
  // kept.
  batch = copy @waiting
  if batch.size > max_kept_size { @waiting = "" } else { @waiting.clear() }
  batch
}

pub fn Lines.finish_batch(edit self) {
  @is_writing = false
  changed.wake_all()
}

pub fn Lines.is_all_written(self) -> Bool { not @is_writing and @waiting.is_empty() }

// Provides `Log`, to the libraries too.
pub data Deferred {}

pub Deferred is Log {
  forward is_enabled
  fn line(self, line: LogLine) { Logbook.add(line) }
  fn record(self, record: LogRecord) { Logbook.add(record.text()) }
}

pub fn keep_writing() {
  _ = changed.wait_until(max_hold, () => Logbook.is_released())
  while changed.wait_until(() => Logbook.has_waiting()) {
    _ = Stderr.write(Logbook.take_batch())  // There's nowhere to report a failure.
    Logbook.finish_batch()
  }
}

// Ends the program once the lines that are waiting have been written, or have had their time.
pub fn write_and_quit(code: u8) -> never {
  Logbook.release()
  _ = changed.wait_until(max_exit_wait, () => Logbook.is_all_written())
  tasks.quit(code)
}
