// Adds lines to a file that other runs may be adding to as well.
import io
import tasks

// After a signal, how long a save waits for another program's lock on its file.
const lock_wait_after_signal = 3s

// A signal doesn't cut the write short. But it does end a long wait for the file's lock, which
// would hold up the results until the run is killed.
pub fn append_lines(file: Path, lines: [u8]) {
  loop {
    tasks.uncanceled(
      forever,
      () => io.append_lines(file, lines, wait: lock_wait_after_signal),
    ) catch e {
      if e.reason is :busy and not e.may_be_partly_done and has_waited_for_lock(file) { continue }
      fail e
    }

    return
  }
}

// Returns false if a signal or an error came first.
fn has_waited_for_lock(file: Path) -> Bool {
  _lock = io.lock(file) catch _ { return false }
  true
}
