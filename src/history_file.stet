// The file that the history's lines are added to, each with its time.
import io
import tasks
import time
import ./appending { append_lines }

pub type HistoryFile {
  path: Path,
  // Whether the user can be told to look there.
  pub readonly is_kept: Bool,
  // Lines that couldn't be saved go ahead of the next ones, so that the history has no gap.
  unsaved: Text = "",
  // A failed save may have left some of those lines, and another would repeat them.
  is_broken: Bool = false,
}

// Adds the run's first line, and fails if the file can't be written.
pub fn HistoryFile.begin(path: Path) -> HistoryFile {
  is_kept = not io.is_same_file(path, "/dev/null")
  io.append_lines(path, with_time(["a run began"]))
  HistoryFile { path, is_kept }
}

pub fn HistoryFile.add(edit self, lines: [Text]) {
  if lines.is_empty() or @is_broken { return }
  @unsaved.add(with_time(lines))
  old_size = size_of(@path)
  append_lines(@path, @unsaved) catch e {
    was_undone = old_size is some(before) and size_of(@path) is some(now) and now <= before
    @is_broken = not was_undone
    fail e
  }

  @unsaved.clear()
}

// This is none if it can't be found out.
fn size_of(file: Path) -> Int? {
  stat = tasks.uncanceled(forever, () => io.stat(file)) catch _ { return none }
  stat?.size else 0
}

fn with_time(lines: [Text]) -> Text {
  stamp = time.format_ms(Clock.now())
  lines.map(line => "{stamp} {line}\n").join("")
}
