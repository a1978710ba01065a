// What the user gets: a line on standard output for each request, a file of the harmful ones, and
// the history.
import error
import io
import tasks
import time
import unix
import ./history { History, Stop }
import ./ledger { Ending }

pub type Reporter {
  harmful_file: Path,
  history_file: Path,
  pub history: History = History.new(),
  pub readonly failure_count: Int = 0,
  interrupted_count: Int = 0,
  // What couldn't be read or written. Any of these ends the run.
  pub readonly troubles: List<io.Error> = [],
  // A failed write may have left part of a line, and the next would read as the rest of it.
  is_output_broken: Bool = false,
}

// Makes the files if they're missing, so that one that can't be written is found before any work.
pub fn Reporter.open(harmful_file: Path, history_file: Path) -> Reporter {
  io.append_lines(harmful_file, [])

  // Both may be /dev/null.
  if io.stat(harmful_file)?.kind == :file and io.is_same_file(harmful_file, history_file) {
    fail error.other("the history can't go in the file of harmful requests")
  }

  io.append_lines(history_file, with_time(["a run began"]))
  Reporter { harmful_file, history_file }
}

pub fn Reporter.note_trouble(edit self, trouble: io.Error) { @troubles.push_unique(trouble) }

// An ending is only handed out once, so a signal mustn't cut this short.
pub fn Reporter.report(edit self, endings: [Ending]) {
  for ending in endings { @history.note_ending(ending) }
  lines = @history.take_lines()
  if endings.is_empty() and lines.is_empty() { return }
  @failure_count += endings.count(ending => ending.outcome is not :answered(_))
  @interrupted_count += endings.count(ending => ending.outcome is :unserved(:interrupted))
  tasks.uncanceled(forever, () => {
    // Whoever sees "harmful" in the output can count on finding that request in the file.
    @save_harmful(endings)
    @save_history(lines)
    @print(endings)
  })
}

// If a signal or an error stopped the run, the history's last line says so.
pub fn Reporter.finish(edit self, received: unix.SignalKind?) {
  stop = received.map(signal => Stop.signal(signal))
    else @troubles.first().map(trouble => Stop.error(trouble))
    else return

  @history.note_run_stopped(stop, @interrupted_count)
  @save_history(@history.take_lines())
}

fn Reporter.save_harmful(edit self, endings: [Ending]) {
  lines = harmful_lines(endings)
  if lines.is_empty() { return }
  io.append_lines(@harmful_file, lines) catch e { @note_trouble(e) }
}

// The requests are saved as they came, so the file can be the input of another run.
fn harmful_lines(endings: [Ending]) -> List<u8> {
  var lines = List<u8>()
  for ending in endings {
    if ending.outcome is :harmful(_) { lines.extend(concat([ending.request, "\n"])) }
  }

  lines
}

fn Reporter.save_history(edit self, lines: [Text]) {
  if lines.is_empty() { return }
  io.append_lines(@history_file, with_time(lines)) catch e { @note_trouble(e) }
}

fn with_time(lines: [Text]) -> Text {
  stamp = time.format_ms(Clock.now())
  lines.map(line => "{stamp} {line}\n").join("")
}

fn Reporter.print(edit self, endings: [Ending]) {
  if endings.is_empty() or @is_output_broken { return }
  io.write_stdout(endings.flat_map(ending => result_line(ending))) catch e {
    @is_output_broken = true
    @note_trouble(e)
  }
}

fn result_line(ending: Ending) -> List<u8> {
  match ending.outcome {
    :answered(answer) => concat(["{ending.number}\tok\t", answer, "\n"])
    :harmful(_) => concat(["{ending.number}\tfailed\tharmful\n"])
    :unserved(excuse) => concat(["{ending.number}\tfailed\t{excuse.name}\n"])
  }
}
