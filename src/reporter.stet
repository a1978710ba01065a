// Hands each ending to all that the user gets, in an order that's safe against a kill: the file of
// harmful requests, any journal, the history and the results.
import tasks
import unix
import ./ending { Ending }
import ./harmful_file { HarmfulFile }
import ./history { History, Stop }
import ./history_file { HistoryFile }
import ./journal { Journal }
import ./printer { Printer }
import ./recall { Recall }
import ./refusals { Files }
import ./tally { Tally }

pub unique type Reporter {
  harmful: HarmfulFile,
  pub readonly history_file: HistoryFile,
  pub readonly recall: Recall,
  pub history: History = History.new(),
  pub tally: Tally,
  printer: Printer = Printer.new(),
}

pub fn Reporter.begin(take files: Files, retries_harmful: Bool = false) -> Reporter {
  Files { harmful, history, journal } = take files
  var tally = Tally.new()
  recall = Recall.begin(journal, retries_harmful, edit tally)
  Reporter { harmful, history_file: history, recall, tally }
}

// An ending is only handed out once, so a signal mustn't lose any of this.
pub fn Reporter.report(edit self, endings: [Ending]) {
  // Whoever sees "harmful" in the output finds that request in the file, or has been told why not.
  claim before Printer.print(_, printed, _, _) { Reporter.save_harmful(_, printed) returned _ }

  // A kill loses nothing that was printed, and the journal is told whether that save was made.
  claim before Printer.print(_, printed, _, _) { Recall.remember(_, printed, _, _) returned _ }
  claim before Recall.remember(_, ended, are_saved, _) {
    last Reporter.save_harmful(_, ended) returned are_saved
  }

  claim if Journal.find failed _ { @tally.has_trouble() }

  for ending in endings { @history.note_ending(ending) }
  lines = @history.take_lines()
  if endings.is_empty() and lines.is_empty() { return }
  @tally.count(endings)
  are_harmful_saved = @save_harmful(endings)
  @recall.remember(endings, are_harmful_saved, edit @tally)
  @save_history(lines)
  @printer.print(endings, @recall, edit @tally)
}

// If a signal or an error stopped the run, the history's last line says so. That doesn't wait for
// the reader of the last results.
pub fn Reporter.finish(edit self, received: unix.SignalKind?) {
  // After a signal, a long sync could use up the time that's left for the last results.
  if received is none { @recall.sync(edit @tally) }

  // Failing to save that line stops a run that had gone well.
  @history.note_recalled(@tally.recalled_count)
  if received is none { @save_history(@history.take_lines()) }
  stop = received.map(signal => Stop.signal(signal))
    else @tally.troubles.first().map(trouble => Stop.error(trouble))
    else return

  @history.note_run_stopped(stop, @tally.interrupted_count)

  // The signal no longer cancels this task, so a deadline that has passed stands in for it.
  time_left = if received is none { forever } else { 0s }
  tasks.limit_waits(time_left, () => @save_history(@history.take_lines()))
  @printer.flush(@recall, edit @tally)
}

// Returns false if any is left unsaved.
fn Reporter.save_harmful(edit self, endings: [Ending]) -> Bool {
  @harmful.add(endings.filter_map(ending => request_to_save(ending))) catch e {
    @tally.note_trouble(e)
    return false
  }

  true
}

fn request_to_save(ending: Ending) -> [u8]? {
  if ending.outcome is :harmful(_) | :recalled(:unsaved) { ending.request } else { none }
}

fn Reporter.save_history(edit self, lines: [Text]) {
  @history_file.add(lines) catch e { @tally.note_trouble(e) }
}
