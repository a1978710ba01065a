// What the user gets: a line on standard output for each request, a file of the harmful ones, the
// history, and any journal.
import io
import system
import tasks
import unix
import ./ending { Ending }
import ./harmful_file { HarmfulFile }
import ./history { History, Stop }
import ./history_file { HistoryFile }
import ./journal { Journal }
import ./recall { Recall }
import ./refusals { Files }
import ./tally { Tally }

// After a signal, how long results wait for their reader before the helpers are stopped.
const brief_wait = 100ms

// How much is gathered for one write, give or take a result.
const batch_bytes = 1 << 18

// A recalled answer stays in the journal until its turn, since a little input may recall a lot.
type Waiting = line(List<u8>) | recalled_answer(number: Int, request: List<u8>)

pub unique type Reporter {
  harmful: HarmfulFile,
  pub readonly history_file: HistoryFile,
  pub readonly recall: Recall,
  pub history: History = History.new(),
  pub tally: Tally,
  // The results that the reader hasn't taken yet, and those behind them. Only a signal leaves any
  // here.
  unprinted: List<u8> = [],
  waiting: Deque<Waiting> = Deque(),
  // A failed write may have left part of a line, and the next would read as the rest of it.
  is_output_broken: Bool = false,
}

pub fn Reporter.begin(take files: Files, retries_harmful: Bool = false) -> Reporter {
  Files { harmful, history, journal } = take files
  var tally = Tally.new()
  recall = Recall.begin(journal, retries_harmful, edit tally)
  Reporter { harmful, history_file: history, recall, tally }
}

// An ending is only handed out once, so a signal mustn't lose any of this.
pub fn Reporter.report(edit self, endings: [Ending]) {
  // Whoever sees "harmful" in the output finds that request in the file, or has been told why not.
  claim before Reporter.print(_, printed) { Reporter.save_harmful(_, printed) returned _ }

  // A kill loses nothing that was printed, and the journal is told whether that save was made.
  claim before Reporter.print(_, printed) { Recall.remember(_, printed, _, _) returned _ }
  claim before Recall.remember(_, ended, are_saved, _) {
    last Reporter.save_harmful(_, ended) returned are_saved
  }

  claim if Journal.find failed _ { @tally.has_trouble() }

  for ending in endings { @history.note_ending(ending) }
  lines = @history.take_lines()
  if endings.is_empty() and lines.is_empty() { return }
  @tally.count(endings)
  are_harmful_saved = @save_harmful(endings)
  @recall.remember(endings, are_harmful_saved, edit @tally)
  @save_history(lines)
  @print(endings)
}

// If a signal or an error stopped the run, the history's last line says so. That doesn't wait for
// the reader of the last results.
pub fn Reporter.finish(edit self, received: unix.SignalKind?) {
  // After a signal, a long sync could use up the time that's left for the last results.
  if received is none { @recall.sync(edit @tally) }

  // Failing to save that line stops a run that had gone well.
  @history.note_recalled(@tally.recalled_count)
  if received is none { @save_history(@history.take_lines()) }
  stop = received.map(signal => Stop.signal(signal))
    else @tally.troubles.first().map(trouble => Stop.error(trouble))
    else return

  @history.note_run_stopped(stop, @tally.interrupted_count)

  // The signal no longer cancels this task, so a deadline that has passed stands in for it.
  time_left = if received is none { forever } else { 0s }
  tasks.limit_waits(time_left, () => @save_history(@history.take_lines()))
  @write_unprinted()
}

// Returns false if any is left unsaved.
fn Reporter.save_harmful(edit self, endings: [Ending]) -> Bool {
  @harmful.add(endings.filter_map(ending => request_to_save(ending))) catch e {
    @tally.note_trouble(e)
    return false
  }

  true
}

fn request_to_save(ending: Ending) -> [u8]? {
  if ending.outcome is :harmful(_) | :recalled(:unsaved) { ending.request } else { none }
}

fn Reporter.save_history(edit self, lines: [Text]) {
  @history_file.add(lines) catch e { @tally.note_trouble(e) }
}

// Waits for the reader until a signal comes, and after that only briefly, so that one that has
// stalled can't keep the history from being finished. `finish` prints what's left.
fn Reporter.print(edit self, endings: [Ending]) {
  if endings.is_empty() or @is_output_broken { return }
  for ending in endings { @waiting.push_back(result_of(ending)) }
  @write_unprinted()
  if tasks.is_canceled() { tasks.uncanceled(brief_wait, () => @write_unprinted()) }
}

fn Reporter.write_unprinted(edit self) {
  claim if Journal.find failed _ or (old @tally).has_trouble() { @tally.has_trouble() }

  loop {
    @gather_batch()
    if @unprinted.is_empty() { return }
    match Stdout.write_unbuffered(@unprinted, more_ms: 0) {
      :done => @unprinted = []
      :torn(count) => return @unprinted.remove_range(0, count)
      :canceled | :timed_out => return
      :failed(reason) => @give_up_printing(reason)
      :malformed => @give_up_printing(:other)
    }
  }
}

fn Reporter.gather_batch(edit self) {
  claim if Journal.find failed _ or (old @tally).has_trouble() { @tally.has_trouble() }

  while @unprinted.size < batch_bytes and @waiting.pop_front() is some(next) {
    line = match take next {
      :line(ready) => ready
      :recalled_answer(number, request) => @recalled_line(number, request)
    }

    @unprinted.append(line)
  }
}

fn Reporter.recalled_line(edit self, number: Int, request: [u8]) -> List<u8> {
  if @recall.find(number, request, edit @tally) is some(memory) {
    return answer_line(number, memory.answer)
  }

  @tally.note_answer_lost()
  failure_line(number, "interrupted")
}

fn Reporter.give_up_printing(edit self, reason: system.FsError) {
  @is_output_broken = true
  @unprinted = []
  @waiting = Deque()
  @tally.note_trouble(io.Error { path: "standard output", reason })
}

fn result_of(ending: Ending) -> Waiting {
  match ending.outcome {
    :answered(answer) => :line(answer_line(ending.number, answer))
    :recalled(:ok) => :recalled_answer(ending.number, ending.request)
    :harmful(_) | :recalled(:harmful | :unsaved) => :line(failure_line(ending.number, "harmful"))
    :unserved(excuse) => :line(failure_line(ending.number, excuse.name))
  }
}

fn answer_line(number: Int, answer: [u8]) -> List<u8> { concat(["{number}\tok\t", answer, "\n"]) }

fn failure_line(number: Int, why: Str) -> List<u8> { concat(["{number}\tfailed\t{why}\n"]) }
