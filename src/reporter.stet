// What the user gets: a line on standard output for each request, a file of the harmful ones, the
// history, and any journal.
import io
import system
import tasks
import unix
import ./ending { Ending, Fate }
import ./harmful_file { HarmfulFile }
import ./history { History, Stop }
import ./history_file { HistoryFile }
import ./journal { Journal, Memory }
import ./journal_lines { Entry }
import ./refusals { Files }

// After a signal, how long results wait for their reader before the helpers are stopped.
const brief_wait = 100ms

// How much is gathered for one write, give or take a result.
const batch_bytes = 1 << 18

// A recalled answer stays in the journal until its turn, since a little input may recall a lot.
type Waiting = line(List<u8>) | recalled_answer(number: Int, request: List<u8>)

pub unique type Reporter {
  harmful: HarmfulFile,
  pub readonly history_file: HistoryFile,
  journal: Journal?,
  pub readonly retries_harmful: Bool,
  pub history: History = History.new(),
  pub readonly failure_count: Int = 0,
  interrupted_count: Int = 0,
  recalled_count: Int = 0,
  // What couldn't be read or written. Any of these ends the run.
  pub readonly troubles: List<io.Error> = [],
  // The results that the reader hasn't taken yet, and those behind them. Only a signal leaves any
  // here.
  unprinted: List<u8> = [],
  waiting: Deque<Waiting> = Deque(),
  // A failed write may have left part of a line, and the next would read as the rest of it.
  is_output_broken: Bool = false,
}

// Nothing can refuse the run now, so the journal may be changed.
pub fn Reporter.begin(take files: Files, retries_harmful: Bool = false) -> Reporter {
  Files { harmful, history, journal } = take files
  var reporter = Reporter { harmful, history_file: history, journal, retries_harmful }
  if edit reporter.journal is some(kept) {
    kept.begin() catch e { reporter.note_trouble(e) }
  }

  reporter
}

// It's told at once, since the run may be killed before it ends.
pub fn Reporter.note_trouble(edit self, trouble: io.Error) {
  if @troubles.has(trouble) { return }
  Log.line("warmpool: {trouble}")
  @troubles.push(trouble)
}

pub fn Reporter.has_journal(self) -> Bool { @journal is not none }

// How the request ended in an earlier run, if it's to be recalled. It's none for a trouble too,
// which ends this run.
pub fn Reporter.look_up(edit self, number: Int, request: [u8]) -> Fate? {
  fate = try @find(number, request)?.fate
  if fate is :ok or not @retries_harmful { fate } else { none }
}

fn Reporter.find(edit self, number: Int, request: [u8]) -> Memory? {
  kept = try @journal
  kept.find(number, request) catch e {
    @note_trouble(e)
    none
  }
}

// An ending is only handed out once, so a signal mustn't lose any of this.
pub fn Reporter.report(edit self, endings: [Ending]) {
  // Whoever sees "harmful" in the output finds that request in the file, or has been told why not.
  claim before Reporter.print(_, printed) { Reporter.save_harmful(_, printed) returned _ }

  // A kill loses nothing that was printed, and the journal is told whether that save was made.
  claim before Reporter.print(_, printed) { Reporter.remember(_, printed, _) returned _ }
  claim before Reporter.remember(_, ended, are_saved) {
    last Reporter.save_harmful(_, ended) returned are_saved
  }

  claim if Journal.find failed _ { not @troubles.is_empty() }

  for ending in endings { @history.note_ending(ending) }
  lines = @history.take_lines()
  if endings.is_empty() and lines.is_empty() { return }
  @failure_count += endings.count(ending => ending.outcome is not :answered(_) | :recalled(:ok))
  @interrupted_count += endings.count(ending => ending.outcome is :unserved(:interrupted))
  @recalled_count += endings.count(ending => ending.outcome is :recalled(_))
  are_harmful_saved = @save_harmful(endings)
  @remember(endings, are_harmful_saved)
  @save_history(lines)
  @print(endings)
}

// If a signal or an error stopped the run, the history's last line says so. That doesn't wait for
// the reader of the last results.
pub fn Reporter.finish(edit self, received: unix.SignalKind?) {
  // After a signal, a long sync could use up the time that's left for the last results.
  if received is none and edit @journal is some(kept) {
    kept.sync() catch e { @note_trouble(e) }
  }

  // Failing to save that line stops a run that had gone well.
  @history.note_recalled(@recalled_count)
  if received is none { @save_history(@history.take_lines()) }
  stop = received.map(signal => Stop.signal(signal))
    else @troubles.first().map(trouble => Stop.error(trouble))
    else return

  @history.note_run_stopped(stop, @interrupted_count)

  // The signal no longer cancels this task, so a deadline that has passed stands in for it.
  time_left = if received is none { forever } else { 0s }
  tasks.limit_waits(time_left, () => @save_history(@history.take_lines()))
  @write_unprinted()
}

fn Reporter.remember(edit self, endings: [Ending], are_harmful_saved: Bool) {
  edit kept = @journal else return
  entries = endings.filter_map(ending => entry_for(ending, are_harmful_saved))
  kept.add(entries) catch e { @note_trouble(e) }
}

fn entry_for(ending: Ending, is_saved: Bool) -> Entry? {
  claim if ending.outcome is :answered(_) | :harmful(_) { result is not none }
  claim if result is some(made) {
    made.number == ending.number
      and made.request == ending.request
      and if made.fate is :ok {
        ending.outcome is :answered(given) and made.answer == given
      } else {
        ending.outcome is :harmful(_) | :recalled(:unsaved) and (made.fate is :harmful) == is_saved
      }
  }

  harmful: Fate = if is_saved { :harmful } else { :unsaved }
  entry = Entry { number: ending.number, fate: harmful, request: ending.request, answer: [] }
  match ending.outcome {
    :answered(answer) => Entry { ..entry, fate: :ok, answer }
    :harmful(_) | :recalled(:unsaved) => entry
    :unserved(_) | :recalled(:ok | :harmful) => none
  }
}

// Returns false if any is left unsaved.
fn Reporter.save_harmful(edit self, endings: [Ending]) -> Bool {
  @harmful.add(endings.filter_map(ending => request_to_save(ending))) catch e {
    @note_trouble(e)
    return false
  }

  true
}

fn request_to_save(ending: Ending) -> [u8]? {
  if ending.outcome is :harmful(_) | :recalled(:unsaved) { ending.request } else { none }
}

fn Reporter.save_history(edit self, lines: [Text]) {
  @history_file.add(lines) catch e { @note_trouble(e) }
}

// Waits for the reader until a signal comes, and after that only briefly, so that one that has
// stalled can't keep the history from being finished. `finish` prints what's left.
fn Reporter.print(edit self, endings: [Ending]) {
  if endings.is_empty() or @is_output_broken { return }
  for ending in endings { @waiting.push_back(result_of(ending)) }
  @write_unprinted()
  if tasks.is_canceled() { tasks.uncanceled(brief_wait, () => @write_unprinted()) }
}

fn Reporter.write_unprinted(edit self) {
  claim if Journal.find failed _ or not (old @troubles).is_empty() { not @troubles.is_empty() }

  loop {
    @gather_batch()
    if @unprinted.is_empty() { return }
    match Stdout.write_unbuffered(@unprinted, more_ms: 0) {
      :done => @unprinted = []
      :torn(count) => return @unprinted.remove_range(0, count)
      :canceled | :timed_out => return
      :failed(reason) => @give_up_printing(reason)
      :malformed => @give_up_printing(:other)
    }
  }
}

fn Reporter.gather_batch(edit self) {
  claim if Journal.find failed _ or not (old @troubles).is_empty() { not @troubles.is_empty() }

  while @unprinted.size < batch_bytes and @waiting.pop_front() is some(next) {
    line = match take next {
      :line(ready) => ready
      :recalled_answer(number, request) => @recalled_line(number, request)
    }

    @unprinted.append(line)
  }
}

fn Reporter.recalled_line(edit self, number: Int, request: [u8]) -> List<u8> {
  if @find(number, request) is some(memory) { return answer_line(number, memory.answer) }

  // The journal can't be read any longer, so the request isn't recalled after all.
  @recalled_count -= 1
  @failure_count += 1
  @interrupted_count += 1
  failure_line(number, "interrupted")
}

fn Reporter.give_up_printing(edit self, reason: system.FsError) {
  @is_output_broken = true
  @unprinted = []
  @waiting = Deque()
  @note_trouble(io.Error { path: "standard output", reason })
}

fn result_of(ending: Ending) -> Waiting {
  match ending.outcome {
    :answered(answer) => :line(answer_line(ending.number, answer))
    :recalled(:ok) => :recalled_answer(ending.number, ending.request)
    :harmful(_) | :recalled(:harmful | :unsaved) => :line(failure_line(ending.number, "harmful"))
    :unserved(excuse) => :line(failure_line(ending.number, excuse.name))
  }
}

fn answer_line(number: Int, answer: [u8]) -> List<u8> { concat(["{number}\tok\t", answer, "\n"]) }

fn failure_line(number: Int, why: Str) -> List<u8> { concat(["{number}\tfailed\t{why}\n"]) }
