// The file that remembers results from one run to the next. It's only ever added to, and all that's
// kept in memory is where each result is.
import io
import xxh
import ./ending { Fate }
import ./journal_lines { Entry, Seal, title }

// A run that has just been killed may take a moment to let go of the journal.
const wait_for_killed_run = 200ms

pub table Refusal | message: LogLine {
  not_its_own     | "the journal needs a file of its own"
  in_use          | "the journal is in use"
  other_helper    | "the journal is for another helper"
  damaged         | "the journal is damaged, or isn't one"
}

pub Refusal is Shown {
  fn text(self) -> LogLine { @message }
}

// What the journal remembers of a request.
pub data Memory { fate: Fate, answer: List<u8> }

// Where a line is, without its newline.
data Span { at: Int, size: Int }

pub unique type Journal {
  // It holds the file's lock for the whole run.
  log: io.Appender,
  helper_line: List<u8>,
  seal: Seal,
  // Where the last whole line ended when it was opened, or 0 if it didn't name a helper yet.
  sound_size: Size = 0,
  // The last line with each `key`. A run meets no number twice, so its own lines are left out.
  newest: Map<u64, Span> = Map(),
  // For the few lines that share a key, the one before the line at each offset.
  earlier: Map<Int, Span> = Map(),
}

fn key(number: Int, request: [u8]) -> u64 { xxh.xxh64(request, u64(number)) }

// Locks the file, which is made if it's missing, and checks all of it. `words` are the helper's
// name and arguments. Nothing is written until `begin`, so the run may still be refused.
pub fn Journal.open(path: Path, words: [Text]) -> Journal {
  claim io.Appender.add never called and io.Appender.cut_to never called

  log = io.open_appender(path, wait: wait_for_killed_run) catch io.Error { reason: :busy, .. } {
    fail Refusal.in_use
  }

  helper_line = journal_lines.helper_line(words)
  var journal = Journal { log, helper_line, seal: Seal.of(helper_line) }
  var reader = journal.log.file.reader()
  if read_helper_line(edit reader) is some(found) {
    if found != helper_line { fail Refusal.other_helper }
    journal.read_entries(edit reader)
  }

  journal
}

// This is none if the file is cut off before that line's end.
fn read_helper_line(edit reader: io.Reader) -> List<u8>? {
  size = min(reader.fill(title.size), title.size)
  if not title.bytes.starts_with(reader.buffered()[..size]) { fail Refusal.damaged }
  reader.skip(size)
  line = try read_whole_line(edit reader)
  if not journal_lines.is_helper_line(line) { fail Refusal.damaged }
  line
}

fn read_whole_line(edit reader: io.Reader) -> List<u8>? {
  start = reader.position()
  line = try reader.read_until('\n')
  if reader.position() - start > line.size { line } else { none }
}

fn Journal.read_entries(edit self, edit reader: io.Reader) {
  @sound_size = reader.position()
  loop {
    at = reader.position()
    line = read_whole_line(edit reader) else return
    if at == @sound_size and @seal.parse(line, at) is some(entry) {
      @index(key(entry.number, entry.request), Span { at, size: line.size })
      @sound_size = reader.position()
    } else if not is_stray_refusal(line) {
      fail Refusal.damaged
    }
  }
}

// `2>> journal` leaves this at the end, and a slip like that shouldn't cost all the results.
fn is_stray_refusal(line: [u8]) -> Bool { line.ends_with("warmpool: {Refusal.not_its_own}") }

fn Journal.index(edit self, line_key: u64, span: Span) {
  if @newest.get(line_key) is some(previous) { @earlier[span.at] = previous }
  @newest[line_key] = span
}

// Drops what a cut left of a line, and gives a new journal its first lines.
pub fn Journal.begin(edit self) {
  @log.cut_to(@sound_size)
  if @sound_size == 0 { @log.add(concat([title, @helper_line, "\n"])) }
  @log.sync()
}

// Once this returns, the entries survive a kill.
pub fn Journal.add(edit self, entries: [Entry]) {
  if entries.is_empty() { return }
  var lines = List<u8>()
  for entry in entries { @seal.add_line(edit lines, @log.size, entry) }
  @log.add(lines)
}

pub fn Journal.sync(edit self) { @log.sync() }

// The newest result that an earlier run got for this request.
pub fn Journal.find(self, number: Int, request: [u8]) -> Memory? {
  // It's never another request's result, even if their keys clash.
  claim if succeeds and result is some(memory) {
    any io.File.read_exact(_, at, _) returned some(line) {
      @seal.parse(line, at) is some(entry)
        and entry.number == number
        and entry.request == request
        and entry.fate == memory.fate
        and entry.answer == memory.answer
    }
  }

  var next: Span? = @newest.get(key(number, request))
  while next is some(span) {
    // The lock doesn't keep other programs out, so the line is checked again.
    line = @log.file.read_exact(span.at, span.size) else fail @changed()
    entry = @seal.parse(line, span.at) else fail @changed()
    if entry.number == number and entry.request == request {
      return Memory { fate: entry.fate, answer: entry.answer }
    }

    next = @earlier.get(span.at)
  }

  none
}

fn Journal.changed(self) -> io.Error { @log.file.error(:changed) }
