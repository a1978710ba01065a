import io
import system { FakeDisk, FakeLog, FakeStdin, FakeStdout }

with Fs, Disk, FileInfo, FileControl = FakeDisk.new(), Log = FakeLog.new()
with Stdout, Console = FakeStdout.new(), Stdin = FakeStdin.new("")

fn opened(journal: Path? = none) -> Reporter {
  paths = refusals.Paths { harmful: "harmful.txt", history: "history.log", journal }
  Reporter.begin(refusals.open_files(paths, ["helper"]))
}

fn answered(number: Int) -> Ending {
  Ending { number, request: [], outcome: :answered("A".bytes) }
}

test "nothing is printed after a write that failed, since it may have left half a line" {
  var reporter = opened()
  reporter.report([answered(1)])
  Stdout.write_unbuffered.answer_next(each(:failed(:full), :malformed))
  reporter.report([answered(2)])
  reporter.report([Ending { number: 3, request: [], outcome: :unserved(:interrupted) }])
  reporter.finish(none)
  expect Stdout.out == "1\tok\tA\n" and reporter.tally.troubles.size == 1
}

test "a write that's cut short is carried on from where it stopped" {
  var reporter = opened()
  Stdout.write_unbuffered.answer_next(:torn(3))
  reporter.report([answered(1)])
  reporter.report([answered(2)])
  expect Stdout.out == "k\tA\n2\tok\tA\n" and reporter.tally.troubles.is_empty()
}

test "each error is told once, and the history names the first" {
  var reporter = opened()
  for name in ["first", "first", "second"] {
    reporter.tally.note_trouble(io.Error { path: name, reason: :full })
  }

  reporter.finish(none)
  expect Log.lines
    == [`warmpool: "first": the disk is full`, `warmpool: "second": the disk is full`]
  expect io.read_text("history.log").contains(`the run was stopped by an error ("first": `)
}

fn with_journal() -> Reporter { opened("journal") }

fn Reporter.recalled(edit self, number: Int, request: [u8]) -> Ending {
  fate = @recall.look_up(number, request, edit @tally) else panic("it's in the journal")
  Ending { number, request, outcome: :recalled(fate) }
}

test "a harmful request that couldn't be saved is recalled, and saved then, once" {
  var first = with_journal()
  Fs.denied = ["harmful.txt"]
  first.report([Ending { number: 1, request: "boom".bytes, outcome: :harmful(:strikes([])) }])
  Fs.denied = []
  expect first.tally.troubles.size == 1 and io.read_text("harmful.txt") == ""
  _ = take first
  for _ in 0..2 {
    var later = with_journal()
    later.report([later.recalled(1, "boom")])
    expect io.read_text("harmful.txt") == "boom\n"
  }

  expect Stdout.out == "1\tfailed\tharmful\n".repeat(3)
}

test "an answer that's lost between its recall and its turn counts as interrupted" {
  var first = with_journal()
  first.report([answered(1)])
  _ = take first
  var reporter = with_journal()
  ending = reporter.recalled(1, "")
  io.open_to_write("journal").resize(0)
  reporter.report([ending])
  reporter.finish(none)
  expect Stdout.out == "1\tok\tA\n1\tfailed\tinterrupted\n" and reporter.tally.failure_count == 1
  told = io.read_text("history.log")
  expect told.ends_with("; 1 request interrupted\n") and not told.contains("recalled")
}

// These are alike in the ways that a careless comparison would miss.
table Line    | text: Str {
  blank       | ""
  boom        | "boom"
  longer      | "boom2"
  ending      | "oom"
  with_return | "boom\r"
  with_mark   | "\u{feff}boom"
  huge        | "boom"
}

fn Line.whole(self) -> Text {
  if self is :huge { @text.repeat(20_000) } else { @text }
}

fn harmful(line: Str) -> Ending {
  Ending { number: 1, request: line.bytes, outcome: :harmful(:strikes([])) }
}

fn lines_of(lines: [Line]) -> Text { lines.map(line => line.whole() + "\n").join("") }

test "a harmful request is added, once for each copy, just if the file didn't begin with its line" (
  held: List<Line>,
  lacks_last_newline: Bool,
  reports: [List<Line>; 3],
) {
  is_cut = lacks_last_newline and held.last() is some(last) and last is not :blank
  before = if is_cut { lines_of(held).trim_suffix("\n") } else { lines_of(held) }
  io.save("harmful.txt", before)
  var reporter = opened(), added = ""
  for lines in reports {
    reporter.report(lines.map(line => harmful(line.whole())))
    added.add(lines_of(lines.filter(line => not held.has(line))))
    expect io.read_text("harmful.txt") == if added == "" { before } else { lines_of(held) + added }
  }

  expect Stdout.out == "1\tfailed\tharmful\n".repeat(reports.sum(lines => lines.size))
}

test "a line that's no longer in the file is added after all" {
  io.save("harmful.txt", "first\nboom\n")
  var reporter = opened()
  if each(true, false) { reporter.report([harmful("first")]) }
  left: Text? = each(none, "", "first\nbang\n", "first\nboom2\n", "first boom\n")
  if left is some(text) { io.save("harmful.txt", text) } else { io.remove("harmful.txt") }
  reporter.report([harmful("boom"), harmful("boom")])
  expect io.read_text("harmful.txt") == (left else "") + "boom\nboom\n"
}

test "a line that another run adds wasn't there when this one began" {
  io.save("harmful.txt", "first\n")
  var reporter = opened(), other = opened()
  other.report([harmful("boom"), harmful("first")])
  reporter.report([harmful("boom"), harmful("first")])
  expect io.read_text("harmful.txt") == "first\nboom\nboom\n"
}

test "a request that couldn't be saved isn't added later if the file has it by then" {
  var first = with_journal()
  Fs.denied = ["harmful.txt"]
  first.report([harmful("boom")])
  Fs.denied = []
  _ = take first
  io.save("harmful.txt", "boom\n")
  var later = with_journal()
  later.report([later.recalled(1, "boom")])
  expect io.read_text("harmful.txt") == "boom\n"
  _ = take later
  var last = with_journal()
  expect last.recalled(1, "boom").outcome == :recalled(:harmful)
}
