import system { FakeDisk, FakeLog, FakeStdout }

with Fs, Disk, FileInfo, FileControl = FakeDisk.new(), Log = FakeLog.new()
with Stdout, Console = FakeStdout.new()

fn opened() -> Reporter { Reporter.open("harmful.txt", "history.log") }

fn answered(number: Int) -> Ending {
  Ending { number, request: [], outcome: :answered("A".bytes) }
}

test "nothing is printed after a write that failed, since it may have left half a line" {
  var reporter = opened()
  reporter.report([answered(1)])
  Stdout.write_unbuffered.answer_next(each(:failed(:full), :malformed))
  reporter.report([answered(2)])
  reporter.report([Ending { number: 3, request: [], outcome: :unserved(:interrupted) }])
  reporter.finish(none)
  expect Stdout.out == "1\tok\tA\n" and reporter.troubles.size == 1
}

test "a write that's cut short is carried on from where it stopped" {
  var reporter = opened()
  Stdout.write_unbuffered.answer_next(:torn(3))
  reporter.report([answered(1)])
  reporter.report([answered(2)])
  expect Stdout.out == "k\tA\n2\tok\tA\n" and reporter.troubles.is_empty()
}

test "each error is told once, and the history names the first" {
  var reporter = opened()
  for name in ["first", "first", "second"] {
    reporter.note_trouble(io.Error { path: name, reason: :full })
  }

  reporter.finish(none)
  expect Log.lines
    == [`warmpool: "first": the disk is full`, `warmpool: "second": the disk is full`]
  expect io.read_text("history.log").contains(`the run was stopped by an error ("first": `)
}
