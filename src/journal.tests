import system { FakeDisk, FakeLog, FakeStdin }

with Fs, Disk, FileInfo, FileControl = FakeDisk.new(), Log = FakeLog.new()
with Stdin = FakeStdin.new("")

fn begun() -> Journal {
  var journal = Journal.open("journal", ["helper", "-x"])
  journal.begin()
  journal
}

fn add_answer(number: Int, request: Str, answer: Str) {
  var journal = begun()
  journal.add([Entry { number, fate: :ok, request: request.bytes, answer: answer.bytes }])
}

fn Journal.answer_text(self, number: Int, request: Str) -> Text? {
  @find(number, request).map(memory => memory.answer.utf8_lossy())
}

// Makes a journal of three answers, and returns its size after each.
fn fill() -> List<Int> {
  [1, 2, 3].map(number => {
    add_answer(number, "q", "answer {number}")
    io.read("journal").size
  })
}

type Few = Int where 1 <= it <= 3

test "each request has its newest result, and no other's" (runs: [List<(Few, Few, Fate)>; 3]) {
  var model = Map<(Int, Int), Memory>()
  for run, results in runs {
    var journal = begun()
    for at, (number, tabs, fate) in results {
      (request, answer) = ("\t".repeat(tabs - 1), "{run}\t{at}\r")
      journal.add([Entry { number, fate, request: request.bytes, answer: answer.bytes }])
      model[(number, tabs)] = Memory { fate, answer: answer.bytes }
    }
  }

  journal = begun()
  for number in 1..=3 {
    for tabs in 1..=3 {
      expect journal.find(number, "\t".repeat(tabs - 1)) == model.get((number, tabs))
    }
  }
}

test "requests whose keys clash are told apart" {
  _ = fill()
  var journal = begun()
  for number in [1, 4] { journal.index(key(number, "q"), journal.newest[key(2, "q")]) }
  expect journal.answer_text(1, "q") == "answer 1" and journal.answer_text(4, "q") is none
}

test "a cut at any byte loses only what was cut, and the journal can be added to" {
  run_as_written()
  ends = fill()
  size = each(0..=ends[2])
  zeros = if size < title.size { 0 } else { each(0, 100) }
  io.save("journal", concat([io.read("journal")[..size], List.filled(zeros, u8(0))]))
  add_answer(4, "q", "new")

  journal = begun()
  expect journal.answer_text(4, "q") == "new"
  for at, end in ends {
    kept: Text? = if end <= size { "answer {at + 1}" } else { none }
    expect journal.answer_text(at + 1, "q") == kept
  }
}

test "a journal with a byte changed, added or removed is refused, unless that's its last" {
  run_as_written()
  size = fill()[2]
  var altered = io.read("journal")
  at = each(0..size - 1)
  match each("change", "add", "remove") {
    "change" => altered[at] ^= 1
    "add" => altered.insert(at, '\n')
    else => _ = altered.remove(at)
  }

  io.save("journal", altered)
  expect begun() fails Refusal.damaged
  expect io.read("journal") == altered
}

test "a journal with a line removed, repeated or moved is refused" {
  _ = fill()
  saved = io.read_text("journal")
  order = each("0 2 3 4", "0 1 3 4", "0 1 2 3 4 2", "0 1 3 2 4")
  io.save("journal", order.words().map(digit => "{saved.lines()[digit[0] - '0']}\n").join(""))
  expect begun() fails Refusal.damaged
}

test "refusals that landed at a journal's end count as a cut, but not in its middle" {
  ends = fill()
  saved = io.read("journal")
  stray = "warmpool: the journal needs a file of its own\n"
  io.save("journal", concat([saved, stray, stray]))
  expect begun().answer_text(3, "q") == "answer 3" and io.read("journal") == saved
  io.save("journal", concat([saved[..ends[1]], stray, saved[ends[1]..]]))
  expect begun() fails Refusal.damaged
}

test "a journal serves one helper, and one run at a time" {
  first = begun()
  expect begun() fails Refusal.in_use
  _ = take first
  expect Journal.open("journal", ["helper"]) fails Refusal.other_helper
}

test "a line that's altered or cut off while the journal is open isn't believed" {
  ends = fill()
  journal = begun()
  file = io.open_to_write("journal")
  if each(true, false) { file.write_at(ends[2] - 20, "?") } else { file.resize(ends[1]) }
  expect journal.find(3, "q") fails io.Error { reason: :changed, .. }
}

// These bytes came from a real run, so they mustn't be changed to suit the code.
const earlier_journal = """
  %warmpool journal 1
  sh helper.sh\t31698973be131e6b
  1\tok\t3\ta\tb\ta\tb!\t00329def9204b2d8
  2\tharmful\t4\tboom\t\te71439a93dbd628d
  3\tunsaved\t4\tbang\t\t293e2681ef601806
  """

test "a journal that an earlier version wrote is still read" {
  io.save("journal", earlier_journal + "\n")
  journal = Journal.open("journal", ["sh", "helper.sh"])
  expect journal.answer_text(1, "a\tb") == "a\tb!"
  expect journal.find(2, "boom")?.fate == :harmful and journal.find(3, "bang")?.fate == :unsaved
}
