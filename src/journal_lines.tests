fn seal_for(name: Text) -> Seal { Seal.of(helper_line([name])) }

fn line_for(entry: Entry, at: Int) -> List<u8> {
  var line = List<u8>()
  seal_for("helper").add_line(edit line, at, entry)
  expect line.pop() == '\n'
  line
}

test "an entry reads back, whatever its bytes" (
  number: Size,
  fate: Fate,
  request: List<u8>,
  answer: List<u8>,
  at: Size,
) {
  entry = Entry { number, fate, request, answer }
  expect seal_for("helper").parse(line_for(entry, at), at) == entry
}

test "a line is no good elsewhere, for another helper, or with any bit changed" {
  var line = line_for(Entry { number: 7, fate: :ok, request: "a\tb".bytes, answer: "c".bytes }, 50)
  expect seal_for("helper").parse(line, 51) is none and seal_for("other").parse(line, 50) is none
  at = each(0..line.size)
  line[at] ^= u8(1 << each(0..8))
  expect seal_for("helper").parse(line, 50) is none
}

test "commands that differ only in how they're split have different lines" {
  commands: List<List<Text>> = [
    ["a", "b"],
    ["a b"],
    ["ab"],
    ["a%20b"],
    ["a\nb"],
    ["a", "b", ""],
    ["a", "", "b"],
  ]
  lines = commands.map(words => helper_line(words))
  expect Set.of(lines).size == commands.size
  expect lines.all(line => is_helper_line(line) and not line.has('\n'))
}
