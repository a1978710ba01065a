expect parse("12 two  words ") == :reply(12, "two  words ".bytes)

test parse {
  "ready"                    => :ready
  "12 "                      => :reply(12, [])
  "12"                       => :reply(12, [])
  ""                         => :nonsense
  "ready now"                => :nonsense
  " 12 a"                    => :nonsense
  "-12 a"                    => :nonsense
  "12a"                      => :nonsense
  "18446744073709551617 big" => :nonsense
}

test parse_with_warm_up {
  "ready"  => none
  "0 pong" => :ready
  "1"      => :reply(1, [])
  "pong"   => :nonsense
}

test "a helper that echoes a request has answered it" (number: u32, request: List<u8>) {
  line = request_line(number, request)
  expect line.last() == '\n'
  expect parse(line[..line.size - 1]) == :reply(number, request)
}

table Piece | text: Str {
  letter    | "a"
  newline   | "\n"
  carriage  | "\r"
}

test "lines don't depend on where the chunks end" (chunks: List<List<Piece>>) {
  var lines = Lines.new(), whole = "", found = List<List<u8>>()
  for chunk in chunks {
    text = chunk.map(piece => piece.text).join("")
    whole.add(text)
    found.append(lines.add(text))
  }

  found.push(lines.unfinished)
  expect found == whole.split('\n').map(line => copy line.bytes)
}
