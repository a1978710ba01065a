// The lines that pass between the pool and a helper. A request or an answer is any bytes but a
// newline, so nothing here assumes UTF-8 or drops a carriage return.

// What a line from a helper means.
pub type Message = ready | reply(number: Int, answer: List<u8>) | nonsense | overlong_line

pub fn request_line(number: Int, request: [u8]) -> List<u8> { concat(["{number} ", request, "\n"]) }

pub fn parse(line: [u8]) -> Message {
  if line == "ready" { return :ready }
  (digits, answer) = line.cut(' ')
  number = digits.parse_digits(10) else return :nonsense
  :reply(number, copy (answer else []))
}

// Real requests are numbered from 1.
pub const warm_up_number = 0

// Like `parse`, for a helper that's sent a warm-up request. Only its answer to that shows it to be
// ready, so the line "ready" gives none.
pub fn parse_with_warm_up(line: [u8]) -> Message? {
  match parse(line) {
    :ready => none
    :reply(number, _) if number == warm_up_number => :ready
    other => other
  }
}

// Cuts a stream into lines as its chunks arrive.
pub type Lines { pub readonly unfinished: List<u8> = [] }

pub fn Lines.new() -> Lines { Lines {} }

// Returns the lines that this chunk completes, without their newlines.
pub fn Lines.add(edit self, chunk: [u8]) -> List<List<u8>> {
  var lines = List<List<u8>>(), rest = chunk
  while rest.find('\n') is some(end) {
    @unfinished.extend(rest[..end])
    lines.push(replace(edit @unfinished, []))
    rest = rest[end + 1..]
  }

  @unfinished.extend(rest)
  lines
}
