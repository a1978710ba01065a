// The file of harmful requests. A line that it held when the run began isn't added again, or a run
// that's reading the file through a pipe would never get to its end.
import io
import tasks
import xxh
import ./appending { append_lines }

pub type HarmfulFile {
  path: Path,
  // How large it was when the run began. It's 0 for a file that isn't regular.
  old_size: Size,
  // Where each of those lines starts, by its hash. They're only read once a request is harmful.
  old_lines: Map<u64, Int>? = none,
}

// Makes the file if it's missing, and fails if it can't be written.
pub fn HarmfulFile.open(path: Path) -> HarmfulFile {
  // Appending, even nothing, would add a newline to a last line that has none.
  if io.stat(path) is some(found) and found.kind is :file and found.size > 0 {
    return HarmfulFile { path, old_size: io.open_appender(path).size }
  }

  io.append_lines(path, [])
  HarmfulFile { path, old_size: 0 }
}

// The requests are saved as they came, so the file can be the input of another run.
pub fn HarmfulFile.add(edit self, requests: [[u8]]) {
  if requests.is_empty() { return }
  lines = tasks.uncanceled(forever, () => @lines_to_add(requests))
  if not lines.is_empty() { append_lines(@path, lines) }
}

fn HarmfulFile.lines_to_add(edit self, requests: [[u8]]) -> List<u8> {
  var lines = List<u8>()
  for request in requests {
    if not @held(request) { lines.extend(concat([request, "\n"])) }
  }

  lines
}

// The line has to be there still, or a file that was moved or emptied could lose the request.
fn HarmfulFile.held(edit self, request: [u8]) -> Bool {
  if @old_size == 0 { return false }
  if io.stat(@path)?.kind != :file {
    @old_size = 0
    return false
  }

  file = io.open(@path)
  if @old_lines is none {
    // They count as saved, though the run that added them may have been killed before its sync.
    io.sync(@path)
    @old_lines = index_lines(file, @old_size)
  }

  @old_lines?.get(xxh.xxh64(request)) is some(start) and has_line_at(file, start, request)
}

// No line is held in memory, since one may be of any length.
fn index_lines(file: io.File, size: Size) -> Map<u64, Int> {
  var starts = Map<u64, Int>(), hash = xxh.Xxh64.new(), start = 0, at = 0
  file.read_with(max_bytes: size, chunk => {
    var rest = chunk
    while rest.find('\n') is some(end) {
      hash.add(rest[..end])
      starts[hash.digest()] = start
      hash = xxh.Xxh64.new()
      rest = rest[end + 1..]
      start = at + chunk.size - rest.size
    }

    hash.add(rest)
    at += chunk.size
  })

  if start < at { starts[hash.digest()] = start }
  starts
}

// The last line needs no newline.
fn has_line_at(file: io.File, start: Int, line: [u8]) -> Bool {
  start < file.size()
    and (start == 0 or file.read_exact(start - 1, 1) is some(['\n']))
    and file.read_exact(start, line.size) is some(found)
    and found == line
    and file.read_exact(start + line.size, 1) is none | some(['\n'])
}
