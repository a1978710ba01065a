// The pipe to a helper's standard input. The pool keeps the reading end open too, so that it can
// take back what's unread, and see whether the helper ever read a request.
import exec
import net

pub type Feed {
  pub readonly reader: net.Conn,
  writer: net.Conn?,
  // The bytes from `written` on didn't fit in the pipe yet.
  backlog: List<u8> = [],
  written: Int = 0,
  request_bytes: Int = 0,
  is_closing: Bool = false,
}
  // A helper never sees its input end while some of it is still to be written.
  claim every method {
    if (old self).writer is not none and @writer is none { @written == @backlog.size }
  }

pub fn Feed.open() -> Feed {
  match Exec.pipe() {
    :ok(reader, writer) => Feed { reader, writer }
    :failed(cause) => fail cause
  }
}

// It has to come before any request. Reading it doesn't count for `was_read`.
pub fn Feed.add_warm_up(edit self, line: [u8]) { @backlog.extend(line) }

pub fn Feed.add_request(edit self, line: [u8]) {
  @backlog.extend(line)
  @request_bytes += line.size
}

// The end to wait on, if there's something to write.
pub fn Feed.pending_writer(self) -> net.ConnId? {
  if @written == @backlog.size { return none }
  if @writer is some(writer) { writer.id() } else { none }
}

// Writes what fits. It never waits, so a helper that stops reading holds up nobody else.
pub fn Feed.write_some(edit self) {
  writer = @pending_writer() else return
  :sent(count) = Net.write_some(writer, @backlog[@written..]) else {
    panic("a pipe whose reading end is open takes writes")
  }

  @written += count

  // Moving the rest up after every write would take quadratic time on a long request.
  if @written > @backlog.size / 2 {
    @backlog.remove_range(0, @written)
    @written = 0
  }

  if @is_closing { @close() }
}

// Takes back all that the helper hasn't read. The pipe stays open, so that half a request can't
// pass for a whole one.
pub fn Feed.withdraw(edit self) {
  // With this room, one read empties a pipe of the usual size, so a helper that's reading too can't
  // get a request's end without its middle.
  var unread = List<u8>()
  unread.reserve(1 << 16)
  while Net.read_some(@reader, edit unread, 1 << 16) is :ok(count) and count > 0 {}

  // Some of it may be the warm-up.
  @request_bytes -= min(unread.size + @backlog.size - @written, @request_bytes)
  @backlog = []
  @written = 0
}

// Ends the helper's input, once all that was added has been written.
pub fn Feed.close(edit self) {
  @is_closing = true
  if @written == @backlog.size { @writer = none }
}

// Whether the helper read any byte of a request.
pub fn Feed.was_read(take self) -> Bool {
  var feed = self
  feed.withdraw()
  feed.request_bytes > 0
}
