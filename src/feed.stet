// The pipe to a helper's standard input. The pool keeps the reading end open too, so that when the
// helper is gone it can see whether the helper ever read a request.
import exec
import net

pub type Feed {
  pub readonly reader: net.Conn,
  writer: net.Conn?,
  // The bytes from `written` on didn't fit in the pipe yet.
  backlog: List<u8> = [],
  written: Int = 0,
  request_bytes: Int = 0,
  is_frozen: Bool = false,
}

pub fn Feed.open() -> Feed {
  match Exec.pipe() {
    :ok(reader, writer) => Feed { reader, writer }
    :failed(cause) => fail cause
  }
}

// It has to come before any request. Reading it doesn't count for `was_read`.
pub fn Feed.add_warm_up(edit self, line: [u8]) { @backlog.extend(line) }

pub fn Feed.add_request(edit self, line: [u8]) {
  @backlog.extend(line)
  @request_bytes += line.size
}

// The end to wait on, if there's something to write.
pub fn Feed.pending_writer(self) -> net.ConnId? {
  if @is_frozen or @written == @backlog.size { return none }
  if @writer is some(writer) { writer.id() } else { none }
}

// Writes what fits. It never waits, so a helper that stops reading holds up nobody else.
pub fn Feed.write_some(edit self) {
  writer = @pending_writer() else return
  :sent(count) = Net.write_some(writer, @backlog[@written..]) else {
    panic("a pipe whose reading end is open takes writes")
  }

  @written += count

  // Moving the rest up after every write would take quadratic time on a long request.
  if @written > @backlog.size / 2 {
    @backlog.remove_range(0, @written)
    @written = 0
  }
}

// Writes nothing more. The pipe stays open, so that half a request can't pass for a whole one.
pub fn Feed.freeze(edit self) { @is_frozen = true }

pub fn Feed.close(edit self) { @writer = none }

// Whether the helper read any byte of a request. This empties the pipe, so it's for a helper that's
// gone.
pub fn Feed.was_read(take self) -> Bool {
  var feed = self, unread = List<u8>()
  feed.close()
  while Net.read_some(feed.reader, edit unread, 1 << 16) is :ok(count) and count > 0 {}
  unread.size + feed.backlog.size - feed.written < feed.request_bytes
}
