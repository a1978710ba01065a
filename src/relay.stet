// Passes what the helpers log on to standard error. Only by writing it can the pool tell when
// standard error can't take more, and so when a helper may be held up through no fault of its own.
import exec
import io
import net
import tasks
import ./helper_time { LogClock, LogTime, TimeLimit }

// The most that a pipe can be made to hold. One read takes it all, and so cuts no helper's write.
const largest_pipe = 1 << 20

// A pipe takes this much whole or not at all, so no result that shares it lands inside the piece.
const piece_bytes = 4096

// After a signal, how long the end of the log waits for its reader.
const last_wait = 5s

const changed = tasks.Notify.new()

pub shared port Logs = Relay {
  destination,
  time,
  pass_on,
  is_behind,
  awaited,
  has_helpers,
  note_helpers_gone,
}

// All the helpers share one pipe, which keeps their writes in order. It's never closed.
data Route { reader: net.ConnId, writer: net.ConnId, standard_error: net.ConnId }

pub type Relay {
  route: Route?,
  // What standard error hasn't taken yet. No more is read until it has.
  backlog: List<u8> = [],
  clock: LogClock,
  has_helpers_left: Bool = true,
}

// `shortest_limit` is the least time that a helper is given for anything.
pub fn Relay.open(shortest_limit: TimeLimit) -> Relay {
  // If it isn't known what standard error is, it may have a reader.
  can_be_direct = has_no_reader() catch _ { false }
  if can_be_direct { return Relay.direct() }
  :ok(standard_error) = Exec.standard_stream(:error) else return Relay.direct()
  :ok(reader, writer) = Exec.pipe() else return Relay.direct()
  route = Route { reader: reader.into_id(), writer: writer.into_id(), standard_error }
  shares_with_results = io.is_same_file("/dev/stdout", "/dev/stderr") catch _ { false }
  Relay { route, clock: LogClock.new(Clock.monotonic(), shortest_limit, shares_with_results) }
}

fn has_no_reader() -> Bool {
  io.stat("/dev/stderr")?.kind == :file or io.is_same_file("/dev/stderr", "/dev/null")
}

// Has the helpers write to standard error themselves.
pub fn Relay.direct() -> Relay {
  Relay { route: none, clock: LogClock.new(Clock.monotonic(), forever, shares_with_results: false) }
}

// Where a helper's standard error goes.
pub fn Relay.destination(self) -> exec.Stdio {
  if @route is some(route) { :conn(route.writer) } else { :inherit }
}

pub fn Relay.time(self) -> LogTime { @clock.time(Clock.monotonic()) }

// Whether standard error has yet to take some of the log.
fn Relay.is_behind(self) -> Bool { @clock.is_behind }

// Passes on all that has been logged so far, or as much as standard error takes without a wait.
pub fn Relay.pass_on(edit self) {
  route = @route else return
  var taken = write_some(route.standard_error, edit @backlog)
  if @backlog.is_empty() {
    @backlog.reserve(largest_pipe)
    _ = Net.read_some(route.reader, edit @backlog, largest_pipe)
    taken += write_some(route.standard_error, edit @backlog)
  }

  @clock.note_taken(Clock.monotonic(), taken, is_behind: not @backlog.is_empty())
  if @is_behind() { changed.wake_all() }
}

// Returns how many bytes standard error took.
fn write_some(standard_error: net.ConnId, edit backlog: List<u8>) -> Int {
  var written = 0
  while written < backlog.size {
    piece = first_piece(backlog[written..])

    // If the reader has gone, the log is dropped, and the helpers carry on.
    :sent(count) = Net.write_some(standard_error, piece) else {
      backlog.clear()
      return written
    }

    written += count
    if count < piece.size { break }
  }

  backlog.remove_range(0, written)
  written
}

// It ends where a line does, if it can.
fn first_piece(bytes: [u8]) -> [u8] {
  if bytes.size <= piece_bytes { return bytes }
  most = bytes[..piece_bytes]
  if most.find_last('\n') is some(end) { most[..end + 1] } else { most }
}

test "a piece is as many whole lines as fit, or else part of one" {
  line = "a".repeat(999) + "\n"
  expect first_piece(line.repeat(5)) == line.repeat(4)
  expect first_piece(line + "half") == line + "half"
  expect first_piece("a".repeat(5000) + line) == "a".repeat(4096)
}

// What has to be ready for `pass_on` to get any further.
fn Relay.awaited(self) -> exec.Awaited? {
  route = try @route
  if @is_behind() { :writable(route.standard_error) } else { :readable(route.reader) }
}

fn Relay.has_helpers(self) -> Bool { @has_helpers_left }

fn Relay.note_helpers_gone(edit self) {
  @has_helpers_left = false
  changed.wake_all()
}

fn pass_on_while(is_needed: fn() -> Bool) {
  while tasks.yield_now() and is_needed() and Logs.awaited() is some(target) {
    tasks.cancel_on_wake(changed, () => {
      if Exec.wait_for_any([target]) is :unknown { _ = tasks.sleep(1ms) }
    })

    Logs.pass_on()
  }
}

// Keeps the log flowing while the helpers are run, whatever that waits for, and even as a signal
// has them stopped. Then it waits for the reader to take the rest, unless a signal has come.
pub fn keep_flowing(run_helpers: fn()) {
  _ = tasks.all(
    () => {
      run_helpers()
      Logs.note_helpers_gone()
    },
    () => tasks.uncanceled(forever, () => pass_on_while(() => Logs.has_helpers())),
  )

  Logs.pass_on()
  pass_on_while(() => Logs.is_behind())
}

// Gives the reader a last chance at what a signal left. Returns false if it's still paused.
pub fn finish() -> Bool {
  tasks.limit_waits(last_wait, () => pass_on_while(() => Logs.is_behind()))
  not Logs.is_behind()
}
