// The helpers' processes, by slot: starting and stopping them, and the bytes on their pipes.
import children { Children }
import exec
import tasks
import ./feed { Feed }
import ./pool { Order }
import ./protocol { Lines, Message }
import ./relay { Logs }

// How long a retired helper has to exit once it's released, by the stopwatch.
const time_to_exit = 1s

// How long a helper has between SIGTERM and SIGKILL, in real time.
const grace = 1s

// How long to go on reading after a helper has exited, if another program has its output open.
const read_after = 200ms

// How to run the helper.
pub data Recipe { command: Command, warm_up: List<u8>?, max_line_bytes: Int }

pub type News = message(slot: Int, Message) | gone(slot: Int, exec.ExitStatus, has_read: Bool)

data Pipes { feed: Feed, output: Lines = Lines.new(), released_at: Duration? = none }

pub type Processes { recipe: Recipe, children: Children<Int>, pipes: Map<Int, Pipes> = Map() }

pub fn helper_command(program: Setting, arguments: [Text]) -> Command {
  exec.any_program(program, arguments)
}

// The feeds do the writing, so `children` needs no room for input.
pub fn Processes.new(recipe: Recipe) -> Processes {
  Processes { recipe, children: Children<Int>.new(max_queued_bytes: 0) }
}

pub fn Processes.obey(edit self, orders: [Order], now: Duration) {
  for order in orders {
    match order {
      :start(slot, _) => @start(slot)
      :send(slot, line) => @pipes[slot].feed.add_request(line)
      :release(slot) => {
        @pipes[slot].feed.close()
        @pipes[slot].released_at = now
      }
      :kill(slot) => {
        // A slot has no pipes if they couldn't be made.
        if edit @pipes.get(slot) is some(pipes) { pipes.feed.withdraw() }
        @children.stop(slot)
      }
    }
  }

  for _, edit pipes in @pipes { pipes.feed.write_some() }
}

// Stops each retired helper whose time to exit is over. That goes by the stopwatch, or a paused log
// would lose a helper's last words.
pub fn Processes.stop_lingering_helpers(edit self, now: Duration) {
  for slot, edit pipes in @pipes {
    if pipes.released_at is some(since) and now - since >= time_to_exit {
      pipes.released_at = none
      @children.stop(slot)
    }
  }
}

fn Processes.start(edit self, slot: Int) {
  started = @open_and_start(slot) catch cause { exec.StartResult.failed(cause) }
  if not @children.add(slot, started, stop: exec.StopOptions { grace, read_after }) {
    panic("only a vacant slot is filled")
  }
}

fn Processes.open_and_start(edit self, slot: Int) -> exec.StartResult {
  var feed = Feed.open()
  if @recipe.warm_up is some(request) {
    feed.add_warm_up(protocol.request_line(protocol.warm_up_number, request))
  }

  options = exec.Start {
    input: :conn(feed.reader.id()),
    output: :pipe,
    error: Logs.destination(),
    // Whatever a helper starts ends with it, and the terminal's Ctrl-C reaches only the pool.
    group: :tree(0s),
  }

  @pipes[slot] = Pipes { feed }
  exec.start(@recipe.command, options)
}

// Waits until there may be news, or room in a pipe that was full. Canceling it loses nothing.
pub fn Processes.wait(edit self) {
  full = @pipes.filter_map((_, pipes) => pipes.feed.pending_writer())
  if full.is_empty() { return @children.wait() }

  targets = full.map(writer => exec.Awaited.writable(writer))
  tasks.cancel_when(
    () => @children.wait(),
    () => {
      if Exec.wait_for_any(targets) is :unknown { _ = tasks.sleep(1ms) }
    },
  )
}

// Returns what `wait` found. A last line with no newline is dropped, as a crash may have cut it.
pub fn Processes.take_news(edit self) -> List<News> {
  var news = List<News>()
  while @children.next() is some(event) {
    match event {
      :output(slot, chunk) => @read_output(slot, chunk, edit news)
      :exited(slot, result) => {
        has_read = @pipes.swap_remove(slot) is some(pipes) and pipes.feed.was_read()
        news.push(:gone(slot, result.status, has_read))
      }
      :error(_, _) | :writable(_) => panic("only a helper's output is left to `children`")
    }
  }

  news
}

fn Processes.read_output(edit self, slot: Int, chunk: [u8], edit news: List<News>) {
  edit output = @pipes[slot].output
  for line in output.add(chunk) {
    if @recipe.parse(line) is some(message) { news.push(:message(slot, message)) }
  }

  // A line that never ends would use up the pool's memory. The helper is dismissed for it, so the
  // rest of the line can't be taken for a reply.
  if output.unfinished.size > @recipe.max_line_bytes {
    news.push(:message(slot, :overlong_line))
    output = Lines.new()
  }
}

fn Recipe.parse(self, line: [u8]) -> Message? {
  if line.size > @max_line_bytes { return :overlong_line }
  if @warm_up is none { protocol.parse(line) } else { protocol.parse_with_warm_up(line) }
}

pub fn Processes.stop_all(edit self) { @children.stop_all() }
