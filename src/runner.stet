// The event loop, which joins the input, the pool, the processes and the output.
import io
import tasks
import ./ledger { Ending }
import ./pool { Policy, Pool }
import ./processes { Processes }
import ./protocol { Lines }

// The longest that a round waits, and so how late a time limit may be noticed.
const tick = 100ms

type Runner {
  pool: Pool,
  processes: Processes,
  input: Lines = Lines.new(),
  began: MonotonicTime,
  failure_count: Int = 0,
}

// Serves the requests on standard input, and returns how many of them failed.
pub fn run(policy: Policy, command: Command) -> Int {
  var runner = Runner {
    pool: Pool.new(policy),
    processes: Processes.new(command),
    began: Clock.monotonic(),
  }

  loop {
    runner.processes.obey(runner.pool.plan(runner.now()))
    runner.report()
    if runner.pool.is_finished() { return runner.failure_count }
    runner.wait_and_listen()
  }
}

fn Runner.now(self) -> Duration { Clock.monotonic() - @began }

fn Runner.wait_and_listen(edit self) {
  wants_input = @pool.wants_input()
  (_, input) =
    tasks.race(() => @processes.wait(), () => tasks.limit_waits(tick, () => read_if(wants_input)))

  now = @now()
  for news in take @processes.take_news() {
    match news {
      :line(slot, line) => @pool.hear(slot, protocol.parse(line), now)
      :gone(slot, has_read) => @pool.bury(slot, has_read, now)
    }
  }

  if input is some(read) { @accept_input(read) }
}

fn read_if(is_wanted: Bool) -> Stdin.read? {
  if is_wanted { return Stdin.read(1 << 16) }
  _ = tasks.sleep(forever)
  none
}

fn Runner.accept_input(edit self, read: Stdin.read) {
  match read {
    :ok(chunk) => for request in take @input.add(chunk) { @pool.submit(request) }
    :closed => {
      if not @input.unfinished.is_empty() { @pool.submit(@input.unfinished) }
      @pool.end_input()
    }
    :timed_out | :canceled => {}
    :failed(reason) => fail io.Error { path: "standard input", reason }
    :malformed => fail io.Error { path: "standard input", reason: :other }
  }
}

fn Runner.report(edit self) {
  endings = @pool.take_endings()
  if endings.is_empty() { return }
  @failure_count += endings.count(ending => ending.outcome is not :answered(_))
  io.write_stdout(endings.flat_map(ending => result_line(ending)))
}

fn result_line(ending: Ending) -> List<u8> {
  match ending.outcome {
    :answered(answer) => concat(["{ending.number}\tok\t", answer, "\n"])
    :harmful(_) => concat(["{ending.number}\tfailed\tharmful\n"])
    :unserved(excuse) => concat(["{ending.number}\tfailed\t{excuse.name}\n"])
  }
}
