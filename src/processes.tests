import exec { FakeExec, FakeStreams, Script, Scripts }
import net
import sim
import tasks
import ./helper_time { tick }
import ./relay { Relay }

with Exec, Scripts = FakeExec.new(), Net = FakeStreams.new(), Logs = Relay.direct()

fn started(script: Script) -> Processes {
  Exec.register("helper", script)
  command = helper_command("helper", [])
  var processes = Processes.new(Recipe { command, warm_up: none, max_line_bytes: 10 })
  processes.obey([:start(0, 1)], 0s)
  processes
}

// Reads the helper's input in its place. Returns how much there was, and whether it then ended.
fn Processes.drain_input(self) -> (Int, Bool) {
  var got = List<u8>()
  loop {
    match Net.read_some(@pipes[0].feed.reader, edit got, 1 << 16) {
      :ok(count) => if count == 0 { return (got.size, false) }
      :closed | :broken => return (got.size, true)
    }
  }
}

// Returns the messages that the helper sends until it's gone.
fn Processes.hear_out(edit self) -> List<Message> {
  var messages = List<Message>()
  began = Clock.monotonic()
  loop {
    @obey([], Clock.monotonic() - began)
    @stop_lingering_helpers(Clock.monotonic() - began)
    tasks.limit_waits(tick, () => @wait())
    for news in @take_news() {
      :message(_, message) = news else return messages
      messages.push(message)
    }
  }
}

test "a helper that's killed gets no more of a request, and doesn't see its input end" {
  // A simulated child would empty the pipe by itself, so this one doesn't run.
  var processes = started(Script { runnable: false })
  processes.obey([:send(0, List.filled(200_000, 'a'))], 0s)
  expect processes.drain_input() == (65_536, false)
  processes.obey([:kill(0)], 0s)
  processes.obey([], 0s)
  expect processes.drain_input() == (0, false)
}

// `children` acts on a limit in the millisecond after it's reached.
fn has_waited(began: MonotonicTime, time: Duration) -> Bool {
  time <= Clock.monotonic() - began <= time + 1ms
}

test "a helper that's killed gets SIGTERM, and SIGKILL a second later" {
  sim.set_max_delay(0ms)
  var processes = started(Script { steps: [:sleep(1h)], ignores_signals: true })
  began = Clock.monotonic()
  processes.obey([:kill(0)], 0s)
  expect Exec.signals == [:term, :cont]
  _ = processes.hear_out()
  expect Exec.signals.has(:kill) and has_waited(began, 1s)
}

test "a helper that's released has its input closed, and a second to exit" {
  sim.set_max_delay(0ms)
  (lingering, taken, is_signaled) = each((900ms, 900ms, false), (1h, 1s, true))
  var processes = started(Script { steps: [:read_to_end, :sleep(lingering)] })
  began = Clock.monotonic()
  processes.obey([:release(0)], 0s)
  _ = processes.hear_out()
  expect Exec.signals.has(:term) == is_signaled and has_waited(began, taken)
}

type Millis = Int where 0 <= it < 1000

test "a released helper isn't stopped during a pause, wherever in its second that comes" (
  left_ms: Millis,
) {
  var processes = started(Script { steps: [:read_to_end, :sleep(1h)] })
  processes.obey([:release(0)], 0s)
  paused_at = 999ms - 1ms * left_ms
  for _ in 0..20 {
    processes.obey([], paused_at)
    processes.stop_lingering_helpers(paused_at)
    tasks.limit_waits(tick, () => processes.wait())
  }

  expect Exec.signals.is_empty()
}

// What the pool hears from a helper that prints these pieces and exits. A line may have 10 bytes.
fn heard(pieces: [Text]) -> List<Message> {
  var processes = started(Script { steps: pieces.flat_map(piece => [:stdout(piece), :sleep(1ms)]) })

  processes.hear_out()
}

test "a reply has to be a whole line" { expect heard(["1 a", "b\n2 c"]) == [:reply(1, "ab".bytes)] }

test "the limit on a line is exact, whether or not the line ends" {
  expect heard(["1 12345678", "\n"]) == [:reply(1, "12345678".bytes)]
  expect heard(["1 123456789\n"]) == [:overlong_line]
  expect heard(["1 1234", "56789"]) == [:overlong_line]
}
