import exec { FakeExec, FakeStreams, Scripts }
import sim

with Exec, Scripts = FakeExec.new(), Net = FakeStreams.new()

const mib = 1 << 20
const pipe_bytes = 1 << 16

// A relay whose standard error is a pipe, and the end that its reader has.
type Bench { relay: Relay, outlet: net.ConnId }

fn open_pipe() -> (net.ConnId, net.ConnId) {
  :ok(reader, writer) = Exec.pipe() else panic("a fake pipe opens")
  (reader.into_id(), writer.into_id())
}

fn Bench.new(limit: TimeLimit = 30s, shares_with_results: Bool = false) -> Bench {
  sim.set_max_delay(0ms)
  (reader, writer) = open_pipe()
  (outlet, standard_error) = open_pipe()
  clock = LogClock.new(Clock.monotonic(), limit, shares_with_results)
  Bench { relay: Relay { route: Route { reader, writer, standard_error }, clock }, outlet }
}

// The helpers log until they're held up.
fn Bench.flood(edit self) {
  route = @relay.route else panic("the log is passed on")
  for _ in 0..2 {
    _ = Net.write_some(route.writer, List.filled(pipe_bytes, 'x'))
    @relay.pass_on()
  }

  expect @relay.is_behind()
}

// Returns how many bytes the reader got.
fn Bench.read(edit self, most: Int) -> Int {
  var got = List<u8>()
  got.reserve(most)
  _ = Net.read_some(@outlet, edit got, most)
  @relay.pass_on()
  got.size
}

// Lets that much time pass, and returns how much of it counted.
fn Bench.wait(self, time: Duration) -> Duration {
  before = @relay.time().reading
  _ = tasks.sleep(time)
  @relay.time().reading - before
}

type Gulp = Int where 1 <= it <= pipe_bytes
type Millis = Int where 0 <= it <= 300

test "behind a flood, time counts as the reader takes the log" (steps: [(Gulp, Millis); 12]) {
  var bench = Bench.new(), taken = pipe_bytes
  (began, counted_from) = (Clock.monotonic(), bench.relay.time().reading)
  bench.flood()
  for (gulp, gap_ms) in steps {
    expect bench.read(gulp) == gulp
    taken += gulp
    bench.flood()
    gap = 1ms * gap_ms
    expect min(gap, 1s * gulp / mib) <= bench.wait(gap) <= gap
  }

  // Each piece's worth may be rounded up to a microsecond.
  counted = bench.relay.time().reading - counted_from
  expect counted <= Clock.monotonic() - began and counted <= 1s * taken / mib + 1us * steps.size
}

test "a steady reader slows the time only if it takes under a MiB a second" {
  (gulp, gap, expected) = each(
    (65_536, 20ms, 4s),
    (65_536, 62500us, 12500ms),
    (65_536, 125ms, 12500ms),
    (16_384, 1h, 3125ms),
  )

  var bench = Bench.new(), counted = 0s
  bench.flood()
  _ = bench.wait(1s)
  for _ in 0..200 {
    _ = bench.read(gulp)
    bench.flood()
    counted += bench.wait(gap)
  }

  expect counted == expected
}

type Count = Int where 0 <= it <= 40

test "a long pause costs no more than a short one, whatever is read around it" (
  gulps_before: Count,
  gulps_after: Count,
) {
  costs = [200ms, 24h].map(pause => {
    var bench = Bench.new()
    began = bench.relay.time().reading
    for step in 0..=gulps_before + gulps_after {
      bench.flood()
      if step == gulps_before { _ = bench.wait(pause) }
      _ = bench.read(pipe_bytes)
    }

    bench.relay.time().reading - began
  })

  expect costs[1] == costs[0]
}

test "a pause costs 0.2 s at most, and no more than half of a short limit" {
  (limit, cost) = each((30s, 200ms), (400ms, 200ms), (100ms, 50ms), (1us, 1us))
  var bench = Bench.new(limit)
  for _ in 0..100 {
    _ = bench.read(pipe_bytes)
    bench.flood()
  }

  expect bench.wait(24h) == cost
}

test "only a log that's behind in the results' own stream crowds them" {
  (is_shared, expected) = each((true, 62500us + 10ms), (false, 0s))
  var bench = Bench.new(shares_with_results: is_shared)
  _ = bench.wait(1m)
  for gap in [1m, 10ms] {
    _ = bench.read(pipe_bytes)
    bench.flood()
    _ = bench.wait(gap)
  }

  while bench.read(pipe_bytes) > 0 {}
  _ = bench.wait(1m)
  expect bench.relay.time().crowded == expected
}

test "all the time counts once standard error has caught up" {
  var bench = Bench.new()
  expect bench.wait(1m) == 1m
  bench.flood()
  _ = bench.wait(1m)
  while bench.read(pipe_bytes) > 0 {}
  expect bench.wait(1m) == 1m
}
