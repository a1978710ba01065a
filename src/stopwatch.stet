// The time that helpers are held to. It's stopped while the pool isn't listening, since a helper
// whose pipe is full can't answer until the pool reads. It's given the readings of `Logs.now`, so
// it also slows or stops while standard error is behind.

pub type TimeLimit = Duration where it > 0s

// The longest that a round of the event loop waits, and so how late a time limit may be noticed.
pub const tick = 100ms

pub type Stopwatch { pub readonly elapsed: Duration = 0s, last_reading: MonotonicTime }

pub fn Stopwatch.new(now: MonotonicTime) -> Stopwatch { Stopwatch { last_reading: now } }

// A gap much longer than a tick means that the pool was suspended or held up, so it counts for
// less.
pub fn Stopwatch.add(edit self, gap: Duration) { @elapsed += min(gap, tick * 2) }

pub fn Stopwatch.advance_to(edit self, now: MonotonicTime) {
  @add(now - @last_reading)
  @last_reading = now
}

pub fn Stopwatch.skip_to(edit self, now: MonotonicTime) { @last_reading = now }

test "skipped time isn't counted, and a long gap counts as a short one" {
  began = Clock.monotonic()
  var watch = Stopwatch.new(began)
  watch.advance_to(began + 100ms)
  watch.skip_to(began + 1m)
  watch.advance_to(began + 1m + 50ms)
  expect watch.elapsed == 150ms
  watch.advance_to(began + 1h)
  expect watch.elapsed == 350ms
}
