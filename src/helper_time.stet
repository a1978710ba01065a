// Which time counts against a helper. Both timeouts, the pause after a failed start and a retired
// helper's second to exit all go by the `Stopwatch`, which counts less than real time in three
// ways:
// - While standard error is behind, the `LogClock` goes only as fast as the log is taken.
// - Of that clock's time, `counted_time` leaves out what the pool spends on its own affairs.
// - A gap much longer than a tick means that the pool was suspended, and counts as `longest_lap`.

pub type TimeLimit = Duration where it > 0s

// The longest that a round of the event loop waits, and so how late a time limit may be noticed.
pub const tick = 100ms

const longest_lap = tick * 2

// What the pool has been doing since the stopwatch's last lap.
pub type Activity = giving_orders | listening | reporting | awaiting_signal | reading_journal

// What the log's clock shows. `crowded` is how much of its time has been counted while the log was
// behind in a stream that the results go to as well.
pub data LogTime { reading: MonotonicTime, crowded: Duration }

// A helper whose pipe is full can't answer until the pool reads, so it's not to blame for time in
// which the pool is waiting for something else.
fn counted_time(activity: Activity, began: LogTime, ended: LogTime) -> Duration {
  match activity {
    :giving_orders | :listening => ended.reading - began.reading
    // Reporting may wait for a slow reader or a slow disk. But a flood of logs in the results' own
    // stream has every round wait, so that much has to count.
    :reporting => ended.crowded - began.crowded
    :awaiting_signal | :reading_journal => 0s
  }
}

pub type Stopwatch { pub readonly elapsed: Duration = 0s, last_lap: LogTime }

pub fn Stopwatch.new(now: LogTime) -> Stopwatch { Stopwatch { last_lap: now } }

pub fn Stopwatch.lap(edit self, activity: Activity, now: LogTime) {
  @elapsed += min(counted_time(activity, @last_lap, now), longest_lap)
  @last_lap = now
}

const bytes_per_second = 1 << 20

// Credit has to last from one of the reader's gulps to the next. But a pause uses up all that there
// is, so it mustn't pile up.
const longest_gap = 200ms

// A clock that goes at the pace of standard error while that's behind. Each MiB that it takes earns
// a second of credit, which is spent as time really passes. So the clock never jumps, and charges
// no request for time from before it was sent.
pub type LogClock {
  max_credit: Duration,
  shares_with_results: Bool,
  // These are as they were at `noted_at`.
  credit: Duration = 0s,
  pub readonly is_behind: Bool = false,
  last_reading: MonotonicTime,
  last_time_behind: Duration = 0s,
  noted_at: MonotonicTime,
}
  claim 0s <= @credit <= @max_credit <= 200ms and @max_credit > 0s

// However short the shortest time limit is, a pause alone doesn't use it up.
pub fn LogClock.new(
  now: MonotonicTime,
  shortest_limit: TimeLimit,
  shares_with_results: Bool,
) -> LogClock {
  claim result.max_credit * 2 <= shortest_limit + 1us

  half_rounded_up = shortest_limit - shortest_limit / 2
  max_credit = min(longest_gap, half_rounded_up)
  LogClock { max_credit, shares_with_results, last_reading: now, noted_at: now }
}

pub fn LogClock.time(self, now: MonotonicTime) -> LogTime {
  claim result.reading == @reading(now)

  LogTime {
    reading: @reading(now),
    crowded: if @shares_with_results { @time_behind(now) } else { 0s },
  }
}

fn LogClock.reading(self, now: MonotonicTime) -> MonotonicTime {
  // However long the reader pauses, that costs no more than the credit.
  claim if @is_behind { result <= @last_reading + @max_credit }
  claim if not @is_behind { result == @last_reading + (now - @noted_at) }

  passed = now - @noted_at
  @last_reading + if @is_behind { min(passed, @credit) } else { passed }
}

// How much of the time so far was counted while standard error was behind.
fn LogClock.time_behind(self, now: MonotonicTime) -> Duration {
  @last_time_behind + if @is_behind { @reading(now) - @last_reading } else { 0s }
}

// Standard error has just taken that many bytes, and is behind if it left any.
pub fn LogClock.note_taken(edit self, now: MonotonicTime, bytes: Size, is_behind: Bool) {
  claim @reading(now) == (old self).reading(now)
  claim @is_behind == is_behind and @max_credit == old @max_credit

  // However little the reader takes, the time goes on.
  claim if bytes > 0 { @credit > 0s }

  // It goes on for a second a MiB, to the microsecond, as far as the credit may go.
  claim @credit == @max_credit or @credit.micros() * 1_048_576 >= bytes * 1_000_000
  claim if now >= old @noted_at {
    (@credit - old @credit).micros() * 1_048_576 < bytes * 1_000_000 + 1_048_576
  }

  unspent = max(@credit - (now - @noted_at), 0s)
  earned = 1us * (bytes * 1_000_000).ceil_div(bytes_per_second)
  @last_time_behind = @time_behind(now)
  @last_reading = @reading(now)
  @noted_at = now
  @credit = min(unspent + earned, @max_credit)
  @is_behind = is_behind
}

// Between two readings, the clock never goes back, and never counts more than has really passed.
pub proof fn keeps_within_real_time(clock: LogClock, earlier: MonotonicTime, later: MonotonicTime) {
  require clock.noted_at <= earlier <= later
  claim 0s <= clock.reading(later) - clock.reading(earlier) <= later - earlier
}
