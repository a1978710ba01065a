fn LogTime.after(self, passed: Duration, crowded: Duration = 0s) -> LogTime {
  LogTime { reading: @reading + passed, crowded: @crowded + crowded }
}

test "skipped time isn't counted, and a long gap counts as a short one" {
  began = LogTime { reading: Clock.monotonic(), crowded: 0s }
  counted: Activity = each(:giving_orders, :listening)
  skipped: Activity = each(:reporting, :awaiting_signal, :reading_journal)
  var watch = Stopwatch.new(began)
  watch.lap(counted, began.after(100ms))
  watch.lap(skipped, began.after(1m))
  watch.lap(counted, began.after(1m + 50ms))
  expect watch.elapsed == 150ms
  watch.lap(counted, began.after(1h))
  expect watch.elapsed == 350ms
}

test "reporting counts just while the log crowds the results, and for 0.2 s at most" {
  began = LogTime { reading: Clock.monotonic(), crowded: 5s }
  (crowded, counted) = each((30ms, 30ms), (10s, 200ms))
  var watch = Stopwatch.new(began)
  watch.lap(:reporting, began.after(1m, crowded))
  expect watch.elapsed == counted
}
