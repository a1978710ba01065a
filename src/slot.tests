test pause_after {
  0         => 500ms
  1         => 500ms
  2         => 1s
  6         => 16s
  7         => 30s
  1_000_000 => 30s
}

fn helper_that(is_ready: Bool) -> Helper {
  var made = Helper.new(1, 0s)
  if is_ready { _ = made.hear(:ready, 0s) }
  made
}

test "a failed start lasts until a new helper gets further than the one that failed" {
  was_ready = each(false, true)
  var slot = Slot.new().vacated(helper_that(was_ready), has_read: false, was_needed: true, now: 0s)
  slot.helper = Helper.new(2, 1s)
  expect slot.has_failed_start()
  _ = slot.hear(:ready, 1s)
  expect slot.has_failed_start() == was_ready
  if edit slot.helper is some(current) { current.give(7, 1s) }
  expect slot.has_failed_start() == was_ready
  expect slot.hear(:reply(7, []), 1s) and not slot.has_failed_start()
}

test "a start has failed as soon as its helper is dismissed without having had work" {
  var slot = Slot.new()
  slot.helper = helper_that(is_ready: each(false, true))
  expect not slot.has_failed_start()
  _ = slot.hear(:nonsense, 0s)
  expect slot.has_failed_start()
}
