fn fresh() -> Helper {
  var helper = Helper.new(1, 0s)
  _ = helper.hear(:ready, 0s)
  helper
}

fn owing(numbers: [Int]) -> Helper {
  var helper = fresh()
  for number in numbers { helper.give(number, 0s) }
  helper
}

fn Helper.answers(edit self, number: Int, now: Duration = 0s) -> Bool {
  @hear(:reply(number, []), now)
}

fn Helper.is_late(edit self, now: Duration) -> Bool {
  @dismiss_if_late(now, to_start: 60s, to_answer: 10s)
  @dismissal is not none
}

test "a helper takes no work until it's ready" {
  expect not Helper.new(1, 0s).takes_work() and fresh().takes_work()
}

test "answers may come in any order" {
  var helper = owing([1, 2, 3])
  expect helper.answers(3) and helper.answers(1)
  expect helper.owed == [2] and helper.takes_work()
}

test "after an unknown or repeated number, a helper gets no work and isn't believed" {
  var helper = owing([1, 2])
  expect helper.answers(1)
  wrong = each(1, 7)
  expect not helper.answers(wrong)
  expect helper.dismissal == :wrong_number(wrong) and not helper.takes_work()
  expect not helper.answers(2) and helper.owed == [2]
}

test "a line that isn't a reply dismisses a helper" {
  var helper = owing([1])
  expect not helper.hear(each(:ready, :nonsense), 0s)
  expect helper.dismissal == :nonsense
}

test "a line that's too long dismisses a helper" {
  var helper = owing([1])
  expect not helper.hear(:overlong_line, 0s) and helper.dismissal == :overlong_line
}

test "starting has a time limit of its own, and idling has none" {
  var starting = Helper.new(1, 5s), idle = fresh()
  expect not starting.is_late(64s) and starting.is_late(65s)
  expect starting.dismissal == :never_ready
  expect not idle.is_late(24h)
  idle.give(1, 24h)
  expect not idle.is_late(24h + 9s)
}

test "a request isn't charged for the time that it queued behind another" {
  var helper = owing([1, 2])
  expect helper.answers(1, 9s)
  expect not helper.is_late(18s) and helper.is_late(19s)
}

test "a helper that drops one request has hung, even if it answers others" {
  var helper = owing([1, 2])
  expect helper.answers(2, 9s)
  helper.give(3, 9s)
  expect helper.is_late(10s) and helper.dismissal == :hung
}

test "only a request on trial that was read and not answered earns a strike" {
  var helper = fresh()
  helper.give_trial(5, 0s)
  expect not helper.takes_work()
  expect helper.strike(has_read: true) == Strike { request: 5, helper: 1 }
  expect helper.strike(has_read: false) is none
  expect helper.answers(5) and helper.takes_work() and not helper.is_fresh()
  expect helper.strike(has_read: true) is none
  expect owing([5]).strike(has_read: true) is none
}
