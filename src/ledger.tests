import ./helper { Helper }

fn with_two_requests() -> Ledger {
  var ledger = Ledger.new(2)
  for request in ["a", "b"] { ledger.add(request.bytes) }
  ledger
}

fn strike_against(number: Int, serial: Int) -> Strike {
  var witness = Helper.new(serial, 0s)
  _ = witness.hear(:ready, 0s)
  witness.give_trial(number, 0s)
  witness.strike(has_read: true) else panic("it's on trial")
}

test "each ending is handed out once" {
  var ledger = with_two_requests()
  ledger.answer(2, "B".bytes)
  expect ledger.take_endings()
    == [Ending { number: 2, request: "b".bytes, outcome: :answered("B".bytes) }]
  expect not ledger.is_settled() and ledger.request(1) == "a"

  ledger.give_up(1, :no_helper)
  expect ledger.take_endings()
    == [Ending { number: 1, request: "a".bytes, outcome: :unserved(:no_helper) }]
  expect ledger.is_settled() and ledger.take_endings().is_empty()
}

test "strikes are counted for each request by itself" {
  var ledger = with_two_requests()
  expect not ledger.add_strike(strike_against(1, serial: 1))
  expect not ledger.add_strike(strike_against(2, serial: 2))
  expect ledger.take_endings().is_empty()

  expect ledger.add_strike(strike_against(2, serial: 3))
  expect ledger.take_endings() is [ending] and ending.number == 2 and ending.outcome is :harmful(_)
}

test "a line is harmful from a harmful ending until an answer, and an excuse changes nothing" {
  var ledger = Ledger.new(1)
  for request in ["a", "a", "a", "a", "a ", "A", ""] { ledger.add(request.bytes) }
  expect not ledger.has_harmful_line(4)
  expect ledger.add_strike(strike_against(1, serial: 1))
  ledger.give_up(2, :no_helper)
  expect [4, 5, 6, 7].filter(number => ledger.has_harmful_line(number)) == [4]
  ledger.answer(3, [])
  expect not ledger.has_harmful_line(4)
}

test "a recalled result counts for its line" {
  var ledger = with_two_requests()
  ledger.add_recalled("a".bytes, each(:harmful, :unsaved))
  expect ledger.has_harmful_line(1) and not ledger.has_harmful_line(2)
  ledger.add_recalled("a".bytes, :ok)
  expect not ledger.has_harmful_line(1)
}

test "one strike ends a repeat, even if its line has been answered since it was sent" {
  var ledger = with_two_requests()
  ledger.add_recalled("a".bytes, :harmful)
  ledger.mark_repeat(1)
  if each(true, false) { ledger.add_recalled("a".bytes, :ok) }
  strike = strike_against(1, serial: 1)
  expect ledger.add_strike(strike)
  expect ledger.take_endings().last()?.outcome == :harmful(:repeat(strike))
}
