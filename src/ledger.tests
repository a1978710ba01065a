import ./helper { Helper }

fn with_two_requests() -> Ledger {
  var ledger = Ledger.new(2)
  for request in ["a", "b"] { ledger.add(request.bytes) }
  ledger
}

fn strike_against(number: Int, serial: Int) -> Strike {
  var witness = Helper.new(serial, 0s)
  _ = witness.hear(:ready, 0s)
  witness.give_suspect(number, 0s)
  witness.strike(has_read: true) else panic("it's on trial")
}

test "each ending is handed out once" {
  var ledger = with_two_requests()
  ledger.answer(2, "B".bytes)
  expect ledger.take_endings()
    == [Ending { number: 2, request: "b".bytes, outcome: :answered("B".bytes) }]
  expect not ledger.is_settled() and ledger.request(1) == "a"

  ledger.give_up(1, :no_helper)
  expect ledger.take_endings()
    == [Ending { number: 1, request: "a".bytes, outcome: :unserved(:no_helper) }]
  expect ledger.is_settled() and ledger.take_endings().is_empty()
}

test "strikes are counted for each request by itself" {
  var ledger = with_two_requests()
  expect not ledger.add_strike(strike_against(1, serial: 1))
  expect not ledger.add_strike(strike_against(2, serial: 2))
  expect ledger.take_endings().is_empty()

  expect ledger.add_strike(strike_against(2, serial: 3))
  expect ledger.take_endings() is [ending] and ending.number == 2 and ending.outcome is :harmful(_)
}
