import ./ending { Outcome }

fn ending(number: Int, outcome: Outcome) -> Ending { Ending { number, request: [], outcome } }

fn verdict_after(first: Outcome, second: Outcome) -> Verdict {
  var inquiries = Inquiries.new()
  expect inquiries.begin(helper: 7, suspects: [1, 2]) is none
  expect inquiries.begin(helper: 8, suspects: [3]) is none
  expect inquiries.note(ending(2, second)) is none
  expect inquiries.note(ending(4, :harmful(:strikes([])))) is none
  some((7, verdict)) = inquiries.note(ending(1, first)) else panic("both suspects have ended")
  expect inquiries.suspects(3) and not inquiries.suspects(1)
  verdict
}

test verdict_after {
  :answered([]), :answered([])                    => :helper_at_fault
  :answered([]), :harmful(:strikes([]))           => :requests_at_fault([2])
  :harmful(:strikes([])), :harmful(:strikes([]))  => :requests_at_fault([1, 2])
  :harmful(:strikes([])), :unserved(:interrupted) => :requests_at_fault([1])
  :answered([]), :unserved(:no_helper)            => :undecided
}

test "a helper that owed nothing has only itself to blame" {
  var inquiries = Inquiries.new()
  expect inquiries.begin(helper: 1, suspects: []) == :helper_at_fault
}
