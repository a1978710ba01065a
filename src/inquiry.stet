// Works out whose fault a helper's failure was, from what becomes of the requests that it owed.
import ./ending { Ending }

pub type Verdict =
  | helper_at_fault
  | requests_at_fault(List<Int>)
  | undecided  // None was harmful, but some were never tried to the end.

data Inquiry { helper: Int, pending: List<Int>, culprits: List<Int> = [], has_gap: Bool = false }

pub type Inquiries { open: List<Inquiry> = [] }

pub fn Inquiries.new() -> Inquiries { Inquiries {} }

// Returns the verdict at once if there's nobody to suspect.
pub fn Inquiries.begin(edit self, helper: Int, suspects: [Int]) -> Verdict? {
  if suspects.is_empty() { return :helper_at_fault }
  @open.push(Inquiry { helper, pending: copy suspects })
  none
}

pub fn Inquiries.suspects(self, number: Int) -> Bool { @find(number) is not none }

// If that was the last of a helper's suspects, returns that helper and the verdict on it.
pub fn Inquiries.note(edit self, ending: Ending) -> (Int, Verdict)? {
  index = try @find(ending.number)
  edit inquiry = @open[index]
  inquiry.pending.retain(number => number != ending.number)
  match ending.outcome {
    :answered(_) => {}
    :harmful(_) => inquiry.culprits.push(ending.number)
    :unserved(_) => inquiry.has_gap = true
    :recalled(_) => panic("no helper owes a recalled request")
  }

  if not inquiry.pending.is_empty() { return none }
  closed = @open.remove(index)
  (closed.helper, closed.verdict())
}

fn Inquiries.find(self, number: Int) -> Int? {
  @open.find_where(inquiry => inquiry.pending.has(number))
}

fn Inquiry.verdict(self) -> Verdict {
  if not @culprits.is_empty() { return :requests_at_fault(@culprits.sorted()) }
  if @has_gap { :undecided } else { :helper_at_fault }
}
