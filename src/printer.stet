// Prints a line on standard output for each request that has ended.
import io
import system
import tasks
import ./ending { Ending }
import ./journal { Journal }
import ./recall { Recall }
import ./tally { Tally }

// After a signal, how long results wait for their reader before the helpers are stopped.
const brief_wait = 100ms

// How much is gathered for one write, give or take a result.
const batch_bytes = 1 << 18

// A recalled answer stays in the journal until its turn, since a little input may recall a lot.
type Waiting = line(List<u8>) | recalled_answer(number: Int, request: List<u8>)

pub type Printer {
  // The results that the reader hasn't taken yet, and those behind them. Only a signal leaves any
  // here.
  unprinted: List<u8> = [],
  waiting: Deque<Waiting> = Deque(),
  // A failed write may have left part of a line, and the next would read as the rest of it.
  is_broken: Bool = false,
}

pub fn Printer.new() -> Printer { Printer {} }

// Waits for the reader until a signal comes, and after that only briefly, so that one that has
// stalled can't keep the history from being finished. `flush` prints what's left.
pub fn Printer.print(edit self, endings: [Ending], recall: Recall, edit tally: Tally) {
  if endings.is_empty() or @is_broken { return }
  for ending in endings { @waiting.push_back(result_of(ending)) }
  @flush(recall, edit tally)
  if tasks.is_canceled() {
    tasks.uncanceled(brief_wait, () => @flush(recall, edit tally))
  }
}

pub fn Printer.flush(edit self, recall: Recall, edit tally: Tally) {
  claim if Journal.find failed _ or (old tally).has_trouble() { tally.has_trouble() }

  loop {
    @gather_batch(recall, edit tally)
    if @unprinted.is_empty() { return }
    match Stdout.write_unbuffered(@unprinted, more_ms: 0) {
      :done => @unprinted = []
      :torn(count) => return @unprinted.remove_range(0, count)
      :canceled | :timed_out => return
      :failed(reason) => @give_up(reason, edit tally)
      :malformed => @give_up(:other, edit tally)
    }
  }
}

fn Printer.gather_batch(edit self, recall: Recall, edit tally: Tally) {
  claim if Journal.find failed _ or (old tally).has_trouble() { tally.has_trouble() }

  while @unprinted.size < batch_bytes and @waiting.pop_front() is some(next) {
    line = match take next {
      :line(ready) => ready
      :recalled_answer(number, request) => recalled_line(number, request, recall, edit tally)
    }

    @unprinted.append(line)
  }
}

fn recalled_line(number: Int, request: [u8], recall: Recall, edit tally: Tally) -> List<u8> {
  if recall.find(number, request, edit tally) is some(memory) {
    return answer_line(number, memory.answer)
  }

  tally.note_answer_lost()
  failure_line(number, "interrupted")
}

fn Printer.give_up(edit self, reason: system.FsError, edit tally: Tally) {
  @is_broken = true
  @unprinted = []
  @waiting = Deque()
  tally.note_trouble(io.Error { path: "standard output", reason })
}

fn result_of(ending: Ending) -> Waiting {
  match ending.outcome {
    :answered(answer) => :line(answer_line(ending.number, answer))
    :recalled(:ok) => :recalled_answer(ending.number, ending.request)
    :harmful(_) | :recalled(:harmful | :unsaved) => :line(failure_line(ending.number, "harmful"))
    :unserved(excuse) => :line(failure_line(ending.number, excuse.name))
  }
}

fn answer_line(number: Int, answer: [u8]) -> List<u8> { concat(["{number}\tok\t", answer, "\n"]) }

fn failure_line(number: Int, why: Str) -> List<u8> { concat(["{number}\tfailed\t{why}\n"]) }
