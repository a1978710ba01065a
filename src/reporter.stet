// What the user gets: a line on standard output for each request.
import io
import tasks
import ./ledger { Ending }

pub type Reporter {
  pub readonly failure_count: Int = 0,
  // The first thing that couldn't be read or written, which ends the run.
  pub readonly trouble: io.Error? = none,
  // A failed write may have left part of a line, and the next would read as the rest of it.
  is_output_broken: Bool = false,
}

pub fn Reporter.new() -> Reporter { Reporter {} }

pub fn Reporter.note_trouble(edit self, trouble: io.Error) {
  if @trouble is none { @trouble = trouble }
}

// An ending is only handed out once, so a signal mustn't cut this short.
pub fn Reporter.report(edit self, endings: [Ending]) {
  if endings.is_empty() { return }
  @failure_count += endings.count(ending => ending.outcome is not :answered(_))
  tasks.uncanceled(forever, () => @print(endings))
}

fn Reporter.print(edit self, endings: [Ending]) {
  if @is_output_broken { return }
  io.write_stdout(endings.flat_map(ending => result_line(ending))) catch e {
    @is_output_broken = true
    @note_trouble(e)
  }
}

fn result_line(ending: Ending) -> List<u8> {
  match ending.outcome {
    :answered(answer) => concat(["{ending.number}\tok\t", answer, "\n"])
    :harmful(_) => concat(["{ending.number}\tfailed\tharmful\n"])
    :unserved(excuse) => concat(["{ending.number}\tfailed\t{excuse.name}\n"])
  }
}
