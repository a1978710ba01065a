// How the run is going: the counts and the errors that decide its exit code and its last words.
import io
import ./ending { Ending }

pub type Tally {
  pub readonly failure_count: Int = 0,
  pub readonly interrupted_count: Int = 0,
  pub readonly recalled_count: Int = 0,
  // What couldn't be read or written. Any of these ends the run.
  pub readonly troubles: List<io.Error> = [],
}

pub fn Tally.new() -> Tally { Tally {} }

pub fn Tally.has_trouble(self) -> Bool { not @troubles.is_empty() }

// It's told at once, since the run may be killed before it ends.
pub fn Tally.note_trouble(edit self, trouble: io.Error) {
  if @troubles.has(trouble) { return }
  Log.line("warmpool: {trouble}")
  @troubles.push(trouble)
}

pub fn Tally.count(edit self, endings: [Ending]) {
  @failure_count += endings.count(ending => ending.outcome is not :answered(_) | :recalled(:ok))
  @interrupted_count += endings.count(ending => ending.outcome is :unserved(:interrupted))
  @recalled_count += endings.count(ending => ending.outcome is :recalled(_))
}

// An answer that was counted as recalled can't be read any longer, so it's interrupted after all.
pub fn Tally.note_answer_lost(edit self) {
  @recalled_count -= 1
  @failure_count += 1
  @interrupted_count += 1
}
