// What a run does with its journal, if it has one: which requests it recalls, and which endings it
// has remembered for a later run.
import ./ending { Ending, Fate }
import ./journal { Journal, Memory }
import ./journal_lines { Entry }
import ./tally { Tally }

pub unique type Recall { journal: Journal?, pub readonly retries_harmful: Bool }

// This may change the journal, so it has to come after all that could refuse the run.
pub fn Recall.begin(take journal: Journal?, retries_harmful: Bool, edit tally: Tally) -> Recall {
  var recall = Recall { journal, retries_harmful }
  if edit recall.journal is some(kept) {
    kept.begin() catch e { tally.note_trouble(e) }
  }

  recall
}

pub fn Recall.has_journal(self) -> Bool { @journal is not none }

// How the request ended in an earlier run, if it's to be recalled. It's none for a trouble too,
// which ends this run.
pub fn Recall.look_up(self, number: Int, request: [u8], edit tally: Tally) -> Fate? {
  fate = try @find(number, request, edit tally)?.fate
  if fate is :ok or not @retries_harmful { fate } else { none }
}

pub fn Recall.find(self, number: Int, request: [u8], edit tally: Tally) -> Memory? {
  kept = try @journal
  kept.find(number, request) catch e {
    tally.note_trouble(e)
    none
  }
}

pub fn Recall.remember(edit self, endings: [Ending], are_harmful_saved: Bool, edit tally: Tally) {
  edit kept = @journal else return
  entries = endings.filter_map(ending => entry_for(ending, are_harmful_saved))
  kept.add(entries) catch e { tally.note_trouble(e) }
}

pub fn Recall.sync(edit self, edit tally: Tally) {
  edit kept = @journal else return
  kept.sync() catch e { tally.note_trouble(e) }
}

fn entry_for(ending: Ending, is_saved: Bool) -> Entry? {
  claim if ending.outcome is :answered(_) | :harmful(_) { result is not none }
  claim if result is some(made) {
    made.number == ending.number
      and made.request == ending.request
      and if made.fate is :ok {
        ending.outcome is :answered(given) and made.answer == given
      } else {
        ending.outcome is :harmful(_) | :recalled(:unsaved) and (made.fate is :harmful) == is_saved
      }
  }

  harmful: Fate = if is_saved { :harmful } else { :unsaved }
  entry = Entry { number: ending.number, fate: harmful, request: ending.request, answer: [] }
  match ending.outcome {
    :answered(answer) => Entry { ..entry, fate: :ok, answer }
    :harmful(_) | :recalled(:unsaved) => entry
    :unserved(_) | :recalled(:ok | :harmful) => none
  }
}
