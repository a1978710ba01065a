// Words the history of replacements: which helper took over from which, why, and whose fault
// that was.
import exec
import io
import unix
import ./ending { Ending, Grounds }
import ./helper { Dismissal, Helper }
import ./inquiry { Inquiries, Verdict }
import ./pool { Burial }

// What cut a run short.
pub type Stop = signal(unix.SignalKind) | error(io.Error)

pub type History {
  // The serial number of each slot's latest helper.
  occupants: Map<Int, Int> = Map(),
  inquiries: Inquiries = Inquiries.new(),
  unsaved: List<Text> = [],
}

pub fn History.new() -> History { History {} }

pub fn History.take_lines(edit self) -> List<Text> { replace(edit @unsaved, []) }

pub fn History.note_start(edit self, slot: Int, serial: Int) {
  replacing = if @occupants.get(slot) is some(previous) { " in place of {previous}" } else { "" }
  @unsaved.push("helper {serial} started{replacing}")
  @occupants[slot] = serial
}

pub fn History.note_end(edit self, burial: Burial, status: exec.ExitStatus) {
  ended = burial.helper
  how = if ended.dismissal is some(reason) {
    describe_dismissal(reason)
  } else {
    describe_exit(status)
  }

  @unsaved.push("helper {ended.serial} {how} {describe_when(ended)}{describe_unanswered(burial)}")
  @begin_inquiry(ended)
}

// For a helper that's still there when the run is cut short. This has to come before the endings of
// the requests that it owed, which close any inquiry into it.
pub fn History.note_stopped(edit self, stopped: Helper) {
  how = stopped.dismissal.map(reason => describe_dismissal(reason)) else "was stopped with the run"
  @unsaved.push(
    "helper {stopped.serial} {how} {describe_when(stopped)}{describe_owed(stopped.owed)}"
  )

  if stopped.dismissal is not none { @begin_inquiry(stopped) }
}

pub fn History.note_recalled(edit self, count: Int) {
  if count == 0 { return }
  @unsaved.push("{count.with_noun("request", "requests")} recalled from the journal")
}

pub fn History.note_run_stopped(edit self, stop: Stop, interrupted_count: Int) {
  cause = match stop {
    :signal(signal) => "signal {signal.number}"
    :error(trouble) => "an error ({trouble})"
  }

  requests = interrupted_count.with_noun("request", "requests")
  @unsaved.push("the run was stopped by {cause}; {requests} interrupted")
}

fn History.begin_inquiry(edit self, ended: Helper) {
  // A trial is part of the inquiry into an earlier helper.
  if ended.dismissal is some(:retired) or ended.stage is :on_trial { return }
  if @inquiries.begin(ended.serial, ended.owed) is some(verdict) {
    @note_verdict(ended.serial, verdict)
  }
}

pub fn History.note_ending(edit self, ending: Ending) {
  if ending.outcome is :recalled(:harmful | :unsaved) {
    @unsaved.push("request {ending.number} is harmful: recalled from the journal")
  }

  // A repeat is part of no inquiry.
  if not @inquiries.suspects(ending.number) and ending.outcome is not :harmful(:repeat(_)) {
    return
  }

  finding = match ending.outcome {
    :answered(_) => "was answered alone"
    :harmful(grounds) => "is harmful: it failed alone on {describe_grounds(grounds)}"
    :unserved(_) => "couldn't be retried"
    :recalled(_) => panic("no helper owes a recalled request")
  }

  @unsaved.push("request {ending.number} {finding}")
  if @inquiries.note(ending) is some((serial, verdict)) { @note_verdict(serial, verdict) }
}

fn History.note_verdict(edit self, serial: Int, verdict: Verdict) {
  finding = match verdict {
    :helper_at_fault => "its own fault"
    :requests_at_fault(culprits) => "the fault of {name_all("request", culprits)}"
    :undecided => "undecided"
  }

  @unsaved.push("verdict on helper {serial}: {finding}")
}

fn describe_grounds(grounds: Grounds) -> Text {
  match grounds {
    :strikes(strikes) => name_all("helper", strikes.map(strike => strike.helper))
    :repeat(strike) => "helper {strike.helper}, and repeats a harmful request"
  }
}

fn describe_dismissal(reason: Dismissal) -> Text {
  match reason {
    :never_ready => "ran out of time"
    :hung => "hung"
    :wrong_number(number) => "sent the unknown or repeated number {number}"
    :nonsense => "broke the protocol"
    :overlong_line => "sent a line that was too long"
    :retired => "was retired"
  }
}

fn describe_exit(status: exec.ExitStatus) -> Text {
  match status {
    :exited(code) => "exited with code {code}"
    :killed(signal) => "was killed by signal {signal}"
    :failed(cause) => "couldn't be run ({cause})"
    :not_runnable => "couldn't be run (it isn't a program)"
    :needs_terminal => "was stopped for using the terminal"
    :timed_out | :too_large | :canceled => "was stopped"
  }
}

fn describe_when(ended: Helper) -> Text {
  if ended.stage is :starting { return "before it was ready" }
  "after {ended.answer_count.with_noun("answer", "answers")}"
}

fn describe_unanswered(burial: Burial) -> Text {
  owed = burial.helper.owed
  if burial.strike is some(strike) { return "; request {strike.request} failed alone" }
  if burial.helper.stage is :on_trial { return "; it never read request {owed[0]}" }
  describe_owed(owed)
}

fn describe_owed(owed: [Int]) -> Text {
  if owed.is_empty() { "" } else { "; it owed {name_all("request", owed)}" }
}

// As in "request 4" or "requests 4, 7".
fn name_all(noun: Str, numbers: [Int]) -> Text {
  plural = if numbers.size == 1 { "" } else { "s" }
  "{noun}{plural} {numbers.map(number => "{number}").join(", ")}"
}
