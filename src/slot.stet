// One of the pool's slots: the helper that's in it, and how starting one there has gone.
import ./helper { Helper }
import ./protocol { Message }

const first_pause = 500ms
const longest_pause = 30s

// How far a start got before it failed.
pub type FailedStart =
  | before_ready
  | before_reading  // The helper was ready, and then read nothing, though requests were waiting.

// A dismissed helper keeps its slot until its process is gone, so the next one never has to share a
// lock, a port or a license with it.
pub type Slot {
  pub helper: Helper? = none,
  // Whether the order to stop that helper has been given.
  pub is_stopping: Bool = false,
  // How the last start failed. It's none again once a new helper has got further.
  failed_start: FailedStart? = none,
  // How many starts in a row had failed when the last helper ended.
  pub readonly tries_used: Int = 0,
  pub readonly next_start: Duration = 0s,
}

pub fn Slot.new() -> Slot { Slot {} }

// Returns true if the message is an answer to believe. It's inline to keep the proof of `Pool.hear`
// short.
pub inline fn Slot.hear(edit self, message: Message, now: Duration) -> Bool {
  edit speaker = @helper else panic("only a slot with a helper has output")
  is_answer = speaker.hear(message, now)
  has_got_further = match @failed_start {
    some(:before_ready) => speaker.is_fresh()
    some(:before_reading) => is_answer
    none => false
  }

  if has_got_further { @failed_start = none }
  is_answer
}

// The vacant slot that's left once its helper has ended.
pub fn Slot.vacated(self, ended: Helper, has_read: Bool, was_needed: Bool, now: Duration) -> Slot {
  failed_start = start_failure(ended, has_read, was_needed)
  tries_used = if failed_start is none { 0 } else { @tries_used + 1 }
  pause = if has_read { 0s } else { pause_after(tries_used) }
  Slot { failed_start, tries_used, next_start: now + pause }
}

// A helper that says it's ready and then dies is no better than one that never says so. But one
// that nobody needed may just have quit for lack of work.
fn start_failure(ended: Helper, has_read: Bool, was_needed: Bool) -> FailedStart? {
  if has_read { return none }
  if ended.stage is :starting { return :before_ready }
  if was_needed { :before_reading } else { none }
}

// How long to leave a slot vacant after a helper that read nothing, so that restarts can't spin.
fn pause_after(tries_used: Int) -> Duration {
  var pause = first_pause
  for _ in 1..tries_used {
    pause = pause * 2
    if pause >= longest_pause { return longest_pause }
  }

  pause
}

// A helper that's dismissed before it has had any work counts already, though it hasn't ended yet.
pub fn Slot.has_failed_start(self) -> Bool {
  @failed_start is not none
    or (@helper is some(current) and current.dismissal is not none and not current.has_had_work())
}

pub fn Slot.has_fresh_helper(self) -> Bool { @helper is some(current) and current.is_fresh() }

// A slot that's down goes on trying to start a helper, but no request waits for it.
pub fn Slot.is_down(self, start_tries: Int) -> Bool {
  is_up = @helper is some(current) and (current.is_fresh() or current.has_had_work())
  not is_up and @tries_used >= start_tries
}

pub fn Slot.expects_fresh_helper(self, start_tries: Int) -> Bool {
  if @is_down(start_tries) { return false }
  current = @helper else return true
  current.stage is :starting or current.dismissal is not none
}

// The rest are terms for the pool's claims.

// The requests that the slot's helper has been given and hasn't answered.
pub spec fn Slot.owed(self) -> [Int] {
  if @helper is some(current) { current.owed } else { [] }
}

// Whether the slot has tries left, or a helper that has got as far as being given work.
pub spec fn Slot.is_worth_waiting_for(self, start_tries: Int) -> Bool {
  @tries_used < start_tries
    or (@helper is some(current) and current.stage is :on_trial | :cleared | :working)
}

pub spec fn Slot.has_room(self, depth: Int) -> Bool {
  @helper is some(current)
    and current.dismissal is none
    and current.stage is not :starting | :on_trial
    and current.owed.size < depth
}

pub spec fn Slot.awaits_new_helper(self) -> Bool {
  if @helper is some(current) { current.stage is :starting or current.dismissal is not none }
}
