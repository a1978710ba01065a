// What the pool knows about one copy of the helper: what it owes, and whether it's still trusted.
import ./protocol { Message }

pub type Stage =
  | starting  // It hasn't said that it's ready.
  | fresh     // It's ready, and has never had a request.
  | on_trial  // Its first request is a suspect or a repeat, and it gets no other until it answers.
  | cleared   // It has answered that request, and has had nothing since.
  | working   // It takes ordinary requests, several at a time.

// Why the pool stopped using a helper.
pub type Dismissal =
  | never_ready
  | hung
  | wrong_number(Int)  // The number was unknown or repeated.
  | nonsense
  | overlong_line
  | retired  // It did nothing wrong.

// Evidence that a request failed alone on a fresh helper. Only `Helper.strike` makes one.
pub type Strike { pub readonly request: Int, pub readonly helper: Int }

pub type Helper {
  // Helpers are counted from 1, in the order in which they start.
  pub readonly serial: Int,
  pub readonly stage: Stage = :starting,
  pub readonly dismissal: Dismissal? = none,
  // The numbers of its unanswered requests, oldest first.
  pub readonly owed: List<Int> = [],
  pub readonly answer_count: Int = 0,
  // Every request that it has ever been given.
  pub readonly given: ProofOnly<List<Int>> = proof_only([]),
  // When it started, or when its oldest unanswered request became the oldest.
  waiting_since: Duration,
}
  claim every number in @owed { @given.has(number) }
  claim if @stage is :starting | :fresh { @given.size == 0 and @owed.size == 0 }
  claim if @stage is :on_trial { @given.size == 1 and @owed == @given }
  // A dismissal is final, and after it the helper gets nothing and settles nothing.
  claim every method {
    if (old self).dismissal is not none {
      @dismissal == old @dismissal and @given == old @given and @owed == old @owed
    }
  }

// When the time limit on its oldest request began. While it owes nothing, none is running.
pub spec fn Helper.busy_since(self) -> Duration? {
  if @owed.size == 0 { none } else { @waiting_since }
}

pub fn Helper.new(serial: Int, now: Duration) -> Helper { Helper { serial, waiting_since: now } }

pub fn Helper.is_fresh(self) -> Bool { @dismissal is none and @stage is :fresh }

pub fn Helper.has_had_work(self) -> Bool { @stage is not :starting | :fresh }

pub fn Helper.takes_work(self) -> Bool {
  @dismissal is none and @stage is :fresh | :cleared | :working
}

pub fn Helper.give(edit self, number: Int, now: Duration) {
  proved require @takes_work()
  claim @given == old @given + [number] and @owed == old @owed + [number]
  claim @busy_since() == ((old self).busy_since() else now)

  if @owed.is_empty() { @waiting_since = now }
  @stage = :working
  @owed.push(number)
  @given = proof_only(@given + [number])
}

pub fn Helper.give_trial(edit self, number: Int, now: Duration) {
  proved require @is_fresh()
  claim @given == [number] and @stage is :on_trial and @busy_since() == now

  @waiting_since = now
  @stage = :on_trial
  @owed.push(number)
  @given = proof_only(@given + [number])
}

// If its oldest request's time started with that plan, it starts again now that the plan is done.
pub fn Helper.note_sent(edit self, planned_at: Duration, now: Duration) {
  if not @owed.is_empty() and @waiting_since == planned_at { @waiting_since = now }
}

// Returns true if the message is an answer to believe.
pub fn Helper.hear(edit self, message: Message, now: Duration) -> Bool {
  claim result
    == (old @dismissal is none and message is :reply(number, _) and (old @owed).has(number))
  claim if message is :reply(number, _) {
    if result { not @owed.has(number) } else { @dismissal is not none }
  }

  if @dismissal is not none { return false }
  match message {
    :reply(number, _) if @owed.has(number) => {
      // A request's time starts once those ahead of it are answered. Answers to later ones don't
      // extend it, or a busy helper could drop a request and never be caught.
      if @owed[0] == number { @waiting_since = now }
      if @stage is :on_trial { @stage = :cleared }
      @owed.retain(other => other != number)
      @answer_count += 1
      return true
    }
    :reply(number, _) => @dismissal = :wrong_number(number)
    :ready if @stage is :starting => @stage = :fresh
    :ready | :nonsense => @dismissal = :nonsense
    :overlong_line => @dismissal = :overlong_line
  }

  false
}

// The first reason is the one that's kept.
pub fn Helper.dismiss(edit self, reason: Dismissal) {
  if @dismissal is none { @dismissal = reason }
}

pub fn Helper.dismiss_if_late(edit self, now: Duration, to_start: Duration, to_answer: Duration) {
  waited = now - @waiting_since
  if @stage is :starting and waited >= to_start { @dismiss(:never_ready) }
  if not @owed.is_empty() and waited >= to_answer { @dismiss(:hung) }
}

// What this helper's end counts against a request. `has_read` says whether it took any of a
// request out of the pipe: one that it never saw can't have harmed it.
pub fn Helper.strike(self, has_read: Bool) -> Strike? {
  claim (result is not none) == (@stage is :on_trial and has_read)

  // That request is the only one that this helper ever had, and it wasn't answered.
  claim if result is some(strike) { @given == [strike.request] and @owed == [strike.request] }

  if @stage is :on_trial and has_read {
    Strike { request: @owed[0], helper: @serial }
  } else {
    none
  }
}
