// Decides which helper gets which request, and when one is started or stopped. It touches no
// process and no clock: it's told what happened, and `plan` returns what to do about it. This file
// has its records, and what it's told.
//
// A trial is a request's try alone on a fresh helper. Two kinds of request get one: a suspect,
// which was ordinary work for a helper that failed, and a repeat, which is a copy of a harmful
// line.
part pool/plan, pool/trials, pool/specs

import ./ending { Ending, Fate }
import ./helper { Helper, Strike }
import ./ledger { Ledger, is_justified, only_adds_excuses, times_ended }
import ./policy { Policy }
import ./protocol { Message }
import ./slot { Slot }

// Something to do to the process in one of the pool's slots.
pub type Order =
  | start(slot: Int, serial: Int)
  | send(slot: Int, line: List<u8>)
  | release(slot: Int)  // Ask it to exit.
  | kill(slot: Int)

// A helper as it was when it ended, and what that counted against a request.
pub data Burial { helper: Helper, strike: Strike? }

pub type Pool {
  policy: Policy,
  ledger: Ledger,
  slots: List<Slot>,
  // The requests that are waiting for their first helper.
  queue: Deque<Int> = Deque(),
  // The requests that a helper left unanswered, which are waiting for a trial. They're suspects,
  // apart from any repeat that's here because its helper never read it.
  retries: Deque<Int> = Deque(),
  // Copies of harmful lines, which are waiting for a trial too, but have never been sent.
  repeats: Deque<Int> = Deque(),
  // The ledger's `pardon_count` when they were last gone through.
  pardons_seen: Int = 0,
  last_serial: Int = 0,
  has_all_input: Bool = false,
}
  // No request is lost or in two places. Until it ends, it's waiting or with one helper.
  claim every number: Int {
    times_queued = @queue.items().count_of(number) + @repeats.items().count_of(number)
    times_queued + @retries.items().count_of(number) + times_owed(@slots, number)
      == if @ledger.is_open(number) { 1 } else { 0 }
  }
  // Retiring a helper in the middle of a request could get that request blamed.
  claim every slot in @slots {
    if slot.helper is some(current) and current.dismissal is some(:retired) {
      current.owed.is_empty()
    }
  }
  claim every slot in @slots { slot.owed().size <= @policy.depth }
  // A repeat takes no other request down with it: a helper that owes one has had nothing else.
  claim every slot in @slots {
    if slot.helper is some(current) and current.stage is not :on_trial {
      every number in current.owed { not @ledger.is_repeat(number) }
    }
  }
  // A request only becomes a repeat as it's sent.
  claim every number: Int {
    if @ledger.is_repeat(number) {
      @queue.items().count_of(number) + @repeats.items().count_of(number) == 0
    }
  }
  claim @pardons_seen <= @ledger.pardon_count
  claim if @pardons_seen == @ledger.pardon_count { @are_repeats_current() }
  claim @ledger.strike_limit == @policy.strikes and @slots.size == @policy.helpers
  claim every method { @policy == old @policy }
  // No serial number is used twice, so a helper that has given a strike never gives another.
  claim every serial in @ledger.witnesses { serial <= @last_serial }
  claim every index, slot in @slots {
    if slot.helper is some(current) {
      current.serial <= @last_serial
        and not @ledger.witnesses.has(current.serial)
        and every other in 0..@slots.size {
          if other != index and @slots[other].helper is some(peer) { peer.serial != current.serial }
        }
    }
  }
  // Requests only come in by `submit` or `recall`, and until `close`, endings only leave by
  // `take_endings`.
  claim every method except [submit, recall] { @ledger.request_count == old @ledger.request_count }
  claim every method except [take_endings] { @ledger.reported == old @ledger.reported }
  // A request only ends for a reply, a helper's end, a plan or a recall, whose own claims say when.
  claim every method except [hear, bury, plan, give_up_without_helpers, recall, take_endings] {
    @ledger.unreported == old @ledger.unreported
  }
  // A slot is only filled by `plan`, and only vacated when its process is gone.
  claim every method except [plan, fill_vacancies, bury] {
    every slot: Int { @is_vacant(slot) == (old self).is_vacant(slot) }
  }
  // Only a new helper brings trust to a slot.
  claim every method except [plan, fill_vacancies] {
    every slot: Int {
      if @trusts(slot) { (old self).trusts(slot) }
    }
  }
  // A helper that has lost the pool's trust stays in its slot without it, until it's buried.
  claim every method except [bury] {
    every index, slot in old @slots {
      if slot.helper is some(before) and before.dismissal is not none {
        @slots.get(index) is some(same)
          and same.helper is some(after)
          and after.serial == before.serial
          and after.dismissal == before.dismissal
          and after.given == before.given
      }
    }
  }
  // Repeats don't use up the working helpers while new ones won't start.
  claim every method except [hear, bury, end_input] {
    if (old self).is_short_of_helpers() { @is_short_of_helpers() and @retires_none_since(old self) }
  }
  // Only new work or a reply starts a helper's time, and only a plan finds that it has run out.
  claim every method except [
    plan,
    start_repeat,
    start_trials,
    share_out_queue,
    set_aside_repeat,
    note_sent,
    hear,
    bury,
  ] {
    every slot: Int { @busy_since(slot) == (old self).busy_since(slot) }
  }
  claim every method except [plan, dismiss_late_helpers, bury] {
    every slot: Int { @calls_hung(slot) == (old self).calls_hung(slot) }
  }

pub fn Pool.new(policy: Policy) -> Pool {
  claim result.policy == policy and result.ledger.request_count == 0

  Pool {
    policy,
    ledger: Ledger.new(policy.strikes),
    slots: List.filled(policy.helpers, Slot.new()),
  }
}

pub fn Pool.submit(edit self, take request: List<u8>) {
  claim @ledger.request_count == old @ledger.request_count + 1

  @ledger.add(request)
  @queue.push_back(@ledger.request_count)
}

pub fn Pool.next_number(self) -> Int { @ledger.request_count + 1 }

// Takes a request whose result is in the journal. It ends at once, so no helper can get it.
pub fn Pool.recall(edit self, take request: List<u8>, fate: Fate) {
  claim @ledger.request_count == old @ledger.request_count + 1
  claim @ledger.unreported.last() is some(ending)
    and @ledger.unreported == old @ledger.unreported + [ending]
    and ending == Ending { number: @ledger.request_count, request, outcome: :recalled(fate) }

  @ledger.add_recalled(request, fate)
}

pub fn Pool.end_input(edit self) { @has_all_input = true }

// Reading only when the queue is empty keeps a long input out of memory.
pub fn Pool.wants_input(self) -> Bool { not @has_all_input and not @has_queued() }

pub fn Pool.is_finished(self) -> Bool {
  @is_out_of_work() and @slots.all(slot => slot.helper is none)
}

pub fn Pool.has_retired(self, slot: Int) -> Bool {
  @slots[slot].helper is some(current) and current.dismissal is some(:retired)
}

pub fn Pool.take_endings(edit self) -> List<Ending> {
  claim result == old @ledger.unreported and @ledger.unreported.is_empty()
  claim @ledger.reported == old @ledger.reported + result
  claim every ending in result { is_justified(ending, @policy.strikes) }

  @ledger.take_endings()
}

// The helpers that have started and haven't been buried, oldest first.
pub fn Pool.helpers(self) -> List<Helper> {
  @slots.filter_map(slot => slot.helper).sorted_by(current => current.serial)
}

// Returns the last endings. Requests that haven't ended yet are interrupted.
pub fn Pool.close(take self) -> List<Ending> {
  // With those that were taken before, each request has exactly one, and nothing else has any.
  claim every number: Int {
    times_ended(@ledger.reported, number) + times_ended(result, number)
      == if 1 <= number <= @ledger.request_count { 1 } else { 0 }
  }

  claim every ending in result { is_justified(ending, @policy.strikes) }

  // Closing answers nothing, and blames nothing.
  claim only_adds_excuses(@ledger.unreported, result, :interrupted)

  var pool = self
  pool.ledger.close()
}

pub fn Pool.hear(edit self, slot: Int, take message: Message, now: Duration) {
  // A reply is an answer just when its helper is trusted and owes that number.
  claim if message is :reply(number, answer)
      and (old self).trusts(slot)
      and (old @slots)[slot].owed().has(number) {
    @ledger.unreported.last() is some(ending)
      and @ledger.unreported == old @ledger.unreported + [ending]
      and ending.number == number
      and ending.outcome == :answered(answer)
  } else {
    identical(@ledger, old @ledger)
  }

  // Any other number costs the helper its trust.
  claim if message is :reply(number, _) and not (old @slots)[slot].owed().has(number) {
    not @trusts(slot)
  }

  // The next request's time starts when the oldest is answered, and no other time changes.
  claim every index: Int {
    if @busy_since(index) is some(since) {
      is_next = @slots[index].owed().first() != (old @slots)[index].owed().first()
      (old self).busy_since(index) is some(before) and since == if is_next { now } else { before }
    }
  }

  if @slots[slot].hear(message, now) and message is :reply(number, answer) {
    @ledger.answer(number, answer)
  }
}

// The slot's process is gone, and all its output has been heard. `has_read` is as for
// `Helper.strike`.
pub fn Pool.bury(edit self, slot: Int, has_read: Bool, now: Duration) -> Burial {
  claim (old @slots)[slot].helper == result.helper and @slots[slot].helper is none
  claim every other in 0..@slots.size { other == slot or @slots[other] == (old @slots)[other] }

  // Only a request that was read, and that this helper had to itself and didn't answer, is blamed.
  claim (result.strike is not none) == (has_read and result.helper.stage is :on_trial)
  claim if result.strike is some(strike) {
    strike.helper == result.helper.serial
      and result.helper.given == [strike.request]
      and result.helper.owed == [strike.request]
      and @ledger.has_added(strike, old @ledger)
  } else if result.helper.stage is :on_trial {
    // Every failed trial counts toward one limit or the other, so no request is retried forever.
    @ledger.has_missed(result.helper.owed[0], @policy.miss_limit(), old @ledger)
  } else {
    identical(@ledger, old @ledger)
  }

  ended = @slots[slot].helper.take() else panic("only a slot with a helper has a process")
  strike = ended.strike(has_read)
  was_last_trial = if strike is some(evidence) {
    @ledger.add_strike(evidence)
  } else {
    ended.stage is :on_trial and @ledger.add_miss(ended.owed[0], @policy.miss_limit())
  }

  if not was_last_trial {
    for at, number in ended.owed {
      invariant @retries.items() == (old @retries).items() + ended.owed[..at]

      @retries.push_back(number)
    }
  }

  was_needed = @has_queued() or @count_awaiting_trial() > 0
  @slots[slot] = @slots[slot].vacated(ended, has_read, was_needed, now)
  Burial { helper: ended, strike }
}

// The orders that were planned at that time have been carried out. That can take a while, as when
// other helpers are started first, and a helper can't work on a request until it has been sent.
pub fn Pool.note_sent(edit self, planned_at: Duration, now: Duration) {
  claim every slot: Int {
    before = (old self).busy_since(slot)
    if before == planned_at { @busy_since(slot) == now } else { @busy_since(slot) == before }
  }

  for edit slot in @slots {
    if edit slot.helper is some(current) { current.note_sent(planned_at, now) }
  }
}

fn Pool.has_queued(self) -> Bool { not @queue.is_empty() }

fn Pool.count_awaiting_trial(self) -> Int { @retries.size + @repeats.size }

fn Pool.is_out_of_work(self) -> Bool { @has_all_input and @ledger.is_settled() }
