// Decides which helper gets which request, and when one is started or stopped. It touches no
// process and no clock: it's told what happened, and `plan` returns what to do about it.
import ./helper { Helper, Strike }
import ./journal_lines { Fate }
import ./ledger { Ending, Ledger, is_justified, only_adds_excuses, times_ended }
import ./policy { Policy }
import ./protocol { Message }
import ./slot { Slot }

// Something to do to the process in one of the pool's slots.
pub type Order =
  | start(slot: Int, serial: Int)
  | send(slot: Int, line: List<u8>)
  | release(slot: Int)  // Ask it to exit.
  | kill(slot: Int)

// A helper as it was when it ended, and what that counted against a request.
pub data Burial { helper: Helper, strike: Strike? }

pub type Pool {
  policy: Policy,
  ledger: Ledger,
  slots: List<Slot>,
  // The requests that are waiting for their first helper.
  queue: Deque<Int> = Deque(),
  // The requests that are waiting for a fresh helper to themselves.
  suspects: Deque<Int> = Deque(),
  // Copies of harmful lines, which are waiting for that too, but have never been sent.
  repeats: Deque<Int> = Deque(),
  // The ledger's `pardon_count` when they were last gone through.
  pardons_seen: Int = 0,
  last_serial: Int = 0,
  has_all_input: Bool = false,
}
  // No request is lost or in two places. Until it ends, it's waiting or with one helper.
  claim every number: Int {
    times_queued = @queue.items().count_of(number) + @repeats.items().count_of(number)
    times_queued + @suspects.items().count_of(number) + times_owed(@slots, number)
      == if @ledger.is_open(number) { 1 } else { 0 }
  }
  // Retiring a helper in the middle of a request could get that request blamed.
  claim every slot in @slots {
    if slot.helper is some(current) and current.dismissal is some(:retired) {
      current.owed.is_empty()
    }
  }
  claim every slot in @slots { slot.owed().size <= @policy.depth }
  // A repeat takes no other request down with it: a helper that owes one has had nothing else.
  claim every slot in @slots {
    if slot.helper is some(current) and current.stage is not :on_trial {
      every number in current.owed { not @ledger.is_repeat(number) }
    }
  }
  // A request only becomes a repeat as it's sent.
  claim every number: Int {
    if @ledger.is_repeat(number) {
      @queue.items().count_of(number) + @repeats.items().count_of(number) == 0
    }
  }
  claim @pardons_seen <= @ledger.pardon_count
  claim if @pardons_seen == @ledger.pardon_count { @are_repeats_current() }
  claim @ledger.strike_limit == @policy.strikes and @slots.size == @policy.helpers
  claim every method { @policy == old @policy }
  // No serial number is used twice, so a helper that has given a strike never gives another.
  claim every serial in @ledger.witnesses { serial <= @last_serial }
  claim every index, slot in @slots {
    if slot.helper is some(current) {
      current.serial <= @last_serial
        and not @ledger.witnesses.has(current.serial)
        and every other in 0..@slots.size {
          if other != index and @slots[other].helper is some(peer) { peer.serial != current.serial }
        }
    }
  }
  // Requests only come in by `submit` or `recall`, and until `close`, endings only leave by
  // `take_endings`.
  claim every method except [submit, recall] { @ledger.request_count == old @ledger.request_count }
  claim every method except [take_endings] { @ledger.reported == old @ledger.reported }
  // A request only ends for a reply, a helper's end, a plan or a recall, whose own claims say when.
  claim every method except [hear, bury, plan, give_up_without_helpers, recall, take_endings] {
    @ledger.unreported == old @ledger.unreported
  }
  // A slot is only filled by `plan`, and only vacated when its process is gone.
  claim every method except [plan, fill_vacancies, bury] {
    every slot: Int { @is_vacant(slot) == (old self).is_vacant(slot) }
  }
  // Only a new helper brings trust to a slot.
  claim every method except [plan, fill_vacancies] {
    every slot: Int {
      if @trusts(slot) { (old self).trusts(slot) }
    }
  }
  // A helper that has lost the pool's trust stays in its slot without it, until it's buried.
  claim every method except [bury] {
    every index, slot in old @slots {
      if slot.helper is some(before) and before.dismissal is not none {
        @slots.get(index) is some(place)
          and place.helper is some(after)
          and after.serial == before.serial
          and after.dismissal == before.dismissal
          and after.given == before.given
      }
    }
  }
  // Repeats don't use up the working helpers while new ones won't start.
  claim every method except [hear, bury, end_input] {
    if (old self).is_short_of_helpers() { @is_short_of_helpers() and @retires_none_since(old self) }
  }
  // Only new work or a reply starts a helper's time, and only a plan finds that it has run out.
  claim every method except [
    plan,
    start_repeat,
    start_trials,
    share_out_queue,
    set_aside_repeat,
    note_sent,
    hear,
    bury,
  ] {
    every slot: Int { @busy_since(slot) == (old self).busy_since(slot) }
  }
  claim every method except [plan, dismiss_late_helpers, bury] {
    every slot: Int { @calls_hung(slot) == (old self).calls_hung(slot) }
  }

spec fn Pool.busy_since(self, slot: Int) -> Duration? {
  if @slots.get(slot) is some(place) and place.helper is some(current) {
    current.busy_since()
  } else {
    none
  }
}

spec fn Pool.calls_hung(self, slot: Int) -> Bool {
  @slots.get(slot) is some(place)
    and place.helper is some(current)
    and current.dismissal is some(:hung)
}

// Whether the slot's helper is trusted, and has had its oldest request for the whole time limit.
spec fn Pool.is_overdue(self, slot: Int, now: Duration) -> Bool {
  @trusts(slot) and @busy_since(slot) is some(since) and now - since >= @policy.timeout
}

// Whether each helper that was busy keeps its time, and each that has become busy starts now.
spec fn Pool.times_new_work_from(self, now: Duration, earlier: Pool) -> Bool {
  every slot: Int {
    if earlier.busy_since(slot) is some(since) {
      @busy_since(slot) == since
    } else {
      @busy_since(slot) is none or @busy_since(slot) == now
    }
  }
}

spec fn Pool.is_vacant(self, slot: Int) -> Bool {
  @slots.get(slot) is some(place) and place.helper is none
}

spec fn times_started(orders: [Order], slot: Int) -> Int {
  orders.count(order => order is :start(started, _) and started == slot)
}

// Whether the slot has a helper that hasn't been dismissed.
spec fn Pool.trusts(self, slot: Int) -> Bool {
  @slots.get(slot) is some(place) and place.helper is some(current) and current.dismissal is none
}

// Whether the orders that were added to the earlier ones only send work to trusted helpers.
spec fn Pool.trusts_receivers(self, earlier: [Order], orders: [Order]) -> Bool {
  every order in orders {
    if order is :send(slot, _) { earlier.has(order) or @trusts(slot) }
  }
}

spec fn Pool.is_full(self) -> Bool {
  every slot in @slots { not slot.has_room(@policy.depth) }
}

spec fn Pool.is_repeat_next(self) -> Bool {
  @queue.items().first() is some(next) and @ledger.has_harmful_line(next)
}

// Whether no helper has room for the front of the queue. For a repeat, it has to owe nothing,
// unless a start has failed.
spec fn Pool.is_held_up(self) -> Bool {
  every slot in @slots {
    not slot.has_room(if @is_repeat_next() and not @has_failed_start() { 1 } else { @policy.depth })
  }
}

spec fn Pool.is_hopeless(self) -> Bool {
  every slot in @slots { not slot.is_worth_waiting_for(@policy.start_tries) }
}

spec fn Pool.has_waiting_repeat(self) -> Bool {
  @repeats.size > 0 or any number in @queue.items() { @ledger.has_harmful_line(number) }
}

spec fn Pool.has_down_slot(self) -> Bool {
  any slot in @slots { slot.is_down(@policy.start_tries) }
}

// Whether the slot may serve every request that's waiting. A trial needs a new helper, which a
// repeat can count on until some slot is down.
spec fn Pool.may_serve_all(self, slot: Int) -> Bool {
  @slots.get(slot) is some(place)
    and place.is_worth_waiting_for(@policy.start_tries)
    and (place.awaits_new_helper()
      or (@suspects.is_empty() and not (@has_waiting_repeat() and @has_down_slot())))
}

spec fn Pool.may_be_served(self) -> Bool {
  any slot in 0..@slots.size { @may_serve_all(slot) }
}

// Whether each copy that's waiting to be a repeat still has a harmful line.
spec fn Pool.are_repeats_current(self) -> Bool {
  every number in @repeats.items() { @ledger.has_harmful_line(number) }
}

// Whether a start has failed, more input may come, and only repeats could want a fresh helper.
spec fn Pool.is_short_of_helpers(self) -> Bool {
  @has_failed_start()
    and not @has_all_input
    and every number in @suspects.items() { @ledger.is_repeat(number) }
}

spec fn Pool.is_retiring(self, slot: Int) -> Bool {
  @slots.get(slot) is some(place)
    and place.helper is some(current)
    and current.dismissal is some(:retired)
}

spec fn Pool.retires_none_since(self, earlier: Pool) -> Bool {
  every slot: Int { @is_retiring(slot) == earlier.is_retiring(slot) }
}

spec fn times_owed(slots: [Slot], number: Int) -> Int {
  claim result >= 0
  claim every slot in slots { slot.owed().count_of(number) <= result }

  slots.sum(slot => slot.owed().count_of(number))
}

pub fn Pool.new(policy: Policy) -> Pool {
  claim result.policy == policy and result.ledger.request_count == 0

  Pool {
    policy,
    ledger: Ledger.new(policy.strikes),
    slots: List.filled(policy.helpers, Slot.new()),
  }
}

pub fn Pool.submit(edit self, take request: List<u8>) {
  claim @ledger.request_count == old @ledger.request_count + 1

  @ledger.add(request)
  @queue.push_back(@ledger.request_count)
}

pub fn Pool.next_number(self) -> Int { @ledger.request_count + 1 }

// Takes a request whose result is in the journal. It ends at once, so no helper can get it.
pub fn Pool.recall(edit self, take request: List<u8>, fate: Fate) {
  claim @ledger.request_count == old @ledger.request_count + 1
  claim @ledger.unreported.last() is some(ending)
    and @ledger.unreported == old @ledger.unreported + [ending]
    and ending == Ending { number: @ledger.request_count, request, outcome: :recalled(fate) }

  @ledger.add_recalled(request, fate)
}

pub fn Pool.end_input(edit self) { @has_all_input = true }

// Reading only when the queue is empty keeps a long input out of memory.
pub fn Pool.wants_input(self) -> Bool { not @has_all_input and not @has_queued() }

pub fn Pool.is_finished(self) -> Bool {
  @is_out_of_work() and @slots.all(slot => slot.helper is none)
}

pub fn Pool.has_retired(self, slot: Int) -> Bool {
  @slots[slot].helper is some(current) and current.dismissal is some(:retired)
}

pub fn Pool.take_endings(edit self) -> List<Ending> {
  claim result == old @ledger.unreported and @ledger.unreported.is_empty()
  claim @ledger.reported == old @ledger.reported + result
  claim every ending in result { is_justified(ending, @policy.strikes) }

  @ledger.take_endings()
}

// The helpers that have started and haven't been buried, oldest first.
pub fn Pool.helpers(self) -> List<Helper> {
  @slots.filter_map(slot => slot.helper).sorted_by(current => current.serial)
}

// Returns the last endings. Requests that haven't ended yet are interrupted.
pub fn Pool.close(take self) -> List<Ending> {
  // With those that were taken before, each request has exactly one, and nothing else has any.
  claim every number: Int {
    times_ended(@ledger.reported, number) + times_ended(result, number)
      == if 1 <= number <= @ledger.request_count { 1 } else { 0 }
  }

  claim every ending in result { is_justified(ending, @policy.strikes) }

  // Closing answers nothing, and blames nothing.
  claim only_adds_excuses(@ledger.unreported, result, :interrupted)

  var pool = self
  pool.ledger.close()
}

pub fn Pool.hear(edit self, slot: Int, take message: Message, now: Duration) {
  // A reply is an answer just when its helper is trusted and owes that number.
  claim if message is :reply(number, answer)
      and (old self).trusts(slot)
      and (old @slots)[slot].owed().has(number) {
    @ledger.unreported.last() is some(ending)
      and @ledger.unreported == old @ledger.unreported + [ending]
      and ending.number == number
      and ending.outcome == :answered(answer)
  } else {
    identical(@ledger, old @ledger)
  }

  // Any other number costs the helper its trust.
  claim if message is :reply(number, _) and not (old @slots)[slot].owed().has(number) {
    not @trusts(slot)
  }

  // The next request's time starts when the oldest is answered, and no other time changes.
  claim every place: Int {
    if @busy_since(place) is some(since) {
      is_next = @slots[place].owed().first() != (old @slots)[place].owed().first()
      (old self).busy_since(place) is some(before) and since == if is_next { now } else { before }
    }
  }

  if @slots[slot].hear(message, now) and message is :reply(number, answer) {
    @ledger.answer(number, answer)
  }
}

// The slot's process is gone, and all its output has been heard. `has_read` is as for
// `Helper.strike`.
pub fn Pool.bury(edit self, slot: Int, has_read: Bool, now: Duration) -> Burial {
  claim (old @slots)[slot].helper == result.helper and @slots[slot].helper is none
  claim every other in 0..@slots.size { other == slot or @slots[other] == (old @slots)[other] }

  // Only a request that was read, and that this helper had to itself and didn't answer, is blamed.
  claim (result.strike is not none) == (has_read and result.helper.stage is :on_trial)
  claim if result.strike is some(strike) {
    strike.helper == result.helper.serial
      and result.helper.given == [strike.request]
      and result.helper.owed == [strike.request]
      and @ledger.has_added(strike, old @ledger)
  } else if result.helper.stage is :on_trial {
    // Every failed trial counts toward one limit or the other, so no request is retried forever.
    @ledger.has_missed(result.helper.owed[0], @policy.miss_limit(), old @ledger)
  } else {
    identical(@ledger, old @ledger)
  }

  ended = @slots[slot].helper.take() else panic("only a slot with a helper has a process")
  strike = ended.strike(has_read)
  was_last_trial = if strike is some(evidence) {
    @ledger.add_strike(evidence)
  } else {
    ended.stage is :on_trial and @ledger.add_miss(ended.owed[0], @policy.miss_limit())
  }

  if not was_last_trial {
    for at, number in ended.owed {
      invariant @suspects.items() == (old @suspects).items() + ended.owed[..at]

      @suspects.push_back(number)
    }
  }

  was_needed = @has_queued() or @count_awaiting_trial() > 0
  @slots[slot] = @slots[slot].vacated(ended, has_read, was_needed, now)
  Burial { helper: ended, strike }
}

pub fn Pool.plan(edit self, now: Duration) -> List<Order> {
  claim (old self).trusts_receivers([], result)

  // Planning answers nothing and blames nothing, though it may give up on a request.
  claim only_adds_excuses(old @ledger.unreported, @ledger.unreported, :no_helper)

  // It gives up on none while a slot may still serve them.
  claim every slot: Int {
    if (old self).may_serve_all(slot) { @ledger.unreported == old @ledger.unreported }
  }

  // Requests aren't kept in the queue while a helper has room, or for ones that only fail to start.
  claim if @has_queued() { @is_held_up() }

  claim if @has_queued() { not @is_hopeless() }

  // A helper is called hung just when its time is up, and none of that was spent owing nothing.
  claim every slot: Int {
    @calls_hung(slot) == ((old self).calls_hung(slot) or (old self).is_overdue(slot, now))
  }

  claim @times_new_work_from(now, old self)

  // A process is started for each new helper, and only in a slot that was vacant.
  claim every slot: Int {
    times_started(result, slot)
      == if (old self).is_vacant(slot) and not @is_vacant(slot) { 1 } else { 0 }
  }

  var orders = List<Order>()
  @dismiss_late_helpers(now)
  @requeue_answered_lines()
  @start_trials(now, edit orders)
  @make_way_for_suspects()
  @requeue_stranded_repeats()
  @share_out_queue(now, edit orders)
  @give_up_without_helpers()
  @retire_if_out_of_work()
  @stop_dismissed_helpers(edit orders)
  @fill_vacancies(now, edit orders)
  orders
}

// The orders that were planned at that time have been carried out. That can take a while, as when
// other helpers are started first, and a helper can't work on a request until it has been sent.
pub fn Pool.note_sent(edit self, planned_at: Duration, now: Duration) {
  claim every slot: Int {
    before = (old self).busy_since(slot)
    if before == planned_at { @busy_since(slot) == now } else { @busy_since(slot) == before }
  }

  for edit slot in @slots {
    if edit slot.helper is some(current) { current.note_sent(planned_at, now) }
  }
}

fn Pool.has_queued(self) -> Bool { not @queue.is_empty() }

fn Pool.count_awaiting_trial(self) -> Int { @suspects.size + @repeats.size }

fn Pool.is_out_of_work(self) -> Bool { @has_all_input and @ledger.is_settled() }

fn Pool.dismiss_late_helpers(edit self, now: Duration) {
  claim every slot: Int {
    @calls_hung(slot) == ((old self).calls_hung(slot) or (old self).is_overdue(slot, now))
  }

  claim every slot: Int {
    if (old self).may_serve_all(slot) { @may_serve_all(slot) }
  }

  for edit slot in @slots {
    edit current = slot.helper else continue
    current.dismiss_if_late(now, @policy.start_timeout, @policy.timeout)
  }
}

// Every request leaves through here.
fn Pool.send_order(self, slot: Int, number: Int) -> Order {
  // A helper that has been dismissed is sent nothing, and what's sent is on the helper's record.
  proved require @slots.get(slot) is some(place)
    and place.helper is some(receiver)
    and receiver.dismissal is none
    and receiver.owed.has(number)

  // A line that's harmful is never sent as ordinary work.
  proved require if @ledger.has_harmful_line(number) { @slots[slot].helper?.stage == :on_trial }

  :send(slot, protocol.request_line(number, @ledger.request(number)))
}

// A copy whose line has been answered while it waited is an ordinary request after all.
fn Pool.requeue_answered_lines(edit self) {
  claim @are_repeats_current()
  claim every slot: Int {
    if (old self).may_serve_all(slot) { @may_serve_all(slot) }
  }

  // After a failed start, any number may be waiting, which is too many to check in every round.
  if @pardons_seen == @ledger.pardon_count { return }
  @pardons_seen = @ledger.pardon_count
  var copies = replace(edit @repeats, Deque())
  while copies.pop_back() is some(number) {
    invariant every other: Int {
      @queue.items().count_of(other)
          + @repeats.items().count_of(other)
          + copies.items().count_of(other)
        == (old @queue).items().count_of(other) + (old @repeats).items().count_of(other)
    }

    if @ledger.has_harmful_line(number) {
      @repeats.push_front(number)
    } else {
      @queue.push_front(number)
    }
  }
}

// A repeat's one try is a trial, since a used helper may fail for something that it did before.
fn Pool.start_repeat(edit self, slot: Int, now: Duration, edit orders: List<Order>) {
  proved require @slots.get(slot) is some(place) and place.has_fresh_helper()
  proved require @are_repeats_current()
  claim @are_repeats_current()

  number = @repeats.pop_front() else panic("a repeat is waiting")
  prove times_owed(@slots, number) == 0
  prove every place in @slots { not place.owed().has(number) }
  edit fresh = @slots[slot].helper else panic("the slot has a fresh helper")
  @ledger.mark_repeat(number)
  fresh.give_suspect(number, now)
  orders.push(@send_order(slot, number))
}

fn Pool.start_trials(edit self, now: Duration, edit orders: List<Order>) {
  proved require @are_repeats_current()
  claim @are_repeats_current()
  claim @times_new_work_from(now, old self)
  claim every slot: Int {
    if (old self).may_serve_all(slot) { @may_serve_all(slot) }
  }

  claim (old self).trusts_receivers(old orders, orders)
  claim every slot: Int {
    times_started(orders, slot) == times_started(old orders, slot)
  }

  for index in 0..@slots.size {
    edit current = @slots[index].helper else continue
    if not current.is_fresh() { continue }
    if not @repeats.is_empty() {
      @start_repeat(index, now, edit orders)
    } else if @suspects.pop_front() is some(number) {
      current.give_suspect(number, now)
      orders.push(@send_order(index, number))
    }
  }
}

fn Pool.has_failed_start(self) -> Bool { @slots.any(slot => slot.has_failed_start()) }

fn Pool.is_queue_over(self) -> Bool { @has_all_input and not @has_queued() }

// A helper that's given up for a repeat may never be replaced, and other requests may need it.
fn Pool.keeps_helpers_from_repeats(self) -> Bool { @has_failed_start() and not @is_queue_over() }

fn Pool.count_expected_helpers(self) -> Int {
  @slots.count(slot => slot.expects_fresh_helper(@policy.start_tries))
}

// A helper on trial will make way for the next suspect, whichever way the trial ends.
fn Pool.is_fresh_helper_coming(self) -> Bool {
  has_trial = @slots.any(slot => slot.helper is some(current) and current.stage is :on_trial)
  has_trial or @count_expected_helpers() > 0
}

// Each suspect or repeat needs a fresh helper, so a used one has to make way. That's the one that
// has just finished a trial. The others stay warm for the queue, unless nothing more can join it.
fn Pool.make_way_for_suspects(edit self) {
  claim every slot: Int {
    if (old self).may_serve_all(slot) { @may_serve_all(slot) }
  }

  // Repeats don't wait to find that out, unless they'd trade warm helpers for ones that won't
  // start.
  is_lull_for_repeats = not @has_queued() and not @repeats.is_empty() and not @has_failed_start()
  can_spare_warm = @is_queue_over() or is_lull_for_repeats

  // A repeat that went unread waits among the suspects.
  needed = if @keeps_helpers_from_repeats() {
    @suspects.count(number => not @ledger.is_repeat(number))
  } else {
    @count_awaiting_trial()
  }

  var shortfall = needed - @count_expected_helpers()
  for edit slot in @slots {
    edit current = slot.helper else continue
    if current.dismissal is not none or not current.owed.is_empty() { continue }
    can_make_way = current.stage is :cleared or (current.stage is :working and can_spare_warm)
    if shortfall > 0 and can_make_way {
      current.dismiss(:retired)
      shortfall -= 1
    }
  }
}

// A failed start may be over without leaving a fresh helper for the repeats that waited it out.
// They then need one retired, as if they had just come.
fn Pool.requeue_stranded_repeats(edit self) {
  claim if (old self).are_repeats_current() { @are_repeats_current() }
  claim every slot: Int {
    if (old self).may_serve_all(slot) { @may_serve_all(slot) }
  }

  if @repeats.is_empty() or @has_failed_start() or @is_fresh_helper_coming() { return }
  while @repeats.pop_back() is some(number) { @queue.push_front(number) }
}

// The slot whose helper has the fewest requests outstanding, among those with room for another.
fn Pool.least_busy_slot(self) -> Int? {
  claim if result is some(index) {
    @slots.get(index) is some(slot)
      and slot.helper is some(current)
      and current.takes_work()
      and current.owed.size < @policy.depth
      and every other in @slots { not other.has_room(current.owed.size) }
  } else {
    @is_full()
  }

  var best: Int? = none, fewest: Int = @policy.depth
  for index, slot in @slots {
    invariant if best is some(at) {
      @slots.get(at) is some(place) and fewest == place.owed().size
    } else {
      fewest == @policy.depth
    }

    if slot.helper is some(current) and current.takes_work() and current.owed.size < fewest {
      best = index
      fewest = current.owed.size
    }
  }

  best
}

fn Pool.share_out_queue(edit self, now: Duration, edit orders: List<Order>) {
  proved require @are_repeats_current()
  claim @times_new_work_from(now, old self)
  claim if (old self).may_be_served() { @may_be_served() }

  claim (old self).trusts_receivers(old orders, orders)
  claim every slot: Int {
    times_started(orders, slot) == times_started(old orders, slot)
  }

  claim if @has_queued() { @is_held_up() }

  while @has_queued() and @least_busy_slot() is some(index) {
    number = @queue[0]
    edit chosen = @slots[index].helper else panic("the least busy slot has a helper")
    if @ledger.has_harmful_line(number) {
      // If later requests went ahead, there might never be a helper that owes nothing to retire.
      if not chosen.owed.is_empty() and not @has_failed_start() { return }
      @set_aside_repeat(index, now, edit orders)
    } else {
      @queue.pop_front()
      chosen.give(number, now)
      orders.push(@send_order(index, number))
    }
  }
}

// Takes a repeat off the front of the queue. Unless a fresh helper is ready for it, the least busy
// one makes way for one, if it can be spared.
fn Pool.set_aside_repeat(edit self, least_busy: Int, now: Duration, edit orders: List<Order>) {
  proved require @slots.get(least_busy) is some(place) and place.has_room(@policy.depth)
  proved require @is_repeat_next() and @are_repeats_current()
  claim @are_repeats_current() and @times_new_work_from(now, old self)
  claim every slot: Int {
    if (old self).may_serve_all(slot) { @may_serve_all(slot) }
  }

  claim (old self).trusts_receivers(old orders, orders)
  claim every slot: Int {
    times_started(orders, slot) == times_started(old orders, slot)
  }

  @repeats.push_back(@queue.pop_front() else panic("the queue isn't empty"))
  if @slots.find_where(slot => slot.has_fresh_helper()) is some(fresh_slot) {
    @start_repeat(fresh_slot, now, edit orders)
  } else if not @can_repeats_take_turns() and not @keeps_helpers_from_repeats() {
    edit chosen = @slots[least_busy].helper else panic("the least busy slot has a helper")
    if chosen.owed.is_empty() { chosen.dismiss(:retired) }
  }
}

// A repeat can wait its turn in the place that an earlier one cleared, which saves a start. But
// if more could wait than the helpers may owe, a long input of them would be read into memory.
fn Pool.can_repeats_take_turns(self) -> Bool {
  @repeats.size > 1 and @repeats.size.ceil_div(@policy.helpers) <= @policy.depth
}

fn Pool.give_up_without_helpers(edit self) {
  claim if (old self).may_be_served() { @ledger.unreported == old @ledger.unreported }

  claim if @has_queued() and @is_held_up() { not @is_hopeless() }
  claim @queue.size <= old @queue.size
  claim if @has_queued() { @is_held_up() == (old self).is_held_up() }
  claim only_adds_excuses(old @ledger.unreported, @ledger.unreported, :no_helper)

  // With no slot down, repeats are only waiting to see whether a failed start is over.
  may_recover = @suspects.is_empty() and not @slots.any(slot => slot.is_down(@policy.start_tries))
  if not @is_fresh_helper_coming() and not may_recover {
    while (@suspects.pop_front() else @repeats.pop_front()) is some(number) {
      invariant @is_repeat_next() == (old self).is_repeat_next()

      @ledger.give_up(number, :no_helper)
      prove if @queue.items().first() is some(next) { @ledger.is_open(next) }
    }
  }

  if not @slots.all(slot => slot.is_down(@policy.start_tries)) { return }
  while @queue.pop_front() is some(number) { @ledger.give_up(number, :no_helper) }
}

fn Pool.retire_if_out_of_work(edit self) {
  claim if @has_queued() { identical(self, old self) }

  if not @is_out_of_work() { return }
  prove not @has_queued() by {
    prove if @queue.items().first() is some(number) { @ledger.is_open(number) }
  }

  prove every slot in @slots { slot.owed().is_empty() } by {
    prove if slot.owed().first() is some(number) { times_owed(@slots, number) > 0 }
  }

  for edit slot in @slots {
    if edit slot.helper is some(current) { current.dismiss(:retired) }
  }
}

fn Pool.stop_dismissed_helpers(edit self, edit orders: List<Order>) {
  claim @is_held_up() == (old self).is_held_up() and @is_hopeless() == (old self).is_hopeless()
  claim (old self).trusts_receivers(old orders, orders)
  claim every slot: Int {
    times_started(orders, slot) == times_started(old orders, slot)
  }

  for index, edit slot in @slots {
    if slot.is_stopping { continue }
    current = slot.helper else continue
    reason = current.dismissal else continue

    // One that's still starting isn't reading its input, so it wouldn't notice a release.
    is_listening = reason is :retired and current.stage is not :starting
    orders.push(if is_listening { :release(index) } else { :kill(index) })
    slot.is_stopping = true
  }
}

fn Pool.fill_vacancies(edit self, now: Duration, edit orders: List<Order>) {
  claim @is_held_up() == (old self).is_held_up() and @is_hopeless() == (old self).is_hopeless()
  claim (old self).trusts_receivers(old orders, orders)
  claim every slot: Int {
    times_started(orders, slot) - times_started(old orders, slot)
      == if (old self).is_vacant(slot) and not @is_vacant(slot) { 1 } else { 0 }
  }

  if @is_out_of_work() { return }
  for index, edit slot in @slots {
    if slot.helper is not none or now < slot.next_start { continue }
    @last_serial += 1
    slot.helper = Helper.new(@last_serial, now)
    orders.push(:start(index, @last_serial))
  }
}

// However long a helper has owed nothing, the work that it's sent next gets the whole time limit.
// Nothing calls this: it's only here to be proved.
pub fn is_lull_free(
  take idle: Pool,
  slot: Int,
  planned_at: Duration,
  sent_at: Duration,
  now: Duration,
) -> Bool {
  require idle.slots.get(slot) is some(place)
    and place.helper is some(current)
    and current.dismissal is none
    and current.owed.is_empty()

  require now - sent_at < idle.policy.timeout
  claim result

  var pool = idle
  _ = pool.plan(planned_at)
  pool.note_sent(planned_at, sent_at)
  _ = pool.plan(now)
  pool.slots[slot].helper?.dismissal != :hung
}
