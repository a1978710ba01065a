// The terms that the pool's claims are written in. None of this is run, and it's kept apart from
// the code that it checks, so that one slip can't change both.
part of pool

spec fn Pool.busy_since(self, index: Int) -> Duration? {
  if @slots.get(index) is some(slot) and slot.helper is some(current) {
    current.busy_since()
  } else {
    none
  }
}

spec fn Pool.calls_hung(self, index: Int) -> Bool {
  @slots.get(index) is some(slot)
    and slot.helper is some(current)
    and current.dismissal is some(:hung)
}

// Whether the slot's helper is trusted, and has had its oldest request for the whole time limit.
spec fn Pool.is_overdue(self, slot: Int, now: Duration) -> Bool {
  @trusts(slot) and @busy_since(slot) is some(since) and now - since >= @policy.timeout
}

// Whether each helper that was busy keeps its time, and each that has become busy starts now.
spec fn Pool.times_new_work_from(self, now: Duration, earlier: Pool) -> Bool {
  every slot: Int {
    if earlier.busy_since(slot) is some(since) {
      @busy_since(slot) == since
    } else {
      @busy_since(slot) is none or @busy_since(slot) == now
    }
  }
}

spec fn Pool.is_vacant(self, index: Int) -> Bool {
  @slots.get(index) is some(slot) and slot.helper is none
}

spec fn times_started(orders: [Order], slot: Int) -> Int {
  orders.count(order => order is :start(started, _) and started == slot)
}

// Whether the slot has a helper that hasn't been dismissed.
spec fn Pool.trusts(self, index: Int) -> Bool {
  @slots.get(index) is some(slot) and slot.helper is some(current) and current.dismissal is none
}

// Whether the orders that were added to the earlier ones only send work to trusted helpers.
spec fn Pool.trusts_receivers(self, earlier: [Order], orders: [Order]) -> Bool {
  every order in orders {
    if order is :send(slot, _) { earlier.has(order) or @trusts(slot) }
  }
}

spec fn Pool.is_full(self) -> Bool {
  every slot in @slots { not slot.has_room(@policy.depth) }
}

spec fn Pool.is_repeat_next(self) -> Bool {
  @queue.items().first() is some(next) and @ledger.has_harmful_line(next)
}

// Whether no helper has room for the front of the queue. For a repeat, it has to owe nothing,
// unless a start has failed.
spec fn Pool.is_held_up(self) -> Bool {
  every slot in @slots {
    not slot.has_room(if @is_repeat_next() and not @has_failed_start() { 1 } else { @policy.depth })
  }
}

spec fn Pool.is_hopeless(self) -> Bool {
  every slot in @slots { not slot.is_worth_waiting_for(@policy.start_tries) }
}

spec fn Pool.has_waiting_repeat(self) -> Bool {
  @repeats.size > 0 or any number in @queue.items() { @ledger.has_harmful_line(number) }
}

spec fn Pool.has_down_slot(self) -> Bool {
  any slot in @slots { slot.is_down(@policy.start_tries) }
}

// Whether the slot may serve every request that's waiting. A trial needs a new helper, which a
// repeat can count on until some slot is down.
spec fn Pool.may_serve_all(self, index: Int) -> Bool {
  @slots.get(index) is some(slot)
    and slot.is_worth_waiting_for(@policy.start_tries)
    and (slot.awaits_new_helper()
      or (@retries.is_empty() and not (@has_waiting_repeat() and @has_down_slot())))
}

spec fn Pool.may_be_served(self) -> Bool {
  any slot in 0..@slots.size { @may_serve_all(slot) }
}

// Whether each copy that's waiting to be a repeat still has a harmful line.
spec fn Pool.are_repeats_current(self) -> Bool {
  every number in @repeats.items() { @ledger.has_harmful_line(number) }
}

// Whether a start has failed, more input may come, and only repeats could want a fresh helper.
spec fn Pool.is_short_of_helpers(self) -> Bool {
  @has_failed_start()
    and not @has_all_input
    and every number in @retries.items() { @ledger.is_repeat(number) }
}

spec fn Pool.is_retiring(self, index: Int) -> Bool {
  @slots.get(index) is some(slot)
    and slot.helper is some(current)
    and current.dismissal is some(:retired)
}

spec fn Pool.retires_none_since(self, earlier: Pool) -> Bool {
  every slot: Int { @is_retiring(slot) == earlier.is_retiring(slot) }
}

spec fn times_owed(slots: [Slot], number: Int) -> Int {
  claim result >= 0
  claim every slot in slots { slot.owed().count_of(number) <= result }

  slots.sum(slot => slot.owed().count_of(number))
}

// However long a helper has owed nothing, the work that it's sent next gets the whole time limit.
// Nothing calls this: it's only here to be proved.
pub fn is_lull_free(
  take idle: Pool,
  index: Int,
  planned_at: Duration,
  sent_at: Duration,
  now: Duration,
) -> Bool {
  require idle.slots.get(index) is some(slot)
    and slot.helper is some(current)
    and current.dismissal is none
    and current.owed.is_empty()

  require now - sent_at < idle.policy.timeout
  claim result

  var pool = idle
  _ = pool.plan(planned_at)
  pool.note_sent(planned_at, sent_at)
  _ = pool.plan(now)
  pool.slots[index].helper?.dismissal != :hung
}
