// What the pool decides in each round. The steps that concern trials are in trials.stet.
part of pool

pub fn Pool.plan(edit self, now: Duration) -> List<Order> {
  claim (old self).trusts_receivers([], result)

  // Planning answers nothing and blames nothing, though it may give up on a request.
  claim only_adds_excuses(old @ledger.unreported, @ledger.unreported, :no_helper)

  // It gives up on none while a slot may still serve them.
  claim every slot: Int {
    if (old self).may_serve_all(slot) { @ledger.unreported == old @ledger.unreported }
  }

  // Requests aren't kept in the queue while a helper has room, or for ones that only fail to start.
  claim if @has_queued() { @is_held_up() }

  claim if @has_queued() { not @is_hopeless() }

  // A helper is called hung just when its time is up, and none of that was spent owing nothing.
  claim every slot: Int {
    @calls_hung(slot) == ((old self).calls_hung(slot) or (old self).is_overdue(slot, now))
  }

  claim @times_new_work_from(now, old self)

  // A process is started for each new helper, and only in a slot that was vacant.
  claim every slot: Int {
    times_started(result, slot)
      == if (old self).is_vacant(slot) and not @is_vacant(slot) { 1 } else { 0 }
  }

  var orders = List<Order>()
  @dismiss_late_helpers(now)
  @requeue_answered_lines()
  @start_trials(now, edit orders)
  @make_way_for_trials()
  @requeue_stranded_repeats()
  @share_out_queue(now, edit orders)
  @give_up_without_helpers()
  @retire_if_out_of_work()
  @stop_dismissed_helpers(edit orders)
  @fill_vacancies(now, edit orders)
  orders
}

fn Pool.dismiss_late_helpers(edit self, now: Duration) {
  claim every slot: Int {
    @calls_hung(slot) == ((old self).calls_hung(slot) or (old self).is_overdue(slot, now))
  }

  claim every slot: Int {
    if (old self).may_serve_all(slot) { @may_serve_all(slot) }
  }

  for edit slot in @slots {
    edit current = slot.helper else continue
    current.dismiss_if_late(now, @policy.start_timeout, @policy.timeout)
  }
}

fn Pool.share_out_queue(edit self, now: Duration, edit orders: List<Order>) {
  proved require @are_repeats_current()
  claim @times_new_work_from(now, old self)
  claim if (old self).may_be_served() { @may_be_served() }

  claim (old self).trusts_receivers(old orders, orders)
  claim every slot: Int {
    times_started(orders, slot) == times_started(old orders, slot)
  }

  claim if @has_queued() { @is_held_up() }

  while @has_queued() and @least_busy_slot() is some(index) {
    number = @queue[0]
    edit chosen = @slots[index].helper else panic("the least busy slot has a helper")
    if @ledger.has_harmful_line(number) {
      // If later requests went ahead, there might never be a helper that owes nothing to retire.
      if not chosen.owed.is_empty() and not @has_failed_start() { return }
      @set_aside_repeat(index, now, edit orders)
    } else {
      @queue.pop_front()
      chosen.give(number, now)
      orders.push(@send_order(index, number))
    }
  }
}

// The slot whose helper has the fewest requests outstanding, among those with room for another.
fn Pool.least_busy_slot(self) -> Int? {
  claim if result is some(index) {
    @slots.get(index) is some(slot)
      and slot.helper is some(current)
      and current.takes_work()
      and current.owed.size < @policy.depth
      and every other in @slots { not other.has_room(current.owed.size) }
  } else {
    @is_full()
  }

  var best: Int? = none, fewest: Int = @policy.depth
  for index, slot in @slots {
    invariant if best is some(at) {
      @slots.get(at) is some(leader) and fewest == leader.owed().size
    } else {
      fewest == @policy.depth
    }

    if slot.helper is some(current) and current.takes_work() and current.owed.size < fewest {
      best = index
      fewest = current.owed.size
    }
  }

  best
}

// Every request leaves through here.
fn Pool.send_order(self, index: Int, number: Int) -> Order {
  // A helper that has been dismissed is sent nothing, and what's sent is on the helper's record.
  proved require @slots.get(index) is some(slot)
    and slot.helper is some(receiver)
    and receiver.dismissal is none
    and receiver.owed.has(number)

  // A line that's harmful is never sent as ordinary work.
  proved require if @ledger.has_harmful_line(number) { @slots[index].helper?.stage == :on_trial }

  :send(index, protocol.request_line(number, @ledger.request(number)))
}

fn Pool.give_up_without_helpers(edit self) {
  claim if (old self).may_be_served() { @ledger.unreported == old @ledger.unreported }

  claim if @has_queued() and @is_held_up() { not @is_hopeless() }
  claim @queue.size <= old @queue.size
  claim if @has_queued() { @is_held_up() == (old self).is_held_up() }
  claim only_adds_excuses(old @ledger.unreported, @ledger.unreported, :no_helper)

  // With no slot down, repeats are only waiting to see whether a failed start is over.
  may_recover = @retries.is_empty() and not @slots.any(slot => slot.is_down(@policy.start_tries))
  if not @is_fresh_helper_coming() and not may_recover {
    while (@retries.pop_front() else @repeats.pop_front()) is some(number) {
      invariant @is_repeat_next() == (old self).is_repeat_next()

      @ledger.give_up(number, :no_helper)
      prove if @queue.items().first() is some(next) { @ledger.is_open(next) }
    }
  }

  if not @slots.all(slot => slot.is_down(@policy.start_tries)) { return }
  while @queue.pop_front() is some(number) { @ledger.give_up(number, :no_helper) }
}

fn Pool.retire_if_out_of_work(edit self) {
  claim if @has_queued() { identical(self, old self) }

  if not @is_out_of_work() { return }
  prove not @has_queued() by {
    prove if @queue.items().first() is some(number) { @ledger.is_open(number) }
  }

  prove every slot in @slots { slot.owed().is_empty() } by {
    prove if slot.owed().first() is some(number) { times_owed(@slots, number) > 0 }
  }

  for edit slot in @slots {
    if edit slot.helper is some(current) { current.dismiss(:retired) }
  }
}

fn Pool.stop_dismissed_helpers(edit self, edit orders: List<Order>) {
  claim @is_held_up() == (old self).is_held_up() and @is_hopeless() == (old self).is_hopeless()
  claim (old self).trusts_receivers(old orders, orders)
  claim every slot: Int {
    times_started(orders, slot) == times_started(old orders, slot)
  }

  for index, edit slot in @slots {
    if slot.is_stopping { continue }
    current = slot.helper else continue
    reason = current.dismissal else continue

    // One that's still starting isn't reading its input, so it wouldn't notice a release.
    is_listening = reason is :retired and current.stage is not :starting
    orders.push(if is_listening { :release(index) } else { :kill(index) })
    slot.is_stopping = true
  }
}

fn Pool.fill_vacancies(edit self, now: Duration, edit orders: List<Order>) {
  claim @is_held_up() == (old self).is_held_up() and @is_hopeless() == (old self).is_hopeless()
  claim (old self).trusts_receivers(old orders, orders)
  claim every slot: Int {
    times_started(orders, slot) - times_started(old orders, slot)
      == if (old self).is_vacant(slot) and not @is_vacant(slot) { 1 } else { 0 }
  }

  if @is_out_of_work() { return }
  for index, edit slot in @slots {
    if slot.helper is not none or now < slot.next_start { continue }
    @last_serial += 1
    slot.helper = Helper.new(@last_serial, now)
    orders.push(:start(index, @last_serial))
  }
}
