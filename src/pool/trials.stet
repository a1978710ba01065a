// How suspects and repeats each get a fresh helper to themselves, and who is retired for that.
part of pool

// A helper that owes nothing, and so could be retired for a fresh one to start in its slot.
type Candidate =
  | least_busy  // It would have been sent the repeat that has just left the queue.
  | cleared     // It has just passed a trial.
  | working     // It's warm, and takes ordinary requests.

// Whether that helper may be retired for repeats that lack a fresh one. This is the whole rule.
// `set_aside_repeat` asks as each repeat leaves the queue, and `make_way_for_trials` in each round.
fn Pool.may_retire_for_repeats(self, candidate: Candidate) -> Bool {
  is_worth_a_start = match candidate {
    // Later repeats can take turns in the slot that the first one cleared. But if more could wait
    // than the helpers may owe, a long input of them would be read into memory.
    :least_busy => @repeats.size <= 1 or @repeats.size.ceil_div(@policy.helpers) > @policy.depth
    :cleared => true
    // Unlike a suspect, a repeat that has yet to be sent doesn't wait for the input to end.
    :working => not @has_queued() and (@has_all_input or not @repeats.is_empty())
  }

  // After a failed start, the helper may never be replaced, and other requests may need it.
  is_worth_a_start and (@is_queue_over() or not @has_failed_start())
}

// Takes a repeat off the front of the queue. Unless a fresh helper is ready for it, the least busy
// one makes way for one, if it can be spared.
fn Pool.set_aside_repeat(edit self, least_busy: Int, now: Duration, edit orders: List<Order>) {
  proved require @slots.get(least_busy) is some(slot) and slot.has_room(@policy.depth)
  proved require @is_repeat_next() and @are_repeats_current()
  claim @are_repeats_current() and @times_new_work_from(now, old self)
  claim every slot: Int {
    if (old self).may_serve_all(slot) { @may_serve_all(slot) }
  }

  claim (old self).trusts_receivers(old orders, orders)
  claim every slot: Int {
    times_started(orders, slot) == times_started(old orders, slot)
  }

  @repeats.push_back(@queue.pop_front() else panic("the queue isn't empty"))
  if @slots.find_where(slot => slot.has_fresh_helper()) is some(fresh_slot) {
    @start_repeat(fresh_slot, now, edit orders)
  } else if @may_retire_for_repeats(:least_busy) {
    edit chosen = @slots[least_busy].helper else panic("the least busy slot has a helper")
    if chosen.owed.is_empty() { chosen.dismiss(:retired) }
  }
}

// Retires a helper for each trial that has no fresh one on its way. For a suspect, that's one that
// has just passed a trial. The others stay warm for the queue, unless nothing more can join it.
fn Pool.make_way_for_trials(edit self) {
  claim every slot: Int {
    if (old self).may_serve_all(slot) { @may_serve_all(slot) }
  }

  can_spare_working = @is_queue_over() or @may_retire_for_repeats(:working)
  needed = if @may_retire_for_repeats(:cleared) {
    @count_awaiting_trial()
  } else {
    @count_suspects()
  }

  var shortfall = needed - @count_expected_helpers()
  for edit slot in @slots {
    edit current = slot.helper else continue
    if current.dismissal is not none or not current.owed.is_empty() { continue }
    can_make_way = current.stage is :cleared or (current.stage is :working and can_spare_working)
    if shortfall > 0 and can_make_way {
      current.dismiss(:retired)
      shortfall -= 1
    }
  }
}

// A failed start may be over without leaving a fresh helper for the repeats that waited it out.
// They go back to the queue, so that the rule is asked again, as if they had just come.
fn Pool.requeue_stranded_repeats(edit self) {
  claim if (old self).are_repeats_current() { @are_repeats_current() }
  claim every slot: Int {
    if (old self).may_serve_all(slot) { @may_serve_all(slot) }
  }

  if @repeats.is_empty() or @has_failed_start() or @is_fresh_helper_coming() { return }
  while @repeats.pop_back() is some(number) { @queue.push_front(number) }
}

// A copy whose line has been answered while it waited is an ordinary request after all.
fn Pool.requeue_answered_lines(edit self) {
  claim @are_repeats_current()
  claim every slot: Int {
    if (old self).may_serve_all(slot) { @may_serve_all(slot) }
  }

  // After a failed start, any number may be waiting, which is too many to check in every round.
  if @pardons_seen == @ledger.pardon_count { return }
  @pardons_seen = @ledger.pardon_count
  var copies = replace(edit @repeats, Deque())
  while copies.pop_back() is some(number) {
    invariant every other: Int {
      @queue.items().count_of(other)
          + @repeats.items().count_of(other)
          + copies.items().count_of(other)
        == (old @queue).items().count_of(other) + (old @repeats).items().count_of(other)
    }

    if @ledger.has_harmful_line(number) {
      @repeats.push_front(number)
    } else {
      @queue.push_front(number)
    }
  }
}

fn Pool.start_trials(edit self, now: Duration, edit orders: List<Order>) {
  proved require @are_repeats_current()
  claim @are_repeats_current()
  claim @times_new_work_from(now, old self)
  claim every slot: Int {
    if (old self).may_serve_all(slot) { @may_serve_all(slot) }
  }

  claim (old self).trusts_receivers(old orders, orders)
  claim every slot: Int {
    times_started(orders, slot) == times_started(old orders, slot)
  }

  for index in 0..@slots.size {
    edit current = @slots[index].helper else continue
    if not current.is_fresh() { continue }
    if not @repeats.is_empty() {
      @start_repeat(index, now, edit orders)
    } else if @retries.pop_front() is some(number) {
      current.give_trial(number, now)
      orders.push(@send_order(index, number))
    }
  }
}

// A repeat's one try is a trial, since a used helper may fail for something that it did before.
fn Pool.start_repeat(edit self, index: Int, now: Duration, edit orders: List<Order>) {
  proved require @slots.get(index) is some(slot) and slot.has_fresh_helper()
  proved require @are_repeats_current()
  claim @are_repeats_current()

  number = @repeats.pop_front() else panic("a repeat is waiting")
  prove times_owed(@slots, number) == 0
  prove every slot in @slots { not slot.owed().has(number) }
  edit fresh = @slots[index].helper else panic("the slot has a fresh helper")
  @ledger.mark_repeat(number)
  fresh.give_trial(number, now)
  orders.push(@send_order(index, number))
}

fn Pool.has_failed_start(self) -> Bool { @slots.any(slot => slot.has_failed_start()) }

fn Pool.is_queue_over(self) -> Bool { @has_all_input and not @has_queued() }

fn Pool.count_suspects(self) -> Int { @retries.count(number => not @ledger.is_repeat(number)) }

fn Pool.count_expected_helpers(self) -> Int {
  @slots.count(slot => slot.expects_fresh_helper(@policy.start_tries))
}

// A helper on trial will make way for the next trial, whichever way this one ends.
fn Pool.is_fresh_helper_coming(self) -> Bool {
  has_trial = @slots.any(slot => slot.helper is some(current) and current.stage is :on_trial)
  has_trial or @count_expected_helpers() > 0
}
