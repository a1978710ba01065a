// Decides which helper gets which request, and when one is started or stopped. It touches no
// process and no clock: it's told what happened, and `plan` returns what to do about it.
import ./helper { Helper }
import ./ledger { Ending, Ledger }
import ./protocol { Message }

pub type HelperCount = Int where 1 <= it <= 1024
pub type Count = Int where it >= 1
pub type TimeLimit = Duration where it > 0s

pub data Policy {
  helpers: HelperCount,
  depth: Count,  // how many requests may be outstanding on one helper
  strikes: Count,
  timeout: TimeLimit,
  start_timeout: TimeLimit,
}

// Something to do to the process in one of the pool's slots.
pub type Order =
  | start(slot: Int)
  | send(slot: Int, line: List<u8>)
  | release(slot: Int)  // Ask it to exit.
  | kill(slot: Int)

// A place for one helper. A dismissed helper keeps its slot until its process is gone, so the next
// one never has to share a lock, a port or a license with it.
data Slot { helper: Helper? = none, is_stopping: Bool = false }

pub type Pool {
  policy: Policy,
  ledger: Ledger,
  slots: List<Slot>,
  // The requests after this number are queued for their first helper.
  last_dequeued: Int = 0,
  // The requests that are waiting for a fresh helper to themselves.
  suspects: Deque<Int> = Deque(),
  last_serial: Int = 0,
  pub readonly has_all_input: Bool = false,
}

pub fn Pool.new(policy: Policy) -> Pool {
  Pool { policy, ledger: Ledger.new(policy.strikes), slots: List.filled(policy.helpers, Slot {}) }
}

pub fn Pool.submit(edit self, take request: List<u8>) { @ledger.add(request) }

pub fn Pool.end_input(edit self) { @has_all_input = true }

// Reading only when the queue is empty keeps a long input out of memory.
pub fn Pool.wants_input(self) -> Bool { not @has_all_input and not @has_queued() }

pub fn Pool.is_finished(self) -> Bool {
  @is_out_of_work() and @slots.all(slot => slot.helper is none)
}

pub fn Pool.take_endings(edit self) -> List<Ending> { @ledger.take_endings() }

pub fn Pool.hear(edit self, slot: Int, take message: Message, now: Duration) {
  edit speaker = @slots[slot].helper else panic("only a slot with a helper has output")
  if speaker.hear(message, now) and message is :reply(number, answer) {
    @ledger.answer(number, answer)
  }
}

// The slot's process is gone, and all its output has been heard. `has_read` is as for
// `Helper.strike`.
pub fn Pool.bury(edit self, slot: Int, has_read: Bool) {
  ended = @slots[slot].helper.take() else panic("only a slot with a helper has a process")
  @slots[slot].is_stopping = false
  if ended.strike(has_read) is some(strike) and @ledger.add_strike(strike) { return }
  for number in ended.owed { @suspects.push_back(number) }
}

pub fn Pool.plan(edit self, now: Duration) -> List<Order> {
  var orders = List<Order>()
  @dismiss_late_helpers(now)
  @start_trials(now, edit orders)
  @retire_helpers()
  @share_out_queue(now, edit orders)
  @stop_dismissed_helpers(edit orders)
  @fill_vacancies(now, edit orders)
  orders
}

fn Pool.has_queued(self) -> Bool { @last_dequeued < @ledger.request_count }

fn Pool.is_out_of_work(self) -> Bool { @has_all_input and @ledger.is_settled() }

fn Pool.dismiss_late_helpers(edit self, now: Duration) {
  for edit slot in @slots {
    edit current = slot.helper else continue
    current.dismiss_if_late(now, @policy.start_timeout, @policy.timeout)
  }
}

fn Pool.start_trials(edit self, now: Duration, edit orders: List<Order>) {
  for index in 0..@slots.size {
    edit current = @slots[index].helper else continue
    if current.is_fresh() and @suspects.pop_front() is some(number) {
      current.give_suspect(number, now)
      orders.push(:send(index, protocol.request_line(number, @ledger.request(number))))
    }
  }
}

// Whether a fresh helper is on its way to this slot.
fn Slot.expects_fresh_helper(self) -> Bool {
  current = @helper else return true
  current.stage is :starting or current.dismissal is not none
}

// Each suspect needs a fresh helper, so a used one has to make way. That's the one that has just
// finished a trial. The others stay warm for the queue, unless nothing more can join it.
fn Pool.retire_helpers(edit self) {
  is_out_of_work = @is_out_of_work()
  is_queue_over = @has_all_input and not @has_queued()
  var shortfall = @suspects.size - @slots.count(slot => slot.expects_fresh_helper())
  for edit slot in @slots {
    edit current = slot.helper else continue
    if current.dismissal is not none or not current.owed.is_empty() { continue }
    can_make_way = current.stage is :cleared or (current.stage is :working and is_queue_over)
    if is_out_of_work or (shortfall > 0 and can_make_way) {
      current.dismiss(:retired)
      shortfall -= 1
    }
  }
}

// The slot whose helper has the fewest requests outstanding, among those with room for another.
fn Pool.least_busy_slot(self) -> Int? {
  var best: Int? = none, fewest: Int = @policy.depth
  for index, slot in @slots {
    if slot.helper is some(current) and current.takes_work() and current.owed.size < fewest {
      best = index
      fewest = current.owed.size
    }
  }

  best
}

fn Pool.share_out_queue(edit self, now: Duration, edit orders: List<Order>) {
  while @has_queued() and @least_busy_slot() is some(index) {
    @last_dequeued += 1
    number = @last_dequeued
    edit chosen = @slots[index].helper else panic("the least busy slot has a helper")
    chosen.give(number, now)
    orders.push(:send(index, protocol.request_line(number, @ledger.request(number))))
  }
}

fn Pool.stop_dismissed_helpers(edit self, edit orders: List<Order>) {
  for index, edit slot in @slots {
    if slot.is_stopping { continue }
    current = slot.helper else continue
    reason = current.dismissal else continue

    // One that's still starting isn't reading its input, so it wouldn't notice a release.
    is_listening = reason is :retired and current.stage is not :starting
    orders.push(if is_listening { :release(index) } else { :kill(index) })
    slot.is_stopping = true
  }
}

fn Pool.fill_vacancies(edit self, now: Duration, edit orders: List<Order>) {
  if @is_out_of_work() { return }
  for index, edit slot in @slots {
    if slot.helper is not none { continue }
    @last_serial += 1
    slot.helper = Helper.new(@last_serial, now)
    orders.push(:start(index))
  }
}
