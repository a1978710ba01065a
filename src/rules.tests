// Sets the pool against helpers that misbehave at random, and checks the rules in NOTES.md from
// the helpers' side. The bookkeeping here shares nothing with the pool's.
import ./ending { Ending, Fate }
import ./history { History }
import ./policy { Policy }
import ./pool { Order, Pool }

type Slot = first | second | third

type Deed =
  | behave
  | get_ready      // and nothing more
  | answer_newest  // even if it has been told to stop
  | crash          // having read what it was sent
  | vanish         // without reading any more
  | repeat_a_number
  | invent_a_number
  | babble

// The lines that several requests may have.
table Common | line: Str {
  plain      | "same"
  padded     | "same "
}

type Step =
  | submit(is_poison: Bool)
  | recall
  | submit_copy(Common, is_poison: Bool)
  | recall_copy(Common, Fate)
  | act(Slot, Deed)
  | act_twice(Slot, Deed, Deed)  // The pool hears both before it plans.
  | all_act(Deed)
  | all_behave
  | wait

type Finish = batch | conversation | stop
type Small = Int where 1 <= it <= 3

data Process {
  serial: Int,
  started: Duration,
  is_ready: Bool = false,
  received: List<Int> = [],
  has_read: Bool = false,
  unanswered: List<Int> = [],
  // When its oldest unanswered request became the oldest.
  busy_since: Duration = 0s,
  is_on_trial: Bool = false,
  has_misbehaved: Bool = false,
  is_stopping: Bool = false,
  is_retired: Bool = false,
}

data Request {
  line: Text,
  is_poison: Bool,
  is_recalled: Bool = false,
  was_sent: Bool = false,
  is_repeat: Bool = false,
  was_answered: Bool = false,
  // The helpers that it failed alone on, when it was retried.
  witnesses: List<Int> = [],
  has_ended: Bool = false,
  is_harmful: Bool = false,
}

fn Request.strikes_needed(self, policy: Policy) -> Int {
  if @is_repeat { 1 } else { policy.strikes }
}

data Result { line: Text, is_harmful: Bool }

// How far a start got before it failed. The slot has recovered once a helper there gets further.
type FailedStart = never_ready | never_read

// A helper's failure that has had no verdict yet.
data Failure { serial: Int, owed: List<Int> }

data World {
  policy: Policy,
  pool: Pool,
  history: History = History.new(),
  failures: List<Failure> = [],
  verdicts: List<Text> = [],
  is_stopped: Bool = false,
  processes: Map<Int, Process> = Map(),
  requests: Map<Int, Request> = Map(),
  // Each `ok` and `harmful` so far, oldest first.
  results: List<Result> = [],
  useless_helpers: Int = 0,
  failed_starts: Map<Int, FailedStart> = Map(),
  has_all_input: Bool = false,
  now: Duration = 0s,
}

fn World.is_harmful(self, line: Str) -> Bool {
  @results.last_where(past => past.line == line)?.is_harmful == true
}

// Whether a request that's no repeat is waiting for its first helper.
fn World.has_queued(self) -> Bool {
  @requests.any((_, request) => {
    not request.was_sent and not request.has_ended and not @is_harmful(request.line)
  })
}

// Whether one is waiting to be retried.
fn World.has_suspect(self) -> Bool {
  @requests.any((number, request) => {
    is_owed = @processes.any((_, process) => process.unanswered.has(number))
    request.was_sent and not request.has_ended and not request.is_repeat and not is_owed
  })
}

// While a start has failed, repeats cost the other requests neither a helper nor a wait.
fn World.check_outage(self, orders: [Order]) {
  if @failed_starts.is_empty() { return }
  if orders.any(order => order is :release(_)) {
    expect @has_suspect() or (@has_all_input and not @has_queued())
  }

  has_room = @processes.any((_, process) => {
    is_trusted = process.is_ready and not process.is_stopping
    is_trusted and not process.is_on_trial and process.unanswered.size < @policy.depth
  })

  if has_room { expect not @has_queued() }
}

fn World.check_order(edit self, order: Order) {
  match order {
    :start(slot, serial) => {
      expect not @processes.has(slot) and @processes.size < @policy.helpers
      @processes[slot] = Process { serial, started: @now }
    }
    :send(slot, line) => {
      number = line.cut(' ').0.to_int() else panic("a request has a number")
      is_harmful = @is_harmful(@requests[number].line)
      edit process = @processes[slot]
      edit request = @requests[number]
      expect line == "{number} {request.line}\n" and not request.has_ended
      expect process.is_ready and not process.has_misbehaved and not process.is_stopping
      expect process.unanswered.size < @policy.depth and not process.is_on_trial
      if not request.was_sent { request.is_repeat = is_harmful }
      process.is_on_trial = request.was_sent or request.is_repeat
      if process.is_on_trial { expect process.received.is_empty() }
      expect request.witnesses.size < request.strikes_needed(@policy) and not request.is_recalled

      process.received.push(number)
      if process.unanswered.is_empty() { process.busy_since = @now }
      process.unanswered.push(number)
      request.was_sent = true
    }
    :release(slot) | :kill(slot) => {
      edit process = @processes[slot]
      is_late = @now - process.started >= @policy.start_timeout
      process.is_retired = not process.has_misbehaved
        and process.unanswered.is_empty()
        and (process.is_ready or not is_late)

      if not process.has_misbehaved and not process.unanswered.is_empty() {
        expect @now - process.busy_since >= @policy.timeout
      }

      expect not process.is_stopping
      expect (order is :release(_)) == (process.is_retired and process.is_ready)
      process.is_stopping = true
    }
  }
}

fn World.check_ending(edit self, ending: Ending) {
  edit request = @requests[ending.number]
  expect not request.has_ended and ending.request == request.line
  request.has_ended = true
  match ending.outcome {
    :answered(answer) => expect request.was_answered and answer == "answer {ending.number}"
    :harmful(:repeat(strike)) => {
      expect request.is_repeat and request.witnesses == [strike.helper]
      request.is_harmful = true
    }
    :harmful(:strikes(strikes)) => {
      expect strikes.map(strike => strike.helper) == request.witnesses
      expect Set.of(request.witnesses).size == @policy.strikes and not request.is_repeat
      request.is_harmful = true
    }
    :unserved(:no_helper) => expect @useless_helpers >= @policy.start_tries
    :unserved(:interrupted) => expect @is_stopped
    :recalled(_) => expect request.is_recalled
  }

  @history.note_ending(ending)
}

// This is none until all that the helper owed has ended.
fn World.verdict_due(self, failure: Failure) -> Text? {
  if not failure.owed.all(number => @requests[number].has_ended) { return none }
  culprits = failure.owed.filter(number => @requests[number].is_harmful).sorted()
  finding = match culprits {
    [] if failure.owed.all(number => @requests[number].was_answered) => "its own fault"
    [] => "undecided"
    [culprit] => "the fault of request {culprit}"
    else => "the fault of requests {culprits.map(number => "{number}").join(", ")}"
  }

  "verdict on helper {failure.serial}: {finding}"
}

// The history gives each verdict once, as soon as it's due, and gives no others.
fn World.check_verdicts(edit self) {
  told = @history.take_lines().filter(line => line.starts_with("verdict"))
  expect told.sorted() == @failures.filter_map(failure => @verdict_due(failure)).sorted()
  @failures = @failures.filter(failure => @verdict_due(failure) is none)
  @verdicts.append(told)
}

// A trial gets no verdict of its own.
fn World.note_failure(edit self, process: Process) {
  if process.is_retired or process.is_on_trial { return }
  @failures.push(Failure { serial: process.serial, owed: process.unanswered })
}

fn World.follow_plan(edit self) {
  orders = @pool.plan(@now)
  for order in orders { @check_order(order) }
  for ending in @pool.take_endings() { @check_ending(ending) }
  @check_outage(orders)
  @check_verdicts()
}

// Cuts the run short, as a signal does.
fn World.stop(take self) {
  var stopped = World { ..self, is_stopped: true }
  for process in stopped.processes.values() {
    if process.is_stopping { stopped.note_failure(process) }
  }

  for left in stopped.pool.helpers() { stopped.history.note_stopped(left) }
  for ending in stopped.pool.close() {
    expect ending.outcome is :unserved(:interrupted)
    stopped.check_ending(ending)
  }

  stopped.check_verdicts()
  expect stopped.requests.all((_, request) => request.has_ended) and stopped.failures.is_empty()
}

fn World.end_process(edit self, slot: Int) {
  process = @processes.swap_remove(slot) else panic("it's running")
  if process.is_on_trial and process.has_read and process.received is [only] {
    edit request = @requests[only]
    request.witnesses.push(process.serial)
    if request.witnesses.size == request.strikes_needed(@policy) {
      @results.push(Result { line: request.line, is_harmful: true })
    }
  }

  if not process.has_read { @useless_helpers += 1 }
  @failed_starts.swap_remove(slot)
  if not process.is_ready {
    @failed_starts[slot] = :never_ready
  } else if not process.has_read and not process.unanswered.is_empty() and not process.is_on_trial {
    @failed_starts[slot] = :never_read
  }

  @note_failure(process)
  @history.note_end(@pool.bury(slot, process.has_read, @now), :exited(1))
}

fn World.answer(edit self, slot: Int, number: Int) {
  @processes[slot].has_read = true
  if @requests[number].is_poison { return @end_process(slot) }
  edit process = @processes[slot]
  if not process.has_misbehaved and not process.is_stopping {
    if process.unanswered.first() == number { process.busy_since = @now }
    process.unanswered.retain(other => other != number)
    process.is_on_trial = false
    @failed_starts.swap_remove(slot)
    @requests[number].was_answered = true
    @results.push(Result { line: @requests[number].line, is_harmful: false })
  }

  @pool.hear(slot, :reply(number, copy "answer {number}".bytes), @now)
}

fn World.act(edit self, slot: Int, deed: Deed) {
  process = copy (@processes.get(slot) else return)
  match deed {
    :behave if process.is_stopping => @end_process(slot)
    :behave if not process.is_ready => @act(slot, :get_ready)
    :get_ready => if not process.is_ready {
      @processes[slot].is_ready = true
      if @failed_starts.get(slot) == :never_ready { @failed_starts.swap_remove(slot) }
      @pool.hear(slot, :ready, @now)
    }
    :behave => if process.unanswered.first() is some(number) { @answer(slot, number) }
    :answer_newest => if process.unanswered.last() is some(number) { @answer(slot, number) }
    :crash => {
      @processes[slot].has_read = not process.received.is_empty()
      @end_process(slot)
    }
    :vanish => @end_process(slot)
    :repeat_a_number => {
      number = process.received.first_where(each => not process.unanswered.has(each)) else return
      @processes[slot].has_misbehaved = true
      @pool.hear(slot, :reply(number, copy "repeated".bytes), @now)
    }
    :invent_a_number => {
      // This is often a number that another helper owes.
      number = (process.received.max() else 0) + 1
      @processes[slot].has_misbehaved = true
      @pool.hear(slot, :reply(number, copy "invented".bytes), @now)
    }
    :babble => {
      @processes[slot].has_misbehaved = true
      @pool.hear(slot, :nonsense, @now)
    }
  }
}

fn World.submit(edit self, line: Str, is_poison: Bool) {
  @requests[@requests.size + 1] = Request { line, is_poison }
  @pool.submit(copy line.bytes)
}

fn World.recall(edit self, line: Str, fate: Fate) {
  @requests[@requests.size + 1] = Request { line, is_poison: false, is_recalled: true }
  @results.push(Result { line, is_harmful: fate is not :ok })
  @pool.recall(copy line.bytes, fate)
}

fn World.end_input(edit self) {
  @has_all_input = true
  @pool.end_input()
}

fn World.take_step(edit self, step: Step) {
  match step {
    :submit(is_poison) => @submit("question {@requests.size + 1}", is_poison)
    :recall => @recall("question {@requests.size + 1}", :ok)
    :submit_copy(common, is_poison) => @submit(common.line, is_poison)
    :recall_copy(common, fate) => @recall(common.line, fate)
    :act(slot, deed) => @act(Int(slot), deed)
    :act_twice(slot, first, second) => for deed in [first, second] { @act(Int(slot), deed) }
    :all_act(deed) => for slot in 0..@policy.helpers { @act(slot, deed) }
    :all_behave => for slot in 0..@policy.helpers { @act(slot, :behave) }
    :wait => @now += 40m
  }

  @follow_plan()
}

// Lets the helpers behave until every request has ended, or far longer than that should take.
fn World.calm_down(edit self) {
  for _ in 0..100 + 30 * @requests.size {
    @now += 1s
    @take_step(:all_behave)
  }

  expect @requests.all((_, request) => request.has_ended)
}

fn world(helpers: Small, depth: Small, strikes: Small, start_tries: Small) -> World {
  policy = Policy { helpers, depth, strikes, start_tries, timeout: 1h, start_timeout: 1h }
  var made = World { policy, pool: Pool.new(policy) }
  made.follow_plan()
  made
}

test "the rules hold whatever the helpers do" (
  sizes: (Small, Small, Small, Small),
  poisons: List<Bool>,
  steps: List<Step>,
  finish: Finish,
) {
  var trial = world(sizes.0, sizes.1, sizes.2, sizes.3)
  for is_poison in poisons { trial.take_step(:submit(is_poison)) }
  for step in steps { trial.take_step(step) }
  if finish is :stop { return trial.stop() }

  // A caller may be waiting for its answers before it sends more.
  if finish is :conversation { trial.calm_down() }
  trial.end_input()
  trial.calm_down()
  expect trial.pool.is_finished() and trial.processes.is_empty() and trial.failures.is_empty()
}

test "a run finishes even if the helpers never mend their ways" (
  sizes: (Small, Small, Small, Small),
  requests: Small,
  habit: List<Step>,
  gets_ready: Bool,
  has_repeats: Bool,
) {
  var trial = world(sizes.0, sizes.1, sizes.2, sizes.3)
  for _ in 0..requests { trial.take_step(:submit(false)) }
  if has_repeats {
    trial.take_step(:recall_copy(:plain, :harmful))
    for _ in 0..requests { trial.take_step(:submit_copy(:plain, false)) }
  }

  trial.end_input()
  steps =
    habit.filter(step => step is not :submit(_) | :recall | :submit_copy(_, _) | :recall_copy(_, _))
  for _ in 0..500 {
    if gets_ready { trial.take_step(:all_act(:get_ready)) }
    for step in steps.first_items(4) { trial.take_step(step) }

    // All that the pool can count on is that time passes, and that a helper can be killed.
    trial.take_step(:wait)
    for slot in trial.processes.keys() {
      if trial.processes[slot].is_stopping { trial.end_process(slot) }
    }

    trial.follow_plan()
    if trial.pool.is_finished() { break }
  }

  expect trial.pool.is_finished() and trial.requests.all((_, request) => request.has_ended)
}

// The helper's own number ends with a colon, so it gives none.
fn number_in(word: Str) -> Int? { word.trim_suffix(",").to_int() }

test "with sound helpers, exactly the poisonous requests go unanswered" (
  sizes: (Small, Small, Small, Small),
  poisons: List<Bool>,
) {
  var trial = world(sizes.0, sizes.1, sizes.2, sizes.3)
  for is_poison in poisons { trial.take_step(:submit(is_poison)) }
  trial.calm_down()
  expect trial.requests.all((_, request) => request.was_answered != request.is_poison)
  expect trial.useless_helpers == 0

  // Every crash is put down to a request, and every poisonous request is named once.
  expect trial.verdicts.all(verdict => verdict.contains(": the fault of request"))
  named = trial.verdicts.flat_map(verdict => verdict.words().filter_map(number_in))
  expect named.sorted() == trial.requests.keys().filter(number => poisons[number - 1])
}

test "with sound helpers and open input, only the poisonous copies of a line go unanswered" (
  sizes: (Small, Small, Small, Small),
  bursts: List<(Common, Bool, Small, Small)>,
) {
  var trial = world(sizes.0, sizes.1, sizes.2, sizes.3)
  trial.take_step(:recall_copy(:plain, :harmful))
  for (common, is_poison, copies, turns) in bursts {
    trial.take_step(:submit(false))
    for _ in 0..copies { trial.take_step(:submit_copy(common, is_poison)) }
    for _ in 0..turns { trial.take_step(:all_behave) }
  }

  trial.calm_down()
  expect trial.requests.all(
    (_, request) => request.is_recalled or request.was_answered != request.is_poison
  )
  expect trial.requests.all((_, request) => request.is_harmful == request.is_poison)
}

// A world whose helpers have each answered a request, and in which the plain line is harmful.
fn World.warm_up(edit self) {
  @take_step(:all_act(:get_ready))
  for _ in 0..@policy.helpers { @take_step(:submit(false)) }
  @take_step(:all_behave)
  @take_step(:recall_copy(:plain, :harmful))
}

// Has the slot's helper, which has read nothing yet, fail to start.
fn World.fail_start(edit self, slot: Slot, how: FailedStart) {
  if how is :never_read {
    @take_step(:act(slot, :get_ready))

    // Each helper is sent one of these, and the others answer.
    for _ in 0..@policy.helpers { @take_step(:submit(false)) }
  }

  @take_step(:act(slot, :vanish))
}

type Outage = repeat | request | others_behave | gets_ready | gets_ready_and_fails | fails | pause

test "repeats cost no other request a helper or a wait, while one slot's starts fail" (
  sizes: (Small, Small, Small),
  how: FailedStart,
  events: List<Outage>,
  is_batch: Bool,
) {
  var trial = world(3, sizes.0, sizes.1, sizes.2)
  trial.warm_up()
  trial.take_step(:act(:first, :crash))
  trial.fail_start(:first, how)
  for event in events {
    steps: List<Step> = match event {
      :repeat => [:submit_copy(:plain, true)]
      :request => [:submit(false)]
      :others_behave => [:act(:second, :behave), :act(:third, :behave)]
      :gets_ready => [:act(:first, :get_ready)]
      :gets_ready_and_fails => [:act(:first, :get_ready), :act(:first, :vanish)]
      :fails => [:act(:first, :vanish)]
      :pause => []
    }

    trial.now += 30s
    trial.follow_plan()
    for step in steps { trial.take_step(step) }
  }

  // Each request ends once the slot has recovered, without any more input.
  if is_batch { trial.end_input() }
  trial.calm_down()
}

// What each slot's helper is doing, in the order of the slots.
fn World.doings(self) -> List<Text> {
  List.filled_by(@policy.helpers, slot => {
    process = @processes.get(slot) else return "vacant"
    lines = process.unanswered.map(number => @requests[number].line.cut(' ').0)
    "ready {process.is_ready}, stopping {process.is_stopping}, owing {lines}"
  })
}

test "once its failed starts are over, a pool does just what one that had none would" (
  sizes: (Small, Small, Small, Small),
  failed: List<(Slot, FailedStart)>,
  bursts: List<(Small, Bool, List<Slot>)>,
) {
  var steady = world(sizes.0, sizes.1, sizes.2, sizes.3)
  var recovered = world(sizes.0, sizes.1, sizes.2, sizes.3)
  for (slot, how) in failed {
    recovered.fail_start(slot, how)
    recovered.now += 30s
    recovered.follow_plan()
  }

  recovered.calm_down()
  steady.warm_up()
  recovered.warm_up()
  for (copies, is_poison, actors) in bursts {
    repeats = List.filled(copies, Step.submit_copy(:plain, is_poison))
    for step in repeats + actors.map(slot => Step.act(slot, :behave)) {
      steady.take_step(step)
      recovered.take_step(step)
      expect recovered.doings() == steady.doings()
    }
  }
}
