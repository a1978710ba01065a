// The event loop, which joins the input, the pool, the processes and the output.
import io
import tasks
import ./helper_time { Activity, Stopwatch, tick }
import ./journal { Journal }
import ./policy { Policy }
import ./pool { Pool }
import ./processes { News, Processes, Recipe }
import ./protocol { Lines }
import ./relay { Logs }
import ./reporter { Reporter }

// How long after a helper's death the signal that caused it may still be on its way to the pool.
const signal_lag = 10ms

type Runner { pool: Pool, processes: Processes, input: Lines = Lines.new(), watch: Stopwatch }

// Serves the requests on standard input until they're over, the task is canceled or something
// can't be read or written. However it stops, the end of each request that it has read, and of each
// helper that it has started, is reported.
pub fn run(policy: Policy, recipe: Recipe, edit reporter: Reporter) {
  claim before Pool.new(given) { given == policy }

  // The pool is always closed, and all the endings that it hands out are reported.
  claim Pool.close called
  claim after Pool.close(_) returned endings { Reporter.report(_, endings) called }
  claim after Pool.take_endings(_) returned endings { Reporter.report(_, endings) called }

  // The processes are only told what the pool has just decided.
  claim before Processes.obey(_, orders, _) { last Pool.plan(_, _) returned orders }

  // A request that the journal may have is never sent just because the journal couldn't be read.
  claim before Processes.obey(_, _, _) { Journal.find never failed }

  var runner = Runner {
    pool: Pool.new(policy),
    processes: Processes.new(recipe),
    watch: Stopwatch.new(Logs.time()),
  }

  runner.serve(edit reporter) catch e { reporter.tally.note_trouble(e) }
  for stopped in runner.pool.helpers() { reporter.history.note_stopped(stopped) }
  reporter.report((take runner.pool).close())
  runner.processes.stop_all()
}

fn Runner.serve(edit self, edit reporter: Reporter) {
  // A request whose result couldn't be read from the journal mustn't be planned for.
  while not has_signal_come() and not reporter.tally.has_trouble() {
    invariant Journal.find never failed or reporter.tally.has_trouble()

    planned_at = @watch.elapsed
    orders = @pool.plan(planned_at)
    @processes.obey(orders, planned_at)
    @processes.stop_lingering_helpers(planned_at)
    for order in orders {
      if order is :start(slot, serial) { reporter.history.note_start(slot, serial) }
    }

    @end_lap(:giving_orders)
    @pool.note_sent(planned_at, @watch.elapsed)
    reporter.report(@pool.take_endings())
    @end_lap(:reporting)
    if @pool.is_finished() or reporter.tally.has_trouble() { return }
    @wait_and_listen(edit reporter)
  }
}

// Tells the stopwatch what the time since its last lap was spent on.
fn Runner.end_lap(edit self, activity: Activity) { @watch.lap(activity, Logs.time()) }

fn Runner.wait_and_listen(edit self, edit reporter: Reporter) {
  // A helper's end is only held against it, or against a request, if the run isn't being stopped.
  claim before Pool.bury(_, _, _, _) { last has_signal_come returned false }

  // The pool hears only what the processes found: which helper is gone, and whether it had read.
  claim before Pool.bury(_, slot, has_read, _) {
    any Processes.take_news(_) returned found {
      any news in found {
        news is :gone(found_slot, _, was_read) and found_slot == slot and was_read == has_read
      }
    }
  }

  claim before Pool.hear(_, slot, message, _) {
    any Processes.take_news(_) returned found { found.has(:message(slot, message)) }
  }

  claim if Journal.find failed _ { reporter.tally.has_trouble() }

  wants_input = @pool.wants_input()
  (_, input) =
    tasks.race(() => @processes.wait(), () => tasks.limit_waits(tick, () => read_if(wants_input)))

  @end_lap(:listening)
  now = @watch.elapsed
  all_news = @processes.take_news()

  // What a helper logged comes out ahead of what's reported of it.
  if not all_news.is_empty() { Logs.pass_on() }
  if all_news.any(news => @is_failure(news)) {
    _ = tasks.sleep(signal_lag)
    @end_lap(:awaiting_signal)
  }

  for news in take all_news {
    match news {
      :message(slot, message) => @pool.hear(slot, message, now)
      // The signal may have been sent to the helper too, so it counts as stopped with the run.
      :gone(_, _, _) if has_signal_come() => {}
      :gone(slot, status, has_read) =>
        reporter.history.note_end(@pool.bury(slot, has_read, now), status)
    }
  }

  if input is some(read) { @accept_input(read, edit reporter) }
}

// That includes a dismissed helper's end, since a signal may be why it printed something wrong.
fn Runner.is_failure(self, news: News) -> Bool {
  news is :gone(slot, _, _) and not @pool.has_retired(slot)
}

fn has_signal_come() -> Bool { tasks.is_canceled() }

fn read_if(is_wanted: Bool) -> Stdin.read? {
  if is_wanted { return Stdin.read(1 << 16) }
  _ = tasks.sleep(forever)
  none
}

fn Runner.accept_input(edit self, read: Stdin.read, edit reporter: Reporter) {
  claim if Journal.find failed _ { reporter.tally.has_trouble() }

  match read {
    :ok(chunk) => for request in take @input.add(chunk) {
      invariant Journal.find never failed or reporter.tally.has_trouble()

      @accept(request, edit reporter)
    }
    :closed => {
      if not @input.unfinished.is_empty() { @accept(@input.unfinished, edit reporter) }
      @pool.end_input()
    }
    :timed_out | :canceled => {}
    :failed(reason) => fail io.Error { path: "standard input", reason }
    :malformed => fail io.Error { path: "standard input", reason: :other }
  }

  if reporter.recall.has_journal() { @end_lap(:reading_journal) }
}

fn Runner.accept(edit self, take request: List<u8>, edit reporter: Reporter) {
  // Only `--retry-harmful` queues a request that the journal has, and never one that was answered.
  claim before Pool.submit(pool, queued) {
    not (old reporter).recall.has_journal()
      or Journal.find failed _
      or any Journal.find(_, number, sought) returned found {
        number == pool.next_number()
          and sought == queued
          and if found is some(memory) {
            memory.fate is not :ok and old reporter.recall.retries_harmful
          }
      }
  }

  claim before Pool.recall(pool, recalled, fate) {
    any Journal.find(_, number, sought) returned some(memory) {
      number == pool.next_number() and sought == recalled and memory.fate == fate
    }
  }

  match reporter.recall.look_up(@pool.next_number(), request, edit reporter.tally) {
    some(fate) => @pool.recall(request, fate)
    none => @pool.submit(request)
  }
}
