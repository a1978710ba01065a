// warmpool [OPTION...] HELPER [ARGUMENT...] < requests > results
import cli
import io
import sockets
import system
import ./helper_time { TimeLimit }
import ./ledger
import ./policy { Count, HelperCount, Policy }
import ./pool
import ./processes { Recipe }
import ./refusals { Paths }
import ./relay { Logs, Relay }
import ./reporter { Reporter }
import ./runner

// A request is only answered by a reply that the pool hears, and only blamed for a helper's end.
claim never uses ledger.Ledger.answer except [pool.Pool.hear]
claim never uses ledger.Ledger.add_strike except [pool.Pool.bury]

// No request gets into the pool without being looked up in any journal.
claim never uses pool.Pool.submit except [runner.Runner.accept]

// The rules on `wait_and_listen` hold for the whole program.
claim never uses pool.Pool.hear except [runner.Runner.wait_and_listen]
claim never uses pool.Pool.bury except [runner.Runner.wait_and_listen]

// After a signal, how long the last results may wait for a reader.
const time_to_stop = 30s

// Keeps copies of a helper running, and has them answer the lines of standard input.
data Options {
  helpers: HelperCount = 4,        // how many copies to keep running
  depth: Count = 4,                // how many requests may be outstanding on each
  timeout: TimeLimit = 30s,        // how long a helper may take over one request
  start_timeout: TimeLimit = 60s,  // how long a helper may take to get ready
  start_tries: Count = 3,          // how many failed starts in a row it takes to give up
  strikes: Count = 2,              // how many times a request has to fail alone to be harmful
  max_reply: Megabytes = 256,      // the longest line that a helper may send, in MiB
  warm_up: Line?,                  // a harmless request, whose answer shows that a helper is ready
  harmful: cli.File?,              // where to add the harmful requests (default harmful.txt)
  history: cli.File?,              // where to add the history of replacements (default history.log)
  journal: cli.File?,              // where to remember results, for a later run to recall
  retry_harmful: Bool,             // run the requests that the journal calls harmful again
  helper: cli.Setting,
  arguments: cli.Rest,
} where not retry_harmful or journal is not none, "--retry-harmful needs --journal"

type Megabytes = Int where 1 <= it <= 1 << 30
type Line = Text where not it.contains("\n"), "has to be one line"

Options is cli.Cli {
  helpers as "-n --helpers", max_reply as "--max-reply MIB"
  warm_up as "--warm-up REQUEST", helper as "HELPER", arguments as "ARGUMENT"
}

fn Options.policy(self) -> Policy {
  Policy {
    helpers: @helpers,
    depth: @depth,
    strikes: @strikes,
    timeout: @timeout,
    start_timeout: @start_timeout,
    start_tries: @start_tries,
  }
}

fn Options.paths(self) -> Paths {
  Paths {
    harmful: if @harmful is some(file) { file.path() } else { "harmful.txt" },
    history: if @history is some(file) { file.path() } else { "history.log" },
    journal: @journal.map(file => file.path()),
  }
}

fn Options.helper_words(self) -> List<Text> { ["{@helper.text()}"] + @arguments.texts() }

fn main() -> u8 {
  // The run is held to the limits that the command line gave.
  claim before runner.run(policy, _, _) {
    any cli.read<Options>(_, _, _, _, _) returned asked {
      policy.helpers == asked.helpers
        and policy.depth == asked.depth
        and policy.strikes == asked.strikes
        and policy.timeout == asked.timeout
        and policy.start_timeout == asked.start_timeout
        and policy.start_tries == asked.start_tries
    }
  }

  claim before Relay.open(limit) {
    any cli.read<Options>(_, _, _, _, _) returned asked {
      limit <= asked.timeout and limit <= asked.start_timeout
    }
  }

  options = cli.read<Options>("warmpool") catch e { return cli.report(e) }
  command = processes.helper_command(options.helper.setting(), options.arguments.texts())
  refusals.check_names(options.paths(), options.helper.setting(), command) catch e {
    return io.report(2, "warmpool: {e}")
  }

  recipe = Recipe {
    command,
    warm_up: options.warm_up.map(text => system.raw_name_bytes(text)),
    max_line_bytes: options.max_reply << 20,
  }

  shortest_limit = min(options.timeout, options.start_timeout)
  with Logs = Relay.open(shortest_limit) { run_and_report(options, recipe) }
}

// Returns the exit code.
fn run_and_report(options: Options, recipe: Recipe) -> u8 {
  // Signals are caught from before the history says that a run began.
  (opened, received) = sockets.until_signal([:int, :term, :hup, :quit, :xcpu], time_to_stop, () => {
    files = refusals.open_files(options.paths(), options.helper_words())
    var reporter = Reporter.begin(files, options.retry_harmful)
    relay.keep_flowing(() => runner.run(options.policy(), recipe, edit reporter))
    reporter
  }) catch e {
    return io.report(2, "warmpool: {e}")
  }

  var reporter = opened

  // This only takes effect once main returns, or its time to stop runs out.
  if received is some(signal) { Signals.exit_with_signal(signal) }
  reporter.finish(received)
  is_log_flowing = relay.finish()
  if reporter.tally.has_trouble() { return 3 }

  // With 0, the runtime would take a write that the signal cut short for lost output.
  if reporter.tally.failure_count == 0 { return received?.exit_code() else 0 }

  // A message that nobody reads would only hold up the stop.
  if not is_log_flowing { return 1 }
  failures = reporter.tally.failure_count.with_noun("request", "requests")
  hint: LogLine = if reporter.history_file.is_kept { ", and the history says why" } else { "" }
  io.report(1, "warmpool: {system.unquoted_line(failures)} failed{hint}")
}
