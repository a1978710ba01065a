// warmpool [OPTION...] HELPER [ARGUMENT...] < requests > results
import cli
import error
import exec
import io
import sockets
import ./pool { Count, HelperCount, Policy, TimeLimit }
import ./processes
import ./reporter { Reporter }
import ./runner

// After a signal, how long the last results may wait for a reader.
const time_to_stop = 30s

// Keeps copies of a helper running, and has them answer the lines of standard input.
data Options {
  helpers: HelperCount = 4,        // how many copies to keep running
  depth: Count = 4,                // how many requests may be outstanding on each
  timeout: TimeLimit = 30s,        // how long a helper may take over one request
  start_timeout: TimeLimit = 60s,  // how long a helper may take to get ready
  start_tries: Count = 3,          // how many failed starts in a row it takes to give up
  strikes: Count = 2,              // how many times a request has to fail alone to be harmful
  harmful: cli.File?,              // where to add the harmful requests (default harmful.txt)
  helper: cli.Setting,
  arguments: cli.Rest,
}

Options is cli.Cli {
  helpers as "-n --helpers", helper as "HELPER", arguments as "ARGUMENT"
}

fn Options.policy(self) -> Policy {
  Policy {
    helpers: @helpers,
    depth: @depth,
    strikes: @strikes,
    timeout: @timeout,
    start_timeout: @start_timeout,
    start_tries: @start_tries,
  }
}

fn open_reporter(options: Options) -> Reporter {
  harmful_file: Path = if options.harmful is some(file) { file.path() } else { "harmful.txt" }

  // Each harmful request would be read again as soon as it was added, without end.
  if is_standard_input(harmful_file) {
    fail error.other("the input is the file of harmful requests, so name another with --harmful")
  }

  Reporter.open(harmful_file)
}

fn is_standard_input(path: Path) -> Bool {
  Stdin.stat_file() is :ok(input) and io.stat(path) is some(file) and file.is_same_file(input)
}

fn main() -> u8 {
  options = cli.read<Options>("warmpool") catch e { return cli.report(e) }
  command = processes.helper_command(options.helper.setting(), options.arguments.texts())
  exec.check_exists(command) catch e {
    return io.report(2, "warmpool: can't run {options.helper.text()}: {e}")
  }

  var reporter = open_reporter(options) catch e { return io.report(2, "warmpool: {e}") }
  (_, received) = sockets.until_signal([:int, :term, :hup], time_to_stop, () => {
    runner.run(options.policy(), command, edit reporter)
  })

  if received is some(signal) { Signals.exit_with_signal(signal) }
  if reporter.trouble is some(e) { return io.report(3, "warmpool: {e}") }
  if reporter.failure_count == 0 { 0 } else { 1 }
}
