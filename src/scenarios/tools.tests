// The tests in this folder run the real main on a simulated machine. This is what they share.
import unix
import server/scenarios { CommandResult, HostProcess, read_file, start_command, wait }
import ../main
import ./fake_helper

pub type Few = Int where 1 <= it <= 3

pub fn with_helper(scene: fn()) {
  scenarios.run(main.main, autostart: false, other_programs: fake_helper.run, scene)
}

// The results in order, with spaces for tabs, as in "1 ok A, 2 failed harmful".
pub fn results(stdout: Str) -> Text { stdout.replace("\t", " ").lines().sorted().join(", ") }

// The history's lines, without their times.
pub fn history() -> Text {
  saved = read_file("history.log") else panic("each run writes a history")
  saved.lines().filter_map(line => line.cut(' ').1).join("\n")
}

// Sends the signal once the pool has had the input for that long, and waits for it to end.
pub fn stop_after(
  time: Duration,
  signal: unix.SignalKind,
  arguments: Str,
  input: Str,
) -> HostProcess {
  process = start_command(arguments)
  process.type_text(input)
  wait(time)
  process.signal(signal)
  expect process.wait_for_exit(5s) == 128 + signal.number
  process
}

// The requests that a helper's last line says it left unanswered.
fn requests_named(line: Str) -> List<Int> {
  unanswered = line.cut(';').1 else return []
  unanswered.words().filter_map(word => word.trim_suffix(",").to_int())
}

// Each helper that starts is shown ending once, and has a verdict just if it failed outside a
// trial.
fn check_helpers(lines: [Str]) {
  var running = Set<Int>(), suspects = Set<Int>(), unjudged = Set<Int>()
  for line in lines {
    match line.replace(":", "").words().list() {
      ["helper", digits, deed, ..] => {
        serial = digits.to_int() else panic("a helper has a number")
        if deed == "started" {
          expect running.add(serial)
          continue
        }

        expect running.swap_remove(serial)
        owed = requests_named(line)
        is_blameless = line.contains("was retired") or line.contains("was stopped with the run")
        if not is_blameless and not owed.any(number => suspects.has(number)) {
          unjudged.add(serial)
        }

        suspects.extend(owed)
      }
      ["verdict", "on", "helper", digits, ..] => {
        expect digits.to_int() is some(serial) and unjudged.swap_remove(serial)
      }
      else => {}
    }
  }

  expect running.is_empty() and unjudged.is_empty()
}

// The history has to agree with what the user saw of the run.
pub fn check_history(run: CommandResult) {
  told = history()
  lines = told.lines()
  check_helpers(lines)
  expect told.count("the run was stopped") == if run.exit_code is 0 | 1 { 0 } else { 1 }
  if run.exit_code is 0 | 1 { return }

  first_error = run.stderr.cut('\n').0.trim_prefix("warmpool: ")
  cause = if run.exit_code == 3 {
    "an error ({first_error})"
  } else {
    "signal {run.exit_code - 128}"
  }

  some(last) = lines.last() else panic("a run began")
  expect last.starts_with("the run was stopped by {cause}; ")
  if not run.stderr.contains("standard output") {
    count = run.stdout.count("\tfailed\tinterrupted\n")
    expect last.ends_with("; {count} {if count == 1 { "request" } else { "requests" }} interrupted")
  }
}
