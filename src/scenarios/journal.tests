// Refusing a journal, and picking up a run from one.
import server/scenarios {
  CommandResult, becomes_true, read_file, read_file_bytes, run_command, set_disk_fault,
  start_command, wait, write_file,
}
import ./tools { history, results, stop_after, with_helper }

const resumable = "-n 1 --depth 1 --strikes 1 --history /dev/null --journal journal helper"
const noisy_input = "aloud\ncrash aloud\n"

// Picks up a run of that input, which has to get all its results, and returns what the helpers
// said.
fn finish_noisy_run() -> Text {
  run = run_command(resumable, noisy_input)
  expect results(run.stdout) == "1 ok ALOUD, 2 failed harmful" and run.exit_code == 1
  expect read_file("harmful.txt") is some(saved) and saved.lines().has("crash aloud")
  run.stderr
}

// Runs a command that has to be refused, and leave the files as they were.
fn check_refused(arguments: Str, message: Str) {
  names = ["journal", "history.log", "harmful.txt"].filter(name => read_file(name) is not none)
  before = names.map(name => read_file(name))
  expect run_command(arguments, input: "a\n")
    == CommandResult { exit_code: 2, stderr: "warmpool: {message}\n" }
  expect names.map(name => read_file(name)) == before
}

test "the journal needs a file of its own" with scenarios {
  with_helper(() => {
    if each(true, false) { _ = run_command("--journal journal helper", input: "a\n") }
    options = each(
      "journal --harmful ./journal",
      "journal --history ./journal",
      "history.log",
      ".",
      "/dev/null",
    )
    check_refused("--journal {options} helper", "the journal needs a file of its own")
  })
}

test "a journal is for the helper that it was made with, whatever the pool's options"
    with scenarios {
  with_helper(() => {
    expect run_command("--journal journal helper a b").exit_code == 0
    for command in ["silent a b", "helper", "helper a b other", "helper 'a b'", "helper a b ''"] {
      check_refused("--journal journal {command}", "the journal is for another helper")
    }

    expect run_command("-n 2 --warm-up ping --journal ./journal helper a b").exit_code == 0
  })
}

test "a file of results isn't a journal" with scenarios {
  with_helper(() => {
    write_file("journal", each("1\tok\ta one\n2\tfailed\tharmful\n", "1", "\n"))
    check_refused("--journal journal helper", "the journal is damaged, or isn't one")
  })
}

test "a journal is in use until its run ends or is killed" with scenarios {
  with_helper(() => {
    process = start_command("--journal journal helper")
    wait(3s)
    check_refused("--journal journal helper", "the journal is in use")
    if each(true, false) { process.signal(:kill) } else { process.close_input() }
    expect process.wait_for_exit(5s) is not none
    expect run_command("--journal journal helper").exit_code == 0
  })
}

test "a run that's refused for another reason doesn't begin or mend its journal" with scenarios {
  with_helper(() => {
    write_file("journal", each("", "%warm"))
    check_refused(
      "--journal journal --history harmful.txt helper",
      "the history can't go in the file of harmful requests",
    )
  })
}

test "a journal that can't be written stops the run, and each request gets its result"
    with scenarios {
  with_helper(() => {
    process = start_command("-n 1 --depth 1 --journal journal --history /dev/null helper")
    wait(1s)
    set_disk_fault(:full)
    process.type_text("a\nslow\n")
    expect process.wait_for_exit(1m) == 3
    expect results(process.stdout()) == "1 ok A, 2 failed interrupted"
    expect process.stderr() == "warmpool: \"journal\": the disk is full\n"
  })
}

test "a stopped run is picked up where it stopped" with scenarios {
  with_helper(() => {
    (command, input) = ("-n 1 --depth 1 --journal journal helper", "aloud\nslow\naloud\n")
    expect results(stop_after(2500ms, :term, command, input).stdout())
      == "1 ok ALOUD, 2 failed interrupted, 3 failed interrupted"
    expect not history().contains("recalled")

    stdout = "1\tok\tALOUD\n2\tok\tSLOW\n3\tok\tALOUD\n"
    expect run_command(command, input) == CommandResult { stdout, stderr: "serving 3\n" }
    expect history().ends_with("\n1 request recalled from the journal")

    // Other input makes it forget nothing, and a last line needs no newline to be recalled.
    expect run_command(command, "b\naloud\n")
      == CommandResult { stdout: "1\tok\tB\n2\tok\tALOUD\n", stderr: "serving 2\n" }
    expect run_command(command, input.trim()) == CommandResult { stdout }
    expect history().ends_with("\n3 requests recalled from the journal")
  })
}

test "a recall waits for no helper, and a stopped run's last line stays last" with scenarios {
  with_helper(() => {
    _ = run_command("--history /dev/null --journal journal helper", "a\ncrash\nc\n")
    process = start_command("-n 1 --journal journal helper")
    process.type_text("new\ncrash\nc\n")
    expect becomes_true(100ms, () => process.stdout() == "2\tfailed\tharmful\n3\tok\tC\n")
    process.signal(:term)
    expect process.wait_for_exit(5s) == 143 and read_file("harmful.txt") == "crash\n"
    expect history() == """
      a run began
      helper 1 started
      request 2 is harmful: recalled from the journal
      helper 1 was stopped with the run before it was ready
      2 requests recalled from the journal
      the run was stopped by signal 15; 1 request interrupted
      """
  })
}

test "a request whose result can't be read from the journal goes to no helper" with scenarios {
  with_helper(() => {
    _ = run_command("-n 1 --journal journal helper", "aloud\nb\n")
    process = start_command("-n 1 --journal journal helper")
    wait(3s)
    scenarios.main_host().edit_disk(disk => {
      disk.files["journal"] = disk.files["journal"].replace("ALOUD", "QUIET")
    })

    process.type_text("aloud\nb\n")
    expect process.wait_for_exit(5s) == 3
    expect results(process.stdout()) == "1 failed interrupted, 2 ok B"
    expect process.stderr().starts_with("warmpool: \"journal\": ")
    expect history().contains("\nhelper 1 was stopped with the run after 0 answers\n")
  })
}

test "wherever a run is killed, what it printed is recalled, and what's harmful gets saved"
    with scenarios {
  with_helper(() => {
    killed = simulate(only: [:crash], () => run_command(resumable, noisy_input))
    said = finish_noisy_run()
    if killed.stdout.contains("1\tok") { expect not said.contains("serving") }
    if killed.stdout.contains("harmful") { expect not said.contains("crashing") }
  })
}

test "whatever else fails, just the results that were cut from the journal are run again"
    with scenarios {
  with_helper(() => {
    _ = simulate(() => run_command(resumable, noisy_input))
    left = (read_file_bytes("journal") else []).utf8_lossy()
    whole_lines = left.cut_last('\n').0

    // A torn write leaves zeros. Short of the last line, they look like any other damage.
    if whole_lines.bytes.has(0) {
      return check_refused(resumable, "the journal is damaged, or isn't one")
    }

    said = finish_noisy_run()
    expect said.contains("serving") != whole_lines.contains("\tALOUD\t")
    expect said.contains("crashing") != whole_lines.contains("\tcrash aloud\t")
  })
}

test "a harmful request that's retried keeps its result until it gets a new one" with scenarios {
  with_helper(() => {
    for (options, printed) in [
      ("--timeout 500ms", "2 failed harmful"),
      ("--retry-harmful --start-timeout 1s", "2 failed no_helper"),
      ("", "2 failed harmful"),
      ("--retry-harmful --timeout 500ms", "2 failed harmful"),
      ("--retry-harmful", "2 ok SLOW"),
      ("--start-timeout 1s", "2 ok SLOW"),
    ] {
      run = run_command("-n 1 --journal journal {options} helper", "a\nslow\n")
      expect results(run.stdout) == "1 ok A, {printed}"
      expect run.exit_code == if printed.contains("failed") { 1 } else { 0 }
      expect read_file("harmful.txt") == "slow\n"
    }
  })
}
