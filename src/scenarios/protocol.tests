// Requests, replies and the warm-up, and what becomes of a request when a helper misbehaves.
import server/scenarios { CommandResult, becomes_true, read_file, run_command, start_command }
import ./tools { results, with_helper }

test "each line is a request, even a blank one or one with no newline" with scenarios {
  with_helper(() => {
    expect run_command("-n 1 helper", input: "a b\n\nc")
      == CommandResult { stdout: "1\tok\tA B\n2\tok\t\n3\tok\tC\n" }
    expect run_command("helper") == CommandResult {}
  })
}

test "a request that always fails is harmful, and its neighbors are answered" with scenarios {
  with_helper(() => {
    poison = each("crash", "hang", "stray", "half")
    run = run_command("-n 2 --timeout 1s helper", input: "a\nb\n{poison}\nc\nd\ne\n")
    expect results(run.stdout) == "1 ok A, 2 ok B, 3 failed harmful, 4 ok C, 5 ok D, 6 ok E"
    expect run.exit_code == 1 and read_file("harmful.txt") == "{poison}\n"
  })
}

test "a request that's answered twice is printed once" with scenarios {
  with_helper(() => {
    run = run_command("-n 1 helper", input: "twice\na\n")
    expect results(run.stdout) == "1 ok TWICE, 2 ok A" and run.exit_code == 0
    expect Exec.calls.size == 2
  })
}

test "a request may be larger than a pipe" with scenarios {
  with_helper(() => {
    run = run_command("-n 1 helper", input: "{"a".repeat(200_000)}\nb\n")
    expect run.stdout == "1\tok\t{"A".repeat(200_000)}\n2\tok\tB\n"
  })
}

// A simulated child takes in its input whether it reads or not, so test/run.sh has the helpers that
// say they're ready and then read nothing.
test "no request is blamed for a helper that can't start" with scenarios {
  with_helper(() => {
    name = each("fails-to-start", "never-ready", "prints-a-banner")
    run = run_command("-n 2 --start-timeout 3s {name}", input: "a\nb\n")
    expect results(run.stdout) == "1 failed no_helper, 2 failed no_helper" and run.exit_code == 1
  })
}

test "an answer is printed while the input is still open" with scenarios {
  with_helper(() => {
    process = start_command("helper")
    process.type_text("a\n")
    expect becomes_true(3s, () => process.stdout() == "1\tok\tA\n")

    // The helpers are warm now.
    process.type_text("b\n")
    expect becomes_true(100ms, () => process.stdout().ends_with("2\tok\tB\n"))
    process.close_input()
    expect process.wait_for_exit(3s) == 0 and Exec.calls.size == 4
  })
}

test "a warm-up stands in for the ready line, and its answer isn't printed" with scenarios {
  with_helper(() => {
    run = run_command("-n 1 --warm-up ping {each("silent", "helper")}", input: "a\ncrash\n")
    expect results(run.stdout) == "1 ok A, 2 failed harmful"
  })
}

test "a warm-up shows up a helper that dies of any request" with scenarios {
  with_helper(() => {
    run = run_command("--warm-up ping answers-nothing", input: "a\n")
    expect results(run.stdout) == "1 failed no_helper" and read_file("harmful.txt") == ""
  })
}
