// The command line, and the counts that it sets.
import server/scenarios { CommandResult, run_command }
import ./tools { history, with_helper }

test "a wrong command line exits with 2" with scenarios {
  with_helper(() => {
    expect run_command(
      each(
        "",
        "-n 0 helper",
        "--strikes 0 helper",
        "--warm-up 'a\nb' helper",
        "--timeout 0s helper",
        "--retry-harmful helper",
      )
    ).exit_code == 2
    Exec.only_scripts = true
    expect run_command("helper") == CommandResult {
      exit_code: 2,
      stderr: "warmpool: can't run helper: no such file or folder\n",
    }
  })
}

test "a request is harmful after exactly as many lone failures as were asked for" with scenarios {
  with_helper(() => {
    (option, witnesses) =
      each(("--strikes 1", "helper 2"), ("", "helpers 2, 3"), ("--strikes 3", "helpers 2, 3, 4"))
    expect run_command("-n 1 {option} helper", input: "crash\n").stdout == "1\tfailed\tharmful\n"
    expect history().contains("\nrequest 1 is harmful: it failed alone on {witnesses}\n")
  })
}

test "a request is given up after exactly as many failed starts as were asked for" with scenarios {
  with_helper(() => {
    (option, tries) = each(("--start-tries 1", 1), ("", 3), ("--start-tries 5", 5))
    run = run_command("-n 1 {option} fails-to-start", input: "a\n")
    expect run.stdout == "1\tfailed\tno_helper\n" and Exec.calls.size == tries
  })
}

test "a helper gets as many requests at once as were asked for" with scenarios {
  with_helper(() => {
    (option, owed) = each(
      ("--depth 1", "request 1"),
      ("", "requests 1, 2, 3, 4"),
      ("--depth {Int.max_value()}", "requests 1, 2, 3, 4, 5"),
    )

    _ = run_command("-n 1 {option} helper", input: "crash\nb\nc\nd\ne\n")
    expect history().lines()[2] == "helper 1 exited with code 1 after 0 answers; it owed {owed}"
  })
}
