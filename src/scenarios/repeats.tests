// Copies of a line that has been found harmful.
import server/scenarios { read_file, run_command }
import ./tools { history, results, with_helper }

test "the history tells of a repeat's one try, and its neighbors aren't retried" with scenarios {
  with_helper(() => {
    run = run_command("-n 1 --depth 2 --strikes 1 helper", input: "crash\na\nb\ncrash\nc\n")
    expect results(run.stdout) == "1 failed harmful, 2 ok A, 3 ok B, 4 failed harmful, 5 ok C"
    expect read_file("harmful.txt") == "crash\ncrash\n"
    expect history().cut_text("the fault of request 1\n").1 == """
      helper 3 was retired after 2 answers
      helper 4 started in place of 3
      helper 4 exited with code 1 after 0 answers; request 4 failed alone
      helper 5 started in place of 4
      request 4 is harmful: it failed alone on helper 4, and repeats a harmful request
      helper 5 was retired after 1 answer
      """
  })
}

test "a repeat isn't blamed for a helper that's worn out" with scenarios {
  with_helper(() => {
    command = "-n 1 --journal journal wears-out"
    expect run_command("--timeout 500ms {command}", "slow\n").stdout == "1\tfailed\tharmful\n"
    expect results(run_command(command, "slow\na\nb\nslow\n").stdout)
      == "1 failed harmful, 2 ok A, 3 ok B, 4 ok SLOW"
  })
}
