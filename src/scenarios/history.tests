// What the history says of helpers that fail, and where it's kept.
import server/scenarios { read_file, run_command }
import ./tools { history, results, with_helper }

table Fault | arguments: Str    | request: Str | told: Str {
  hang      | "helper"          | "hang"       | "helper 1 hung after 0 answers; it owed request 1"
  twice     | "helper"          | "twice"      | "helper 1 sent the unknown or repeated number 1 after 1 answer"
  slow      | "never-ready"     | "a"          | "helper 1 ran out of time before it was ready"
  banner    | "prints-a-banner" | "a"          | "helper 1 broke the protocol before it was ready"
}

test "the history tells of each replacement" with scenarios {
  with_helper(() => {
    expect run_command("-n 1 helper", input: "a\ncrash\nb\n").stderr
      == "warmpool: 1 request failed, and the history says why\n"
    expect history() == """
      a run began
      helper 1 started
      helper 1 exited with code 1 after 1 answer; it owed requests 2, 3
      helper 2 started in place of 1
      helper 2 exited with code 1 after 0 answers; request 2 failed alone
      helper 3 started in place of 2
      request 3 was answered alone
      helper 3 was retired after 1 answer
      helper 4 started in place of 3
      helper 4 exited with code 1 after 0 answers; request 2 failed alone
      request 2 is harmful: it failed alone on helpers 2, 4
      verdict on helper 1: the fault of request 2
      """
  })
}

test "a crash that no request repeats is the helper's fault" with scenarios {
  with_helper(() => {
    run = run_command("-n 1 wears-out", input: "a\nb\nc\nd\n")
    expect results(run.stdout) == "1 ok A, 2 ok B, 3 ok C, 4 ok D" and run.exit_code == 0
    expect history().lines().filter(line => line.starts_with("verdict"))
      == ["verdict on helper 1: its own fault"]
    expect read_file("harmful.txt") == ""
  })
}

test "the history says why a helper was dismissed" with scenarios {
  with_helper(() => {
    fault = each(Fault.all)
    _ = run_command("-n 1 --timeout 1s --start-timeout 3s {fault.arguments}", "{fault.request}\n")
    expect history().lines()[2] == fault.told
  })
}

test "a history that's thrown away isn't said to tell anything" with scenarios {
  with_helper(() => {
    expect run_command("-n 1 --history /dev/null helper", input: "crash\n").stderr
      == "warmpool: 1 request failed\n"
  })
}
