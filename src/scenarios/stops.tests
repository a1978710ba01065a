// Runs that a signal or an error cuts short.
import sim
import unix
import server/scenarios { CommandResult, read_file, set_disk_fault, start_command, wait }
import ./tools { Few, check_history, history, results, stop_after, with_helper }

table Request | is_poison: Bool {
  fine        | false
  slow        | false
  twice       | false
  crash       | true
  hang        | true
  stray       | true
}

type Mishap = term | int | hup | reader_leaves | input_ends
type Tenths = Int where 0 <= it <= 60

test "a signal ends each unanswered request as interrupted" with scenarios {
  with_helper(() => {
    process = start_command("-n 1 --depth 2 helper")
    process.type_text("a\nhang\nsent\nqueued\n")
    wait(5s)
    signal: unix.SignalKind = each(:int, :term, :hup, :quit, :xcpu)
    process.signal(signal)
    expect process.wait_for_exit(5s) == 128 + signal.number
    expect results(process.stdout())
      == "1 ok A, 2 failed interrupted, 3 failed interrupted, 4 failed interrupted"
  })
}

test "half a line that a signal cuts off is no request" with scenarios {
  with_helper(() => {
    expect stop_after(5s, :term, "-n 1 helper", "a\nhal").stdout() == "1\tok\tA\n"
  })
}

test "a reader that goes away ends the run" with scenarios {
  with_helper(() => {
    process = start_command("helper")
    process.close_output()
    process.type_text("a\n")
    expect process.wait_for_exit(10s) == 3
  })
}

test "the history tells of the signal, and of what each helper owed" with scenarios {
  with_helper(() => {
    process = stop_after(5s, :term, "-n 1 helper", "a\nhang\nc\n")
    expect process.stderr() == "warmpool: 2 requests failed, and the history says why\n"
    expect history() == """
      a run began
      helper 1 started
      helper 1 was stopped with the run after 1 answer; it owed requests 2, 3
      the run was stopped by signal 15; 2 requests interrupted
      """
  })
}

test "a helper may be stopped before it's ready" with scenarios {
  with_helper(() => {
    _ = stop_after(1s, :hup, "-n 1 helper", "a\n")
    expect history() == """
      a run began
      helper 1 started
      helper 1 was stopped with the run before it was ready
      the run was stopped by signal 1; 1 request interrupted
      """
  })
}

test "a stop doesn't hide the failure of a helper that's slow to die" with scenarios {
  with_helper(() => {
    _ = stop_after(2500ms, :term, "-n 1 slow-to-die", "stray\nb\n")
    expect history() == """
      a run began
      helper 1 started
      helper 1 sent the unknown or repeated number 999 after 0 answers; it owed requests 1, 2
      request 1 couldn't be retried
      request 2 couldn't be retried
      verdict on helper 1: undecided
      the run was stopped by signal 15; 2 requests interrupted
      """
  })
}

test "a stop is no strike against a request that's on trial" with scenarios {
  with_helper(() => {
    // The second helper gets the request at about 8 s, and is dismissed 3 s later.
    (time, how) = each((9500ms, "was stopped with the run"), (11800ms, "hung"))
    process = stop_after(time, :int, "-n 1 --strikes 1 --timeout 3s slow-to-die", "hang\n")
    expect process.stdout() == "1\tfailed\tinterrupted\n" and read_file("harmful.txt") == ""
    expect history() == """
      a run began
      helper 1 started
      helper 1 hung after 0 answers; it owed request 1
      helper 2 started in place of 1
      helper 2 {how} after 0 answers; it owed request 1
      request 1 couldn't be retried
      verdict on helper 1: undecided
      the run was stopped by signal 2; 1 request interrupted
      """
  })
}

test "a death is put down to a signal that comes within 10 ms, and not to a later one"
    with scenarios {
  sim.set_max_delay(0ms)
  with_helper(() => {
    // A helper that prints something as the signal ends it is dismissed before it's gone.
    request = each("crash aloud", "say goodbye")
    (lag, result, saved) = each((9ms, "interrupted", ""), (11ms, "harmful", "{request}\n"))
    process = start_command("-n 1 --strikes 1 helper")
    process.type_text("{request}\n")

    // The second crash is the one in the request's trial.
    wait(4s)
    while process.stderr().count("crashing") < 2 { wait(1ms) }
    wait(lag)
    process.signal(:term)
    expect process.wait_for_exit(5s) == 143
    expect process.stdout() == "1\tfailed\t{result}\n" and read_file("harmful.txt") == saved
  })
}

test "the history tells of the error that stopped a run" with scenarios {
  with_helper(() => {
    process = start_command("-n 1 helper")
    process.close_output()
    process.type_text("a\n")
    expect process.wait_for_exit(10s) == 3
    expect process.stderr() == "warmpool: \"standard output\": it's closed\n"
    expect history() == """
      a run began
      helper 1 started
      helper 1 was stopped with the run after 1 answer
      the run was stopped by an error ("standard output": it's closed); 0 requests interrupted
      """
  })
}

test "a signal is named rather than an error that came before it" with scenarios {
  with_helper(() => {
    process = start_command("-n 1 slow-to-die")
    process.close_output()
    process.type_text("a\nhang\n")
    wait(2500ms)
    process.signal(:term)
    expect process.wait_for_exit(5s) == 143 and process.stderr().contains("it's closed")
    expect history().ends_with("\nthe run was stopped by signal 15; 1 request interrupted")
  })
}

test "a signal at any point after a run begins is in its history" with scenarios {
  with_helper(() => {
    set_disk_fault(:slow(1s))
    process = start_command("-n 1 helper")
    wait(each(0..16) * 500ms + 250ms)
    process.signal(:term)
    expect process.wait_for_exit(1m) == 143
    set_disk_fault(:ok)
    if read_file("history.log") is none | some("") { return }
    check_history(CommandResult { exit_code: 143, stderr: process.stderr() })
  })
}

test "however a run is stopped, the history accounts for it and no request is blamed" (
  helpers: Few,
  is_slow_to_die: Bool,
  requests: [Request; 4],
  mishaps: [(Tenths, Mishap); 2],
) with scenarios {
  with_helper(() => {
    name = if is_slow_to_die { "slow-to-die" } else { "helper" }
    process = start_command("-n {helpers} --strikes 1 --timeout 1s {name}")
    for request in requests { process.type_text("{request.name}\n") }
    wait(1900ms)
    for (tenths, mishap) in mishaps {
      wait(100ms * tenths)
      match mishap {
        :term => process.signal(:term)
        :int => process.signal(:int)
        :hup => process.signal(:hup)
        :reader_leaves => process.close_output()
        :input_ends => process.close_input()
      }
    }

    process.close_input()
    exit_code = process.wait_for_exit(1m) else panic("the run ends")
    harmful = read_file("harmful.txt") else panic("each run makes the file")
    expect harmful.lines().all(line => Request.from_name(line)?.is_poison == true)

    // A Ctrl-C after another signal ends the run at once.
    if mishaps[0].1 is :term | :int | :hup and mishaps[1].1 is :int { return }
    check_history(CommandResult { exit_code, stdout: process.stdout(), stderr: process.stderr() })
  })
}
