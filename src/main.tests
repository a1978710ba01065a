// These tests run the real main on a simulated machine, with a simulated helper.
import io
import sim
import sockets
import tasks
import unix
import server/scenarios {
  CommandResult, HostProcess, becomes_true, read_file, read_file_bytes, run_command, set_disk_fault,
  start_command, wait, write_file,
}

type Crash {}

// Answers a request in capitals, apart from those that name a way to misbehave.
fn serve(line: Str) {
  (number, some(request)) = line.cut(' ') else panic("a request has a number")
  _ = tasks.sleep(if request == "slow" { 700ms } else { 10ms })
  match request {
    "crash" => fail Crash {}
    "crash aloud" => {
      Log.line("crashing")
      fail Crash {}
    }
    "say goodbye" => {
      Log.line("crashing")
      io.write_stdout("goodbye\n")
      _ = tasks.sleep(1ms)
      fail Crash {}
    }
    "hang" => _ = tasks.sleep(24h)
    "twice" => io.write_stdout("{number} TWICE\n{number} TWICE\n")
    "stray" => io.write_stdout("999 STRAY\n")
    "half" => {
      io.write_stdout("{number} HA")
      fail Crash {}
    }
    "aloud" => {
      Log.line("serving {number}")
      io.write_stdout("{number} ALOUD\n")
    }
    else => io.write_stdout("{number} {request.upper_ascii()}\n")
  }
}

fn fake_helper(name: Str) -> u8 {
  if name == "slow-to-die" { sockets.ignore_signals([:term], () => act(name)) } else { act(name) }
}

fn act(name: Str) -> u8 {
  _ = tasks.sleep(if name == "never-ready" { 24h } else { 2s })
  if name == "fails-to-start" { return 1 }
  if name == "prints-a-banner" { Console.print("Helper 1.0") }
  var served = 0
  {
    if name != "silent" { io.write_stdout("ready\n") }
    io.each_stdin_line(line => {
      served += 1
      if name == "answers-nothing" { fail Crash {} }
      if name == "wears-out" and served == 3 { fail Crash {} }
      serve(line.utf8_lossy())
    })
  } catch _ {
    return 1
  }

  0
}

fn with_helper(scene: fn()) {
  scenarios.run(main, autostart: false, other_programs: fake_helper, scene)
}

// The results in order, with spaces for tabs, as in "1 ok A, 2 failed harmful".
fn results(stdout: Str) -> Text { stdout.replace("\t", " ").lines().sorted().join(", ") }

// The history's lines, without their times.
fn history() -> Text {
  saved = read_file("history.log") else panic("each run writes a history")
  saved.lines().filter_map(line => line.cut(' ').1).join("\n")
}

test "each line is a request, even a blank one or one with no newline" with scenarios {
  with_helper(() => {
    expect run_command("-n 1 helper", input: "a b\n\nc")
      == CommandResult { stdout: "1\tok\tA B\n2\tok\t\n3\tok\tC\n" }
    expect run_command("helper") == CommandResult {}
  })
}

test "a request that always fails is harmful, and its neighbors are answered" with scenarios {
  with_helper(() => {
    poison = each("crash", "hang", "stray", "half")
    run = run_command("-n 2 --timeout 1s helper", input: "a\nb\n{poison}\nc\nd\ne\n")
    expect results(run.stdout) == "1 ok A, 2 ok B, 3 failed harmful, 4 ok C, 5 ok D, 6 ok E"
    expect run.exit_code == 1 and read_file("harmful.txt") == "{poison}\n"
  })
}

test "a request that's answered twice is printed once" with scenarios {
  with_helper(() => {
    run = run_command("-n 1 helper", input: "twice\na\n")
    expect results(run.stdout) == "1 ok TWICE, 2 ok A" and run.exit_code == 0
    expect Exec.calls.size == 2
  })
}

test "a request may be larger than a pipe" with scenarios {
  with_helper(() => {
    run = run_command("-n 1 helper", input: "{"a".repeat(200_000)}\nb\n")
    expect run.stdout == "1\tok\t{"A".repeat(200_000)}\n2\tok\tB\n"
  })
}

// A simulated child takes in its input whether it reads or not, so test/run.sh has the helpers that
// say they're ready and then read nothing.
test "no request is blamed for a helper that can't start" with scenarios {
  with_helper(() => {
    name = each("fails-to-start", "never-ready", "prints-a-banner")
    run = run_command("-n 2 --start-timeout 3s {name}", input: "a\nb\n")
    expect results(run.stdout) == "1 failed no_helper, 2 failed no_helper" and run.exit_code == 1
  })
}

test "an answer is printed while the input is still open" with scenarios {
  with_helper(() => {
    process = start_command("helper")
    process.type_text("a\n")
    expect becomes_true(3s, () => process.stdout() == "1\tok\tA\n")

    // The helpers are warm now.
    process.type_text("b\n")
    expect becomes_true(100ms, () => process.stdout().ends_with("2\tok\tB\n"))
    process.close_input()
    expect process.wait_for_exit(3s) == 0 and Exec.calls.size == 4
  })
}

test "a signal ends each unanswered request as interrupted" with scenarios {
  with_helper(() => {
    process = start_command("-n 1 --depth 2 helper")
    process.type_text("a\nhang\nsent\nqueued\n")
    wait(5s)
    signal: unix.SignalKind = each(:int, :term, :hup, :quit, :xcpu)
    process.signal(signal)
    expect process.wait_for_exit(5s) == 128 + signal.number
    expect results(process.stdout())
      == "1 ok A, 2 failed interrupted, 3 failed interrupted, 4 failed interrupted"
  })
}

test "half a line that a signal cuts off is no request" with scenarios {
  with_helper(() => {
    expect stop_after(5s, :term, "-n 1 helper", "a\nhal").stdout() == "1\tok\tA\n"
  })
}

test "a reader that goes away ends the run" with scenarios {
  with_helper(() => {
    process = start_command("helper")
    process.close_output()
    process.type_text("a\n")
    expect process.wait_for_exit(10s) == 3
  })
}

// Sends the signal once the pool has had the input for that long, and waits for it to end.
fn stop_after(time: Duration, signal: unix.SignalKind, arguments: Str, input: Str) -> HostProcess {
  process = start_command(arguments)
  process.type_text(input)
  wait(time)
  process.signal(signal)
  expect process.wait_for_exit(5s) == 128 + signal.number
  process
}

test "the history tells of the signal, and of what each helper owed" with scenarios {
  with_helper(() => {
    process = stop_after(5s, :term, "-n 1 helper", "a\nhang\nc\n")
    expect process.stderr() == "warmpool: 2 requests failed, and the history says why\n"
    expect history() == """
      a run began
      helper 1 started
      helper 1 was stopped with the run after 1 answer; it owed requests 2, 3
      the run was stopped by signal 15; 2 requests interrupted
      """
  })
}

test "a helper may be stopped before it's ready" with scenarios {
  with_helper(() => {
    _ = stop_after(1s, :hup, "-n 1 helper", "a\n")
    expect history() == """
      a run began
      helper 1 started
      helper 1 was stopped with the run before it was ready
      the run was stopped by signal 1; 1 request interrupted
      """
  })
}

test "a stop doesn't hide the failure of a helper that's slow to die" with scenarios {
  with_helper(() => {
    _ = stop_after(2500ms, :term, "-n 1 slow-to-die", "stray\nb\n")
    expect history() == """
      a run began
      helper 1 started
      helper 1 sent the unknown or repeated number 999 after 0 answers; it owed requests 1, 2
      request 1 couldn't be retried
      request 2 couldn't be retried
      verdict on helper 1: undecided
      the run was stopped by signal 15; 2 requests interrupted
      """
  })
}

test "a stop is no strike against a request that's on trial" with scenarios {
  with_helper(() => {
    // The second helper gets the request at about 8 s, and is dismissed 3 s later.
    (time, how) = each((9500ms, "was stopped with the run"), (11800ms, "hung"))
    process = stop_after(time, :int, "-n 1 --strikes 1 --timeout 3s slow-to-die", "hang\n")
    expect process.stdout() == "1\tfailed\tinterrupted\n" and read_file("harmful.txt") == ""
    expect history() == """
      a run began
      helper 1 started
      helper 1 hung after 0 answers; it owed request 1
      helper 2 started in place of 1
      helper 2 {how} after 0 answers; it owed request 1
      request 1 couldn't be retried
      verdict on helper 1: undecided
      the run was stopped by signal 2; 1 request interrupted
      """
  })
}

test "a death is put down to a signal that comes within 10 ms, and not to a later one"
    with scenarios {
  sim.set_max_delay(0ms)
  with_helper(() => {
    // A helper that prints something as the signal ends it is dismissed before it's gone.
    request = each("crash aloud", "say goodbye")
    (lag, result, saved) = each((9ms, "interrupted", ""), (11ms, "harmful", "{request}\n"))
    process = start_command("-n 1 --strikes 1 helper")
    process.type_text("{request}\n")

    // The second crash is the one in the request's trial.
    wait(4s)
    while process.stderr().count("crashing") < 2 { wait(1ms) }
    wait(lag)
    process.signal(:term)
    expect process.wait_for_exit(5s) == 143
    expect process.stdout() == "1\tfailed\t{result}\n" and read_file("harmful.txt") == saved
  })
}

test "the history tells of the error that stopped a run" with scenarios {
  with_helper(() => {
    process = start_command("-n 1 helper")
    process.close_output()
    process.type_text("a\n")
    expect process.wait_for_exit(10s) == 3
    expect process.stderr() == "warmpool: \"standard output\": it's closed\n"
    expect history() == """
      a run began
      helper 1 started
      helper 1 was stopped with the run after 1 answer
      the run was stopped by an error ("standard output": it's closed); 0 requests interrupted
      """
  })
}

test "a signal is named rather than an error that came before it" with scenarios {
  with_helper(() => {
    process = start_command("-n 1 slow-to-die")
    process.close_output()
    process.type_text("a\nhang\n")
    wait(2500ms)
    process.signal(:term)
    expect process.wait_for_exit(5s) == 143 and process.stderr().contains("it's closed")
    expect history().ends_with("\nthe run was stopped by signal 15; 1 request interrupted")
  })
}

test "the file of harmful requests is added to, and never emptied" with scenarios {
  with_helper(() => {
    for input in ["crash\n", "a\n", "half\n"] { _ = run_command("--harmful bad helper", input) }
    expect read_file("bad") == "crash\nhalf\n" and read_file("harmful.txt") is none
  })
}

test "a file that can't be written stops the run before any helper starts" with scenarios {
  with_helper(() => {
    run = run_command("{each("--harmful", "--history")} nowhere/bad helper", input: "a\n")
    expect run.exit_code == 2 and run.stderr.contains("nowhere/bad") and Exec.calls.is_empty()
  })
}

test "the history is kept out of the file of harmful requests" with scenarios {
  with_helper(() => {
    expect run_command("--harmful both --history ./both helper").exit_code == 2
    expect read_file("both") == ""
    expect run_command("--harmful /dev/null --history /dev/null helper").exit_code == 0
  })
}

test "when the disk fills, the run stops and every request is still reported" with scenarios {
  with_helper(() => {
    // The history is the first to need room, unless it's thrown away.
    (option, first) = each(("", "interrupted"), ("--history /dev/null", "harmful"))
    process = start_command("-n 1 --depth 1 {option} helper")
    wait(1s)
    set_disk_fault(:full)
    process.type_text("crash\na\n")
    expect process.wait_for_exit(1m) == 3
    expect results(process.stdout()) == "1 failed {first}, 2 failed interrupted"
  })
}

test "the history tells of each replacement" with scenarios {
  with_helper(() => {
    expect run_command("-n 1 helper", input: "a\ncrash\nb\n").stderr
      == "warmpool: 1 request failed, and the history says why\n"
    expect history() == """
      a run began
      helper 1 started
      helper 1 exited with code 1 after 1 answer; it owed requests 2, 3
      helper 2 started in place of 1
      helper 2 exited with code 1 after 0 answers; request 2 failed alone
      helper 3 started in place of 2
      request 3 was answered alone
      helper 3 was retired after 1 answer
      helper 4 started in place of 3
      helper 4 exited with code 1 after 0 answers; request 2 failed alone
      request 2 is harmful: it failed alone on helpers 2, 4
      verdict on helper 1: the fault of request 2
      """
  })
}

test "a history that's thrown away isn't said to tell anything" with scenarios {
  with_helper(() => {
    expect run_command("-n 1 --history /dev/null helper", input: "crash\n").stderr
      == "warmpool: 1 request failed\n"
  })
}

test "a crash that no request repeats is the helper's fault" with scenarios {
  with_helper(() => {
    run = run_command("-n 1 wears-out", input: "a\nb\nc\nd\n")
    expect results(run.stdout) == "1 ok A, 2 ok B, 3 ok C, 4 ok D" and run.exit_code == 0
    expect history().lines().filter(line => line.starts_with("verdict"))
      == ["verdict on helper 1: its own fault"]
    expect read_file("harmful.txt") == ""
  })
}

test "a warm-up stands in for the ready line, and its answer isn't printed" with scenarios {
  with_helper(() => {
    run = run_command("-n 1 --warm-up ping {each("silent", "helper")}", input: "a\ncrash\n")
    expect results(run.stdout) == "1 ok A, 2 failed harmful"
  })
}

test "a warm-up shows up a helper that dies of any request" with scenarios {
  with_helper(() => {
    run = run_command("--warm-up ping answers-nothing", input: "a\n")
    expect results(run.stdout) == "1 failed no_helper" and read_file("harmful.txt") == ""
  })
}

table Fault | arguments: Str    | request: Str | told: Str {
  hang      | "helper"          | "hang"       | "helper 1 hung after 0 answers; it owed request 1"
  twice     | "helper"          | "twice"      | "helper 1 sent the unknown or repeated number 1 after 1 answer"
  slow      | "never-ready"     | "a"          | "helper 1 ran out of time before it was ready"
  banner    | "prints-a-banner" | "a"          | "helper 1 broke the protocol before it was ready"
}

test "the history says why a helper was dismissed" with scenarios {
  with_helper(() => {
    fault = each(Fault.all)
    _ = run_command("-n 1 --timeout 1s --start-timeout 3s {fault.arguments}", "{fault.request}\n")
    expect history().lines()[2] == fault.told
  })
}

test "a request is harmful after exactly as many lone failures as were asked for" with scenarios {
  with_helper(() => {
    (option, witnesses) =
      each(("--strikes 1", "helper 2"), ("", "helpers 2, 3"), ("--strikes 3", "helpers 2, 3, 4"))
    expect run_command("-n 1 {option} helper", input: "crash\n").stdout == "1\tfailed\tharmful\n"
    expect history().contains("\nrequest 1 is harmful: it failed alone on {witnesses}\n")
  })
}

test "a request is given up after exactly as many failed starts as were asked for" with scenarios {
  with_helper(() => {
    (option, tries) = each(("--start-tries 1", 1), ("", 3), ("--start-tries 5", 5))
    run = run_command("-n 1 {option} fails-to-start", input: "a\n")
    expect run.stdout == "1\tfailed\tno_helper\n" and Exec.calls.size == tries
  })
}

test "a helper gets as many requests at once as were asked for" with scenarios {
  with_helper(() => {
    (option, owed) = each(
      ("--depth 1", "request 1"),
      ("", "requests 1, 2, 3, 4"),
      ("--depth {Int.max_value()}", "requests 1, 2, 3, 4, 5"),
    )

    _ = run_command("-n 1 {option} helper", input: "crash\nb\nc\nd\ne\n")
    expect history().lines()[2] == "helper 1 exited with code 1 after 0 answers; it owed {owed}"
  })
}

test "a helper is stopped when its time is up, and not before" with scenarios {
  with_helper(() => {
    // The one that hangs takes 2 s to get ready.
    (arguments, limit) = each(
      ("helper", 32s),
      ("--timeout 5s helper", 7s),
      ("never-ready", 60s),
      ("--start-timeout 5s never-ready", 5s),
    )

    process = start_command("-n 1 {arguments}")
    process.type_text("hang\n")
    wait(limit - 10ms)
    expect Exec.signals.is_empty()
    wait(120ms)
    expect Exec.signals.first() == :term
  })
}

test "time in which the pool waits for its disk isn't charged to a helper" with scenarios {
  with_helper(() => {
    // One helper hangs, while the pool is stuck saving the other's crash.
    process = start_command("-n 2 --timeout 1s helper")
    wait(3s)
    set_disk_fault(:stalled("history.log"))
    process.type_text("hang\ncrash\n")
    wait(1m)
    set_disk_fault(:ok)

    // The simulated disk takes a while to wake up.
    while not history().contains("helper 2 exited") { wait(1ms) }
    wait(950ms)
    expect not history().contains("helper 1 hung")
    wait(200ms)
    expect history().contains("helper 1 hung")
  })
}

test "nor is the wait for a signal after another helper's death" with scenarios {
  sim.set_max_delay(0ms)
  with_helper(() => {
    // From 2 s on, one helper hangs, while 20 others crash and cost 10 ms each.
    process = start_command("-n 2 --timeout 40s --strikes 100 helper")
    process.type_text("hang\ncrash\n")
    wait(42s + 190ms)
    expect not history().contains("helper 1 hung")
    wait(150ms)
    expect history().contains("helper 1 hung")
  })
}

test "nor is the time before its request is sent, in which another helper is started"
    with scenarios {
  sim.set_max_delay(0ms)
  with_helper(() => {
    // The third request kills the first helper. It goes to the second, as a third is started.
    delay = each(50ms, 150ms, 1s)
    simulate(replay: "slow(Exec.spawn, 3, {delay})", () => {
      process = start_command("-n 2 --timeout 701ms wears-out")
      wait(3s)
      for request in ["a", "b", "slow"] {
        process.type_text("{request}\n")
        wait(1s)
      }

      process.close_input()
      expect process.wait_for_exit(1m) == 0
    })

    expect not history().contains("hung")
  })
}

type Millis = Int where 0 <= it <= 3000

test "a helper that answers in time is never called hung, whatever came before its request" (
  helpers: Few,
  lulls: [(Millis, Few); 7],
  start_ms: Millis,
  has_warm_up: Bool,
) with scenarios {
  sim.set_max_delay(0ms)
  with_helper(() => {
    // Each of these requests takes 700 ms. One that kills a worn-out helper is answered alone.
    (name, slow_start) = each(("helper", helpers), ("wears-out", helpers + 1))
    option = if has_warm_up { "--warm-up ping" } else { "" }
    simulate(replay: "slow(Exec.spawn, {slow_start}, {start_ms + 1}ms)", () => {
      process = start_command("-n {helpers} --timeout 701ms {option} {name}")
      var sent = 0
      for (lull_ms, count) in lulls {
        wait(1ms * lull_ms)
        process.type_text("slow\n".repeat(count))
        sent += count
        expect becomes_true(1m, () => process.stdout().count("\tok\tSLOW\n") == sent)
      }

      process.close_input()
      expect process.wait_for_exit(1m) == 0
    })

    expect not history().contains("hung")
  })
}

test "a wrong command line exits with 2" with scenarios {
  with_helper(() => {
    expect run_command(
      each(
        "",
        "-n 0 helper",
        "--strikes 0 helper",
        "--warm-up 'a\nb' helper",
        "--timeout 0s helper",
        "--retry-harmful helper",
      )
    ).exit_code == 2
    Exec.only_scripts = true
    expect run_command("helper") == CommandResult {
      exit_code: 2,
      stderr: "warmpool: can't run helper: no such file or folder\n",
    }
  })
}

test "two runs at once can share their files" with scenarios {
  with_helper(() => {
    runs = simulate(only: [], () => {
      tasks.map(["crash", "half"], poison => run_command("-n 1 helper", input: "{poison}\n"))
    })

    expect runs.all(run => run.stdout == "1\tfailed\tharmful\n")
    expect read_file("harmful.txt") is some("crash\nhalf\n" | "half\ncrash\n")
  })
}

test "whatever fails, no result is repeated or wrong, and a finished run has them all"
    with scenarios {
  with_helper(() => {
    run = simulate(() => run_command("-n 1 --timeout 1s --start-timeout 3s helper", "a\ncrash\n"))
    printed = run.stdout.replace("\t", " ").lines()
    first = printed.filter(line => line.starts_with("1 "))
    second = printed.filter(line => line.starts_with("2 "))
    expect printed.size == first.size + second.size
    for (lines, right) in [(first, "1 ok A"), (second, "2 failed harmful")] {
      is_cut_short = run.exit_code is not 0 | 1
      match lines {
        [] => expect is_cut_short
        [line] if line.ends_with("failed interrupted") => expect is_cut_short
        [line] if line.ends_with("failed no_helper") => {
          expect history().count("before it was ready") + history().count("it never read") >= 3
        }
        else => expect lines == [right]
      }
    }

    if second == ["2 failed harmful"] and not run.stderr.contains("harmful.txt") {
      expect read_file("harmful.txt") == "crash\n"
    }
  })
}

// The requests that a helper's last line says it left unanswered.
fn requests_named(line: Str) -> List<Int> {
  unanswered = line.cut(';').1 else return []
  unanswered.words().filter_map(word => word.trim_suffix(",").to_int())
}

// Each helper that starts is shown ending once, and has a verdict just if it failed outside a
// trial.
fn check_helpers(lines: [Str]) {
  var running = Set<Int>(), suspects = Set<Int>(), unjudged = Set<Int>()
  for line in lines {
    match line.replace(":", "").words().list() {
      ["helper", digits, deed, ..] => {
        serial = digits.to_int() else panic("a helper has a number")
        if deed == "started" {
          expect running.add(serial)
          continue
        }

        expect running.swap_remove(serial)
        owed = requests_named(line)
        is_blameless = line.contains("was retired") or line.contains("was stopped with the run")
        if not is_blameless and not owed.any(number => suspects.has(number)) {
          unjudged.add(serial)
        }

        suspects.extend(owed)
      }
      ["verdict", "on", "helper", digits, ..] => {
        expect digits.to_int() is some(serial) and unjudged.swap_remove(serial)
      }
      else => {}
    }
  }

  expect running.is_empty() and unjudged.is_empty()
}

// The history has to agree with what the user saw of the run.
fn check_history(run: CommandResult) {
  told = history()
  lines = told.lines()
  check_helpers(lines)
  expect told.count("the run was stopped") == if run.exit_code is 0 | 1 { 0 } else { 1 }
  if run.exit_code is 0 | 1 { return }

  first_error = run.stderr.cut('\n').0.trim_prefix("warmpool: ")
  cause = if run.exit_code == 3 {
    "an error ({first_error})"
  } else {
    "signal {run.exit_code - 128}"
  }

  some(last) = lines.last() else panic("a run began")
  expect last.starts_with("the run was stopped by {cause}; ")
  if not run.stderr.contains("standard output") {
    count = run.stdout.count("\tfailed\tinterrupted\n")
    expect last.ends_with("; {count} {if count == 1 { "request" } else { "requests" }} interrupted")
  }
}

table Request | is_poison: Bool {
  fine        | false
  slow        | false
  twice       | false
  crash       | true
  hang        | true
  stray       | true
}

type Mishap = term | int | hup | reader_leaves | input_ends
type Tenths = Int where 0 <= it <= 60
type Few = Int where 1 <= it <= 3

test "however a run is stopped, the history accounts for it and no request is blamed" (
  helpers: Few,
  is_slow_to_die: Bool,
  requests: [Request; 4],
  mishaps: [(Tenths, Mishap); 2],
) with scenarios {
  with_helper(() => {
    name = if is_slow_to_die { "slow-to-die" } else { "helper" }
    process = start_command("-n {helpers} --strikes 1 --timeout 1s {name}")
    for request in requests { process.type_text("{request.name}\n") }
    wait(1900ms)
    for (tenths, mishap) in mishaps {
      wait(100ms * tenths)
      match mishap {
        :term => process.signal(:term)
        :int => process.signal(:int)
        :hup => process.signal(:hup)
        :reader_leaves => process.close_output()
        :input_ends => process.close_input()
      }
    }

    process.close_input()
    exit_code = process.wait_for_exit(1m) else panic("the run ends")
    harmful = read_file("harmful.txt") else panic("each run makes the file")
    expect harmful.lines().all(line => Request.from_name(line)?.is_poison == true)

    // A Ctrl-C after another signal ends the run at once.
    if mishaps[0].1 is :term | :int | :hup and mishaps[1].1 is :int { return }
    check_history(CommandResult { exit_code, stdout: process.stdout(), stderr: process.stderr() })
  })
}

test "lines that the history had no room for are added if there's room by the end" with scenarios {
  with_helper(() => {
    // One helper crashes while the disk is full, and the other then takes a second to die.
    process = start_command("-n 2 slow-to-die")
    wait(3s)
    set_disk_fault(:full)
    process.type_text("crash\n")
    wait(500ms)
    set_disk_fault(:ok)
    expect process.wait_for_exit(5s) == 3
    expect history() == """
      a run began
      helper 1 started
      helper 2 started
      helper 1 exited with code 1 after 0 answers; it owed request 1
      helper 3 started in place of 1
      helper 2 was stopped with the run after 0 answers; it owed request 1
      helper 3 was stopped with the run before it was ready
      request 1 couldn't be retried
      verdict on helper 1: undecided
      the run was stopped by an error ("history.log": the disk is full); 1 request interrupted
      """
  })
}

test "whatever the disk does, a history that gets its last line has no gap" with scenarios {
  with_helper(() => {
    run = simulate(only: [:error, :slow], () => run_command("-n 1 helper", "a\ncrash\n"))
    if run.exit_code is 0 | 1 or (run.exit_code == 3 and history().ends_with(" interrupted")) {
      check_history(run)
    }
  })
}

test "lines that a failed save may have left in the history aren't repeated" with scenarios {
  with_helper(() => {
    faults = "cut_short(file_write, 3), error(Disk.resize, 1, failed(other))"
    run = simulate(replay: faults, () => run_command("-n 1 helper", "a\ncrash\n"))
    expect run.exit_code == 3 and history().count("helper 1 exited") == 1
  })
}

test "a harmful request that couldn't be saved is told of before its result" with scenarios {
  with_helper(() => {
    process = start_command("-n 2 --history /dev/null slow-to-die")
    wait(1s)
    set_disk_fault(:full)
    process.type_text("crash\n")
    expect becomes_true(1m, () => process.stdout() == "1\tfailed\tharmful\n")
    process.signal(:kill)
    expect process.stderr() == "warmpool: \"harmful.txt\": the disk is full\n"
  })
}

test "a signal at any point after a run begins is in its history" with scenarios {
  with_helper(() => {
    set_disk_fault(:slow(1s))
    process = start_command("-n 1 helper")
    wait(each(0..16) * 500ms + 250ms)
    process.signal(:term)
    expect process.wait_for_exit(1m) == 143
    set_disk_fault(:ok)
    if read_file("history.log") is none | some("") { return }
    check_history(CommandResult { exit_code: 143, stderr: process.stderr() })
  })
}

// Runs a command that has to be refused, and leave the files as they were.
fn check_refused(arguments: Str, message: Str) {
  names = ["journal", "history.log", "harmful.txt"].filter(name => read_file(name) is not none)
  before = names.map(name => read_file(name))
  expect run_command(arguments, input: "a\n")
    == CommandResult { exit_code: 2, stderr: "warmpool: {message}\n" }
  expect names.map(name => read_file(name)) == before
}

test "the journal needs a file of its own" with scenarios {
  with_helper(() => {
    if each(true, false) { _ = run_command("--journal journal helper", input: "a\n") }
    options = each(
      "journal --harmful ./journal",
      "journal --history ./journal",
      "history.log",
      ".",
      "/dev/null",
    )
    check_refused("--journal {options} helper", "the journal needs a file of its own")
  })
}

test "a journal is for the helper that it was made with, whatever the pool's options"
    with scenarios {
  with_helper(() => {
    expect run_command("--journal journal helper a b").exit_code == 0
    for command in ["silent a b", "helper", "helper a b other", "helper 'a b'", "helper a b ''"] {
      check_refused("--journal journal {command}", "the journal is for another helper")
    }

    expect run_command("-n 2 --warm-up ping --journal ./journal helper a b").exit_code == 0
  })
}

test "a file of results isn't a journal" with scenarios {
  with_helper(() => {
    write_file("journal", each("1\tok\ta one\n2\tfailed\tharmful\n", "1", "\n"))
    check_refused("--journal journal helper", "the journal is damaged, or isn't one")
  })
}

test "a journal is in use until its run ends or is killed" with scenarios {
  with_helper(() => {
    process = start_command("--journal journal helper")
    wait(3s)
    check_refused("--journal journal helper", "the journal is in use")
    if each(true, false) { process.signal(:kill) } else { process.close_input() }
    expect process.wait_for_exit(5s) is not none
    expect run_command("--journal journal helper").exit_code == 0
  })
}

test "a run that's refused for another reason doesn't begin or mend its journal" with scenarios {
  with_helper(() => {
    write_file("journal", each("", "%warm"))
    check_refused(
      "--journal journal --history harmful.txt helper",
      "the history can't go in the file of harmful requests",
    )
  })
}

test "a journal that can't be written stops the run, and each request gets its result"
    with scenarios {
  with_helper(() => {
    process = start_command("-n 1 --depth 1 --journal journal --history /dev/null helper")
    wait(1s)
    set_disk_fault(:full)
    process.type_text("a\nslow\n")
    expect process.wait_for_exit(1m) == 3
    expect results(process.stdout()) == "1 ok A, 2 failed interrupted"
    expect process.stderr() == "warmpool: \"journal\": the disk is full\n"
  })
}

test "a stopped run is picked up where it stopped" with scenarios {
  with_helper(() => {
    (command, input) = ("-n 1 --depth 1 --journal journal helper", "aloud\nslow\naloud\n")
    expect results(stop_after(2500ms, :term, command, input).stdout())
      == "1 ok ALOUD, 2 failed interrupted, 3 failed interrupted"
    expect not history().contains("recalled")

    stdout = "1\tok\tALOUD\n2\tok\tSLOW\n3\tok\tALOUD\n"
    expect run_command(command, input) == CommandResult { stdout, stderr: "serving 3\n" }
    expect history().ends_with("\n1 request recalled from the journal")

    // Other input makes it forget nothing, and a last line needs no newline to be recalled.
    expect run_command(command, "b\naloud\n")
      == CommandResult { stdout: "1\tok\tB\n2\tok\tALOUD\n", stderr: "serving 2\n" }
    expect run_command(command, input.trim()) == CommandResult { stdout }
    expect history().ends_with("\n3 requests recalled from the journal")
  })
}

test "a recall waits for no helper, and a stopped run's last line stays last" with scenarios {
  with_helper(() => {
    _ = run_command("--history /dev/null --journal journal helper", "a\ncrash\nc\n")
    process = start_command("-n 1 --journal journal helper")
    process.type_text("new\ncrash\nc\n")
    expect becomes_true(100ms, () => process.stdout() == "2\tfailed\tharmful\n3\tok\tC\n")
    process.signal(:term)
    expect process.wait_for_exit(5s) == 143 and read_file("harmful.txt") == "crash\n"
    expect history() == """
      a run began
      helper 1 started
      request 2 is harmful: recalled from the journal
      helper 1 was stopped with the run before it was ready
      2 requests recalled from the journal
      the run was stopped by signal 15; 1 request interrupted
      """
  })
}

test "a request whose result can't be read from the journal goes to no helper" with scenarios {
  with_helper(() => {
    _ = run_command("-n 1 --journal journal helper", "aloud\nb\n")
    process = start_command("-n 1 --journal journal helper")
    wait(3s)
    scenarios.main_host().edit_disk(disk => {
      disk.files["journal"] = disk.files["journal"].replace("ALOUD", "QUIET")
    })

    process.type_text("aloud\nb\n")
    expect process.wait_for_exit(5s) == 3
    expect results(process.stdout()) == "1 failed interrupted, 2 ok B"
    expect process.stderr().starts_with("warmpool: \"journal\": ")
    expect history().contains("\nhelper 1 was stopped with the run after 0 answers\n")
  })
}

const resumable = "-n 1 --depth 1 --strikes 1 --history /dev/null --journal journal helper"
const noisy_input = "aloud\ncrash aloud\n"

// Picks up a run of that input, which has to get all its results, and returns what the helpers
// said.
fn finish_noisy_run() -> Text {
  run = run_command(resumable, noisy_input)
  expect results(run.stdout) == "1 ok ALOUD, 2 failed harmful" and run.exit_code == 1
  expect read_file("harmful.txt") is some(saved) and saved.lines().has("crash aloud")
  run.stderr
}

test "wherever a run is killed, what it printed is recalled, and what's harmful gets saved"
    with scenarios {
  with_helper(() => {
    killed = simulate(only: [:crash], () => run_command(resumable, noisy_input))
    said = finish_noisy_run()
    if killed.stdout.contains("1\tok") { expect not said.contains("serving") }
    if killed.stdout.contains("harmful") { expect not said.contains("crashing") }
  })
}

test "whatever else fails, just the results that were cut from the journal are run again"
    with scenarios {
  with_helper(() => {
    _ = simulate(() => run_command(resumable, noisy_input))
    left = (read_file_bytes("journal") else []).utf8_lossy()
    whole_lines = left.cut_last('\n').0

    // A torn write leaves zeros. Short of the last line, they look like any other damage.
    if whole_lines.bytes.has(0) {
      return check_refused(resumable, "the journal is damaged, or isn't one")
    }

    said = finish_noisy_run()
    expect said.contains("serving") != whole_lines.contains("\tALOUD\t")
    expect said.contains("crashing") != whole_lines.contains("\tcrash aloud\t")
  })
}

test "a harmful request that's retried keeps its result until it gets a new one" with scenarios {
  with_helper(() => {
    for (options, printed) in [
      ("--timeout 500ms", "2 failed harmful"),
      ("--retry-harmful --start-timeout 1s", "2 failed no_helper"),
      ("", "2 failed harmful"),
      ("--retry-harmful --timeout 500ms", "2 failed harmful"),
      ("--retry-harmful", "2 ok SLOW"),
      ("--start-timeout 1s", "2 ok SLOW"),
    ] {
      run = run_command("-n 1 --journal journal {options} helper", "a\nslow\n")
      expect results(run.stdout) == "1 ok A, {printed}"
      expect run.exit_code == if printed.contains("failed") { 1 } else { 0 }
      expect read_file("harmful.txt") == "slow\n"
    }
  })
}

test "the history tells of a repeat's one try, and its neighbors aren't retried" with scenarios {
  with_helper(() => {
    run = run_command("-n 1 --depth 2 --strikes 1 helper", input: "crash\na\nb\ncrash\nc\n")
    expect results(run.stdout) == "1 failed harmful, 2 ok A, 3 ok B, 4 failed harmful, 5 ok C"
    expect read_file("harmful.txt") == "crash\ncrash\n"
    expect history().cut_text("the fault of request 1\n").1 == """
      helper 3 was retired after 2 answers
      helper 4 started in place of 3
      helper 4 exited with code 1 after 0 answers; request 4 failed alone
      helper 5 started in place of 4
      request 4 is harmful: it failed alone on helper 4, and repeats a harmful request
      helper 5 was retired after 1 answer
      """
  })
}

test "a repeat isn't blamed for a helper that's worn out" with scenarios {
  with_helper(() => {
    command = "-n 1 --journal journal wears-out"
    expect run_command("--timeout 500ms {command}", "slow\n").stdout == "1\tfailed\tharmful\n"
    expect results(run_command(command, "slow\na\nb\nslow\n").stdout)
      == "1 failed harmful, 2 ok A, 3 ok B, 4 ok SLOW"
  })
}
