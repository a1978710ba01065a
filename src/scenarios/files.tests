// The history's file and the file of harmful requests, on disks that work, fill or fail.
import tasks
import server/scenarios {
  becomes_true, read_file, run_command, set_disk_fault, start_command, wait,
}
import ./tools { check_history, history, results, with_helper }

test "the file of harmful requests is added to, and never emptied" with scenarios {
  with_helper(() => {
    for input in ["crash\n", "a\n", "half\n"] { _ = run_command("--harmful bad helper", input) }
    expect read_file("bad") == "crash\nhalf\n" and read_file("harmful.txt") is none
  })
}

test "a file that can't be written stops the run before any helper starts" with scenarios {
  with_helper(() => {
    run = run_command("{each("--harmful", "--history")} nowhere/bad helper", input: "a\n")
    expect run.exit_code == 2 and run.stderr.contains("nowhere/bad") and Exec.calls.is_empty()
  })
}

test "the history is kept out of the file of harmful requests" with scenarios {
  with_helper(() => {
    expect run_command("--harmful both --history ./both helper").exit_code == 2
    expect read_file("both") == ""
    expect run_command("--harmful /dev/null --history /dev/null helper").exit_code == 0
  })
}

test "two runs at once can share their files" with scenarios {
  with_helper(() => {
    runs = simulate(only: [], () => {
      tasks.map(["crash", "half"], poison => run_command("-n 1 helper", input: "{poison}\n"))
    })

    expect runs.all(run => run.stdout == "1\tfailed\tharmful\n")
    expect read_file("harmful.txt") is some("crash\nhalf\n" | "half\ncrash\n")
  })
}

test "when the disk fills, the run stops and every request is still reported" with scenarios {
  with_helper(() => {
    // The history is the first to need room, unless it's thrown away.
    (option, first) = each(("", "interrupted"), ("--history /dev/null", "harmful"))
    process = start_command("-n 1 --depth 1 {option} helper")
    wait(1s)
    set_disk_fault(:full)
    process.type_text("crash\na\n")
    expect process.wait_for_exit(1m) == 3
    expect results(process.stdout()) == "1 failed {first}, 2 failed interrupted"
  })
}

test "lines that the history had no room for are added if there's room by the end" with scenarios {
  with_helper(() => {
    // One helper crashes while the disk is full, and the other then takes a second to die.
    process = start_command("-n 2 slow-to-die")
    wait(3s)
    set_disk_fault(:full)
    process.type_text("crash\n")
    wait(500ms)
    set_disk_fault(:ok)
    expect process.wait_for_exit(5s) == 3
    expect history() == """
      a run began
      helper 1 started
      helper 2 started
      helper 1 exited with code 1 after 0 answers; it owed request 1
      helper 3 started in place of 1
      helper 2 was stopped with the run after 0 answers; it owed request 1
      helper 3 was stopped with the run before it was ready
      request 1 couldn't be retried
      verdict on helper 1: undecided
      the run was stopped by an error ("history.log": the disk is full); 1 request interrupted
      """
  })
}

test "whatever the disk does, a history that gets its last line has no gap" with scenarios {
  with_helper(() => {
    run = simulate(only: [:error, :slow], () => run_command("-n 1 helper", "a\ncrash\n"))
    if run.exit_code is 0 | 1 or (run.exit_code == 3 and history().ends_with(" interrupted")) {
      check_history(run)
    }
  })
}

test "lines that a failed save may have left in the history aren't repeated" with scenarios {
  with_helper(() => {
    faults = "cut_short(file_write, 3), error(Disk.resize, 1, failed(other))"
    run = simulate(replay: faults, () => run_command("-n 1 helper", "a\ncrash\n"))
    expect run.exit_code == 3 and history().count("helper 1 exited") == 1
  })
}

test "a harmful request that couldn't be saved is told of before its result" with scenarios {
  with_helper(() => {
    process = start_command("-n 2 --history /dev/null slow-to-die")
    wait(1s)
    set_disk_fault(:full)
    process.type_text("crash\n")
    expect becomes_true(1m, () => process.stdout() == "1\tfailed\tharmful\n")
    process.signal(:kill)
    expect process.stderr() == "warmpool: \"harmful.txt\": the disk is full\n"
  })
}

test "whatever fails, no result is repeated or wrong, and a finished run has them all"
    with scenarios {
  with_helper(() => {
    run = simulate(() => run_command("-n 1 --timeout 1s --start-timeout 3s helper", "a\ncrash\n"))
    printed = run.stdout.replace("\t", " ").lines()
    first = printed.filter(line => line.starts_with("1 "))
    second = printed.filter(line => line.starts_with("2 "))
    expect printed.size == first.size + second.size
    for (lines, right) in [(first, "1 ok A"), (second, "2 failed harmful")] {
      is_cut_short = run.exit_code is not 0 | 1
      match lines {
        [] => expect is_cut_short
        [line] if line.ends_with("failed interrupted") => expect is_cut_short
        [line] if line.ends_with("failed no_helper") => {
          expect history().count("before it was ready") + history().count("it never read") >= 3
        }
        else => expect lines == [right]
      }
    }

    if second == ["2 failed harmful"] and not run.stderr.contains("harmful.txt") {
      expect read_file("harmful.txt") == "crash\n"
    }
  })
}
