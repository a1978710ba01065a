// When a helper's time is up, and which time doesn't count.
import sim
import server/scenarios { becomes_true, set_disk_fault, start_command, wait }
import ./tools { Few, history, with_helper }

type Millis = Int where 0 <= it <= 3000

test "a helper is stopped when its time is up, and not before" with scenarios {
  with_helper(() => {
    // The one that hangs takes 2 s to get ready.
    (arguments, limit) = each(
      ("helper", 32s),
      ("--timeout 5s helper", 7s),
      ("never-ready", 60s),
      ("--start-timeout 5s never-ready", 5s),
    )

    process = start_command("-n 1 {arguments}")
    process.type_text("hang\n")
    wait(limit - 10ms)
    expect Exec.signals.is_empty()
    wait(120ms)
    expect Exec.signals.first() == :term
  })
}

test "time in which the pool waits for its disk isn't charged to a helper" with scenarios {
  with_helper(() => {
    // One helper hangs, while the pool is stuck saving the other's crash.
    process = start_command("-n 2 --timeout 1s helper")
    wait(3s)
    set_disk_fault(:stalled("history.log"))
    process.type_text("hang\ncrash\n")
    wait(1m)
    set_disk_fault(:ok)

    // The simulated disk takes a while to wake up.
    while not history().contains("helper 2 exited") { wait(1ms) }
    wait(950ms)
    expect not history().contains("helper 1 hung")
    wait(200ms)
    expect history().contains("helper 1 hung")
  })
}

test "the wait for a signal after one helper's death isn't charged to another" with scenarios {
  sim.set_max_delay(0ms)
  with_helper(() => {
    // From 2 s on, one helper hangs, while 20 others crash and cost 10 ms each.
    process = start_command("-n 2 --timeout 40s --strikes 100 helper")
    process.type_text("hang\ncrash\n")
    wait(42s + 190ms)
    expect not history().contains("helper 1 hung")
    wait(150ms)
    expect history().contains("helper 1 hung")
  })
}

test "a helper isn't charged for the time before its request is sent, in which another is started"
    with scenarios {
  sim.set_max_delay(0ms)
  with_helper(() => {
    // The third request kills the first helper. It goes to the second, as a third is started.
    delay = each(50ms, 150ms, 1s)
    simulate(replay: "slow(Exec.spawn, 3, {delay})", () => {
      process = start_command("-n 2 --timeout 701ms wears-out")
      wait(3s)
      for request in ["a", "b", "slow"] {
        process.type_text("{request}\n")
        wait(1s)
      }

      process.close_input()
      expect process.wait_for_exit(1m) == 0
    })

    expect not history().contains("hung")
  })
}

test "a helper that answers in time is never called hung, whatever came before its request" (
  helpers: Few,
  lulls: [(Millis, Few); 7],
  start_ms: Millis,
  has_warm_up: Bool,
) with scenarios {
  sim.set_max_delay(0ms)
  with_helper(() => {
    // Each of these requests takes 700 ms. One that kills a worn-out helper is answered alone.
    (name, slow_start) = each(("helper", helpers), ("wears-out", helpers + 1))
    option = if has_warm_up { "--warm-up ping" } else { "" }
    simulate(replay: "slow(Exec.spawn, {slow_start}, {start_ms + 1}ms)", () => {
      process = start_command("-n {helpers} --timeout 701ms {option} {name}")
      var sent = 0
      for (lull_ms, count) in lulls {
        wait(1ms * lull_ms)
        process.type_text("slow\n".repeat(count))
        sent += count
        expect becomes_true(1m, () => process.stdout().count("\tok\tSLOW\n") == sent)
      }

      process.close_input()
      expect process.wait_for_exit(1m) == 0
    })

    expect not history().contains("hung")
  })
}
