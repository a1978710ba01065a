// The pool's decisions, one story at a time.
import ./policy { Count }

const usual = Policy {
  helpers: 1,
  depth: 2,
  strikes: 2,
  timeout: 10s,
  start_timeout: 60s,
  start_tries: 3,
}

// Returns the orders as text, such as "start 0, send 1: 7 r".
fn Pool.orders(edit self, now: Duration = 0s) -> Text {
  described = @plan(now).map(order => match order {
    :start(slot, _) => "start {slot}"
    :send(slot, line) => "send {slot}: {line.trim().utf8_lossy()}"
    :release(slot) => "release {slot}"
    :kill(slot) => "kill {slot}"
  })

  described.join(", ")
}

fn Pool.endings(edit self) -> Text {
  described = @take_endings().map(ending => match ending.outcome {
    :answered(_) => "{ending.number} answered"
    :harmful(_) => "{ending.number} harmful"
    :unserved(excuse) => "{ending.number} {excuse.name}"
    :recalled(_) => "{ending.number} recalled"
  })

  described.join(", ")
}

fn Pool.says(edit self, slot: Int, line: Str) { @hear(slot, protocol.parse(line), 0s) }

// The slot's process ends, having read what it was sent.
fn Pool.ends(edit self, slot: Int) { _ = @bury(slot, true, 0s) }

fn Pool.ends_without_reading(edit self, slot: Int, now: Duration) { _ = @bury(slot, false, now) }

// Fills a vacant slot, and returns the orders that follow once its helper is ready.
fn Pool.replace_helper(edit self, slot: Int, now: Duration = 0s) -> Text {
  expect @orders(now) == "start {slot}"
  @says(slot, "ready")
  @orders(now)
}

// A pool whose helpers are all ready, and which has yet to send these requests.
fn warm_pool(policy: Policy, requests: Int) -> Pool {
  var pool = Pool.new(policy)
  _ = pool.plan(0s)
  for slot in 0..policy.helpers { pool.says(slot, "ready") }
  for _ in 0..requests { pool.submit("r".bytes) }
  pool
}

test "requests go to the least busy helper, a few at a time" {
  var pool = warm_pool(Policy { ..usual, helpers: 2 }, 5)
  expect pool.orders() == "send 0: 1 r, send 1: 2 r, send 0: 3 r, send 1: 4 r"
  expect not pool.wants_input()
  pool.says(1, "4 four")
  expect pool.orders() == "send 1: 5 r" and pool.endings() == "4 answered"
  expect pool.wants_input()
}

test "after a crash each suspect gets a fresh helper to itself, ahead of the queue" {
  var pool = warm_pool(usual, 3)
  expect pool.orders() == "send 0: 1 r, send 0: 2 r"
  pool.ends(0)
  expect pool.replace_helper(0) == "send 0: 1 r"

  // The first suspect is innocent, but its helper is no longer fresh enough for the second.
  pool.says(0, "1 one")
  expect pool.orders() == "release 0" and pool.orders() == ""
  pool.ends(0)
  for _ in 0..2 {
    expect pool.replace_helper(0) == "send 0: 2 r"
    pool.ends(0)
  }

  expect pool.endings() == "1 answered, 2 harmful"
  expect pool.replace_helper(0) == "send 0: 3 r"
}

test "the helper that clears the last suspect stays on for ordinary work" {
  var pool = warm_pool(Policy { ..usual, depth: 1 }, 2)
  _ = pool.orders()
  pool.ends(0)
  expect pool.replace_helper(0) == "send 0: 1 r"
  pool.says(0, "1 one")
  expect pool.orders() == "send 0: 2 r"
}

test "a warm helper only makes way for suspects once the input is over" {
  var pool = warm_pool(Policy { ..usual, helpers: 2 }, 3)
  _ = pool.orders()
  pool.says(1, "2 two")
  pool.ends(0)
  expect pool.orders() == "start 0"
  pool.end_input()
  expect pool.orders() == "release 1"
}

test "a helper that hangs is killed, and is only replaced when it's gone" {
  var pool = warm_pool(usual, 1)
  _ = pool.orders()
  expect pool.orders(9s) == "" and pool.orders(10s) == "kill 0" and pool.orders(11s) == ""
  pool.says(0, "1 too late")
  expect pool.endings() == ""
  pool.ends(0)
  expect pool.replace_helper(0, 11s) == "send 0: 1 r"
}

test "a helper that sends an unknown or repeated number is killed, though it has room" {
  var pool = warm_pool(usual, 3)
  _ = pool.orders()
  pool.says(0, "1 one")
  pool.says(0, each("1 again", "3 not sent yet", "99 unknown"))
  expect pool.orders() == "kill 0" and pool.endings() == "1 answered"
}

test "when all is answered the helpers are stopped, and none is started" {
  var pool = warm_pool(Policy { ..usual, helpers: 2 }, 1)
  _ = pool.orders()
  pool.ends(0)
  expect pool.orders() == "send 1: 1 r, start 0"
  pool.says(1, "1 one")
  pool.end_input()
  expect pool.orders() == "kill 0, release 1" and not pool.is_finished()
  for slot in 0..2 { pool.ends(slot) }
  expect pool.orders() == "" and pool.is_finished()
}

test "while no helper can start, requests fail without blame, and then the pool recovers" {
  var pool = Pool.new(usual)
  pool.submit("r".bytes)
  for now in [0s, 500ms, 1500ms] {
    expect pool.orders(now) == "start 0" and pool.endings() == ""
    pool.ends_without_reading(0, now)
    expect pool.orders(now + 499ms) == ""
  }

  expect pool.endings() == "1 no_helper"
  expect pool.replace_helper(0, 1m) == ""
  pool.submit("r".bytes)
  expect pool.orders(1m) == "send 0: 2 r"
}

// Has a helper fail to start now, and checks how long its slot is then left vacant.
fn Pool.fails_to_start(edit self, edit now: Duration, pause: Duration) {
  expect @orders(now) == "start 0"
  @ends_without_reading(0, now)
  now += pause
  expect @orders(now - 1ms) == ""
}

test "the pause doubles with each failed start, until a helper is of some use" {
  var pool = Pool.new(usual), now = 0s
  for pause in [500ms, 1s, 2s, 4s, 8s, 16s, 30s, 30s] { pool.fails_to_start(edit now, pause) }
  expect pool.replace_helper(0, now) == ""
  pool.submit("r".bytes)
  expect pool.orders(now) == "send 0: 1 r"
  pool.ends(0)

  // The slot has all of its tries again, so the suspect waits for it.
  for pause in [500ms, 1s] { pool.fails_to_start(edit now, pause) }
  expect pool.endings() == "" and pool.replace_helper(0, now) == "send 0: 1 r"
}

test "the queue only fails once every slot has used up its tries" {
  var pool = Pool.new(Policy { ..usual, helpers: 2, start_tries: 1 })
  pool.submit("r".bytes)
  expect pool.orders() == "start 0, start 1"
  pool.ends_without_reading(0, 0s)
  expect pool.orders() == "" and pool.endings() == ""
  pool.ends_without_reading(1, 0s)
  expect pool.orders() == "" and pool.endings() == "1 no_helper"
}

test "a helper that's dismissed as it gets ready doesn't keep the queue waiting" {
  var pool = Pool.new(Policy { ..usual, helpers: 2, start_tries: 1 })
  pool.submit("r".bytes)
  _ = pool.orders()
  pool.ends_without_reading(0, 0s)
  expect pool.orders(1s) == "start 0"
  for line in ["ready", "Helper 1.0"] { pool.says(0, line) }
  pool.ends_without_reading(1, 1s)
  expect pool.orders(1s) == "kill 0" and pool.endings() == "1 no_helper"
}

test "a helper that never gets ready is killed" {
  var pool = Pool.new(usual)
  expect pool.orders() == "start 0" and pool.orders(59s) == "" and pool.orders(60s) == "kill 0"
}

test "a request isn't blamed for helpers that die without reading it" {
  var pool = warm_pool(usual, 1)
  _ = pool.orders()
  pool.ends(0)
  for now in [1m, 2m, 3m] {
    expect pool.replace_helper(0, now) == "send 0: 1 r"
    pool.ends_without_reading(0, now)
  }

  expect pool.orders(3m) == "" and pool.endings() == "1 no_helper"
}

test "a request isn't passed around forever by helpers that take turns to ignore it" {
  var pool = warm_pool(Policy { ..usual, helpers: 2 }, 1)
  expect pool.orders() == "send 0: 1 r"

  // Each one lasts until the other has been replaced, so the two slots are never down together.
  for turn in 0..4 {
    (slot, now) = (turn % 2, 1m * turn)
    pool.ends_without_reading(slot, now)
    expect pool.orders(now + 30s) == "send {1 - slot}: 1 r, start {slot}"
    pool.says(slot, "ready")
  }

  pool.ends_without_reading(0, 4m)
  expect pool.orders(4m) == "" and pool.endings() == "1 no_helper"
}

test "a request outlasts a whole pool of idle helpers that quit as it comes" {
  var pool = warm_pool(Policy { ..usual, helpers: 8 }, 1)
  for slot in 0..8 {
    expect pool.orders() == "send {slot}: 1 r"
    pool.ends_without_reading(slot, 0s)
  }

  expect pool.orders() == "" and pool.endings() == ""
}

test "a trial in which a request is read gives it all of its tries again" {
  var pool = warm_pool(usual, 1)
  _ = pool.orders()
  pool.ends(0)
  for turn, has_read in [false, false, true, false, false, true] {
    expect pool.replace_helper(0, 1m * turn) == "send 0: 1 r"
    _ = pool.bury(0, has_read, 1m * turn)
  }

  expect pool.endings() == "1 harmful"
}

test "a helper that quits when it's idle hasn't failed to start" {
  var pool = warm_pool(Policy { ..usual, start_tries: 1 }, 0)
  pool.ends_without_reading(0, 0s)
  pool.submit("r".bytes)
  expect pool.orders() == "" and pool.replace_helper(0, 1s) == "send 0: 1 r"
}

test "when no fresh helper can start, the suspects fail and the warm helpers carry on" {
  var pool = warm_pool(Policy { ..usual, helpers: 2, start_tries: 1 }, 2)
  expect pool.orders() == "send 0: 1 r, send 1: 2 r"
  pool.ends(0)
  expect pool.orders() == "start 0"
  pool.ends_without_reading(0, 0s)
  pool.submit("r".bytes)
  expect pool.orders() == "send 1: 3 r" and pool.endings() == "1 no_helper"
}

test "a recalled request takes its number and ends, ahead of the queue" {
  var pool = warm_pool(usual, 1)
  pool.recall("other".bytes, each(Fate.all))
  pool.submit("r".bytes)
  expect pool.endings() == "2 recalled" and pool.orders() == "send 0: 1 r, send 0: 3 r"
}

fn Pool.reads(edit self, lines: Str) {
  for line in lines.words() { @submit(line.bytes) }
}

// A pool whose helpers have each answered a request, and which has then recalled "bad" as harmful.
fn wary_pool(policy: Policy) -> Pool {
  var pool = warm_pool(policy, policy.helpers)
  _ = pool.orders()
  for slot in 0..policy.helpers { pool.says(slot, "{slot + 1} done") }
  pool.recall("bad".bytes, :harmful)
  _ = pool.endings()
  pool
}

test "a repeat gets one try, alone on a fresh helper, while the input is still open" {
  var pool = wary_pool(Policy { ..usual, strikes: each(1, 2, 9) })
  pool.reads("r bad r")
  expect pool.orders() == "send 0: 3 r"
  pool.says(0, "3 done")
  expect pool.orders() == "release 0"
  pool.ends(0)
  expect pool.replace_helper(0) == "send 0: 4 bad" and pool.orders() == ""
  pool.ends(0)
  expect pool.endings() == "3 answered, 4 harmful" and pool.replace_helper(0) == "send 0: 5 r"
}

test "no helper is retired for a repeat if one is fresh" {
  var pool = wary_pool(Policy { ..usual, helpers: 2 })
  pool.ends(1)
  expect pool.replace_helper(1) == ""
  pool.reads("bad r r r")
  expect pool.orders() == "send 1: 4 bad, send 0: 5 r, send 0: 6 r"
}

test "the first helper to owe nothing makes way for a repeat, and the others carry on" {
  var pool = wary_pool(Policy { ..usual, helpers: 2 })
  pool.reads("r r bad r")
  expect pool.orders() == "send 0: 4 r, send 1: 5 r"
  pool.says(1, "5 done")
  expect pool.orders() == "send 0: 7 r, release 1" and pool.wants_input()
}

test "repeats take turns in one slot while the queue goes on, until too many are waiting" {
  var pool = wary_pool(Policy { ..usual, helpers: 2 })
  pool.reads("bad bad bad bad r")
  expect pool.orders() == "send 1: 8 r, release 0"
  pool.says(1, "8 done")
  pool.reads("bad bad")
  expect pool.orders() == "release 1" and not pool.wants_input()
}

test "repeats don't wait for the input to end while helpers have nothing to do" {
  var pool = wary_pool(Policy { ..usual, helpers: 3 })
  pool.reads("bad bad")
  expect pool.orders() == "release 0" and pool.orders() == "release 1" and pool.orders() == ""
}

test "once a repeat is answered, the copies that were waiting are ordinary again" {
  var pool = wary_pool(Policy { ..usual, helpers: 2 })
  pool.reads("bad bad bad bad r")
  expect pool.orders() == "send 1: 8 r, release 0"
  pool.ends(0)
  expect pool.replace_helper(0) == "send 0: 4 bad"
  pool.says(0, "4 done")
  expect pool.orders() == "send 0: 5 bad, send 0: 6 bad, send 1: 7 bad"
  pool.ends(1)
  expect pool.endings() == "4 answered"
}

test "a copy that was sent before its line was harmful needs all its strikes" {
  var pool = warm_pool(usual, 1)
  _ = pool.orders()
  pool.recall("r".bytes, :harmful)
  pool.ends(0)
  expect pool.endings() == "2 recalled"
  for ended in ["", "1 harmful"] {
    expect pool.replace_helper(0) == "send 0: 1 r"
    pool.ends(0)
    expect pool.endings() == ended
  }
}

test "a repeat that wasn't read still has its one try" {
  var pool = warm_pool(usual, 1)
  pool.recall("r".bytes, :harmful)
  expect pool.orders() == "send 0: 1 r"
  pool.ends_without_reading(0, 0s)
  expect pool.replace_helper(0, 1m) == "send 0: 1 r" and pool.endings() == "2 recalled"
  pool.ends(0)
  expect pool.endings() == "1 harmful"
}

test "when no fresh helper can start, repeats fail without blame and cost no more helpers" {
  var pool = wary_pool(Policy { ..usual, helpers: 2, start_tries: 1 })
  pool.reads("bad bad r")
  expect pool.orders() == "send 1: 6 r, release 0"
  pool.ends(0)
  expect pool.orders() == "start 0"
  pool.ends_without_reading(0, 0s)
  pool.says(1, "6 done")
  expect pool.orders() == "" and pool.endings() == "6 answered, 4 no_helper, 5 no_helper"
}

test "a repeat doesn't count on a slot whose helper may never get ready" {
  var pool = wary_pool(Policy { ..usual, helpers: 2 })
  pool.ends(1)
  expect pool.orders() == "start 1"
  pool.reads("bad")
  expect pool.orders() == "release 0"
}

type Wait = for_room | for_idle_helper | as_repeat | as_suspect

// A round moves at most 64 KiB to or from a helper, so slow rounds get a long answer called a hang.
// If they read the lines that wait, this test runs into its time limit.
test "a round doesn't take longer for a long line that's waiting, whatever it waits for" {
  var pool = wary_pool(usual)
  (good, bad) = (List.filled(16 << 20, u8('g')), List.filled(16 << 20, u8('b')))
  pool.recall(bad, :harmful)
  wait = each(Wait.all)
  lines: List<List<u8>> = match wait {
    :for_room => [good, good, good, bad]
    :for_idle_helper => [good, bad, good]
    :as_repeat => [bad, bad, good]
    :as_suspect => [good, good]
  }

  for line in lines { pool.submit(line) }
  _ = pool.plan(0s)
  if wait is :as_suspect { pool.ends(0) }
  _ = pool.plan(0s)
  for _ in 0..100_000 { expect pool.plan(0s).is_empty() }
}

// A wary pool of two, whose first slot has lost its helper and is starting another.
fn short_handed_pool(start_tries: Count) -> Pool {
  var pool = wary_pool(Policy { ..usual, helpers: 2, start_tries })
  pool.ends(0)
  expect pool.orders() == "start 0"
  pool
}

test "after a failed start, a repeat holds up nothing, and gets the next fresh helper" {
  var pool = short_handed_pool(start_tries: 3)
  pool.ends_without_reading(0, 0s)
  pool.reads("r bad r")
  expect pool.orders() == "send 1: 4 r, send 1: 6 r"
  for line in ["4 done", "6 done"] { pool.says(1, line) }
  expect pool.orders() == "" and pool.replace_helper(0, 1s) == "send 0: 5 bad"
}

test "while a slot is down, a repeat fails at once, unless nothing else can come" {
  var pool = short_handed_pool(start_tries: 1)
  pool.ends_without_reading(0, 0s)
  pool.reads("bad")
  expect pool.orders() == "" and pool.endings() == "4 no_helper"
  pool.reads("bad")
  pool.end_input()
  expect pool.orders() == "release 1" and pool.endings() == ""
}

test "a helper that answers a repeat isn't retired for the next, while another can't start" {
  var pool = short_handed_pool(start_tries: 3)
  pool.ends_without_reading(0, 0s)
  pool.ends(1)
  pool.recall("worse".bytes, :harmful)
  pool.reads("bad worse")
  expect pool.replace_helper(1) == "send 1: 5 bad"
  pool.says(1, "5 done")
  expect pool.orders() == "" and pool.replace_helper(0, 1s) == "send 0: 6 worse"
}

test "after a helper that was ready and never read, a repeat waits for the next one's answer" {
  var pool = short_handed_pool(start_tries: 1)
  pool.says(0, "ready")
  pool.reads("r")
  pool.ends_without_reading(0, 0s)
  expect pool.orders(1s) == "send 1: 4 r, start 0"
  pool.says(0, "ready")
  pool.reads("r bad")
  expect pool.orders(1s) == "send 0: 5 r"
  pool.says(1, "4 done")
  expect pool.orders(1s) == "" and pool.endings() == "4 answered"
  pool.says(0, "5 done")
  pool.reads("r")
  expect pool.orders(1s) == "send 1: 7 r, release 0"
  pool.ends(0)
  expect pool.replace_helper(0, 1s) == "send 0: 6 bad"
}

test "a start that failed before it was ready is over once the next is ready" {
  var pool = short_handed_pool(start_tries: 3)
  pool.ends_without_reading(0, 0s)
  expect pool.replace_helper(0, 1s) == ""
  pool.reads("bad bad")
  expect pool.orders(1s) == "send 0: 4 bad, release 1"
}

test "a round doesn't take longer for many repeats that are waiting" {
  var pool = short_handed_pool(start_tries: 3)
  pool.ends_without_reading(0, 0s)
  pool.reads("bad ".repeat(50_000) + "r")
  expect pool.orders() == "send 1: 50004 r"
  for _ in 0..100_000 { expect pool.plan(0s).is_empty() }
}
