#!/bin/sh
# A helper isn't blamed for time in which the pool wasn't listening to it, or it owed nothing.
set -eu

expect_no_replacement() {
  if grep 'in place of' history.log; then exit 1; fi
}

# The reader of the results takes longer than the time limit, while helpers wait on full pipes.
python3 -c 'print(("x" * 2_000_000 + "\n") * 8, end="")' > in
"$PROGRAM" -n 2 --timeout 2s sh -c 'echo ready; exec cat' < in | { sleep 4; cut -f 2; } > out
test "$(grep -cx ok out)" = 8
expect_no_replacement

# The pool is suspended, as by Ctrl-Z, and its helper begins a long answer meanwhile.
head -n 1 in > one
"$PROGRAM" -n 1 --timeout 2s \
  sh -c 'until [ -s pool ]; do sleep 0.1; done; echo ready
    head -n 1 > got; kill -STOP "$(cat pool)"; cat got; exec cat' \
  < one > out &
echo $! > pool
sleep 5
kill -CONT $!
wait $!
test "$(cut -f 2 out)" = ok
expect_no_replacement

# through_lull STARTS COMMAND: a helper that runs COMMAND before each answer waits twice its time
# limit between two requests. Only that many helpers are started.
through_lull() {
  rm history.log
  { echo a; sleep 3; echo b; } | "$PROGRAM" -n 1 --timeout 1500ms \
    sh -c "echo ready; while read -r line; do $2; sleep 0.3; echo \"\$line\"; done" > out
  printf '1\tok\ta\n2\tok\tb\n' | diff - out
  test "$(grep -c started history.log)" = "$1"
}

through_lull 1 true

# This time, the helper that waits is one that has cleared a suspect.
through_lull 2 '[ -e once ] || { touch once; exit 1; }'
