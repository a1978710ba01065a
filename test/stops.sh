#!/bin/sh
# What the history says of a run that's cut short, with real signals and pipes.
set -eu
. "$(dirname "$0")/tools.sh"

# A helper's parent only watches it, and is the pool's child.
pool='$(cut -d" " -f4 /proc/$PPID/stat)'

# expect_history LINE...: the history's last lines, without their times.
expect_history() {
  grep '^[0-9]' err | cut -d ' ' -f 2- | tail -n $# > told
  printf '%s\n' "$@" | diff - told
}

run_one_helper 143 'a\nb\nc\n' \
  sh -c "echo ready; read -r line; echo \"\$line\"; sleep 0.5; kill $pool; sleep 5"
expect_output '1\tok\ta\n2\tfailed\tinterrupted\n3\tfailed\tinterrupted\n'
expect_history 'helper 1 was stopped with the run after 1 answer; it owed requests 2, 3' \
  'the run was stopped by signal 15; 2 requests interrupted'

run_one_helper 129 'a\n' sh -c "sleep 0.5; kill -HUP $pool; sleep 5"
expect_output '1\tfailed\tinterrupted\n'
expect_history 'helper 1 was stopped with the run before it was ready' \
  'the run was stopped by signal 1; 1 request interrupted'

run_one_helper 143 'a\nb\n' \
  sh -c "trap '' TERM; echo ready; read -r line; echo 999 x; sleep 0.3; kill $pool; sleep 5"
expect_output '1\tfailed\tinterrupted\n2\tfailed\tinterrupted\n'
expect_history \
  'helper 1 sent the unknown or repeated number 999 after 0 answers; it owed requests 1, 2' \
  "request 1 couldn't be retried" "request 2 couldn't be retried" \
  'verdict on helper 1: undecided' 'the run was stopped by signal 15; 2 requests interrupted'

on_trial='echo ready; read -r line; if [ ! -e once ]; then touch once; exit 1; fi'
run_one_helper 143 'a\n' --strikes 1 sh -c "$on_trial; sleep 0.5; kill $pool; sleep 5"
expect_output '1\tfailed\tinterrupted\n'
expect_history 'helper 2 was stopped with the run after 0 answers; it owed request 1' \
  "request 1 couldn't be retried" 'verdict on helper 1: undecided' \
  'the run was stopped by signal 15; 1 request interrupted'

# expect_exit CODE: waits for the pool that's in the background.
expect_exit() {
  code=0
  wait $! || code=$?
  test $code = "$1"
}

# A service manager signals the helpers along with the pool. The pool is suspended meanwhile, so
# that it learns of the signal and of its helper's end together.
rm once
"$PROGRAM" -n 1 --strikes 1 --history /dev/stderr sh -c "$on_trial; echo \$\$ > pid; exec sleep 60" \
  < in > out 2> err &
wait_for test -s pid
kill -STOP $!
kill $! "$(cat pid)"
wait_for test ! -e "/proc/$(cat pid)"
sleep 0.2
kill -CONT $!
expect_exit 143
expect_output '1\tfailed\tinterrupted\n'
test ! -s harmful.txt
expect_history 'helper 2 was stopped with the run after 0 answers; it owed request 1' \
  "request 1 couldn't be retried" 'verdict on helper 1: undecided' \
  'the run was stopped by signal 15; 1 request interrupted'

# A reader that has stalled doesn't hold up the history, and still gets each result once if it comes
# back. What fills its pipe is a long answer before the signal, or the many failures after it.
mkfifo results
for answer_bytes in 3000000 1; do
  seq 10000 > in
  rm -f answered
  "$PROGRAM" -n 1 --history /dev/stderr sh -c "echo ready; read -r line
    printf '1 %0${answer_bytes}d\n' 0; touch answered; exec sleep 60" < in > results 2> err &
  exec 3< results
  wait_for test -e answered
  sleep 0.5
  kill $!
  wait_for grep -q 'the run was stopped' err
  sleep 0.5
  cat <&3 > out
  expect_exit 143
  { printf "1\tok\t%0${answer_bytes}d\n" 0; seq -f '%g	failed	interrupted' 2 10000; } | cmp - out
  expect_history 'helper 1 was stopped with the run after 1 answer; it owed requests 2, 3, 4, 5' \
    'the run was stopped by signal 15; 9,999 requests interrupted'
  test "$(grep -v '^[0-9]' err)" = 'warmpool: 9,999 requests failed, and the history says why'
done

# Nor is anything said to be lost, if that answer was the only one.
echo a > in
rm answered
"$PROGRAM" -n 1 sh -c "echo ready; read -r line
  printf '1 %03000000d\n' 0; touch answered; exec sleep 60" < in > results 2> err &
exec 3< results
wait_for test -e answered
sleep 0.5
kill $!
wait_for grep -q 'the run was stopped' history.log
cat <&3 > out
expect_exit 143
printf '1\tok\t%03000000d\n' 0 | cmp - out
diff /dev/null err
