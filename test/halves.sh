#!/bin/sh
# Requests that are larger than a pipe, so that a helper only ever has part of one.
set -eu
. "$(dirname "$0")/tools.sh"

python3 -c 'print("x" * 3_000_000)' > in

# expect_result RESULT ARGUMENT...: the request fails in that way.
expect_result() {
  failure=$1
  shift
  run 1 -n 1 --strikes 1 --start-tries 2 "$@"
  expect_output "1\tfailed\t$failure\n"
}

# It's only blamed by a helper that read some of it.
expect_result no_helper \
  python3 -c 'import select; print("ready", flush=True); select.select([0], [], [])'
test ! -s harmful.txt
grep -q 'helper 2 exited with code 0 after 0 answers; it never read request 1' history.log

expect_result harmful sh -c 'echo ready; dd bs=1 count=1 of=/dev/null 2> /dev/null'
cmp in harmful.txt

# A helper that's being stopped gets no more of it, and doesn't see its input end. If it did, it
# could act on half a request.
begin='trap "" TERM; touch got; echo ready; dd bs=1 count=1 of=/dev/null 2> /dev/null'
read_on='sleep 0.3; cat > got; touch saw_the_end'
expect_no_more() {
  test ! -e saw_the_end
  test "$(wc -c < got)" -lt 2500000
  rm got
}

expect_result harmful sh -c "$begin; echo 999 x; $read_on"
expect_no_more

# The same goes for one that's stopped with the run. Its parent is the pool's child.
run 143 -n 1 sh -c "$begin; kill \$(cut -d' ' -f4 /proc/\$PPID/stat); $read_on"
expect_no_more

# A helper that answers early is retired, but its input only ends after the whole request.
"$PROGRAM" -n 1 sh -c "$begin; echo 1 accepted; sleep 0.1; cat > got" < in > out
printf '1\tok\taccepted\n' | diff - out
{ printf ' '; cat in; } | cmp - got
