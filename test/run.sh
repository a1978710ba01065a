#!/bin/sh
# Whole runs with real helpers: answers, blame, the history and the limit on a reply.
set -eu
. "$(dirname "$0")/tools.sh"

# expect_results LINE...: the results in order, with spaces for tabs.
expect_results() {
  sort -n out | tr '\t' ' ' > sorted
  printf '%s\n' "$@" | diff - sorted
}

printf 'a\nb\n' > in
run 0 sh -c 'echo ready; exec cat'
expect_results '1 ok a' '2 ok b'

# A helper that says it's ready and then reads nothing gets no request blamed.
for fate in 'exit 1' 'sleep 0.1; exit 1' 'sleep 60'; do
  run 1 -n 2 --timeout 300ms sh -c "echo ready; $fate"
  expect_results '1 failed no_helper' '2 failed no_helper'
done

# Nor does one that only answers its warm-up.
run 1 -n 2 --warm-up ping sh -c 'read -r line; echo "$line"; sleep 0.1'
expect_results '1 failed no_helper' '2 failed no_helper'

# Nor does one that fails first, and only reads the request as it's being stopped.
for failure in true 'sleep 0.1; echo banner'; do
  run 1 -n 1 --timeout 300ms --strikes 1 --start-tries 2 \
    sh -c "trap 'read -r line; exit' TERM; echo ready; $failure; sleep 60"
  expect_results '1 failed no_helper' '2 failed no_helper'
done

# The file of harmful requests can be run again, but not into itself.
dies_at_once='echo ready; read -r line; kill -SEGV $$'
run 1 sh -c "$dies_at_once"
sort harmful.txt | diff in -
run 2 --harmful in sh -c "$dies_at_once"
grep -q 'the input is the file of harmful requests' err
run 2 --history in sh -c "$dies_at_once"
grep -q 'the input is the history file' err

# The user is sent to the history just when it has been kept, wherever it goes.
for place in kept /dev/null /dev/stdout /dev/stderr /dev/fd/3; do
  : > kept
  "$PROGRAM" -n 1 --start-tries 1 --history $place false < in 3>&1 > /dev/null 2> err |
    cat >> kept
  grep -q '2 requests failed' err
  [ "$(grep -c 'says why' err)" = "$(cat kept err | grep -c 'helper 1 exited')" ] ||
    { echo "--history $place: $(cat err)"; exit 1; }
done

# What a helper prints on standard error is passed through.
run 0 -n 1 sh -c 'echo grumble >&2; echo ready; exec cat'
test "$(cat err)" = grumble

# A helper whose line never ends is replaced long before its time is up.
echo a > in
run 1 --max-reply 1 --timeout 1h sh -c 'echo ready; read -r line; exec cat /dev/zero'
expect_results '1 failed harmful'
grep -q 'sent a line that was too long' history.log

# The limit is exact, and counts the number and its space.
python3 -c 'print("x" * (2**20 - 2)); print("x" * (2**20 - 1))' > in
run 1 --max-reply 1 sh -c 'echo ready; exec cat'
test "$(sort -n out | cut -f 2 | paste -s -d " ")" = "ok failed"
