#!/bin/sh
# Another program holds the lock on one of the pool's files, as a suspended run may.
set -eu
. "$(dirname "$0")/tools.sh"

# check FILE FATE ENDING CODE RESULT: FILE is locked during a request's trial, and the helper then
# meets its FATE. A while later comes the ENDING, and the run exits with CODE and prints RESULT.
check() (
  cd "$(mktemp -d ./XXXXXX)"
  echo a > in
  "$PROGRAM" -n 1 --strikes 1 sh -c "echo ready; read -r line; mkdir once 2> /dev/null && exit
    touch on_trial; until [ -e locked ]; do sleep 0.1; done; $2" < in > out 2> err &
  wait_for test -e on_trial
  exec 9< "$1"
  flock 9
  touch locked
  sleep 5
  eval "$3"
  code=0
  wait $! || code=$?
  printf '1\tfailed\t%s\n' "$5" | diff - out
  test $code = "$4"
  if grep 'the grace period after a signal ran out' err; then exit 1; fi
  if [ $code = 143 ]; then grep -q "^warmpool: \"$1\": " err; else cmp in harmful.txt; fi
)

# After a signal, each request still gets its result. With no signal, the pool waits its turn.
check history.log 'sleep 60' 'kill $!' 143 interrupted &
checks=$!
for file in history.log harmful.txt; do
  check $file 'exit 1' 'kill $!' 143 harmful &
  checks="$checks $!"
  check $file 'exit 1' 'flock -u 9' 1 harmful &
  checks="$checks $!"
done

failures=0
for each in $checks; do wait $each || failures=$((failures + 1)); done
[ $failures = 0 ] || { echo "$failures checks failed"; exit 1; }
