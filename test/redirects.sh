#!/bin/sh
# The results are kept out of the input and the file of harmful requests.
set -eu

# A run that feeds on its own results mustn't fill the disk.
ulimit -f 1000

echoes='echo ready; exec cat'

# refused PLACE: checks that the run is refused, since its results would go in that place.
refused() {
  code=0
  "$PROGRAM" sh -c "touch started; $echoes" 2> err || code=$?
  [ $code = 2 ] || { echo "results in $1: exited with $code" >&2; exit 1; }
  echo "warmpool: the results can't go in $1" | diff - err >&2
  test ! -e started
  test ! -e history.log
}

printf 'a\nb\n' > requests
cp requests in
ln in other
refused 'the input' < in >> in
refused 'the input' < in >> other

# It's still the input if a script has read a header from it, or has it open for writing too.
{ read -r _; refused 'the input'; } < in >> in
refused 'the input' <> in >&0
cmp requests in

# Here the shell has emptied the input already.
refused 'the input' < in > in
test ! -s in
test ! -e harmful.txt

echo boom > harmful.txt
refused 'the file of harmful requests' < requests >> harmful.txt
test "$(cat harmful.txt)" = boom

# /dev/null or a pipe may be shared.
printf '1\tok\ta\n2\tok\tb\n' > results
"$PROGRAM" --harmful /dev/null sh -c "$echoes" < /dev/null > /dev/null
"$PROGRAM" -n 1 --harmful /dev/stdout sh -c "$echoes" < requests | diff results -

# The history may share a file with the results, and neither loses a line.
"$PROGRAM" -n 1 --history /dev/stderr sh -c "$echoes" < requests > log 2>&1
grep -w ok log | diff results -
grep -v -w ok log | cut -d ' ' -f 2- > told
printf '%s\n' 'a run began' 'helper 1 started' 'helper 1 was retired after 2 answers' | diff - told
