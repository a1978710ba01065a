#!/bin/sh
# A run that has several things wrong is refused for the first. Each case here has two, which are
# next to each other in that order.
set -eu

echo a > in
echo 'This is no journal.' > notes
mkdir folder other

# refused MESSAGE ARGUMENT...: the run is refused with just that message, and prints nothing.
refused() {
  message=$1
  shift
  code=0
  "$PROGRAM" "$@" < in >> "$output" 2> err || code=$?
  echo "warmpool: $message" | diff - err
  test $code = 2
  test ! -s out
  echo a | diff - in
}

output=out
refused 'the journal needs a file of its own' --journal folder --harmful folder cat
refused "\"folder\": it's a folder" --harmful folder --history other cat
refused "\"other\": it's a folder" --history other missing

output=in
refused "can't run missing: no such file or folder" missing
refused "the results can't go in the input" --harmful in cat

output=out
refused 'the input is the file of harmful requests, so name another with --harmful' \
  --harmful in --history in cat
refused 'the input is the history file, so name another with --history' \
  --history in --harmful out cat
refused "the results can't go in the file of harmful requests" --harmful out --journal out cat
refused 'the journal needs a file of its own' --history notes --journal notes cat
refused "the journal is damaged, or isn't one" --harmful same --history ./same --journal notes cat
test ! -e same
refused '"nowhere/harmful": no such file or folder' \
  --harmful nowhere/harmful --history nowhere/history cat
refused "the history can't go in the file of harmful requests" --harmful same --history ./same cat
