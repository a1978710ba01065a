#!/bin/sh
# Each way in which a real helper can fail gets its results, and its line in the history.
set -eu
. "$(dirname "$0")/tools.sh"

# An answer says which start of the helper gave it.
cat > helper.sh << 'END'
echo started >> starts
life=$(wc -l < starts)
echo ready
while read -r n request; do
  case $request in
    boom) kill -KILL $$ ;;
    once) mkdir crashed 2> /dev/null && exit 7 ;;
    twice) printf '%s first\n%s second\n' "$n" "$n"; continue ;;
    long) printf '%s ' "$n"; head -c 1048576 /dev/zero | tr '\0' x; echo; continue ;;
  esac
  echo "$n $request from helper $life"
done
END

run_one_helper 1 'a\nboom\nc\n' sh helper.sh
expect_output '1\tok\ta from helper 1\n3\tok\tc from helper 3\n2\tfailed\tharmful\n'
expect_told 'verdict on helper 1: the fault of request 2'

rm starts
run_one_helper 0 'a\nonce\nc\n' sh helper.sh
expect_output '1\tok\ta from helper 1\n2\tok\tonce from helper 2\n3\tok\tc from helper 3\n'
expect_told 'verdict on helper 1: its own fault'

rm starts
run_one_helper 0 'a\ntwice\nc\n' --depth 1 sh helper.sh
expect_output '1\tok\ta from helper 1\n2\tok\tfirst\n3\tok\tc from helper 2\n'
expect_told 'helper 1 sent the unknown or repeated number 2 after 2 answers'

rm starts
run_one_helper 1 'a\nlong\nc\n' --depth 1 --max-reply 1 sh helper.sh
expect_output '1\tok\ta from helper 1\n2\tfailed\tharmful\n3\tok\tc from helper 4\n'
expect_told 'helper 3 sent a line that was too long after 0 answers; request 2 failed alone'

run_one_helper 1 'a\nb\n' --warm-up ping --start-tries 2 sh -c 'read -r line; exit 1'
expect_output '1\tfailed\tno_helper\n2\tfailed\tno_helper\n'
expect_told 'helper 2 exited with code 1 before it was ready'

# Answering in reverse is no failure, whatever the requests hold.
cat > backward.sh << 'END'
echo ready
IFS= read -r a
IFS= read -r b
IFS= read -r c
printf '%s\n' "$c" "$b" "$a"
read -r end
END

run_one_helper 0 'a\tb\n\n no newline' sh backward.sh
expect_output '3\tok\t no newline\n2\tok\t\n1\tok\ta\tb\n'
expect_told 'helper 1 was retired after 3 answers'
