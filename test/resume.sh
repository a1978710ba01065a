#!/bin/sh
# One journal sees a run through a stop, changed input, a mended helper and an outage.
set -eu
. "$(dirname "$0")/tools.sh"

# Each answer has the tag of the run that got it.
cat > helper.sh << 'END'
tag=$(cat tag)
[ "$tag" = down ] && exit 1
echo ready
while read -r n request; do
  case "$request $tag" in
    "boom fixed") ;;
    boom*) exit 1 ;;
    "stop one") sleep 0.5; kill -TERM $(cut -d" " -f4 /proc/$PPID/stat); sleep 5; exit ;;
    saved*) request="saved $(grep -c boom harmful.txt)" ;;
  esac
  echo "$n $request $tag"
done
END

options='--depth 1 --journal journal'
first='1\tok\ta one\n'
harmful='2\tfailed\tharmful\n'
fixed='2\tok\tboom fixed\n'
third='3\tok\tstop two\n'

echo one > tag
run_one_helper 143 'a\nboom\nstop\nd\n' $options sh helper.sh
expect_output "$first${harmful}3\tfailed\tinterrupted\n4\tfailed\tinterrupted\n"
expect_told 'the run was stopped by signal 15; 2 requests interrupted'

echo two > tag
run_one_helper 1 'a\nboom\nstop\nd\n' $options sh helper.sh
expect_output "$first$harmful${third}4\tok\td two\n"
expect_told '2 requests recalled from the journal'

echo three > tag
run_one_helper 1 'a\nboom\nstop\nD\na\nsaved\n' $options sh helper.sh
expect_output "$first$harmful${third}4\tok\tD three\n5\tok\ta three\n6\tok\tsaved 1 three\n"
expect_told 'request 2 is harmful: recalled from the journal'

echo fixed > tag
run_one_helper 0 'a\nboom\n' $options --retry-harmful sh helper.sh
expect_output "$first$fixed"
expect_told '1 request recalled from the journal'

echo down > tag
run_one_helper 1 'a\nboom\nstop\nd\ne\n' $options --start-tries 1 sh helper.sh
expect_output "$first$fixed${third}4\tok\td two\n5\tfailed\tno_helper\n"
expect_told '4 requests recalled from the journal'

# expect_refusal MESSAGE ARGUMENT...
expect_refusal() {
  message=$1
  shift
  run_one_helper 2 'a\n' $options "$@"
  expect_output ''
  expect_told "warmpool: $message"
}

echo one > tag
expect_refusal 'the journal is for another helper' sh helper.sh other
expect_refusal 'the journal needs a file of its own' --harmful ./journal sh helper.sh
printf "$first$harmful" > journal
expect_refusal "the journal is damaged, or isn't one" sh helper.sh

# Arguments are compared byte for byte, even if they aren't UTF-8.
: > journal
run_one_helper 0 'a\n' $options sh helper.sh "$(printf '\376')"
expect_output "$first"
expect_told 'a run began'
expect_refusal 'the journal is for another helper' sh helper.sh "$(printf '\377')"
