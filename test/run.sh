#!/bin/sh
# Tests the built program, $PROGRAM, with a real helper. It runs in an empty folder.
set -eu

printf 'a\nb\n' | "$PROGRAM" -n 1 sh -c 'echo ready; exec cat' > out
printf '1\tok\ta\n2\tok\tb\n' | diff - out
