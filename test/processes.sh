#!/bin/sh
# No more helpers run than were asked for, and none outlives the pool, however it ends.
set -eu
. "$(dirname "$0")/tools.sh"

# This helper ignores SIGTERM and the end of its input, and so does a child in another session. They
# share a lock, so a second copy can't get it until both are gone.
cat > stubborn <<'END'
#!/bin/sh
exec 9> lock
flock -n 9 || echo overlap >> overlaps
trap '' TERM
setsid sleep 60 &
echo ready
while read -r number request; do
  if [ "$request" = hang ]; then touch hanging; sleep 60; fi
  echo "$number $request"
done
sleep 60
END
chmod +x stubborn

code=0
printf 'hang\na\n' | "$PROGRAM" -n 1 --timeout 1s ./stubborn > out 2> err || code=$?
test $code = 1
printf '2\tok\ta\n1\tfailed\tharmful\n' | diff - out
flock -n lock true

echo hang > in
for signal in TERM KILL; do
  rm -f hanging
  "$PROGRAM" -n 1 ./stubborn < in > out &
  wait_for test -e hanging
  kill -$signal $!
  code=0
  wait $! || code=$?
  if [ $signal = TERM ]; then
    test $code = 143
    printf '1\tfailed\tinterrupted\n' | diff - out
    flock -n lock true
  else
    wait_for flock -n lock true
  fi
done

test ! -e overlaps

# A helper's death is noticed even if another program has its output open, as a daemon may.
echo a > in
"$PROGRAM" -n 1 --timeout 10s --history held.log sh -c 'echo ready; [ -e pid ] && exec cat
  read -r line; (echo $$ > pid); until [ -e held ]; do sleep 0.1; done; exit 7' < in > out &
wait_for test -s pid
exec 8> "/proc/$(cat pid)/fd/1"
touch held
wait $!
exec 8>&-
grep -q 'helper 1 exited with code 7' held.log || { cat held.log; exit 1; }

# Hundreds of replacements need no more descriptors than a few do.
seq 150 > in
code=0
(ulimit -n 64; "$PROGRAM" -n 2 sh -c 'echo ready; read -r line; exit 1' < in > out 2> err) || code=$?
test $code = 1
test "$(grep -c 'failed.harmful' out)" = 150
