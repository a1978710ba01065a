#!/bin/sh
# A helper logs without end, and the reader of standard error is slower than it.
set -eu

cat > helper.sh << 'END'
echo ready
while read -r n request; do
  case $request in
    spin) exec yes "error: retrying the connection" >&2 ;;
    hang) exec sleep 60 ;;
    note) echo "noted $n" >&2 ;;
    long) head -c 1000000 /dev/zero >&2 ;;
  esac
  echo "$n $request"
done
END

cat > reader.py << 'END'
# Takes up to BYTES at a time, SECONDS apart. Prints how much it took.
import os, sys, time
total = 0
while chunk := os.read(0, int(sys.argv[1])):
    total += len(chunk)
    time.sleep(float(sys.argv[2]))
print(total)
END

# These take about 2 MiB and a third of a MiB each second.
brisk_reader() { python3 reader.py 65536 0.03 > taken; }
slow_reader() { python3 reader.py 4096 0.012 > taken; }

# Its standard output is the log.
pool() {
  rm -f harmful.txt history.log
  timeout 20 "$PROGRAM" "$@" 2>&1 > results
}

printf 'a\nspin\nb\n' | pool -n 2 --timeout 500ms sh helper.sh | brisk_reader
sort -n results > found
printf '1\tok\ta\n2\tfailed\tharmful\n3\tok\tb\n' | diff - found
echo spin | diff - harmful.txt

# The flood hides no other helper's hang.
{ echo spin; yes note | head -n 10; echo hang; } |
  pool -n 3 --depth 1 --strikes 1 --timeout 1s sh helper.sh | brisk_reader
test "$(grep -c -w ok results)" = 10
sort harmful.txt > found
printf 'hang\nspin\n' | diff - found

# A helper floods the log as it starts, and another once its input has ended.
echo a | pool -n 1 --start-tries 1 --start-timeout 500ms sh -c 'exec yes >&2' | brisk_reader
printf '1\tfailed\tno_helper\n' | diff - results
test "$(grep -c 'ran out of time' history.log)" = 1

{ echo a | pool -n 1 sh -c 'echo ready; cat; exec yes >&2' && touch finished; } | brisk_reader
printf '1\tok\ta\n' | diff - results
test -e finished

# Behind a slow reader, a flood is still caught, and a helper that logs under a MiB isn't.
echo spin | pool -n 1 --strikes 1 --timeout 300ms sh helper.sh | slow_reader
printf '1\tfailed\tharmful\n' | diff - results

echo long | pool -n 1 --timeout 1500ms sh helper.sh | slow_reader
printf '1\tok\tlong\n' | diff - results
echo 1000000 | diff - taken
if grep hung history.log; then exit 1; fi

# The flood is caught after a pause, and not during it.
echo spin | pool -n 1 --strikes 1 --timeout 500ms sh helper.sh |
  { sleep 2; cp history.log paused.log; brisk_reader; }
if grep hung paused.log; then exit 1; fi
printf '1\tfailed\tharmful\n' | diff - results
