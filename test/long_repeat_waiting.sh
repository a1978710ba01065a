#!/bin/sh
# A long repeat waits while a helper works on a long good request.
set -eu

cat > helper.py << 'END'
import sys, time
time.sleep(0.5)
print("ready", flush=True)
for line in sys.stdin.buffer:
    if b" boom" in line[:20]: sys.exit(1)
    sys.stdout.buffer.write(line)
    sys.stdout.buffer.flush()
END

big() { printf $1; head -c 48M /dev/zero | tr '\0' x; echo; }
{ big boom; echo a; echo b; big good; big boom; } > in
"$PROGRAM" -n 1 --depth 2 --strikes 1 --timeout 5s python3 helper.py < in | cut -c 1-16 | sort -n > out
printf '1\tfailed\tharmful\n2\tok\ta\n3\tok\tb\n4\tok\tgoodxxxxxxx\n5\tfailed\tharmful\n' | diff - out
if grep hung history.log; then exit 1; fi
