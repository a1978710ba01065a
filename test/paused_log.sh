#!/bin/sh
# The reader of standard error pauses for longer than the time limits.
set -eu

cat > logs.sh << 'END'
echo ready
while read -r line; do printf '%500s\n' "got $line" >&2; echo "$line"; done
END

seq 400 | "$PROGRAM" --timeout 700ms sh logs.sh 2>&1 > results | { sleep 4; grep -c got; } > count
echo "$(cat count) logged, $(grep -c -w ok results) ok, $(grep -c hung history.log) hung" > found
echo '400 logged, 400 ok, 0 hung' | diff - found

# A start isn't late either, and a real hang is caught once the log flows again.
cat > banner.sh << 'END'
head -c 100000 /dev/zero >&2
echo ready
while read -r n request; do
  [ "$request" = hang ] && exec sleep 9
  echo "$n $request"
done
END

printf 'a\nhang\nb\n' |
  "$PROGRAM" -n 1 --depth 1 --start-tries 1 --start-timeout 700ms --timeout 700ms sh banner.sh \
    2>&1 > results | { sleep 3; cat > /dev/null; }
sort -n results > found
printf '1\tok\ta\n2\tfailed\tharmful\n3\tok\tb\n' | diff - found

# Nor does a pause use up a limit, however much the reader takes just before and after it.
cat > chatty.sh << 'END'
echo ready
read -r line
head -c 8000000 /dev/zero >&2
echo "$line"
END

echo a | "$PROGRAM" -n 1 --timeout 2s --history chatty.log sh chatty.sh 2>&1 > found |
  { head -c 4000000; sleep 3; cat; } > /dev/null
printf '1\tok\ta\n' | diff - found
if grep hung chatty.log; then exit 1; fi

# What was logged before a signal still arrives, if the reader soon comes back.
{
  "$PROGRAM" -n 1 sh -c 'head -c 100000 /dev/zero >&2; touch logged; exec sleep 60' < results &
  until [ -e logged ]; do sleep 0.1; done
  kill $!
  touch signaled
} 2>&1 > /dev/null | {
  until [ -e signaled ]; do sleep 0.1; done
  sleep 1
  tr -c -d '\0' | wc -c
} > found
echo 100000 | diff - found

# No request is blamed if the reader goes away.
seq 400 | "$PROGRAM" sh logs.sh 2>&1 > results | true
test "$(grep -c -w ok results)" = 400

# In a pipe that they share, what a helper logged comes ahead of its answer.
seq 5000 |
  "$PROGRAM" sh -c 'echo ready; while read -r n _; do echo "$n log" >&2; echo "$n"; done' 2>&1 |
  awk '$2 == "log" { seen[$1] = 1 } $2 == "ok" && seen[$1] { n++ } END { print n }' > found
echo 5000 | diff - found

# A helper that floods the log is still caught when it hangs, and when it won't exit.
echo a | "$PROGRAM" -n 1 --strikes 1 --timeout 200ms sh -c 'echo ready; read -r _; exec yes >&2' \
  2>&1 > results | cat > /dev/null
printf '1\tfailed\tharmful\n' | diff - results
echo a | "$PROGRAM" -n 1 sh -c 'echo ready; cat; exec yes >&2' 2>&1 > results | cat > /dev/null
printf '1\tok\ta\n' | diff - results
