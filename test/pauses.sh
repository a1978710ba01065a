#!/bin/sh
# The reader of standard error pauses for longer than the time limits.
set -eu

cat > logs.sh << 'END'
echo ready
while read -r line; do printf '%500s\n' "got $line" >&2; echo "$line"; done
END

seq 400 | "$PROGRAM" --timeout 700ms sh logs.sh 2>&1 > results | { sleep 4; grep -c got; } > count
echo "$(cat count) logged, $(grep -c -w ok results) ok, $(grep -c hung history.log) hung" > found
echo '400 logged, 400 ok, 0 hung' | diff - found

# A start isn't late either, and a real hang is caught once the log flows again.
cat > banner.sh << 'END'
head -c 100000 /dev/zero >&2
echo ready
while read -r n request; do
  [ "$request" = hang ] && exec sleep 9
  echo "$n $request"
done
END

printf 'a\nhang\nb\n' |
  "$PROGRAM" -n 1 --depth 1 --start-tries 1 --start-timeout 700ms --timeout 700ms sh banner.sh \
    2>&1 > results | { sleep 3; cat > /dev/null; }
sort -n results > found
printf '1\tok\ta\n2\tfailed\tharmful\n3\tok\tb\n' | diff - found
