#!/bin/sh
# The file of harmful requests is piped into a run that adds to it.
set -eu

# A run that feeds on the file mustn't fill the disk.
ulimit -S -f 20000

cat > helper.sh << 'END'
echo ready
while read -r n request; do
  case "$request" in boom*) exit 1 ;; esac
  echo "$n $request"
done
END

for i in $(seq 40); do printf "boom$i%60000s\n" x; done > harmful.txt
cp harmful.txt before
test "$(cat harmful.txt | "$PROGRAM" sh helper.sh 2> err | grep -c harmful)" = 40
cmp before harmful.txt

printf 'boom1\nboom22\n' > harmful.txt
printf 'boom1\nboom2\nboom1\nboom2\n' | "$PROGRAM" -n 1 --depth 1 sh helper.sh > out 2> err || [ $? = 1 ]
test "$(grep -c harmful out)" = 4
printf 'boom1\nboom22\nboom2\nboom2\n' | diff - harmful.txt

# It's the same file by any name, and a last line needs no newline.
printf 'boom1\nboom2' > harmful.txt
cp harmful.txt before
for name in harmful.txt /dev/fd/3; do
  cat harmful.txt | "$PROGRAM" --harmful $name sh helper.sh > out 2> err 3>> harmful.txt || [ $? = 1 ]
  test "$(grep -c harmful out)" = 2
  cmp before harmful.txt
done

# A file that isn't regular gets every copy.
printf 'boom\nboom\n' | "$PROGRAM" --harmful /dev/fd/3 sh helper.sh 3>&1 > out 2> err | cat > got
printf 'boom\nboom\n' | diff - got

# A run with nothing harmful doesn't read the file, which would take minutes.
ulimit -S -f "$(ulimit -H -f)"
truncate -s 1T harmful.txt
echo a | timeout 20 "$PROGRAM" sh helper.sh > out
rm harmful.txt
