#!/bin/sh
# The file of harmful requests is piped into a run that adds to it.
set -eu

# A run that feeds on the file mustn't fill the disk.
ulimit -f 20000

cat > helper.sh << 'END'
echo ready
while read -r n request; do
  case "$request" in boom*) exit 1 ;; esac
  echo "$n $request"
done
END

for i in $(seq 40); do printf "boom$i%60000s\n" x; done > harmful.txt
cp harmful.txt before
test "$(cat harmful.txt | "$PROGRAM" sh helper.sh 2> err | grep -c harmful)" = 40
cmp before harmful.txt

printf 'boom1\nboom22\n' > harmful.txt
printf 'boom1\nboom2\nboom1\nboom2\n' | "$PROGRAM" -n 1 --depth 1 sh helper.sh > out 2> err || [ $? = 1 ]
test "$(grep -c harmful out)" = 4
printf 'boom1\nboom22\nboom2\nboom2\n' | diff - harmful.txt
