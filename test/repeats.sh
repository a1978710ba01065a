#!/bin/sh
# A repeat of a harmful line gets one try, with real helpers that count what they're sent.
set -eu

cat > helper.sh << 'END'
echo ready
while read -r n request; do
  echo "$request" >> seen
  case "$request" in
    boom*|bang) exit 1 ;;
    "slow boom") exec sleep 5 ;;
    "noisy boom") echo nonsense; exec sleep 5 ;;
    flaky) case $(grep -c flaky seen) in 1|2|3|5) exit 1 ;; esac ;;
    count) request="$(grep -c boom seen) tries, $(grep -c boom harmful.txt) saved" ;;
  esac
  echo "$n $request"
done
END

# check OPTIONS REQUESTS RESULTS MESSAGE, where RESULTS leaves out the numbers.
check() {
  code=0
  printf "$2" > in
  "$PROGRAM" -n 1 --history /dev/stderr $1 sh helper.sh < in > out 2> err || code=$?
  [ $code = 1 ] && grep -q -F "$4" err || { echo "$4: exited with $code"; cat err; exit 1; }
  printf "$3" | nl -w 1 | diff - out
}

check_afresh() {
  rm seen harmful.txt
  check "$@"
}

bad='failed\tharmful\n'
repeats='and repeats a harmful request'

check '--depth 1 --journal journal' 'boom\nboom\nboom\ncount\n' \
  "$bad$bad${bad}ok\t5 tries, 3 saved\n" \
  "request 2 is harmful: it failed alone on helper 4, $repeats"
check '--depth 1 --journal journal' 'boom\nboom\nboom\nboom\ncount\n' \
  "$bad$bad$bad${bad}ok\t6 tries, 3 saved\n" \
  "request 4 is harmful: it failed alone on helper 1, $repeats"
check '--depth 1 --journal journal --retry-harmful' 'boom\nboom\ncount\n' \
  "$bad${bad}ok\t10 tries, 3 saved\n" \
  'request 1 is harmful: it failed alone on helpers 2, 3'

check_afresh '--depth 1 --strikes 4' 'boom\nboom\ncount\n' \
  "$bad${bad}ok\t6 tries, 2 saved\n" \
  "request 2 is harmful: it failed alone on helper 6, $repeats"
check_afresh '--depth 1' 'boom\nboom \nboom\ncount\n' \
  "$bad$bad${bad}ok\t7 tries, 3 saved\n" \
  'request 2 is harmful: it failed alone on helpers 5, 6'
check_afresh '--depth 2' 'boom\nbang\nboom\ncount\n' \
  "$bad$bad${bad}ok\t4 tries, 2 saved\n" \
  "request 3 is harmful: it failed alone on helper 6, $repeats"
check_afresh '--depth 1' 'flaky\nflaky\nbang\nflaky\n' \
  "${bad}ok\tflaky\n${bad}ok\tflaky\n" \
  'request 4 was answered alone'
check_afresh '--depth 1 --timeout 700ms' 'slow boom\nslow boom\nnoisy boom\nnoisy boom\ncount\n' \
  "$bad$bad$bad${bad}ok\t8 tries, 4 saved\n" \
  "request 4 is harmful: it failed alone on helper 8, $repeats"

# A whole pool gets 25 copies among 5,000 requests. The first is recalled, so no request is retried.
rm seen
seq 5000 | sed '1~200s/.*/boom/' > in
"$PROGRAM" --journal journal sh helper.sh < in > out 2> err || [ $? = 1 ]
sort -n out | cut -f 3 | sed s/harmful/boom/ | diff - in
[ "$(wc -l < seen)" = 4999 ]
[ "$(grep -c "$repeats" history.log)" = 24 ]
[ "$(grep -c started history.log)" -le $((4 + 2 * 24)) ]
