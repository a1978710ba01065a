#!/bin/sh
# A repeat of a harmful line gets one try, with real helpers that count what they're sent.
set -eu
. "$(dirname "$0")/tools.sh"

cat > helper.sh << 'END'
echo ready
while read -r n request; do
  echo "$request" >> seen
  case "$request" in
    boom*|bang) exit 1 ;;
    "slow boom") exec sleep 5 ;;
    "noisy boom") echo nonsense; exec sleep 5 ;;
    flaky) case $(grep -c flaky seen) in 1|2|3|5) exit 1 ;; esac ;;
    count) request="$(grep -c boom seen) tries, $(grep -c boom harmful.txt) saved" ;;
  esac
  echo "$n $request"
done
END

bad='failed\tharmful\n'
repeats='and repeats a harmful request'

run_one_helper 1 'boom\nboom\nboom\ncount\n' --depth 1 --journal journal sh helper.sh
expect_output "1\t${bad}2\t${bad}3\t${bad}4\tok\t5 tries, 3 saved\n"
expect_told "request 2 is harmful: it failed alone on helper 4, $repeats"

run_one_helper 1 'boom\nboom\nboom\nboom\ncount\n' --depth 1 --journal journal sh helper.sh
expect_output "1\t${bad}2\t${bad}3\t${bad}4\t${bad}5\tok\t6 tries, 3 saved\n"
expect_told "request 4 is harmful: it failed alone on helper 1, $repeats"

run_one_helper 1 'boom\nboom\ncount\n' --depth 1 --journal journal --retry-harmful sh helper.sh
expect_output "1\t${bad}2\t${bad}3\tok\t10 tries, 3 saved\n"
expect_told 'request 1 is harmful: it failed alone on helpers 2, 3'

rm seen harmful.txt
run_one_helper 1 'boom\nboom\ncount\n' --depth 1 --strikes 4 sh helper.sh
expect_output "1\t${bad}2\t${bad}3\tok\t6 tries, 2 saved\n"
expect_told "request 2 is harmful: it failed alone on helper 6, $repeats"

rm seen harmful.txt
run_one_helper 1 'boom\nboom \nboom\ncount\n' --depth 1 sh helper.sh
expect_output "1\t${bad}2\t${bad}3\t${bad}4\tok\t7 tries, 3 saved\n"
expect_told 'request 2 is harmful: it failed alone on helpers 5, 6'

rm seen harmful.txt
run_one_helper 1 'boom\nbang\nboom\ncount\n' --depth 2 sh helper.sh
expect_output "1\t${bad}2\t${bad}3\t${bad}4\tok\t4 tries, 2 saved\n"
expect_told "request 3 is harmful: it failed alone on helper 6, $repeats"

rm seen harmful.txt
run_one_helper 1 'flaky\nflaky\nbang\nflaky\n' --depth 1 sh helper.sh
expect_output "1\t${bad}2\tok\tflaky\n3\t${bad}4\tok\tflaky\n"
expect_told 'request 4 was answered alone'

rm seen harmful.txt
run_one_helper 1 'slow boom\nslow boom\nnoisy boom\nnoisy boom\ncount\n' \
  --depth 1 --timeout 700ms sh helper.sh
expect_output "1\t${bad}2\t${bad}3\t${bad}4\t${bad}5\tok\t8 tries, 4 saved\n"
expect_told "request 4 is harmful: it failed alone on helper 8, $repeats"

# A whole pool gets 25 copies among 5,000 requests. The first is recalled, so no request is retried.
rm seen
seq 5000 | sed '1~200s/.*/boom/' > in
"$PROGRAM" --journal journal sh helper.sh < in > out 2> err || [ $? = 1 ]
sort -n out | cut -f 3 | sed s/harmful/boom/ | diff - in
[ "$(wc -l < seen)" = 4999 ]
[ "$(grep -c "$repeats" history.log)" = 24 ]
[ "$(grep -c started history.log)" -le $((4 + 2 * 24)) ]
