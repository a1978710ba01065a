#!/bin/sh
# Repeats come while helpers can't start, or after they can again.
set -eu
. "$(dirname "$0")/tools.sh"

cat > helper.sh << 'END'
[ -e down ] && { echo >> failed; exit 1; }
echo ready
echo >> started
while read -r n request; do
  case "$request" in
    boom) exit 1 ;;
    warm) until [ -e all_sent ]; do sleep 0.1; done ;;
    bang) [ -e count ] && { echo >> trying; sleep 2; wc -l < trying >> count; }; exit 1 ;;
  esac
  echo "$n $request"
done
END

# warm_up STARTS HELPERS: once there have been that many starts, gives each helper a request.
warm_up() {
  wait_for has_lines $1 started
  sleep 0.5
  yes warm | head -n $2
  sleep 0.5
  touch all_sent
  wait_for has_lines $(($2 + 1)) out
}

# The first repeat costs a helper, since no start has failed yet. The second mustn't.
{
  echo boom
  warm_up 5 2
  touch down
  count=3
  for request in boom a boom b; do
    echo $request
    count=$((count + 1))
    wait_for has_lines $count out
  done
} | "$PROGRAM" -n 2 --depth 1 --start-tries 1 sh helper.sh > out 2> err || [ $? = 1 ]
sort -n out | cut -f 3 | paste -s -d ' ' > found
echo 'harmful warm warm no_helper a no_helper b' | diff - found

# Each slot fails its first start. Much later, four repeats are tried at once.
rm started failed all_sent out
{
  wait_for has_lines 4 failed
  rm down
  wait_for has_lines 4 started
  sleep 0.5
  echo bang
  warm_up 7 4
  touch count
  yes bang | head -n 4
  wait_for has_lines 9 out
} | "$PROGRAM" --depth 1 --start-tries 9 sh helper.sh > out 2> err || [ $? = 1 ]
echo "$(grep -c harmful out) harmful, $(head -n 1 count) at once" > found
echo '5 harmful, 4 at once' | diff - found
