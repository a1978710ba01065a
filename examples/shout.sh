#!/bin/sh
# A helper to try the pool on. It starts slowly, answers in capitals, and crashes on "boom".
sleep 1
echo ready
while read -r number request; do
  if [ "$request" = boom ]; then kill -KILL $$; fi
  printf '%s %s\n' "$number" "$(printf %s "$request" | tr a-z A-Z)"
done
