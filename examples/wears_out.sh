#!/bin/sh
# A helper with a fault of its own: it answers two requests, and crashes on any third.
echo ready
for _ in 1 2; do
  read -r line || exit 0
  printf '%s\n' "$line"
done
read -r line || exit 0
exit 1
