#!/bin/sh
# README.md says how high the hard `ulimit -n` has to be: 8 for each helper, and 32 more.
set -eu

if [ "$(ulimit -H -n)" -lt 1024 ]; then
  echo 'the hard ulimit -n is below 1,024' > "$SKIP_FILE"
  exit 0
fi

mkfifo log

# run LIMIT HELPERS CODE: keeps every helper busy at once, has each replaced, and checks the code.
run() {
  seq "$2" > in
  code=0
  # A standard error that isn't a file takes the most descriptors.
  cat log > err &
  (
    ulimit -n "$1"
    ulimit -S -n 32
    exec "$PROGRAM" -n "$2" --depth 1 --strikes 1 sh -c 'echo ready; read -r line; sleep 1; exit 1'
  ) < in > out 2> log || code=$?
  wait
  [ $code = "$3" ] || { echo "$2 helpers under $1: exited with $code: $(cat err)"; exit 1; }
}

for helpers in 1 124; do
  run $((8 * helpers + 32)) $helpers 1
  sort -n out > sorted
  seq -f '%g	failed	harmful' $helpers | diff - sorted
  if grep "couldn't be run" history.log || grep ulimit err; then exit 1; fi
done

# With too few, the run stops and says why.
run 128 32 3
grep -q 'ulimit -n' err
