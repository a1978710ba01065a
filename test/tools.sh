# What the shell scripts share. Each starts in an empty folder, with the built program in $PROGRAM.

# wait_for TEST...: waits up to twenty seconds for the test to pass.
wait_for() {
  for _ in $(seq 200); do
    if "$@"; then return; fi
    sleep 0.1
  done
  echo "still not true: $*" >&2
  exit 1
}

# has_lines COUNT FILE: whether the file has at least that many lines.
has_lines() { [ -e "$2" ] && [ "$(wc -l < "$2")" -ge "$1" ]; }

# run CODE ARGUMENT...: runs the pool on the file in, and checks its exit code. What it prints is
# left in the files out and err.
run() {
  expected=$1
  shift
  code=0
  "$PROGRAM" "$@" < in > out 2> err || code=$?
  [ $code = "$expected" ] || { echo "$*: exited with $code: $(cat err)"; exit 1; }
}

# run_one_helper CODE INPUT ARGUMENT...: the same, with one helper at a time and the history in
# err. INPUT is a format for printf.
run_one_helper() {
  expected=$1
  printf "$2" > in
  shift 2
  run "$expected" -n 1 --history /dev/stderr "$@"
}

# expect_output FORMAT: the last run printed just this.
expect_output() { printf "$1" | diff - out; }

# expect_told TEXT: the last run's standard error has this text.
expect_told() { grep -q -F "$1" err || { echo "not told: $1"; cat err; exit 1; }; }
