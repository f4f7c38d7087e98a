# What the scripts share. Each runs in an empty folder, with the built program's path in $PROGRAM.

# Runs a command that may fail, and leaves its exit code in $code.
run() {
  code=0
  "$@" || code=$?
}

# Fails unless the command exits with this code. What it prints is left in the files out and err.
expect_exit() {
  expected_code=$1
  shift
  run "$@" > out 2> err
  if [ "$code" != "$expected_code" ]; then
    echo "$*: expected exit code $expected_code, but got $code: $(cat err)" >&2
    return 1
  fi
}

# Makes the log `many`. The report that lists all its tests can't fit in a pipe, even though the
# runtime enlarges one for a long write.
many_tests=200000
make_many() { seq "$many_tests" | sed 's/^/test t/' > many; }

# Starts a pack of `many` into this history, and returns once that's stuck in its turn, printing a
# report that nobody reads. Its process is $stuck, and closing descriptor 3 lets it finish. So start
# any other background command with `3<&-`.
start_stuck_pack() {
  rm -f unread
  mkfifo unread
  "$PROGRAM" pack many -o "$1" --top "$many_tests" > unread &
  stuck=$!
  exec 3< unread
  read -r _ <&3
}
