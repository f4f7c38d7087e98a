#!/bin/sh
# A history keeps all that it held if its link or folder is moved while a save waits for its turn.
set -eu
. "$(dirname "$0")/helpers.sh"

make_many
printf 'test other\nbuild 1 P\n' > other
echo '<testsuite name="net"><testcase name="dns"/></testsuite>' > net.xml

# Makes a move while a pack of `many` has its turn at $out, and a second command waits for that.
# The history is then at $old_place, and the second command has to have carried on from it there.
move_during_wait() {
  out=$1 move=$2 old_place=$3 second=$4 expected_code=$5 last_line=$6
  rm -rf h data archive
  mkdir data
  ln -s data/2026.tpk h
  "$PROGRAM" pack other -o data/2027.tpk > /dev/null

  start_stuck_pack "$out"
  "$PROGRAM" $second -o "$out" > /dev/null 2> err 3<&- &
  waiting=$!

  # It's waiting once it has the history's folder open, and a moment has passed.
  for _ in $(seq 600); do
    if ls -l "/proc/$waiting/fd" 2> /dev/null | grep -q '/data$'; then break; fi
    sleep 0.1
  done
  sleep 0.2

  sh -c "$move"
  exec 3<&-
  wait "$stuck"
  run wait "$waiting"
  "$PROGRAM" unpack "$old_place" > log
  head -n "$many_tests" log | cmp - many
  test "$code $(tail -n 1 log | tr -d -)" = "$expected_code $last_line"
}

try_move() {
  move_during_wait "$@" 'add B net.xml' 0 'build B P'
  move_during_wait "$@" 'pack other' 4 "test t$many_tests"
}

try_move h 'ln -sfn data/2028.tpk h' data/2026.tpk
try_move h 'ln -sfn data/2027.tpk h' data/2026.tpk
try_move data/2026.tpk 'mv data archive' archive/2026.tpk
try_move data/2026.tpk 'mv data archive && mkdir data' archive/2026.tpk
