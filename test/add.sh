#!/bin/sh
# Adds builds from reports, as real processes, on real files and pipes.
set -eu
. "$(dirname "$0")/helpers.sh"

report() { echo "<testsuite><testcase name='all'/><testcase name='$1'><error/></testcase></testsuite>"; }

# Eight jobs each run three times at once, while packs try to put back what they last saw.
for job in 1 2 3 4 5 6 7 8; do
  for _ in 1 2 3; do
    report "t$job" | { run "$PROGRAM" add "$job" - -o history >> out 2>> err; echo "$code" >> codes; } &
  done
  { "$PROGRAM" unpack history | "$PROGRAM" pack - -o history || true; } > /dev/null 2>&1 &
done
wait

# All 24 adds exit with 0, and just one of each job's records its build.
test "$(grep -cx 0 codes)" = 24
test "$(grep -c '^Added' out) $(grep -c 'already there' out)" = '8 16'
test "$("$PROGRAM" unpack history | awk '/^build/ { print $2 }' | sort)" = "$(seq 8)"
"$PROGRAM" unpack history | "$PROGRAM" pack - -o repacked > /dev/null
cmp history repacked

# A retry doesn't even replace the file with the same bytes.
report t1 > report.xml
before=$(stat -c '%i %y' history)
expect_exit 0 "$PROGRAM" add 1 report.xml -o history
test "$(stat -c '%i %y' history)" = "$before"

# An add that can't print its line fails, and one with an ID that isn't UTF-8 doesn't start.
expect_exit 3 sh -c '"$PROGRAM" add 9 report.xml -o history > /dev/full'
expect_exit 2 "$PROGRAM" add "$(printf '9\351')" report.xml -o history
cmp history repacked
test "$(ls -A)" = "$(ls)"

# One that's waiting for its report holds up no other, and is saved even if nobody reads its line.
mkfifo slow
{ "$PROGRAM" add 10 - -o history < slow && touch succeeded; } | true &
exec 3> slow
expect_exit 0 "$PROGRAM" add 9 report.xml -o history
report t1 >&3
exec 3>&-
wait
test -e succeeded
test "$("$PROGRAM" unpack history | tail -n 2 | cut -d ' ' -f 2 | paste -s -d ' ')" = '9 10'
