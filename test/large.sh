#!/bin/sh
# Packs 50,000 tests over 20,000 builds, a log of 750 MB that's kept off the disk.
set -eu

make_log() { python3 "$(dirname "$0")/make_log.py" 50000 20000; }

make_log | "$PROGRAM" pack - -o history > report
grep -q '^750,250,000 outcomes of 50,000 tests in 20,000 builds' report
test "$("$PROGRAM" unpack history | cksum)" = "$(make_log | cksum)"
"$PROGRAM" costs history | cmp - report

# Without companions, this would be over 4 MB.
test "$(wc -c < history)" -lt 1200000

# The history takes one more build.
{ "$PROGRAM" unpack history && echo "build new $(yes P | head -n 50000 | tr -d '\n')"; } |
  "$PROGRAM" pack - -o history > report
grep -q 'in 20,001 builds' report

# It takes another from a report of 50,000 results, and is then just what packing would make.
"$PROGRAM" unpack history | grep '^test ' | cut -c 6- > names
{
  echo '<testsuite>'
  sed -e '1d' -e '2s|.*|<testcase name="&"><failure/></testcase>|' -e '3,$s|.*|<testcase name="&"/>|' names
  echo '<testcase name="late"><skipped/></testcase></testsuite>'
} > report.xml
{
  "$PROGRAM" unpack history
  printf 'test late\nbuild newer -F%sS\n' "$(yes P | head -n 49998 | tr -d '\n')"
} | "$PROGRAM" pack - -o expected > report
test "$("$PROGRAM" add newer report.xml -o history)" = \
  'Added build newer: 49,998 passed, 1 failed, 1 skipped, 0 timed out, 1 absent, 1 new.'
test "$("$PROGRAM" add newer report.xml -o history)" = 'Build newer is already there.'
cmp history expected

# A partial build skips the rest, but for the one that was absent. It's still found after a later
# build has dropped them.
echo '<testsuite><testcase name="late"/></testsuite>' > part.xml
test "$("$PROGRAM" add part part.xml --partial -o history)" = \
  'Added build part: 1 passed, 0 failed, 49,999 skipped, 0 timed out, 1 absent, 0 new.'
"$PROGRAM" add whole part.xml -o history > report
test "$("$PROGRAM" add part part.xml --partial -o history)" = 'Build part is already there.'
test "$("$PROGRAM" unpack history | tail -n 2 | head -n 1)" = \
  "build part -$(yes S | head -n 49999 | tr -d '\n')P"
