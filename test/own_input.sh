#!/bin/sh
# No command writes to the file that it reads, however each of them is given.
set -eu

printf 'test a\nbuild 1 P\ntest b\nbuild 2 FS\n' > log
"$PROGRAM" pack log -o history > /dev/null
echo '<testsuite><testcase name="a"/></testsuite>' > report
ln -s input link
failures=0

# Runs a command line while `input` is a copy of $original. That and `kept` have to stay the same.
try() {
  expected_code=$1
  rm -f input hard_link
  cat "$original" > input
  ln input hard_link
  cp history kept
  : > other
  code=0
  sh -c "$2" > out 2> err || code=$?
  if [ "$code" != "$expected_code" ] || ! cmp -s input "$original" || ! cmp -s kept history; then
    echo "$2: exited with $code, and should exit with $expected_code and change nothing"
    failures=$((failures + 1))
  fi
}

# Each output has FILE where the file's name goes.
try_outputs() {
  command=$1
  original=$2
  shift 2
  for source in input link hard_link '- < input' '- <> input' '/dev/stdin < input'; do
    for output in "$@"; do
      line="\"\$PROGRAM\" $command $source ${output%FILE}"
      for file in input link hard_link; do try 2 "$line$file"; done
      try 0 "${line}other"
    done
  done
}

try_outputs pack log '-o FILE' '-o kept >> FILE' '-o kept 1<> FILE'
try_outputs 'pack --replace' log '-o FILE' '-o kept >> FILE'
try_outputs 'add 1' report '-o FILE' '-o kept >> FILE' '-o kept 1<> FILE'
try_outputs unpack history '-o FILE' '>> FILE' '1<> FILE' '-o /dev/stdout >> FILE'
try_outputs costs history '>> FILE' '1<> FILE'

# It's still the input when some of it has been read already.
{ echo heading; cat log; } > headed
original=headed
try 2 '{ read -r _; "$PROGRAM" pack - -o input; } < input'

# The history that a pack or an add carries on from is an input too, even if the build is there.
original=history
for output in '>> input' '1<> input' '>> hard_link'; do
  try 2 "\"\$PROGRAM\" pack log -o link $output"
  for id in 1 3; do try 2 "\"\$PROGRAM\" add $id report -o link $output"; done
done

# Here the shell empties the log, which mustn't cost the history too.
original=/dev/null
try 2 '"$PROGRAM" pack input -o kept > input'

# A device can be both, as a terminal is.
try 0 '"$PROGRAM" pack - -o other < /dev/null > /dev/null'

test "$failures" = 0
