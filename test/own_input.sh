#!/bin/sh
# No command writes to the file that it reads, however each of them is given.
set -eu
. "$(dirname "$0")/helpers.sh"

printf 'test a\nbuild 1 P\ntest b\nbuild 2 FS\n' > log
"$PROGRAM" pack log -o history > /dev/null
echo '<testsuite><testcase name="a"/></testsuite>' > report
ln -s input link

# Expects this exit code from a command line, which runs while `input` is a copy of $original. That
# and `kept` have to stay the same.
expect_unchanged() {
  rm -f input hard_link
  cat "$original" > input
  ln input hard_link
  cp history kept
  : > other
  expect_exit "$1" sh -c "$2"
  if ! cmp input "$original" || ! cmp kept history; then
    echo "$2: should change nothing" >&2
    return 1
  fi
}

# Each output has FILE where the file's name goes.
try_outputs() {
  command=$1
  original=$2
  shift 2
  for source in input link hard_link '- < input' '- <> input' '/dev/stdin < input'; do
    for output in "$@"; do
      line="\"\$PROGRAM\" $command $source ${output%FILE}"
      for file in input link hard_link; do expect_unchanged 2 "$line$file"; done
      expect_unchanged 0 "${line}other"
    done
  done
}

try_outputs pack log '-o FILE' '-o kept >> FILE' '-o kept 1<> FILE'
try_outputs 'pack --replace' log '-o FILE' '-o kept >> FILE'
try_outputs 'add 1' report '-o FILE' '-o kept >> FILE' '-o kept 1<> FILE'
try_outputs unpack history '-o FILE' '>> FILE' '1<> FILE' '-o /dev/stdout >> FILE'
try_outputs costs history '>> FILE' '1<> FILE'

# It's still the input when some of it has been read already.
{ echo heading; cat log; } > headed
original=headed
expect_unchanged 2 '{ read -r _; "$PROGRAM" pack - -o input; } < input'

# The history that a pack or an add carries on from is an input too, even if the build is there.
original=history
for output in '>> input' '1<> input' '>> hard_link'; do
  expect_unchanged 2 "\"\$PROGRAM\" pack log -o link $output"
  for id in 1 3; do expect_unchanged 2 "\"\$PROGRAM\" add $id report -o link $output"; done
done

# Here the shell empties the log, which mustn't cost the history too.
original=/dev/null
expect_unchanged 2 '"$PROGRAM" pack input -o kept > input'

# A device can be both, as a terminal is.
expect_unchanged 0 '"$PROGRAM" pack - -o other < /dev/null > /dev/null'
