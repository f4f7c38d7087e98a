#!/bin/sh
# The examples in README.md run as shown, and print what it says.
set -eu

# Prints the lines of README.md's blocks in this language.
blocks() {
  awk -v start="\`\`\`$1" '/^```/ { is_inside = $0 == start; next } is_inside' \
    "$(dirname "$0")/../README.md"
}

# This stands in for the build, and keeps the example's own folder inside this one.
mkdir tmp
ln -s "$PROGRAM" tmp/testpack
blocks sh | grep -v '^stet build' > example
TMPDIR=$PWD sh -e example > printed
test -s printed
blocks text | diff - printed
