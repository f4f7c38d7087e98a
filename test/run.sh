#!/bin/sh
# Packs and unpacks with the built program, on real files and pipes.
set -eu
. "$(dirname "$0")/helpers.sh"

printf 'test a\nbuild 1 P\ntest b\nbuild 2 FS\n' > log
expect_exit 0 "$PROGRAM" pack log -o history
expect_exit 0 "$PROGRAM" unpack history
cmp log out

cat log | "$PROGRAM" pack - -o piped > out
cmp history piped
cat history | "$PROGRAM" unpack - -o restored
cmp log restored

# A file that's redirected to standard input is an input too.
cp history only_copy
expect_exit 2 "$PROGRAM" unpack - -o only_copy < only_copy
cmp history only_copy

# unpack keeps a history at -o even if that's its standard output, where it adds to any other file.
expect_exit 4 sh -c '"$PROGRAM" unpack history -o /dev/stdout >> only_copy'
cmp history only_copy
"$PROGRAM" unpack history -o /dev/stdout >> restored
cat log log | cmp - restored

# The report goes to standard output, so the history mustn't.
"$PROGRAM" pack log -o /dev/stdout 2> err | cat > out
test ! -s out
test -s err

# A pack that can't print its report fails, and so has to leave the old history.
{ cat log; echo 'test c'; } > longer
expect_exit 3 sh -c '"$PROGRAM" pack longer -o history > /dev/full'
cmp history piped
expect_exit 3 sh -c '"$PROGRAM" pack /dev/null -o history --replace > /dev/full'
cmp history piped

# But the history is saved if the report's reader stops early.
make_many
{ "$PROGRAM" pack many -o kept --top "$many_tests" && touch succeeded; } | head -n 1 > out
test -e succeeded
"$PROGRAM" unpack kept | cmp - many

head -c 12 history > short
expect_exit 1 "$PROGRAM" unpack short
grep -q 'damaged or cut short' err
test ! -s out

# A command that fails in a pipe leaves an empty log, which mustn't replace anything.
expect_exit 4 sh -c 'false | "$PROGRAM" pack - -o history'
cmp history piped
expect_exit 4 sh -c '"$PROGRAM" unpack short | "$PROGRAM" pack - -o short'
head -c 12 history | cmp - short

# Another kind of file is refused without being read whole. This one takes no space on the disk.
truncate -s 1T huge
expect_exit 4 "$PROGRAM" pack log -o huge
grep -q "isn't a history file.*--replace" err
rm huge

expect_exit 2 "$PROGRAM" unpack missing
expect_exit 0 "$PROGRAM" --help
grep -q usage out

# A large file is read by several cores at once, and has to give what a pipe does.
python3 "$(dirname "$0")/make_ci_log.py" 3000 6000 --partial 0.02 --growth scattered > log
rm history piped
cat log | "$PROGRAM" pack - -o piped > out
expect_exit 0 "$PROGRAM" pack log -o history
cmp history piped
expect_exit 0 "$PROGRAM" pack - -o history < log
cmp history piped
"$PROGRAM" unpack history | cmp - log

sed 's/$/\r/' log > windows
expect_exit 0 "$PROGRAM" pack windows -o history
cmp history piped

# Of two bad lines in different segments, it's the first that's reported.
sed -e '5000s/.*/oops/' -e '8000s/.*/oops/' log > bad
expect_exit 1 "$PROGRAM" pack bad -o history
grep -q 'bad: line 5000: expected' err
