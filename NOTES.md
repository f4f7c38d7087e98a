# Notes

## Rules that must always hold
1. Every outcome that I pack comes back, under the same test and the same build.
2. A test that didn't exist yet never comes back as skipped, or a skipped one as not existing.
3. Following companions from a test never leads back to that test.
4. A test is linked to a companion only if that saves more bytes than the link takes.
5. A damaged history file is refused, and isn't restored as other outcomes.
6. A pack or an add that fails or is killed leaves my old history or the whole new one, and never a part. One that's refused leaves my file byte for byte as it was.
7. No add, and no pack without `--replace`, removes or changes anything that my history held, even if it's killed, or its link or folder is moved meanwhile.
8. When a pack or an add exits with 0, all of its log or its build is in the history, whatever other adds, or packs without `--replace`, were running.
9. Repeating an add, even at the same moment, never records its build twice. Once an add has exited with 0, repeating it records nothing, whatever builds have come since.
10. A test that a report names gets the same outcome with `--partial` as without it. One that no report names is never recorded as passed, failed or timed out.
11. `unpack` never saves over a history that it finds at `-o`.

## Other rules
**Logs and histories**
- A log comes back byte for byte, except that every line then ends in LF, and a byte-order mark, or a space after a build that has no tests, is dropped.
- A log with any bad line is refused whole, with that line's number. A blank line is a bad one, and so is an empty name or ID, or one with a carriage return in it.
- A history file with a good checksum is still refused as damaged if no log could have made its names, IDs or outcomes.
- A history holds at most 4,294,967,295 builds.

**Companions and costs**
- A test is steady if its outcome changes at most four times. A steady test has no companion, and isn't anyone's.
- Of two tests that want each other as a companion, the one that saves more gets the link, and the other looks elsewhere.
- A test's cost is the bytes of its record, including its link but not its name or first outcome. Ten tests are listed unless `--top` says otherwise, and ties are in the order that the tests were added.
- The report's count of outcomes includes absent ones, and leaves out the builds before a test was added.

**Saving**
- `pack` prints its report, and `add` its line, before it replaces the old file, so only the exit code says that the history was saved. Each fails if that can't be written, but not if the reader just stops early, as `head` does.
- A pack waits for its turn even with `--replace`. An add reads its reports before it waits.
- A history that may not be written is refused with 4 if the log doesn't carry on from it, and otherwise with 3. `add` gives 4 if it isn't a readable history, 0 if the build is already there, and otherwise 3. On a disk that's too full even to begin a save, `add` gives the same answers, but `pack` always gives 3.
- A killed pack or add can leave a hidden file beside the history, which the next one removes.
- If a history's link is removed or renamed, and nothing has taken its name when an add or a pack looks, that may start a new history under the link's name. The old one is left as it was.
- `unpack -o /dev/stdout` is refused with 4 if standard output is redirected to a history.
- `pack` and `add` write a history to a file and never to a pipe.
- No command writes to the file that it reads, even through a link or a redirected standard input or output. It exits with 2 instead. That includes printing a report into the history that a pack or an add carries on from.

**JUnit reports**
- A report is malformed if it isn't well-formed XML, apart from what README.md allows in a test's output. So bytes that aren't UTF-8 are refused in a tag's or an attribute's name, a processing instruction, the `<?xml ...?>` line, or a `DOCTYPE` outside its comments, and U+FFFE and U+FFFF are refused anywhere.
- A report is read as UTF-8 whatever its `<?xml ...?>` line says, and may begin with a byte-order mark.
- A `testcase` inside another `testcase` is a result too.
- A report's `DOCTYPE` is skipped. So a reference to an entity that it declares is refused as malformed.
- A raw CR LF in a test's name is one line ending, as XML has it, and so becomes one space. A name's parts are compared once their control characters have become spaces.
- Giving `add` the report `-` twice is a wrong command line.
