# Notes

## Open questions
- Should `pack` refuse to replace a history with one that leaves out some of its builds? Today it never looks at the old file, and exits with 0. So an empty log, as from a pipe whose writer failed, wipes the history, and of two jobs that each add a build at once, only one's is kept. Refusing would need a flag for dropping builds on purpose.
- Should there be a limit on what a history file may expand to? There's none, since SPEC.md gives none. A file of 1 KB whose builds all have one very long ID takes 4 GB to read.
- SPEC.md doesn't say what the input looks like. We read a text log of our own, with a line for each new test and a line of letters for each build. A CI system's reports have to be turned into that first.
- SPEC.md doesn't mention a test that's removed, or left out of one build. We give it a fifth outcome, absent, so that it isn't taken for a skipped one either.
- SPEC.md doesn't say when a test is steady. We call it steady if its outcome changes at most four times.
- Rule 6 can't cover a pack's last moment. If it's killed, or the disk fails, just after the new file has taken the old one's place, the whole new history is there. The exit code is then not 0, so a job that tries again would add its build twice.

## Rules that must always hold
1. Every outcome that I pack comes back, under the same test and the same build.
2. A test that didn't exist yet never comes back as skipped, or a skipped one as not existing.
3. Following companions from a test never leads back to that test.
4. A test is linked to a companion only if that saves more bytes than the link takes.
5. A damaged history file is refused, and isn't restored as other outcomes.
6. A pack that fails or is killed leaves my old history file as it was.

## Other rules
- A log comes back byte for byte, except that every line then ends in LF, and a byte-order mark, or a space after a build that has no tests, is dropped.
- A log with any bad line is refused whole, with that line's number. A blank line is a bad one, and so is an empty name or ID, or one with a carriage return in it.
- A history file with a good checksum is still refused as damaged if no log could have made its names, IDs or outcomes.
- Two builds may have the same ID, as a rerun would.
- A history holds at most 4,294,967,295 builds.
- A steady test has no companion, and isn't anyone's.
- Of two tests that want each other as a companion, the one that saves more gets the link, and the other looks elsewhere.
- A test's cost is the bytes of its record, including its link but not its name or first outcome. Ten tests are listed unless `--top` says otherwise, and ties are in the order that the tests were added.
- The report's count of outcomes includes absent ones, and leaves out the builds before a test was added.
- `pack` prints its report before it replaces the old file, so only the exit code says that the history was saved. It fails if the report can't be written, but not if the reader just stops early, as `head` does.
- `pack` writes its history to a file and never to a pipe.
- No command writes to the file that it reads, even through a link or a redirected standard input or output. It exits with 2 instead.
