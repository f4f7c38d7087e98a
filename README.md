# testpack

Keeps years of test outcomes in a small file. Steady tests collapse into runs. Each of the rest is arithmetic-coded from its own past and, where that saves bytes, from the result of a companion test in the same build.

## Using it
Build it with `stet build -o tmp/testpack`, and then:

    printf 'test net/dns\nbuild 41 P\ntest ui/menu\nbuild 42 FS\n' > tmp/outcomes.log
    tmp/testpack pack tmp/outcomes.log -o tmp/history.tpk   # also lists the costliest tests
    tmp/testpack costs tmp/history.tpk --top 20             # lists them again
    tmp/testpack unpack tmp/history.tpk                     # prints the log

An input of `-` is standard input. To record a build from a test runner's JUnit reports, use `add`, which is described below. To add other lines to a history, restore its log, append to that, and pack it again:

    tmp/testpack unpack tmp/history.tpk -o tmp/outcomes.log &&
      echo 'build 43 PT' >> tmp/outcomes.log &&
      tmp/testpack pack tmp/outcomes.log -o tmp/history.tpk

**`pack` replaces a history only with a log that carries on from it.** The history's lines, as `unpack` prints them, have to be the log's first lines, apart from their endings. So packing the same log again is safe. Any other log is refused, with the number of the first line that it changes or lacks. `pack` also refuses to replace any other file that isn't empty, such as a damaged history or one that it can't read. To drop or correct builds on purpose, give `--replace`, which saves over whatever is there.

**`unpack` never saves over a history that it finds at `-o`.** It refuses any regular file there that begins as a history does, with `TPK`, even a damaged one, or that isn't empty and can't be read. A failure with 1 or 2 comes before that. It replaces other files, and has no `--replace`.

Packs and adds of one history on one machine take turns. So of two jobs that each pack a log with one more build, the later one is refused, and can start again from `unpack`. **Only packs and adds take turns,** so a file that something else puts in a history's place during a save, as `mv backup.tpk history.tpk` does, can be overwritten.

A history's link or folder may be moved at any time. A pack or an add that's running then saves to either the old place or the new one, carrying on from what's there by the usual rules, or it fails with 3 and changes nothing.

The exit code is 1 for a bad log or a damaged history file, 2 for a wrong command line or input that can't be read, 3 for output that can't be written, and 4 for a pack or an unpack that's refused because it would lose what's in the file. That prints no report, and leaves the file as it was. The code is 101 for a bug in testpack, as when a new file fails its checks, and then nothing is saved.

## Adding a build
    $ tmp/testpack add 42 java.xml node.xml -o tmp/history.tpk
    Added build 42: 2 passed, 1 failed, 0 skipped, 1 timed out, 3 absent, 2 new.

`add` appends one build from its JUnit XML reports, which are read as UTF-8. With no file at `-o`, or an empty one, it starts a history. The file is then what `pack` would make of the old log with the new lines after it. An add is never refused because another came first.

- **Names.** Each `testcase` is a result. Its test's name is the `name` of each enclosing `testsuite`, its `classname` and its `name`, joined by `::`. A part is left out if it's missing, empty or the same as the last one kept. Each character below U+0020 becomes a space.
- **Outcomes.** A `failure` or `error` child gives `T` if its `type` contains `timeout` or `timedout`, in any case, and otherwise `F`. A `skipped` child gives `S`, and none of these gives `P`. A `testcase` whose `status` is `notrun`, `disabled` or `skipped`, in any letter case, counts as having a `skipped` child. Any other `status` is ignored.
- **A test's output.** Text, CDATA sections, comments and attributes' values may hold control characters, and bytes that aren't UTF-8. But such bytes are refused, with the line's number, in a `testsuite`'s `name` and in a `testcase`'s `name` and `classname`. Outside a CDATA section, `]]>` is ordinary text.
- **Tests with one name count as one,** even if they're in different reports. Of their outcomes, the first of `T`, `F`, `P` and `S` wins, so a test that fails and then passes on a retry has failed.
- **Absent and new tests.** A test of the history that no report names is absent, unless `--partial` makes it skipped. A new name is added just before the build, in order of first appearance. The first five counts add up to all the history's tests, including the new ones.
- **Retries.** Without `--partial`, if any build with this ID already has just these outcomes, counting tests that didn't exist then as absent, it prints `Build 42 is already there.`, leaves the file alone and exits with 0. The same ID with other outcomes is a rerun, and is added.
- **Partial builds.** If a build left suites out on purpose, give `--partial`, as in `add 43 net.xml --partial -o tmp/history.tpk`. A test that no report names is then skipped if it has `P`, `F`, `S` or `T` in the last build, which is the one that `unpack` prints last. Otherwise it's absent, so a deleted test doesn't come back. Both are counted with the others in the line that's printed.
- **Retries of a partial build** are safe whatever builds have come since. A partial add is already there if any build with its ID has the reported outcome for each test that the reports name, and has every other test skipped, absent or not yet existing.

These failures print nothing on standard output and leave the file as it was. The first that applies is reported:

| Failure | Exit code |
|-|-|
| A wrong command line, an ID that a log can't hold, or an output that's one of the reports | 2 |
| The first report with a problem | 2 if it can't be read, and 1 if it's malformed or cut short, its root isn't `testsuites` or `testsuite`, a `testcase` has no name, or a name isn't UTF-8 |
| No `testcase` in any report | 1 |
| A file at `-o` that isn't a readable history. `add` has no `--replace` | 4 |

Otherwise it saves as `pack` does, with the same exit codes.

## The log
It's UTF-8 text, with two kinds of line:

- `test NAME` adds a test. The name is the rest of the line, and no two tests may share one.
- `build ID OUTCOMES` has a one-word ID, which two builds may share, and a letter for each test added so far, in that order: `P` passed, `F` failed, `S` skipped, `T` timed out, or `-` absent, for a test that was removed or wasn't in this build.

A log of just a byte-order mark is an empty one. A test has no letter in the builds before it was added. The history file's format is described at the top of src/archive.stet.

## Size and speed
`python3 test/make_log.py 50000 20000` makes up a log of 50,000 tests over 20,000 builds, with flaky tests, shared services and outages. These figures are for that log, on four cores. No real project's outcomes have been tried.

| | Size | Time |
|-|-:|-:|
| The log | 752 MB | |
| `xz -6` | 7.3 MB | 16 s |
| `zstd -19 --long` | 5.6 MB | 21 s |
| testpack with no companions | 4.7 MB | |
| testpack | 1.1 MB | 0.8 s to pack, in 75 MB, and 0.3 s to unpack |

The program is tuned on two logs with suites, fixtures and commit hashes. `python3 test/make_ci_log.py 50000 100000` makes the full one (4 GB, packed into 5.2 MB). With `50000 20000 --partial 0.3` it makes the partial one (800 MB, packed into 2.9 MB), where three builds in ten run only a tenth of the suites.

**Those two are fast only because a suite's tests mostly have the same outcomes.** Adding `--shards tests` to the partial one makes a split log of the same size, where a shard that times out is every sixteenth test and not every sixteenth suite. That packs about as small (3.0 MB), but takes four to six times as long.

These times are on four cores with AVX-512, with the log in the page cache, and vary by about a third. About 0.4 s of packing the full or the partial log goes to the check against the log's own bytes.

| | Full log | Partial log | Split log |
|-|-:|-:|-:|
| `pack` | 1.9 s, 135 MB | 2.7 s, 120 MB | 12 s, 260 MB |
| `unpack` to /dev/null | 0.9 s, 60 MB | 1.2 s, 60 MB | 6.6 s, 135 MB |
| `costs` | 0.6 s, 45 MB | 0.8 s, 45 MB | 4.8 s, 100 MB |
| `add` of 50,000 results | 1.7 s, 180 MB | 2.7 s, 180 MB | 12 s, 370 MB |

`add` takes about as long as packing the log over its history, and stores no log. It takes the same time with `--partial`, or up to 0.2 s more if all of the full log's builds have the ID that's being added. It holds one report at a time in memory, and reads about 500 MB of reports a second. `pack` over a history also reads that, which adds about what `costs` takes. `unpack -o` also waits for the disk, which took about 3 s more for the full log. Without AVX-512, the computing takes about a third longer. A log from a pipe is read on one core, so the full one then takes 4.8 s to pack.

Memory grows with how often outcomes change, and the search for companions with the square of the number of unstable tests. In both, tests with the same outcomes count as one. A billion passes and failures at random take about 70 s and 1.7 GB to pack.

The search shortlists four companions for a test by the changes that they share, and keeps the one that really codes it smallest. So it can miss the very best. On two made-up logs of a few thousand tests, the shortlists came within 3% of the size that trying every pair gave.

## Limits
- **Partial builds and rare flakes together make an add slow and large.** With 30% partial builds and rare flakes in every test, an add to 50,000 tests over 100,000 builds took 52 to 120 s and over 5 GB of memory.
- **A rerun that goes fail, pass, fail under one ID ends on the pass.** The third run has the same outcomes as the first, so it's taken for a retry and isn't recorded.
- **After a forgotten `--partial`, the tests that were left out stay absent until a report names them.** To repair that build, unpack the history, edit the log and pack it with `--replace`.
- **Redirecting standard error into a history damages it,** and so does redirecting `unpack`'s output into another history. `unpack` only looks at a file that's named by `-o`.
- **A report that nobody reads holds up every other pack or add of that history.** That's the report which `pack` prints, as when a pager is left open on a long one. The others wait with no time limit.
- **A log that's cut short in a `test` line is packed,** since a last line needs no ending. The whole log is then refused until you give `--replace`.
- **A history in a folder that may not be entered gives exit code 2,** and not 3 or 4. Nothing is lost.

## What's proved, and what isn't
The proofs are about what testpack works out in memory. **Reading and writing files is only tested.** That includes finding the old history, that nothing else changes it meanwhile, and that the bytes which were checked are the ones that reach the disk. So is passing on `--replace` and `--partial`. And no proof says that a good log, report or history is accepted.

**Proved**
- **A link saves more than it costs.** In the file that `pack` makes, a test that has a companion takes fewer bytes, with its link included, than the same coder would give it with no companion.
- **A history file is refused if its companion links have a cycle,** or if its CRC-32 is wrong.
- **A pack loses nothing that it read from the old history.** Without `--replace`, it replaces a history only after making a file that has all of that history's build IDs, names and outcomes, in the same places.
- **An add picks the right outcome for each test,** given the results that it gathered from the reports. Gathering them, which includes choosing among a test's retries, is only tested. So is putting the new build into the history.
  - A test that has a result gets it, with `--partial` or without.
  - A test that has none is skipped if the build is partial and the test had `P`, `F`, `S` or `T` in the last build. Otherwise it's absent.
  - The new tests are the names that the history lacks, in the order that they were gathered.
- **An old build's letters match a partial add** just when they have the reported outcome for each test that has a result, and every other test is skipped, absent or not there yet. Finding the builds with its ID, and lining their letters up with the results, is only tested.
- **A test that didn't exist yet is never taken for a skipped one.** In a history, a test has no outcome before its first build, and just one in every build from then on.
  - Once a log has been scanned into lines, a test's first build is the next one after its line, and a build is accepted only if it has as many letters as there are tests before it.
  - The line that's made for a build has its ID, and as many letters as there are tests in that build.
  - That each test's own letter is read and written, and that the `test` lines are written, isn't proved. The checks below look at that.

**Checked before every save.** It's proved that `pack` goes on to save only if its new file has passed both of these checks. `add` makes them too, with the old history's log and the new lines as its log.
1. The new file is decoded, so its links can have no cycle. It has to have every build ID, name, first build and outcome that was read from the log. It's proved that this comparison misses no difference, even between a skipped test and one that didn't exist.
2. The log is written from the new file by the code that `unpack` uses. It has to have the size and the CRC-64 of the log that was read, apart from the line endings and the other bytes that NOTES.md says are dropped. That catches a slip in reading or writing the log, unless two CRCs happen to agree. Taking the CRC of what was read is only tested.

`add` also compares its new file with the history that it read. It's proved that it replaces that history only after making a file that has all of its build IDs, names and outcomes, in the same places.

**Checked whenever a log or a history file is read,** even a forged one. Each name and ID is one that a log can hold, no two tests have one name, and the tests are in the order that they were added. It's proved that no history gets past these checks with a repeated name or with tests out of order.

**Also only tested**
- That scanning, coding, decoding and writing give the right outcomes, so that the checks above never stop a pack, and that a file saved in version 1 is still restored.
- That the tuned code writes the same bytes, and reads or refuses the same input, as the plain version in src/plain.
- That good companions are found and linked, and that a link is turned down as a cycle only if it would make one.
- That `unpack` passes the whole history to the code that writes the log.
- That `unpack` refuses to save over a history, even one that an add has only just started, and replaces any other file.
- That damage makes a file's CRC-32 wrong, and that `pack` accepts any log that `unpack` writes.
- That a forged file doesn't crash the program. But a tiny one can hold names or IDs that fill the memory.
- That no command writes to the file that it reads.
- That a log which carries on from the history is accepted, and that any other is refused with the right line's number.
- That a file which isn't a readable history is refused, and that a refused pack prints no report and leaves the file as it was.
- That a pack or an add whose link or folder is moved carries on from the very file that it replaces, or fails with 3 and changes nothing.
- That packs at the same moment act as if they took turns, and that a killed one holds up no other.
- That reports are read as described above and bad ones refused, and the counts that `add` prints.
- That `add` makes the very file that `pack` would, and finds a build that's already there, and no other. That includes a partial build that others have come after.
- That adds at the same moment, or beside a pack, neither lose a build nor record one twice, and that one which fails or is killed leaves the old history or the whole new one.
- That the work of restoring a chain of companions grows only with its length.
- That a failed or killed pack leaves the old history file or the new one, and never a part, and that one which can't print its report leaves the old one.
- The numbers in the list of costliest tests.
