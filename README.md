# testpack

testpack is a command that keeps years of test outcomes in one small file, which is called a history. It's for a project that runs tens of thousands of tests on every change, and wants to keep every result. After each build, you add its JUnit reports to the history. You can then list the tests that take the most room, which are usually the flaky ones, or restore all the outcomes as a log in plain text.

The file is small because most tests seldom change their outcome, and those are stored as runs of the same one. Each of the rest is compressed by predicting it from its own past. Where that saves bytes, it's also predicted from a companion, which is another test that tends to fail in the same builds.

## A first history
From the top of this project, build the program, put it on your path and go to an empty folder:

```sh
stet build -o tmp/testpack
PATH="$PWD/tmp:$PATH"
cd "$(mktemp -d)"
```

Your test runner would write the reports, but here are two small ones. Add each as a build, and the first add starts the history:

```sh
cat > first.xml << 'END'
<testsuite name="net">
  <testcase name="dns"/>
  <testcase name="tls"><failure/></testcase>
</testsuite>
END
cat > second.xml << 'END'
<testsuite name="net">
  <testcase name="dns"/>
  <testcase name="tls"/>
  <testcase name="quic"><skipped/></testcase>
</testsuite>
END
testpack add 41 first.xml -o history.tpk
testpack add 42 second.xml -o history.tpk
```
```text
Added build 41: 1 passed, 1 failed, 0 skipped, 0 timed out, 0 absent, 2 new.
Added build 42: 2 passed, 0 failed, 1 skipped, 0 timed out, 0 absent, 1 new.
```

List the two costliest tests. The first table says where the file's bytes go. The second gives each test's bytes, how often its outcome has changed, and its companion if it has one:

```sh
testpack costs history.tpk --top 2
```
```text
5 outcomes of 3 tests in 2 builds take 47 bytes.

bytes  tests  stored
    4      3  steady, as runs
    0      0  coded from their own past
    0      0  coded with a companion
   43         names, first outcomes and framing

bytes  changes  test      companion
    2        1  net::tls  -
    1        0  net::dns  -
```

Restore the log. Each build has a letter for every test so far, so `net::quic` has none in build 41, before it existed, and an `S` in build 42, where it was skipped:

```sh
testpack unpack history.tpk -o outcomes.log
cat outcomes.log
```
```text
test net::dns
test net::tls
build 41 PF
test net::quic
build 42 PPS
```

## The log
A log is a history written out as UTF-8 text. It has two kinds of line:

- `test NAME` adds a test. The name is the rest of the line, and no two tests may share one.
- `build ID OUTCOMES` has a one-word ID, which two builds may share, and a letter for each test added so far, in that order: `P` passed, `F` failed, `S` skipped, `T` timed out, or `-` absent, for a test that was removed or wasn't in this build.

A log of just a byte-order mark is an empty one. A test has no letter in the builds before it was added. The history file's format is described at the top of src/archive.stet.

## The commands
| Command | What it does |
|-|-|
| `add ID REPORT... -o HISTORY [--partial]` | It adds one build from its reports. |
| `costs HISTORY [--top N]` | It lists the costliest tests. |
| `unpack HISTORY [-o LOG]` | It restores the log, and prints it if there's no `-o`. |
| `pack LOG -o HISTORY [--top N] [--replace]` | It makes a history from a whole log, and prints the report that `costs` would. |

An input of `-` is standard input. A command that fails exits with one of these codes:

| Exit code | What it means |
|-|-|
| 1 | A log or a report is bad, or the history that's given to `unpack` or `costs` is damaged. |
| 2 | The command line is wrong, or an input can't be read. |
| 3 | The output can't be written. |
| 4 | Saving would lose what's in the file at `-o`. Nothing is printed on standard output, and the file is left as it was. |
| 101 | testpack has a bug, as when a new file fails its checks. Nothing is saved. |

### Adding a build
`add` appends one build from its JUnit XML reports, which are read as UTF-8. With no file at `-o`, or an empty one, it starts a history. The file is then what `pack` would make of the old log with the new lines after it.

- **Each `testcase` is a result.** Its test's name is the `name` of each enclosing `testsuite`, its `classname` and its `name`, joined by `::`. A part is left out if it's missing, empty or the same as the last one kept. Each character below U+0020 becomes a space.
- **Its children and its `status` give its outcome.** A `failure` or `error` child gives `T` if its `type` contains `timeout` or `timedout`, in any case, and otherwise `F`. A `skipped` child gives `S`, and none of these gives `P`. A `testcase` whose `status` is `notrun`, `disabled` or `skipped`, in any letter case, counts as having a `skipped` child. Any other `status` is ignored.
- **A test may print almost anything.** Text, CDATA sections, comments and attributes' values may hold control characters, and bytes that aren't UTF-8. But such bytes are refused, with the line's number, in a `testsuite`'s `name` and in a `testcase`'s `name` and `classname`. Outside a CDATA section, `]]>` is ordinary text.
- **Tests with one name count as one,** even if they're in different reports. Of their outcomes, the first of `T`, `F`, `P` and `S` wins, so a test that fails and then passes on a retry has failed.
- **A test of the history that no report names is absent,** unless `--partial` makes it skipped. A new name is added just before the build, in order of first appearance. The first five counts add up to all the history's tests, including the new ones.
- **A repeated add records nothing.** Without `--partial`, if any build with this ID already has just these outcomes, counting tests that didn't exist then as absent, it prints `Build 42 is already there.`, leaves the file alone and exits with 0. The same ID with other outcomes is a rerun, and is added.
- **If a build left suites out on purpose, give `--partial`.** A test that no report names is then skipped if it has `P`, `F`, `S` or `T` in the last build, which is the one that `unpack` prints last. Otherwise it's absent, so a deleted test doesn't come back. Both are counted with the others in the line that's printed.
- **Repeating a partial add is safe too,** whatever builds have come since. A partial add is already there if any build with its ID has the reported outcome for each test that the reports name, and has every other test skipped, absent or not yet existing.

These failures print nothing on standard output and leave the file as it was. The first that applies is reported:

| Failure | Exit code |
|-|-|
| A wrong command line, an ID that a log can't hold, or an output that's one of the reports | 2 |
| The first report with a problem | 2 if it can't be read, and 1 if it's malformed or cut short, its root isn't `testsuites` or `testsuite`, a `testcase` has no name, or a name isn't UTF-8 |
| No `testcase` in any report | 1 |
| A file at `-o` that isn't a readable history. `add` has no `--replace` | 4 |

Otherwise it saves as `pack` does, with the same exit codes.

### Packing and unpacking
To add lines of your own to a history, restore its log, append to that, and pack it again. This goes on from the example above:

```sh
testpack unpack history.tpk -o outcomes.log &&
  echo 'build 43 PTP' >> outcomes.log &&
  testpack pack outcomes.log -o history.tpk > /dev/null
```

**`pack` replaces a history only with a log that carries on from it.** The history's lines, as `unpack` prints them, have to be the log's first lines, apart from their endings. So packing the same log again is safe. Any other log is refused, with the number of the first line that it changes or lacks. `pack` also refuses to replace any other file that isn't empty, such as a damaged history or one that it can't read. To drop or correct builds on purpose, give `--replace`, which saves over whatever is there.

**`unpack` never saves over a history that it finds at `-o`.** It refuses any regular file there that begins as a history does, with `TPK`, even a damaged one, or that isn't empty and can't be read. A failure with 1 or 2 comes before that. It replaces other files, and has no `--replace`.

### Jobs that share a history
Packs and adds of one history on one machine take turns. An add is never refused because another came first. But of two jobs that each pack a log with one more build, the later one is refused, and can start again from `unpack`. **Only packs and adds take turns,** so a file that something else puts in a history's place during a save, as `mv backup.tpk history.tpk` does, can be overwritten.

A history's link or folder may be moved at any time. A pack or an add that's running then saves to either the old place or the new one, carrying on from what's there by the usual rules, or it fails with 3 and changes nothing.

## Limits
- **Partial builds and rare flakes together make an add slow and large.** With 30% partial builds and rare flakes in every test, an add to 50,000 tests over 100,000 builds took 52 to 120 s and over 5 GB of memory.
- **A rerun that goes fail, pass, fail under one ID ends on the pass.** The third run has the same outcomes as the first, so it's taken for a retry and isn't recorded.
- **After a forgotten `--partial`, the tests that were left out stay absent until a report names them.** To repair that build, unpack the history, edit the log and pack it with `--replace`.
- **Redirecting standard error into a history damages it,** and so does redirecting `unpack`'s output into another history. `unpack` only looks at a file that's named by `-o`.
- **A report that nobody reads holds up every other pack or add of that history.** That's the report which `pack` prints, as when a pager is left open on a long one. The others wait with no time limit.
- **A log that's cut short in a `test` line is packed,** since a last line needs no ending. The whole log is then refused until you give `--replace`.
- **A history in a folder that may not be entered gives exit code 2,** and not 3 or 4. Nothing is lost.

## Size and speed
`python3 test/make_log.py 50000 20000` makes up a log of 50,000 tests over 20,000 builds, with flaky tests, shared services and outages. These figures are for that log, on four cores. No real project's outcomes have been tried.

| | Size | Time |
|-|-:|-:|
| The log | 752 MB | |
| `xz -6` | 7.3 MB | 16 s |
| `zstd -19 --long` | 5.6 MB | 21 s |
| testpack with no companions | 4.7 MB | |
| testpack | 1.1 MB | 0.8 s to pack, in 75 MB, and 0.3 s to unpack |

The program is tuned on two logs with suites, fixtures and commit hashes. `python3 test/make_ci_log.py 50000 100000` makes the full one (4 GB, packed into 5.2 MB). With `50000 20000 --partial 0.3` it makes the partial one (800 MB, packed into 2.9 MB), where three builds in ten run only a tenth of the suites.

**Those two are fast only because a suite's tests mostly have the same outcomes.** Adding `--shards tests` to the partial one makes a split log of the same size, where a shard that times out is every sixteenth test and not every sixteenth suite. That packs about as small (3.0 MB), but takes four to six times as long.

These times are on four cores with AVX-512, with the log in the page cache, and vary by about a third. About 0.4 s of packing the full or the partial log goes to the check against the log's own bytes.

| | Full log | Partial log | Split log |
|-|-:|-:|-:|
| `pack` | 1.9 s, 135 MB | 2.7 s, 120 MB | 12 s, 260 MB |
| `unpack` to /dev/null | 0.9 s, 60 MB | 1.2 s, 60 MB | 6.6 s, 135 MB |
| `costs` | 0.6 s, 45 MB | 0.8 s, 45 MB | 4.8 s, 100 MB |
| `add` of 50,000 results | 1.7 s, 180 MB | 2.7 s, 180 MB | 12 s, 370 MB |

`add` takes about as long as packing the log over its history, and stores no log. It takes the same time with `--partial`, or up to 0.2 s more if all of the full log's builds have the ID that's being added. It holds one report at a time in memory, and reads about 500 MB of reports a second. `pack` over a history also reads that, which adds about what `costs` takes. `unpack -o` also waits for the disk, which took about 3 s more for the full log. Without AVX-512, the computing takes about a third longer. A log from a pipe is read on one core, so the full one then takes 4.8 s to pack.

Memory grows with how often outcomes change, and the search for companions with the square of the number of unstable tests. In both, tests with the same outcomes count as one. A billion passes and failures at random take about 70 s and 1.7 GB to pack.

The search shortlists four companions for a test by the changes that they share, and keeps the one that really codes it smallest. So it can miss the very best. On two made-up logs of a few thousand tests, the shortlists came within 3% of the size that trying every pair gave.

## What's proved, and what's only tested
A rule that's **proved** holds for every input. One that's **checked** is tested by the program itself each time it runs, and the program stops if it fails. One that's **only tested** has been tried on the cases in this project's tests.

The proofs are about what testpack works out in memory. **Reading and writing files is only tested.** That includes finding the old history, that nothing else changes it meanwhile, and that the bytes which were checked are the ones that reach the disk. So are reading the command line and passing on `--partial`. No proof says that a good log, report or history is accepted.

### Every outcome is restored
- **This is checked twice before every save.** It's proved that `pack` goes on to save only if its new file has passed both checks. `add` makes them too, with the old history's log and the new lines as its log.
  1. The new file is decoded. It has to have every build ID, name, first build and outcome that was read from the log. It's proved that this comparison misses no difference, even between a skipped test and one that didn't exist.
  2. The log is written from the new file by the code that `unpack` uses. It has to have the size and the CRC-64 of the log that was read, apart from the line endings and the other bytes that NOTES.md says are dropped. That catches a slip in reading or writing the log, unless two CRCs happen to agree. Taking the CRC of what was read is only tested.
- **It's only tested** that scanning, coding, decoding and writing give the right outcomes, so that those checks never stop a pack, and that `unpack` passes the whole history to the code that writes the log. The same goes for the rules that `pack` accepts any log that `unpack` writes, and that a file saved in version 1 is still restored.

### A test that didn't exist yet is never taken for a skipped one
- **It's proved** that in a history, a test has no outcome before its first build, and just one in every build from then on.
- **It's proved** that once a log has been scanned into lines, a test's first build is the next one after its line, and a build is accepted only if it has as many letters as there are tests before it.
- **It's proved** that the line that's made for a build has its ID, and as many letters as there are tests in that build.
- **It's checked** before every save, as above, that each test's own letter is read and written, and that the `test` lines are written.

### Companions never form a cycle, and each link saves more than it costs
- **It's proved** that a history file is refused if its links have a cycle. That a new file has none **is checked,** since it's decoded before it's saved.
- **It's proved** that in the file that `pack` makes, a test that has a companion takes fewer bytes, with its link included, than the same coder would give it with no companion.
- **It's only tested** that good companions are found and linked, that a link is turned down as a cycle only if it would make one, and that the work of restoring a chain of companions grows only with its length.

### A damaged history is refused
- **It's proved** that a file is refused if its CRC-32 is wrong.
- **It's checked,** whenever a log or a history file is read, that each name and ID is one that a log can hold, that no two tests have one name, and that the tests are in the order that they were added. It's proved that no history gets past these checks with a repeated name or with tests out of order, even from a forged file.
- **It's only tested** that damage makes a file's CRC-32 wrong, and that a forged file doesn't crash the program. A tiny one can still hold names or IDs that fill the memory.

### An add records the reports' outcomes
- **It's proved** that an add picks the right outcome for each test, given the results that it gathered from the reports.
  - A test that has a result gets it, with `--partial` or without.
  - A test that has none is skipped if the build is partial and the test had `P`, `F`, `S` or `T` in the last build. Otherwise it's absent.
  - The new tests are the names that the history lacks, in the order that they were gathered.
- **It's only tested** that reports are read as described above and bad ones refused, which includes choosing among a test's retries. Putting the new build into the history is only tested too, as are the counts that `add` prints, and that it makes the very file that `pack` would.

### A repeated add records nothing
- **It's proved** that an old build's letters match an add just when they have the reported outcome for each test that has a result, and every other test is absent or not there yet, or is skipped if the add is partial.
- **It's only tested** that the builds with the add's ID are found, and their letters lined up with the results. So it's only tested that `add` finds a build that's already there, and no other, even when others have come after it.

### No save loses what a history held
- **It's checked** by every add, and every pack without `--replace`, that the new file has all the build IDs, names and outcomes of the history that was read, in the same places. It's proved that the check misses no loss, and that neither command replaces that history without passing it.
- **These are only tested:**
  - A log that carries on from the history is accepted, and any other is refused with the right line's number.
  - A file that isn't a readable history is refused, and a refused pack prints no report and leaves the file as it was.
  - A pack or an add that fails or is killed leaves the old history or the whole new one, and never a part. One that can't print its report leaves the old one.
  - Packs and adds at the same moment act as if they took turns, so no build is lost or recorded twice. A killed one holds up no other.
  - A pack or an add whose link or folder is moved carries on from the very file that it replaces, or fails with 3 and changes nothing.
  - `unpack` refuses to save over a history, even one that an add has only just started, and replaces any other file.
  - No command writes to the file that it reads.

### The rest is only tested
The tests check the numbers in the list of costliest tests. They also check that the tuned code writes the same bytes, and reads or refuses the same input, as the plain version in src/plain.

## Working on it
`stet prove --thorough` checks the proofs, and `stet test --thorough --scripts` runs the tests. The commands are in src/main.stet, and the guards on saving are in src/saving.stet. The tests in src/commands run the program on a simulated machine, and the scripts in test/ run it on a real one. NOTES.md has the rules that must always hold, and the smaller ones that aren't given here.
