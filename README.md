# testpack

Keeps years of test outcomes in a small file. Steady tests collapse into runs. Each of the rest is arithmetic-coded from its own past and, where that saves bytes, from the result of a companion test in the same build.

## Using it
Build it with `stet build -o tmp/testpack`, and then:

    printf 'test net/dns\nbuild 41 P\ntest ui/menu\nbuild 42 FS\n' > tmp/outcomes.log
    tmp/testpack pack tmp/outcomes.log -o tmp/history.tpk   # also lists the costliest tests
    tmp/testpack costs tmp/history.tpk --top 20             # lists them again
    tmp/testpack unpack tmp/history.tpk                     # prints the log

An input of `-` is standard input. To add builds to a history, restore its log, append to that, and pack it again:

    tmp/testpack unpack tmp/history.tpk -o tmp/outcomes.log &&
      echo 'build 43 PT' >> tmp/outcomes.log &&
      tmp/testpack pack tmp/outcomes.log -o tmp/history.tpk

The exit code is 1 for a bad log or a damaged history file, 2 for a wrong command line or input that can't be read, and 3 for output that can't be written.

## The log
It's UTF-8 text, with two kinds of line:

- `test NAME` adds a test. The name is the rest of the line, and no two tests may share one.
- `build ID OUTCOMES` has a one-word ID, and a letter for each test added so far, in that order: `P` passed, `F` failed, `S` skipped, `T` timed out, or `-` absent, for a test that was removed or wasn't in this build.

A test has no letter in the builds before it was added. The history file's format is described at the top of src/archive.stet.

## Size and speed
`python3 test/make_log.py 50000 20000` makes up a log of 50,000 tests over 20,000 builds, with flaky tests, shared services and outages. These figures are for that log, on four cores. No real project's outcomes have been tried.

| | Size | Time |
|-|-:|-:|
| The log | 752 MB | |
| `xz -6` | 7.3 MB | 16 s |
| `zstd -19 --long` | 5.6 MB | 21 s |
| testpack with no companions | 4.7 MB | |
| testpack | 1.1 MB | 0.8 s to pack, in 75 MB, and 0.3 s to unpack |

The program is tuned on two logs with suites, fixtures and commit hashes. `python3 test/make_ci_log.py 50000 100000` makes the full one (4 GB, packed into 5.2 MB). With `50000 20000 --partial 0.3` it makes the partial one (800 MB, packed into 2.9 MB), where three builds in ten run only a tenth of the suites.

**Those two are fast only because a suite's tests mostly have the same outcomes.** Adding `--shards tests` to the partial one makes a split log of the same size, where a shard that times out is every sixteenth test and not every sixteenth suite. That packs about as small (3.0 MB), but takes four to six times as long.

These times are on four cores with AVX-512, with the log in the page cache, and vary by about a third. About 0.4 s of packing the full or the partial log goes to the check against the log's own bytes.

| | Full log | Partial log | Split log |
|-|-:|-:|-:|
| `pack` | 1.9 s, 135 MB | 2.7 s, 120 MB | 12 s, 260 MB |
| `unpack` to /dev/null | 0.9 s, 60 MB | 1.2 s, 60 MB | 6.6 s, 135 MB |
| `costs` | 0.6 s, 45 MB | 0.8 s, 45 MB | 4.8 s, 100 MB |

`unpack -o` also waits for the disk, which took about 3 s more for the full log. Without AVX-512, the computing takes about a third longer. A log from a pipe is read on one core, so the full one then takes 4.8 s to pack.

Memory grows with how often outcomes change, and the search for companions with the square of the number of unstable tests. In both, tests with the same outcomes count as one. A billion outcomes of pure noise take 45 s and 3 GB to pack.

The search shortlists four companions for a test by the changes that they share, and keeps the one that really codes it smallest. So it can miss the very best. On two made-up logs of a few thousand tests, the shortlists came within 3% of the size that trying every pair gave.

## What's proved, and what isn't
**Proved**
- The links that are read from a history file have no cycle, or else the file is refused. `pack` reads its own file in that way before it saves it.
- Each outcome is read from its own letter and from no other, so skipped and absent can't be mixed up there.

**Checked on every pack.** The new file is decoded, and isn't saved unless it has every name and outcome that was read from the log, and the build at which each test began.

**Only tested**
- That a link is kept only if it saves more than it costs: each test's record is either the one that it would have with no companion, or is smaller than that, with the bytes of its link included.
- That the tuned code writes the same bytes, and reads or refuses the same input, as the plain version in src/plain.
- That a log is read and written correctly, and that a test that didn't exist yet stays apart from a skipped one on the way.
- That the coding round trip succeeds, so that the check above never stops a pack, and that a file saved in version 1 is still restored.
- That good companions are found and linked, and that a link is turned down as a cycle only if it would make one.
- That a damaged file is refused (it has a CRC-32), and that a forged one doesn't crash the program.
- That a failed or killed pack leaves the old history file or the new one, and never a part.
- The numbers in the list of costliest tests.
