# Reviews

## 2027-01-07, second review, at e04d90c
**I found one bug, and it loses a whole history.**

### Bug: a save that waits while its link or folder is moved wipes the old history
Start a new year's history by pointing a link at it, while one add is running and another is waiting for its turn:

    python3 test/make_ci_log.py 50000 20000 --partial 0.3 | testpack pack - -o 2026.tpk
    echo '<testsuite name="net"><testcase name="dns"/></testsuite>' > net.xml
    ln -s 2026.tpk h
    testpack add A net.xml -o h & sleep 0.5   # takes about 2 s
    testpack add B net.xml -o h & sleep 0.5   # waits for A
    ln -sfn 2027.tpk h; wait
    testpack unpack 2026.tpk

**The right answer.** 2026.tpk still has its 20,000 builds, and A. B is added to either file, or fails. NOTES.md says that an add never changes or removes anything that the history held (rule 12), and that one which exits with 0 has its build in the history (rule 10).

**What it did,** four times out of four. Both adds exited with 0, with no warning. 2026.tpk went from 2.9 MB to 27 bytes, and holds only `test net::dns` and `build B P`. There's no 2027.tpk, so the 20,000 builds and A are gone. If the link is left alone, all 20,002 builds are there.

These lose the history too, with exit code 0:
- **No link at all.** Use `-o data/h`, and run `mv data archive` in place of the second `ln`, with or without a new `mkdir data`. archive/h then holds only B.
- **The link's new target is already a history.** 2026.tpk becomes a copy of that with B added, and 2027.tpk doesn't get B.
- **`pack` without `--replace`** in B's place, with a log of one unrelated build. It isn't refused, and 2026.tpk holds only that log. That breaks rule 7.

The move can come at any time during the wait, which is seconds for each add that's ahead.

### What else I tried, on the built program
- Histories and folders that may not be read or written, files that another user owns, and a hidden file left by another user's killed add. I stayed root, with its capabilities dropped, so two users never really ran at once.
- 3,290 runs of `add`, `pack` and `unpack -o`, each with one file system call made to fail. The history was always the old one or the whole new one, and always the new one when `add` or `pack` exited with 0.
- Four signals in mid-run, a limit on file size, and the hidden file removed during an add.
- 29 logs of up to 2,000 tests or 15,000 builds, packed on one, three and four cores, under valgrind (which has no AVX-512), and by the programs of c397a66 and 0cebffe. Each log gave the same file every time, and was restored.
- Pipes that stall for 70 s, a non-blocking pipe, a socket, a terminal and a deleted file as standard streams. Paths with `.`, `..` or 255 bytes, and IDs with unusual characters.
- 50,000 reports in one add (2 s), 550,000 tests of which 100 are renamed in every build, and real reports from Node 22.

I didn't cut the power, try a network file system, or check what README.md calls proved.

### For the owner to decide
These follow from a ticket, from NOTES.md or from common practice, and are in addition to the seven below.

1. **A disabled test can be recorded as passed.** `<testcase name="DISABLED_dns" status="notrun"/>`, in GoogleTest's style, has no `skipped` child, so it gets `P`. I wrote that report by hand. Should `status` count?
2. **A failing test's message can keep its build out.** Node 22 writes `]]>` unescaped, as when `assert.strictEqual('<![CDATA[a]]>', 'a')` fails. The report is then malformed, so the add fails with 1, and none of the build is recorded. Should that be accepted, as control characters are?
3. **A history that's put in place during an add is overwritten.** If you `mv` a backup over `h` while an add is working, the add exits with 0, and `h` is the file that it read plus its build. Only packs and adds take turns.
4. **A log that's cut short in a `test` line is packed.** One that ends in `test ui/me`, with no line ending, exits with 0. The whole log, with `test ui/menu`, is then refused until you give `--replace`. Should the last line need its ending?
5. **A history in a folder that may not be entered gives exit code 2,** from both `pack` and `add`. README.md would suggest 3 or 4, so a job could take it for a bad command line or report. Nothing is lost.

## 2027-01-07, at df9f984
**I found no bug.**

### What I tried, on the built program
- 4,200 made-up logs of up to 1,500 tests or 200,000 builds, with chains of near copies, late tests, CR LF and a byte-order mark. Each was packed over its own first lines, restored and added to. With one line changed or spoiled, it was refused with that line's number.
- 42,000 adds, plain and partial, with retries, reruns and odd IDs, against a model written from README.md. The files were also the ones that `pack` makes.
- 89,000 altered reports, against expat. The only difference is harmless: an unknown attribute in `<?xml ...?>` is accepted. Also a 1.2 GB report, 500,000 nested suites, and the same report twice.
- 3,000 adds of 1,000 builds, twelve at a time, some through a link, and 353 of them killed. None that exited with 0 was lost, and none was recorded twice.
- A history cut at every length, or with a bit flipped in each byte, was always refused and left alone. 15,000 forgeries with a right checksum caused no panic.
- Closed, full and redirected streams, pipes, devices, dangling links, odd file names, and the program piped into itself.
- 50,000 tests over 100,000 builds in several shapes, a million tests, five million builds, and 50,000 tests that each differ a little from the next.

I ran as root, so I didn't try files that may not be read or written, or two users. I didn't cut the power.

### For the owner to decide
Each of these follows from a ticket, from a gap that README.md or NOTES.md names, or from common practice. But each could hurt. The likeliest is first.

1. **Partial builds and rare flakes together make every add slow and large.** Take 50,000 tests in suites of 100, over 100,000 builds, where each test fails by itself about twice in all that time. An add takes 2 s and 117 MB. If three builds in ten ran only a tenth of the suites, it takes **52 s and 5.1 GB**, for a file of 7.7 MB, and other adds wait meanwhile. `pack` takes 33 s and 3.4 GB, and `unpack` 17 s and 1.7 GB. README.md warns that time and memory grow when a suite's tests differ, but its largest figures for `add` are 12 s and 370 MB. Can your CI machines afford that?
2. **A rerun can go unrecorded, with exit code 0.** Add build 1 with a test failing, again with it passing, and again with it failing. The third says `Build 1 is already there.`, so the history ends on the pass. With `--partial`, that can happen even when the rerun would have had other outcomes, which is the open question in NOTES.md. Should a job be able to say that it's a real rerun?
3. **Forgetting `--partial` once affects later builds.** Run `add 1 net.xml ui.xml`, `add 2 net.xml` and `add 3 net.xml --partial`. The ui test is absent in build 3, as if deleted, and stays so until a report names it. A lost shard does the same. Giving `add 2 net.xml --partial` straight after the slip says that it's already there, so the only repair is to unpack, edit and `pack --replace`.
4. **`unpack -o` saves over another history without a word.** `unpack old.tpk -o history.tpk` exits with 0, and all that history.tpk held is gone. `pack` and `add` guard against such a slip. Should `unpack` too?
5. **An error message can be written into the history.** `add 2 net.xml -o h >> h 2>&1` is refused with 2, but the message goes to the end of `h`, which is then refused as damaged until those bytes are cut off. `pack` does the same. Most commands would, but NOTES.md says that no command writes to the file that it reads, and that a refused pack leaves it byte for byte as it was. Should that cover standard error?
6. **A report that nobody reads holds up every add.** While `pack --top 200000` printed into a pipe that wasn't being read, as with a pager left open, an add waited for all of 43 s and said nothing. It has no time limit.
7. **One byte that isn't UTF-8 keeps a whole build out,** even in a `system-out` that's otherwise ignored. The add fails with 1, and names the report but not the line.
