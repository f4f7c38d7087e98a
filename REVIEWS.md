# Reviews

## 2027-01-07, at df9f984
**I found no bug.**

### What I tried, on the built program
- 4,200 made-up logs of up to 1,500 tests or 200,000 builds, with chains of near copies, late tests, CR LF and a byte-order mark. Each was packed over its own first lines, restored and added to. With one line changed or spoiled, it was refused with that line's number.
- 42,000 adds, plain and partial, with retries, reruns and odd IDs, against a model written from README.md. The files were also the ones that `pack` makes.
- 89,000 altered reports, against expat. The only difference is harmless: an unknown attribute in `<?xml ...?>` is accepted. Also a 1.2 GB report, 500,000 nested suites, and the same report twice.
- 3,000 adds of 1,000 builds, twelve at a time, some through a link, and 353 of them killed. None that exited with 0 was lost, and none was recorded twice.
- A history cut at every length, or with a bit flipped in each byte, was always refused and left alone. 15,000 forgeries with a right checksum caused no panic.
- Closed, full and redirected streams, pipes, devices, dangling links, odd file names, and the program piped into itself.
- 50,000 tests over 100,000 builds in several shapes, a million tests, five million builds, and 50,000 tests that each differ a little from the next.

I ran as root, so I didn't try files that may not be read or written, or two users. I didn't cut the power.

### For the owner to decide
Each of these follows from a ticket, from a gap that README.md or NOTES.md names, or from common practice. But each could hurt. The likeliest is first.

1. **Partial builds and rare flakes together make every add slow and large.** Take 50,000 tests in suites of 100, over 100,000 builds, where each test fails by itself about twice in all that time. An add takes 2 s and 117 MB. If three builds in ten ran only a tenth of the suites, it takes **52 s and 5.1 GB**, for a file of 7.7 MB, and other adds wait meanwhile. `pack` takes 33 s and 3.4 GB, and `unpack` 17 s and 1.7 GB. README.md warns that time and memory grow when a suite's tests differ, but its largest figures for `add` are 12 s and 370 MB. Can your CI machines afford that?
2. **A rerun can go unrecorded, with exit code 0.** Add build 1 with a test failing, again with it passing, and again with it failing. The third says `Build 1 is already there.`, so the history ends on the pass. With `--partial`, that can happen even when the rerun would have had other outcomes, which is the open question in NOTES.md. Should a job be able to say that it's a real rerun?
3. **Forgetting `--partial` once affects later builds.** Run `add 1 net.xml ui.xml`, `add 2 net.xml` and `add 3 net.xml --partial`. The ui test is absent in build 3, as if deleted, and stays so until a report names it. A lost shard does the same. Giving `add 2 net.xml --partial` straight after the slip says that it's already there, so the only repair is to unpack, edit and `pack --replace`.
4. **`unpack -o` saves over another history without a word.** `unpack old.tpk -o history.tpk` exits with 0, and all that history.tpk held is gone. `pack` and `add` guard against such a slip. Should `unpack` too?
5. **An error message can be written into the history.** `add 2 net.xml -o h >> h 2>&1` is refused with 2, but the message goes to the end of `h`, which is then refused as damaged until those bytes are cut off. `pack` does the same. Most commands would, but NOTES.md says that no command writes to the file that it reads, and that a refused pack leaves it byte for byte as it was. Should that cover standard error?
6. **A report that nobody reads holds up every add.** While `pack --top 200000` printed into a pipe that wasn't being read, as with a pager left open, an add waited for all of 43 s and said nothing. It has no time limit.
7. **One byte that isn't UTF-8 keeps a whole build out,** even in a `system-out` that's otherwise ignored. The add fails with 1, and names the report but not the line.
