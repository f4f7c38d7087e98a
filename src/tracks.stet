// Keeps runs in about a byte each, and keeps them once for all the tests that have them.
//
// A test that was added later than the rest of its suite usually has the same outcomes from then
// on. So what's shared is the end of a list of runs: the list is a track, and the end is a tail.
//
// A run's first byte has its outcome in bits 4 to 6, and the low four bits of its length. Any more
// bytes have the top bit set, and seven more bits of the length. So the bytes of a tail are the
// same wherever it's kept, and they can be read from either end.
import xxh
import ./history { Outcome, Run }
import ./streaks {
  Streak, agree_for, are_runs, begins_a_run, high_bytes, high_part, outcome_in, streaks_in,
  streaks_join, total_length,
}

const more: u8 = 0x80
const max_run_size = 5

// The last `count` runs of a track, which take `size` bytes. The first begins at the build `start`.
// If there are none, that's the end of the history.
pub data Tail { track: u32, start: u32, count: u32, size: Size }

pub fn Tail.empty(end: u32) -> Tail { Tail { track: 0, start: end, count: 0, size: 0 } }

// About how many of the runs start after this build, if they're spread evenly up to `end`.
pub fn Tail.count_after(self, build: u32, end: u32) -> Int {
  if build <= @start { @count } else { Int(u64(@count) * u64(end - build) / u64(end - @start)) }
}

// A test doesn't exist before its first run. Each later run starts at a later build, and has a
// different outcome from the one before it. A test that was added after the last build has one
// empty run, which is absent.
pub data Test { first: Run, tail: Tail }

const max_steady_changes = 4

pub fn Test.change_count(self) -> Int { @tail.count }

// A steady test is stored as runs. The others are unstable, and are arithmetic-coded.
pub fn Test.is_steady(self) -> Bool { @change_count() <= max_steady_changes }

// A test begins within the builds, or else has no outcome yet.
pub fn is_first_run(first: Run, end: u32) -> Bool {
  first.start < end or first == Run { start: end, outcome: :absent }
}

// These bytes have `count` runs, which are in order, and fill the builds from `start` to `end`.
spec fn fills(bytes: [u8], count: Int, start: Int, end: Int) -> Bool {
  begins_a_run(bytes)
    and streaks_in(bytes).size == count
    and are_runs(streaks_in(bytes))
    and start + total_length(streaks_in(bytes)) == end
}

type Track { start: u32, count: u32, bytes: List<u8> }

// Every track lasts until the build `end`, and track 0 is empty. `by_ending` finds the latest track
// whose last 1, 2, 4 or more bytes have a hash.
pub type Tracks { pub readonly end: u32, list: List<Track>, by_ending: Map<u64, u32> = Map() }
  claim @list.size >= 1
  claim every track in @list { fills(track.bytes, track.count, track.start, @end) }

// The test has a first run, and its later ones are in these tracks. They're in order, and last
// until the final build.
pub spec fn Tracks.holds(self, subject: Test) -> Bool {
  (first, tail) = (subject.first, subject.tail)
  is_first_run(first, @end)
    and tail.track < @list.size
    and tail.size <= @list[tail.track].bytes.size
    and fills(@tail_bytes(tail), tail.count, tail.start, @end)
    and (tail.count == 0 or are_runs(@streaks(subject)))
}

pub fn Tracks.new(end: u32) -> Tracks {
  claim result.end == end

  Tracks { end, list: [Track { start: end, count: 0, bytes: [] }] }
}

// Returns a test that never changes.
pub fn Tracks.unchanging(self, first: Run) -> Test {
  require is_first_run(first, @end)
  claim @holds(result) and result.first == first

  Test { first, tail: Tail.empty(@end) }
}

pub fn Tracks.count(self) -> Size { @list.size }

pub fn Tracks.bytes(self, tail: Tail) -> [u8] {
  claim result == @tail_bytes(tail)

  @list[tail.track].bytes.last_items(tail.size)
}

// The same for any tail, even one that isn't in these tracks.
pub spec fn Tracks.tail_bytes(self, tail: Tail) -> [u8] {
  track = @list.get(Int(tail.track)) else return []
  track.bytes[max(track.bytes.size - tail.size, 0)..]
}

// All of a test's runs.
pub spec fn Tracks.streaks(self, subject: Test) -> List<Streak> {
  [Streak { outcome: subject.first.outcome, length: subject.tail.start - subject.first.start }]
    + streaks_in(@tail_bytes(subject.tail))
}

// Returns all of a track.
pub fn Tracks.whole(self, track: u32) -> Tail {
  found = @list[track]
  Tail { track, start: found.start, count: found.count, size: found.bytes.size }
}

// Returns the track's run that ends where this tail starts. The tail can't be the whole track.
pub fn Tracks.run_before(self, tail: Tail) -> Run {
  bytes = @list[tail.track].bytes
  split_last(bytes[..bytes.size - tail.size], tail.start).0
}

// Returns the outcome of a test's last run, without reading the others.
pub fn Tracks.last_outcome(self, subject: Test) -> Outcome {
  proved require @holds(subject)
  claim result == @streaks(subject).last()?.outcome

  if subject.tail.count == 0 { return subject.first.outcome }
  split_last(@bytes(subject.tail), @end).0.outcome
}

// Keeps a test's runs, the last of which lasts until `end`. They're likeliest to be shared if older
// tests are added first.
pub fn Tracks.add(edit self, take runs: Recorder) -> Test {
  require runs.count == 0 or runs.last.start < @end
  claim @holds(result) and result.first == (old runs).first

  // The test has just the runs that were recorded, even if it shares them.
  claim @streaks(result)
    == (old runs).ended()
      + [Streak { outcome: (old runs).last.outcome, length: @end - (old runs).last.start }]

  // No other test changes.
  claim @end == old @end
  claim every other: Test {
    if (old self).holds(other) {
      @holds(other) and @streaks(other) == (old self).streaks(other)
    }
  }

  (first, start, count) = (runs.first, runs.second_start, runs.count)
  if count == 0 { return @unchanging(first) }
  last = runs.last
  var bytes = runs.into_bytes()
  put_run(edit bytes, last.outcome, @end - last.start)
  prove fills(bytes, count, start, @end)
  (size, longest) = (bytes.size, u64(bytes.size).bit_width() - 1)
  if @by_ending.get(hash_ending(bytes, longest)) is some(track)
      and @list[track].bytes.ends_with(bytes) {
    return Test { first, tail: Tail { track, start, count, size } }
  }

  track = u32(@list.size)
  for power in 0..=longest { @by_ending[hash_ending(bytes, power)] = track }
  bytes.shrink_to_fit()
  @list.push(Track { start, count, bytes })
  Test { first, tail: Tail { track, start, count, size } }
}

fn hash_ending(bytes: [u8], power: Int) -> u64 { xxh.xxh64(bytes.last_items(1 << power)) }

// Frees the memory that's only needed to add tests.
pub fn Tracks.finish(edit self) {
  claim @end == old @end
  claim every subject: Test { @holds(subject) == (old self).holds(subject) }

  @by_ending = Map()
}

// Collects one test's runs. `bytes` has those between the first and the last.
pub type Recorder {
  pub readonly first: Run,
  pub readonly last: Run,
  second_start: u32 = 0,
  pub readonly count: u32 = 0,  // Of the runs after the first.
  bytes: List<u8> = [],
}
  // The runs that have ended are in order, and the last run begins just after them.
  claim @ended().size == @count and are_runs(@ended())
  claim @first.start + total_length(@ended()) == @last.start
  claim if @count == 0 {
    @last == @first and @bytes.is_empty()
  } else {
    @ended()[@count - 1].outcome != @last.outcome and begins_a_run(@bytes)
  }

// All the runs but the last.
pub spec fn Recorder.ended(self) -> List<Streak> {
  if @count == 0 { return [] }
  [Streak { outcome: @first.outcome, length: @second_start - @first.start }] + streaks_in(@bytes)
}

pub fn Recorder.new(first: Run) -> Recorder { Recorder { first, last: first } }

pub fn Recorder.of(runs: [Run]) -> Recorder {
  var recorder = Recorder.new(runs[0])
  for run in runs[1..] { recorder.add(run) }
  recorder
}

// Begins a later run, with a new outcome. Or if the first run would be left empty, replaces that.
pub inline fn Recorder.add(edit self, run: Run) {
  require if run.start > @last.start {
    run.outcome != @last.outcome
  } else {
    @count == 0 and run.start == @first.start
  }

  claim @first.start == old @first.start and @last == run

  if @count > 0 {
    put_run(edit @bytes, @last.outcome, run.start - @last.start)
    @count += 1
  } else if run.start > @first.start {
    (@second_start, @count) = (run.start, 1)
  } else {
    @first = run
  }

  @last = run
}

fn Recorder.into_bytes(take self) -> List<u8> { @bytes }

// Makes room to append all of these.
pub fn Recorder.reserve_for(edit self, parts: [Test]) {
  @bytes.reserve_exact(parts.sum(part => max_run_size + part.tail.size))
}

// Adds a test's runs from a later part of the history, which begins at the build `offset`, and
// numbers its builds from 0.
pub fn Recorder.append(edit self, tracks: Tracks, part: Test, offset: u32) {
  require @last.start <= offset + part.first.start
  proved require tracks.holds(part)
  claim @first.start == old @first.start

  if part.first.outcome != @last.outcome {
    @add(Run { start: offset + part.first.start, outcome: part.first.outcome })
  }

  if part.tail.count == 0 { return }
  bytes = tracks.bytes(part.tail)
  @add(Run { start: offset + part.tail.start, outcome: outcome_of(bytes[0]) })
  (last, rest) = split_last(bytes, offset + tracks.end)
  proof streaks_join(@bytes, rest)
  @bytes.extend(rest)
  (@last, @count) = (last, @count + part.tail.count - 1)
}

inline fn put_run(edit bytes: List<u8>, outcome: Outcome, length: u32) {
  claim streaks_in(bytes) == streaks_in(old bytes) + [Streak { outcome, length }]
  claim if begins_a_run(old bytes) { begins_a_run(bytes) }

  head = u8((Int(outcome) << 4) + (Int(length) & 15))
  bytes.push(head)
  var rest = length >> 4
  spec added = [head] + high_bytes(rest)
  while rest > 0 {
    invariant bytes + high_bytes(rest) == old bytes + added

    bytes.push(more | u8(rest & 127))
    rest >>= 7
  }

  prove streaks_in(added) == [Streak { outcome, length }]
  proof streaks_join(old bytes, added)
}

inline fn outcome_of(byte: u8) -> Outcome { Outcome.all[Int(byte >> 4)] }

// Returns the position of the outcome of the run whose bytes are the lowest of `word`.
pub inline fn first_outcome(word: u64) -> u64 { (word >> 4) & 7 }

// Returns that run's length, and its size in bytes, with no branch.
pub inline fn first_length(word: u64) -> (u64, u64) {
  // The mask covers the bytes before the next one that begins a run.
  firsts = (~word & 0x80_8080_8000) | 0x8000_0000_0000
  mask = (firsts ^ (firsts - 1)) >> 8
  run = word & mask
  var length = run & 15
  for at in 1..max_run_size { length |= (run >> (at + 3)) & (u64(127) << (7 * at - 3)) }
  (length, u64(mask.count_ones()) / 8)
}

// Returns the last run, which ends at `end`, and the bytes before it.
fn split_last(bytes: [u8], end: u32) -> (Run, [u8]) {
  claim result.1.is_prefix_of(bytes)
  claim result.1.size < bytes.size and begins_a_run(bytes[result.1.size..])
  claim streaks_in(bytes)
    == streaks_in(result.1) + [Streak { outcome: result.0.outcome, length: end - result.0.start }]

  var at = bytes.size - 1, length = 0
  while bytes[at] >= more {
    invariant streaks_in(bytes[at + 1..]) == [] and length == high_part(bytes[at + 1..])

    length = (length << 7) + Int(bytes[at] - more)
    at -= 1
  }

  start = u32(end - (length << 4) - Int(bytes[at] & 15))
  proof streaks_join(bytes[..at], bytes[at..])
  (Run { start, outcome: outcome_of(bytes[at]) }, bytes[..at])
}

// Goes through a test's runs. It's at the one from `start` to `end`. After the last run, both of
// those are the end of the history.
pub type Reader {
  pub readonly start: u32,
  pub readonly end: u32,
  pub readonly outcome: Outcome,
  bytes: [u8],
  at: Size = 0,
}

// The bytes of the runs after this one.
pub spec fn Reader.unread(self) -> [u8] { @bytes[min(@at, @bytes.size)..] }

pub fn Tracks.reader(self, subject: Test) -> Reader {
  Reader {
    start: subject.first.start,
    end: subject.tail.start,
    outcome: subject.first.outcome,
    bytes: @bytes(subject.tail),
  }
}

// Begins at the tail's own first run.
pub fn Tracks.tail_reader(self, tail: Tail) -> Reader {
  var reader = Reader { start: tail.start, end: tail.start, outcome: :absent, bytes: @bytes(tail) }
  reader.advance()
  reader
}

// Has no runs at all, as for a companion that isn't there.
pub fn Reader.empty(end: u32) -> Reader { Reader { start: end, end, outcome: :absent, bytes: [] } }

pub inline fn Reader.run(self) -> Run { Run { start: @start, outcome: @outcome } }

// Writes this run and the later ones, as a track has them.
pub fn Reader.put_remaining(self, edit output: List<u8>) {
  put_run(edit output, @outcome, @end - @start)
  output.extend(@bytes[@at..])
}

pub inline fn Reader.prefetch(self) { @bytes.prefetch(@at + 32) }

pub inline fn Reader.advance(edit self) {
  claim @start == old @end and @bytes == old @bytes
  claim if not (old self).unread().is_empty() and begins_a_run((old self).unread()) {
    streaks_in((old self).unread())
        == [Streak { outcome: @outcome, length: @end - @start }] + streaks_in(@unread())
      and begins_a_run(@unread())
  }

  @start = @end
  head = @bytes.get(@at) else return
  @outcome = outcome_of(head)
  @end += u32(head & 15)
  @at += 1
  var shift = 4
  spec later = @unread()
  while @bytes.get(@at) is some(byte) and byte >= more {
    invariant shift >= 0 and streaks_in(@unread()) == streaks_in(later)
    invariant @end + high_part(@unread()) * (1 << shift)
      == @start + head % 16 + 16 * high_part(later)

    @end += u32(byte - more) << shift
    shift += 7
    @at += 1
  }
}

// Passes the start and the letter of each run that starts before `limit`, and moves past them.
pub inline fn Reader.each_run_before(edit self, limit: Int, f: fn(u32, u8)) {
  var near = copy self  // A copy can stay in registers.
  while near.start < limit {
    f(near.start, near.outcome.letter)
    near.advance()
  }

  (@start, @end, @outcome, @at) = (near.start, near.end, near.outcome, near.at)
}

// Returns the first build in which a test here and one in the other tracks have different outcomes,
// or else where the shorter history ends.
pub fn Tracks.agreement_end(self, subject: Test, others: Tracks, other: Test) -> u32 {
  require subject.first.start == other.first.start
  proved require @holds(subject) and others.holds(other)
  claim every offset: Int {
    if offset < result - subject.first.start {
      outcome_in(@streaks(subject), offset) == outcome_in(others.streaks(other), offset)
    }
  }

  spec start = subject.first.start
  spec a = @streaks(subject)
  spec b = others.streaks(other)
  var own = @reader(subject), theirs = others.reader(other)
  if subject.first == other.first and own.end == theirs.end {
    spec was = (own, theirs)
    skip_to_last(edit own, edit theirs, @end)
    prove if have_skipped(was.0, was.1, own, theirs) { are_level(own, theirs, a, b, start) } by {
      level_with_first(own, theirs, a, b, start)
    }
  }

  while own.outcome == theirs.outcome
      and own.end == theirs.end
      and own.end < min(@end, others.end) {
    invariant are_level(own, theirs, a, b, start)

    spec was = (own, theirs)

    // Neither history has ended, so each test has another run.
    proof has_next(own, a, start)
    proof has_next(theirs, b, start)
    own.advance()
    theirs.advance()
    proof stay_level(was.0, was.1, own, theirs, a, b, start)
  }

  found = if own.outcome == theirs.outcome { min(own.end, theirs.end) } else { own.start }
  prove every offset: Int {
    if offset < found - start { outcome_in(a, offset) == outcome_in(b, offset) }
  } by {
    if offset < found - start { agree_for(a, b, own.position(a), offset) }
  }

  found
}

// How many of a test's runs come before the reader's.
spec fn Reader.position(self, all: [Streak]) -> Int { all.size - 1 - streaks_in(@unread()).size }

// The reader is at one of these runs, the first of which begins at the build `start`.
spec fn Reader.is_within(self, all: [Streak], start: Int) -> Bool {
  count = @position(all)
  count >= 0
    and begins_a_run(@unread())
    and @start == start + total_length(all[..count])
    and all[count] == Streak { outcome: @outcome, length: @end - @start }
    and all[count + 1..] == streaks_in(@unread())
}

// The readers of two tests have passed the same runs.
spec fn are_level(own: Reader, theirs: Reader, a: [Streak], b: [Streak], start: Int) -> Bool {
  own.is_within(a, start)
    and theirs.is_within(b, start)
    and a[..own.position(a)] == b[..theirs.position(b)]
}

proof fn has_next(reader: Reader, all: [Streak], start: Int) {
  require reader.is_within(all, start), reader.end < start + total_length(all)

  claim not reader.unread().is_empty()
}

spec fn Reader.is_just_after(self, was: Reader) -> Bool {
  @start == was.end
    and begins_a_run(@unread())
    and streaks_in(was.unread())
      == [Streak { outcome: @outcome, length: @end - @start }] + streaks_in(@unread())
}

// Readers stay level if each passes the same run.
proof fn stay_level(
  own_was: Reader,
  theirs_was: Reader,
  own: Reader,
  theirs: Reader,
  a: [Streak],
  b: [Streak],
  start: Int,
) {
  require are_level(own_was, theirs_was, a, b, start)
  require own_was.outcome == theirs_was.outcome, own_was.end == theirs_was.end
  require own.is_just_after(own_was), theirs.is_just_after(theirs_was)

  claim are_level(own, theirs, a, b, start)
}

// A track doesn't hold a test's first run, so this adds that.
proof fn level_with_first(own: Reader, theirs: Reader, a: [Streak], b: [Streak], start: Int) {
  require not a.is_empty(), not b.is_empty(), a[0] == b[0]
  require are_level(own, theirs, a[1..], b[1..], start + a[0].length)

  claim are_level(own, theirs, a, b, start)
}

spec fn have_skipped(own_was: Reader, theirs_was: Reader, own: Reader, theirs: Reader) -> Bool {
  are_level(own, theirs, streaks_in(own_was.bytes), streaks_in(theirs_was.bytes), own_was.end)
}

// Both readers are at the same run. Usually they share all of `own`'s runs but the last, which ends
// at `end`. The bytes show that at once, and both are then moved past those runs.
fn skip_to_last(edit own: Reader, edit theirs: Reader, end: u32) {
  proved require own.at == 0 and theirs.at == 0 and own.end == theirs.end
  proved require begins_a_run(own.bytes) and own.end + total_length(streaks_in(own.bytes)) == end
  claim (own == old own and theirs == old theirs) or have_skipped(old own, old theirs, own, theirs)

  if own.bytes.is_empty() { return }
  (last, shared) = split_last(own.bytes, end)
  rest = theirs.bytes.strip_prefix(shared) else return
  if rest.is_empty() or rest[0] >= more { return }
  proof streaks_join(shared, rest)
  proof streaks_join(shared, own.bytes[shared.size..])
  (own.end, own.at, theirs.end, theirs.at) = (last.start, shared.size, last.start, shared.size)
  own.advance()
  theirs.advance()
}

// For each first run, returns the test that has that until a track next changes to another outcome,
// and then has the rest of the track. The runs have to be in order of their starts.
pub fn Tracks.followers(self, track: u32, firsts: [Run]) -> List<Test> {
  claim result.size == firsts.size
  claim every i, follower in result { @holds(follower) and follower.first == firsts[i] }

  var tail = @whole(track), path = @tail_reader(tail), found = List<Test>()
  for i, first in firsts {
    invariant is_on_path(self, track, tail, path) and found.size == i
    invariant every k, earlier in found { @holds(earlier) and earlier.first == firsts[k] }

    while tail.count > 0 and tail.start <= first.start {
      invariant is_on_path(self, track, tail, path)

      tail = tail.after(path)
      path.advance()
    }

    rest = if tail.count > 0 and path.outcome == first.outcome { tail.after(path) } else { tail }
    found.push(if rest.count == 0 { @unchanging(first) } else { Test { first, tail: rest } })
  }

  found
}

// Drops the tail's first run. `path` is at that run, and began at the start of the track.
fn Tail.after(self, path: Reader) -> Tail {
  Tail { track: @track, start: path.end, count: @count - 1, size: path.bytes.size - path.at }
}

// The tail is a part of this track, and the reader is at its first run.
spec fn is_on_path(tracks: Tracks, track: u32, tail: Tail, path: Reader) -> Bool {
  tail.track == track
    and track < tracks.list.size
    and tail.size <= tracks.list[track].bytes.size
    and path.bytes == tracks.list[track].bytes
    and fills(tracks.tail_bytes(tail), tail.count, tail.start, tracks.end)
    and (tail.count == 0
      or (begins_a_run(path.unread())
        and streaks_in(tracks.tail_bytes(tail))
          == [Streak { outcome: path.outcome, length: path.end - tail.start }]
            + streaks_in(path.unread())))
}

// Returns the builds at which a tail's runs start. It has no branch on how long one run is, but
// takes a short cut through 16 in a row that have a byte each.
pub fn Tracks.starts(self, tail: Tail) -> List<u32> {
  var starts = List.filled(Int(tail.count) + 1, u32(0))
  var count: Size = 0, build = tail.start, weight = 1
  for chunk in @bytes(tail).chunks(16) {
    if chunk.size == 16 and (chunk.load_le64(0) | chunk.load_le64(8)) & 0x8080_8080_8080_8080 == 0 {
      edit next = starts[count..count + 16]
      for i in 0..16 {
        next[i] = build
        build += u32(chunk[i] & 15)
      }

      (count, weight) = (count + 16, 16)
      continue
    }

    for byte in chunk {
      starts[count] = build
      is_first = byte < more
      count += Int(is_first)
      later = Int(byte & 127) * weight
      build = u32(build + (if is_first { Int(byte & 15) } else { later }))
      heavier = weight * 128
      weight = if is_first { 16 } else { heavier }
    }
  }

  starts.truncate(tail.count)
  starts
}

pub fn Tracks.runs(self, subject: Test) -> List<Run> {
  // A Reader finds just the runs that the claims are about.
  claim if @holds(subject) {
    result.size == subject.tail.count + 1
      and have_same_runs(result, @streaks(subject), subject.first.start)
  }

  claim if @holds(subject) {
    every i in 1..result.size { result[i - 1].start < result[i].start < @end }
  }

  var reader = @reader(subject), runs = List<Run>()
  spec all = @streaks(subject)
  for i in 0..Int(subject.tail.count) + 1 {
    invariant runs.size == i
    invariant if @holds(subject) { have_same_runs(runs, all[..i], subject.first.start) }
    invariant if @holds(subject) and i < all.size {
      reader.start == subject.first.start + total_length(all[..i])
        and all[i] == Streak { outcome: reader.outcome, length: reader.end - reader.start }
        and all[i + 1..] == streaks_in(reader.unread())
        and begins_a_run(reader.unread())
    }

    runs.push(reader.run())
    reader.advance()
  }

  runs
}

// The first of the streaks begins at the build `start`.
spec fn have_same_runs(runs: [Run], streaks: [Streak], start: Int) -> Bool {
  runs.size == streaks.size and every i, run in runs {
    run.outcome == streaks[i].outcome and run.start == start + total_length(streaks[..i])
  }
}
