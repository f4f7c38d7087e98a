// Arithmetic-codes a test's outcomes from its own past and its companion's present.
//
// At each build, the chance that the outcome changes is learned separately for each context: the
// test's last outcome and how long that has lasted, and the companion's outcome in this very build
// and whether that has just changed. If it does change, a second symbol says to what.
//
// A context usually lasts for many builds, so one symbol covers a whole stretch of them, and says
// which has the change, if any does. The work then grows with the changes, and not with the builds.
part abreast, abreast_reading, lanes, lockstep

import ./history { Outcome, Run, max_builds, outcome_count }
import ./range_coder { BadStream, Decoder, Encoder }
import ./tracks { Reader, Recorder }

// Codes the runs after the first.
pub fn encode(own: Reader, companion: Reader, build_count: u32) -> List<u8> {
  var writing = Writing.new(own, companion)
  while writing.position.build < build_count { writing.write_run(build_count) }
  writing.writer.encoder.finish()
}

// The same, but returns none as soon as they take more than `max_size` bytes.
pub fn encode_within(own: Reader, companion: Reader, build_count: u32, max_size: Int) -> List<u8>? {
  claim if encode(own, companion, build_count) returns whole {
    if result is some(bytes) { bytes == whole } else { whole.size > max_size }
  }

  var writing = Writing.new(own, companion)
  spec var passes = 0
  while writing.writer.encoder.size() <= max_size {
    invariant passes >= 0
    invariant if encode(own, companion, build_count) returns _ {
      identical(writing, encode.given(own, companion, build_count).after(passes).writing)
    }

    if writing.position.build >= build_count { return writing.writer.encoder.finish() }
    writing.write_run(build_count)
    spec passes += 1
  }

  // The output never shrinks, so it would still be too large after each of `encode`'s later passes.
  prove if encode(own, companion, build_count) returns _ {
    every n in passes..encode.given(own, companion, build_count).passes() + 1 {
      encode.given(own, companion, build_count).after(n).writing.writer.encoder.size() > max_size
    }
  }

  none
}

// A test that's partly written.
type Writing { model: Model, writer: SymbolWriter, position: Position }

fn Writing.new(take own: Reader, companion: Reader) -> Writing {
  position = Position.new(own.run(), companion)
  own.advance()
  Writing { model: Model {}, writer: SymbolWriter { own, encoder: Encoder.new() }, position }
}

fn Writing.write_run(edit self, end: u32) {
  claim @writer.encoder.size() >= (old @writer.encoder).size()

  @model.code_run(edit @writer, edit @position, end) catch _ { panic("only reading can fail") }
}

pub fn decode(bytes: [u8], first: Run, companion: Reader, build_count: u32) -> Recorder {
  var model = Model {}, position = Position.new(first, companion)
  var reader = SymbolReader { decoder: Decoder.new(bytes), runs: Recorder.new(first) }
  while position.build < build_count { model.code_run(edit reader, edit position, build_count) }
  reader.decoder.finish()
  reader.runs
}

// Some builds that have the same context. A change at any one of them has `share` out of `total`,
// and the rest of the total means that there's no change.
data Stretch { start: Build, length: Build, share: Int, total: Int }

type Build = Int where 0 <= it <= max_builds

inline fn Stretch.quiet_start(self) -> Int { @length * @share }

// Writes or reads the symbols.
trait Coder {
  // Returns how many of the builds come before a change, if there is one.
  code_stretch(edit self, stretch: Stretch) -> Build? fails BadStream

  // Returns the outcome that begins at this build.
  code_outcome(edit self, build: Build, shares: Shares, likeliest: State) -> Own fails BadStream
}

// `own` is at the next run to write.
type SymbolWriter { own: Reader, encoder: Encoder }

SymbolWriter is Coder {
  inline fn code_stretch(edit self, stretch: Stretch) -> Build? fails BadStream {
    offset = @own.start - stretch.start
    if offset < stretch.length {
      @encoder.put(offset * stretch.share, stretch.share, stretch.total)
      return offset
    }

    @encoder.put(stretch.quiet_start(), stretch.total - stretch.quiet_start(), stretch.total)
    none
  }

  inline fn code_outcome(edit self, _build: Build, shares: Shares, _likeliest: State) -> Own
      fails BadStream {
    index = Int(@own.outcome)
    @encoder.put(shares.start(index), shares.size(index), shares.total())
    @own.advance()
    index
  }
}

type SymbolReader { decoder: Decoder, runs: Recorder }

SymbolReader is Coder {
  inline fn code_stretch(edit self, stretch: Stretch) -> Build? fails BadStream {
    scale = @decoder.scale(stretch.total)
    if @decoder.is_below(scale, stretch.quiet_start()) {
      offset = if stretch.length == 1 { 0 } else { @decoder.number(scale, stretch.share) }
      @decoder.skip(scale, offset * stretch.share, stretch.share)
      return offset
    }

    @decoder.skip(scale, stretch.quiet_start(), stretch.total - stretch.quiet_start())
    none
  }

  inline fn code_outcome(edit self, build: Build, shares: Shares, likeliest: State) -> Own
      fails BadStream {
    scale = @decoder.scale(shares.total())
    var index = min(likeliest, outcome_count - 1)
    if @decoder.is_below(scale, shares.start(index))
        or not @decoder.is_below(scale, shares.end(index)) {
      index = 0
      while index < outcome_count - 1 and not @decoder.is_below(scale, shares.end(index)) {
        index += 1
      }
    }

    @decoder.skip(scale, shares.start(index), shares.size(index))
    @runs.add(Run { start: u32(build), outcome: Outcome.all[index] })
    index
  }
}

// Counts begin at a fraction of one sighting, so a context that never varies is soon nearly free.
const sighting = 8

// Counts are halved here, so that the model follows a test that becomes flaky, or is mended.
const max_count = 48 * sighting

// How many builds in one context have changed the outcome, and how many haven't.
data Tally { changes: Changes = 1, repeats: Repeats = 1 }

type Changes = Int where 1 <= it <= max_count
type Repeats = Int where 1 <= it <= 1 + max_builds * sighting

// How often each outcome has come next, in 12 bits each. No count or sum of them needs more.
data Shares { counts: u64 }

const share_bits = 12
const share_mask: u64 = (1 << share_bits) - 1
const one_of_each: u64 = 0x001_001_001_001_001

fn Shares.of(counts: [Int; outcome_count]) -> Shares {
  var shares = Shares { counts: 0 }
  for index, count in counts { shares.counts += u64(count) << (share_bits * index) }
  shares
}

inline fn field(counts: u64, index: Own) -> Int {
  Int((counts >> (share_bits * index)) & share_mask)
}

inline fn Shares.size(self, index: Own) -> Int { field(@counts, index) }

// The multiplication adds each count to all the later ones, and drops the sums past the last.
inline fn Shares.end(self, index: Own) -> Int { field(@counts *% one_of_each, index) }
inline fn Shares.start(self, index: Own) -> Int { @end(index) - @size(index) }
inline fn Shares.total(self) -> Int { @end(outcome_count - 1) }

inline fn Shares.learn(edit self, index: Own) {
  @counts += u64(sighting) << (share_bits * index)
  if @size(index) > max_count {
    @counts = ((@counts + one_of_each) >> 1) & (one_of_each * (share_mask >> 1))  // Each is halved.
  }
}

// An outcome is new in the build after it appears, then recent until this age, and then settled.
const settled_age = 16
const age_classes = 3

inline fn age_class(age: Int) -> Int { Int(age > 1) + Int(age >= settled_age) }

// Returns where the age class of a recent or settled outcome ends.
inline fn class_end(since: Int, build: Int) -> Int {
  if build - since < settled_age { since + settled_age } else { max_builds }
}

// The position of a test's own outcome.
type Own = Int where 0 <= it < outcome_count

// A companion has one more state than the outcomes, for when it doesn't exist.
const no_companion = outcome_count
type State = Int where 0 <= it <= no_companion

const pair_count = outcome_count * (outcome_count + 1)

inline fn pair_of(companion: State, own: Own) -> Int { companion * outcome_count + own }

// What's been learned. For each pair of outcomes and each age class, there's a tally for builds in
// which the companion is quiet, and one for those in which it has just changed.
type Model {
  quiet: [[Tally; age_classes]; pair_count] = [[Tally {}; age_classes]; pair_count],
  prompted: [[Tally; age_classes]; pair_count] = [[Tally {}; age_classes]; pair_count],
  successors: [Shares; pair_count] = first_successors,
}

const first_successors = guess_successors()

// A test is likeliest to follow its companion, and otherwise to pass or fail. It can't change to
// the outcome that it already has.
fn guess_successors() -> [Shares; pair_count] {
  var successors = [Shares { counts: 0 }; pair_count]
  for companion_state in 0..=no_companion {
    for own in 0..outcome_count {
      var counts = [3, 3, 1, 1, 1]
      if companion_state != no_companion { counts[companion_state] = 2 * sighting }
      counts[own] = 0
      successors[companion_state * outcome_count + own] = Shares.of(counts)
    }
  }

  successors
}

// How far a test has been coded. `build` is the next one, and the test has had the outcome `own`
// from the build `since`. `companion` is at its first run that hasn't been reached.
type Position { build: Int, since: Build, own: Own, companion: Reader, state: State }

// Begins just after the build at which the test does.
fn Position.new(first: Run, take companion: Reader) -> Position {
  state = skip_through(edit companion, first.start)
  Position {
    build: Int(first.start) + 1,
    since: first.start,
    own: Int(first.outcome),
    companion,
    state,
  }
}

// Codes the builds through the test's next change, or up to `end`. That's the end of the history,
// or just after a change of either test's. Each kind of stretch has its own call, so that it's
// compiled and predicted by itself.
inline fn Model.code_run<C: Coder>(edit self, edit coder: C, edit position: Position, end: u32) {
  var build: Build = position.build
  (own, since) = (position.own, position.since)
  loop {
    while build < position.companion.start {
      (pair, age) = (pair_of(position.state, own), build - since)
      changed = if age == 1 {
        code_builds(edit coder, edit @quiet[pair][0], edit build, 1)
      } else {
        edit tally = @quiet[pair][1 + Int(age >= settled_age)]

        // A stretch ends with its context, or sooner if a change is due by then.
        var length = min(position.companion.start, class_end(since, build)) - build
        if length * tally.changes > tally.repeats { length = max(tally.repeats / tally.changes, 1) }
        code_builds(edit coder, edit tally, edit build, length)
      }

      if changed {
        (position.build, position.since) = (build, build - 1)
        position.own = code_change(edit coder, edit @successors[pair], build - 1, position.state)
        return
      }
    }

    if build >= end { break }
    position.state = Int(position.companion.outcome)
    position.companion.advance()
    pair = pair_of(position.state, own)
    if code_builds(edit coder, edit @prompted[pair][age_class(build - since)], edit build, 1) {
      (position.build, position.since) = (build, build - 1)
      position.own = code_change(edit coder, edit @successors[pair], build - 1, position.state)
      return
    }

    if build >= end { break }
  }

  position.build = build
}

// Moves a companion past the runs that have started by this build, and returns its state there.
inline fn skip_through(edit companion: Reader, build: u32) -> State {
  var state: State = no_companion
  while companion.start <= build and companion.start < companion.end {
    state = Int(companion.outcome)
    companion.advance()
  }

  state
}

// Codes a stretch, and moves `build` past it, or past its change. Returns whether there was one.
inline fn code_builds<C: Coder>(
  edit coder: C,
  edit tally: Tally,
  edit build: Build,
  length: Build,
) -> Bool {
  // If each of n builds has a chance p of a change, that of any is near 2np / (2 + (n - 1)p).
  total = 2 * (tally.changes + tally.repeats) + (length - 1) * tally.changes
  offset = coder.code_stretch(Stretch {
    start: build,
    length,
    share: 2 * tally.changes,
    total,
  }) else {
    tally.repeats += length * sighting
    build += length
    return false
  }

  (changes, repeats) = (tally.changes + sighting, tally.repeats + offset * sighting)
  tally = if changes > max_count {
    Tally { changes: halved(changes), repeats: halved(repeats) }
  } else {
    Tally { changes, repeats }
  }

  build += offset + 1
  true
}

inline fn code_change<C: Coder>(
  edit coder: C,
  edit shares: Shares,
  build: Build,
  companion: State,
) -> Own {
  outcome = coder.code_outcome(build, shares, companion)
  shares.learn(outcome)
  outcome
}

// Rounds up, so that what was possible stays possible.
fn halved(count: Int) -> Int { (count + 1) >> 1 }
