// The outcomes of every test in every build, as they're held in memory. Nearly all outcomes repeat
// the one before, so a test keeps only the builds at which its outcome changes.
import parallel
import ./streaks { covers, ends_with_last, outcome_in }
import ./tracks { Recorder, Test, Tracks, is_first_run }

pub table Outcome | letter: u8 {
  passed          | 'P'
  failed          | 'F'
  skipped         | 'S'
  timed_out       | 'T'
  absent          | '-'
}

pub const outcome_count = 5

pub fn Outcome.from_letter(letter: u8) -> Outcome? {
  // Each outcome is read back from its own letter, and from no other.
  claim every outcome: Outcome { (result == outcome) == (letter == outcome.letter) }

  match letter {
    'P' => :passed
    'F' => :failed
    'S' => :skipped
    'T' => :timed_out
    '-' => :absent
    else => none
  }
}

// Builds are numbered from 0, and both a build's number and their count fit in a u32.
pub const max_builds = 0xffff_ffff

// An outcome that lasts from the build `start` until the next run starts, or the history ends.
pub data Run { start: u32, outcome: Outcome }

// A name has to fit on a line of the log, where a carriage return would be taken for part of the
// line's ending. An ID also ends at the first space.
pub type Name = Text where not it.is_empty() and not it.has('\n') and not it.has('\r')
pub type BuildId = Name where not it.has(' ')

// `builds` has each build's ID.
pub type History {
  pub readonly builds: List<BuildId>,
  pub readonly names: List<Name>,
  pub readonly tests: List<Test>,
  pub readonly tracks: Tracks,
}
  // Each test has a name of its own.
  claim @names.size == @tests.size and are_distinct(@names)
  // The tests are in the order that they were added.
  claim every j in 0..@tests.size {
    every i in 0..j { @tests[i].first.start <= @tests[j].first.start }
  }
  // Each has a first run, and its runs are in order, and last until the final build.
  claim @tracks.end == @builds.size
  claim every subject in @tests { @tracks.holds(subject) }
  // Once it's made, only the outcomes can change.
  claim every method { have_same_outline(self, old self) }

pub spec fn are_distinct(names: [Name]) -> Bool {
  every j in 0..names.size {
    every i in 0..j { names[i] != names[j] }
  }
}

// They have the same builds and the same names, and each test has the same first build.
pub spec fn have_same_outline(a: History, b: History) -> Bool {
  a.builds == b.builds
    and a.names == b.names
    and a.tests.size == b.tests.size
    and every index in 0..a.tests.size { a.tests[index].first.start == b.tests[index].first.start }
}

// Returns a history in which each test has only its first run, or none if there can't be one.
pub fn History.of(take builds: List<BuildId>, take names: List<Name>, firsts: [Run]) -> History? {
  require firsts.size == names.size
  claim if result is some(history) {
    history.builds == old builds
      and history.names == old names
      and every index, first in firsts { history.tests[index].first == first }
  }

  var seen = Set<Str>()
  for index, name in names {
    invariant are_distinct(names[..index]) and every i in 0..index { seen.has(names[i]) }

    if seen.has(name) { return none }
    seen.add(name)
  }

  tracks = Tracks.new(try u32.of(builds.size))
  var tests = List<Test>()
  for index, first in firsts {
    if not is_first_run(first, tracks.end) { return none }
    if index > 0 and firsts[index - 1].start > first.start { return none }
    tests.push(tracks.unchanging(first))
  }

  History { builds, names, tests, tracks }
}

pub fn History.build_count(self) -> u32 { @tracks.end }

pub fn History.runs(self, index: Size) -> List<Run> {
  // There's a first run. Each later one starts in a later build, with a new outcome.
  claim result.size == @tests[index].change_count() + 1 and result[0] == @tests[index].first
  claim every i in 1..result.size {
    result[i - 1].start < result[i].start < @builds.size
      and result[i - 1].outcome != result[i].outcome
  }

  @tracks.runs(@tests[index])
}

// What a test did in the last build. It's none if the test has been in no build yet.
pub fn History.last_outcome(self, index: Size) -> Outcome? {
  claim result == @outcome(index, @builds.size - 1)

  subject = @tests[index]
  if subject.first.start == @tracks.end { return none }
  proof ends_with_last(@tracks.streaks(subject))
  @tracks.last_outcome(subject)
}

// Gives a test these runs. They're likeliest to be shared if older tests get theirs first.
pub fn History.set_runs(edit self, index: Size, take runs: Recorder) {
  require runs.first.start == @tests[index].first.start

  @tests[index] = @tracks.add(runs)
}

// Gives a test runs that are already in the tracks.
pub fn History.share_runs(edit self, index: Size, subject: Test) {
  require subject.first.start == @tests[index].first.start
  proved require @tracks.holds(subject)
  claim identical(@tracks, old @tracks)

  @tests[index] = subject
}

// Frees the memory that's only needed to set runs.
pub fn History.finish(edit self) { @tracks.finish() }

// What a test did in a build. It's none if the test didn't exist yet, and so is never `skipped`.
pub spec fn History.outcome(self, index: Int, build: Int) -> Outcome? {
  subject = try @tests.get(index)
  outcome_in(@tracks.streaks(subject), build - subject.first.start)
}

// A test has an outcome in every build from its first, and in none before that.
pub proof fn exists_from_its_first_build(history: History, index: Size, build: Size) {
  require index < history.tests.size, build < history.builds.size

  claim (history.outcome(index, build) is none) == (build < history.tests[index].first.start)

  subject = history.tests[index]
  if build >= subject.first.start {
    covers(history.tracks.streaks(subject), build - subject.first.start)
  }
}

// They have the same builds, names and first builds, and each test has the same outcome in every
// build.
pub spec fn are_the_same(a: History, b: History) -> Bool {
  have_same_outline(a, b) and every index in 0..a.tests.size {
    every build in 0..a.builds.size { a.outcome(index, build) == b.outcome(index, build) }
  }
}

// Leaves each test with only its first run.
pub fn History.forget_changes(edit self) {
  @tracks = Tracks.new(@tracks.end)
  for edit subject in @tests { subject = @tracks.unchanging(subject.first) }
}

// Two histories may share their runs in different ways, so `==` would ask too much.
pub fn History.is_same_as(self, other: History) -> Bool {
  claim if result { are_the_same(self, other) }

  if @builds != other.builds or @names != other.names or @tests.size != other.tests.size {
    return false
  }

  verdicts = parallel.filled_by(@tests.size, index => @has_same_runs(other, index))
  for index, is_same in verdicts {
    invariant every earlier in 0..index { have_same_runs(self, other, earlier) }

    if not is_same { return false }
  }

  true
}

spec fn have_same_runs(a: History, b: History, index: Int) -> Bool {
  require 0 <= index < min(a.tests.size, b.tests.size)

  a.tests[index].first == b.tests[index].first
    and a.tracks.streaks(a.tests[index]) == b.tracks.streaks(b.tests[index])
}

// A test needs no look of its own if it's just like the one before it, in both histories.
fn History.has_same_runs(self, other: History, index: Size) -> Bool {
  require index < min(@tests.size, other.tests.size)
  claim if result and (index == 0 or have_same_runs(self, other, index - 1)) {
    have_same_runs(self, other, index)
  }

  (own, theirs) = (@tests[index], other.tests[index])
  if index > 0 and own == @tests[index - 1] and theirs == other.tests[index - 1] { return true }
  own.first == theirs.first
    and own.tail.start == theirs.tail.start
    and own.tail.count == theirs.tail.count
    and @tracks.bytes(own.tail) == other.tracks.bytes(theirs.tail)
}
