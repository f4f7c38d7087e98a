// The outcomes of every test in every build, as they're held in memory. Nearly all outcomes repeat
// the one before, so a test keeps only the builds at which its outcome changes.
import parallel
import ./streaks { outcome_in }
import ./tracks { Tail, Test, Tracks }

pub table Outcome | letter: u8 {
  passed          | 'P'
  failed          | 'F'
  skipped         | 'S'
  timed_out       | 'T'
  absent          | '-'
}

pub const outcome_count = 5

pub fn Outcome.from_letter(letter: u8) -> Outcome? {
  // Each outcome is read back from its own letter, and from no other.
  claim every outcome: Outcome { (result == outcome) == (letter == outcome.letter) }

  match letter {
    'P' => :passed
    'F' => :failed
    'S' => :skipped
    'T' => :timed_out
    '-' => :absent
    else => none
  }
}

// Builds are numbered from 0, and both a build's number and their count fit in a u32.
pub const max_builds = 0xffff_ffff

// An outcome that lasts from the build `start` until the next run starts, or the history ends.
pub data Run { start: u32, outcome: Outcome }

// A name has to fit on a line of the log, where a carriage return would be taken for part of the
// line's ending. An ID also ends at the first space.
pub type Name = Text where not it.is_empty() and not it.has('\n') and not it.has('\r')
pub type BuildId = Name where not it.has(' ')

// The tests and their names are in the order that they were added, and `builds` has each build's
// ID.
pub data History { builds: List<BuildId>, names: List<Name>, tests: List<Test>, tracks: Tracks }

pub fn History.build_count(self) -> u32 { u32(@builds.size) }

pub fn History.runs(self, index: Size) -> List<Run> { @tracks.runs(@tests[index]) }

// What a test did in a build. It's none if the test didn't exist yet, and so is never `skipped`.
pub spec fn History.outcome(self, index: Int, build: Int) -> Outcome? {
  subject = try @tests.get(index)
  outcome_in(@tracks.streaks(subject), build - subject.first.start)
}

// They have the same builds and the same names, and each test has the same first build, and the
// same outcome in every build.
pub spec fn are_the_same(a: History, b: History) -> Bool {
  a.builds == b.builds
    and a.names == b.names
    and a.tests.size == b.tests.size
    and every index in 0..a.tests.size {
      a.tests[index].first.start == b.tests[index].first.start
        and every build in 0..a.builds.size { a.outcome(index, build) == b.outcome(index, build) }
    }
}

// Leaves each test with only its first run.
pub fn History.forget_changes(edit self) {
  end = @build_count()
  for edit subject in @tests { subject.tail = Tail.empty(end) }
  @tracks = Tracks.new(end)
}

// Two histories may share their runs in different ways, so `==` would ask too much.
pub fn History.is_same_as(self, other: History) -> Bool {
  claim if result { are_the_same(self, other) }

  if @builds != other.builds or @names != other.names or @tests.size != other.tests.size {
    return false
  }

  verdicts = parallel.filled_by(@tests.size, index => @has_same_runs(other, index))
  for index, is_same in verdicts {
    invariant every earlier in 0..index { have_same_runs(self, other, earlier) }

    if not is_same { return false }
  }

  true
}

spec fn have_same_runs(a: History, b: History, index: Int) -> Bool {
  require 0 <= index < min(a.tests.size, b.tests.size)

  a.tests[index].first == b.tests[index].first
    and a.tracks.streaks(a.tests[index]) == b.tracks.streaks(b.tests[index])
}

// A test needs no look of its own if it's just like the one before it, in both histories.
fn History.has_same_runs(self, other: History, index: Size) -> Bool {
  require index < min(@tests.size, other.tests.size)
  claim if result and (index == 0 or have_same_runs(self, other, index - 1)) {
    have_same_runs(self, other, index)
  }

  (own, theirs) = (@tests[index], other.tests[index])
  if index > 0 and own == @tests[index - 1] and theirs == other.tests[index - 1] { return true }
  own.first == theirs.first
    and own.tail.start == theirs.tail.start
    and own.tail.count == theirs.tail.count
    and @tracks.bytes(own.tail) == other.tracks.bytes(theirs.tail)
}
