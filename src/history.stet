// The outcomes of every test in every build, as they're held in memory. Nearly all outcomes repeat
// the one before, so a test keeps only the builds at which its outcome changes.
import parallel
import ./tracks { Tail, Test, Tracks }

pub table Outcome | letter: u8 {
  passed          | 'P'
  failed          | 'F'
  skipped         | 'S'
  timed_out       | 'T'
  absent          | '-'
}

pub const outcome_count = 5

pub fn Outcome.from_letter(letter: u8) -> Outcome? {
  // Each outcome is read back from its own letter, and from no other.
  claim every outcome: Outcome { (result == outcome) == (letter == outcome.letter) }

  match letter {
    'P' => :passed
    'F' => :failed
    'S' => :skipped
    'T' => :timed_out
    '-' => :absent
    else => none
  }
}

// Builds are numbered from 0, and both a build's number and their count fit in a u32.
pub const max_builds = 0xffff_ffff

// An outcome that lasts from the build `start` until the next run starts, or the history ends.
pub data Run { start: u32, outcome: Outcome }

// A name has to fit on a line of the log, where a carriage return would be taken for part of the
// line's ending. An ID also ends at the first space.
pub type Name = Text where not it.is_empty() and not it.has('\n') and not it.has('\r')
pub type BuildId = Name where not it.has(' ')

// The tests and their names are in the order that they were added, and `builds` has each build's
// ID.
pub data History { builds: List<BuildId>, names: List<Name>, tests: List<Test>, tracks: Tracks }

pub fn History.build_count(self) -> u32 { u32(@builds.size) }

pub fn History.runs(self, index: Size) -> List<Run> { @tracks.runs(@tests[index]) }

// Leaves each test with only its first run.
pub fn History.forget_changes(edit self) {
  end = @build_count()
  for edit subject in @tests { subject.tail = Tail.empty(end) }
  @tracks = Tracks.new()
}

// Two histories may share their runs in different ways, so `==` would ask too much.
pub fn History.is_same_as(self, other: History) -> Bool {
  if @builds != other.builds or @names != other.names or @tests.size != other.tests.size {
    return false
  }

  parallel.filled_by(@tests.size, index => @has_same_runs(other, index)).all(is_same => is_same)
}

// A test needs no look of its own if it's just like the one before it, in both histories.
fn History.has_same_runs(self, other: History, index: Size) -> Bool {
  (own, theirs) = (@tests[index], other.tests[index])
  if index > 0 and own == @tests[index - 1] and theirs == other.tests[index - 1] { return true }
  own.first == theirs.first
    and own.tail.start == theirs.tail.start
    and own.tail.count == theirs.tail.count
    and @tracks.bytes(own.tail) == other.tracks.bytes(theirs.tail)
}
