// The outcomes of every test in every build, as they're held in memory. Nearly all outcomes repeat
// the one before, so a test keeps only the builds at which its outcome changes.

pub table Outcome | letter: u8 {
  passed          | 'P'
  failed          | 'F'
  skipped         | 'S'
  timed_out       | 'T'
  absent          | '-'
}

pub const outcome_count = 5

pub fn Outcome.from_letter(letter: u8) -> Outcome? {
  // Each outcome is read back from its own letter, and from no other.
  claim every outcome: Outcome { (result == outcome) == (letter == outcome.letter) }

  match letter {
    'P' => :passed
    'F' => :failed
    'S' => :skipped
    'T' => :timed_out
    '-' => :absent
    else => none
  }
}

// Builds are numbered from 0, and both a build's number and their count fit in a u32.
pub const max_builds = 0xffff_ffff

// An outcome that lasts from the build `start` until the next run starts, or the history ends.
pub data Run { start: u32, outcome: Outcome }

// A test doesn't exist before its first run. Each later run starts at a later build, and has a
// different outcome from the one before it. A test that was added after the last build has one
// empty run, which is absent.
pub data Test { name: Text, runs: List<Run> }

// The tests are in the order that they were added, and `builds` has each build's ID.
pub data History { builds: List<Text>, tests: List<Test> }

pub fn History.build_count(self) -> u32 { u32(@builds.size) }

const max_steady_changes = 4

pub fn Test.change_count(self) -> Int { @runs.size - 1 }

// A steady test is stored as runs. The others are unstable, and are arithmetic-coded.
pub fn Test.is_steady(self) -> Bool { @change_count() <= max_steady_changes }
