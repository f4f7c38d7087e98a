// The plain version of history.
//
// This folder has slow, simple versions of the program's modules, which the tests compare the real
// ones with. Most are the program as it was before it was tuned, and the real ones have to write
// the very same bytes, and read and refuse the same inputs. addition.tests came later, and works
// out the rules of an add on a log's text.
import ../history as real { Run }

// A test doesn't exist before its first run. Each later run starts at a later build, and has a
// different outcome from the one before it. A test that was added after the last build has one
// empty run, which is absent.
pub data Test { name: Text, runs: List<Run> }

// The tests are in the order that they were added, and `builds` has each build's ID.
pub data History { builds: List<Text>, tests: List<Test> }

pub fn History.build_count(self) -> u32 { u32(@builds.size) }

const max_steady_changes = 4

pub fn Test.change_count(self) -> Int { @runs.size - 1 }

// A steady test is stored as runs. The others are unstable, and are arithmetic-coded.
pub fn Test.is_steady(self) -> Bool { @change_count() <= max_steady_changes }
