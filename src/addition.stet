// Adds one build to a history. That comes down to a few lines of a log, which are then read, packed
// and checked by the code that pack uses.
import ./archive
import ./continuation
import ./fingerprint { Fingerprint }
import ./history { BuildId, History, Name, Outcome }
import ./junit { Results }
import ./log
import ./log_writer

// The new history file, and the line that says what was added.
pub data Addition { file: List<u8>, summary: Text }

// The history has a build with this ID and just the outcomes that this add gives, or gave then.
pub data AlreadyThere {}

// It has an outcome for each of a history's tests, and then for each of the new ones. `reported` is
// the same, except that every test with no result is absent.
data Build { id: BuildId, outcomes: List<Outcome>, reported: List<Outcome>, new_names: List<Name> }

// A partial build left out on purpose the tests that have no result.
pub fn add_build(earlier: History, id: BuildId, results: Results, is_partial: Bool) -> Addition {
  // The new file has all of the old history's builds, tests and outcomes, in the same places.
  claim if succeeds {
    continuation.keeps_all_of(earlier, archive.decode(result.file).history)
  }

  build = Build.of(earlier, id, results, is_partial)
  lines = build.lines()
  var whole_log = fingerprint_unless_there(earlier, build, is_partial)
  for line in lines { whole_log.add_line(line) }
  later = log.append(earlier, lines) catch bad { fail bad.problem }
  (file, packed) = archive.encode_checked(later, whole_log) catch _ {
    panic("the new file doesn't restore the old log and the new build, so it wasn't saved")
  }

  if continuation.first_lost_line(earlier, packed.history) is not none {
    panic("the new file doesn't carry on from the old one, so it wasn't saved")
  }

  Addition { file, summary: build.summary() }
}

fn Build.of(earlier: History, id: BuildId, results: Results, is_partial: Bool) -> Build {
  // The new tests are just those that a report names and the history doesn't, in the same order.
  claim result.new_names == results.outcomes.keys().filter(name => not earlier.names.has(name))

  // Each test has the outcome that the reports give it. One that none of them names is absent,
  // unless this build is partial and the test had an outcome in the last one.
  claim result.outcomes.size == earlier.names.size + result.new_names.size
  claim every index, name in earlier.names + result.new_names {
    if results.outcomes.get(name) is some(outcome) {
      result.outcomes[index] == outcome and outcome != :absent
    } else if is_partial
        and earlier.outcome(index, earlier.builds.size - 1)
          is some(:passed | :failed | :skipped | :timed_out) {
      result.outcomes[index] == :skipped
    } else {
      result.outcomes[index] == :absent
    }
  }

  // No result is made up, and a test that's been in no build isn't skipped unless a report says so.
  claim every index, name in earlier.names + result.new_names {
    if not results.outcomes.has(name) {
      result.outcomes[index] is :skipped | :absent
        and (result.outcomes[index] == :absent
          or earlier.tests[index].first.start < earlier.builds.size)
    }
  }

  known = Set.of(earlier.names)
  new_names = results.outcomes.keys().filter(name => not known.has(name))
  reported = (earlier.names + new_names).map(name => results.outcomes.get(name) else :absent)
  var outcomes = copy reported
  if is_partial {
    for index in 0..earlier.tests.size {
      outcomes[index] = partial_outcome(reported[index], earlier.last_outcome(index) else :absent)
    }
  }

  Build { id, outcomes, reported, new_names }
}

// A test's outcome in a partial build, from what the reports say and what it did in the build
// before.
table partial_outcome(reported: Outcome, previous: Outcome) -> Outcome {
  :absent | :absent => :absent
  :absent | _       => :skipped
  _       | _       => reported
}

fn Build.line(self) -> Text {
  "build {@id} {@outcomes.map(outcome => outcome.letter).utf8() else panic("letters are ASCII")}"
}

fn Build.lines(self) -> List<Text> { @new_names.map(name => "test {name}") + [@line()] }

// Goes through the old log once, both to take its fingerprint and to look for the build. A test
// that didn't exist yet counts as absent, so any absent tests at the end of a line don't matter.
fn fingerprint_unless_there(earlier: History, build: Build, is_partial: Bool) -> Fingerprint {
  line = build.line()
  needed = line.trim_chars("-")
  var seen = Fingerprint {}, replay = Replay.new(earlier, build)
  log_writer.write(earlier, old_line => {
    if old_line.strip_prefix(needed) is some(rest) and rest.trim_chars("-") == "\n".bytes {
      fail AlreadyThere {}
    }

    if is_partial and replay.would_have_made(old_line) { fail AlreadyThere {} }
    seen.add(old_line)
  })

  seen
}

// A partial build depends on the one before it, so an add that's repeated after other builds may
// not give the outcomes that it first did. This follows the old log, and works out the letters that
// the add would have given in place of each build that has its ID.
type Replay {
  id: Str,
  builds: [BuildId],  // Those whose lines are still to come.
  reported: List<u8>,
  letters: List<u8>,
  min_test_count: Size,  // A build with fewer lacks a test that has a result.
}

fn Replay.new(earlier: History, build: Build) -> Replay {
  reported = build.reported.map(outcome => outcome.letter)
  min_test_count = (build.reported.find_last_where(outcome => outcome != :absent) else -1) + 1
  Replay { id: build.id, builds: earlier.builds, reported, letters: reported, min_test_count }
}

// Takes the log's next line.
fn Replay.would_have_made(edit self, line: [u8]) -> Bool {
  rest = line.strip_prefix("build ") else return false
  id = @builds[0]
  found = rest[id.size..].trim()
  is_made = id == @id and found.size >= @min_test_count and @letters.starts_with(found)
  @builds = @builds[1..]
  if @builds.first() == @id {
    fill_partial(edit @letters[..found.size], @reported[..found.size], found)
  }

  is_made
}

// This is `partial_outcome` on letters, many at a time, since every build may have the same ID.
fn fill_partial(edit letters: [u8], reported: [u8], previous: [u8]) {
  require letters.size == reported.size, letters.size == previous.size
  claim every index in 0..letters.size {
    every now: Outcome {
      every was: Outcome {
        if reported[index] == now.letter and previous[index] == was.letter {
          letters[index] == partial_outcome(now, was).letter
        }
      }
    }
  }

  for index in 0..letters.size {
    is_skipped = reported[index] == '-' and previous[index] != '-'
    letters[index] = if is_skipped { 'S' } else { reported[index] }
  }
}

fn Build.summary(self) -> Text {
  "Added build {@id}: {@count(:passed)} passed, {@count(:failed)} failed, "
    + "{@count(:skipped)} skipped, {@count(:timed_out)} timed out, {@count(:absent)} absent, "
    + "{@new_names.size.with_commas()} new.\n"
}

fn Build.count(self, outcome: Outcome) -> Text {
  @outcomes.count(it => it == outcome).with_commas()
}
