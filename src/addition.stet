// Adds one build to a history. That comes down to a few lines of a log, which are then read, packed
// and checked by the code that pack uses.
import ./archive
import ./continuation
import ./fingerprint { Fingerprint }
import ./history { BuildId, History, Name, Outcome }
import ./junit { Results }
import ./log
import ./log_writer

// The new history file, and the line that says what was added.
pub data Addition { file: List<u8>, summary: Text }

// The history has a build with this ID that stands for this one.
pub data AlreadyThere {}

// It has an outcome for each of a history's tests, and then for each of the new ones. `reported` is
// the same, except that every test with no result is absent.
data Build { id: BuildId, outcomes: List<Outcome>, reported: List<Outcome>, new_names: List<Name> }

// A partial build left out on purpose the tests that have no result.
pub fn add_build(earlier: History, id: BuildId, results: Results, is_partial: Bool) -> Addition {
  // The new file has all of the old history's builds, tests and outcomes, in the same places.
  claim if succeeds {
    continuation.keeps_all_of(earlier, archive.decode(result.file).history)
  }

  build = Build.of(earlier, id, results, is_partial)
  lines = build.lines()
  var whole_log = fingerprint_unless_there(earlier, build, is_partial)
  for line in lines { whole_log.add_line(line) }
  later = log.append(earlier, lines) catch bad { fail bad.problem }
  (file, packed) = archive.encode_checked(later, whole_log) catch _ {
    panic("the new file doesn't restore the old log and the new build, so it wasn't saved")
  }

  if continuation.first_lost_line(earlier, packed.history) is not none {
    panic("the new file doesn't carry on from the old one, so it wasn't saved")
  }

  Addition { file, summary: build.summary() }
}

fn Build.of(earlier: History, id: BuildId, results: Results, is_partial: Bool) -> Build {
  // The new tests are just those that a report names and the history doesn't, in the same order.
  claim result.new_names == results.outcomes.keys().filter(name => not earlier.names.has(name))

  // Each test has the outcome that the reports give it. One that none of them names is absent,
  // unless this build is partial and the test had an outcome in the last one.
  claim result.outcomes.size == earlier.names.size + result.new_names.size
  claim every index, name in earlier.names + result.new_names {
    if results.outcomes.get(name) is some(outcome) {
      result.outcomes[index] == outcome and outcome != :absent
    } else if is_partial
        and earlier.outcome(index, earlier.builds.size - 1)
          is some(:passed | :failed | :skipped | :timed_out) {
      result.outcomes[index] == :skipped
    } else {
      result.outcomes[index] == :absent
    }
  }

  // No result is made up, and a test that's been in no build isn't skipped unless a report says so.
  claim every index, name in earlier.names + result.new_names {
    if not results.outcomes.has(name) {
      result.outcomes[index] is :skipped | :absent
        and (result.outcomes[index] == :absent
          or earlier.tests[index].first.start < earlier.builds.size)
    }
  }

  known = Set.of(earlier.names)
  new_names = results.outcomes.keys().filter(name => not known.has(name))
  reported = (earlier.names + new_names).map(name => results.outcomes.get(name) else :absent)
  var outcomes = copy reported
  if is_partial {
    for index in 0..earlier.tests.size {
      outcomes[index] = partial_outcome(reported[index], earlier.last_outcome(index) else :absent)
    }
  }

  Build { id, outcomes, reported, new_names }
}

// A test's outcome in a partial build, from what the reports say and what it did in the build
// before.
table partial_outcome(reported: Outcome, previous: Outcome) -> Outcome {
  :absent | :absent => :absent
  :absent | _       => :skipped
  _       | _       => reported
}

fn Build.line(self) -> Text {
  "build {@id} {@outcomes.map(outcome => outcome.letter).utf8() else panic("letters are ASCII")}"
}

fn Build.lines(self) -> List<Text> { @new_names.map(name => "test {name}") + [@line()] }

// Goes through the old log once, both to take its fingerprint and to look for the build. A test
// that didn't exist yet counts as absent, so any absent tests at the end of a line don't matter.
fn fingerprint_unless_there(earlier: History, build: Build, is_partial: Bool) -> Fingerprint {
  line = build.line()
  needed = line.trim_chars("-")
  (start, reported) = ("build {build.id} ", build.reported.map(outcome => outcome.letter))
  var seen = Fingerprint {}
  log_writer.write(earlier, old_line => {
    if old_line.strip_prefix(needed) is some(rest) and rest.trim_chars("-") == "\n".bytes {
      fail AlreadyThere {}
    }

    if is_partial
        and old_line.strip_prefix(start) is some(rest)
        and matches_partial(rest.trim_end(), reported) {
      fail AlreadyThere {}
    }

    seen.add(old_line)
  })

  seen
}

// Whether an old build, with these letters, stands for a partial one whose reports give `reported`.
// Nothing else in the history has a say, so no later build can change the answer.
fn matches_partial(letters: [u8], reported: [u8]) -> Bool {
  require letters.size <= reported.size

  // Each test that has a result has that outcome. Every other is skipped, absent or not there yet.
  claim result == every index in 0..reported.size {
    if reported[index] != Outcome.absent.letter {
      letters.get(index) == reported[index]
    } else {
      letters.get(index) is none | some('S' | '-')
    }
  }

  // This has no branch, so that it takes many letters at a time. Every build may have the same ID.
  var differs = false
  for index, letter in letters {
    differs |= letter != reported[index] and (letter != 'S' or reported[index] != '-')
  }

  not differs and reported[letters.size..].all(letter => letter == '-')
}

fn Build.summary(self) -> Text {
  "Added build {@id}: {@count(:passed)} passed, {@count(:failed)} failed, "
    + "{@count(:skipped)} skipped, {@count(:timed_out)} timed out, {@count(:absent)} absent, "
    + "{@new_names.size.with_commas()} new.\n"
}

fn Build.count(self, outcome: Outcome) -> Text {
  @outcomes.count(it => it == outcome).with_commas()
}
