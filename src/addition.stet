// Adds one build to a history. That comes down to a few lines of a log, which are then read, packed
// and checked by the code that pack uses.
import ./archive
import ./continuation
import ./fingerprint { Fingerprint }
import ./history { BuildId, History, Name, Outcome }
import ./junit { Results }
import ./log
import ./log_writer

// The new history file, and the line that says what was added.
pub data Addition { file: List<u8>, summary: Text }

// The history has a build with this ID that stands for this one.
pub data AlreadyThere {}

// It has an outcome for each of a history's tests, and then for each of the new ones. `reported` is
// the same, except that every test with no result is absent.
data Build { id: BuildId, outcomes: List<Outcome>, reported: List<Outcome>, new_names: List<Name> }

// A partial build left out on purpose the tests that have no result.
pub fn add_build(earlier: History, id: BuildId, results: Results, is_partial: Bool) -> Addition {
  // The new file has all of the old history's builds, tests and outcomes, in the same places.
  claim if succeeds {
    continuation.keeps_all_of(earlier, archive.decode(result.file).history)
  }

  build = Build.of(earlier, id, results, is_partial)

  // Writing the old log is slow, so one pass serves both the search and the fingerprint.
  search = Search.of(build, is_partial)
  var whole_log = Fingerprint {}
  log_writer.write(earlier, line => {
    if search.finds(line) { fail AlreadyThere {} }
    whole_log.add(line)
  })

  lines = build.lines()
  for line in lines { whole_log.add_line(line) }
  later = log.append(earlier, lines) catch bad { fail bad.problem }
  (file, packed) = archive.encode_checked(later, whole_log) catch _ {
    panic("the new file doesn't restore the old log and the new build, so it wasn't saved")
  }

  if continuation.first_lost_line(earlier, packed.history) is not none {
    panic("the new file doesn't carry on from the old one, so it wasn't saved")
  }

  Addition { file, summary: build.summary() }
}

fn Build.of(earlier: History, id: BuildId, results: Results, is_partial: Bool) -> Build {
  // The new tests are just those that a report names and the history doesn't, in the same order.
  claim result.new_names == results.outcomes.keys().filter(name => not earlier.names.has(name))

  // Each test has the outcome that the reports give it. One that none of them names is absent,
  // unless this build is partial and the test had an outcome in the last one.
  claim result.outcomes.size == earlier.names.size + result.new_names.size
  claim every index, name in earlier.names + result.new_names {
    if results.outcomes.get(name) is some(outcome) {
      result.outcomes[index] == outcome and outcome != :absent
    } else if is_partial
        and earlier.outcome(index, earlier.builds.size - 1)
          is some(:passed | :failed | :skipped | :timed_out) {
      result.outcomes[index] == :skipped
    } else {
      result.outcomes[index] == :absent
    }
  }

  // No result is made up, and a test that's been in no build isn't skipped unless a report says so.
  claim every index, name in earlier.names + result.new_names {
    if not results.outcomes.has(name) {
      result.outcomes[index] is :skipped | :absent
        and (result.outcomes[index] == :absent
          or earlier.tests[index].first.start < earlier.builds.size)
    }
  }

  known = Set.of(earlier.names)
  new_names = results.outcomes.keys().filter(name => not known.has(name))
  reported = (earlier.names + new_names).map(name => results.outcomes.get(name) else :absent)
  var outcomes = copy reported
  if is_partial {
    for index in 0..earlier.tests.size {
      outcomes[index] = partial_outcome(reported[index], earlier.last_outcome(index) else :absent)
    }
  }

  Build { id, outcomes, reported, new_names }
}

// A test's outcome in a partial build, from what the reports say and what it did in the build
// before.
table partial_outcome(reported: Outcome, previous: Outcome) -> Outcome {
  :absent | :absent => :absent
  :absent | _       => :skipped
  _       | _       => reported
}

fn Build.lines(self) -> List<Text> {
  letters = letters_of(@outcomes).into_text() else panic("letters are ASCII")
  @new_names.map(name => "test {name}") + ["build {@id} {letters}"]
}

fn letters_of(outcomes: [Outcome]) -> List<u8> { outcomes.map(outcome => outcome.letter) }

fn Build.summary(self) -> Text {
  "Added build {@id}: {@count(:passed)} passed, {@count(:failed)} failed, "
    + "{@count(:skipped)} skipped, {@count(:timed_out)} timed out, {@count(:absent)} absent, "
    + "{@new_names.size.with_commas()} new.\n"
}

fn Build.count(self, outcome: Outcome) -> Text {
  @outcomes.count(it => it == outcome).with_commas()
}

// Looks through a log for a build that this add would repeat. `start` is how its line would begin.
type Search { start: Text, reported: List<u8>, is_partial: Bool }

fn Search.of(build: Build, is_partial: Bool) -> Search {
  Search { start: "build {build.id} ", reported: letters_of(build.reported), is_partial }
}

fn Search.finds(self, line: [u8]) -> Bool {
  letters = line.strip_prefix(@start) else return false
  stands_for(letters.trim_end(), @reported, @is_partial)
}

// Whether an old build, with these letters, stands for one whose reports give `reported`. Nothing
// else in the history has a say, so no later build can change the answer.
fn stands_for(letters: [u8], reported: [u8], is_partial: Bool) -> Bool {
  require letters.size <= reported.size

  // Each test that has a result has that outcome. Every other is absent or not there yet, or may be
  // skipped if the add is partial.
  claim result == every index in 0..reported.size {
    if reported[index] != Outcome.absent.letter {
      letters.get(index) == reported[index]
    } else {
      letters.get(index) is none | some('-') or (is_partial and letters.get(index) == 'S')
    }
  }

  (existing, later) = (reported[..letters.size], reported[letters.size..])
  agrees = if is_partial { are_same_but_for_skips(letters, existing) } else { letters == existing }
  agrees and later.all(letter => letter == '-')
}

// This has no branch, so that it takes many letters at a time. Every build may have the same ID.
fn are_same_but_for_skips(letters: [u8], reported: [u8]) -> Bool {
  require letters.size == reported.size

  var differs = false
  for index, letter in letters {
    differs |= letter != reported[index] and (letter != 'S' or reported[index] != '-')
  }

  not differs
}
