// Reads and writes the text form of a history, which has two kinds of line:
//
//   test NAME           adds a test
//   build ID OUTCOMES   has one letter for each test that has been added so far, in that order
import masks
import ./history { History, Outcome, Run, Test, max_builds }

pub type Problem =
  | unknown_line
  | bad_name
  | repeated_test
  | wrong_count(found: Size, expected: Size)
  | bad_letter(test_name: Text)
  | too_many_builds

pub data BadLine { number: Int, problem: Problem }

pub fn Problem.message(self) -> Text {
  match self {
    :unknown_line => "expected `test NAME` or `build ID OUTCOMES`"
    :bad_name => "a name or an ID has to be UTF-8, and can't be empty or hold a carriage return"
    :repeated_test => "there's already a test of this name"
    :wrong_count(found, expected) =>
      "expected {expected.with_noun("outcome", "outcomes")}, one for each test, but found {found}"
    :bad_letter(test_name) => "the outcome of {test_name} isn't P, F, S, T or -"
    :too_many_builds => "a history holds at most {max_builds} builds"
  }
}

pub type Parser {
  history: History = History { builds: [], tests: [] },
  names: Set<Text> = Set(),
  latest: List<u8> = [],  // The letters of the last build.
  line_count: Int = 0,
}

pub fn Parser.new() -> Parser { Parser {} }

// Reads the next line, which comes without its ending. After a failure, discard the parser.
pub fn Parser.add_line(edit self, line: [u8]) {
  @line_count += 1
  {
    if line.strip_prefix("build ") is some(rest) {
      (id, letters) = rest.cut(' ')
      @add_build(parse_name(id), letters else [])
    } else {
      @add_test(parse_name(line.strip_prefix("test ") else fail Problem.unknown_line))
    }
  } catch problem {
    fail BadLine { number: @line_count, problem }
  }
}

pub fn Parser.finish(take self) -> History { @history }

// A carriage return at the end of a name would be read back as part of the line's ending.
fn parse_name(bytes: [u8]) -> Str {
  if bytes.is_empty() or bytes.has('\r') { fail Problem.bad_name }
  bytes.utf8() else fail Problem.bad_name
}

fn Parser.add_test(edit self, name: Str) {
  if @names.has(name) { fail Problem.repeated_test }
  @names.add(name)
  first = Run { start: @history.build_count(), outcome: :absent }
  @history.tests.push(Test { name, runs: [first] })
  @latest.push(first.outcome.letter)
}

fn Parser.add_build(edit self, id: Str, letters: [u8]) {
  if letters.size != @latest.size { fail Problem.wrong_count(letters.size, @latest.size) }
  if @history.builds.size == max_builds { fail Problem.too_many_builds }
  build = @history.build_count()

  // A letter that hasn't changed is known to be valid, so only the others are looked at.
  for index in differences(@latest, letters) {
    edit changed = @history.tests[index]
    outcome = Outcome.from_letter(letters[index]) else fail Problem.bad_letter(changed.name)
    if changed.runs.size == 1 and changed.runs[0].start == build {
      changed.runs[0].outcome = outcome
    } else {
      changed.runs.push(Run { start: build, outcome })
    }
  }

  @latest.copy_from(letters)
  @history.builds.push(id)
}

// Returns the positions at which two rows differ, comparing 64 letters at a time.
simd fn differences(before: [u8], after: [u8]) -> List<Int> {
  require before.size == after.size

  var found = List<Int>(), at: Size = 0
  while at + 64 <= after.size {
    var changed = masks.bitmask_x64(lane => before[at + lane] != after[at + lane])
    while changed != 0 {
      found.push(at + masks.first_set_bit(changed))
      changed = masks.clear_first_set_bit(changed)
    }

    at += 64
  }

  for index in at..after.size {
    if before[index] != after[index] { found.push(index) }
  }

  found
}

// Passes the log to `add`, a piece at a time.
pub fn write<E>(history: History, add: fn([u8]) fails E) {
  changes = changes_by_build(history)
  var letters = List<u8>()
  for build in 0..=history.builds.size {
    while history.tests.get(letters.size) is some(added) and added.runs[0].start == build {
      add("test {added.name}\n")
      letters.push(added.runs[0].outcome.letter)
    }

    id = history.builds.get(build) else break
    for change in changes[build] { letters[change.test_index] = change.letter }
    add(if letters.is_empty() { "build {id}" } else { "build {id} " })
    add(letters)
    add("\n")
  }
}

data Change { test_index: u32, letter: u8 }

fn changes_by_build(history: History) -> List<List<Change>> {
  var changes = List.filled(history.builds.size, List<Change>())
  for index, subject in history.tests {
    for run in subject.runs[1..] {
      changes[run.start].push(Change { test_index: u32(index), letter: run.outcome.letter })
    }
  }

  changes
}
