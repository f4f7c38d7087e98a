// The plain version of log.
import ../history as real { Outcome, Run, max_builds }
import ./history { History, Test }
import ../log as real_log { BadLine, Problem }

type Parser {
  history: History = History { builds: [], tests: [] },
  names: Set<Text> = Set(),
  latest: List<u8> = [],  // The letters of the last build.
  line_count: Int = 0,
}

pub fn parse(text: [u8]) -> History {
  var parser = Parser {}
  for line in (text.strip_prefix("\u{feff}") else text).lines() { parser.add_line(line) }
  parser.history
}

// Reads the next line, which comes without its ending. After a failure, discard the parser.
fn Parser.add_line(edit self, line: [u8]) {
  @line_count += 1
  {
    if line.strip_prefix("build ") is some(rest) {
      (id, letters) = rest.cut(' ')
      @add_build(parse_name(id), letters else [])
    } else {
      @add_test(parse_name(line.strip_prefix("test ") else fail Problem.unknown_line))
    }
  } catch problem {
    fail BadLine { number: @line_count, problem }
  }
}

// A carriage return at the end of a name would be read back as part of the line's ending.
fn parse_name(bytes: [u8]) -> Str {
  if bytes.is_empty() or bytes.has('\r') { fail Problem.bad_name }
  bytes.utf8() else fail Problem.bad_name
}

fn Parser.add_test(edit self, name: Str) {
  if @names.has(name) { fail Problem.repeated_test }
  @names.add(name)
  first = Run { start: @history.build_count(), outcome: :absent }
  @history.tests.push(Test { name, runs: [first] })
  @latest.push(first.outcome.letter)
}

fn Parser.add_build(edit self, id: Str, letters: [u8]) {
  if letters.size != @latest.size { fail Problem.wrong_count(letters.size, @latest.size) }
  if @history.builds.size == max_builds { fail Problem.too_many_builds }
  build = @history.build_count()

  // A letter that hasn't changed is known to be valid, so only the others are looked at.
  for index in differences(@latest, letters) {
    edit changed = @history.tests[index]
    outcome = Outcome.from_letter(letters[index]) else fail Problem.bad_letter(changed.name)
    if changed.runs.size == 1 and changed.runs[0].start == build {
      changed.runs[0].outcome = outcome
    } else {
      changed.runs.push(Run { start: build, outcome })
    }
  }

  @latest.copy_from(letters)
  @history.builds.push(id)
}

fn differences(before: [u8], after: [u8]) -> List<Int> {
  List.filled_by(after.size, index => index).filter(index => before[index] != after[index])
}
