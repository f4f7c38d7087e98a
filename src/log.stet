// Reads the text form of a history, which has two kinds of line:
//
//   test NAME           adds a test
//   build ID OUTCOMES   has one letter for each test that has been added so far, in that order
import ./history { History, Run, max_builds }
import ./segment { Segment }
import ./tracks { Recorder, Test, Tracks }

pub type Problem =
  | unknown_line
  | bad_name
  | repeated_test
  | wrong_count(found: Size, expected: Size)
  | bad_letter(test_name: Text)
  | too_many_builds

pub data BadLine { number: Int, problem: Problem }

pub fn Problem.message(self) -> Text {
  match self {
    :unknown_line => "expected `test NAME` or `build ID OUTCOMES`"
    :bad_name => "a name or an ID has to be UTF-8, and can't be empty or hold a carriage return"
    :repeated_test => "there's already a test of this name"
    :wrong_count(found, expected) =>
      "expected {expected.with_noun("outcome", "outcomes")}, one for each test, but found {found}"
    :bad_letter(test_name) => "the outcome of {test_name} isn't P, F, S, T or -"
    :too_many_builds => "a history holds at most {max_builds} builds"
  }
}

// Puts a log's segments together, and checks what no segment could know by itself.
pub type Joiner {
  builds: List<Text> = [],
  names: Set<Text> = Set(),
  first_builds: List<u32> = [],  // For each test, the build that it was added before.
  parts: List<Part> = [],
  line_count: Int = 0,
}

// The outcomes in the builds from `offset` to `end`.
type Part { offset: u32, end: u32, rows: segment.Rows }

pub fn Joiner.new() -> Joiner { Joiner {} }

// Takes the next segment, or fails at its first bad line. After a failure, discard the joiner.
pub fn Joiner.add(edit self, take next: Segment) {
  offset = u32(@builds.size)
  {
    for line in take next.lines {
      @line_count += 1
      @add_line(line)
    }
  } catch problem {
    fail BadLine { number: @line_count, problem }
  }

  if @builds.size > offset {
    @parts.push(Part { offset, end: u32(@builds.size), rows: next.rows })
  }
}

fn Joiner.add_line(edit self, take line: segment.Line) {
  match take line {
    :new_test(name) => {
      if @names.has(name) { fail Problem.repeated_test }
      @names.add(name)
      @first_builds.push(u32(@builds.size))
    }
    :build(id, letter_count, bad_letter) => {
      if letter_count != @names.size { fail Problem.wrong_count(letter_count, @names.size) }
      if @builds.size == max_builds { fail Problem.too_many_builds }
      if bad_letter is some(index) { fail Problem.bad_letter(@names.keys()[index]) }
      @builds.push(id)
    }
    :bad(problem) => fail problem
  }
}

pub fn Joiner.finish(take self) -> History {
  var tracks = Tracks.new(), tests = List<Test>()

  // For each part, how many of its spans have begun.
  var begun = List.filled(@parts.size, 0)
  for index, start in @first_builds {
    var is_like_previous = index > 0 and start == @first_builds[index - 1]
    for number, part in @parts {
      if part.rows.spans.get(begun[number])?.first_test == index {
        begun[number] += 1
        is_like_previous = false
      }
    }

    if is_like_previous {
      tests.push(tests[index - 1])
      continue
    }

    var runs = Recorder.new(Run { start, outcome: :absent })
    for number, part in @parts {
      if start >= part.end { continue }
      runs.append(part.rows.tracks, part.rows.spans[begun[number] - 1].runs, part.offset, part.end)
    }

    tests.push(tracks.add(runs, u32(@builds.size)))
  }

  tracks.finish()
  History { builds: @builds, names: @names.keys(), tests, tracks }
}
