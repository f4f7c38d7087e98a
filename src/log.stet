// Reads the text form of a history, which has two kinds of line:
//
//   test NAME           adds a test
//   build ID OUTCOMES   has one letter for each test that has been added so far, in that order
import parallel
import ./history { BuildId, History, Name, Run, max_builds }
import ./segment { Line, Scanner, Segment }
import ./tracks { Recorder, Test }

pub type Problem =
  | unknown_line
  | bad_name
  | repeated_test
  | wrong_count(found: Size, expected: Size)
  | bad_letter(test_name: Text)
  | too_many_builds

pub data BadLine { number: Int, problem: Problem }

pub fn Problem.message(self) -> Text {
  match self {
    :unknown_line => "expected `test NAME` or `build ID OUTCOMES`"
    :bad_name => "a name or an ID has to be UTF-8, and can't be empty or hold a carriage return"
    :repeated_test => "there's already a test of this name"
    :wrong_count(found, expected) =>
      "expected {expected.with_noun("outcome", "outcomes")}, one for each test, but found {found}"
    :bad_letter(test_name) => "the outcome of {test_name} isn't P, F, S, T or -"
    :too_many_builds => "a history holds at most {max_builds} builds"
  }
}

// Puts a log's segments together, and checks what no segment could know by itself.
pub type Joiner {
  builds: List<BuildId> = [],
  names: Set<Name> = Set(),
  first_builds: List<u32> = [],  // For each test, the build that it was added before.
  parts: List<Part> = [],
  line_count: Int = 0,
  lines: ProofOnly<List<Line>> = proof_only([]),  // All the good lines so far.
}
  claim have_outline(@lines, @builds, @names.keys(), @first_builds)

// These are the lines' IDs and names, in order. A test's first build is the next one after its
// line, and a build has a letter for just the tests whose lines come before it.
pub spec fn have_outline(
  lines: [Line],
  builds: [BuildId],
  names: [Name],
  first_builds: [u32],
) -> Bool {
  builds.size == build_count(lines)
    and names.size == test_count(lines)
    and first_builds.size == names.size
    and every at, line in lines {
      (build, index) = (build_count(lines[..at]), test_count(lines[..at]))
      match line {
        :new_test(name) =>
          names.get(index) == name and first_builds.get(index) is some(first) and first == build
        :build(id, letter_count, _) => builds.get(build) == id and letter_count == index
        :bad(_) => false
      }
    }
}

spec fn build_count(lines: [Line]) -> Int { lines.count(line => line is :build(_, _, _)) }
spec fn test_count(lines: [Line]) -> Int { lines.count(line => line is :new_test(_)) }

// The outcomes in the builds from `offset` to `end`.
type Part { offset: u32, end: u32, rows: segment.Rows }

pub fn Joiner.new() -> Joiner { Joiner {} }

// Takes the next segment, or fails at its first bad line. After a failure, discard the joiner.
pub fn Joiner.add(edit self, take next: Segment) {
  claim if succeeds { @lines == old @lines + old next.lines }

  offset = u32(@builds.size)
  {
    for line in take next.lines {
      @line_count += 1
      @add_line(line)
    }
  } catch problem {
    fail BadLine { number: @line_count, problem }
  }

  if @builds.size > offset {
    @parts.push(Part { offset, end: u32(@builds.size), rows: next.rows })
  }
}

fn Joiner.add_line(edit self, take line: Line) {
  claim if succeeds { @lines == old @lines + [old line] }

  spec lines = @lines + [line]
  match take line {
    :new_test(name) => {
      if @names.has(name) { fail Problem.repeated_test }
      @names.add(name)
      @first_builds.push(u32(@builds.size))
    }
    :build(id, letter_count, bad_letter) => {
      if letter_count != @names.size { fail Problem.wrong_count(letter_count, @names.size) }
      if @builds.size == max_builds { fail Problem.too_many_builds }
      if bad_letter is some(index) { fail Problem.bad_letter(@names.keys()[index]) }
      @builds.push(id)
    }
    :bad(problem) => fail problem
  }

  @lines = proof_only(lines)
}

// Tests are put together this many at a time, since each holds memory until its runs can be shared.
const tests_at_once = 256

pub fn Joiner.finish(take self) -> History {
  claim have_outline(
    old @lines,
    result.builds,
    result.names,
    result.tests.map(subject => subject.first.start),
  )

  // A test is just like the one before it, unless it was added later or begins a span somewhere.
  var is_leader =
    List.filled_by(@first_builds.size, i => i == 0 or @first_builds[i] != @first_builds[i - 1])
  for part in @parts {
    for span in part.rows.spans { is_leader[span.first_test] = true }
  }

  var leaders = List.filled_by(is_leader.size, index => Size(index))
  leaders.retain(index => is_leader[index])
  var names = List<Name>()
  for name in take @names { names.push(name) }
  firsts = @first_builds.map(start => Run { start, outcome: :absent })
  var history = History.of(take @builds, names, firsts) else panic("each line was checked")
  for batch in leaders.chunks(tests_at_once) {
    recorders = parallel.map(batch, index => join_runs(index, @first_builds[index], @parts))
    for i, runs in take recorders { history.set_runs(batch[i], runs) }
  }

  for index, leads in is_leader {
    if not leads { history.share_runs(index, copy history.tests[index - 1]) }
  }

  history.finish()
  history
}

// Returns the history of `earlier`'s log with these lines after it. They come without endings.
pub fn append(earlier: History, lines: [Text]) -> History {
  var scanner = Scanner.new(), joiner = Joiner.new()
  for line in lines {
    if not scanner.is_stopped { scanner.add_line(line) }
  }

  joiner.add(Segment.of(earlier))
  joiner.add(scanner.finish())
  joiner.finish()
}

fn Part.runs_of(self, index: Size) -> Test {
  @rows.spans[@rows.spans.partition_point(span => span.first_test <= index) - 1].runs
}

// Returns all the runs of the test that was added before the build `start`.
fn join_runs(index: Size, start: u32, all_parts: [Part]) -> Recorder {
  parts = all_parts[all_parts.partition_point(part => part.end <= start)..]
  pieces = parts.map(part => part.runs_of(index))
  var runs = Recorder.new(Run { start, outcome: :absent })
  runs.reserve_for(pieces)
  for i, part in parts { runs.append(part.rows.tracks, pieces[i], part.offset) }

  runs
}
