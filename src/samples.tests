// Logs and histories for the other tests to use.
import random
import ./archive
import ./fingerprint { Fingerprint }
import ./history { History, Outcome, Run }
import ./junit { Results }
import ./log
import ./log_writer
import ./plain/history as plain
import ./record
import ./segment { Scanner }
import ./tracks { Recorder }

pub fn parse(text: Str, segment_lines: Size = 100) -> History {
  var joiner = log.Joiner.new()
  for lines in text.lines().chunks(segment_lines) {
    var scanner = Scanner.new()
    for line in lines {
      if not scanner.is_stopped { scanner.add_line(line) }
    }

    joiner.add(scanner.finish())
  }

  joiner.finish()
}

pub fn to_text(history: History) -> Text {
  var bytes = List<u8>()
  log_writer.write(history, piece => bytes.extend(piece))
  bytes.into_text() else panic("a log is UTF-8")
}

pub fn fingerprint_of(text: [u8]) -> Fingerprint {
  var whole = Fingerprint {}
  whole.add(text)
  whole
}

// The history file that pack makes of this log.
pub fn file_of(text: Str) -> List<u8> {
  archive.encode_checked(parse(text), fingerprint_of(text)).0
}

pub fn bytes_of(draft: record.Draft) -> List<u8> {
  var bytes = List<u8>()
  record.put(edit bytes, draft)
  bytes
}

// Has every outcome, a build before any test, a late test and one that hasn't run yet.
pub const small_log = """
  build 7
  test net/dns
  test net/tcp
  build 8 PS
  build 9 FS
  test ui/café menu
  build 10 TSS
  build 10 P-P
  test ui/new

  """

pub type Step = add_test | repeat_build | change(which: u8, outcome: Outcome)

// Makes a valid log from any steps, without the help of the code under test.
pub fn log_of(steps: [Step]) -> Text {
  var text = "", letters = List<u8>()
  for number, step in steps {
    match step {
      :add_test => {
        text.add("test t{number}\n")
        letters.push("PFST-"[number % 5])
        continue
      }
      :repeat_build => {}
      :change(which, outcome) => if not letters.is_empty() {
        letters[Int(which) % letters.size] = outcome.letter
      }
    }

    text.add("build {number} {letters.utf8_lossy()}".trim_end() + "\n")
  }

  text
}

// Two logs that begin alike. In the later one, the test or the build of one step may be renamed.
pub data Fork { both: List<Step>, earlier: List<Step>, later: List<Step>, renamed: u8? }

pub fn Fork.logs(self) -> (Text, Text) {
  steps = @both + @later
  var later = log_of(steps)
  if @renamed is some(which) and not steps.is_empty() {
    number = Int(which) % steps.size
    later = later
      .replace("test t{number}\n", "test renamed\n")
      .replace("build {number} ", "build renamed ")
  }

  (log_of(@both + @earlier), later)
}

// The number of the first of one log's lines that the other changes or lacks.
pub fn first_line_not_in(earlier: Str, later: Str) -> Int? {
  later_lines = later.lines()
  for index, line in earlier.lines() {
    if later_lines.get(index) != line { return index + 1 }
  }

  none
}

// The runs of a test that's added at build `start`, and then has these outcomes.
pub fn runs_of(outcomes: [Outcome], start: Int = 0) -> List<Run> {
  var runs = List<Run>()
  for i, outcome in outcomes {
    if i == 0 or outcome != outcomes[i - 1] { runs.push(Run { start: u32(start + i), outcome }) }
  }

  runs
}

// The outcomes of a test that fails at random, with this chance in each build.
pub fn flaky(edit rng: random.Rng, build_count: Int, chance: F64) -> List<Outcome> {
  List.filled_by(build_count, _ => if rng.chance(chance) { Outcome.failed } else { :passed })
}

// A history whose tests all begin at the first build.
pub fn history_of(outcomes: [List<Outcome>]) -> History {
  history_of_runs(outcomes.map(own => runs_of(own)), outcomes[0].size)
}

pub fn history_of_runs(runs: [List<Run>], build_count: Int) -> History {
  var history = History.of(
    List.filled_by(build_count, build => "{build}"),
    List.filled_by(runs.size, index => "t{index}"),
    runs.map(own => own[0]),
  ) else panic("the tests are in the order added")

  for index, own in runs { history.set_runs(index, Recorder.of(own)) }
  history
}

// A history with steady tests, flaky ones, and ones that mostly follow an earlier test. They begin
// at different builds.
pub fn tangled_history(seed: Int, test_count: Int, build_count: Int) -> History {
  var rng = random.new(seed), outcomes = List<List<Outcome>>()
  for index in 0..test_count {
    base = if index > 0 and rng.chance(0.6) {
      outcomes[rng.below(index)]
    } else {
      flaky(edit rng, build_count, if rng.chance(0.7) { 0.3 } else { 0.0 })
    }

    outcomes.push(base.map(outcome => if rng.chance(0.03) {
      Outcome.all[rng.below(5)]
    } else {
      outcome
    }))
  }

  runs = List.filled_by(test_count, index => {
    start = index * build_count / (3 * test_count)
    runs_of(outcomes[index][start..], start)
  })

  history_of_runs(runs, build_count)
}

pub fn plain_of(history: History) -> plain.History {
  plain.History {
    builds: history.builds,
    tests: List.filled_by(history.tests.size, i => plain.Test {
      name: history.names[i],
      runs: history.runs(i),
    }),
  }
}

// A log like a real project's. The tests of a suite nearly always agree, though some are flaky, and
// some builds leave out most suites. New tests join the last suite, an earlier one or a new one.
pub fn project_log(seed: Int, test_count: Int, build_count: Int) -> Text {
  var rng = random.new(seed), text = "", suites = List<Int>(), flakiness = List<F64>()
  var suite_count = 1
  partial_chance = [0.01, 0.1, 0.3][seed % 3]
  for build in 0..build_count {
    while suites.size < test_count / 2 + test_count * (build + 1) / (2 * build_count) {
      text.add("test suite/case_{suites.size}\n")
      if rng.chance(4.0 / F64(test_count)) { suite_count += 1 }
      suites.push(if rng.chance(0.15) { rng.below(suite_count) } else { suite_count - 1 })
      flakiness.push(if rng.chance(0.12) { rng.float() * rng.float() / 4.0 } else { 0.0 })
    }

    is_partial = rng.chance(partial_chance)
    usual = List.filled_by(suite_count, _ => match rng.below(100) {
      0..=79 if is_partial => u8('-')
      97..=99 => "FST"[rng.below(3)]
      else => 'P'
    })

    letters = List.filled_by(suites.size, i => if rng.chance(flakiness[i]) {
      'F'
    } else {
      usual[suites[i]]
    })

    text.add("build {build} {letters.utf8_lossy()}".trim_end() + "\n")
  }

  text
}

// A JUnit report that gives each of these names the outcome with this letter.
pub fn report_of(results: [(Text, Text)]) -> Text {
  cases = results.map(((name, letter)) => {
    child = match letter {
      "P" => ""
      "F" => "<failure/>"
      "S" => "<skipped/>"
      else => "<error type='timeout'/>"
    }

    "<testcase name='{name}'>{child}</testcase>"
  })

  "<testsuite>{cases.join("")}</testsuite>"
}

pub fn results_of(results: [(Text, Text)]) -> Results {
  var gathered = Results.new()
  gathered.add_report(report_of(results))
  gathered
}
