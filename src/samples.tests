// Logs and histories for the other tests to use.
import random
import ./history { History, Outcome, Run, Test }
import ./log

pub fn parse(text: Str) -> History {
  var parser = log.Parser.new()
  for line in text.lines() { parser.add_line(line) }
  parser.finish()
}

pub fn to_text(history: History) -> Text {
  var bytes = List<u8>()
  log.write(history, piece => bytes.extend(piece))
  bytes.into_text() else panic("a log is UTF-8")
}

// Has every outcome, a build before any test, a late test and one that hasn't run yet.
pub const small_log = """
  build 7
  test net/dns
  test net/tcp
  build 8 PS
  build 9 FS
  test ui/café menu
  build 10 TSS
  build 10 P-P
  test ui/new

  """

pub type Step = add_test | repeat_build | change(which: u8, outcome: Outcome)

// Makes a valid log from any steps, without the help of the code under test.
pub fn log_of(steps: [Step]) -> Text {
  var text = "", letters = List<u8>()
  for number, step in steps {
    match step {
      :add_test => {
        text.add("test t{number}\n")
        letters.push("PFST-"[number % 5])
        continue
      }
      :repeat_build => {}
      :change(which, outcome) => if not letters.is_empty() {
        letters[Int(which) % letters.size] = outcome.letter
      }
    }

    text.add("build {number} {letters.utf8_lossy()}".trim_end() + "\n")
  }

  text
}

// The runs of a test that's added at build `start`, and then has these outcomes.
pub fn runs_of(outcomes: [Outcome], start: Int = 0) -> List<Run> {
  var runs = List<Run>()
  for i, outcome in outcomes {
    if i == 0 or outcome != outcomes[i - 1] { runs.push(Run { start: u32(start + i), outcome }) }
  }

  runs
}

// The outcomes of a test that fails at random, with this chance in each build.
pub fn flaky(edit rng: random.Rng, build_count: Int, chance: F64) -> List<Outcome> {
  List.filled_by(build_count, _ => if rng.chance(chance) { Outcome.failed } else { :passed })
}

// A history whose tests all begin at the first build.
pub fn history_of(outcomes: [List<Outcome>]) -> History {
  History {
    builds: List.filled_by(outcomes[0].size, build => "{build}"),
    tests: List.filled_by(outcomes.size, i => Test { name: "t{i}", runs: runs_of(outcomes[i]) }),
  }
}

// A history with steady tests, flaky ones, and ones that mostly follow an earlier test. They begin
// at different builds.
pub fn tangled_history(seed: Int, test_count: Int, build_count: Int) -> History {
  var rng = random.new(seed), outcomes = List<List<Outcome>>()
  for index in 0..test_count {
    base = if index > 0 and rng.chance(0.6) {
      outcomes[rng.below(index)]
    } else {
      flaky(edit rng, build_count, if rng.chance(0.7) { 0.3 } else { 0.0 })
    }

    outcomes.push(base.map(outcome => if rng.chance(0.03) {
      Outcome.all[rng.below(5)]
    } else {
      outcome
    }))
  }

  var history = history_of(outcomes)
  for index, edit subject in history.tests {
    start = index * build_count / (3 * test_count)
    subject.runs = runs_of(outcomes[index][start..], start)
  }

  history
}
