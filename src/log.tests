import ./samples { Step, log_of, parse, runs_of, small_log, to_text }

test "a log is read into runs" {
  expect parse(small_log) == History {
    builds: ["7", "8", "9", "10", "10"],
    tests: [
      Test { name: "net/dns", runs: runs_of([:passed, :failed, :timed_out, :passed], 1) },
      Test { name: "net/tcp", runs: runs_of([:skipped, :skipped, :skipped, :absent], 1) },
      Test { name: "ui/café menu", runs: runs_of([:skipped, :passed], 3) },
      Test { name: "ui/new", runs: runs_of([:absent], 5) },
    ],
  }

  expect to_text(parse(small_log)) == small_log
}

test "a log is written back as it was read" (steps: List<Step>) {
  expect to_text(parse(log_of(steps))) == log_of(steps)
}

test "a test that didn't exist yet, a skipped one and an absent one stay apart" {
  text = each(
    "test a\nbuild 1 P\ntest b\nbuild 2 PS\n",
    "test a\ntest b\nbuild 1 PS\nbuild 2 PS\n",
    "test a\ntest b\nbuild 1 P-\nbuild 2 PS\n",
  )

  expect to_text(parse(text)) == text
}

test "a build with no tests may end in a space" {
  expect to_text(parse("build 1 \n")) == "build 1\n"
}

test "a bad line is refused, with its number" {
  expect parse("test a\n\n") fails BadLine { number: 2, problem: :unknown_line }
  expect parse("test \n") fails BadLine { number: 1, problem: :bad_name }
  expect parse("test a\r\r\n") fails BadLine { number: 1, problem: :bad_name }
  expect parse("test a\nbuild  P") fails BadLine { number: 2, problem: :bad_name }
  expect parse("test a\ntest a") fails BadLine { number: 2, problem: :repeated_test }
  expect parse("test a\nbuild 1") fails BadLine { number: 2, problem: :wrong_count(0, 1) }
  expect parse("test a\nbuild 1 PP") fails BadLine { number: 2, problem: :wrong_count(2, 1) }
  expect parse("test a\nbuild 1 p") fails BadLine { number: 2, problem: :bad_letter("a") }
  expect parse_name([0xff]) fails :bad_name
}

test "differences matches a plain version" (size: u8, flips: List<u8>) {
  before = List.filled(size, u8('P'))
  after = List.filled_by(size, i => if flips.has(u8(i)) { u8('F') } else { 'P' })
  positions = List.filled_by(size, i => i)
  expect differences(before, after) == positions.filter(i => before[i] != after[i])
}
