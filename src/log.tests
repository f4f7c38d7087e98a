import ./plain/history as plain
import ./plain/log as plain_log
import ./samples { Step, log_of, parse, plain_of, project_log, runs_of, small_log, to_text }

test "a log is read into runs" {
  expect plain_of(parse(small_log)) == plain.History {
    builds: ["7", "8", "9", "10", "10"],
    tests: [
      plain.Test { name: "net/dns", runs: runs_of([:passed, :failed, :timed_out, :passed], 1) },
      plain.Test { name: "net/tcp", runs: runs_of([:skipped, :skipped, :skipped, :absent], 1) },
      plain.Test { name: "ui/café menu", runs: runs_of([:skipped, :passed], 3) },
      plain.Test { name: "ui/new", runs: runs_of([:absent], 5) },
    ],
  }

  expect to_text(parse(small_log)) == small_log
}

test "a log is written back as it was read" (steps: List<Step>) {
  expect to_text(parse(log_of(steps))) == log_of(steps)
}

test "a test's last outcome is its letter in the last build, if it has one" (steps: List<Step>) {
  for text in [small_log, "test a\n", log_of(steps)] {
    history = parse(text)
    last_build = text.lines().last_where(line => line.starts_with("build ")) else ""
    letters = last_build.split(' ').get(2) else ""
    for index in 0..history.tests.size {
      expect history.last_outcome(index)?.letter == letters.get(index)
    }
  }
}

test "a test that didn't exist yet, a skipped one and an absent one stay apart" {
  text = each(
    "test a\nbuild 1 P\ntest b\nbuild 2 PS\n",
    "test a\ntest b\nbuild 1 PS\nbuild 2 PS\n",
    "test a\ntest b\nbuild 1 P-\nbuild 2 PS\n",
  )

  expect to_text(parse(text)) == text
}

test "a build with no tests may end in a space" {
  expect to_text(parse("build 1 \n")) == "build 1\n"
}

test "a bad line is refused, with its number" {
  lines = each(1, 100)
  expect parse("test a\n\n", lines) fails BadLine { number: 2, problem: :unknown_line }
  expect parse("test \n", lines) fails BadLine { number: 1, problem: :bad_name }
  expect parse("test a\r\r\n", lines) fails BadLine { number: 1, problem: :bad_name }
  expect parse("test a\nbuild  P", lines) fails BadLine { number: 2, problem: :bad_name }
  expect parse("test a\ntest a", lines) fails BadLine { number: 2, problem: :repeated_test }
  expect parse("test a\nbuild 1", lines) fails BadLine { number: 2, problem: :wrong_count(0, 1) }
  expect parse("test a\nbuild 1 PP", lines) fails BadLine { number: 2, problem: :wrong_count(2, 1) }
  expect parse("test a\nbuild 1 p", lines) fails BadLine { number: 2, problem: :bad_letter("a") }
}

test "a log is read as the plain version reads it, wherever its segments end" (seed: u32) {
  text = project_log(seed, each(3, 64, 200), 40)
  history = parse(text, each(1, 7, 1000))
  expect plain_of(history) == plain_log.parse(text)
  expect to_text(history) == text
}

test "a damaged log is refused as the plain version refuses it" (
  damage: List<(u16, u8)>,
  segment_lines: u8,
) {
  var bytes = copy project_log(1, 70, 30).bytes
  for (at, choice) in damage.first_items(3) {
    bytes[Int(at) * 31 % bytes.size] = "PT-X1 \r\n"[choice % 8]
  }

  text = bytes.utf8_lossy()
  expected = plain_log.parse(text) catch bad {
    _ = parse(text, Int(segment_lines) + 1) catch found {
      expect found == bad
      return
    }

    panic("{bad} wasn't refused")
  }

  expect plain_of(parse(text, Int(segment_lines) + 1)) == expected
}

fn expect_to_append(text: Str, kept: Size) {
  lines = text.lines().map(line => "{line}")
  earlier = parse(lines[..kept].join("\n"))
  expect plain_of(append(earlier, lines[kept..])) == plain_log.parse(text)
}

test "a history takes the rest of its log, wherever that was cut" (steps: List<Step>) {
  for text in [small_log, log_of(steps)] {
    for kept in 0..=text.lines().size { expect_to_append(text, kept) }
  }
}

test "tests that share their runs can go separate ways in the lines that are appended" (seed: u32) {
  text = project_log(seed, 64, 40)
  expect_to_append(text, text.lines().size - each(1, 2, 20))
}

test "a bad line that's appended is refused, with its number in the whole log" {
  earlier = parse("test a\nbuild 1 P\n")
  expect append(earlier, ["test a"]) fails BadLine { number: 3, problem: :repeated_test }
  expect append(earlier, ["test b", "build 2 P"]) fails BadLine {
    number: 4,
    problem: :wrong_count(1, 2),
  }
}
