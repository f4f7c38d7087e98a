import ./plain/history as plain_history
import ./samples { Step, log_of, parse, plain_of, small_log, to_text }

fn with_first_runs_only(take history: plain_history.History) -> plain_history.History {
  for edit subject in history.tests { subject.runs.truncate(1) }
  history
}

// Compresses a catalog that's been written by hand.
fn forge(plain: [u8]) -> List<u8> { [u8(plain.size)] + byte_model.compress(plain) }

test "the format, worked by hand" {
  builds: [u8] = [2, 0, '1', '8', '\n', 1, '9', '\n']
  tests: [u8] = [2, 0, 'a', '\n', 1, 'b', '\n']
  first_runs: [u8] = [0 * 5 + 1, 1 * 5 + 2]
  expect encode(parse("test a\nbuild 18 F\ntest ab\nbuild 19 PS\n"))
    == forge(concat([builds, tests, first_runs]))
}

test "names and first runs are restored" (steps: List<Step>) {
  history = parse(each(log_of(steps), small_log))
  expect plain_of(decode(encode(history))) == with_first_runs_only(plain_of(history))
}

test "names may share half of a character" {
  history = parse("test é\ntest è\n")
  expect plain_of(decode(encode(history))) == plain_of(history)
}

test "an impossible catalog is refused" {
  expect decode(forge([0, 1, 0, 'a', '\n', 4])).tests.size == 1
  expect decode(forge([0, 1, 0, 'a', '\n', 9])) fails Impossible {}  // It starts after the end.
  expect decode(forge([0, 1, 1, 'a', '\n', 4])) fails Impossible {}  // There's nothing to share.
  expect decode(forge([0, 1, 0, 0xff, '\n', 4])) fails Impossible {}
  expect decode(forge([0, 0, 0])) fails Impossible {}
}

test "a name or an ID that a log couldn't have is refused" {
  expect decode(forge(concat([[1, 0], "7\n", [2, 0], "a b\n", [1], "\n", [0, 0]]))).names.size == 2
  id = each("", " ", "7 8", "7\r")
  expect decode(forge(concat([[1, 0], id, "\n", [0]]))) fails Impossible {}
  name = each("", "a\r", "\ra")
  expect decode(forge(concat([[0, 1, 0], name, "\n", [4]]))) fails Impossible {}
}

test "two tests can't have one name, but two builds can have one ID" {
  names = concat([[3, 0], "a\n", [0], "b\n", [0], "a\n"])
  expect decode(forge(concat([names, [0]]))).builds.size == 3
  expect decode(forge(concat([[0], names, [4, 4, 4]]))) fails Impossible {}
}

test "a test that's added after the last build can't have an outcome" {
  expect decode(forge([0, 1, 0, 'a', '\n', each(0, 1, 2, 3)])) fails Impossible {}
}

test "a forged catalog is refused or makes sense, and never panics" (position: u8, byte: u8) {
  var plain: List<u8> = [2, 0, '1', '\n', 1, '9', '\n', 2, 0, 'a', '\n', 1, 'b', '\n', 1, 7]
  plain[Int(position) % plain.size] = byte
  history = decode(forge(plain)) catch _ { return }
  starts = history.tests.map(subject => subject.first.start)
  expect starts.is_sorted() and starts.all(start => start <= history.builds.size)
  expect plain_of(parse(to_text(history))) == plain_of(history)
}
