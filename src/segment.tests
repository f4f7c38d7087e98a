import ./log { Joiner }
import ./plain/history as plain
import ./plain/log as plain_log
import ./samples { Step, log_of, plain_of }

test "a name has to be UTF-8" { expect parse_name([0xff]) fails :bad_name }

test "find_changes matches a plain version" (size: u8, flips: List<u8>) {
  before = List.filled(size, u8('P'))
  after = List.filled_by(size, i => if flips.has(u8(i)) { u8('F') } else { 'P' })
  var words = [0; 4], found = List<Changes>()
  find_changes(before, after, edit words, edit found)
  for i in 0..size {
    word = found.first_where(changes => changes.word == i / 64)
    expect (((word?.changed else 0) >> (i % 64)) & 1 == 1) == (before[i] != after[i])
    expect (((word?.unlike_previous else 0) >> (i % 64)) & 1 == 1)
      == (i > 0 and after[i - 1] != after[i])
  }
}

test "neighbors are one span until they disagree" {
  var scanner = Scanner.new()
  for line in ["build 1 PPPPP", "build 2 FFFFF", "build 3 FFTFF", "build 4 PPPPP"] {
    scanner.add_line(line)
  }

  rows = scanner.finish().rows
  expect rows.spans.map(span => span.first_test) == [0, 2, 3]
  expect rows.spans[0].runs == rows.spans[2].runs
}

fn scan_all(text: [u8], segment_size: Size, buffer_size: Size) -> plain.History {
  var joiner = Joiner.new(), from = 0
  while from < text.size {
    to = min(from + segment_size, text.size)
    joiner.add(scan(from, to, text.size, buffer_size, (at, edit into) => {
      into.copy_from(text[at..at + into.size])
    }))

    from = to
  }

  plain_of(joiner.finish())
}

fn is_read_plainly(text: [u8], segment_size: Size, buffer_size: Size) -> Bool {
  expected = plain_log.parse(text) catch bad {
    _ = scan_all(text, segment_size, buffer_size) catch found { return found == bad }
    return false
  }

  (scan_all(text, segment_size, buffer_size) catch _ { return false }) == expected
}

test "a file is read as the plain version reads it, with segments and buffers of any size" (
  steps: List<Step>,
  segment_size: u8,
  buffer_size: u8,
) {
  expect is_read_plainly(log_of(steps), Int(segment_size) + 1, Int(buffer_size) + 1)
}

test "line endings and byte-order marks are read as the plain version reads them" {
  text = each("", "\u{feff}")
    + each("", "\n", "test a\r\nbuild 1 P", "test a\n\u{feff}test b", "test a\ntest a")
    + each("", "\n", "\r", "\r\n", "\n\n")
  for segment_size in 1..=text.size {
    for buffer_size in [1, 5, 64] { expect is_read_plainly(text, segment_size, buffer_size) }
  }
}

test "a short build is refused as one, even if a later line ends just where it should have" {
  start = List.filled_by(9, index => "test t{index}\n").join("") + "build 1 PPPPPPPPP\n"
  rest =
    each("build 2 PP\ntest a\n", "build 2\ntest PPPPPPPPP\n", "build 2 PPPPPPPP\r\n", "build 2 P\n")
  for buffer_size in [20, 110, 500] { expect is_read_plainly(start + rest, 500, buffer_size) }
}

test "a log with any one byte changed is read or refused as the plain version does" (
  steps: List<Step>,
  at: u16,
) {
  var text = ("test first\n" + log_of(steps)).into_bytes()
  text[Int(at) % text.size] = each('\n', ' ', '\r', 'F')
  expect is_read_plainly(text, 200, 64)
}
