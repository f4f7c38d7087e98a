test "a name has to be UTF-8" { expect parse_name([0xff]) fails :bad_name }

test "find_changes matches a plain version" (size: u8, flips: List<u8>) {
  before = List.filled(size, u8('P'))
  after = List.filled_by(size, i => if flips.has(u8(i)) { u8('F') } else { 'P' })
  var found = List<Changes>()
  find_changes(before, after, edit found)
  for i in 0..size {
    word = found.first_where(changes => changes.word == i / 64)
    expect (((word?.changed else 0) >> (i % 64)) & 1 == 1) == (before[i] != after[i])
    expect (((word?.unlike_previous else 0) >> (i % 64)) & 1 == 1)
      == (i > 0 and after[i - 1] != after[i])
  }
}

test "neighbors are one span until they disagree" {
  var scanner = Scanner.new()
  for line in ["build 1 PPPPP", "build 2 FFFFF", "build 3 FFTFF", "build 4 PPPPP"] {
    scanner.add_line(line)
  }

  rows = scanner.finish().rows
  expect rows.spans.map(span => span.first_test) == [0, 2, 3]
  expect rows.spans[0].runs == rows.spans[2].runs
}
