import ./samples { Step, log_of, parse, small_log }

test "every outcome is restored" (steps: List<Step>) {
  history = parse(log_of(steps))
  expect decode(encode(history)) == history
}

test "a file with any bit flipped, or cut short anywhere, is refused" {
  file = encode(parse(small_log))
  for at in 0..file.size {
    expect refusal_of(file[..at]) == if at < 3 { Refusal.not_a_history } else { :bad_checksum }
    for bit in 0..8 {
      var flipped = copy file
      flipped[at] ^= u8(1) << bit
      expected: Refusal = match at {
        0..=2 => :not_a_history
        3 => :unknown_version
        else => :bad_checksum
      }

      expect refusal_of(flipped) == expected
    }
  }
}

fn refusal_of(file: [u8]) -> Refusal? {
  _ = decode(file) catch refusal { return refusal }
  none
}

test "a missing record or an extra one is refused, even under a good checksum" {
  file = encode(parse(small_log))
  contents = unseal(file)
  expect decode(seal(contents[..contents.size - 1])) fails :malformed
  expect decode(seal(concat([contents, [0]]))) fails :malformed
}
