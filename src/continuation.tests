import ./samples { Fork, first_line_not_in, parse, project_log, small_log }

fn lost_line(earlier: Str, later: Str) -> Int? { first_lost_line(parse(earlier), parse(later)) }

fn expect_to_match_the_text(a: Str, b: Str) {
  expect lost_line(a, b) == first_line_not_in(a, b)
  expect lost_line(b, a) == first_line_not_in(b, a)
}

fn first_lines(text: Str, count: Size) -> Text {
  text.lines()[..count].map(line => "{line}\n").join("")
}

test "the lost line is the one that comparing the logs' text finds" (fork: Fork) {
  (earlier, later) = fork.logs()
  expect_to_match_the_text(earlier, later)
}

test "a log carries on from any of its beginnings, and lacks the next line of a longer one" {
  line_count = small_log.lines().size
  (old_count, new_count) = (each(0..=line_count), each(0..=line_count))
  lost = lost_line(first_lines(small_log, old_count), first_lines(small_log, new_count))
  expect lost == if new_count < old_count { some(new_count + 1) } else { none }
}

test "a test can't be added sooner or later than it was, even as absent" {
  (sooner, later) = ("test a\nbuild 1 -\nbuild 2 P\n", "build 1\ntest a\nbuild 2 P\n")
  expect lost_line(sooner, later) == 1 and lost_line(later, sooner) == 1
  expect lost_line("build 1\n", sooner) == 1
  expect lost_line("build 1\ntest a\n", "build 1\nbuild 2\ntest a\n") == 2
}

test "a test that hasn't run yet may begin with any outcome" {
  expect lost_line("test a\n", "test a\nbuild 1 {each("P", "F", "S", "T", "-")}\n") is none
}

test "one changed outcome is found among tests that share their runs" (
  seed: u32,
  kept: u16,
  at: u16,
) {
  text = project_log(seed, 24, 80)
  var changed = copy text.bytes
  letters = List.filled_by(text.size, i => i).filter(i => "PFST-".has(text[i]))
  position = letters[(Int(at) + Int(seed)) % letters.size]
  changed[position] = if changed[position] == 'P' { 'F' } else { 'P' }
  earlier = first_lines(text, text.lines().size - Int(kept) % text.lines().size)
  expect_to_match_the_text(earlier, text)
  expect_to_match_the_text(earlier, changed.utf8_lossy())
}

// A run takes another byte at 16 builds, and another at 2,048.
test "long runs are compared to the very build" {
  length = each(15, 16, 17, 2047, 2048)
  start = "test a\nbuild 0 F\n" + "build 1 P\n".repeat(length)
  earlier = start + each("", "build 2 F\n")
  later = start + "build 2 P\n".repeat(each(0, 1, 16, 2048)) + each("", "build 2 F\nbuild 3 S\n")
  expect_to_match_the_text(earlier, later)
}
