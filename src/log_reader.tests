import system { Disk }
import ./plain/log as plain_log
import ./samples { Step, fingerprint_of, log_of, plain_of, to_text }

test "a file that's read on all cores has the fingerprint of the log that it's restored as" (
  steps: List<Step>,
  segment_size: u8,
) with Fs, Disk, FileInfo, FileControl = system.FakeDisk.new() {
  tidy = "build 0\n" + log_of(steps)
  io.save("log", each(tidy, "\u{feff}build 0 \r\n" + log_of(steps).replace("\n", "\r\n")))
  (history, original) = read_on_cores(io.open("log"), Int(segment_size) + 1)
  expect to_text(history) == tidy
  expect original == fingerprint_of(tidy)
}

test "any mix of marks, lines and endings is read in order as the plain version reads it"
    with Fs, Disk, FileInfo, FileControl = system.FakeDisk.new(), Stdin = system.FakeStdin.new("") {
  var text = List<u8>()
  for _ in 0..3 {
    text.extend(each("", "\u{feff}", "\n", "\r", "test a", "build 1 "))
  }

  io.save("log", text.first_items(each(2, text.size)))
  expected = plain_log.parse(io.read("log")) catch log.BadLine(bad) {
    expect read_in_order(io.reader("log")) fails log.BadLine(found) and found == bad
    return
  }

  (history, original) = read_in_order(io.reader("log"))
  expect plain_of(history) == expected
  expect original == fingerprint_of(to_text(history))
}
