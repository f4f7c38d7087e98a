import ./history { Outcome }
import ./plain/archive as plain
import ./plain/history as plain_history
import ./plain/log as plain_log
import ./samples {
  Step, fingerprint_of, history_of, log_of, parse, plain_of, project_log, small_log,
  tangled_history, to_text,
}

// Leaves out the check, so that it's the tests that find any fault.
fn encode(history: History) -> List<u8> {
  assemble(catalog.encode(history), linking.choose_records(history))
}

test "every outcome is restored" (steps: List<Step>) {
  history = parse(log_of(steps))
  expect plain_of(decode(encode(history)).history) == plain_of(history)
}

test "a file with any bit flipped, or cut short anywhere, is refused" {
  file = encode(parse(small_log))
  for at in 0..file.size {
    expect refusal_of(file[..at]) == if at < 3 { Refusal.not_a_history } else { :bad_checksum }
    for bit in 0..8 {
      var flipped = copy file
      flipped[at] ^= u8(1) << bit
      expected: Refusal = match at {
        0..=2 => :not_a_history
        3 => :unknown_version
        else => :bad_checksum
      }

      expect refusal_of(flipped) == expected
    }
  }
}

fn refusal_of(file: [u8]) -> Refusal? {
  _ = decode(file) catch refusal { return refusal }
  none
}

test "a missing record or an extra one is refused, even under a good checksum" {
  file = encode(parse(small_log))
  contents = unseal(file)
  expect decode(seal(contents[..contents.size - 1])) fails :malformed
  expect decode(seal(concat([contents, [0]]))) fails :malformed
}

test "a file whose only test names a companion is refused" {
  file = encode(parse("test a\nbuild 1 P\n"))
  contents = unseal(file)
  linked: [u8] = [1 * 3 + 2, each(0, 1), 0]  // The companion is itself, or doesn't exist.
  expect decode(seal(concat([contents[..contents.size - 1], linked]))) fails :malformed
}

test "every outcome is restored through chains of companions" (seed: u32) {
  history = tangled_history(seed, 20, 150)
  expect plain_of(decode(encode(history)).history) == plain_of(history)
}

test "links that make a cycle, or lead to no test, are refused" {
  linked_to = (each((0, 0), (1, 0), (1, 2)))
  records =
    [linked_to.0, linked_to.1].map(companion => Record { method: :linked(companion), body: [] })
  expect links_of(records) fails Impossible {}
}

test "a forged file is refused or read as a whole history, and never panics" (
  position: u16,
  byte: u8,
) {
  file = encode(tangled_history(1, 8, 80))
  var contents = copy unseal(file)
  contents[Int(position) % contents.size] = byte
  forged = decode(seal(contents)) catch :malformed { return }
  history = forged.history
  expect plain_of(decode(encode(history)).history) == plain_of(history)
  expect plain_of(parse(to_text(history))) == plain_of(history)
}

const version_1: [u8] = embed "golden/version_1.tpk"

// Any change to a model's numbers changes the format, and a round trip wouldn't notice.
test "a file that was saved in version 1 is still restored" {
  saved = decode(version_1)
  text = to_text(saved.history)

  // Those of the log that was packed.
  expect (text.size, crc.crc32(0, text)) == (305264, 0x60585cb7)
  expect saved.costs.any(cost => cost.method is :runs and cost.size > 1)
  expect saved.costs.any(cost => cost.method is :coded)
  expect saved.costs.any(cost => cost.method is :linked(_))
}

test "a project's log is packed into the plain version's bytes" (seed: u32) {
  (test_count, build_count) = each((12, 40), (90, 300))
  text = project_log(seed, test_count, build_count)
  (file, restored) = encode_checked(parse(text), fingerprint_of(text))
  expect unseal(file) == plain.encode(plain_log.parse(text))
  expect to_text(restored.history) == text
}

test "any other history is packed into the plain version's bytes" (steps: List<Step>, seed: u32) {
  for history in [parse(log_of(steps)), tangled_history(seed, 20, 150)] {
    expect unseal(encode(history)) == plain.encode(plain_of(history))
  }
}

test "a real file is packed again into the bytes that the first release wrote" {
  expect encode(parse(to_text(decode(version_1).history))) == version_1
}

test "a forged file is read or refused as the plain version does" (position: u16, byte: u8) {
  var contents = copy unseal(encode(parse(project_log(1, 24, 100))))
  contents[Int(position) % contents.size] = byte
  found: plain_history.History? = plain_of(decode(seal(contents)).history) catch _ { none }
  expected: plain_history.History? = plain.decode(contents) catch _ { none }
  expect found == expected
}

test "the check before saving sees any difference between two histories" (
  steps: List<Step>,
  last: Step,
  other: Step,
) {
  (a, b) = (parse(log_of(steps + [last])), parse(log_of(steps + [other]), 2))
  expect a.is_same_as(b) == (plain_of(a) == plain_of(b))
  expect a.is_same_as(parse(log_of(steps + [last]), 2))
}

test "the check before saving sees one outcome that differs, even in a test that's like the last" {
  suite = List<List<Outcome>>.filled(3, [:passed, :passed, :failed, :skipped, :skipped])
  var changed = copy suite
  changed[each(0..3)][each(0..5)] = each(Outcome.all)
  (a, b) = (history_of(suite), history_of(changed))
  expect a.is_same_as(b) == (changed == suite) and b.is_same_as(a) == (changed == suite)
}

test "the check before saving sees a difference anywhere in a log" (
  before: List<Step>,
  step: Step,
  other: Step,
  after: List<Step>,
) {
  (a, b) = (parse(log_of(before + [step] + after)), parse(log_of(before + [other] + after), 2))
  expect a.is_same_as(b) == (plain_of(a) == plain_of(b))
}

test "a pack stops if the history isn't the log's, as it wouldn't be after a slip in reading" {
  text = "test a\nbuild 1 P\ntest b\nbuild 2 PS\nbuild 3 FS\n"
  misread = each(
    text.replace("3 FS", "3 PS"),
    text.replace("3 FS", "3 SF"),
    text.replace("build 2 PS\n", ""),
    text.replace("test b", "test b "),
    text.replace("build 1 P\ntest b", "test b\nbuild 1 PS"),
  )

  expect encode_checked(parse(misread), fingerprint_of(text)) fails :other_log
}

test "counting the changes gives the same costs as restoring them, or the same refusal" (
  seed: u32,
  forgery: (u16, u8)?,
) {
  var contents = copy unseal(encode(tangled_history(seed, 60, 60)))
  if forgery is some((position, byte)) { contents[Int(position) % contents.size] = byte }
  file = seal(contents)
  whole = decode(file) catch :malformed {
    expect decode(file, :only_counts) fails :malformed
    return
  }

  expect decode(file, :only_counts).costs == whole.costs
  for index, cost in whole.costs {
    expect cost.change_count == whole.history.runs(index).size - 1
  }
}
