// The plain version of catalog.
import cursor { Cursor }
import leb128
import ./byte_model
import ../history as real { Outcome, Run, max_builds, outcome_count }
import ./history { History, Test }

// The bytes are all there, but they describe something that can't be.
pub data Impossible {}

pub fn encode(history: History) -> List<u8> {
  var plain = List<u8>()
  put_names(edit plain, history.builds)
  put_names(edit plain, history.tests.map(subject => subject.name))
  var previous_start = u32(0)
  for subject in history.tests {
    put_step(edit plain, previous_start, subject.runs[0])
    previous_start = subject.runs[0].start
  }

  var output = List<u8>()
  leb128.put(edit output, u64(plain.size))
  output + byte_model.compress(plain)
}

// Returns a history in which each test has only its first run.
pub fn decode(bytes: [u8]) -> History {
  var compressed = cursor.new(bytes)
  size = compressed.varint_size()
  plain = byte_model.decompress(compressed.rest, size)

  var input = cursor.new(plain)
  builds = read_names(edit input)
  if builds.size > max_builds or builds.any(id => id.has(' ')) { fail Impossible {} }
  var tests = List<Test>(), previous_start = u32(0)
  for name in read_names(edit input) {
    first = read_step(edit input, previous_start)
    if first.start > builds.size or tests.any(other => other.name == name) { fail Impossible {} }
    if first.start == builds.size and first.outcome != :absent { fail Impossible {} }
    tests.push(Test { name, runs: [first] })
    previous_start = first.start
  }

  if not input.is_at_end() { fail Impossible {} }
  History { builds, tests }
}

// A step is one varint, with a run's outcome and how many builds after `from` it starts.
pub fn put_step(edit output: List<u8>, from: u32, run: Run) {
  leb128.put(edit output, u64(Int(run.start - from) * outcome_count + Int(run.outcome)))
}

pub fn read_step(edit input: Cursor, from: u32) -> Run {
  step = input.varint_size()
  start = u32.of(from + step / outcome_count) else fail Impossible {}
  Run { start, outcome: Outcome.all[step % outcome_count] }
}

fn put_names(edit output: List<u8>, names: [Text]) {
  leb128.put(edit output, u64(names.size))
  for index, name in names {
    shared_size = if index == 0 { 0 } else { name.bytes.common_prefix(names[index - 1]).size }
    leb128.put(edit output, u64(shared_size))
    output.extend(name.bytes[shared_size..])
    output.push('\n')
  }
}

fn read_names(edit input: Cursor) -> List<Text> {
  var names = List<Text>(), name = List<u8>()
  for _ in 0..input.varint_size() {
    shared_size = input.varint_size()
    if shared_size > name.size { fail Impossible {} }
    name.truncate(shared_size)
    name.extend(input.bytes_until('\n'))
    if name.is_empty() or name.has('\r') { fail Impossible {} }
    names.push(name.utf8() else fail Impossible {})
  }

  names
}
