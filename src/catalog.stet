// The part of a history file that says which builds and tests there are. It's a varint that has
// the size of the following, and then the following, compressed by byte_model:
//
//   the builds' IDs    a list of names
//   the tests' names   a list of names
//   for each test      its first run, as a step from the first run of the test before, or from 0
//
// A list of names is a varint count, and then for each name, a varint that says how many bytes it
// shares with the start of the name before, the rest of its bytes, and a line feed.
import cursor { Cursor }
import leb128
import ./byte_model
import ./history { BuildId, History, Name, Outcome, Run, outcome_count }

// The bytes are all there, but they describe something that can't be.
pub data Impossible {}

pub fn encode(history: History) -> List<u8> {
  var plain = List<u8>()
  put_names(edit plain, history.builds)
  put_names(edit plain, history.names)
  var previous_start = u32(0)
  for subject in history.tests {
    put_step(edit plain, previous_start, subject.first)
    previous_start = subject.first.start
  }

  var output = List<u8>()
  leb128.put(edit output, u64(plain.size))
  output + byte_model.compress(plain)
}

// Returns a history in which each test has only its first run.
pub fn decode(bytes: [u8]) -> History {
  var compressed = cursor.new(bytes)
  size = compressed.varint_size()
  plain = byte_model.decompress(compressed.rest, size)

  var input = cursor.new(plain)
  builds = read_names(edit input).map(id => BuildId.of(id) else fail Impossible {})
  names = read_names(edit input)
  var firsts = List<Run>()
  for _ in names {
    firsts.push(read_step(edit input, firsts.last()?.start else 0))
  }

  if not input.is_at_end() { fail Impossible {} }
  History.of(builds, names, firsts) else fail Impossible {}
}

// A step is one varint, with a run's outcome and how many builds after `from` it starts.
pub fn put_step(edit output: List<u8>, from: u32, run: Run) {
  leb128.put(edit output, u64(Int(run.start - from) * outcome_count + Int(run.outcome)))
}

pub fn read_step(edit input: Cursor, from: u32) -> Run {
  step = input.varint_size()
  start = u32.of(from + step / outcome_count) else fail Impossible {}
  Run { start, outcome: Outcome.all[step % outcome_count] }
}

fn put_names(edit output: List<u8>, names: [Text]) {
  leb128.put(edit output, u64(names.size))
  for index, name in names {
    shared_size = if index == 0 { 0 } else { name.bytes.common_prefix(names[index - 1]).size }
    leb128.put(edit output, u64(shared_size))
    output.extend(name.bytes[shared_size..])
    output.push('\n')
  }
}

fn read_names(edit input: Cursor) -> List<Name> {
  var names = List<Name>(), name = List<u8>()
  for _ in 0..input.varint_size() {
    shared_size = input.varint_size()
    if shared_size > name.size { fail Impossible {} }
    name.truncate(shared_size)
    name.extend(input.bytes_until('\n'))
    names.push(Name.of(name.utf8() else fail Impossible {}) else fail Impossible {})
  }

  names
}
