// One test's part of a history file, which has its runs after the first. It begins with a varint,
// which is the size of its body times 3, plus one of these:
//
//   0   the body has a step for each run (see catalog)
//   1   the body is coded by outcome_model, with no companion
//   2   the same with a companion, whose position among the tests is a varint before the body
import cursor { Cursor }
import leb128
import ./catalog { Impossible }
import ./history { History, Run }
import ./outcome_model
import ./tracks { Reader, Recorder, Test }

pub type Method = runs | coded | linked(companion: Size)

const method_count = 3

// Returns the record of a test that has no companion.
pub fn alone(history: History, index: Size) -> List<u8> {
  alone_within(history, index, Int.max_value()) else panic("nothing is that large")
}

// The same, or none if it has more than `max_size` bytes, which may be known long before its end.
pub fn alone_within(history: History, index: Size, max_size: Int) -> List<u8>? {
  (subject, end) = (history.tests[index], history.build_count())
  bytes = if subject.is_steady() {
    frame(:runs, steps_of(history.runs(index)))
  } else {
    own = history.tracks.reader(subject)
    frame(:coded, try outcome_model.encode_within(own, Reader.empty(end), end, max_size))
  }

  if bytes.size > max_size { none } else { bytes }
}

// Returns the record of a test that outcome_model has coded with no companion.
pub fn coded(body: [u8]) -> List<u8> { frame(:coded, body) }

// Returns the record of a test that outcome_model has coded beside this companion.
pub fn linked(companion: Size, body: [u8]) -> List<u8> { frame(:linked(companion), body) }

pub fn linked_size(companion: Size, body_size: Size) -> Int {
  varint_size(body_size * method_count + 2) + varint_size(companion) + body_size
}

fn varint_size(number: Int) -> Int { max(u64(number).bit_width(), 1).ceil_div(7) }

fn frame(method: Method, body: [u8]) -> List<u8> {
  var output = List<u8>()
  output.reserve_exact(2 * leb128.max_size + body.size)
  match method {
    :runs => leb128.put(edit output, u64(body.size * method_count))
    :coded => leb128.put(edit output, u64(body.size * method_count + 1))
    :linked(companion) => {
      leb128.put(edit output, u64(body.size * method_count + 2))
      leb128.put(edit output, u64(companion))
    }
  }

  output.extend(body)
  output
}

// A record that's been found in a file, and not yet decoded.
pub data Record { method: Method, body: [u8] }

pub fn read(edit input: Cursor) -> Record {
  head = input.varint_size()
  method: Method = match head % method_count {
    0 => :runs
    1 => :coded
    else => :linked(input.varint_size())
  }

  Record { method, body: input.bytes(head / method_count) }
}

pub fn Record.companion(self) -> Size? {
  if @method is :linked(companion) { companion } else { none }
}

// A record, and the first run of its test. A linked record also needs its companion.
pub data Job { record: Record, first: Run, companion: Test? }
  where (companion is none) == (record.companion() is none)

pub fn Job.decode(self, history: History) -> Recorder {
  end = history.build_count()
  if @record.method is :runs { return Recorder.of(read_steps(@record.body, @first, end)) }
  outcome_model.decode(@record.body, @first, reader_of(history, @companion), end)
}

// About how many stretches the record has. Each change takes two, and a byte holds a few changes.
pub fn Job.work(self, build_count: u32) -> Int {
  if @record.method is :runs { return 0 }
  prompts = @companion.map(known => known.tail.count_after(@first.start, build_count)) else 0
  2 * (prompts + 3 * @record.body.size)
}

// Decodes one of outcome_model's `batches_abreast`.
pub fn decode_batch(history: History, jobs: [Job]) -> List<Recorder> {
  if jobs.size == 1 or jobs.any(job => job.record.method is :runs) {
    return jobs.map(job => job.decode(history))
  }

  var tests = List<outcome_model.Coded>()
  for job in jobs {
    companion = reader_of(history, job.companion)
    tests.push(outcome_model.Coded { bytes: job.record.body, first: job.first, companion })
  }

  outcome_model.decode_abreast(tests, history.build_count())
}

fn reader_of(history: History, companion: Test?) -> Reader {
  history.tracks.reader(companion else return Reader.empty(history.build_count()))
}

fn steps_of(runs: [Run]) -> List<u8> {
  var body = List<u8>()
  for i in 1..runs.size { catalog.put_step(edit body, runs[i - 1].start, runs[i]) }
  body
}

fn read_steps(body: [u8], first: Run, build_count: u32) -> List<Run> {
  var runs: List<Run> = [first], input = cursor.new(body), previous = first
  while not input.is_at_end() {
    run = catalog.read_step(edit input, previous.start)
    if not (previous.start < run.start < build_count) or run.outcome == previous.outcome {
      fail Impossible {}
    }

    runs.push(run)
    previous = run
  }

  runs
}
