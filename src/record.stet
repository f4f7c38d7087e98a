// One test's part of a history file, which has its runs after the first. It begins with a varint,
// which is the size of its body times 3, plus one of these:
//
//   0   the body has a step for each run (see catalog)
//   1   the body is coded by outcome_model, with no companion
//   2   the same with a companion, whose position among the tests is a varint before the body
import cursor { Cursor }
import leb128
import ./catalog { Impossible }
import ./history { History, Run }
import ./outcome_model
import ./tracks { Reader, Recorder, Test }

pub type Method = runs | coded | linked(companion: Size)

const method_count = 3

pub fn Method.companion(self) -> Size? {
  if self is :linked(companion) { companion } else { none }
}

// A record that's ready to be written.
pub data Draft { method: Method, body: List<u8> }

// What comes before a body of this size.
pub spec fn header(method: Method, body_size: Int) -> List<u8> {
  require body_size >= 0

  match method {
    :runs => leb128.encoding(body_size * method_count)
    :coded => leb128.encoding(body_size * method_count + 1)
    :linked(companion) => leb128.encoding(body_size * method_count + 2) + leb128.encoding(companion)
  }
}

// All that the record takes in a file, including any link.
pub spec fn Draft.bytes(self) -> List<u8> { header(@method, @body.size) + @body }

// Returns the record of a test that has no companion.
pub fn alone(history: History, subject: Test) -> Draft {
  claim result.method is not :linked(_)

  if subject.is_steady() {
    return Draft { method: :runs, body: steps_of(history.tracks.runs(subject)) }
  }

  (own, end) = (history.tracks.reader(subject), history.build_count())
  Draft { method: :coded, body: outcome_model.encode(own, Reader.empty(end), end) }
}

// The same for an unstable test, or none if it has more than `max_size` bytes, which may be known
// long before its end.
pub fn alone_within(history: History, subject: Test, max_size: Int) -> Draft? {
  require not subject.is_steady()
  claim if result is some(draft) { draft.method is :coded }
  claim if alone(history, subject) returns whole {
    if result is some(draft) { draft == whole } else { whole.bytes().size > max_size }
  }

  (own, end) = (history.tracks.reader(subject), history.build_count())
  body = try outcome_model.encode_within(own, Reader.empty(end), end, max_size)
  if size_of(:coded, body.size) > max_size { none } else { Draft { method: :coded, body } }
}

pub fn size_of(method: Method, body_size: Size) -> Int {
  claim result == header(method, body_size).size + body_size

  link_size = if method is :linked(companion) { varint_size(companion) } else { 0 }
  varint_size(head_of(method, body_size)) + link_size + body_size
}

pub fn Draft.size(self) -> Int {
  claim result == @bytes().size

  size_of(@method, @body.size)
}

fn varint_size(number: Int) -> Int {
  require number >= 0
  claim result == leb128.encoding(number).size

  var size = 1, rest = number
  while rest >= 128 { (size, rest) = (size + 1, rest / 128) }
  size
}

fn head_of(method: Method, body_size: Size) -> Int {
  body_size * method_count + match method {
    :runs => 0
    :coded => 1
    :linked(_) => 2
  }
}

pub fn put(edit output: List<u8>, draft: Draft) {
  claim output == old output + draft.bytes()

  leb128.put(edit output, u64(head_of(draft.method, draft.body.size)))
  if draft.method is :linked(companion) { leb128.put(edit output, u64(companion)) }
  output.extend(draft.body)
}

// A record that's been found in a file, and not yet decoded.
pub data Record { method: Method, body: [u8] }

pub fn read(edit input: Cursor) -> Record {
  // It reads back what `put` wrote.
  claim every draft: Draft {
    if succeeds and (old input.rest).starts_with(draft.bytes()) {
      result.method == draft.method
        and result.body == draft.body
        and old input.rest == draft.bytes() + input.rest
    }
  }

  head = input.varint_size()
  method: Method = match head % method_count {
    0 => :runs
    1 => :coded
    else => :linked(input.varint_size())
  }

  Record { method, body: input.bytes(head / method_count) }
}

pub fn Record.companion(self) -> Size? { @method.companion() }

// A record, and the first run of its test. A linked record also needs its companion.
pub data Job { record: Record, first: Run, companion: Test? }
  where (companion is none) == (record.companion() is none)

pub fn Job.decode(self, history: History) -> Recorder {
  end = history.build_count()
  if @record.method is :runs { return Recorder.of(read_steps(@record.body, @first, end)) }
  outcome_model.decode(@record.body, @first, reader_of(history, @companion), end)
}

// About how many stretches the record has. Each change takes two, and a byte holds a few changes.
pub fn Job.work(self, build_count: u32) -> Int {
  if @record.method is :runs { return 0 }
  prompts = @companion.map(known => known.tail.count_after(@first.start, build_count)) else 0
  2 * (prompts + 3 * @record.body.size)
}

// Decodes one of outcome_model's `batches_abreast`.
pub fn decode_batch(history: History, jobs: [Job]) -> List<Recorder> {
  if jobs.size == 1 or jobs.any(job => job.record.method is :runs) {
    return jobs.map(job => job.decode(history))
  }

  var tests = List<outcome_model.Coded>()
  for job in jobs {
    companion = reader_of(history, job.companion)
    tests.push(outcome_model.Coded { bytes: job.record.body, first: job.first, companion })
  }

  outcome_model.decode_abreast(tests, history.build_count())
}

fn reader_of(history: History, companion: Test?) -> Reader {
  history.tracks.reader(companion else return Reader.empty(history.build_count()))
}

fn steps_of(runs: [Run]) -> List<u8> {
  var body = List<u8>()
  for i in 1..runs.size { catalog.put_step(edit body, runs[i - 1].start, runs[i]) }
  body
}

fn read_steps(body: [u8], first: Run, build_count: u32) -> List<Run> {
  var runs: List<Run> = [first], input = cursor.new(body), previous = first
  while not input.is_at_end() {
    run = catalog.read_step(edit input, previous.start)
    if not (previous.start < run.start < build_count) or run.outcome == previous.outcome {
      fail Impossible {}
    }

    runs.push(run)
    previous = run
  }

  runs
}
