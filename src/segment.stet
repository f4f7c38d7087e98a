// Scans some of a log's lines, with no knowledge of those before them. log.Joiner does the rest.
//
// The tests of a suite are usually side by side, and change together. So neighbors are recorded as
// one span for as long as their letters agree, and a build costs nothing for the rest of a span.
import masks
import ./history { BuildId, History, Name, Outcome, Run }
import ./log { Problem }
import ./tracks { Recorder, Test, Tracks }

// A build's `bad_letter` is the position of the first letter that isn't an outcome.
pub type Line =
  | new_test(name: Name)
  | build(id: BuildId, letter_count: Size, bad_letter: Size?)
  | bad(Problem)

// The runs of the tests from `first_test` up to the next span's. Builds are numbered from the
// segment's first.
pub data Span { first_test: Size, runs: Test }

pub type Rows { pub readonly spans: List<Span>, pub readonly tracks: Tracks }
  claim every span in @spans { @tracks.holds(span.runs) }

// If the scanner saw that a line was bad, that's the last line.
pub data Segment { lines: List<Line>, rows: Rows }

// Stands for all of a history's log, without that being written, so that more lines can follow it.
pub fn Segment.of(history: History) -> Segment {
  var lines = List<Line>(), spans = List<Span>(), build: Size = 0
  for index, subject in history.tests {
    for id in history.builds[build..subject.first.start] { lines.push(:build(id, index, none)) }
    build = subject.first.start
    lines.push(:new_test(history.names[index]))
    if spans.last()?.runs != subject { spans.push(Span { first_test: index, runs: subject }) }
  }

  for id in history.builds[build..] { lines.push(:build(id, history.tests.size, none)) }
  Segment { lines, rows: Rows { spans, tracks: history.tracks } }
}

pub type Scanner {
  lines: List<Line> = [],
  pub readonly is_stopped: Bool = false,
  build_count: u32 = 0,
  new_test_count: Size = 0,  // Since the last build.
  latest: List<u8> = [],     // The letters of the last build.
  leaders: List<u64> = [],   // A bit for each test, which is set if it's the first of a span.
  slots: List<u32> = [],     // For each of those tests, its position in `recorders`.
  recorders: List<Recorder> = [],

  // Scratch space.
  words: List<Int> = [],
  changes: List<Changes> = [],
}

// For the 64 tests from 64 * `word` on, which have a new letter, and which have a different one
// from the test before.
data Changes { word: Size, changed: u64, unlike_previous: u64 }

pub fn Scanner.new() -> Scanner { Scanner {} }

// Reads the next line, which comes without its ending. The scanner stops at a bad line.
pub fn Scanner.add_line(edit self, line: [u8]) {
  require not @is_stopped

  {
    if line.strip_prefix("build ") is some(rest) {
      (id, letters) = rest.cut(' ')
      @add_build(parse_name(id), letters else [])
    } else {
      name = parse_name(line.strip_prefix("test ") else fail Problem.unknown_line)
      @lines.push(:new_test(name))
      @new_test_count += 1
    }
  } catch problem {
    @lines.push(:bad(problem))
    @is_stopped = true
  }
}

pub fn Scanner.finish(take self) -> Segment {
  var spans = List<Span>(), tracks = Tracks.new(@build_count)
  if @is_stopped {
    return Segment { lines: @lines, rows: Rows { spans, tracks } }
  }

  for word, leaders in @leaders {
    var rest = leaders
    while rest != 0 {
      first_test = 64 * word + masks.first_set_bit(rest)
      recorder = replace(edit @recorders[@slots[first_test]], Recorder.new(unstarted(0)))
      spans.push(Span { first_test, runs: tracks.add(recorder) })
      rest = masks.clear_first_set_bit(rest)
    }
  }

  tracks.finish()
  spans.shrink_to_fit()
  Segment { lines: @lines, rows: Rows { spans, tracks } }
}

// Scans the lines of a file that begin at `from` or later, and before `to`. `read_at` fills a
// buffer from an offset. `buffer_size` should fit in a core's cache, and grows if a line is longer.
pub fn scan<E>(
  from: Size,
  to: Size,
  file_size: Size,
  buffer_size: Size,
  read_at: fn(Size, edit [u8]) fails E,
) -> Segment {
  require from <= to <= file_size, buffer_size > 0

  // A good build has no line feed among its letters, so they needn't be searched for one. But then
  // a short line runs into the next, and would be refused for the wrong reason.
  scanner = scan_lines(from, to, file_size, buffer_size, :skip_letters, read_at)
  if not scanner.is_stopped { return scanner.finish() }
  scan_lines(from, to, file_size, buffer_size, :every_byte, read_at).finish()
}

type EndSearch = skip_letters | every_byte

fn scan_lines<E>(
  from: Size,
  to: Size,
  file_size: Size,
  buffer_size: Size,
  search: EndSearch,
  read_at: fn(Size, edit [u8]) fails E,
) -> Scanner {
  var scanner = Scanner.new(), buffer = List.filled(buffer_size, u8(0))

  // The buffer has `held` bytes of an unfinished line, which begins at `start`. A segment's lines
  // come after the end of the one that has the byte before `from`.
  var start = max(from - 1, 0), held = 0, is_skipping = from > 0
  while start < to {
    if held > buffer.size / 2 { buffer.grow_by(buffer.size, 0) }
    filled = min(buffer.size, file_size - start)
    read_at(start + held, edit buffer[held..filled])
    var at = 0, searched = held
    while buffer[searched..filled].find('\n') is some(distance) {
      end = searched + distance
      if not is_skipping {
        line = buffer[at..end]
        scanner.add_line(without_mark(line.strip_suffix("\r") else line, start + at))
      }

      (at, searched, is_skipping) = (end + 1, end + 1, false)
      if scanner.is_stopped or start + at >= to { return scanner }
      if search == :skip_letters {
        searched = min(at + scanner.least_line_size(buffer[at..filled]), filled)
      }
    }

    if is_skipping { at = filled }
    if start + filled == file_size {
      last = without_mark(buffer[at..filled], start + at)
      if not last.is_empty() { scanner.add_line(last) }
      break
    }

    buffer.copy_items(at, 0, filled - at)
    (start, held) = (start + at, filled - at)
  }

  scanner
}

// If these bytes begin with a good line, it has at least this many of them.
fn Scanner.least_line_size(self, bytes: [u8]) -> Int {
  rest = bytes.strip_prefix("build ") else return 0
  id_size = rest.find_in(id_endings) else return 0
  if @build_count == 0 or rest[id_size] != ' ' { return 0 }
  "build ".size + id_size + 1 + @latest.size + @new_test_count
}

const id_endings = ascii_set(" \n")

// Drops a byte-order mark from the start of the file.
fn without_mark(line: [u8], offset: Int) -> [u8] {
  if offset == 0 { line.strip_prefix("\u{feff}") else line } else { line }
}

fn parse_name(bytes: [u8]) -> Name {
  Name.of(bytes.utf8() else fail Problem.bad_name) else fail Problem.bad_name
}

fn unstarted(start: u32) -> Run { Run { start, outcome: :absent } }

fn Scanner.add_build(edit self, take id: BuildId, letters: [u8]) {
  // Only the joiner can tell whether the first build has the right count.
  if @build_count > 0 and letters.size != @latest.size + @new_test_count {
    fail Problem.wrong_count(letters.size, @latest.size + @new_test_count)
  }

  @grow_to(letters.size)
  find_changes(@latest, letters, edit @words, edit @changes)
  @split_spans()
  bad_letter = @record_changes(letters)
  @lines.push(:build(id, letters.size, bad_letter))
  @is_stopped = bad_letter is not none
  (@build_count, @new_test_count) = (@build_count + 1, 0)
}

// The new tests begin as one span.
fn Scanner.grow_to(edit self, test_count: Size) {
  first_new = @latest.size
  if test_count == first_new { return }
  @latest.grow_to(test_count, Outcome.absent.letter)
  @slots.grow_to(test_count, 0)
  @leaders.grow_to(test_count.ceil_div(64), 0)
  @words.grow_to(@leaders.size, 0)
  @begin_span(first_new, Recorder.new(unstarted(@build_count)))
}

fn Scanner.begin_span(edit self, index: Size, take recorder: Recorder) {
  @leaders[index / 64] |= u64(1) << (index % 64)
  @slots[index] = u32(@recorders.size)
  @recorders.push(recorder)
}

// Lists the words that have a changed letter, or that come just after one. Which those are can't be
// predicted, so they're first put in `words` with no branch.
simd fn find_changes(before: [u8], after: [u8], edit words: [Int], edit found: List<Changes>) {
  require before.size == after.size

  var count = 0, previous: u64 = 0
  whole_words = after.size / 64
  for word in 0..whole_words {
    changed = masks.bitmask_x64(lane => before[64 * word + lane] != after[64 * word + lane])
    words[count] = word
    count += Int((changed | (previous >> 63)) != 0)
    previous = changed
  }

  if after.size % 64 != 0 {
    words[count] = whole_words
    count += 1
  }

  found.clear()
  for word in words[..count] {
    at = 64 * word
    unlike_previous = if at == 0 {
      differences(after, after[1..]) <<% 1
    } else {
      differences(after[at - 1..], after[at..])
    }

    found.push(Changes { word, changed: differences(before[at..], after[at..]), unlike_previous })
  }
}

// Compares up to 64 letters, at the ends of a row. `a` may be the longer.
inline fn differences(a: [u8], b: [u8]) -> u64 {
  require a.size >= b.size

  if b.size >= 64 { return masks.bitmask_x64(lane => a[lane] != b[lane]) }
  var mask: u64 = 0
  for lane, letter in b { mask |= u64(a[lane] != letter) << lane }
  mask
}

// A test that no longer agrees with the one before it begins a span, with a copy of their runs.
fn Scanner.split_spans(edit self) {
  for number in 0..@changes.size {
    found = @changes[number]
    var splits = found.unlike_previous & ~@leaders[found.word]
    while splits != 0 {
      index = 64 * found.word + masks.first_set_bit(splits)
      @begin_span(index, copy @recorders[@slots[@leader_of(index)]])
      splits = masks.clear_first_set_bit(splits)
    }
  }
}

fn Scanner.leader_of(self, index: Size) -> Size {
  var word = index / 64, earlier = @leaders[word] & (u64.max_value() >> (63 - index % 64))
  while earlier == 0 {
    word -= 1
    earlier = @leaders[word]
  }

  64 * word + earlier.bit_width() - 1
}

// Returns the position of the first bad letter, if there is one. A letter that hasn't changed is
// known to be valid, and so is one that's the same as its leader's.
simd fn Scanner.record_changes(edit self, letters: [u8]) -> Size? {
  for found in @changes {
    start = 64 * found.word
    var changed = found.changed & @leaders[found.word]
    while changed != 0 {
      index = start + masks.first_set_bit(changed)
      outcome = outcomes_by_letter[letters[index]] else return index
      @recorders[@slots[index]].add(Run { start: @build_count, outcome })
      changed = masks.clear_first_set_bit(changed)
    }

    if start + 64 <= letters.size {
      @latest[start..start + 64].copy_from(letters[start..start + 64])
    } else {
      @latest[start..].copy_from(letters[start..])
    }
  }

  none
}

const outcomes_by_letter: List<Outcome?> =
  List.filled_by(256, byte => Outcome.from_letter(u8(byte)))
