// Writes a history as a log. There's one line of letters, which is changed in place from build to
// build. Each run of a track is read once, and sets the letters of all its tests, eight at a time.
import ./history { History }
import ./tracks { Reader }

// The changes are sorted into this many builds at a time, so that they stay in the cache.
const window_size = 128

// The run of a track that begins at some build.
data Change { track: u32, letter: u8 }

// The mask has a byte of ones for each of a track's tests among the eight at `word`.
data Patch { word: u32, mask: u64 }

// The letters begin at `margin`, and the start of a build's line is put just before them.
type Line { bytes: List<u8>, margin: Size, test_count: Size = 0 }

// Passes the log to `add`, a piece at a time.
pub fn write<E>(history: History, add: fn([u8]) fails E) {
  var line = Line.new(history), patches = List.filled(history.tracks.count(), List<Patch>())
  var readers = readers_of(history), window = List.filled(window_size, List<Change>())

  // A test has its first outcome until its tail starts, and from then on it has its track's.
  var joiners = List.filled_by(history.tests.size, index => index), joined = 0
  joiners.sort_by_int(index => history.tests[index].tail.start)
  for build, id in history.builds {
    line.add_tests(history, build, add)
    while joiners.get(joined) is some(index) and history.tests[index].tail.start == build {
      join(edit patches[history.tests[index].tail.track], index)
      joined += 1
    }

    if build % window_size == 0 {
      fill(edit window, edit readers, min(build + window_size, history.builds.size))
    }

    apply(edit line.bytes[line.margin..], window[build % window_size], patches)
    line.add_build(id, add)
  }

  line.add_tests(history, history.builds.size, add)
}

fn Line.new(history: History) -> Line {
  margin = ("build  ".size + (history.builds.map(id => id.size).max() else 0)).round_up(8)
  Line { bytes: List.filled(margin + (history.tests.size + 1).round_up(8), u8(0)), margin }
}

// Writes the lines of the tests that were added just before this build.
fn Line.add_tests<E>(edit self, history: History, build: Int, add: fn([u8]) fails E) {
  while history.tests.get(@test_count) is some(added) and added.first.start == build {
    add("test {history.names[@test_count]}\n")
    @bytes[@margin + @test_count] = added.first.outcome.letter
    @test_count += 1
  }
}

fn Line.add_build<E>(edit self, id: Str, add: fn([u8]) fails E) {
  id_end = @margin - Int(@test_count > 0)
  (id_start, end) = (id_end - id.size, @margin + @test_count)
  start = id_start - "build ".size
  @bytes[id_end] = ' '
  @bytes[id_start..id_end].copy_from(id)
  @bytes[start..id_start].copy_from("build ")
  @bytes[end] = '\n'
  add(@bytes[start..end + 1])
}

// With the tracks in order of how many tests they have, the loop over patches is easy to predict.
fn readers_of(history: History) -> List<(u32, Reader)> {
  var test_counts = List.filled(history.tracks.count(), 0)
  for subject in history.tests { test_counts[subject.tail.track] += 1 }
  var order = List.filled_by(test_counts.size - 1, i => u32(i + 1))
  order.sort_by_int(track => test_counts[track])
  order.map(track => (track, history.tracks.tail_reader(history.tracks.whole(track))))
}

fn join(edit patches: List<Patch>, index: Int) {
  (word, mask) = (u32(index / 8), u64(0xff) << (8 * (index % 8)))
  if edit patches.last() is some(patch) and patch.word == word {
    patch.mask |= mask
  } else {
    patches.push(Patch { word, mask })
  }
}

// Reads the runs that begin in the window that ends at `end`.
fn fill(edit window: [List<Change>], edit readers: [(u32, Reader)], end: Int) {
  require window.size == window_size

  for edit changes in window { changes.clear() }
  for edit entry in readers {
    var reader = entry.1
    while reader.start < end {
      window[reader.start % window_size].push(Change {
        track: entry.0,
        letter: reader.outcome.letter,
      })

      reader.advance()
    }

    entry.1 = reader
  }
}

fn apply(edit letters: [u8], changes: [Change], patches: [List<Patch>]) {
  for change in changes {
    eight = u64(change.letter) * 0x0101_0101_0101_0101
    for patch in patches[change.track] {
      at = 8 * Int(patch.word)
      letters.store_le64(at, (letters.load_le64(at) & ~patch.mask) | (eight & patch.mask))
    }
  }
}
