// Writes a history as a log. There's one line of letters, which is changed in place from build to
// build. Each run of a track is read once, and sets the letters of all its tests, eight at a time.
import ./fingerprint { Fingerprint }
import ./history { History }
import ./tracks { Reader }

// The tracks are read a window of builds at a time, in groups that the cores share. A window should
// have enough changes to be worth waking them for, and few enough to stay in their caches.
const changes_per_window = 100_000
const max_window_size = 1024
const group_count = 8

// A run that begins at some build. `place` is a track, or the test that has a track to itself.
data Change { place: u32, letter: u8 }

// The changes in one build.
data Changes { of_tests: List<Change> = [], of_tracks: List<Change> = [] }

data Source { place: u32, is_one_test: Bool, reader: Reader }

data Group { sources: List<Source>, window: List<Changes> }

// The mask has a byte of ones for each of a track's tests among the eight at `word`.
data Patch { word: u32, mask: u64 }

// The letters begin at `margin`, and the start of a build's line is put just before them.
type Line { bytes: List<u8>, margin: Size, test_count: Size = 0 }

// Passes the log to `add`, a piece at a time.
pub fn write<E>(history: History, add: fn([u8]) fails E) {
  change_count = List
    .filled_by(history.tracks.count(), track => history.tracks.whole(u32(track)).count)
    .sum(count => Int(count))
  window_size = changes_per_window / (change_count / max(history.builds.size, 1) + 1)
  write_in_windows(history, window_size.clamp(1, max_window_size), add)
}

// Returns the fingerprint of just what `write` writes.
pub fn fingerprint(history: History) -> Fingerprint {
  var written = Fingerprint {}
  write(history, piece => written.add(piece))
  written
}

fn write_in_windows<E>(history: History, window_size: Size, add: fn([u8]) fails E) {
  var line = Line.new(history), patches = List.filled(history.tracks.count(), List<Patch>())
  var groups = groups_of(history, min(window_size, history.builds.size))

  // A test has its first outcome until its tail starts, and from then on it has its track's.
  var joiners = List.filled_by(history.tests.size, index => u32(index)), joined = 0
  joiners.sort_by_int(index => history.tests[index].tail.start)
  for build, id in history.builds {
    line.add_tests(history, build, add)
    while joiners.get(joined) is some(index) and history.tests[index].tail.start == build {
      join(edit patches[history.tests[index].tail.track], index)
      joined += 1
    }

    if build % window_size == 0 {
      end = min(build + window_size, history.builds.size)
      groups.parallel_each((_, edit group) => group.fill(build, end))
    }

    for group in groups {
      apply(edit line.bytes[line.margin..], group.window[build % window_size], patches)
    }

    line.add_build(id, add)
  }

  line.add_tests(history, history.builds.size, add)
}

fn Line.new(history: History) -> Line {
  margin = ("build  ".size + (history.builds.map(id => id.size).max() else 0)).round_up(8)
  Line { bytes: List.filled(margin + (history.tests.size + 1).round_up(8), u8(0)), margin }
}

// Writes the lines of the tests that were added just before this build.
fn Line.add_tests<E>(edit self, history: History, build: Int, add: fn([u8]) fails E) {
  while history.tests.get(@test_count) is some(added) and added.first.start == build {
    add("test {history.names[@test_count]}\n")
    @bytes[@margin + @test_count] = added.first.outcome.letter
    @test_count += 1
  }
}

fn Line.add_build<E>(edit self, id: Str, add: fn([u8]) fails E) {
  id_end = @margin - Int(@test_count > 0)
  (id_start, end) = (id_end - id.size, @margin + @test_count)
  start = id_start - "build ".size
  @bytes[id_end] = ' '
  @bytes[id_start..id_end].copy_from(id)
  @bytes[start..id_start].copy_from("build ")
  @bytes[end] = '\n'
  add(@bytes[start..end + 1])
}

fn groups_of(history: History, window_size: Size) -> List<Group> {
  from history

  var test_counts = List.filled(history.tracks.count(), 0)
  for subject in history.tests { test_counts[subject.tail.track] += 1 }
  var sources = List<Source>()
  for index, subject in history.tests {
    track = subject.tail.track
    count = replace(edit test_counts[track], 0)
    if count == 0 or track == 0 { continue }
    sources.push(
      if count == 1 {
        Source {
          place: u32(index),
          is_one_test: true,
          reader: history.tracks.tail_reader(subject.tail),
        }
      } else {
        Source {
          place: track,
          is_one_test: false,
          reader: history.tracks.tail_reader(history.tracks.whole(track)),
        }
      }
    )
  }

  sources.chunks(sources.size / group_count + 1)
    .map(chunk => Group { sources: chunk.list(), window: List.filled(window_size, Changes {}) })
}

fn join(edit patches: List<Patch>, index: Int) {
  (word, mask) = (u32(index / 8), u64(0xff) << (8 * (index % 8)))
  if edit patches.last() is some(patch) and patch.word == word {
    patch.mask |= mask
  } else {
    patches.push(Patch { word, mask })
  }
}

// Reads the runs that begin in these builds.
fn Group.fill(edit self, start: Int, end: Int) {
  edit window = @window[..]
  for edit changes in window {
    changes.of_tests.clear()
    changes.of_tracks.clear()
  }

  for at in 0..@sources.size {
    if @sources.get(at + 4) is some(later) { later.reader.prefetch() }
    edit source = @sources[at]
    place = source.place
    if source.is_one_test {
      source.reader.each_run_before(end, (build, letter) => {
        window[build - start].of_tests.push(Change { place, letter })
      })
    } else {
      source.reader.each_run_before(end, (build, letter) => {
        window[build - start].of_tracks.push(Change { place, letter })
      })
    }
  }
}

fn apply(edit letters: [u8], changes: Changes, patches: [List<Patch>]) {
  for change in changes.of_tracks {
    eight = u64(change.letter) * 0x0101_0101_0101_0101
    for patch in patches[change.place] {
      at = 8 * Int(patch.word)
      letters.store_le64(at, (letters.load_le64(at) & ~patch.mask) | (eight & patch.mask))
    }
  }

  for change in changes.of_tests { letters[change.place] = change.letter }
}
