// Writes a history as a log. There's one line of letters, which is changed in place from build to
// build. Each run of a track is read once, and sets the letters of all its tests, eight at a time.
import ./fingerprint { Fingerprint }
import ./history { History, exists_from_its_first_build }
import ./tracks { Reader }

// The tracks are read a window of builds at a time, in groups that the cores share. A window should
// have enough changes to be worth waking them for, and few enough to stay in their caches.
const changes_per_window = 100_000
const max_window_size = 1024
const group_count = 8

// A run that begins at some build. `place` is a track, or the test that has a track to itself.
data Change { place: u32, letter: u8 }

// The changes in one build.
data Changes { of_tests: List<Change> = [], of_tracks: List<Change> = [] }

data Source { place: u32, is_one_test: Bool, reader: Reader }

data Group { sources: List<Source>, window: List<Changes> }

// The mask has a byte of ones for each of a track's tests among the eight at `word`.
data Patch { word: u32, mask: u64 }

// The letters begin at `margin`, and the start of a build's line is put just before them.
type Line { bytes: List<u8>, margin: Size, test_count: Size = 0 }

// Passes the log to `add`, a whole line at a time.
pub fn write<E>(history: History, add: fn([u8]) fails E) {
  change_count = List
    .filled_by(history.tracks.count(), track => history.tracks.whole(u32(track)).count)
    .sum(count => Int(count))
  window_size = changes_per_window / (change_count / max(history.builds.size, 1) + 1)
  write_in_windows(history, window_size.clamp(1, max_window_size), add)
}

// Returns the fingerprint of just what `write` writes.
pub fn fingerprint(history: History) -> Fingerprint {
  var written = Fingerprint {}
  write(history, piece => written.add(piece))
  written
}

fn write_in_windows<E>(history: History, window_size: Size, add: fn([u8]) fails E) {
  var line = Line.new(history), patches = List.filled(history.tracks.count(), List<Patch>())
  var groups = groups_of(history, min(window_size, history.builds.size))

  // A test has its first outcome until its tail starts, and from then on it has its track's.
  var joiners = List.filled_by(history.tests.size, index => u32(index)), joined = 0
  joiners.sort_by_int(index => history.tests[index].tail.start)
  for build in 0..history.builds.size {
    line.add_tests(history, build, add)
    while joiners.get(joined) is some(index) and history.tests[index].tail.start == build {
      join(edit patches[history.tests[index].tail.track], index)
      joined += 1
    }

    if build % window_size == 0 {
      end = min(build + window_size, history.builds.size)
      groups.parallel_each((_, edit group) => group.fill(build, end))
    }

    for group in groups {
      apply(edit line.bytes[line.margin..], group.window[build % window_size], patches)
    }

    (from, to) = line.frame(history, build)
    add(line.bytes[from..to])
  }

  line.add_tests(history, history.builds.size, add)
}

fn Line.new(history: History) -> Line {
  margin = ("build  ".size + (history.builds.map(id => id.size).max() else 0)).round_up(8)
  Line { bytes: List.filled(margin + (history.tests.size + 1).round_up(8), u8(0)), margin }
}

// The tests whose lines have been written are those that began before this build.
spec fn Line.has_tests_before(self, history: History, build: Int) -> Bool {
  @test_count <= history.tests.size and every index, subject in history.tests {
    (index < @test_count) == (subject.first.start < build)
  }
}

// Writes the lines of the tests that were added just before this build.
fn Line.add_tests<E>(edit self, history: History, build: Int, add: fn([u8]) fails E) {
  proved require @has_tests_before(history, build)
  claim if succeeds { @has_tests_before(history, build + 1) }

  while history.tests.get(@test_count) is some(added) and added.first.start == build {
    add("test {history.names[@test_count]}\n")
    @bytes[@margin + @test_count] = added.first.outcome.letter
    @test_count += 1
  }
}

// Puts the rest of a build's line around the letters, and returns where that starts and ends.
fn Line.frame(edit self, history: History, build: Size) -> (Size, Size) {
  proved require @has_tests_before(history, build + 1)

  // The line has a letter for each test that exists in this build, and nothing for the others.
  claim every index in 0..history.tests.size {
    (index < @test_count) == (history.outcome(index, build) is not none)
  }

  claim @test_count == old @test_count
  claim @bytes[result.0..result.1]
    == build_line(history.builds[build], (old @bytes)[@margin..@margin + @test_count])

  id = history.builds[build]
  prove every index in 0..history.tests.size {
    (history.outcome(index, build) is none) == (build < history.tests[index].first.start)
  } by {
    exists_from_its_first_build(history, index, build)
  }

  id_end = @margin - Int(@test_count > 0)
  (id_start, end) = (id_end - id.size, @margin + @test_count)
  start = id_start - "build ".size
  @bytes[id_end] = ' '
  @bytes[id_start..id_end].copy_from(id)
  @bytes[start..id_start].copy_from("build ")
  @bytes[end] = '\n'
  (start, end + 1)
}

spec fn build_line(id: [u8], letters: [u8]) -> [u8] {
  "build ".bytes + id + (if letters.is_empty() { letters } else { [' '] + letters }) + ['\n']
}

fn groups_of(history: History, window_size: Size) -> List<Group> {
  from history

  var test_counts = List.filled(history.tracks.count(), 0)
  for subject in history.tests { test_counts[subject.tail.track] += 1 }
  var sources = List<Source>()
  for index, subject in history.tests {
    track = subject.tail.track
    count = replace(edit test_counts[track], 0)
    if count == 0 or track == 0 { continue }
    sources.push(
      if count == 1 {
        Source {
          place: u32(index),
          is_one_test: true,
          reader: history.tracks.tail_reader(subject.tail),
        }
      } else {
        Source {
          place: track,
          is_one_test: false,
          reader: history.tracks.tail_reader(history.tracks.whole(track)),
        }
      }
    )
  }

  sources.chunks(sources.size / group_count + 1)
    .map(chunk => Group { sources: chunk.list(), window: List.filled(window_size, Changes {}) })
}

fn join(edit patches: List<Patch>, index: Int) {
  (word, mask) = (u32(index / 8), u64(0xff) << (8 * (index % 8)))
  if edit patches.last() is some(patch) and patch.word == word {
    patch.mask |= mask
  } else {
    patches.push(Patch { word, mask })
  }
}

// Reads the runs that begin in these builds.
fn Group.fill(edit self, start: Int, end: Int) {
  edit window = @window[..]
  for edit changes in window {
    changes.of_tests.clear()
    changes.of_tracks.clear()
  }

  for at in 0..@sources.size {
    if @sources.get(at + 4) is some(later) { later.reader.prefetch() }
    edit source = @sources[at]
    place = source.place
    if source.is_one_test {
      source.reader.each_run_before(end, (build, letter) => {
        window[build - start].of_tests.push(Change { place, letter })
      })
    } else {
      source.reader.each_run_before(end, (build, letter) => {
        window[build - start].of_tracks.push(Change { place, letter })
      })
    }
  }
}

fn apply(edit letters: [u8], changes: Changes, patches: [List<Patch>]) {
  for change in changes.of_tracks {
    eight = u64(change.letter) * 0x0101_0101_0101_0101
    for patch in patches[change.place] {
      at = 8 * Int(patch.word)
      letters.store_le64(at, (letters.load_le64(at) & ~patch.mask) | (eight & patch.mask))
    }
  }

  for change in changes.of_tests { letters[change.place] = change.letter }
}
