// Whether a history carries on from an earlier one, whose lines then have to be its first lines.
// The logs can be gigabytes, so it's the runs that are compared, and no line is written.
import parallel
import ./history { History }

// The later history has the earlier one's builds and tests, in the same places. In those builds,
// every test has the outcome that it had, or still doesn't exist.
pub spec fn keeps_all_of(earlier: History, later: History) -> Bool {
  earlier.builds.is_prefix_of(later.builds)
    and earlier.names.is_prefix_of(later.names)
    and every index in 0..later.tests.size {
      agree_before(earlier, later, index, earlier.builds.size)
    }
}

spec fn agree_before(earlier: History, later: History, index: Int, end: Int) -> Bool {
  every build in 0..end { later.outcome(index, build) == earlier.outcome(index, build) }
}

// Returns the number of the first of `earlier`'s lines that `later` changes or lacks.
pub fn first_lost_line(earlier: History, later: History) -> Int? {
  claim if result is none { keeps_all_of(earlier, later) }

  tests = shared_tests(earlier, later)
  builds = min(shared_ids(earlier, later), shared_outcomes(earlier, later, tests))
  var lines = List<Int>()
  if builds < earlier.builds.size { lines.push(line_of_build(earlier, builds)) }
  if tests < earlier.tests.size { lines.push(line_of_test(earlier, tests)) }

  // A test that's added before one of the earlier builds takes the place of that build's line.
  if later.tests.get(tests) is some(added) and added.first.start < earlier.builds.size {
    lines.push(line_of_test(later, tests))
  }

  lines.min()
}

fn line_of_test(history: History, index: Size) -> Int {
  history.tests[index].first.start + index + 1
}

fn line_of_build(history: History, build: Size) -> Int {
  history.tests.count(subject => subject.first.start <= build) + build + 1
}

// How many tests, from the first, have the same name and first build in both.
fn shared_tests(earlier: History, later: History) -> Size {
  claim result <= min(earlier.tests.size, later.tests.size)
  claim every index in 0..result {
    earlier.names[index] == later.names[index]
      and earlier.tests[index].first.start == later.tests[index].first.start
  }

  count = min(earlier.tests.size, later.tests.size)
  for index in 0..count {
    if earlier.names[index] != later.names[index]
        or earlier.tests[index].first.start != later.tests[index].first.start {
      return index
    }
  }

  count
}

// How many builds, from the first, have the same ID in both.
fn shared_ids(earlier: History, later: History) -> Size {
  count = min(earlier.builds.size, later.builds.size)
  for build in 0..count {
    if earlier.builds[build] != later.builds[build] { return build }
  }

  count
}

// How many builds, from the first, have the same outcomes in both for the first `test_count` tests.
fn shared_outcomes(earlier: History, later: History, test_count: Size) -> Size {
  require test_count <= min(earlier.tests.size, later.tests.size)
  claim every index in 0..test_count { agree_before(earlier, later, index, result) }

  ends = parallel.filled_by(test_count, index => {
    (was, now) = (earlier.tests[index], later.tests[index])

    // A test needs no look of its own if it's just like the one before it, in both histories.
    if index > 0 and was == earlier.tests[index - 1] and now == later.tests[index - 1] {
      return earlier.build_count()
    }

    earlier.tracks.agreement_end(was, later.tracks, now)
  })

  ends.min() else earlier.build_count()
}
