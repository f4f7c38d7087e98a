import ./history { max_builds }

data Spell { outcome: Outcome, extra_builds: u16, scale: Scale }
type Scale = Int where 0 <= it <= 2

// Returns the runs, and the build at which the last one ends.
fn runs_of(spells: [Spell]) -> (List<Run>, u32) {
  var runs = List<Run>(), end: u32 = 0
  for spell in spells {
    if runs.last()?.outcome != spell.outcome {
      runs.push(Run { start: end, outcome: spell.outcome })
    }

    end += (u32(spell.extra_builds) << (2 * spell.scale)) + 1
  }

  (runs, end)
}

test "runs are read back, and every later part of them shares their track" (
  first: Spell,
  later: List<Spell>,
) {
  (runs, end) = runs_of([first] + later)
  var tracks = Tracks.new(end)
  for from in 0..runs.size {
    added = tracks.add(Recorder.of(runs[from..]))
    expect tracks.runs(added) == runs[from..]
    expect tracks.last_outcome(added) == runs.last()?.outcome
    if 0 < from < runs.size - 1 { expect tracks.run_before(added.tail) == runs[from] }
    expect tracks.starts(added.tail) == runs[from + 1..].map(run => run.start)
  }

  expect tracks.count() == 1 + Int(runs.size > 1)
}

test "runs that only end alike aren't mixed up" (
  earlier: List<(Spell, Spell)>,
  ending: List<Spell>,
) {
  var tracks = Tracks.new(max_builds), added = List<(Test, List<Run>)>()
  for (first, second) in earlier {
    (from_zero, length) = runs_of([first, second] + ending)
    runs = from_zero.map(run => Run { ..run, start: run.start + (max_builds - length) })
    added.push((tracks.add(Recorder.of(runs)), runs))
  }

  for (subject, runs) in added { expect tracks.runs(subject) == runs }
}

test "the longest run is read back" {
  runs = [Run { start: 0, outcome: :passed }, Run { start: 1, outcome: :absent }]
  var tracks = Tracks.new(max_builds)
  added = tracks.add(Recorder.of(runs))
  var reader = tracks.reader(added)
  reader.advance()
  expect (reader.run(), reader.end) == (runs[1], max_builds)
  reader.advance()
  expect (reader.start, reader.end) == (max_builds, max_builds)
}

test "two parts are joined into the runs of the whole" (a: List<Spell>, b: Spell, c: List<Spell>) {
  (early, middle) = runs_of(a)
  (late, length) = runs_of([b] + c)
  var parts = Tracks.new(length), tracks = Tracks.new(middle + length)
  part = parts.add(Recorder.of(late))
  var recorder = if a.is_empty() {
    Recorder.new(Run { start: 0, outcome: :absent })
  } else {
    Recorder.of(early)
  }

  recorder.append(parts, part, middle)
  joined = tracks.add(recorder)
  expect tracks.runs(joined) == runs_of(a + [b] + c).0
}

test "a follower has the runs of its track that start after it does" (a: Spell, b: List<Spell>) {
  (runs, end) = runs_of([a] + b)
  if runs.size == 1 { return }
  var tracks = Tracks.new(end)
  track = tracks.add(Recorder.of(runs)).tail.track
  starts = runs.flat_map(run => [run.start.saturating_sub(1), run.start].list()).sorted()
  firsts =
    starts.map(start => Run { start, outcome: :failed }) + [Run { start: end, outcome: :absent }]
  for i, follower in tracks.followers(track, firsts) {
    var expected = [firsts[i]] + runs.filter(run => run.start > firsts[i].start)
    expected.dedup_by(run => run.outcome)
    expect tracks.runs(follower) == expected
  }
}

test "the starts are right wherever a long run falls among short ones" {
  for long in 0..40 {
    runs = List.filled_by(41, i => Run {
      start: u32(3 * i + 5000 * Int(i > long)),
      outcome: Outcome.all[i % 5],
    })

    var tracks = Tracks.new(5125)
    added = tracks.add(Recorder.of(runs))
    expect tracks.starts(added.tail) == runs[1..].map(run => run.start)
  }
}
