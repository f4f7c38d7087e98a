import random
import ./plain/outcome_model as plain
import ./samples { flaky, runs_of }
import ./tracks { Test }

// `companion` is empty if there's none.
fn with_readers<T: Owned>(
  runs: [Run],
  companion: [Run],
  build_count: u32,
  f: fn(Reader, Reader) -> T,
) -> T {
  var tracks = Tracks.new(build_count)
  own = tracks.add(Recorder.of(runs))
  if companion.is_empty() { return f(tracks.reader(own), Reader.empty(build_count)) }
  theirs = tracks.add(Recorder.of(companion))
  f(tracks.reader(own), tracks.reader(theirs))
}

fn encode_runs(runs: [Run], companion: [Run], build_count: u32) -> List<u8> {
  with_readers(runs, companion, build_count, (own, theirs) => { encode(own, theirs, build_count) })
}

fn decode_runs(bytes: [u8], first: Run, companion: [Run], build_count: u32) -> List<Run>? {
  with_readers([first], companion, build_count, (_, theirs) => {
    var tracks = Tracks.new(build_count)
    runs = decode(bytes, first, theirs, build_count) catch _ { return none }
    added = tracks.add(runs)
    some(tracks.runs(added))
  })
}

// The bytes also have to be the plain version's.
fn is_restored(runs: [Run], companion: [Run], build_count: u32) -> Bool {
  bytes = encode_runs(runs, companion, build_count)
  bytes == plain.encode(runs, companion, build_count)
    and decode_runs(bytes, runs[0], companion, build_count) == runs.list()
}

data Spell { outcome: Outcome, extra_builds: u8 }

fn outcomes_of(spells: [Spell]) -> List<Outcome> {
  spells.flat_map(spell => List.filled(Int(spell.extra_builds) + 1, spell.outcome))
}

test "outcomes are restored, whether the companion is older, younger or missing" (
  first: Spell,
  later: List<Spell>,
  other: List<Spell>,
) {
  (own, theirs) = (outcomes_of([first] + later), outcomes_of(other))
  build_count = max(own.size, theirs.size)
  runs = runs_of(own, build_count - own.size)
  expect is_restored(runs, runs_of(theirs, build_count - theirs.size), u32(build_count))
}

test "every short history is restored, beside every companion" {
  for digits in 0..outcome_count.pow(5) {
    outcomes = List.filled_by(5, i => Outcome.all[digits / outcome_count.pow(i) % outcome_count])
    expect is_restored(runs_of(outcomes[..3]), runs_of(outcomes[3..], 1), 3)
  }
}

test "the longest history is restored" {
  runs = [
    Run { start: 0, outcome: :passed },
    Run { start: max_builds - 2, outcome: :timed_out },
    Run { start: max_builds - 1, outcome: :skipped },
  ]

  expect is_restored(runs, [], max_builds) and is_restored(runs, runs, max_builds)
}

// The plain version: what the outcomes would cost one build at a time, if the rate of failure
// beside each of the companion's outcomes were known in advance.
fn ideal_bytes(own: [Outcome], theirs: [Outcome]) -> F64 {
  var pairs = Map<(Outcome, Outcome), Int>(), singles = Map<Outcome, Int>(), bits = 0.0
  for i, outcome in own {
    pairs.increment((outcome, theirs[i]))
    singles.increment(theirs[i])
  }

  for (_, their_outcome), count in pairs {
    bits += F64(count) * (F64(singles[their_outcome]) / F64(count)).log2()
  }

  bits / 8.0
}

test "a flaky test costs little more than its entropy, alone or beside a companion" {
  chance = each(0.005, 0.05, 0.5)
  var rng = random.new(1)
  theirs = flaky(edit rng, 20_000, chance)
  own = theirs.map(outcome => if rng.chance(0.2) { Outcome.passed } else { outcome })
  alone = encode_runs(runs_of(own), [], 20_000)
  linked = encode_runs(runs_of(own), runs_of(theirs), 20_000)
  expect F64(alone.size) < 1.03 * ideal_bytes(own, List.filled(20_000, Outcome.absent)) + 10.0
  expect F64(linked.size) < 1.03 * ideal_bytes(own, theirs) + 20.0
  expect is_restored(runs_of(own), runs_of(theirs), 20_000)
}

test "a test that copies its companion, or does the opposite, is nearly free" {
  var rng = random.new(2)
  theirs = flaky(edit rng, 20_000, 0.05)
  opposite = theirs.map(outcome => if outcome == :passed { Outcome.timed_out } else { :skipped })
  expect encode_runs(runs_of(each(theirs, opposite)), runs_of(theirs), 20_000).size <= 12
}

test "coding gives up exactly when the limit is passed" (seed: u32) {
  var rng = random.new(seed)
  runs = runs_of(flaky(edit rng, 200, rng.float() / 4.0))
  size = encode_runs(runs, [], 200).size
  for limit in [0, size - 1, size] {
    found = with_readers(runs, [], 200, (own, theirs) => encode_within(own, theirs, 200, limit))
    expect (found is none) == (limit < size)
  }
}

test "any bytes are read or refused as the plain version does" (
  bytes: List<u8>,
  other: List<Spell>,
) {
  theirs = outcomes_of(other.first_items(4))
  (first, build_count) = (Run { start: 0, outcome: :passed }, u32(theirs.size + 1))
  for size in 0..=min(bytes.size, 12) {
    expected: List<Run>? = plain.decode(
      bytes[..size],
      first,
      runs_of(theirs, 1),
      build_count,
    ) catch _ {
      none
    }

    expect decode_runs(bytes[..size], first, runs_of(theirs, 1), build_count) == expected
  }
}

// Each test has some runs of its own, and then the rest of the track.
fn follower(edit rng: random.Rng, edit tracks: Tracks, track: [Run], end: u32) -> Test {
  from = rng.between(1, track.size - 1)
  start = track[from].start - 1 - u32(rng.below(track[from].start - track[from - 1].start))
  var outcome = track[from - 1].outcome
  if rng.chance(0.3) {
    outcome = Outcome.all[(Int(track[from].outcome) + 1 + rng.below(4)) % 5]
  }

  tracks.add(Recorder.of([Run { start, outcome }] + track[from..]))
}

// Mostly passes and fails in turn. The last run ends at `end`.
fn any_track(edit rng: random.Rng, longest: Int, end: u32) -> List<Run> {
  var track = List<Run>(), start = 0, outcome = 0
  while start < end {
    outcome = if rng.chance(0.9) { Int(outcome == 0) } else { (outcome + 1 + rng.below(4)) % 5 }
    track.push(Run { start: u32(start), outcome: Outcome.all[outcome] })
    start += rng.between(1, longest)
  }

  track
}

type Companions = on_same_track | on_another_track | missing

test "lanes write what the plain version does, for runs of any length" (seed: u32) {
  (longest, end, lanes_used) =
    each((3, u32(7), 1), (3, 260, lane_count), (40, 1200, 9), (1 << 29, max_builds, 9))
  var rng = random.new(seed), tracks = Tracks.new(end)
  companions = each(Companions.all)
  own_track = any_track(edit rng, longest, end)
  other_track = if companions == :on_same_track {
    own_track
  } else {
    any_track(edit rng, longest, end)
  }

  for track in [own_track, other_track] { _ = tracks.add(Recorder.of(track)) }
  pairs = List.filled_by(lanes_used, _ => {
    own = follower(edit rng, edit tracks, own_track, end)
    companion = follower(edit rng, edit tracks, other_track, end)
    if companions == :missing { Pair.alone(own, end) } else { Pair { own, companion } }
  })

  expect encode_in_lockstep(tracks, pairs, end) == pairs.map(pair => {
    theirs = if companions == :missing { List<Run>() } else { tracks.runs(pair.companion) }
    plain.encode(tracks.runs(pair.own), theirs, end)
  })
}

test "a lane's floats give exactly what integers do" (seed: u32) {
  var rng = random.new(seed), ranges = Ranges {}
  for _ in 0..200 {
    total = rng.between(1, 1 << rng.between(0, 37))
    size = rng.between(1, total)
    start = rng.between(0, total - size)
    near = rng.between(min_range + total, min_range << rng.between(1, 8))
    for range in [near, near - near % total, near - near % total - 1, min_range << 8] {
      ranges.reset(0, range)
      ranges.put(0, F64(start), F64(size), F64(total))
      expect whole(ranges.range[0]) + whole(ranges.range_rest[0]) == range / total * size
      expect whole(ranges.rise[0]) + whole(ranges.rise_rest[0]) == range / total * start
    }
  }
}

// Tests that begin at any build. A companion may be older, younger, missing or the test's twin.
fn unrelated_pairs(
  edit rng: random.Rng,
  edit tracks: Tracks,
  longest: Int,
  end: u32,
  count: Int,
) -> List<Pair> {
  List.filled_by(count, _ => {
    (runs, other) = (any_track(edit rng, longest, end), any_track(edit rng, longest, end))
    own = tracks.add(Recorder.of(runs[rng.below(runs.size)..]))
    theirs = if rng.chance(0.3) { runs } else { other }
    companion = tracks.add(Recorder.of(theirs[rng.below(theirs.size)..]))
    if rng.chance(0.2) { Pair.alone(own, end) } else { Pair { own, companion } }
  })
}

fn companion_runs(tracks: Tracks, pair: Pair, end: u32) -> List<Run> {
  tracks.runs(pair.companion).filter(run => run.start < end)
}

// The longest run, the number of builds and the number of tests.
const unrelated_shapes: List<(Int, u32, Int)> = [
  (3, 7, lane_count),
  (2, 400, 3),
  (40, 900, 5),
  (1 << 18, 1 << 20, 5),
  (1 << 29, max_builds, 5),
]

test "unrelated tests are written abreast as the plain version writes them" (seed: u32) {
  (longest, end, count) = each(unrelated_shapes)
  var rng = random.new(seed), tracks = Tracks.new(end)
  pairs = unrelated_pairs(edit rng, edit tracks, longest, end, count)
  expect encode_abreast(tracks, pairs, end) == pairs.map(
    pair => plain.encode(tracks.runs(pair.own), companion_runs(tracks, pair, end), end)
  )
}

fn decoded_abreast(
  tracks: Tracks,
  pairs: [Pair],
  bodies: [List<u8>],
  end: u32,
) -> List<List<Run>>? {
  var tests = List<Coded>(), restored = Tracks.new(end)
  for i, pair in pairs {
    tests.push(Coded {
      bytes: bodies[i],
      first: pair.own.first,
      companion: tracks.reader(pair.companion),
    })
  }

  recorders = decode_abreast(tests, end) catch _ { return none }
  added = recorders.map(runs => restored.add(runs))
  added.map(subject => restored.runs(subject))
}

test "unrelated tests are restored abreast" (seed: u32) {
  (longest, end, count) = each(unrelated_shapes)
  var rng = random.new(seed), tracks = Tracks.new(end)
  pairs = unrelated_pairs(edit rng, edit tracks, longest, end, count)
  bodies =
    pairs.map(pair => plain.encode(tracks.runs(pair.own), companion_runs(tracks, pair, end), end))
  expect decoded_abreast(tracks, pairs, bodies, end) == pairs.map(pair => tracks.runs(pair.own))
}

test "a lane reads or refuses any bytes as the plain version does" (seed: u32, bytes: List<u8>) {
  var rng = random.new(seed), tracks = Tracks.new(30)
  pairs = unrelated_pairs(edit rng, edit tracks, 9, 30, 1)
  for source in [bytes, List.filled(7, u8(0xff)) + bytes] {
    for size in 0..=min(source.size, 10) {
      expected: List<Run>? = plain.decode(
        source[..size],
        pairs[0].own.first,
        companion_runs(tracks, pairs[0], 30),
        30,
      ) catch _ {
        none
      }

      expect decoded_abreast(tracks, pairs, [source[..size].list()], 30).map(runs => runs[0].list())
        == expected
    }
  }
}

test "a lane finds the number that integers do, on either side of a boundary" (seed: u32) {
  var rng = random.new(seed), ranges = Ranges {}
  for _ in 0..200 {
    total = rng.between(2, 1 << rng.between(1, 37))
    step = rng.between(1, min(total, 2 * max_count))
    range = rng.between(min_range, min_range << rng.between(1, 8))
    limit = rng.between(1, total / step)
    boundary = range / total * step * rng.between(1, limit)
    for offset in [0, boundary - 1, min(boundary, range - 1), range - 1] {
      var decoder = Decoder.new([0])
      decoder.narrow(offset, range)
      ranges.follow(0, decoder)
      found = ranges.number(0, ranges.unit(0, F64(total)), F64(step), F64(limit))
      expect whole(found) == min(offset / (range / total * step), limit)
    }
  }
}

test "a test that's far longer than the rest isn't coded abreast of them" {
  batches = batches_abreast(List.filled(lane_count + 1, 10) + [1000])
  expect batches.map(batch => batch.size) == [1, lane_count, 1]
  expect batches[0] == [lane_count + 1]
}
