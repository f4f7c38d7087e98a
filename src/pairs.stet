// Codes many tests beside their companions, without doing the same work twice.
import parallel
import ./history { History, Run }
import ./outcome_model { lane_count }
import ./tracks { Tail, Test }

// All that decides the bytes of a test that's coded beside a companion.
pub data Pair { own: Test, companion: Test }

// What a companion did before the test began makes no difference. It's left out where that's quick
// to do, so that the older tests of a suite all make the same pair.
pub fn Pair.of(history: History, own: Test, companion: Test) -> Pair {
  if companion.first.start > own.first.start { return Pair { own, companion } }
  if companion.tail.track == own.tail.track and companion.tail.count > own.tail.count {
    before = history.tracks.run_before(own.tail)
    if before.start <= own.first.start {
      return Pair { own, companion: Test { first: Run { ..before, start: 0 }, tail: own.tail } }
    }
  }

  Pair { own, companion: Test { ..companion, first: Run { ..companion.first, start: 0 } } }
}

// Has a companion that doesn't exist until the history is over, which is the same as having none.
pub fn Pair.alone(own: Test, build_count: u32) -> Pair {
  first = Run { start: build_count, outcome: :absent }
  Pair { own, companion: Test { first, tail: Tail.empty(build_count) } }
}

// Once this tail has started, the pair is like any other that's on the same tracks.
pub fn Pair.later_tail(self) -> Tail {
  is_alone = @companion.first.start == @companion.tail.start
  if is_alone or @own.tail.start >= @companion.tail.start { @own.tail } else { @companion.tail }
}

// Lockstep pays for this many pairs or more, if each has this many runs in common.
const min_lanes = 10
const min_common_runs = 16

// The test's track and its companion's, or none if the pair is too short for lockstep.
fn Pair.tracks(self) -> (u32, u32)? {
  if @later_tail().count < min_common_runs {
    none
  } else {
    (@own.tail.track, @companion.tail.track)
  }
}

// Returns the bytes of each pair.
pub fn encode_all(history: History, pairs: [Pair]) -> List<List<u8>> {
  batches = batches_of(pairs, history.build_count())
  coded = parallel.map(batches, batch => encode_batch(history, pairs, batch))
  var bodies = List.filled(pairs.size, List<u8>())
  for number, batch in take coded {
    for at, body in take batch { bodies[batches[number].positions[at]] = body }
  }

  bodies
}

// Some pairs that are coded together.
data Batch { positions: List<Int>, is_lockstep: Bool }

fn batches_of(pairs: [Pair], end: u32) -> List<Batch> {
  var groups = Map<(u32, u32), List<Int>>(), unrelated = List<Int>(), batches = List<Batch>()
  for i, pair in pairs {
    if pair.tracks() is some(key) {
      groups.get_or_insert(key, []).push(i)
    } else {
      unrelated.push(i)
    }
  }

  for _, edit group in groups {
    group.sort_by_int(i => pairs[i].later_tail().start)
    for batch in group.chunks(lane_count) {
      if batch.size < min_lanes {
        unrelated.extend(batch)
      } else {
        batches.push(Batch { positions: batch.list(), is_lockstep: true })
      }
    }
  }

  abreast = outcome_model.batches_abreast(unrelated.map(i => pairs[i].work(end)))
  abreast.map(batch => Batch { positions: batch.map(at => unrelated[at]), is_lockstep: false })
    + batches
}

// About how many stretches it has.
fn Pair.work(self, end: u32) -> Int {
  2 * Int(@own.tail.count) + @companion.tail.count_after(@own.first.start, end)
}

fn encode_batch(history: History, pairs: [Pair], batch: Batch) -> List<List<u8>> {
  (tracks, end, chosen) =
    (history.tracks, history.build_count(), batch.positions.map(i => pairs[i]))
  if batch.is_lockstep { return outcome_model.encode_in_lockstep(tracks, chosen, end) }
  if chosen.size > 1 { return outcome_model.encode_abreast(tracks, chosen, end) }
  [outcome_model.encode(tracks.reader(chosen[0].own), tracks.reader(chosen[0].companion), end)]
}

// Gives each different item a number, from 0 up.
pub type Numbering<T: Key + Copy> { numbers: Map<T, u32> = Map() }

pub fn Numbering.new<T: Key + Copy>() -> Numbering<T> { Numbering {} }

pub fn Numbering.number(edit self, take item: T) -> u32 {
  next = u32(@numbers.size)
  @numbers.get_or_insert(item, next)
}

pub fn Numbering.items(self) -> List<T> { @numbers.keys() }
