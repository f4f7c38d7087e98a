// Codes many tests beside their companions, without doing the same work twice.
import parallel
import ./history { History, Run }
import ./outcome_model
import ./tracks { Test }

// All that decides the bytes of a test that's coded beside a companion.
pub data Pair { own: Test, companion: Test }

// What a companion did before the test began makes no difference. It's left out where that's quick
// to do, so that the older tests of a suite all make the same pair.
pub fn Pair.of(history: History, own: Test, companion: Test) -> Pair {
  if companion.first.start > own.first.start { return Pair { own, companion } }
  if companion.tail.track == own.tail.track and companion.tail.count > own.tail.count {
    before = history.tracks.run_before(own.tail)
    if before.start <= own.first.start {
      return Pair { own, companion: Test { first: Run { ..before, start: 0 }, tail: own.tail } }
    }
  }

  Pair { own, companion: Test { ..companion, first: Run { ..companion.first, start: 0 } } }
}

// Returns the bytes of each pair.
pub fn encode_all(history: History, pairs: [Pair]) -> List<List<u8>> {
  parallel.map(pairs, pair => {
    (own, companion) = (history.tracks.reader(pair.own), history.tracks.reader(pair.companion))
    outcome_model.encode(own, companion, history.build_count())
  })
}

// Gives each different item a number, from 0 up.
pub type Numbering<T: Key + Copy> { numbers: Map<T, u32> = Map() }

pub fn Numbering.new<T: Key + Copy>() -> Numbering<T> { Numbering {} }

pub fn Numbering.number(edit self, take item: T) -> u32 {
  next = u32(@numbers.size)
  @numbers.get_or_insert(item, next)
}

pub fn Numbering.items(self) -> List<T> { @numbers.keys() }
