// The companion links. A test is decoded after its companion, so a cycle would lose all its tests.

// Tests are known by their positions in the history. A link always leads to a higher rank.
pub type Forest { pub readonly companions: List<Size?>, pub readonly ranks: List<Int> }
  claim @ranks.size == @companions.size
  claim every index in 0..@companions.size { leads_up(@companions, @ranks, index) }

spec fn leads_up(companions: [Size?], ranks: [Int], index: Int) -> Bool {
  require 0 <= index < companions.size, ranks.size == companions.size

  if companions[index] is some(next) {
    next < ranks.size and ranks[next] > ranks[index]
  } else {
    true
  }
}

pub fn Forest.new(test_count: Size) -> Forest {
  claim result.companions.size == test_count
  claim every companion in result.companions { companion is none }

  Forest { companions: List.filled(test_count, none), ranks: List.filled(test_count, 0) }
}

// Gives a test its companion, or returns false if that would make a cycle.
pub fn Forest.link(edit self, index: Size, companion: Size) -> Bool {
  require index < @companions.size, companion < @companions.size, @companions[index] is none

  claim @companions
    == if result { (old @companions).with_item_at(index, companion) } else { old @companions }

  // Lift the companion above the test, and then whatever the companion depends on. If that's the
  // test itself, it's lifted too, and so the companion doesn't end up above it.
  var lifted: Size = companion, floor = @ranks[index]
  while @ranks[lifted] <= floor {
    invariant every other in 0..@companions.size {
      leads_up(@companions, @ranks, other)
        or (@companions[other] == lifted and @ranks[other] <= floor)
    }

    floor += 1
    @ranks[lifted] = floor
    lifted = @companions[lifted] else break
  }

  if @ranks[companion] <= @ranks[index] { return false }
  @companions[index] = companion
  true
}

// Returns all the tests in groups, where a test's companion is always in an earlier group.
pub fn Forest.waves(self) -> List<List<Size>> {
  var indexes = List.filled_by(@ranks.size, index => Size(index))
  indexes.sort_by_int(index => -@ranks[index])
  indexes.chunks_by(index => @ranks[index]).map(wave => copy wave)
}

// Returns for each test the one that its links end at. Two tests with different roots can be linked
// without making a cycle.
pub fn Forest.roots(self) -> List<Size> {
  var roots = List.filled(@ranks.size, Size(0))
  for wave in @waves() {
    for index in wave {
      roots[index] = if @companions[index] is some(next) { roots[next] } else { index }
    }
  }

  roots
}

// Each test on the path has the next as its companion.
spec fn is_path(companions: [Size?], path: [Size]) -> Bool {
  (every index in path { index < companions.size })
    and every step in 1..path.size { companions[path[step - 1]] == path[step] }
}

// Following links, any number of times, never leads back to the test that it began at, since the
// rank rises at each one.
pub proof fn has_no_cycle(forest: Forest, path: [Size]) {
  require path.size >= 2, is_path(forest.companions, path)

  claim path[path.size - 1] != path[0]
}
