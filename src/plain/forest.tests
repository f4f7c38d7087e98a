// The plain version of forest.

// A link always leads to a higher rank.
pub type Forest { companions: List<Size?>, ranks: List<Int> }

pub fn Forest.new(test_count: Size) -> Forest {
  Forest { companions: List.filled(test_count, none), ranks: List.filled(test_count, 0) }
}

// Gives a test its companion, or returns false if that would make a cycle.
pub fn Forest.link(edit self, index: Size, companion: Size) -> Bool {
  require index < @companions.size, companion < @companions.size, @companions[index] is none

  // Lift the companion above the test, and then whatever the companion depends on. If that's the
  // test itself, it's lifted too, and so the companion doesn't end up above it.
  var lifted: Size = companion, floor = @ranks[index]
  while @ranks[lifted] <= floor {
    floor += 1
    @ranks[lifted] = floor
    lifted = @companions[lifted] else break
  }

  if @ranks[companion] <= @ranks[index] { return false }
  @companions[index] = companion
  true
}

// Returns all the tests in groups, where a test's companion is always in an earlier group.
pub fn Forest.waves(self) -> List<List<Size>> {
  var indexes = List.filled_by(@ranks.size, index => Size(index))
  indexes.sort_by_int(index => -@ranks[index])
  indexes.chunks_by(index => @ranks[index]).map(wave => copy wave)
}

// Returns for each test the one that its links end at. Two tests with different roots can be linked
// without making a cycle.
pub fn Forest.roots(self) -> List<Size> {
  var roots = List.filled(@ranks.size, Size(0))
  for wave in @waves() {
    for index in wave {
      roots[index] = if @companions[index] is some(next) { roots[next] } else { index }
    }
  }

  roots
}
