// The companion links. A test is decoded after its companion, so a cycle would lose all its tests.

// Tests are known by their positions in the history. A link always leads to a higher rank.
pub type Forest { pub readonly companions: List<Size?>, pub readonly ranks: List<Int> }
  claim @ranks.size == @companions.size
  claim every index in 0..@companions.size { leads_up(@companions, @ranks, index) }

spec fn leads_up(companions: [Size?], ranks: [Int], index: Int) -> Bool {
  require 0 <= index < companions.size, ranks.size == companions.size

  if companions[index] is some(next) {
    next < ranks.size and ranks[next] > ranks[index]
  } else {
    true
  }
}

// Returns none if a companion doesn't exist, or if the links have a cycle.
pub fn Forest.of(take companions: List<Size?>) -> Forest? {
  claim if result is some(forest) { forest.companions == companions }

  if companions.any(link => link is some(next) and next >= companions.size) { return none }
  heights = heights_of(companions)
  ranks = List.filled_by(companions.size, index => heights[index] else 0)

  // The heights are only a proposal, and this is what shows that there's no cycle.
  for index in 0..companions.size {
    next = companions[index] else continue
    if next >= ranks.size or ranks[next] <= ranks[index] { return none }
  }

  Forest { companions, ranks }
}

// Returns for each test the most links that lead to it in a row, or none if it's on a cycle.
pub fn heights_of(companions: [Size?]) -> List<Int?> {
  var waiting = List.filled(companions.size, 0), heights = List<Int?>.filled(companions.size, none)
  for link in companions {
    if link is some(next) { waiting[next] += 1 }
  }

  // Take away the tests that nobody links to, a layer at a time. Only the cycles are left.
  var layer = List.filled_by(companions.size, index => Size(index)), height = 0
  layer.retain(index => waiting[index] == 0)
  while not layer.is_empty() {
    for index in layer.take() {
      heights[index] = height
      next = companions[index] else continue
      waiting[next] -= 1
      if waiting[next] == 0 { layer.push(next) }
    }

    height += 1
  }

  heights
}

// Returns for each test the one that its links end at. Two tests with different roots can be linked
// without making a cycle.
pub fn Forest.roots(self) -> List<Size> {
  var roots = List.filled(@ranks.size, Size(0))
  var indexes = List.filled_by(@ranks.size, index => Size(index))
  indexes.sort_by_int(index => -@ranks[index])
  for index in indexes {
    roots[index] = if @companions[index] is some(next) { roots[next] } else { index }
  }

  roots
}

// Each test on the path has the next as its companion.
pub spec fn is_path(companions: [Size?], path: [Size]) -> Bool {
  (every index in path { index < companions.size })
    and every step in 1..path.size { companions[path[step - 1]] == path[step] }
}

// Following links, any number of times, never leads back to the test that it began at, since the
// rank rises at each one.
pub proof fn has_no_cycle(forest: Forest, path: [Size]) {
  require path.size >= 2, is_path(forest.companions, path)

  claim path[path.size - 1] != path[0]
}
