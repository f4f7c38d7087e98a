type Index = Size where it < 7

// The plain version: a test, its companion, that one's companion, and so on.
fn chain_from(companions: [Size?], start: Size) -> List<Size> {
  var chain: List<Size> = [start]
  while companions[chain[chain.size - 1]] is some(next) { chain.push(next) }
  chain
}

test "a link is refused only if it would make a cycle" (wishes: List<(Index, Index)>) {
  var forest = Forest.new(7), model = List<Size?>.filled(7, none)
  for (index, companion) in wishes {
    if model[index] is not none { continue }
    is_allowed = not chain_from(model, companion).has(index)
    expect forest.link(index, companion) == is_allowed
    if is_allowed { model[index] = companion }
  }

  waves = forest.waves()
  expect waves.flat_map(wave => wave).sorted() == [0, 1, 2, 3, 4, 5, 6]
  for number, wave in waves {
    for index in wave {
      expect forest.roots()[index] == chain_from(model, index).last()
      if model[index] is some(next) { expect waves[..number].any(earlier => earlier.has(next)) }
    }
  }
}

test "a long chain can't be closed" {
  var forest = Forest.new(300)
  for index in 1..300 { expect forest.link(index, index - 1) }
  expect not forest.link(0, each(0, 1, 299))
}
