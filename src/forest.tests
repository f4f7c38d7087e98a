type Index = Size where it < 7

// The plain version: a test, its companion, that one's companion, and so on.
fn chain_from(companions: [Size?], start: Size) -> List<Size> {
  var chain: List<Size> = [start]
  while companions[chain[chain.size - 1]] is some(next) { chain.push(next) }
  chain
}

test "links are refused only if they make a cycle" (wishes: List<(Index, Index)>) {
  var model = List<Size?>.filled(7, none)
  for (index, companion) in wishes {
    if model[index] is not none { continue }
    is_allowed = not chain_from(model, companion).has(index)
    var links = copy model
    links[index] = companion
    expect (Forest.of(links) is not none) == is_allowed
    cycle = if is_allowed { List<Size>() } else { chain_from(model, companion) }
    for other, height in heights_of(links) { expect (height is none) == cycle.has(other) }
    if is_allowed { model[index] = companion }
  }

  forest = Forest.of(model) else panic("the model has no cycle")
  for index, root in forest.roots() { expect root == chain_from(model, index).last() }
}

test "a long chain can't be closed" {
  var links: List<Size?> = List.filled_by(300, index => Size.of(index - 1))
  expect Forest.of(links) is not none
  links[0] = each(0, 1, 299)
  expect Forest.of(links) is none
}
