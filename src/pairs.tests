import ./plain/outcome_model as plain
import ./samples { parse, project_log }

test "every pair of a project's tests is coded as the plain version codes it" (seed: u32) {
  history = parse(project_log(seed, 16, 120))
  var pairs = List<Pair>(), expected = List<List<u8>>()
  for index, own in history.tests {
    for other, companion in history.tests {
      pairs.push(Pair.of(history, own, companion))
      expected.push(plain.encode(history.runs(index), history.runs(other), history.build_count()))
    }
  }

  expect encode_all(history, pairs) == expected
}

test "the older tests of a suite make one pair with a newer one" {
  history = parse("test a\nbuild 1 F\ntest b\nbuild 2 PP\ntest c\nbuild 3 PPP\nbuild 4 TTT\n")
  [a, b, c] = history.tests[..] else panic("there are three")
  expect Pair.of(history, c, a) == Pair.of(history, c, b)
}
