import ./samples { parse, small_log }

fn sample() -> Archive {
  costs = [
    Cost { method: :coded, size: 40, change_count: 3 },
    Cost { method: :linked(2), size: 1200, change_count: 1 },
    Cost { method: :runs, size: 40, change_count: 1 },
    Cost { method: :runs, size: 1, change_count: 0 },
  ]

  Archive { history: parse(small_log), costs, size: 1300 }
}

test "the costliest tests come first, and ties are in the order added" {
  // A test has no outcomes from before it was added, so there are 4 + 4 + 2 + 0.
  expect describe(sample(), 3) == """
    10 outcomes of 4 tests in 5 builds take 1,300 bytes.

    bytes  tests  stored
       41      2  steady, as runs
       40      1  coded from their own past
    1,200      1  coded with a companion
       19         names, first outcomes and framing

    bytes  changes  test          companion
    1,200        1  net/tcp       ui/café menu
       40        3  net/dns       -
       40        1  ui/café menu  -

    """
}

test "the list may be empty, or ask for more tests than there are" {
  expect not describe(sample(), 0).contains("changes")
  expect describe(sample(), 99).lines().size == describe(sample(), 3).lines().size + 1
}

test "a name can't send escapes to the terminal" {
  history = parse("test a\u{1b}[2J\n")
  file = Archive { history, costs: [Cost { method: :runs, size: 1, change_count: 0 }], size: 20 }
  expect not describe(file, 1).contains("\u{1b}")
}
