import random
import ./history { Outcome }
import ./samples { bytes_of, flaky, history_of }

fn companions_of(outcomes: [List<Outcome>]) -> List<Size?> {
  choose_records(history_of(outcomes)).map(draft => draft.method.companion())
}

fn with_failures_of(outcomes: [Outcome], other: [Outcome]) -> List<Outcome> {
  List.filled_by(outcomes.size, i => if other[i] == :failed { Outcome.failed } else { outcomes[i] })
}

test "tests that fail independently aren't linked" {
  var rng = random.new(4)
  expect companions_of(List.filled_by(12, _ => flaky(edit rng, 2000, 0.1)))
    .all(link => link is none)
}

test "of two tests that want each other, only one is linked" {
  var rng = random.new(5)
  twin = flaky(edit rng, 500, 0.1)
  expect companions_of([twin, flaky(edit rng, 500, 0.1), twin]) == [some(2), none, none]
}

test "steady tests aren't linked, however alike they are" {
  steady: List<Outcome> = [:passed, :failed, :passed, :failed, :passed]
  expect companions_of([steady, steady]) == [none, none]
}

test "a family's root looks outside the family, once its own choice would make a cycle" {
  var rng = random.new(6)
  outages = flaky(edit rng, 2000, 0.05)
  family = with_failures_of(flaky(edit rng, 2000, 0.05), outages)
  links = companions_of(List.filled(8, family) + List.filled(8, outages))
  expect links.count(link => link is none) == 1
}

test "a link that saves no more than it takes is left out" (seed: u32) {
  // In histories this short, the saving is often within a byte or two of the link's size.
  var rng = random.new(seed)
  common = flaky(edit rng, 40, 0.2)
  history = history_of(List.filled_by(4, _ => with_failures_of(flaky(edit rng, 40, 0.05), common)))
  for index, draft in choose_records(history) {
    if draft.method is :linked(_) {
      expect bytes_of(draft).size < bytes_of(record.alone(history, history.tests[index])).size
    }
  }
}
