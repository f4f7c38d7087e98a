import random
import ./history { max_builds }
import ./samples { flaky, runs_of }

fn is_restored(runs: [Run], companion: [Run], build_count: u32) -> Bool {
  decode(encode(runs, companion, build_count), runs[0], companion, build_count) == runs
}

data Spell { outcome: Outcome, extra_builds: u8 }

fn outcomes_of(spells: [Spell]) -> List<Outcome> {
  spells.flat_map(spell => List.filled(Int(spell.extra_builds) + 1, spell.outcome))
}

test "outcomes are restored, whether the companion is older, younger or missing" (
  first: Spell,
  later: List<Spell>,
  other: List<Spell>,
) {
  (own, theirs) = (outcomes_of([first] + later), outcomes_of(other))
  build_count = max(own.size, theirs.size)
  runs = runs_of(own, build_count - own.size)
  expect is_restored(runs, runs_of(theirs, build_count - theirs.size), u32(build_count))
}

test "every short history is restored, beside every companion" {
  for digits in 0..outcome_count.pow(5) {
    outcomes = List.filled_by(5, i => Outcome.all[digits / outcome_count.pow(i) % outcome_count])
    expect is_restored(runs_of(outcomes[..3]), runs_of(outcomes[3..], 1), 3)
  }
}

test "the longest history is restored" {
  runs = [
    Run { start: 0, outcome: :passed },
    Run { start: max_builds - 2, outcome: :timed_out },
    Run { start: max_builds - 1, outcome: :skipped },
  ]

  expect is_restored(runs, [], max_builds) and is_restored(runs, runs, max_builds)
}

// The plain version: what the outcomes would cost one build at a time, if the rate of failure
// beside each of the companion's outcomes were known in advance.
fn ideal_bytes(own: [Outcome], theirs: [Outcome]) -> F64 {
  var pairs = Map<(Outcome, Outcome), Int>(), singles = Map<Outcome, Int>(), bits = 0.0
  for i, outcome in own {
    pairs.increment((outcome, theirs[i]))
    singles.increment(theirs[i])
  }

  for (_, their_outcome), count in pairs {
    bits += F64(count) * (F64(singles[their_outcome]) / F64(count)).log2()
  }

  bits / 8.0
}

test "a flaky test costs little more than its entropy, alone or beside a companion" {
  chance = each(0.005, 0.05, 0.5)
  var rng = random.new(1)
  theirs = flaky(edit rng, 20_000, chance)
  own = theirs.map(outcome => if rng.chance(0.2) { Outcome.passed } else { outcome })
  alone = encode(runs_of(own), [], 20_000)
  linked = encode(runs_of(own), runs_of(theirs), 20_000)
  expect F64(alone.size) < 1.03 * ideal_bytes(own, List.filled(20_000, Outcome.absent)) + 10.0
  expect F64(linked.size) < 1.03 * ideal_bytes(own, theirs) + 20.0
  expect is_restored(runs_of(own), runs_of(theirs), 20_000)
}

test "a test that copies its companion, or does the opposite, is nearly free" {
  var rng = random.new(2)
  theirs = flaky(edit rng, 20_000, 0.05)
  opposite = theirs.map(outcome => if outcome == :passed { Outcome.timed_out } else { :skipped })
  expect encode(runs_of(each(theirs, opposite)), runs_of(theirs), 20_000).size <= 12
}
