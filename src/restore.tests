import random
import ./history { Outcome }
import ./plain/outcome_model as plain_model
import ./range_coder
import ./samples { flaky, history_of_runs, runs_of }

const build_count = 2 * min_guessed_runs + 300

// A suite whose tests begin at different builds. Some of them stray from it, once each.
fn suite(edit rng: random.Rng, stray_chance: F64) -> List<List<Run>> {
  usual = flaky(edit rng, build_count, 0.5)
  List.filled_by(24, index => {
    var outcomes = copy usual
    if rng.chance(stray_chance) { outcomes[rng.below(build_count)] = :timed_out }
    start = index / 3 * 5
    runs_of(outcomes[start..], start)
  })
}

// Each test links to one a little before it in this order, so there are long chains.
fn links_in(edit rng: random.Rng, order: [Size]) -> List<Size?> {
  var links = List<Size?>.filled(order.size, none)
  for at in 1..order.size { links[order[at]] = order[max(at - 1 - rng.below(3), 0)] }
  links
}

fn bodies_of(runs: [List<Run>], links: [Size?]) -> List<List<u8>> {
  List.filled_by(runs.size, index => {
    companion = if links[index] is some(other) { runs[other] } else { List<Run>() }
    plain_model.encode(runs[index], companion, build_count)
  })
}

// What's known of a file before its records are decoded.
fn undecoded(
  runs: [List<Run>],
  links: [Size?],
  bodies: [List<u8>],
) -> (History, List<Record>, Forest) {
  from bodies

  records = List.filled_by(runs.size, index => Record {
    method: if links[index] is some(other) { :linked(other) } else { :coded },
    body: bodies[index],
  })

  forest = Forest.of(links.list()) else panic("the links have no cycle")
  (history_of_runs(runs.map(own => own[..1].list()), build_count), records, forest)
}

fn restored(runs: [List<Run>], links: [Size?], bodies: [List<u8>]) -> List<List<Run>> {
  var (history, records, forest) = undecoded(runs, links, bodies)
  _ = restore(edit history, records, forest, :runs)
  List.filled_by(runs.size, index => history.runs(index))
}

fn attempts_to_restore(runs: [List<Run>], links: [Size?], bodies: [List<u8>]) -> Int {
  var (history, records, forest) = undecoded(runs, links, bodies)
  restore_in_rounds(edit history, records, forest).attempt_count
}

test "a suite is restored, however many of the guesses are wrong" (seed: u32) {
  var rng = random.new(seed)
  runs = suite(edit rng, each(0.0, 0.15, 1.0))
  var order = List.filled_by(runs.size, index => Size(index))
  if seed % 2 == 1 { rng.shuffle(edit order) }
  links = links_in(edit rng, order)
  expect restored(runs, links, bodies_of(runs, links)) == runs
}

test "a record that looks like a follower's, with a byte too many, is refused" {
  var rng = random.new(1)
  runs = suite(edit rng, 0.0)
  links = links_in(edit rng, List.filled_by(runs.size, index => Size(index)))
  var bodies = bodies_of(runs, links)
  bodies[each(1, 10, 23)].push(0)
  expect restored(runs, links, bodies) fails range_coder.BadStream {}
}

test "a chain that takes several rounds is restored, with a wrong guess at every other link" {
  var rng = random.new(2), outcomes = flaky(edit rng, build_count, 0.5)
  runs = List.filled_by(2 * steps_per_round + 9, index => {
    if index % 2 == 0 { outcomes[rng.below(build_count)] = :timed_out }
    if index % 6 == 0 { outcomes = flaky(edit rng, build_count, 0.5) }
    runs_of(outcomes[index..], index)
  })

  links: List<Size?> = List.filled_by(runs.size, index => Size.of(index - 1))
  expect restored(runs, links, bodies_of(runs, links)) == runs
}

test "tests that were added in builds that left out their suite take one attempt each" {
  var rng = random.new(3)
  usual = flaky(edit rng, build_count, 0.5)
    .map(outcome => if outcome == :failed { Outcome.absent } else { outcome })

  var starts = List.filled_by(build_count - 1, build => build)
  starts.retain(build => usual[build] == :absent and usual[build + 1] == :passed)
  runs = starts[..20].map(start => runs_of([Outcome.passed] + usual[start + 1..], start))
  links: List<Size?> = List.filled_by(runs.size, index => Size.of(index - 1))
  bodies = bodies_of(runs, links)
  expect restored(runs, links, bodies) == runs
  expect attempts_to_restore(runs, links, bodies) == runs.size
}

test "the work of restoring grows only with the number of tests, whatever they do" (seed: u32) {
  var rng = random.new(seed)
  usual = flaky(edit rng, build_count, 0.5)
  (first_chance, stray_chance) = each((1.0, 0.0), (0.5, 0.1), (0.0, 0.5))
  runs = List.filled_by(64, index => {
    var outcomes = copy usual[index..]
    if rng.chance(first_chance) { outcomes[0] = Outcome.all[rng.below(2 + seed % 4)] }
    if rng.chance(stray_chance) {
      outcomes[rng.below(outcomes.size)] = Outcome.all[rng.below(5)]
    }

    runs_of(outcomes, index)
  })

  links: List<Size?> = if seed % 3 == 2 {
    links_in(edit rng, List.filled_by(runs.size, index => Size(index)))
  } else {
    List.filled_by(runs.size, index => Size.of(index - 1))
  }

  bodies = bodies_of(runs, links)
  expect restored(runs, links, bodies) == runs
  expect attempts_to_restore(runs, links, bodies) <= 5 * runs.size
}
