import random
import ./history { Outcome }
import ./plain/search as plain
import ./samples { flaky, history_of, parse, plain_of, project_log }

fn shortlists(history: History, seeking: [Size], roots: [Size]) -> List<List<Size>> {
  Index.new(history).shortlists(history, seeking, roots)
}

fn own_roots(history: History) -> List<Size> { List.filled_by(history.tests.size, i => Size(i)) }

// The plain version of a score, from each build in turn.
fn plain_score(own: [Outcome], theirs: [Outcome]) -> F64 {
  var cells = [[0.0; 2]; 2], score = 0.0
  for build in 0..own.size {
    before = max(build - 1, 0)
    cells[Int(own[build] != own[before])][Int(theirs[build] != theirs[before])] += 1.0
  }

  for a in 0..2 {
    for b in 0..2 {
      by_chance = (cells[a][0] + cells[a][1]) * (cells[0][b] + cells[1][b]) / F64(own.size)
      if a == 1 and b == 1 and cells[a][b] <= by_chance { return 0.0 }
      if cells[a][b] > 0.0 { score += cells[a][b] * (cells[a][b] / by_chance).ln() }
    }
  }

  score
}

test "a shortlist has the best scores that comparing every pair would find" (seed: u32) {
  var rng = random.new(seed)
  outcomes = List.filled_by(each(3, 70, 700), _ => flaky(edit rng, 60, rng.float() / 2.0))
  history = history_of(outcomes)
  seeking: List<Size> = [0, 1, 2]
  for index, found in shortlists(history, seeking, own_roots(history)) {
    others =
      own_roots(history).filter(other => other != index and not history.tests[other].is_steady())
    scores = others.map(other => plain_score(outcomes[index], outcomes[other]))
    best = scores.filter(score => score > 0.0).sorted_by(score => -score)
    expect found.size == min(best.size, shortlist_size)
    for place, other in found {
      expect others.has(other)
      expect (plain_score(outcomes[index], outcomes[other]) - best[place]).abs() < 1e-9
    }
  }
}

test "a sample of a very flaky test finds its twin, unless they have the same root" {
  var rng = random.new(3)
  var outcomes = List.filled_by(9, _ => flaky(edit rng, 5000, 0.4))
  outcomes.push(outcomes[0])
  history = history_of(outcomes)
  expect history.tests[0].change_count() > 2 * max_samples
  expect shortlists(history, [0], own_roots(history))[0][0] == 9
  expect not shortlists(history, [0], [9, 1, 2, 3, 4, 5, 6, 7, 8, 9])[0].has(9)
}

test "add_rows matches a plain count, up to the most samples" (seed: u32) {
  var rng = random.new(seed)
  rows: List<Row> = List.filled_by(5, _ => [rng.next(), 0, u64.max_value(), 1, 2, 3, 4, rng.next()])
  builds = List.filled_by(each(0, 8, 72, max_samples), _ => u32(rng.below(5)))
  counts = add_rows(Block { rows, row_of_build: [0, 1, 2, 3, 4] }, builds)
  word = rng.below(block_words)
  for lane in 0..64 {
    expected = builds.count(build => (rows[build][word] >> lane) & 1 == 1)
    expect largest_count(counts, word, u64(1) << lane) == (lane, expected)
  }
}

fn has_plain_shortlists(history: History, seed: u32) -> Bool {
  var rng = random.new(seed)
  seeking = own_roots(history).filter(index => not history.tests[index].is_steady())
  some_linked: List<Size> =
    own_roots(history).map(index => if rng.chance(0.5) { index } else { index % 5 })
  [own_roots(history), some_linked].all(roots => {
    shortlists(history, seeking, roots) == plain.shortlists(plain_of(history), seeking, roots)
  })
}

test "a project's shortlists are the plain version's, ties and all" (seed: u32) {
  expect has_plain_shortlists(parse(project_log(seed, 200, 60)), seed)
}

test "the shortlists are the plain version's across several blocks" {
  var rng = random.new(7)
  outcomes = List.filled_by(1200, _ => flaky(edit rng, 24, rng.float() / 2.0))
  history = history_of(outcomes + outcomes[..200])
  expect Index.new(history).blocks.size > 1
  expect has_plain_shortlists(history, 1)
}

test "the shortlists are the plain version's when changes are sampled" {
  history = parse(project_log(2, 40, 9000))
  expect history.tests.count(subject => subject.change_count() > max_samples) > 10
  expect has_plain_shortlists(history, 1)
}

test "a steady test gets the plain version's shortlist too" {
  var rng = random.new(8)
  history = history_of([0.02, 0.3, 0.3, 0.3].map(chance => flaky(edit rng, 60, chance)))
  roots = own_roots(history)
  expect history.tests[0].is_steady()
  expect shortlists(history, [0], roots) == plain.shortlists(plain_of(history), [0], roots)
}

test "the shortlists are the plain version's in a history so short that most scores tie" {
  var rng = random.new(9)
  history = history_of(List.filled_by(800, _ => List.filled_by(9, _ => Outcome.all[rng.below(5)])))
  expect Index.new(history).blocks.size > 1
  expect has_plain_shortlists(history, 1)
}
