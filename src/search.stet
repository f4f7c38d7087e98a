// Finds the tests that are likeliest to make good companions.
//
// A test's own past predicts everything but its changes, so a good companion is one that changes in
// the same builds. The candidates are taken 512 at a time, with a bitset for each build that says
// which of them changed in it. Adding up the bitsets of one test's changes then counts what it
// shares with all 512 at once, and costs nothing for the builds in which it didn't change.
import masks
import parallel
import ./history { History, Run }

const shortlist_size = 4

const block_words = 8
const block_size = 64 * block_words

// A bit for each candidate in a block.
type Row = [u64; block_words]

// A count for each candidate in a block. Row k has bit k of every count.
const count_bits = 10
type Counts = [Row; count_bits]

// Rows are added this many at a time.
const batch_size = 8

// A test with more changes than the counts can hold is compared on an even sample of them.
const max_samples = (1 << count_bits) - batch_size

data Candidate { index: Size, change_count: Int }
data Match { index: Size, score: F64 }

// A test that's looking for a companion.
type Seeker {
  root: Size,
  change_count: Int,
  sample_count: Int,
  samples: List<u32>,  // Builds at which it changes. They're padded with 0, at which no test does.
  best: List<Match> = [],  // The highest score is first.
}

// Returns a few unstable tests for each of the `seeking`, most promising first. None of them has
// the same root as the test that's seeking.
pub fn shortlists(history: History, seeking: [Size], roots: [Size]) -> List<List<Size>> {
  var candidates = List<Candidate>()
  for index, subject in history.tests {
    if not subject.is_steady() {
      candidates.push(Candidate { index, change_count: subject.change_count() })
    }
  }

  // With similar counts side by side, one bound on the score can rule out a whole word.
  candidates.sort_by_int(candidate => candidate.change_count)

  scorer = Scorer.new(history.builds.size)
  var seekers = parallel.map(seeking, index => Seeker.new(history.runs(index), roots[index]))
  var rows: List<Row> = List.filled(history.builds.size, [u64(0); block_words])
  for block in candidates.chunks(block_size) {
    rows.fill([0; block_words])
    for lane, candidate in block {
      for run in history.runs(candidate.index)[1..] {
        rows[run.start][lane / 64] |= u64(1) << (lane % 64)
      }
    }

    seekers.parallel_each((_, edit seeker) => {
      seeker.consider(block, add_rows(rows, seeker.samples), roots, scorer)
    })
  }

  seekers.map(seeker => seeker.best.map(found => found.index))
}

fn Seeker.new(runs: [Run], root: Size) -> Seeker {
  change_count = runs.size - 1
  sample_count = min(change_count, max_samples)
  var samples = List.filled_by(sample_count, i => runs[1 + i * change_count / sample_count].start)
  samples.grow_to(sample_count.round_up(batch_size), 0)
  Seeker { root, change_count, sample_count, samples }
}

// Goes through each word's candidates, from the most shared changes down, while any could still
// make the shortlist.
fn Seeker.consider(edit self, block: [Candidate], counts: Counts, roots: [Size], scorer: Scorer) {
  for word in 0..block.size.ceil_div(64) {
    candidates = block[64 * word..min(64 * word + 64, block.size)]
    fewest = candidates[0].change_count
    most = candidates[candidates.size - 1].change_count
    var unseen = u64.max_value() >> (64 - candidates.size)
    while unseen != 0 {
      (lane, sampled) = largest_count(counts, word, unseen)
      common = if @sample_count == @change_count {
        sampled
      } else {
        sampled * @change_count / @sample_count
      }

      to_beat = @best.get(shortlist_size - 1)?.score else 0.0

      // The best case is a candidate that has those changes and no others.
      if scorer.score(@change_count, common.clamp(fewest, most), common) <= to_beat { break }

      unseen &= ~(u64(1) << lane)
      candidate = candidates[lane]
      score = scorer.score(@change_count, candidate.change_count, common)
      if score > to_beat and roots[candidate.index] != @root {
        @best.insert(@best.partition_point(found => found.score >= score), Match {
          index: candidate.index,
          score,
        })

        @best.truncate(shortlist_size)
      }
    }
  }
}

// Returns the first of the `lanes` in this word that has the largest count, and that count.
inline fn largest_count(counts: Counts, word: Int, lanes: u64) -> (Int, Int) {
  var leaders = lanes, count = 0
  for bit in reverse 0..count_bits {
    with_bit = leaders & counts[bit][word]
    leaders = if with_bit != 0 { with_bit } else { leaders }
    count = 2 * count + Int(with_bit != 0)
  }

  (masks.first_set_bit(leaders), count)
}

// Counts, for each candidate, how many of these builds have its bit set. It's a tree of carry-save
// adders (Harley-Seal), so only one carry in each batch has to ripple through the higher bits.
simd fn add_rows(rows: [Row], builds: [u32]) -> Counts {
  require builds.size % batch_size == 0, builds.size <= max_samples

  var counts: Counts = [[0; block_words]; count_bits]
  for at in 0..builds.size by batch_size {
    twos_a = add_two(edit counts[0], rows[builds[at]], rows[builds[at + 1]])
    twos_b = add_two(edit counts[0], rows[builds[at + 2]], rows[builds[at + 3]])
    fours_a = add_two(edit counts[1], twos_a, twos_b)
    twos_c = add_two(edit counts[0], rows[builds[at + 4]], rows[builds[at + 5]])
    twos_d = add_two(edit counts[0], rows[builds[at + 6]], rows[builds[at + 7]])
    fours_b = add_two(edit counts[1], twos_c, twos_d)
    var carry = add_two(edit counts[2], fours_a, fours_b)
    for bit in 3..count_bits { carry = add_two(edit counts[bit], carry, [0; block_words]) }
  }

  counts
}

// Adds two bits to each bit of `sum`, and returns the carries.
inline fn add_two(edit sum: Row, a: Row, b: Row) -> Row {
  var carry: Row = [0; block_words]
  for word in 0..block_words {
    odd = a[word] ^ b[word]
    carry[word] = (a[word] & b[word]) | (odd & sum[word])
    sum[word] ^= odd
  }

  carry
}

// Has n ln n for every count of builds.
type Scorer { build_count: Size, n_ln_n: List<F64> }

fn Scorer.new(build_count: Size) -> Scorer {
  n_ln_n = List.filled_by(build_count + 1, n => if n == 0 { 0.0 } else { F64(n) * F64(n).ln() })
  Scorer { build_count, n_ln_n }
}

// Returns how much one test's changes say about another's (their mutual information, in nats), or 0
// if they have no more in common than chance would give.
inline fn Scorer.score(self, own: Int, theirs: Int, estimated_common: Int) -> F64 {
  common = min(estimated_common, theirs)  // A sample can overestimate it.
  all = @build_count
  if F64(common) * F64(all) <= F64(own) * F64(theirs) { return 0.0 }
  @n_ln_n[common]
    + @n_ln_n[own - common]
    + @n_ln_n[theirs - common]
    + @n_ln_n[all - own - theirs + common]
    - @n_ln_n[own]
    - @n_ln_n[all - own]
    - @n_ln_n[theirs]
    - @n_ln_n[all - theirs]
    + @n_ln_n[all]
}
