// Finds the tests that are likeliest to make good companions.
//
// A test's own past predicts everything but its changes, so a good companion is one that changes in
// the same builds. The candidates are taken 512 at a time, with a bitset for each build that says
// which of them changed in it. Adding up the bitsets of one test's changes then counts what it
// shares with all 512 at once, and costs nothing for the builds in which it didn't change.
//
// Tests that have the same tail are one candidate, and ask as one. Candidates are in order of how
// often they change, and a block is passed over if those counts alone rule it out.
import masks
import parallel
import ./history { History }
import ./tracks { Tail }

const shortlist_size = 4

const block_words = 8
const block_size = 64 * block_words

// A bit for each candidate in a block.
type Row = [u64; block_words]

// A count for each candidate in a block. Row k has bit k of every count.
const count_bits = 10
type Counts = [Row; count_bits]

// Rows are added this many at a time.
const batch_size = 8

// A test with more changes than the counts can hold is compared on an even sample of them.
const max_samples = (1 << count_bits) - batch_size

// A batch of this many seekers goes through the blocks together, so that each is in the cache.
const max_seekers_at_once = 128
const min_batch_count = 32

// `place` is an unstable test's position among all of them, in order of how often they change.
data Member { index: Size, place: Size }

// The tests that have one tail.
data Candidate { tail: Tail, members: List<Member> }

// Has a row for each build in which any of its candidates changed. The rest share row 0.
type Block { rows: List<Row>, row_of_build: List<u32> }

// The unstable tests of a history, ready to be compared.
pub type Index {
  candidates: List<Candidate>,
  change_counts: List<u32>,  // For each candidate.
  extents: List<Extent>,     // For each word of candidates.
  blocks: List<Block>,
  scorer: Scorer,
}

pub fn Index.new(history: History) -> Index {
  var unstable = List.filled_by(history.tests.size, index => Size(index))
  unstable.retain(index => not history.tests[index].is_steady())
  unstable.sort_by_int(index => history.tests[index].change_count())

  var candidates = List<Candidate>(), numbers = Map<Tail, u32>()
  for place, index in unstable {
    tail = history.tests[index].tail
    number = numbers.get_or_insert(tail, u32(candidates.size))
    if number == candidates.size { candidates.push(Candidate { tail, members: [] }) }
    candidates[number].members.push(Member { index, place })
  }

  // The last blocks take longest, so they're begun first.
  var blocks = parallel.map(
    candidates.chunks(block_size).list().reversed(),
    block => Block.new(history, block),
  )
  blocks.reverse()
  Index {
    change_counts: candidates.map(candidate => candidate.tail.count),
    extents: candidates.chunks(64).map(word => Extent.of(word)),
    candidates,
    blocks,
    scorer: Scorer.new(history.builds.size),
  }
}

fn Block.new(history: History, candidates: [Candidate]) -> Block {
  var rows: List<Row> = List.filled(history.builds.size, [u64(0); block_words])
  for word, group in candidates.chunks(64).list() {
    // One word of every row is far likelier to fit in the cache.
    var column = List.filled(rows.size, u64(0))
    for lane, candidate in group {
      bit = u64(1) << lane
      for build in history.tracks.starts(candidate.tail) { column[build] |= bit }
    }

    for build, bits in column { rows[build][word] = bits }
  }

  // No test changes in the first build, so that's the empty row.
  var row_of_build = List.filled(rows.size, u32(0)), kept: u32 = 1
  for build in 1..rows.size {
    if rows[build].all(word => word == 0) { continue }
    (rows[kept], row_of_build[build]) = (rows[build], kept)
    kept += 1
  }

  rows.truncate(kept)
  rows.shrink_to_fit()
  Block { rows, row_of_build }
}

inline fn Block.row(self, build: u32) -> Row { @rows[@row_of_build[build]] }

// Asks for a tail's best matches outside one tree. If `root` is none, the tests that are
// asking have no links yet, so they share a list that's one longer, and each leaves itself out.
data Question { tail: Tail, root: Size? }

// Returns a few unstable tests for each of the `seeking`, most promising first. None of them has
// the same root as the test that's seeking.
pub fn Index.shortlists(
  self,
  history: History,
  seeking: [Size],
  roots: [Size],
) -> List<List<Size>> {
  var tree_sizes = List.filled(roots.size, 0)
  for root in roots { tree_sizes[root] += 1 }
  asked = seeking.map(index => Question {
    tail: history.tests[index].tail,
    root: if tree_sizes[roots[index]] > 1 { roots[index] } else { none },
  })

  var questions = Set.of(asked).keys()
  questions.sort_by_int(question => question.tail.count)
  at_once = (questions.size / min_batch_count).clamp(1, max_seekers_at_once)
  batches = parallel.map(questions.chunks(at_once).list(), batch => @answer(history, batch, roots))
  var answers = Map<Question, List<Size>>()
  for batch in take batches {
    for answer in take batch { answers[questions[answers.size]] = answer }
  }

  List.filled_by(seeking.size, i => {
    answer = answers.get(asked[i]) else panic("every question is answered")
    var shortlist = answer.filter(other => other != seeking[i])
    shortlist.truncate(shortlist_size)
    shortlist
  })
}

// Begins with the nearest blocks, whose matches are likeliest to rule out the others.
fn Index.answer(self, history: History, questions: [Question], roots: [Size]) -> List<List<Size>> {
  var seekers = questions.map(question => {
    Seeker.new(history.tracks.starts(question.tail), question.root)
  })

  typical = questions[questions.size / 2].tail.count
  home = @change_counts.partition_point(count => count < typical) / block_size
  for number in List.filled_by(@blocks.size, n => n).sorted_by(n => (n - home).abs()) {
    extent = Extent.of(@candidates.chunk_up_to(number, block_size))
    for edit seeker in seekers {
      if seeker.could_match(extent, seeker.change_count, @scorer) {
        seeker.consider(self, number, add_rows(@blocks[number], seeker.samples), roots)
      }
    }
  }

  seekers.map(seeker => seeker.best.map(found => found.member.index))
}

// `sampled` is how many of the seeker's samples the member shares.
data Match { member: Member, score: F64, sampled: Int }

// Which of two equal scores wins can decide a link. They're in the order that they'd be found if
// each test were its own candidate, and the blocks were taken in turn.
fn Match.is_before(self, other: Match) -> Bool {
  if @score != other.score { return @score > other.score }
  (@member.place / 64, -@sampled, @member.place)
    < (other.member.place / 64, -other.sampled, other.member.place)
}

type Seeker {
  root: Size?,
  change_count: Int,
  samples: List<u32>,  // Builds at which it changes. They're padded with 0, at which no test does.
  best: List<Match> = [],  // The highest score is first.
  to_match: F64 = F64.smallest_normal(),  // No lower score can get on the list.
  ties_end: Int = Int.max_value(),  // Nor can that very score, from this place on.
}

fn Seeker.new(changes: [u32], root: Size?) -> Seeker {
  sample_count = min(changes.size, max_samples)
  var samples = List.filled(sample_count.round_up(batch_size), u32(0))
  if changes.size <= max_samples {
    samples[..sample_count].copy_from(changes)
  } else {
    for i in 0..max_samples { samples[i] = changes[i * changes.size / max_samples] }
  }

  Seeker { root, change_count: changes.size, samples }
}

// What's known of some candidates that are side by side: the fewest and the most changes that any
// has, and the first place that any of their members has.
data Extent { fewest: Int, most: Int, first_place: Size }

fn Extent.of(candidates: [Candidate]) -> Extent {
  Extent {
    fewest: candidates[0].tail.count,
    most: candidates[candidates.size - 1].tail.count,
    first_place: candidates[0].members[0].place,
  }
}

// Says whether one of those candidates could get on the list, if it has at most `common` changes in
// common. The best case is one that has those changes and no others.
inline fn Seeker.could_match(self, extent: Extent, common: Int, scorer: Scorer) -> Bool {
  best_case = scorer.score(@change_count, common.clamp(extent.fewest, extent.most), common)
  best_case > @to_match or (best_case == @to_match and extent.first_place < @ties_end)
}

// Goes through each word's candidates, from the most shared changes down, while any could still
// make the list.
fn Seeker.consider(edit self, index: Index, block: Size, counts: Counts, roots: [Size]) {
  for word in 0..min(block_words, index.candidates.size.ceil_div(64) - block * block_words) {
    first = block * block_size + word * 64
    change_counts = index.change_counts[first..].first_items(64)
    extent = index.extents[first / 64]
    var unseen = u64.max_value() >> (64 - change_counts.size)
    while unseen != 0 {
      (lane, sampled) = largest_count(counts, word, unseen)
      common = if @change_count <= max_samples {
        sampled
      } else {
        sampled * @change_count / max_samples
      }

      if not @could_match(extent, common, index.scorer) { break }
      unseen &= ~(u64(1) << lane)
      score = index.scorer.score(@change_count, change_counts[lane], common)
      if score < @to_match { continue }
      for member in index.candidates[first + lane].members {
        if roots[member.index] != @root and not @keep(Match { member, score, sampled }) { break }
      }
    }
  }
}

// Returns false if the list is full of better matches.
fn Seeker.keep(edit self, found: Match) -> Bool {
  wanted = shortlist_size + Int(@root is none)
  at = @best.partition_point(other => other.is_before(found))
  if at >= wanted { return false }
  @best.insert(at, found)
  @best.truncate(wanted)
  if @best.size == wanted {
    last = @best[wanted - 1]
    (@to_match, @ties_end) = (last.score, (last.member.place + 1).round_up(64))
  }

  true
}

// Returns the first of the `lanes` in this word that has the largest count, and that count.
inline fn largest_count(counts: Counts, word: Int, lanes: u64) -> (Int, Int) {
  var leaders = lanes, count = 0
  for bit in reverse 0..count_bits {
    with_bit = leaders & counts[bit][word]
    leaders = if with_bit != 0 { with_bit } else { leaders }
    count = 2 * count + Int(with_bit != 0)
  }

  (masks.first_set_bit(leaders), count)
}

// Counts, for each candidate, how many of these builds have its bit set. It's a tree of carry-save
// adders (Harley-Seal), so only one carry in each batch has to ripple through the higher bits.
simd fn add_rows(block: Block, builds: [u32]) -> Counts {
  require builds.size % batch_size == 0, builds.size <= max_samples

  var counts: Counts = [[0; block_words]; count_bits]
  for at in 0..builds.size by batch_size {
    twos_a = add_two(edit counts[0], block.row(builds[at]), block.row(builds[at + 1]))
    twos_b = add_two(edit counts[0], block.row(builds[at + 2]), block.row(builds[at + 3]))
    fours_a = add_two(edit counts[1], twos_a, twos_b)
    twos_c = add_two(edit counts[0], block.row(builds[at + 4]), block.row(builds[at + 5]))
    twos_d = add_two(edit counts[0], block.row(builds[at + 6]), block.row(builds[at + 7]))
    fours_b = add_two(edit counts[1], twos_c, twos_d)
    var carry = add_two(edit counts[2], fours_a, fours_b)
    for bit in 3..count_bits { carry = add_two(edit counts[bit], carry, [0; block_words]) }
  }

  counts
}

// Adds two bits to each bit of `sum`, and returns the carries.
inline fn add_two(edit sum: Row, a: Row, b: Row) -> Row {
  var carry: Row = [0; block_words]
  for word in 0..block_words {
    odd = a[word] ^ b[word]
    carry[word] = (a[word] & b[word]) | (odd & sum[word])
    sum[word] ^= odd
  }

  carry
}

// Has n ln n for every count of builds.
type Scorer { build_count: Size, n_ln_n: List<F64> }

fn Scorer.new(build_count: Size) -> Scorer {
  n_ln_n = List.filled_by(build_count + 1, n => if n == 0 { 0.0 } else { F64(n) * F64(n).ln() })
  Scorer { build_count, n_ln_n }
}

// Returns how much one test's changes say about another's (their mutual information, in nats), or 0
// if they have no more in common than chance would give.
inline fn Scorer.score(self, own: Int, theirs: Int, estimated_common: Int) -> F64 {
  common = min(estimated_common, theirs)  // A sample can overestimate it.
  all = @build_count
  if F64(common) * F64(all) <= F64(own) * F64(theirs) { return 0.0 }
  @n_ln_n[common]
    + @n_ln_n[own - common]
    + @n_ln_n[theirs - common]
    + @n_ln_n[all - own - theirs + common]
    - @n_ln_n[own]
    - @n_ln_n[all - own]
    - @n_ln_n[theirs]
    - @n_ln_n[all - theirs]
    + @n_ln_n[all]
}
