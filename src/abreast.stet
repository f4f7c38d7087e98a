// Codes up to 32 unrelated tests at once, each in a lane of a vector.
//
// Model.code_run spends most of its time on branches that can't be predicted, and this has none. In
// one step, every lane codes a stretch, and then an outcome if it has changed. Unlike in lockstep,
// each is at its own build, so it looks up its own context and reads its own tracks. A lane with
// nothing to code gets a symbol that's certain, which changes nothing.
part of outcome_model

// Takes an estimate of each test's work, and returns their positions in batches, the longest first.
// A test is left by itself if the other lanes beside it would be idle most of the time.
pub fn batches_abreast(work: [Int]) -> List<List<Int>> {
  var order = List.filled_by(work.size, i => i), batches = List<List<Int>>(), at: Size = 0
  order.sort_by_int(i => -work[i])
  while at < order.size {
    batch = order[at..].first_items(lane_count)
    size = if batch.sum(i => work[i]) > lane_count / 2 * work[batch[0]] { batch.size } else { 1 }
    batches.push(batch[..size].list())
    at += size
  }

  batches
}

// The same as `encode` for each pair. It takes as long as the one that has the most runs.
pub fn encode_abreast(tracks: Tracks, pairs: [Pair], build_count: u32) -> List<List<u8>> {
  require pairs.size <= lane_count

  var models = Box.of(Models.new(build_count)), own = Cursors.new(build_count)
  for lane, pair in pairs {
    models.begin(lane, pair.own.first, tracks.reader(pair.companion))
    own.begin(lane, tracks.tail_reader(pair.own.tail))
  }

  var ranges = Ranges {}, encoders = pairs.map(_ => Encoder.new())
  write_abreast(edit models, edit own, edit ranges, edit encoders)
  List.filled_by(pairs.size, lane => {
    ranges.flush(lane, edit encoders)
    replace(edit encoders[lane], Encoder.new()).finish()
  })
}

simd fn write_abreast(
  edit models: Models,
  edit own: Cursors,
  edit ranges: Ranges,
  edit encoders: [Encoder],
) {
  simd512.enable()
  simd.enable_gathers()
  var step = Step {}
  while not models.is_done() {
    models.plan(edit step)
    own.load()
    for k in 0..lane_count {
      step.quiet[k] = smaller(own.start[k] - models.build[k], step.length[k])
    }

    step.put_stretches(edit ranges)
    for k in 0..lane_count { step.outcome[k] = own.outcome(k) }
    for k in 0..lane_count { own.advance_if(k, step.is_change(k)) }
    models.learn(step)
    ranges.widen(edit encoders)
    step.put_outcomes(edit ranges)
    ranges.widen(edit encoders)
  }
}

// Own and State, as unsigned numbers, which make better vector code.
type LaneOwn = u64 where it < outcome_count
type LaneState = u64 where it <= no_companion

type LaneShares = u64 where it < 1 << (share_bits * outcome_count)

// A Reader for each lane. Its run begins at the build `start`, and at the position `at` in `bytes`.
// `word` has the eight bytes from there.
type Cursors { start: Row, at: Words, word: Words, bytes: List<u8> }

fn Cursors.new(end: u32) -> Cursors {
  Cursors {
    start: [F64(end); lane_count],
    at: [0; lane_count],
    word: [0; lane_count],
    bytes: List.filled(8, u8(0)),
  }
}

fn Cursors.begin(edit self, lane: Int, reader: Reader) {
  (@start[lane], @at[lane]) = (F64(reader.start), u64(@bytes.size))
  reader.put_remaining(edit @bytes)
  @bytes.put_le64(0)
}

inline fn Cursors.load(edit self) {
  for k in 0..lane_count { @word[k] = @bytes.load_le64(Int(@at[k])) }
}

inline fn Cursors.outcome(self, k: Int) -> LaneOwn { tracks.first_outcome(@word[k]) }

// It has to `load` again before it's next used.
inline fn Cursors.advance_if(edit self, k: Int, is_due: Bool) {
  (length, size) = tracks.first_length(@word[k])
  (start, at) = (@start[k] + float(length), @at[k] + size)
  @start[k] = if is_due { start } else { @start[k] }
  @at[k] = if is_due { at } else { @at[k] }
}

// The context of each lane's next stretch, what's been learned there, and the stretch itself. The
// coder then fills in how many of its builds are `quiet`, and if not all are, the new `outcome`.
type Step {
  tally_at: [TallyAt; lane_count] = [0; lane_count],
  shares_at: [SharesAt; lane_count] = [0; lane_count],
  changes: Row = [0.0; lane_count],
  repeats: Row = [0.0; lane_count],
  shares: [LaneShares; lane_count] = [0; lane_count],
  length: Row = [0.0; lane_count],
  total: Row = [0.0; lane_count],
  quiet: Row = [0.0; lane_count],
  outcome: [LaneOwn; lane_count] = [0; lane_count],
}

inline fn Step.is_change(self, k: Int) -> Bool { @quiet[k] < @length[k] }

// Returns the symbol's start and size.
inline fn Step.stretch_symbol(self, k: Int) -> (F64, F64) {
  share = 2.0 * @changes[k]
  start = @quiet[k] * share
  rest = @total[k] - start
  (start, if @is_change(k) { share } else { rest })
}

inline fn Step.put_stretches(self, edit ranges: Ranges) {
  for k in 0..lane_count {
    (start, size) = @stretch_symbol(k)
    ranges.put(k, start, size, @total[k])
  }
}

// Where the new outcome's count is in the shares. Without a change, any place will do.
inline fn Step.shift(self, k: Int) -> Int { share_bits * Int(@outcome[k]) }

// The same as multiplying by `one_of_each`, which is slow in a vector.
inline fn running_sums(counts: u64) -> u64 {
  twos = counts +% (counts <<% share_bits)
  twos +% (twos <<% (2 * share_bits)) +% (counts <<% (4 * share_bits))
}

// Returns the symbol's start and size. `ends` has the running sums of the `counts`.
inline fn Step.outcome_symbol(self, k: Int, counts: u64, ends: u64) -> (F64, F64) {
  size = float((counts >> @shift(k)) & share_mask)
  (float((ends >> @shift(k)) & share_mask) - size, size)
}

inline fn Step.put_outcomes(self, edit ranges: Ranges) {
  var start: Row = [0.0; lane_count], size: Row = [0.0; lane_count], total: Row = [0.0; lane_count]
  for k in 0..lane_count {
    counts = if @is_change(k) { @shares[k] } else { u64(1) << @shift(k) }
    ends = running_sums(counts)
    (start[k], size[k]) = @outcome_symbol(k, counts, ends)
    total[k] = float(u64(field(ends, outcome_count - 1)))
  }

  for k in 0..lane_count { ranges.put(k, start[k], size[k], total[k]) }
}

// The tables have an item for each lane in each context. These are the steps between contexts.
const pair_step = lane_count
const age_step = 32 * pair_step
const prompted_step = 4 * age_step
const tally_count = 2 * prompted_step

type Lane = u64 where it < lane_count
type SharesAt = u64 where it < age_step
type TallyAt = u64 where it < tally_count

// A tally is kept in one float, as its repeats plus this much for each of its changes.
const change_weight = 1.0 / 512.0

const lane_numbers = numbered_lanes()

fn numbered_lanes() -> [Lane; lane_count] {
  var numbers: [Lane; lane_count] = [0; lane_count]
  for k in 0..lane_count { numbers[k] = u64(k) }
  numbers
}

// A Model for each lane, and the variables of Model.code_run. An idle lane's `build` is the `end`.
type Models {
  build: Row,
  since: Row = [0.0; lane_count],
  own: [LaneOwn; lane_count] = [0; lane_count],
  state: [LaneState; lane_count] = [0; lane_count],
  companions: Cursors,
  tallies: List<F64>,
  successors: List<LaneShares>,
  end: F64,
}

fn Models.new(end: u32) -> Models {
  var successors = List<LaneShares>()
  for shares in first_successors { successors.grow_by(lane_count, shares.counts) }
  successors.grow_to(age_step, 0)
  Models {
    build: [F64(end); lane_count],
    companions: Cursors.new(end),
    tallies: List.filled(tally_count, 1.0 + change_weight),
    successors,
    end: F64(end),
  }
}

fn Models.begin(edit self, lane: Int, first: Run, take companion: Reader) {
  @state[lane] = u64(skip_through(edit companion, first.start))
  @companions.begin(lane, companion)
  (@own[lane], @since[lane]) = (u64(Int(first.outcome)), F64(first.start))
  @build[lane] = smaller(F64(first.start) + 1.0, @end)
}

inline fn Models.is_done(self) -> Bool { @build.all(build => build == @end) }

// Finds each lane's context, and from that its next stretch.
inline fn Models.plan(edit self, edit step: Step) {
  @companions.load()
  var room: Row = [0.0; lane_count], tally: Row = [0.0; lane_count]
  end = @end
  for k in 0..lane_count {
    (build, prompt) = (@build[k], @companions.start[k])
    is_prompted = (prompt == build) & (build < end)
    next = @companions.outcome(k)
    state = if is_prompted { next } else { @state[k] }
    @state[k] = state
    @companions.advance_if(k, is_prompted)

    (new_end, recent_end) = (@since[k] + 2.0, @since[k] + F64(settled_age))
    (is_new, is_settled) = (build < new_end, build >= recent_end)
    age_end = if is_new { new_end } else if is_settled { end } else { recent_end }
    age_at: u64 = if is_new { 0 } else if is_settled { 2 * age_step } else { age_step }
    quiet_room = smaller(prompt, age_end) - build
    room[k] = if is_prompted { 1.0 } else { quiet_room }

    at = ((state * outcome_count + @own[k]) * pair_step) | lane_numbers[k]
    step.shares_at[k] = at
    step.tally_at[k] = at | age_at | (if is_prompted { prompted_step } else { 0 })
  }

  (tallies, successors) = (@tallies[..tally_count], @successors[..age_step])
  for k in 0..lane_count { tally[k] = tallies[Int(step.tally_at[k])] }
  for k in 0..lane_count { step.shares[k] = successors[Int(step.shares_at[k])] }

  for k in 0..lane_count {
    repeats = tally[k].floor()
    changes = (tally[k] - repeats) * (1.0 / change_weight)
    due = (repeats / changes).floor()
    length = smaller(room[k], if due < 1.0 { 1.0 } else { due })
    total = (length + 1.0).mul_add(changes, 2.0 * repeats)
    (step.changes[k], step.repeats[k], step.length[k]) = (changes, repeats, length)
    step.total[k] = if length > 0.0 { total } else { 1.0 }
  }
}

// Moves each lane past its stretch, or past its change.
inline fn Models.learn(edit self, step: Step) {
  var tally: Row = [0.0; lane_count]
  for k in 0..lane_count {
    is_change = step.is_change(k)
    change_count = if is_change { 1.0 } else { 0.0 }
    changes = change_count.mul_add(F64(sighting), step.changes[k])
    repeats = step.quiet[k].mul_add(F64(sighting), step.repeats[k])
    is_full = changes > F64(max_count)
    tally[k] = halved_if(is_full, changes).mul_add(change_weight, halved_if(is_full, repeats))

    build = @build[k] + step.quiet[k]
    @since[k] = if is_change { build } else { @since[k] }
    @build[k] = build + change_count
  }

  edit tallies = @tallies[..tally_count]
  for k in 0..lane_count { tallies[Int(step.tally_at[k])] = tally[k] }
  @learn_outcomes(step)
}

inline fn Models.learn_outcomes(edit self, step: Step) {
  var learned: Words = [0; lane_count], shares: [LaneShares; lane_count] = [0; lane_count]
  for k in 0..lane_count {
    (before, shift) = (step.shares[k], step.shift(k))
    more = before + (u64(sighting) << shift)
    half = ((more + one_of_each) >> 1) & (one_of_each * (share_mask >> 1))
    after = if (more >> shift) & share_mask > max_count { half } else { more }
    learned[k] = if step.is_change(k) { after } else { before }

    (last, next) = (@own[k], step.outcome[k])
    @own[k] = if step.is_change(k) { next } else { last }
  }

  for k in 0..lane_count { shares[k] = learned[k] }  // Its guard would keep that loop scalar.
  edit successors = @successors[..age_step]
  for k in 0..lane_count { successors[Int(step.shares_at[k])] = shares[k] }
}
