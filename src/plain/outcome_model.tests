// The plain version of outcome_model.
import ../history as real { Outcome, Run, outcome_count }
import ./range_coder { Decoder, Encoder }

// Codes the runs after the first. `companion` is empty if there's none.
pub fn encode(runs: [Run], companion: [Run], build_count: u32) -> List<u8> {
  var model = Model.new(runs[0], companion, build_count), encoder = Encoder.new(), next = 1
  while model.next_stretch() is some(stretch) {
    if runs.get(next) is some(run) and run.start < stretch.start + stretch.length {
      encoder.put((run.start - stretch.start) * stretch.share, stretch.share, stretch.total)
      shares = model.successor_shares()
      index = Int(run.outcome)
      encoder.put(shares[..index].sum(), shares[index], shares.sum())
      model.learn_change(stretch, run)
      next += 1
    } else {
      encoder.put(stretch.quiet_start(), stretch.total - stretch.quiet_start(), stretch.total)
      model.learn_quiet(stretch)
    }
  }

  encoder.finish()
}

pub fn decode(bytes: [u8], first: Run, companion: [Run], build_count: u32) -> List<Run> {
  var model = Model.new(first, companion, build_count), decoder = Decoder.new(bytes)
  var runs: List<Run> = [first]
  while model.next_stretch() is some(stretch) {
    number = decoder.peek(stretch.total)
    if number < stretch.quiet_start() {
      offset = number / stretch.share
      decoder.skip(offset * stretch.share, stretch.share, stretch.total)
      outcome = read_outcome(edit decoder, model.successor_shares())
      run = Run { start: u32(stretch.start + offset), outcome }
      model.learn_change(stretch, run)
      runs.push(run)
    } else {
      decoder.skip(stretch.quiet_start(), stretch.total - stretch.quiet_start(), stretch.total)
      model.learn_quiet(stretch)
    }
  }

  decoder.finish()
  runs
}

fn read_outcome(edit decoder: Decoder, shares: Shares) -> Outcome {
  total = shares.sum()
  number = decoder.peek(total)
  var index = 0, start = 0
  while number >= start + shares[index] {
    start += shares[index]
    index += 1
  }

  decoder.skip(start, shares[index], total)
  Outcome.all[index]
}

// Some builds that have the same context. A change at any one of them has `share` out of `total`,
// and the rest of the total means that there's no change.
data Stretch { start: Int, length: Int, context: Int, share: Int, total: Int }

fn Stretch.quiet_start(self) -> Int { @length * @share }

// Counts begin at a fraction of one sighting, so a context that never varies is soon nearly free.
const sighting = 8

// Counts are halved here, so that the model follows a test that becomes flaky, or is mended.
const max_count = 48 * sighting

// How many builds in one context have changed the outcome, and how many haven't.
data Tally { changes: Int = 1, repeats: Int = 1 }

// How often each outcome has come next.
type Shares = [Int; outcome_count]

// An outcome is new in the build after it appears, then recent until this age, and then settled.
const settled_age = 16
const age_classes = 3

// A companion has one more state than the outcomes, for when it doesn't exist.
const no_companion = outcome_count
const pair_count = outcome_count * (outcome_count + 1)

type Model {
  current: Run,
  build: Int,  // The next build to code.
  build_count: u32,
  upcoming: [Run],  // The companion's runs that haven't been reached.
  companion_state: Int = no_companion,
  tallies: [Tally; pair_count * 2 * age_classes] = [Tally {}; pair_count * 2 * age_classes],
  successors: [Shares; pair_count] = first_successors,
}

const first_successors = guess_successors()

// A test is likeliest to follow its companion, and otherwise to pass or fail. It can't change to
// the outcome that it already has.
fn guess_successors() -> [Shares; pair_count] {
  var successors: [Shares; pair_count] = [[3, 3, 1, 1, 1]; pair_count]
  for companion_state in 0..=no_companion {
    for own in 0..outcome_count {
      edit shares = successors[companion_state * outcome_count + own]
      if companion_state != no_companion { shares[companion_state] = 2 * sighting }
      shares[own] = 0
    }
  }

  successors
}

fn Model.new(first: Run, companion: [Run], build_count: u32) -> Model {
  Model { current: first, build: Int(first.start) + 1, build_count, upcoming: companion }
}

fn Model.pair(self) -> Int { @companion_state * outcome_count + Int(@current.outcome) }

fn Model.successor_shares(self) -> Shares { @successors[@pair()] }

// Returns none after the last build.
inline fn Model.next_stretch(edit self) -> Stretch? {
  if @build >= @build_count { return none }
  var companion_changed = false
  while @upcoming.first() is some(run) and run.start <= @build {
    @companion_state = Int(run.outcome)
    companion_changed = run.start == @build
    @upcoming = @upcoming[1..]
  }

  age = @build - @current.start
  age_class = Int(age > 1) + Int(age >= settled_age)
  context = (@pair() * 2 + Int(companion_changed)) * age_classes + age_class
  tally = @tallies[context]

  // A stretch ends with its context, or sooner if a change is due by then.
  var length = 1
  if age > 1 and not companion_changed {
    length =
      min((@upcoming.first()?.start else @build_count) - @build, tally.repeats / tally.changes)
    if age < settled_age { length = min(length, settled_age - age) }
    length = max(length, 1)
  }

  // If each of n builds has a chance p of a change, that of any is near 2np / (2 + (n - 1)p).
  total = 2 * (tally.changes + tally.repeats) + (length - 1) * tally.changes
  Stretch { start: @build, length, context, share: 2 * tally.changes, total }
}

inline fn Model.learn_quiet(edit self, stretch: Stretch) {
  @tallies[stretch.context].repeats += stretch.length * sighting
  @build += stretch.length
}

inline fn Model.learn_change(edit self, stretch: Stretch, run: Run) {
  edit tally = @tallies[stretch.context]
  tally.repeats += (run.start - stretch.start) * sighting
  tally.changes += sighting
  if tally.changes > max_count {
    tally = Tally { changes: halved(tally.changes), repeats: halved(tally.repeats) }
  }

  edit shares = @successors[@pair()]
  shares[Int(run.outcome)] += sighting
  if shares[Int(run.outcome)] > max_count {
    for edit share in shares { share = halved(share) }
  }

  @current = run
  @build = Int(run.start) + 1
}

// Rounds up, so that what was possible stays possible.
fn halved(count: Int) -> Int { (count + 1) >> 1 }
