// Codes up to 32 tests at once, each of which has come to follow its companion along one track.
//
// From then on they all have the same symbols in the same contexts, and differ only in what they've
// learned and in their ranges. So each gets a lane of a vector, and the bytes are just what
// `encode` would write. The lanes are floats, since vectors can't divide integers.
part of outcome_model

import masks
import cpu/simd512
import ./pairs { Pair }
import ./range_coder { min_range }
import ./tracks { Tail, Test, Tracks }

pub const lane_count = 32

// Every number in a row is a whole one.
type Row = [F64; lane_count]

// The tails of a pair have to be on the same track as those of all the others.
pub fn encode_in_lockstep(tracks: Tracks, pairs: [Pair], build_count: u32) -> List<List<u8>> {
  require 0 < pairs.size <= lane_count

  // Each test is coded by itself until it meets its companion, and takes a lane at that run.
  order = List.filled_by(pairs.size, i => i).sorted_by(i => pairs[i].common_tail().start)
  var lanes = Box.of(Lanes {}), path = tracks.tail_reader(pairs[order[0]].common_tail())
  for number in order {
    pair = pairs[number]
    meeting = pair.common_tail().start
    lanes.follow(edit path, meeting, build_count)
    var own = tracks.reader(pair.own), model = Model {}
    own.advance()
    var writer = Writer { own, encoder: Encoder.new(), max_size: Int.max_value() }
    model.write(edit writer, pair.own.first, tracks.reader(pair.companion), meeting + 1)
    lanes.join(model, writer.encoder)
  }

  lanes.follow(edit path, build_count, build_count)
  var bodies = List.filled(pairs.size, List<u8>())
  for lane, number in order {
    lanes.flush(lane)
    bodies[number] = replace(edit lanes.encoders[lane], Encoder.new()).finish()
  }

  bodies
}

data Tallies { changes: Row = [1.0; lane_count], repeats: Row = [1.0; lane_count] }

// A Model and an Encoder for each lane. The model has only the contexts of a test that follows:
// `quiet` is by its outcome, and the others are by its next outcome and then its present one.
type Lanes {
  quiet: [[Tallies; age_classes]; outcome_count] = [[Tallies {}; age_classes]; outcome_count],
  prompted: [[Tallies; age_classes]; step_count] = [[Tallies {}; age_classes]; step_count],
  successors: [[Row; outcome_count]; step_count] = [[[1.0; lane_count]; outcome_count]; step_count],
  ranges: Ranges = Ranges {},
  encoders: List<Encoder> = [],  // The lanes after these are idle, and their bytes are dropped.
}

const step_count = outcome_count * outcome_count

// A range has 56 bits and a float only 53, so each number here is the sum of two floats. `rise` is
// how far the bottom of the range has risen since the lane's encoder was last told, plus
// `rise_base`.
data Ranges {
  range: Row = [F64(min_range << 8); lane_count],
  range_rest: Row = [0.0; lane_count],
  rise: Row = [rise_base; lane_count],
  rise_rest: Row = [0.0; lane_count],
}

// This keeps every `rise` between 2^60 and 2^61, so that the difference of two is exact.
const rise_base = F64(1 << 60)

fn Lanes.join(edit self, model: Model, take encoder: Encoder) {
  lane = @encoders.size
  for own in 0..outcome_count {
    for age, edit tallies in @quiet[own] { tallies.set(lane, model.quiet[pair_of(own, own)][age]) }
  }

  for step in 0..step_count {
    for age, edit tallies in @prompted[step] { tallies.set(lane, model.prompted[step][age]) }
    for index, edit row in @successors[step] { row[lane] = F64(model.successors[step].size(index)) }
  }

  @ranges.reset(lane, encoder.range)
  @encoders.push(encoder)
}

inline fn Tallies.set(edit self, lane: Int, tally: Tally) {
  (@changes[lane], @repeats[lane]) = (F64(tally.changes), F64(tally.repeats))
}

fn Ranges.reset(edit self, lane: Int, range: Int) {
  @range[lane] = F64(range)
  @range_rest[lane] = F64(range - whole(@range[lane]))
  (@rise[lane], @rise_rest[lane]) = (rise_base, 0.0)
}

inline fn whole(number: F64) -> Int { number.to_int() else panic("a lane has lost its number") }

// Brings a lane's encoder up to date, which writes any bytes that are due.
fn Lanes.flush(edit self, lane: Int) {
  edit encoder = @encoders.get(lane) else {
    @ranges.reset(lane, min_range << 8)
    return
  }

  rise = whole(@ranges.rise[lane] - rise_base) + whole(@ranges.rise_rest[lane])
  encoder.narrow(rise, whole(@ranges.range[lane]) + whole(@ranges.range_rest[lane]))
  @ranges.reset(lane, encoder.range)
}

// Codes the runs of `path` that start before `until`, and the change that ends each one.
simd fn Lanes.follow(edit self, edit path: Reader, until: u32, build_count: u32) {
  simd512.enable()
  while path.start < until {
    (own, length) = (Int(path.outcome), Int(path.end - path.start))
    if length > 1 { @put_quiet(own, 0, 1) }
    if length > 2 { @put_quiet(own, 1, min(length, settled_age) - 2) }
    if length > settled_age { @put_quiet(own, 2, length - settled_age) }
    path.advance()
    if path.start < build_count { @put_change(own, Int(path.outcome), age_class(length)) }
  }
}

// Codes builds in which neither test changes. Some lanes may need several stretches for them.
inline fn Lanes.put_quiet(edit self, own: Own, age: Int, build_count: Int) {
  var left = [F64(build_count); lane_count]
  loop {
    edit tallies = @quiet[own][age]
    var lengths = copy left
    is_split = masks.bitmask_x32(k => left[k] * tallies.changes[k] > tallies.repeats[k]) != 0
    if is_split {
      for k in 0..lane_count {
        due = (tallies.repeats[k] / tallies.changes[k]).floor()
        lengths[k] = if due < left[k] {
          if due < 1.0 and left[k] > 0.0 { 1.0 } else { due }
        } else {
          left[k]
        }
      }
    }

    for k in 0..lane_count {
      (changes, length) = (tallies.changes[k], lengths[k])
      total = 2.0 * tallies.repeats[k] + (length + 1.0) * changes
      start = 2.0 * length * changes

      // A lane that has finished gets a symbol that's certain, which changes nothing.
      real_total = if length > 0.0 { total } else { 1.0 }
      @ranges.put(k, start, real_total - start, real_total)
      tallies.repeats[k] += length * F64(sighting)
      left[k] -= length
    }

    @widen()
    if not is_split or masks.bitmask_x32(k => left[k] > 0.0) == 0 { return }
  }
}

// Codes a build in which both tests change to the same outcome.
inline fn Lanes.put_change(edit self, own: Own, next: Own, age: Int) {
  step = pair_of(next, own)
  edit tallies = @prompted[step][age]
  for k in 0..lane_count {
    (changes, repeats) = (tallies.changes[k], tallies.repeats[k])
    @ranges.put_first(k, 2.0 * changes, 2.0 * (changes + repeats))
    seen = changes + F64(sighting)
    tallies.changes[k] = halved_if(seen > F64(max_count), seen)
    tallies.repeats[k] = halved_if(seen > F64(max_count), repeats)
  }

  @widen()
  edit shares = @successors[step]
  var start = [0.0; lane_count], total = [0.0; lane_count]
  for index in 0..outcome_count {
    if index == next { start = total }
    for k in 0..lane_count { total[k] += shares[index][k] }
  }

  var sizes = copy shares[next]
  for k in 0..lane_count {
    @ranges.put(k, start[k], sizes[k], total[k])
    sizes[k] += F64(sighting)
  }

  shares[next] = sizes
  for index in 0..outcome_count {
    for k in 0..lane_count {
      shares[index][k] = halved_if(sizes[k] > F64(max_count), shares[index][k])
    }
  }

  @widen()
}

inline fn halved_if(is_due: Bool, count: F64) -> F64 {
  half = (count * 0.5).ceil()
  if is_due { half } else { count }
}

// A range that's this small is held by one float.
inline fn Lanes.widen(edit self) {
  var narrow = u64(masks.bitmask_x32(k => @ranges.range[k] < F64(min_range)))
  while narrow != 0 {
    @flush(masks.first_set_bit(narrow))
    narrow = masks.clear_first_set_bit(narrow)
  }
}

// Does what Encoder.put does to one lane's range, exactly. Each `mul_add` finds what a product lost
// to rounding, and that's a small whole number, so it isn't rounded itself.
inline fn Ranges.put(edit self, k: Int, start: F64, size: F64, total: F64) {
  (rough, fine) = @put_first(k, size, total)
  risen = rough.mul_add(start, @rise[k])
  @rise_rest[k] += fine.mul_add(start, rough.mul_add(start, @rise[k] - risen))
  @rise[k] = risen
}

// The same for a symbol that starts at 0. Returns two floats whose sum is the range / `total`.
inline fn Ranges.put_first(edit self, k: Int, size: F64, total: F64) -> ignorable (F64, F64) {
  inverse = 1.0 / total
  rough = (@range[k] * inverse).floor()
  remainder = (-rough).mul_add(total, @range[k]) + @range_rest[k]

  // The half keeps this well clear of a whole number, where rounding could tip it.
  fine = ((remainder + 0.5) * inverse).floor()
  range = (rough + fine) * size
  @range_rest[k] = fine.mul_add(size, rough.mul_add(size, -range))
  @range[k] = range
  (rough, fine)
}
