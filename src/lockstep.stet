// Codes up to 32 tests at once, if they're all on one track, and their companions are all on one.
//
// Once they've begun, they have the same changes in the same contexts, and differ only in what
// they've learned and in their ranges. So each gets a lane of a vector, and the bytes are just what
// `encode` would write. The lanes are floats, since vectors can't divide integers.
part of outcome_model

import masks
import cpu/simd512
import ./pairs { Pair }
import ./range_coder { min_range }
import ./tracks { Tracks }

pub const lane_count = 32

// Every number in a row is a whole one.
type Row = [F64; lane_count]
type Counts = [u16; lane_count]

// The pairs all have to have the same `tracks()`.
pub fn encode_in_lockstep(tracks: Tracks, pairs: [Pair], build_count: u32) -> List<List<u8>> {
  require 0 < pairs.size <= lane_count

  // Each test is coded by itself until it and its companion are in their tails, and takes a lane
  // there.
  order = List.filled_by(pairs.size, i => i).sorted_by(i => pairs[i].later_tail().start)
  var lanes = Box.of(Lanes {}), walk = Walk.new(tracks, pairs[order[0]])
  for number in order {
    pair = pairs[number]
    joining = pair.later_tail().start + 1
    lanes.follow(edit walk, joining)
    var writing = Writing.new(tracks.reader(pair.own), tracks.reader(pair.companion))
    while writing.place.build < joining { writing.write_run(joining) }
    lanes.join(writing.model, writing.writer.encoder)
  }

  lanes.follow(edit walk, build_count)
  var bodies = List.filled(pairs.size, List<u8>())
  for lane, number in order {
    lanes.ranges.flush(lane, edit lanes.encoders)
    bodies[number] = replace(edit lanes.encoders[lane], Encoder.new()).finish()
  }

  bodies
}

data Tallies { changes: Row = [1.0; lane_count], repeats: Row = [1.0; lane_count] }

// Where the lanes are. `own` is at the run that has the build before `build`, and `companion` is at
// its first run that hasn't been reached.
type Walk { build: Int, own: Reader, companion: Reader, state: State }

// Begins where this pair takes its lane.
fn Walk.new(tracks: Tracks, pair: Pair) -> Walk {
  from tracks

  last = pair.later_tail().start
  var own = tracks.reader(pair.own), companion = tracks.reader(pair.companion)
  while own.end <= last { own.advance() }
  state = skip_through(edit companion, last)
  Walk { build: Int(last) + 1, own, companion, state }
}

// A Model and an Encoder for each lane.
type Lanes {
  quiet: [[Tallies; age_classes]; pair_count] = [[Tallies {}; age_classes]; pair_count],
  prompted: [[Tallies; age_classes]; pair_count] = [[Tallies {}; age_classes]; pair_count],
  successors: [[Counts; outcome_count]; pair_count] =
    [[[1; lane_count]; outcome_count]; pair_count],
  ranges: Ranges = Ranges {},
  encoders: List<Encoder> = [],  // The lanes after these are idle, and their bytes are dropped.
}

// A range has 56 bits and a float only 53, so each number here is the sum of two floats, of which
// the first is a multiple of `grain`. `rise` is how far the bottom of the range has risen since the
// lane's encoder was last told.
data Ranges {
  range: Row = [F64(min_range << 8); lane_count],
  range_rest: Row = [0.0; lane_count],
  rise: Row = [0.0; lane_count],
  rise_rest: Row = [0.0; lane_count],
}

const grain = 256

// The floats just above this are `grain` apart, so adding it rounds to a multiple of that.
const rounder = F64(grain << 52)

// It's more than a float's error on a quotient below `grain`, and less than 1 / any total.
const nudge = 1.0 / F64(1 << 40)

fn Lanes.join(edit self, model: Model, take encoder: Encoder) {
  lane = @encoders.size
  for pair in 0..pair_count {
    for age, edit tallies in @quiet[pair] { tallies.set(lane, model.quiet[pair][age]) }
    for age, edit tallies in @prompted[pair] { tallies.set(lane, model.prompted[pair][age]) }
    for index, edit row in @successors[pair] { row[lane] = u16(model.successors[pair].size(index)) }
  }

  @ranges.reset(lane, encoder.range)
  @encoders.push(encoder)
}

inline fn Tallies.set(edit self, lane: Int, tally: Tally) {
  (@changes[lane], @repeats[lane]) = (F64(tally.changes), F64(tally.repeats))
}

fn Ranges.reset(edit self, lane: Int, range: Int) {
  (@range[lane], @range_rest[lane]) = (F64(range - range % grain), F64(range % grain))
  (@rise[lane], @rise_rest[lane]) = (0.0, 0.0)
}

inline fn whole(number: F64) -> Int { number.to_int() else panic("a lane has lost its number") }

// Brings a lane's encoder up to date, which writes any bytes that are due.
fn Ranges.flush(edit self, lane: Int, edit encoders: [Encoder]) {
  edit encoder = encoders.get(lane) else {
    @reset(lane, min_range << 8)
    return
  }

  rise = whole(@rise[lane]) + whole(@rise_rest[lane])
  encoder.narrow(rise, whole(@range[lane]) + whole(@range_rest[lane]))
  @reset(lane, encoder.range)
}

// Does what Model.code_run does, up to `end`, a context at a time.
simd fn Lanes.follow(edit self, edit walk: Walk, end: u32) {
  simd512.enable()
  while walk.build < end {
    (build, since) = (walk.build, Int(walk.own.start))
    is_prompted = walk.companion.start == build
    if is_prompted {
      walk.state = Int(walk.companion.outcome)
      walk.companion.advance()
    }

    (pair, age) = (pair_of(walk.state, Int(walk.own.outcome)), build - since)
    room = if is_prompted or age == 1 {
      1
    } else {
      min(walk.companion.start, class_end(since, build)) - build
    }

    quiet_count = min(walk.own.end - build, room)
    if is_prompted {
      put_builds(
        edit @ranges,
        edit @encoders,
        edit @prompted[pair][age_class(age)],
        room,
        quiet_count,
      )
    } else {
      put_builds(edit @ranges, edit @encoders, edit @quiet[pair][age_class(age)], room, quiet_count)
    }

    walk.build += quiet_count
    if quiet_count < room {
      walk.own.advance()
      walk.build += 1
      @put_outcome(pair, Int(walk.own.outcome))
    }
  }
}

// Codes `room` builds that have one context, or if `quiet_count` is less, that many and a change.
inline fn put_builds(
  edit ranges: Ranges,
  edit encoders: [Encoder],
  edit tallies: Tallies,
  room: Int,
  quiet_count: Int,
) {
  is_cut =
    room > 1 and masks.bitmask_x32(k => F64(room) * tallies.changes[k] > tallies.repeats[k]) != 0
  if quiet_count == room and not is_cut {
    put_quiet(edit ranges, edit tallies, F64(room))
    ranges.widen(edit encoders)
    return
  }

  if room == 1 {
    for k in 0..lane_count {
      ranges.put_first(k, 2.0 * tallies.changes[k], 2.0 * (tallies.changes[k] + tallies.repeats[k]))
    }

    ranges.widen(edit encoders)
  } else {
    put_stretches(edit ranges, edit encoders, edit tallies, room, quiet_count)
    if quiet_count == room { return }
  }

  for k in 0..lane_count {
    seen = tallies.changes[k] + F64(sighting)
    tallies.changes[k] = halved_if(seen > F64(max_count), seen)
    tallies.repeats[k] = halved_if(seen > F64(max_count), tallies.repeats[k])
  }
}

// Codes one stretch that has no change.
inline fn put_quiet(edit ranges: Ranges, edit tallies: Tallies, length: F64) {
  for k in 0..lane_count {
    (changes, repeats) = (tallies.changes[k], tallies.repeats[k])
    (start, total) = ((2.0 * length) * changes, (length + 1.0).mul_add(changes, 2.0 * repeats))
    ranges.put(k, start, total - start, total)
    tallies.repeats[k] = repeats + length * F64(sighting)
  }
}

// The lanes may cut the builds into stretches differently, and so take different numbers of turns.
inline fn put_stretches(
  edit ranges: Ranges,
  edit encoders: [Encoder],
  edit tallies: Tallies,
  room: Int,
  quiet_count: Int,
) {
  var room_left = [F64(room); lane_count], quiet_left = [F64(quiet_count); lane_count]
  loop {
    for k in 0..lane_count {
      due = (tallies.repeats[k] / tallies.changes[k]).floor()
      length = smaller(room_left[k], if due < 1.0 { 1.0 } else { due })
      share = 2.0 * tallies.changes[k]
      (is_change, quiet) = (quiet_left[k] < length, smaller(quiet_left[k], length))

      // A lane that has finished gets a symbol that's certain, which changes nothing.
      full = (length + 1.0).mul_add(tallies.changes[k], 2.0 * tallies.repeats[k])
      (start, total) = (quiet * share, if length > 0.0 { full } else { 1.0 })
      rest = total - start
      ranges.put(k, start, if is_change { share } else { rest }, total)
      tallies.repeats[k] = quiet.mul_add(F64(sighting), tallies.repeats[k])
      later = room_left[k] - length
      room_left[k] = if is_change { 0.0 } else { later }
      quiet_left[k] -= quiet
    }

    ranges.widen(edit encoders)
    if masks.bitmask_x32(k => room_left[k] > 0.0) == 0 { return }
  }
}

inline fn smaller(a: F64, b: F64) -> F64 {
  if a < b { a } else { b }
}

inline fn Lanes.put_outcome(edit self, pair: Int, next: Own) {
  edit shares = @successors[pair]
  var start = [u16(0); lane_count], total = [u16(0); lane_count], sizes = copy shares[next]
  for index in 0..outcome_count {
    before = if index < next { u16.max_value() } else { 0 }
    for k in 0..lane_count {
      start[k] += shares[index][k] & before
      total[k] += shares[index][k]
    }
  }

  for k in 0..lane_count { @ranges.put(k, F64(start[k]), F64(sizes[k]), F64(total[k])) }
  for k in 0..lane_count { sizes[k] += sighting }
  shares[next] = sizes
  for index in 0..outcome_count {
    for k in 0..lane_count {
      count = shares[index][k]
      half = count - (count >> 1)
      shares[index][k] = if sizes[k] > max_count { half } else { count }
    }
  }

  @ranges.widen(edit @encoders)
}

inline fn halved_if(is_due: Bool, count: F64) -> F64 {
  half = (count * 0.5).ceil()
  if is_due { half } else { count }
}

// The sum is exact for any range that's near the limit.
inline fn Ranges.is_narrow(self, k: Int) -> Bool { @range[k] + @range_rest[k] < F64(min_range) }

inline fn Ranges.widen(edit self, edit encoders: [Encoder]) {
  var narrow = u64(masks.bitmask_x32(k => @is_narrow(k)))
  while narrow != 0 {
    @flush(masks.first_set_bit(narrow), edit encoders)
    narrow = masks.clear_first_set_bit(narrow)
  }
}

// A lane's range divided by a symbol's total, as the sum of two floats.
data Unit { rough: F64, fine: F64 }

inline fn Ranges.unit(self, k: Int, total: F64) -> Unit {
  inverse = 1.0 / total
  rough = (@range[k] + @range_rest[k]).mul_add(inverse, rounder) - rounder
  remainder = (-rough).mul_add(total, @range[k]) + @range_rest[k]
  Unit { rough, fine: remainder.mul_add(inverse, nudge).floor() }
}

// No product here is rounded, since each is either a multiple of `grain` that's below 2^57, or is
// below 2^53.
inline fn Ranges.narrow(edit self, k: Int, unit: Unit, start: F64, size: F64) {
  (@range[k], @range_rest[k]) = (unit.rough * size, unit.fine * size)
  @rise[k] = unit.rough.mul_add(start, @rise[k])
  @rise_rest[k] = unit.fine.mul_add(start, @rise_rest[k])
}

// Does what Encoder.put does to one lane's range.
inline fn Ranges.put(edit self, k: Int, start: F64, size: F64, total: F64) {
  @narrow(k, @unit(k, total), start, size)
}

// The same for a symbol that starts at 0.
inline fn Ranges.put_first(edit self, k: Int, size: F64, total: F64) {
  unit = @unit(k, total)
  (@range[k], @range_rest[k]) = (unit.rough * size, unit.fine * size)
}
