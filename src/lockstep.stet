// Codes up to 32 tests at once, if they're all on one track, and their companions are all on one.
//
// Once they've begun, they have the same changes in the same contexts, and differ only in what
// they've learned and in their ranges. So each gets a lane of a vector, and the bytes are just what
// `encode` would write.
part of outcome_model

import ./pairs { Pair }
import ./tracks { Tracks }

type Counts = [u16; lane_count]

// The pairs all have to have the same `tracks()`.
pub fn encode_in_lockstep(tracks: Tracks, pairs: [Pair], build_count: u32) -> List<List<u8>> {
  require 0 < pairs.size <= lane_count

  // Each test is coded by itself until it and its companion are in their tails, and takes a lane
  // there.
  order = List.filled_by(pairs.size, i => i).sorted_by(i => pairs[i].later_tail().start)
  var lanes = Box.of(Lanes {}), walk = Walk.new(tracks, pairs[order[0]])
  for number in order {
    pair = pairs[number]
    joining = pair.later_tail().start + 1
    lanes.follow(edit walk, joining)
    var writing = Writing.new(tracks.reader(pair.own), tracks.reader(pair.companion))
    while writing.position.build < joining { writing.write_run(joining) }
    lanes.join(writing.model, writing.writer.encoder)
  }

  lanes.follow(edit walk, build_count)
  var bodies = List.filled(pairs.size, List<u8>())
  for lane, number in order {
    lanes.ranges.flush(lane, edit lanes.encoders)
    bodies[number] = replace(edit lanes.encoders[lane], Encoder.new()).finish()
  }

  bodies
}

data Tallies { changes: Row = [1.0; lane_count], repeats: Row = [1.0; lane_count] }

// Where the lanes are. `own` is at the run that has the build before `build`, and `companion` is at
// its first run that hasn't been reached.
type Walk { build: Int, own: Reader, companion: Reader, state: State }

// Begins where this pair takes its lane.
fn Walk.new(tracks: Tracks, pair: Pair) -> Walk {
  from tracks

  last = pair.later_tail().start
  var own = tracks.reader(pair.own), companion = tracks.reader(pair.companion)
  while own.end <= last { own.advance() }
  state = skip_through(edit companion, last)
  Walk { build: Int(last) + 1, own, companion, state }
}

// A Model and an Encoder for each lane.
type Lanes {
  quiet: [[Tallies; age_classes]; pair_count] = [[Tallies {}; age_classes]; pair_count],
  prompted: [[Tallies; age_classes]; pair_count] = [[Tallies {}; age_classes]; pair_count],
  successors: [[Counts; outcome_count]; pair_count] =
    [[[1; lane_count]; outcome_count]; pair_count],
  ranges: Ranges = Ranges {},
  encoders: List<Encoder> = [],  // The lanes after these are idle, and their bytes are dropped.
}

fn Lanes.join(edit self, model: Model, take encoder: Encoder) {
  lane = @encoders.size
  for pair in 0..pair_count {
    for age, edit tallies in @quiet[pair] { tallies.set(lane, model.quiet[pair][age]) }
    for age, edit tallies in @prompted[pair] { tallies.set(lane, model.prompted[pair][age]) }
    for index, edit row in @successors[pair] { row[lane] = u16(model.successors[pair].size(index)) }
  }

  @ranges.reset(lane, encoder.range)
  @encoders.push(encoder)
}

inline fn Tallies.set(edit self, lane: Int, tally: Tally) {
  (@changes[lane], @repeats[lane]) = (F64(tally.changes), F64(tally.repeats))
}

// Does what Model.code_run does, up to `end`, a context at a time.
simd fn Lanes.follow(edit self, edit walk: Walk, end: u32) {
  simd512.enable()
  while walk.build < end {
    (build, since) = (walk.build, Int(walk.own.start))
    is_prompted = walk.companion.start == build
    if is_prompted {
      walk.state = Int(walk.companion.outcome)
      walk.companion.advance()
    }

    (pair, age) = (pair_of(walk.state, Int(walk.own.outcome)), build - since)
    room = if is_prompted or age == 1 {
      1
    } else {
      min(walk.companion.start, class_end(since, build)) - build
    }

    quiet_count = min(walk.own.end - build, room)
    if is_prompted {
      put_builds(
        edit @ranges,
        edit @encoders,
        edit @prompted[pair][age_class(age)],
        room,
        quiet_count,
      )
    } else {
      put_builds(edit @ranges, edit @encoders, edit @quiet[pair][age_class(age)], room, quiet_count)
    }

    walk.build += quiet_count
    if quiet_count < room {
      walk.own.advance()
      walk.build += 1
      @put_outcome(pair, Int(walk.own.outcome))
    }
  }
}

// Codes `room` builds that have one context, or if `quiet_count` is less, that many and a change.
inline fn put_builds(
  edit ranges: Ranges,
  edit encoders: [Encoder],
  edit tallies: Tallies,
  room: Int,
  quiet_count: Int,
) {
  is_cut =
    room > 1 and masks.bitmask_x32(k => F64(room) * tallies.changes[k] > tallies.repeats[k]) != 0
  if quiet_count == room and not is_cut {
    put_quiet(edit ranges, edit tallies, F64(room))
    ranges.widen(edit encoders)
    return
  }

  if room == 1 {
    for k in 0..lane_count {
      ranges.put_first(k, 2.0 * tallies.changes[k], 2.0 * (tallies.changes[k] + tallies.repeats[k]))
    }

    ranges.widen(edit encoders)
  } else {
    put_stretches(edit ranges, edit encoders, edit tallies, room, quiet_count)
    if quiet_count == room { return }
  }

  for k in 0..lane_count {
    seen = tallies.changes[k] + F64(sighting)
    tallies.changes[k] = halved_if(seen > F64(max_count), seen)
    tallies.repeats[k] = halved_if(seen > F64(max_count), tallies.repeats[k])
  }
}

// Codes one stretch that has no change.
inline fn put_quiet(edit ranges: Ranges, edit tallies: Tallies, length: F64) {
  for k in 0..lane_count {
    (changes, repeats) = (tallies.changes[k], tallies.repeats[k])
    (start, total) = ((2.0 * length) * changes, (length + 1.0).mul_add(changes, 2.0 * repeats))
    ranges.put(k, start, total - start, total)
    tallies.repeats[k] = repeats + length * F64(sighting)
  }
}

// The lanes may cut the builds into stretches differently, and so take different numbers of turns.
inline fn put_stretches(
  edit ranges: Ranges,
  edit encoders: [Encoder],
  edit tallies: Tallies,
  room: Int,
  quiet_count: Int,
) {
  var room_left = [F64(room); lane_count], quiet_left = [F64(quiet_count); lane_count]
  loop {
    for k in 0..lane_count {
      due = (tallies.repeats[k] / tallies.changes[k]).floor()
      length = smaller(room_left[k], if due < 1.0 { 1.0 } else { due })
      share = 2.0 * tallies.changes[k]
      (is_change, quiet) = (quiet_left[k] < length, smaller(quiet_left[k], length))

      // A lane that has finished gets a symbol that's certain, which changes nothing.
      full = (length + 1.0).mul_add(tallies.changes[k], 2.0 * tallies.repeats[k])
      (start, total) = (quiet * share, if length > 0.0 { full } else { 1.0 })
      rest = total - start
      ranges.put(k, start, if is_change { share } else { rest }, total)
      tallies.repeats[k] = quiet.mul_add(F64(sighting), tallies.repeats[k])
      later = room_left[k] - length
      room_left[k] = if is_change { 0.0 } else { later }
      quiet_left[k] -= quiet
    }

    ranges.widen(edit encoders)
    if masks.bitmask_x32(k => room_left[k] > 0.0) == 0 { return }
  }
}

inline fn Lanes.put_outcome(edit self, pair: Int, next: Own) {
  edit shares = @successors[pair]
  var start = [u16(0); lane_count], total = [u16(0); lane_count], sizes = copy shares[next]
  for index in 0..outcome_count {
    before = if index < next { u16.max_value() } else { 0 }
    for k in 0..lane_count {
      start[k] += shares[index][k] & before
      total[k] += shares[index][k]
    }
  }

  for k in 0..lane_count { @ranges.put(k, F64(start[k]), F64(sizes[k]), F64(total[k])) }
  for k in 0..lane_count { sizes[k] += sighting }
  shares[next] = sizes
  for index in 0..outcome_count {
    for k in 0..lane_count {
      count = shares[index][k]
      half = count - (count >> 1)
      shares[index][k] = if sizes[k] > max_count { half } else { count }
    }
  }

  @ranges.widen(edit @encoders)
}
