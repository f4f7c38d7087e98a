// Decodes up to 32 unrelated tests at once, in the same steps as abreast.stet writes them.
//
// A lane's `rise` begins at minus its decoder's offset. So the coded number is always at 0, and is
// in whichever symbol would take the rise past there.
part of outcome_model

// What `decode` needs for one test.
pub data Coded { bytes: [u8], first: Run, companion: Reader }

// The same as `decode` for each test. It fails if any of them would.
pub fn decode_abreast(tests: [Coded], build_count: u32) -> List<Recorder> {
  require tests.size <= lane_count

  var models = Box.of(Models.new(build_count)), ranges = Ranges {}
  var decoders = List<Decoder>(), runs = tests.map(coded => Recorder.new(coded.first))
  for lane, coded in tests {
    models.begin(lane, coded.first, coded.companion)
    decoders.push(Decoder.new(coded.bytes))
    ranges.follow(lane, decoders[lane])
  }

  read_abreast(edit models, edit ranges, edit decoders, edit runs)
  for lane, edit decoder in decoders {
    ranges.refill(lane, edit decoder)
    decoder.finish()
  }

  runs
}

simd fn read_abreast(
  edit models: Models,
  edit ranges: Ranges,
  edit decoders: [Decoder],
  edit runs: [Recorder],
) {
  simd512.enable()
  simd.enable_gathers()
  var step = Step {}
  while not models.is_done() {
    models.plan(edit step)
    step.read_stretches(edit ranges)
    ranges.refill_narrow(edit decoders)
    step.read_outcomes(edit ranges)
    models.learn(step)
    ranges.refill_narrow(edit decoders)

    var changed = u64(masks.bitmask_x32(k => step.is_change(k))), starts: Words = [0; lane_count]
    for k in 0..lane_count { starts[k] = integer(models.since[k]) }
    while changed != 0 {
      lane = masks.first_set_bit(changed)
      runs[lane].add(Run {
        start: u32(starts[lane]),
        outcome: Outcome.all[Int(step.outcome[lane])],
      })

      changed = masks.clear_first_set_bit(changed)
    }
  }
}

fn Ranges.follow(edit self, lane: Int, decoder: Decoder) {
  @reset(lane, decoder.range)
  rest = decoder.offset % grain
  (@rise[lane], @rise_rest[lane]) = (F64(rest - decoder.offset), F64(-rest))
}

// Brings a lane's decoder up to date, which reads any bytes that are due. A number that's past its
// range stays past it whatever is read next, so it's enough to refuse it here.
fn Ranges.refill(edit self, lane: Int, edit decoder: Decoder) {
  offset = -whole(@rise[lane]) - whole(@rise_rest[lane])
  decoder.narrow(offset, whole(@range[lane]) + whole(@range_rest[lane]))
  @follow(lane, decoder)
}

inline fn Ranges.refill_narrow(edit self, edit decoders: [Decoder]) {
  var narrow = u64(masks.bitmask_x32(k => @is_narrow(k)))
  while narrow != 0 {
    lane = masks.first_set_bit(narrow)
    @refill(lane, edit decoders[lane])
    narrow = masks.clear_first_set_bit(narrow)
  }
}

// The same as Decoder.number, but at most `limit`. The nearest whole number to the floats' quotient
// is right or one too large, and an exact product says which.
inline fn Ranges.number(self, k: Int, unit: Unit, step: F64, limit: F64) -> F64 {
  quotient = (@rise[k] + @rise_rest[k]) / ((unit.rough + unit.fine) * step)
  near = smaller((0.5 - quotient).floor(), limit)
  start = near * step
  excess = unit.rough.mul_add(start, @rise[k]) + unit.fine.mul_add(start, @rise_rest[k])
  near - (if excess > 0.0 { 1.0 } else { 0.0 })
}

// A Unit for each lane. Several short loops run faster than one whose steps all wait for each
// other.
data Units { rough: Row = [0.0; lane_count], fine: Row = [0.0; lane_count] }

inline fn Ranges.units(self, totals: Row) -> Units {
  var units = Units {}
  for k in 0..lane_count {
    unit = @unit(k, totals[k])
    (units.rough[k], units.fine[k]) = (unit.rough, unit.fine)
  }

  units
}

inline fn Units.at(self, k: Int) -> Unit { Unit { rough: @rough[k], fine: @fine[k] } }

inline fn Step.read_stretches(edit self, edit ranges: Ranges) {
  units = ranges.units(@total)
  for k in 0..lane_count {
    @quiet[k] = ranges.number(k, units.at(k), 2.0 * @changes[k], @length[k])
  }

  for k in 0..lane_count {
    (start, size) = @stretch_symbol(k)
    ranges.narrow(k, units.at(k), start, size)
  }
}

inline fn Step.read_outcomes(edit self, edit ranges: Ranges) {
  var counts: Words = [0; lane_count], ends: Words = [0; lane_count]
  var totals: Row = [0.0; lane_count]
  for k in 0..lane_count {
    counts[k] = if @is_change(k) { @shares[k] } else { 1 }
    ends[k] = running_sums(counts[k])
    totals[k] = float(u64(field(ends[k], outcome_count - 1)))
  }

  units = ranges.units(totals)
  var numbers: Words = [0; lane_count]
  for k in 0..lane_count {
    numbers[k] = integer(ranges.number(k, units.at(k), 1.0, totals[k]))
  }

  for k in 0..lane_count { @outcome[k] = outcome_at(numbers[k], ends[k]) }

  for k in 0..lane_count {
    (start, size) = @outcome_symbol(k, counts[k], ends[k])
    ranges.narrow(k, units.at(k), start, size)
  }
}

// Counts the outcomes, apart from the last, that end at or before `number`. No sum reaches the top
// bit of its field, so one subtraction compares them all. It may wrap above those fields.
inline fn outcome_at(number: u64, ends: u64) -> LaneOwn {
  tops = (one_of_each >> share_bits) << (share_bits - 1)
  u64((((running_sums(number) | tops) -% ends) & tops).count_ones())
}
