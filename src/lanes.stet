// What the vector coders share. lockstep.stet, abreast.stet and abreast_reading.stet each work on
// many tests at once, with one in each lane of a vector. This has their rows of numbers, and the
// range coder's arithmetic. That's done in floats, since vectors can't divide integers.
part of outcome_model

import masks
import cpu/simd
import cpu/simd512
import ./range_coder { min_range }

pub const lane_count = 32

// Every number in a row is a whole one.
type Row = [F64; lane_count]
type Words = [u64; lane_count]

// From 2^52 up to 2^53, floats are exactly 1 apart. So the float 2^52 + n has the bits of 2^52,
// with n in the lowest 52 of them. That converts a whole number below 2^52 in a way that any
// vectors can.
const float_offset = F64(1 << 52)
const float_offset_bits = float_offset.bits()

inline fn float(number: u64) -> F64 { F64.from_bits(number | float_offset_bits) - float_offset }
inline fn integer(number: F64) -> u64 { (number + float_offset).bits() & ((1 << 52) - 1) }

// Unlike `integer`, this takes a number that's negative or larger, but only one lane at a time.
inline fn whole(number: F64) -> Int { number.to_int() else panic("a lane has lost its number") }

inline fn smaller(a: F64, b: F64) -> F64 {
  if a < b { a } else { b }
}

// Does what `halved` does, if it's due.
inline fn halved_if(is_due: Bool, count: F64) -> F64 {
  half = (count * 0.5).ceil()
  if is_due { half } else { count }
}

// A range has 56 bits and a float only 53, so each number here is the sum of two floats, of which
// the first is a multiple of `grain`. `rise` is how far the bottom of the range has risen since the
// lane's encoder was last told.
data Ranges {
  range: Row = [F64(min_range << 8); lane_count],
  range_rest: Row = [0.0; lane_count],
  rise: Row = [0.0; lane_count],
  rise_rest: Row = [0.0; lane_count],
}

const grain = 256

// The floats just above this are `grain` apart, so adding it rounds to a multiple of that.
const rounder = F64(grain << 52)

// It's more than a float's error on a quotient below `grain`, and less than 1 / any total.
const nudge = 1.0 / F64(1 << 40)

fn Ranges.reset(edit self, lane: Int, range: Int) {
  (@range[lane], @range_rest[lane]) = (F64(range - range % grain), F64(range % grain))
  (@rise[lane], @rise_rest[lane]) = (0.0, 0.0)
}

// Brings a lane's encoder up to date, which writes any bytes that are due.
fn Ranges.flush(edit self, lane: Int, edit encoders: [Encoder]) {
  edit encoder = encoders.get(lane) else {
    @reset(lane, min_range << 8)
    return
  }

  rise = whole(@rise[lane]) + whole(@rise_rest[lane])
  encoder.narrow(rise, whole(@range[lane]) + whole(@range_rest[lane]))
  @reset(lane, encoder.range)
}

// The sum is exact for any range that's near the limit.
inline fn Ranges.is_narrow(self, k: Int) -> Bool { @range[k] + @range_rest[k] < F64(min_range) }

inline fn Ranges.widen(edit self, edit encoders: [Encoder]) {
  var narrow = u64(masks.bitmask_x32(k => @is_narrow(k)))
  while narrow != 0 {
    @flush(masks.first_set_bit(narrow), edit encoders)
    narrow = masks.clear_first_set_bit(narrow)
  }
}

// A lane's range divided by a symbol's total, as the sum of two floats.
data Unit { rough: F64, fine: F64 }

inline fn Ranges.unit(self, k: Int, total: F64) -> Unit {
  inverse = 1.0 / total
  rough = (@range[k] + @range_rest[k]).mul_add(inverse, rounder) - rounder
  remainder = (-rough).mul_add(total, @range[k]) + @range_rest[k]
  Unit { rough, fine: remainder.mul_add(inverse, nudge).floor() }
}

// No product here is rounded, since each is either a multiple of `grain` that's below 2^57, or is
// below 2^53.
inline fn Ranges.narrow(edit self, k: Int, unit: Unit, start: F64, size: F64) {
  (@range[k], @range_rest[k]) = (unit.rough * size, unit.fine * size)
  @rise[k] = unit.rough.mul_add(start, @rise[k])
  @rise_rest[k] = unit.fine.mul_add(start, @rise_rest[k])
}

// Does what Encoder.put does to one lane's range.
inline fn Ranges.put(edit self, k: Int, start: F64, size: F64, total: F64) {
  @narrow(k, @unit(k, total), start, size)
}

// The same for a symbol that starts at 0.
inline fn Ranges.put_first(edit self, k: Int, size: F64, total: F64) {
  unit = @unit(k, total)
  (@range[k], @range_rest[k]) = (unit.rough * size, unit.fine * size)
}
