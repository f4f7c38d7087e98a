// An arithmetic coder that writes a byte at a time. Each symbol is a share of a total, and costs
// log2(total / share) bits. It uses only integers, so a file reads the same on every machine.

// The coder works on a window of 56 bits, and shifts a byte out when its range falls below 48.
const window_bytes = 7
const full_range = 1 << 56
pub const min_range = 1 << 48

// Rounding then wastes less than 1/256 of the range, even at the largest total.
pub type Total = Int where 1 <= it <= 1 << 40

// A bit's chance of being 0 is out of this total.
pub const certainty = 1 << 12

// The bytes aren't any that an Encoder could have written.
pub data BadStream {}

pub type Encoder { output: List<u8> = [], low: Int = 0, pub readonly range: Int = full_range }

pub fn Encoder.new() -> Encoder { Encoder {} }

// The fewest bytes that `finish` could return.
pub fn Encoder.size(self) -> Int { @output.size + 1 }

// Writes the symbol that has the numbers from `start` up to `start + size`, out of `total`.
pub inline fn Encoder.put(edit self, start: Int, size: Int, total: Total) {
  require 0 <= start, 1 <= size <= total - start

  unit = @range / total
  @low += unit * start
  @range = unit * size
  @widen()
}

// The same as `put`, for a 0 that has the numbers below `chance`, or a 1 that has the rest. Bits
// are too hard to predict for a branch, so `ones` is 0 for a 0, and -1 for a 1.
pub inline fn Encoder.put_bit(edit self, ones: Int, chance: Int) {
  require -1 <= ones <= 0, 0 <= chance < certainty

  unit = @range >> 12
  @low += unit * (chance & ones)
  @range = unit * ((chance ^ ones) + (ones & (certainty + 1)))
  @widen()
}

// Takes the result of some symbols that were worked out elsewhere. Only the last of them may have
// left the range below `min_range`.
pub fn Encoder.narrow(edit self, rise: Int, range: Int) {
  require 0 <= rise, 0 < range <= @range - rise

  (@low, @range) = (@low + rise, range)
  @widen()
}

inline fn Encoder.widen(edit self) {
  while @range < min_range {
    shift_byte(edit @output, @low)
    @low = (@low & (min_range - 1)) << 8
    @range <<= 8
  }
}

// One more byte is always enough, since the decoder reads zeros after the end.
pub fn Encoder.finish(take self) -> List<u8> {
  claim result.size == (old self).size()

  shift_byte(edit @output, @low.round_up(min_range))
  @output
}

// Writes the top byte of the window.
fn shift_byte(edit output: List<u8>, low: Int) {
  if low >= full_range {
    // Carry into the bytes that have been written. The whole number is a fraction below 1, so they
    // can't all be 0xff.
    var at = output.size - 1
    while output[at] == 0xff {
      output[at] = 0
      at -= 1
    }

    output[at] += 1
  }

  output.push(u8.wrap(low >> 48))
}

// `offset` is how far the coded number is above the bottom of the range.
pub type Decoder { input: [u8], at: Size, pub readonly offset: Int, pub readonly range: Int }

pub fn Decoder.new(input: [u8]) -> Decoder {
  var decoder = Decoder { input, at: 0, offset: 0, range: full_range }
  for _ in 0..window_bytes { decoder.shift_byte() }
  decoder
}

// The next symbol's total, as a part of the range for each of its numbers.
pub type Scale { unit: Int }

// Begins to read a symbol. Find it by `is_below` or `number`, and then `skip` it.
pub inline fn Decoder.scale(self, total: Total) -> Scale { Scale { unit: @range / total } }

// The same as `scale(certainty)`.
pub inline fn Decoder.bit_scale(self) -> Scale { Scale { unit: @range >> 12 } }

// The same as `number(scale) < limit`, without a division.
pub inline fn Decoder.is_below(self, scale: Scale, limit: Int) -> Bool {
  @offset < scale.unit * limit
}

// Returns one of the next symbol's numbers, divided by `step`.
pub inline fn Decoder.number(self, scale: Scale, step: Int = 1) -> Int {
  @offset / (scale.unit * step)
}

// Fails if the number is past this symbol's, as it is if it's past the total.
pub inline fn Decoder.skip(edit self, scale: Scale, start: Int, size: Int) {
  @narrow(@offset - scale.unit * start, scale.unit * size)
}

// Takes the result of some symbols. Only the last of them may have left the range below
// `min_range`.
pub inline fn Decoder.narrow(edit self, offset: Int, range: Int) {
  if offset >= range { fail BadStream {} }
  (@offset, @range) = (offset, range)
  @widen()
}

// Reads what `put_bit` wrote.
pub inline fn Decoder.read_bit(edit self, chance: Int) -> Bool {
  require 0 <= chance < certainty

  (split, end) = ((@range >> 12) * chance, @range & -certainty)
  if @offset >= end { fail BadStream {} }
  (above, rest) = (end - split, @offset - split)
  bit = @offset >= split
  @range = if bit { above } else { split }
  @offset = if bit { rest } else { @offset }
  @widen()
  bit
}

inline fn Decoder.widen(edit self) {
  while @range < min_range {
    @shift_byte()
    @range <<= 8
  }
}

// Fails unless all of the input was used.
pub fn Decoder.finish(self) {
  if @at != @end() { fail BadStream {} }
}

// The window ends up holding the encoder's last byte, and then zeros.
fn Decoder.end(self) -> Int { @input.size + window_bytes - 1 }

inline fn Decoder.shift_byte(edit self) {
  if @at >= @end() { fail BadStream {} }
  @offset = (@offset << 8) + (@input.get(@at) else 0)
  @at += 1
}
