// The plain version of range_coder.

// The coder works on a window of 56 bits, and shifts a byte out when its range falls below 48.
const window_bytes = 7
const full_range = 1 << 56
const min_range = 1 << 48

// Rounding then wastes less than 1/256 of the range, even at the largest total.
pub type Total = Int where 1 <= it <= 1 << 40

// The bytes aren't any that an Encoder could have written.
pub data BadStream {}

pub type Encoder { output: List<u8> = [], low: Int = 0, range: Int = full_range }

pub fn Encoder.new() -> Encoder { Encoder {} }

// Writes the symbol that has the numbers from `start` up to `start + size`, out of `total`.
pub inline fn Encoder.put(edit self, start: Int, size: Int, total: Total) {
  require 0 <= start, 1 <= size <= total - start

  unit = @range / total
  @low += unit * start
  @range = unit * size
  while @range < min_range {
    @shift_byte()
    @range <<= 8
  }
}

// One more byte is always enough, since the decoder reads zeros after the end.
pub fn Encoder.finish(take self) -> List<u8> {
  @low = @low.round_up(min_range)
  @shift_byte()
  @output
}

fn Encoder.shift_byte(edit self) {
  if @low >= full_range {
    // Carry into the bytes that have been written. The whole number is a fraction below 1, so they
    // can't all be 0xff.
    var at = @output.size - 1
    while @output[at] == 0xff {
      @output[at] = 0
      at -= 1
    }

    @output[at] += 1
  }

  @output.push(u8.wrap(@low >> 48))
  @low = (@low & (min_range - 1)) << 8
}

// `offset` is how far the coded number is above the bottom of the range.
pub type Decoder { input: [u8], at: Size, offset: Int, range: Int }

pub fn Decoder.new(input: [u8]) -> Decoder {
  var decoder = Decoder { input, at: 0, offset: 0, range: full_range }
  for _ in 0..window_bytes { decoder.shift_byte() }
  decoder
}

// Returns one of the next symbol's numbers. Follow it with a `skip` of that symbol.
pub inline fn Decoder.peek(self, total: Total) -> Int {
  number = @offset / (@range / total)
  if number >= total { fail BadStream {} }
  number
}

pub inline fn Decoder.skip(edit self, start: Int, size: Int, total: Total) {
  require 0 <= start, 1 <= size <= total - start

  unit = @range / total
  @offset -= unit * start
  @range = unit * size
  while @range < min_range {
    @shift_byte()
    @range <<= 8
  }
}

// Fails unless all of the input was used.
pub fn Decoder.finish(self) {
  if @at != @end() { fail BadStream {} }
}

// The window ends up holding the encoder's last byte, and then zeros.
fn Decoder.end(self) -> Int { @input.size + window_bytes - 1 }

fn Decoder.shift_byte(edit self) {
  if @at >= @end() { fail BadStream {} }
  @offset = (@offset << 8) + (@input.get(@at) else 0)
  @at += 1
}
