// The plain version of byte_model.
import ./range_coder { Decoder, Encoder }

const certainty = 1 << 12
const context_bits = 12

// For each context, a tree of 255 chances, out of `certainty`, that the next bit is 0. Each slot
// has the chance in its upper 12 bits, and below that how often it's been used, up to `max_uses`.
type Model { slots: List<u16>, recent: u16 = 0 }

const max_uses = 15

fn Model.new() -> Model {
  Model { slots: List.filled(256 << context_bits, u16((certainty / 2) << 4)) }
}

// Walks through one byte, from its highest bit. `code_bit` is given the bit's position and its
// chance of being 0, and returns the bit.
inline fn Model.code_byte<E>(edit self, code_bit: fn(Int, Int) -> Bool fails E) -> u8 {
  context = Int((@recent *% 40_503) >> (16 - context_bits))
  var node = 1
  for position in reverse 0..8 {
    edit slot = @slots[context * 256 + node]
    (chance, times_used) = (Int(slot >> 4), Int(slot & 15))
    bit = code_bit(position, chance)

    // A new slot learns fastest. Rounding toward zero keeps the chance above 0 and below certainty.
    learned = chance + ((if bit { 0 } else { certainty }) - chance) / (times_used + 2)
    slot = u16((learned << 4) + min(times_used + 1, max_uses))
    node = 2 * node + Int(bit)
  }

  byte = u8(node - 256)
  @recent = (@recent <<% 8) | u16(byte)
  byte
}

pub fn compress(bytes: [u8]) -> List<u8> {
  var model = Model.new(), encoder = Encoder.new()
  for byte in bytes {
    _ = model.code_byte((position, chance) => {
      bit = (byte >> position) & 1 == 1
      (start, size) = share(bit, chance)
      encoder.put(start, size, certainty)
      bit
    })
  }

  encoder.finish()
}

// Every bit uses up some input, so a false `size` fails before it can fill memory.
pub fn decompress(compressed: [u8], size: Size) -> List<u8> {
  var model = Model.new(), decoder = Decoder.new(compressed), bytes = List<u8>()
  for _ in 0..size {
    bytes.push(model.code_byte((_, chance) => {
      bit = decoder.peek(certainty) >= chance
      (start, share_size) = share(bit, chance)
      decoder.skip(start, share_size, certainty)
      bit
    }))
  }

  decoder.finish()
  bytes
}

fn share(bit: Bool, chance: Int) -> (Int, Int) {
  if bit { (chance, certainty - chance) } else { (0, chance) }
}
