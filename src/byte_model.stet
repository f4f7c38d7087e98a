// Compresses names and other small data. Each bit is predicted from the two bytes before it, and
// from the bits of its own byte that are already known.
import ./range_coder { Decoder, Encoder, certainty }

const context_bits = 12

// A slot has the chance that a bit is 0 in its low 12 bits, and above them how often it's been
// used, up to `max_uses`. Each context has a tree of 255 slots, with the children of n at 2n.
const max_uses = 15
const tree_size = 256

fn new_slots() -> List<u16> { List.filled(tree_size << context_bits, u16(certainty / 2)) }

inline fn context_of(recent: u16) -> Int { Int((recent *% 40_503) >> (16 - context_bits)) }

inline fn chance_of(slot: Int) -> Int { slot & (certainty - 1) }

// What a slot becomes once it has seen a bit, at 2 * slot + bit.
const learned: List<u16> = List.filled_by(2 << 16, at => learn(at / 2, at % 2 == 1))

// A new slot learns fastest. Rounding toward zero keeps the chance above 0 and below certainty.
fn learn(slot: Int, bit: Bool) -> u16 {
  (chance, times_used) = (chance_of(slot), slot / certainty)
  step = ((if bit { 0 } else { certainty }) - chance) / (times_used + 2)
  u16(min(times_used + 1, max_uses) * certainty + chance + step)
}

pub fn compress(bytes: [u8]) -> List<u8> {
  var slots = new_slots(), encoder = Encoder.new(), recent: u16 = 0
  for byte in bytes {
    edit tree = slots.chunk(context_of(recent), tree_size)
    for position in reverse 0..8 {
      node = (256 + Int(byte)) >> (position + 1)
      (slot, bit) = (Int(tree[node]), Int(byte >> position) & 1)
      encoder.put_bit(-bit, chance_of(slot))
      tree[node] = learned[2 * slot + bit]
    }

    recent = (recent <<% 8) | u16(byte)
  }

  encoder.finish()
}

// Every bit uses up some input, so a false `size` fails before it can fill memory.
pub fn decompress(compressed: [u8], size: Size) -> List<u8> {
  var slots = new_slots(), decoder = Decoder.new(compressed), recent: u16 = 0, bytes = List<u8>()
  for _ in 0..size {
    edit tree = slots.chunk(context_of(recent), tree_size)
    var node = 1, slot = Int(tree[1])
    for position in reverse 0..8 {
      // Both children are loaded before the bit is known, so that the next bit needn't wait.
      left = if position > 0 { Int(tree[2 * node]) } else { 0 }
      right = if position > 0 { Int(tree[2 * node + 1]) } else { 0 }
      ones = decoder.read_bit(chance_of(slot))
      tree[node] = learned[2 * slot - ones]
      slot = left ^ ((left ^ right) & ones)
      node = 2 * node - ones
    }

    byte = u8(node - 256)
    bytes.push(byte)
    recent = (recent <<% 8) | u16(byte)
  }

  decoder.finish()
  bytes
}
