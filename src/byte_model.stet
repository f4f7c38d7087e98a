// Compresses names and other small data. Each bit is predicted from the two bytes before it, and
// from the bits of its own byte that are already known.
import ./range_coder { Decoder, Encoder, certainty }

const context_bits = 12

// A slot has the chance that a bit is 0 in its low 12 bits, and above them how often it's been
// used, up to `max_uses`.
const max_uses = 15

// The slots for half a byte. The root is at 1, and the children of n are at 2n.
type Tree = [u16; 16]

// Each context has a tree for a byte's high half, and for each high half, one for the low.
const tree_count = 17 << context_bits

fn new_trees() -> List<Tree> { List.filled(tree_count, [u16(certainty / 2); 16]) }

inline fn high_tree(context: Int) -> Int { (16 << context_bits) + context }
inline fn low_tree(context: Int, high: Int) -> Int { (high << context_bits) + context }

inline fn context_of(recent: u16) -> Int { Int((recent *% 40_503) >> (16 - context_bits)) }

inline fn chance_of(slot: Int) -> Int { slot & (certainty - 1) }

// What a slot becomes once it has seen a bit, at 2 * slot + bit.
const learned: List<u16> = List.filled_by(2 << 16, at => learn(at / 2, at % 2 == 1))

// A new slot learns fastest. Rounding toward zero keeps the chance above 0 and below certainty.
fn learn(slot: Int, bit: Bool) -> u16 {
  (chance, times_used) = (chance_of(slot), slot / certainty)
  step = ((if bit { 0 } else { certainty }) - chance) / (times_used + 2)
  u16(min(times_used + 1, max_uses) * certainty + chance + step)
}

pub fn compress(bytes: [u8]) -> List<u8> {
  var trees = new_trees(), encoder = Encoder.new(), recent: u16 = 0
  for byte in bytes {
    (context, high) = (context_of(recent), Int(byte >> 4))
    put_half(edit encoder, edit trees[high_tree(context)], high)
    put_half(edit encoder, edit trees[low_tree(context, high)], Int(byte & 15))
    recent = (recent <<% 8) | u16(byte)
  }

  encoder.finish()
}

inline fn put_half(edit encoder: Encoder, edit tree: Tree, half: Int) {
  put_bit(edit encoder, edit tree[1], half >> 3)
  put_bit(edit encoder, edit tree[2 + (half >> 3)], (half >> 2) & 1)
  put_bit(edit encoder, edit tree[4 + (half >> 2)], (half >> 1) & 1)
  put_bit(edit encoder, edit tree[8 + (half >> 1)], half & 1)
}

inline fn put_bit(edit encoder: Encoder, edit slot: u16, bit: Int) {
  before = Int(slot)
  slot = learned[2 * before + bit]
  encoder.put_bit(-bit, chance_of(before))
}

// Every bit uses up some input, so a false `size` fails before it can fill memory.
pub fn decompress(compressed: [u8], size: Size) -> List<u8> {
  var trees = new_trees(), decoder = Decoder.new(compressed), recent: u16 = 0, bytes = List<u8>()
  for _ in 0..size {
    context = context_of(recent)
    high = read_high_half(edit decoder, edit trees[high_tree(context)])
    byte = u8(16 * high + read_low_half(edit decoder, edit trees[low_tree(context, high)]))
    bytes.push(byte)
    recent = (recent <<% 8) | u16(byte)
  }

  decoder.finish()
  bytes
}

// Text has only a few high halves, so a processor can guess these branches, and run ahead.
inline fn read_high_half(edit decoder: Decoder, edit tree: Tree) -> Int {
  second = branch(edit decoder, edit tree, 1)
  third = branch(edit decoder, edit tree, second)
  last = branch(edit decoder, edit tree, third)
  branch(edit decoder, edit tree, last) - 16
}

// Reads the bit at a node, and returns the next node.
inline fn branch(edit decoder: Decoder, edit tree: Tree, node: Int) -> Int {
  slot = Int(tree[node])
  (scale, chance) = (decoder.bit_scale(), chance_of(slot))
  if decoder.is_below(scale, chance) {
    tree[node] = learned[2 * slot]
    decoder.skip(scale, 0, chance)
    2 * node
  } else {
    tree[node] = learned[2 * slot + 1]
    decoder.skip(scale, chance, certainty - chance)
    2 * node + 1
  }
}

// Both children are loaded before a bit is known, so that the next bit needn't wait.
inline fn read_low_half(edit decoder: Decoder, edit tree: Tree) -> Int {
  (second, second_slot) = descend(edit decoder, edit tree, 1, tree[1])
  (third, third_slot) = descend(edit decoder, edit tree, second, second_slot)
  (last, last_slot) = descend(edit decoder, edit tree, third, third_slot)
  bit = Int(decoder.read_bit(chance_of(last_slot)))
  tree[last] = learned[2 * Int(last_slot) + bit]
  2 * last + bit - 16
}

// Reads the bit at a node, which has `slot`. Returns the next node, and what that has.
inline fn descend(edit decoder: Decoder, edit tree: Tree, node: Int, slot: u16) -> (Int, u16) {
  (left, right) = (tree[2 * node], tree[2 * node + 1])
  bit = decoder.read_bit(chance_of(slot))
  next = if bit { right } else { left }
  tree[node] = learned[2 * Int(slot) + Int(bit)]
  (2 * node + Int(bit), next)
}
