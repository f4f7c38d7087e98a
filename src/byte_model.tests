import random
import ./plain/byte_model as plain

test "any bytes are restored" (bytes: List<u8>) {
  expect decompress(compress(bytes), bytes.size) == bytes
}

test "a surprise after a long repeat is restored" {
  byte: u8 = each(0, 0xff)
  bytes = List.filled(2000, byte) + [~byte]
  compressed = compress(bytes)
  expect compressed.size < 30
  expect decompress(compressed, bytes.size) == bytes
}

test "a size that the input can't hold is refused" {
  expect decompress(compress("abc"), 1 << 50) fails range_coder.BadStream {}
}

test "the bytes are the plain version's" (bytes: List<u8>, seed: u32) {
  var rng = random.new(seed)
  hashes = List.filled_by(600, _ => "0123456789abcdef\n"[rng.below(17)])
  expect compress(bytes + hashes) == plain.compress(bytes + hashes)
}

test "any input is read or refused as the plain version does" (input: List<u8>, size: u8) {
  sample = compress("a sample, a sample") + input
  for bytes in [input, sample] {
    found: List<u8>? = decompress(bytes, size) catch _ { none }
    expected: List<u8>? = plain.decompress(bytes, size) catch _ { none }
    expect found == expected
  }
}
