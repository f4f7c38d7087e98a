test "any bytes are restored" (bytes: List<u8>) {
  expect decompress(compress(bytes), bytes.size) == bytes
}

test "a surprise after a long repeat is restored" {
  byte: u8 = each(0, 0xff)
  bytes = List.filled(2000, byte) + [~byte]
  compressed = compress(bytes)
  expect compressed.size < 30
  expect decompress(compressed, bytes.size) == bytes
}

test "a size that the input can't hold is refused" {
  expect decompress(compress("abc"), 1 << 50) fails range_coder.BadStream {}
}
