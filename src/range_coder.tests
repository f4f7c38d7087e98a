import random

data Symbol { start: Int, size: Int, total: Total }

fn encode(symbols: [Symbol]) -> List<u8> {
  var encoder = Encoder.new()
  for symbol in symbols { encoder.put(symbol.start, symbol.size, symbol.total) }
  encoder.finish()
}

fn reads_as(bytes: [u8], symbols: [Symbol]) -> Bool {
  var decoder = Decoder.new(bytes)
  for symbol in symbols {
    (scale, end) = (decoder.scale(symbol.total), symbol.start + symbol.size)
    if not (symbol.start <= decoder.number(scale) < end) { return false }
    if decoder.is_below(scale, symbol.start) or not decoder.is_below(scale, end) { return false }
    decoder.skip(scale, symbol.start, symbol.size)
  }

  decoder.finish()
  true
}

fn byte_symbols(bytes: [u8]) -> List<Symbol> {
  bytes.map(byte => Symbol { start: byte, size: 1, total: 256 })
}

test "the format, worked by hand" {
  expect encode([]) == [0]
  expect encode([Symbol { start: 3, size: 1, total: 4 }]) == [0b1100_0000]
  expect encode(byte_symbols([1, 255, 7])) == [1, 255, 7]
}

test "symbols of any share are read back, at close to their ideal size" (seed: u32, count: u8) {
  var rng = random.new(seed), symbols = List<Symbol>(), ideal_bits = 0.0
  for _ in 0..count {
    total = rng.between(1, 1 << rng.between(0, 40))
    size = rng.between(1, min(total, 1 << rng.between(0, 40)))
    symbols.push(Symbol { start: rng.between(0, total - size), size, total })
    ideal_bits += (F64(total) / F64(size)).log2()
  }

  bytes = encode(symbols)
  expect reads_as(bytes, symbols)
  expect F64(bytes.size) <= ideal_bits / 8.0 + 1.2
}

test "a carry runs through many bytes" {
  // These symbols keep the range astride one half, and then the last one picks the upper side.
  var symbols = List<Symbol>(), decoder = Decoder.new([0x80, 0, 0, 0, 0, 0, 0, 0, 0, 0, 0, 0])
  for _ in 0..40 {
    scale = decoder.scale(3)
    symbol = Symbol { start: decoder.number(scale), size: 1, total: 3 }
    decoder.skip(scale, symbol.start, 1)
    symbols.push(symbol)
  }

  symbols.push(Symbol { start: 999, size: 1, total: 1000 })
  expect encode(symbols).starts_with([0x80, 0, 0, 0, 0, 0, 0])
  expect reads_as(encode(symbols), symbols)
}

test "too few bytes, too many, and a number that no symbol has are refused" {
  expect reads_as([], []) fails BadStream {}
  expect reads_as([1, 0], byte_symbols([1, 0, 0])) fails BadStream {}
  expect reads_as([1, 2, 3], byte_symbols([1, 2])) fails BadStream {}
  var decoder = Decoder.new([u8(0xff); 7])
  expect decoder.skip(decoder.scale(3), 2, 1) fails BadStream {}
}
