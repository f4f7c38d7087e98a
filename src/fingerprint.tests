import ./samples { Step, fingerprint_of, log_of }

// Reads each piece as the scanner does: from the byte before it, and on past its end.
fn in_pieces(text: [u8], piece_size: Size, read_size: Size) -> Fingerprint {
  var whole = Excerpt.new(0)
  for from in 0..text.size by piece_size {
    var piece = Excerpt.new(from)
    to = min(from + piece_size, text.size)
    for at in max(from - 1, 0)..min(to + 2 * read_size, text.size) by read_size {
      piece.see(at, text[at..].first_items(read_size), to)
    }

    whole.append(piece)
  }

  whole.finish(text.size)
}

test "the checksum is xz's" {
  expect fingerprint_of("123456789") == Fingerprint { size: 9, checksum: 0x995d_c9bb_df19_39fa }
}

test "a log has one fingerprint, however it's cut up" (
  steps: List<Step>,
  piece_size: u8,
  read_size: u8,
) {
  text = log_of(steps)
  expect in_pieces(text, Int(piece_size) + 1, Int(read_size) + 1) == fingerprint_of(text)
}

test "just what unpack would drop is left out" {
  (text, tidy) = each(
    ("\u{feff}", ""),
    ("\u{feff}test a", "test a\n"),
    ("\u{feff}build 1 \r\nbuild 2 \nbuild 3 ", "build 1\nbuild 2\nbuild 3\n"),
    ("test a \r\ntest \u{feff}b\nbuild 1 PS\r\n", "test a \ntest \u{feff}b\nbuild 1 PS\n"),
  )

  for piece_size in 1..=text.size {
    for read_size in [1, 5, 64] {
      expect in_pieces(text, piece_size, read_size) == fingerprint_of(tidy)
    }
  }
}
