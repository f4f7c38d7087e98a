import ./samples { parse, project_log, to_text }

test "a project's log is written back, on each side of a window's end" (seed: u32) {
  window_size = each(1, 32)
  text = project_log(seed, each(7, 8, 41), 32 + each(-1, 0, 1, 150))
  var written = List<u8>()
  write_in_windows(parse(text), window_size, piece => written.extend(piece))
  expect written == text.bytes
}

test "IDs of any length are written back, with tests and without" {
  id = "x".repeat(each(1, 2, 9, 70_000))
  text = "build {id}\nbuild 1\ntest a\nbuild {id} F\nbuild 2 P\ntest b\n"
  expect to_text(parse(text)) == text
}
